// Starts the server, which embeds the built page. Its settings are HOST, PORT, HOSTS, DATA,
// STET_BEHIND_PROXY, ADMIN_EMAIL, ADMIN_PASSWORD and those in mail_settings.stet.

import cores
import settings
import system
import server/backend
import server/built_page
import server/compression
import server/config
import server/earlier_pages
import server/http
import server/private_rows
import server/saved_state
import ./access
import ./dealing
import ./guessing
import ./people
import ./printing
import ./routes
import ./secret_moves  // so that its claims are proved
import ./secrets       // so that its claims are proved
import ./state { database }
import ./subjects

// Only these functions can look inside a private row. Each of access.stet's claims whom it does
// that for, and the rules send nothing to anyone.
claim never uses private_rows.read_as except [
  access.is_the_subject,
  access.plate,
  access.subject,
  access.waiting_subjects,
  state.State.rules,
]

// Asking whether a word is the subject has to cost the guesser their turn.
claim never uses access.is_the_subject except [guessing.guess]

// A guess that's made on a copy of the data costs nothing. Only guessing.stet may make one, and
// secrets.tests tries each of its routes for that.
claim never uses guessing.guess except [guessing.add_routes, secret_moves.guess]

// Private rows can be compared without being opened, so only the moves that save one may make one.
claim never uses private_rows.Private.new except [dealing.Deal.save, printing.save, subjects.add]

fn main() {
  system.private_file_modes()  // so that this machine's other users can't read what it saves
  host = settings.host("HOST") else "127.0.0.1"
  port = settings.port("PORT") else 8080
  routes.config().validate(host)  // so that a bad setting stops it before it upgrades the data
  var page = built_page.load()
  with saved_state.Store = database.open(state.store_options) {
    // After a deploy, a returning visitor then downloads only what has changed in the scripts.
    earlier_pages.remember(edit page, database.upload_folder().path)
    people.add_first_admin()

    // Up to four cores serve requests. They share what's provided above, and each has its own
    // copy of anything that's created inside this call (stet doc SERVICE.cores).
    cores.each(config.core_count(port), _ => {
      http.serve(
        host,
        port,
        routes.config(),
        routes.identify,
        backend.error_response,
        store: database.upkeep(),
        router => {
          routes.add(edit router)

          router.public_page("GET /*", page)
          router.health("/healthz", () => true)
        },
        order: compression.Gzipped(),
      )
    })
  }
}
