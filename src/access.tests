import server/access_test { Customer }
import server/scenarios { anonymous }
import server/two_worlds
import ./account { joined, signed_in }
import ./dealing
import ./group { Group, five_friends }
import ./guessing
import ./main { play }
import ./people { invited }
import ./players
import ./printing
import ./subjects
import ./wording { GuessText, Subject }
import ./games
import ./rounds

// This fails if a user can see or change what's another's, or use what's only for staff. It finds
// each export by itself.
test "each route keeps users apart" with scenarios {
  set_time_limit(5m)
  access_test.run(play, set_up_users, [
    :shared("/_calls/account/join"),
    :shared("/_calls/reset/*"),
    :shared_input("/_calls/players/invitation", "code"),
    :shared_input("/_calls/players/join", "code"),
  ])
}

// The test above lets a `:shared` route send anything. This one plays a scene twice, changing only
// a secret, and fails if any route then sends an outsider something different. secrets.tests does
// the same for plates and subjects.
test "only staff can tell what a member's email address is" with scenarios {
  set_time_limit(5m)
  two_worlds.run(play, worlds => {
    (admin, (bo, _)) = (signed_in("admin"), invited("bo"))
    five_friends(family: "-x").deal("parrot")  // so that it has seen a deal work
    _ = worlds.secretly_either(
      owner: admin,
      outsiders: [bo, anonymous()],
      () => admin.post_call(Server.people.invite("Ann", "ann@example.com", :member)),
      () => admin.post_call(Server.people.invite("Ann", "amy@example.com", :member)),
    )
  })
}

test "even an admin sees nothing of a game that they aren't in" with scenarios {
  play(() => {
    (group, admin) = (five_friends(), signed_in("admin"))
    group.deal("parrot")
    expect admin.send(Server.games.show(group.id)) fails e and e.kind is :not_found
    expect admin.send(Server.rounds.show(group.id, 1)) fails e and e.kind is :not_found
    expect admin.send(Server.rounds.gallery(group.id)) fails e and e.kind is :not_found
    expect admin.send(Server.subjects.list(group.id)) fails e and e.kind is :not_found
  })
}

// List what a lower role may use after `except`, so that a route that's added later is refused too.
const only_for_admins = """
  /_calls/people/* except /_calls/people/list /_calls/people/invite /_calls/people/withdraw
  /_calls/people/set_disabled
  """

// Makes every move once, so that the test has a working request for each route to copy.
fn play_every_move(group: Group, name: Str) {
  id = group.id
  group.deal(Subject.of("parrot of {name}") else panic("that's short enough"))
  group.cy.send(Server.printing.save(id, 1, :cyan, Set.of([7])))
  group.lock(:cyan)
  group.cy.send(Server.printing.unlock(id, 1, :cyan))
  group.lock_all()
  group.bo.send(Server.guessing.show_plate(id, 1, :cyan))
  group.bo.send(Server.guessing.pass(id, 1, 1))
  group.try_plate(:black, GuessText.of("macaw of {name}") else panic("that's short enough"))
  group.cy.send(Server.guessing.count_guess(id, 1, 1))
  group.bo.send(Server.guessing.show_the_rest(id, 1))

  group.ann.send(Server.dealing.deal(id, 2))
  group.hand_over(:printer(:cyan), "Ann-{name}")
  group.ann.send(Server.dealing.scrap(id, 2))
  group.ed.send(Server.players.leave(id))
  group.ann.send(Server.players.replace_code(id))
  _ = group.ed.send(Server.players.join(group.shown().code))
  group.make_host(group.ann, "Bo-{name}")
  group.make_host(group.bo, "Ann-{name}")
  group.ann.send(Server.dealing.deal(id, 3))

  for is_deleted in [true, false] {
    other_id = group.ann.send(Server.games.create("Sunday"))
    group.ann.send(Server.games.set_finished(other_id, true))
    if is_deleted { group.ann.send(Server.games.delete(other_id)) }
  }
}

// This is called for each of two groups of friends, on one server.
fn set_up_users(name: Str) -> Customer {
  group = five_friends(family: "-{name}")
  (signed_out, admin) = (joined("old-{name}"), signed_in("admin"))
  expect signed_out.post("/_calls/sign_out", "").status() == 204
  ((clerk, _), (leaver, leaver_id)) =
    (invited("clerk-{name}", :staff), invited("left-{name}", :staff))
  _ = leaver.send(Server.players.join(group.shown().code))
  group.ann.send(Server.players.set_sitting_out(group.id, leaver_id, true))
  play_every_move(group, name)
  Customer {
    people: [copy group.ann, copy group.bo, copy group.cy, copy group.di, copy group.ed],
    staff: [copy admin, copy clerk],  // They may see every user's account.
    staff_only: ["/_calls/people/*"],
    refused: [(signed_out, "/_calls/account/my_name"), (clerk, only_for_admins)],
    leavers: [(leaver, admin.new_call(Server.people.set_disabled(leaver_id, true)))],
  }
}
