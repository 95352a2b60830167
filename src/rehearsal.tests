// two_worlds can only try a route that it has seen work, and passes with a note if it hasn't. So
// the scenes in secrets.tests begin by making every call once, and the test here fails if the
// server has a route that's left out.
import calls { ExportCall }
import server/scenarios { TestClient, anonymous, checkpoint, served_routes }
import ./account { mailed_code, signed_in }
import ./dealing
import ./games
import ./group { Group, five_friends }
import ./guessing
import ./home
import ./main { play }
import ./people
import ./players
import ./printing
import ./reset
import ./rounds
import ./stand_ins
import ./subjects

pub data Rehearsal { friends: Group, routes_that_worked: Set<Text> = Set() }

// A call that's refused fails the scene.
fn Rehearsal.send<T: Owned>(edit self, client: TestClient, call: ExportCall<T>) -> T {
  request = client.new_call(call)
  @routes_that_worked.add("{request.method} {request.path}")
  client.send(call)
}

pub fn rehearse() -> Rehearsal {
  var rehearsal = Rehearsal { friends: five_friends() }
  rehearsal.play_a_round()
  rehearsal.run_the_game()
  rehearsal.manage_accounts()
  rehearsal
}

// two_worlds changes one input at a time. So this has the same number and parts as the round in the
// scenes, which leaves only the game's id to change. For the same reason, a call that takes a word
// has to be given "parrot" or "fence", which are the subjects that a scene keeps apart.
fn Rehearsal.play_a_round(edit self) {
  Group { id, ann, bo, cy, .. } = copy @friends
  @send(ann, Server.subjects.add(id, "parrot"))
  @send(ann, Server.dealing.deal(id, 1))
  @send(cy, Server.printing.save(id, 1, :cyan, Set.of([7])))
  @send(cy, Server.printing.lock(id, 1, :cyan, Set.of([7])))
  @send(cy, Server.printing.unlock(id, 1, :cyan))
  for seen, name in ["Ed", "Di"] {
    @send(ann, Server.stand_ins.hand_over(id, 1, :printer(:magenta), seen, @friends.id_of(name)))
  }

  @friends.lock_all()
  @send(bo, Server.guessing.show_plate(id, 1, :cyan))
  @send(bo, Server.guessing.pass(id, 1, 1))
  @send(bo, Server.guessing.show_plate(id, 1, :black))
  @send(bo, Server.guessing.guess(id, 1, 2, "fence"))
  @send(cy, Server.guessing.count_guess(id, 1, 1))
  @send(bo, Server.guessing.show_the_rest(id, 1))
  _ = @send(bo, Server.rounds.show(id, 1))
  _ = @send(bo, Server.rounds.gallery(id))
}

fn Rehearsal.run_the_game(edit self) {
  Group { id, ann, bo, ed, .. } = copy @friends
  @send(ann, Server.dealing.deal(id, 2))
  @send(ann, Server.dealing.scrap(id, 2))
  @send(ann, Server.subjects.add(id, "kite"))
  waiting = @send(ann, Server.subjects.list(id))
  @send(ann, Server.subjects.remove(id, waiting[0].id))

  @send(ann, Server.players.replace_code(id))
  code = @send(bo, Server.games.show(id)).code
  @send(ed, Server.players.leave(id))
  _ = @send(ed, Server.players.invitation(code))
  _ = @send(ed, Server.players.join(code))
  ed_id = @friends.id_of("Ed")
  @send(ann, Server.players.make_host(id, ed_id))
  @send(ed, Server.players.make_host(id, @friends.id_of("Ann")))
  @send(ed, Server.players.set_sitting_out(id, ed_id, true))
  @send(ann, Server.players.remove(id, ed_id))

  other_id = @send(ann, Server.games.create("Sunday"))
  @send(ann, Server.games.set_finished(other_id, true))
  @send(ann, Server.games.delete(other_id))
  _ = @send(bo, Server.home.my_games(none))
}

fn Rehearsal.manage_accounts(edit self) {
  (admin, since) = (signed_in("admin"), checkpoint())
  @send(anonymous(), Server.account.join("Yan", "yan@example.com", "a-password", none))
  @send(anonymous(), Server.account.sign_in("admin@example.com", "a-password"))
  _ = @send(admin, Server.account.my_name())
  _ = @send(admin, Server.account.is_staff())
  _ = @send(admin, Server.account.is_admin())

  for name in ["xi", "zed"] {
    @send(admin, Server.people.invite(name, "{name}@example.com", :member))
  }

  ids = Map.of(@send(admin, Server.people.list()), it => (copy it.name, copy it.id))
  @send(admin, Server.people.withdraw(ids["xi"]))
  @send(anonymous(), Server.reset.set_password(mailed_code("zed", since), "a-password"))
  @send(signed_in("zed"), Server.account.change_password("a-password", "a-new-password"))
  @send(anonymous(), Server.reset.send_link("zed@example.com"))
  @send(admin, Server.people.set_role(ids["zed"], :staff))
  @send(admin, Server.people.set_disabled(ids["zed"], true))
}

// These run none of this program's code, apart from the queries that are rehearsed. A route of our
// own doesn't belong here.
const served_by_stet: List<Text> = [
  "GET /*",
  "GET /assets/*",
  "GET /healthz",
  "POST /_calls/live",
  "POST /_calls/session",
  "POST /_calls/sign_out",
]

test "every route is rehearsed, so that the tests of secrets really try it" with scenarios {
  play(() => {
    worked = rehearse().routes_that_worked
    served = served_routes().map(((method, path)) => "{method} {path}")
    expect served.filter(route => not worked.has(route)).sorted() == served_by_stet
  })
}
