// Helpers for scenes: they set up a group of friends, make their moves and read back their game.
import calls { CallError }
import test_tabs { BrowserTab }
import server/scenarios { StoredRow, TestClient, stored_rows }
import ../share/inks { Ink }
import ../share/plates { Layer, Plate, Square }
import ./account { joined }
import ./games { ShownGame }
import ./guessing
import ./players
import ./dealing
import ./printing
import ./rounds { Lineup, ShownRound }
import ./seats { Part }
import ./stand_ins
import ./subjects
import ./wording { GuessText, Subject }

// ## Setting up

// Ann is the host, and the others joined in this order.
pub data Group {
  id: Text,
  ann: TestClient,
  bo: TestClient,
  cy: TestClient,
  di: TestClient,
  ed: TestClient,
}

// `family` goes after each name, for a scene that has two groups.
pub fn five_friends(family: Str = "") -> Group { some_friends(5, family: family) }

// All five have accounts, and the first `count` are in the game.
pub fn some_friends(count: Int, family: Str = "") -> Group {
  ann = joined("Ann{family}")
  group = Group {
    id: ann.send(Server.games.create("Friday{family}")),
    ann,
    bo: joined("Bo{family}"),
    cy: joined("Cy{family}"),
    di: joined("Di{family}"),
    ed: joined("Ed{family}"),
  }

  for friend in group.everyone()[1..count] { group.add(friend) }
  group
}

// Returns Flo and Gus too. Flo will have black, and Gus and Ann will watch.
pub fn seven_friends() -> (Group, TestClient, TestClient) {
  group = five_friends()
  (copy group, guest("Flo", group.shown().code), guest("Gus", group.shown().code))
}

// Round 1 has been dealt, and Cy has its page open at his cyan plate.
pub fn inking_cyan(friends: Int = 5) -> (Group, BrowserTab) {
  group = some_friends(friends)
  group.deal("parrot")
  (copy group, group.cy.open_tab(group.address()))
}

pub fn Group.add(self, friend: TestClient) { _ = friend.send(Server.players.join(@shown().code)) }

// The same friends, in a second game of Ann's.
pub fn Group.on_saturday(self) -> Group {
  id = @ann.send(Server.games.create("Saturday"))
  code = @ann.send(Server.games.show(id)).code
  for friend in @everyone() { _ = friend.send(Server.players.join(code)) }
  Group { ..self, id }
}

pub fn Group.everyone(self) -> List<TestClient> {
  [copy @ann, copy @bo, copy @cy, copy @di, copy @ed]
}

pub fn guest(name: Str, code: Str) -> TestClient {
  client = joined(name)
  _ = client.send(Server.players.join(code))
  client
}

// ## Reading the game

pub fn Group.shown(self) -> ShownGame { @ann.send(Server.games.show(@id)) }

pub fn Group.address(self) -> Text { "/games/{@id}" }

pub fn Group.id_of(self, name: Str) -> Text {
  @shown().players.first_where(it => it.name == name)?.id else panic("they aren't in the game")
}

// Whoever is shown as the host, which should be just one player.
pub fn Group.hosts(self) -> List<Text> {
  @shown().players.filter(it => it.is_host).map(it => copy it.name)
}

// The subjects on this host's list.
pub fn Group.waiting(self, host: TestClient) -> List<Text> {
  host.send(Server.subjects.list(@id)).map(it => copy it.text)
}

// The latest round, as this player is shown it.
pub fn Group.round_for(self, player: TestClient) -> ShownRound {
  player.send(Server.games.show(@id)).latest else panic("nothing has been dealt")
}

// Who has cyan, magenta, yellow, black and the guessing in the latest round.
pub fn Group.holders(self) -> List<Text> {
  lineup = @round_for(@ann).lineup
  lineup.printers.map(printer => copy printer.name) + [copy lineup.guesser]
}

pub fn Group.inks_seen_by(self, player: TestClient) -> List<Ink> {
  @round_for(player).layers.map(layer => layer.ink)
}

pub type Squares = List<(Ink, List<Square>)>

pub fn squares_of(layers: [Layer]) -> Squares { layers.map(it => (it.ink, it.plate.keys())) }

pub fn Group.squares_seen_by(self, player: TestClient) -> Squares {
  squares_of(@round_for(player).layers)
}

// What's saved on Cy's first plate, which is cyan in round 1.
pub fn Group.cyan_squares(self) -> List<Square> { @round_for(@cy).layers[0].plate.keys().sorted() }

// Whoever has such a part in the latest round.
fn Group.player(self, has_part: fn(Lineup) -> Bool) -> TestClient {
  friends = @everyone()
  found = friends.first_where(it => has_part(@round_for(it).lineup))
  copy (found else panic("that part went to someone else"))
}

pub fn Group.printer(self, ink: Ink) -> TestClient { @player(it => it.my_inks.has(ink)) }

// ## Moves

pub fn Group.sit_out(self, name: Str, is_out: Bool) {
  @ann.send(Server.players.set_sitting_out(@id, @id_of(name), is_out))
}

pub fn Group.make_host(self, host: TestClient, name: Str) {
  players = host.send(Server.games.show(@id)).players
  id = players.first_where(it => it.name == name)?.id else panic("they aren't in the game")
  host.send(Server.players.make_host(@id, id))
}

pub fn Group.enter(self, host: TestClient, entered: [Subject]) {
  for subject in entered { host.send(Server.subjects.add(@id, subject)) }
}

// Among five friends, Bo guesses first. Cy has cyan, Di magenta, Ed yellow and Ann black.
pub fn Group.deal(self, subject: Subject) {
  @ann.send(Server.subjects.add(@id, subject))
  @ann.send(Server.dealing.deal(@id, @shown().next?.number else 0))
}

// Together these print a top row of jet, blue, green, red, and then each ink alone.
table test_plate(ink: Ink) -> List<Square> {
  :cyan    => [0, 1, 2, 4]
  :magenta => [0, 1, 3, 5]
  :yellow  => [0, 2, 3, 6]
  :black   => [0, 7]
}

pub fn Group.lock(self, ink: Ink) {
  plate: Plate = Set.of(test_plate(ink))
  round = @round_for(@ann)
  seen = round.hand_overs.get(:printer(ink)) else 0
  @printer(ink).send(Server.printing.lock(@id, round.number, ink, plate, seen))
}

pub fn Group.lock_all(self) {
  for ink in Ink.all { @lock(ink) }
}

pub const magenta: Part = :printer(:magenta)

// Ann hands over this part of the latest round, from a screen that's up to date.
pub fn Group.hand_over(self, part: Part, name: Str) {
  round = @round_for(@ann)
  seen = round.hand_overs.get(part) else 0
  @ann.send(Server.stand_ins.hand_over(@id, round.number, part, seen, @id_of(name)))
}

// The guesser reveals this plate, and makes this guess.
pub fn Group.try_plate(self, ink: Ink, guess: GuessText) {
  (guesser, round) = (@player(it => it.am_guesser), @round_for(@ann))
  guesser.send(Server.guessing.show_plate(@id, round.number, ink))
  guesser.send(Server.guessing.guess(@id, round.number, round.revealed.size + 1, guess))
}

// ## Refusals

pub const only_host = "Only the host can do that."

// Returns what the person is told, or "" if the call works.
pub fn refusal(call: fn() fails CallError) -> Text {
  call() catch error { return copy error.message }
  ""
}

// The same, once it has checked that the call changed nothing that's saved.
pub fn clean_refusal(call: fn() fails CallError) -> Text {
  rows = our_rows()
  told = refusal(call)
  expect our_rows() == rows
  told
}

// What's on the disk, apart from Stet's rows for accounts and for answering a call that's resent.
pub fn our_rows() -> List<StoredRow> {
  stored_rows().filter(row => not row.table.starts_with("kit_"))
}
