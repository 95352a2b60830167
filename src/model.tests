// Plays generated evenings on the real queries and mutations, and on a plain model that's written
// from NOTES.md. After each step, every friend has to be shown the same by both.
import server/backend { Tx, User }
import server/saved_state
import ../share/inks { Ink }
import ../share/plates { Layer }
import ./access
import ./codes
import ./dealing { Deal }
import ./game { Game }
import ./games
import ./guessing
import ./home { Status }
import ./players { NewCode, Removal }
import ./printing
import ./round { Stage }
import ./rounds { Lineup }
import ./seats { Part, all_parts }
import ./stand_ins
import ./state { State }
import ./subjects
import ./wording { Subject }

// When the evening begins, Ann is the host and the first six have joined.
type Friend = ann | bo | cy | di | ed | flo | gus

// How many plates it takes, where a fifth means that all four guesses miss.
type Plates = Int where 1 <= it <= 5

type Step =
  | join(Friend)
  | leave(Friend)
  | remove(Friend)
  | sit_out(Friend, Bool)
  | make_host(Friend)
  | replace_code
  | add_subject
  | deal
  | hand_over(Part, Friend)
  | lock_all
  | guess(Plates)
  | count_first_guess
  | scrap
  | finish(Bool)
  | delete

// Single steps would seldom get far into a game.
type Stretch = one(Step) | whole_round(Plates) | round_with_stand_ins(List<(Part, Friend)>, Plates)

// ## The model

data PlainRound {
  // The guesser, and then the printers of cyan, magenta, yellow and black.
  parts: List<Text>,
  subject: Text?,  // This is none if it's from the deck.
  stage: Stage = :inking,
  points: Int = 0,
  past_printers: List<Text> = [],
  saw_it_waiting: List<Text> = [],
}

data PlainSubject { text: Text, seen_by: List<Text> }

fn place_of(part: Part) -> Int {
  if part is :printer(ink) { 1 + Int(ink) } else { 0 }
}

data Model {
  players: List<Text>,
  host: Text = "ann",
  code: Text = "CODE",
  sitting_out: List<Text> = [],
  waiting: List<PlainSubject> = [],
  rounds: List<PlainRound> = [],
  is_finished: Bool = false,
  is_deleted: Bool = false,
}

fn Model.in_play(self) -> PlainRound? {
  latest = try @rounds.last()
  if latest.stage is :inking | :guessing { copy latest } else { none }
}

fn Model.next_parts(self) -> List<Text>? {
  circle =
    (@players.filter(id => id != @host) + [copy @host]).filter(id => not @sitting_out.has(id))
  if circle.size < 3 { return none }

  // Whoever guesses goes to the back of the queue.
  var queue = copy circle
  for round in @rounds {
    if round.stage is :scrapped { continue }
    if queue.find(round.parts[0]) is some(place) { queue.push(queue.remove(place)) }
  }

  first = try circle.find(queue[0])
  var others = List.filled_by(circle.size - 1, i => copy circle[(first + 1 + i) % circle.size])
  while others.size < 4 { others = others + others }
  [copy queue[0]] + others[..4]
}

// Whether they may count the latest round's first guess as a near miss.
fn Model.may_count(self, player_id: Str) -> Bool {
  round = @rounds.last() else return false
  round.stage is :scored
    and round.points < 4
    and round.parts[1..].has(player_id)
    and @players.has(player_id)
    and not @is_finished
}

fn Model.may_take(self, part: Part, player_id: Str) -> Bool {
  round = @in_play() else return false
  if not @players.has(player_id) or @sitting_out.has(player_id) { return false }
  if round.parts[place_of(part)] == player_id or round.parts[0] == player_id { return false }
  plates = round.parts[1..].count(id => id == player_id)
  if part is :printer(_) { return round.stage is :inking and plates < 2 }
  plates == 0 and not round.past_printers.has(player_id) and not round.saw_it_waiting.has(player_id)
}

// Returns whether the step is allowed. `subject` and `new_code` haven't been used before.
fn Model.apply(edit self, step: Step, subject: Str, new_code: Str) -> Bool {
  if @is_deleted { return false }
  stage = @rounds.last()?.stage
  match step {
    :join(friend) => if not @players.has(friend.name) {
      if @is_finished { return false }
      @players.push(friend.name)
    }
    :leave(friend) | :remove(friend) => {
      if friend.name == @host or @in_play()?.parts.has(friend.name) == true { return false }
      if step is :leave(_) and not @players.has(friend.name) { return false }
      @players.retain(id => id != friend.name)
      @sitting_out.retain(id => id != friend.name)
      if step is :remove(_) { @code = new_code }
    }
    :sit_out(friend, is_out) => {
      if not @players.has(friend.name) { return false }
      @sitting_out.retain(id => id != friend.name)
      if is_out { @sitting_out.push(friend.name) }
    }
    :make_host(friend) => {
      if @is_finished or friend.name == @host or not @players.has(friend.name) { return false }
      @host = friend.name
      for edit listed in @waiting { listed.seen_by.push(friend.name) }
    }
    :replace_code => @code = new_code
    :add_subject => {
      if @waiting.size == 20 { return false }
      @waiting.push(PlainSubject { text: subject, seen_by: [copy @host] })
    }
    :deal => {
      parts = @next_parts() else return false
      if @is_finished or @in_play() is not none or @rounds.size == 50 { return false }
      if @waiting.is_empty() or @waiting[0].seen_by.has(parts[0]) {
        @rounds.push(PlainRound { parts, subject: none })
      } else {
        next = @waiting.remove(0)
        @rounds.push(PlainRound { parts, subject: next.text, saw_it_waiting: next.seen_by })
      }
    }
    :hand_over(part, friend) => {
      if not @may_take(part, friend.name) { return false }
      edit round = @rounds[@rounds.size - 1]
      round.past_printers = round.past_printers + round.parts[1..]
      round.parts[place_of(part)] = friend.name
    }
    :lock_all => {
      if stage != :inking { return false }
      @rounds[@rounds.size - 1].stage = :guessing
    }
    :guess(plates) => {
      if stage != :guessing { return false }
      @rounds[@rounds.size - 1].stage = :scored
      @rounds[@rounds.size - 1].points = [4, 3, 2, 1, 0][plates - 1]
    }
    :count_first_guess => {
      printer = @rounds.last()?.parts[1] else return false
      if not @may_count(printer) { return false }
      @rounds[@rounds.size - 1].points = 4
    }
    :scrap => {
      if stage is none | some(:scored) { return false }
      @rounds[@rounds.size - 1].stage = :scrapped
    }
    :finish(is_finished) => {
      if is_finished and @in_play() is not none { return false }
      @is_finished = is_finished
    }
    :delete => {
      if not @is_finished { return false }
      @is_deleted = true
    }
  }

  true
}

fn Model.status(self, player_id: Str) -> Status {
  if @is_finished { return :finished }
  round = @in_play() else return :between_rounds
  movers = if round.stage is :inking { round.parts[1..] } else { round.parts[..1] }
  if movers.has(player_id) { :my_move } else { :playing }
}

// ## The real thing

const friday = "friday"  // the game's id

fn user(player_id: Str) -> User { backend.fake_user(player_id) }

// Each friend's name is their id.
fn parts_of(lineup: Lineup) -> List<Text> {
  [copy lineup.guesser] + lineup.printers.map(printer => copy printer.name)
}

// Each plate has one square, which is its round's number.
fn round_printed(layers: [Layer]) -> Int? { (try layers.first()).plate.keys().first() }

fn make(edit db: State, edit tx: Tx, step: Step, subject: Subject, new_code: Text) {
  (host, number) = (user(db.games.get(friday)?.host_id else "ann"), db.round_count(friday))
  hand_overs = games.show(host, db, friday).latest?.hand_overs else Map()
  match step {
    :join(friend) => {
      _ = players.join(user(friend.name), edit db, games.show(host, db, friday).code)
    }
    :leave(friend) => players.leave(user(friend.name), edit db, friday)
    :remove(friend) =>
      Removal { game_id: friday, player_id: friend.name, new_code }.save(host, edit db, edit tx)
    :sit_out(friend, is_out) =>
      players.set_sitting_out(user(friend.name), edit db, friday, friend.name, is_out)
    :make_host(friend) => players.make_host(host, edit db, friday, friend.name)
    :replace_code => NewCode { game_id: friday, code: new_code }.save(host, edit db, edit tx)
    :add_subject => subjects.add(host, edit db, edit tx, friday, subject)
    :deal => Deal { game_id: friday, number: number + 1, luck: 7 }.save(host, edit db, edit tx)
    :hand_over(part, friend) => stand_ins.hand_over(
      host,
      edit db,
      friday,
      number,
      part,
      hand_overs.get(part) else 0,
      friend.name,
    )
    :lock_all => for printer in rounds.show(host, db, friday, number).lineup.printers {
      seen = hand_overs.get(:printer(printer.ink)) else 0
      printing.lock(
        user(printer.name),
        edit db,
        friday,
        number,
        printer.ink,
        Set.of([number]),
        seen,
      )
    }
    :guess(plates) => {
      lineup = rounds.show(host, db, friday, number).lineup
      guesser = user(lineup.guesser)
      answer = access.subject(db, user(lineup.printers[0].name), friday, number)
        else panic("a printer knows it")
      for seen in 1..=min(plates, 4) {
        guessing.show_plate(guesser, edit db, friday, number, Ink.all[seen - 1])
        guessing.guess(
          guesser,
          edit db,
          friday,
          number,
          seen,
          if seen == plates { answer } else { "smudge" },
        )
      }
    }
    :count_first_guess => {
      printer = user(rounds.show(host, db, friday, number).lineup.printers[0].name)
      guessing.count_guess(printer, edit db, friday, number, 0)
    }
    :scrap => dealing.scrap(host, edit db, friday, number)
    :finish(is_finished) => games.set_finished(host, edit db, friday, is_finished)
    :delete => games.delete(host, edit db, friday)
  }
}

fn expect_same(db: State, model: Model, player_id: Str) {
  listed = home.my_games(user(player_id), db, none).games
  if model.is_deleted or not model.players.has(player_id) {
    expect listed.is_empty() and games.show(user(player_id), db, friday) fails _
    return
  }

  shown = games.show(user(player_id), db, friday)
  expect shown.players.map(it => copy it.id) == model.players
  expect shown.players.all(it => it.is_sitting_out == model.sitting_out.has(it.id))
  expect shown.players.all(it => it.is_host == (it.id == model.host))
  expect shown.am_host == (player_id == model.host)
  if shown.am_host {
    expect subjects.list(user(player_id), db, friday).map(it => copy it.text)
      == model.waiting.map(it => copy it.text)
  } else {
    expect subjects.list(user(player_id), db, friday) fails _
  }

  expect shown.is_finished == model.is_finished and shown.code == model.code

  may_deal = not model.is_finished and model.in_play() is none and model.rounds.size < 50
  expect (shown.next is not none) == may_deal
  if shown.next is some(next) { expect next.lineup.map(parts_of) == model.next_parts() }

  expect shown.latest?.stage == model.rounds.last()?.stage
  if (shown.latest, model.rounds.last()) is (some(latest), some(round)) {
    expect parts_of(latest.lineup) == round.parts
    if round.stage is :scored {
      expect latest.turns[0].may_count == model.may_count(player_id)
    }

    for part in all_parts {
      offered = latest.offers.first_where(it => it.part == part)?.stand_ins else []
      expect offered.map(it => copy it.id)
        == model.players.filter(id => player_id == model.host and model.may_take(part, id))
    }

    if round.stage is :inking {
      expect latest.layers.map(it => it.ink)
        == Ink.all.filter(ink => round.parts[place_of(:printer(ink))] == player_id)
    }

    is_known = model.in_play() is none or round.parts[1..].has(player_id)
    expect (latest.subject is not none) == is_known
    if is_known and round.subject is not none { expect latest.subject == round.subject }
  }

  scored = List
    .filled_by(model.rounds.size, i => i + 1)
    .filter(number => model.rounds[number - 1].stage is :scored)
    .reversed()
  points = model.rounds.sum(round => round.points)
  expect shown.score.points == points and shown.score.most_possible == 4 * scored.size
  prints = rounds.gallery(user(player_id), db, friday)
  expect prints.map(it => (it.number, round_printed(it.layers), it.points))
    == scored.map(number => (number, some(number), model.rounds[number - 1].points))

  expect listed.size == 1 and listed[0].points == points
  expect listed[0].status == model.status(player_id)
  expect round_printed(listed[0].cover) == scored.first()
}

fn expect_agreement(steps: [Step]) {
  var db = State {}, model = Model { players: ["ann", "bo", "cy", "di", "ed", "flo"] }
  var tx = saved_state.fake_tx("ann", Clock.now())  // Each new one would repeat the last one's ids.
  for friend in Friend.all { db.names.put(friend.name, friend.name) }
  db.games.put(friday, Game {
    title: "Friday",
    code: "CODE",
    host_id: "ann",
    players: model.players,
  })

  for count, step in steps {
    subject = Subject.of("thing {count}") else panic("that's short enough")
    new_code = codes.random_code()
    var changed = copy db
    is_taken = make(edit changed, edit tx, step, subject, new_code) succeeds
    expect is_taken == model.apply(step, subject, new_code)
    if is_taken { db = changed }
    for friend in Friend.all { expect_same(db, model, friend.name) }
  }
}

fn steps_of(stretch: Stretch) -> List<Step> {
  match stretch {
    :one(step) => [step]
    :whole_round(plates) => [:deal, :lock_all, :guess(plates)]
    :round_with_stand_ins(moves, plates) =>
      [Step.deal] + moves.map(it => Step.hand_over(it.0, it.1)) + [:lock_all, :guess(plates)]
  }
}

test "an evening goes as the plain model says" (evening: List<Stretch>) {
  expect_agreement(evening.flat_map(steps_of))
}

test "so does one where people come and go in the middle of a round" {
  expect_agreement([
    :add_subject, :add_subject, :add_subject, :deal, :sit_out(:cy, true), :sit_out(:ann, true),
    :join(:gus), :sit_out(:gus, true), :leave(:gus), :join(:gus), :leave(:cy), :remove(:bo),
    :lock_all, :remove(:gus), :finish(true), :guess(2), :sit_out(:ann, false), :deal, :lock_all,
    :scrap, :deal, :lock_all, :guess(5), :finish(true), :join(:gus), :deal, :finish(false), :deal,
  ])
}

test "so does one that dwindles to four players, and to three, and to two" {
  expect_agreement([
    :leave(:flo), :leave(:ed), :deal, :lock_all, :guess(2), :sit_out(:bo, true), :deal, :lock_all,
    :guess(3), :count_first_guess, :deal, :scrap, :remove(:di), :deal, :join(:gus), :deal,
  ])
}

test "so does one where every part is tried on every friend" {
  set_time_limit(120s)
  tries = all_parts.flat_map(part => Friend.all.map(friend => Step.hand_over(part, friend)))
  opening: List<Step> = [:join(:gus), each(Step.add_subject, :replace_code), :deal]
  ending: List<Step> = [:guess(2), :count_first_guess, :deal]
  expect_agreement(opening + tries.reversed() + [:lock_all] + tries + ending)
}

test "so does one where everyone has a go at hosting, and adds a subject" {
  set_time_limit(120s)
  every_guesser = Friend.all.map(friend => Step.hand_over(:guesser, friend))
  expect_agreement(
    [Step.join(:gus), :add_subject, :add_subject] + Friend.all.reversed().flat_map(friend => {
      opening: List<Step> = [:deal, :make_host(friend), :add_subject]
      opening + every_guesser + [:lock_all, :guess(1), :leave(friend), :deal, :scrap]
    })
  )
}

test "so does one where a near miss is counted late" {
  expect_agreement([
    :deal, :lock_all, :count_first_guess, :guess(5), :finish(true), :count_first_guess,
    :finish(false), :count_first_guess, :count_first_guess, :finish(true),
  ])
}

test "and so does one that ends with the game's deletion" {
  expect_agreement([
    :add_subject, :deal, :delete, :lock_all, :guess(2), :delete, :finish(true), :finish(false),
    :delete, :finish(true), :delete, :delete, :finish(false), :join(:gus), :add_subject,
  ])
}
