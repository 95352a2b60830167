// How a round goes, from the deal to the score. Every player may know all that's in a Round. Its
// secrets, the subject and the plates, are in private tables.
import calls
import ../share/inks { Ink, Inks }
import ./seats { Part, Seats, all_parts, are_different }

const plate_count = 4

// A guess that's `close_enough` didn't match, but a printer has counted it.
pub type Verdict = wrong | right | close_enough

// `text` is none for a pass.
pub data Guess { text: Text?, verdict: Verdict }

pub data Round {
  seats: Seats,
  is_from_deck: Bool,  // If not, a host entered its subject.
  locked: Inks = Inks {},
  revealed: List<Ink> = [],   // in the order that they were revealed
  guesses: List<Guess> = [],  // The first follows the first plate, and so on.
  is_scrapped: Bool = false,
  hand_overs: Map<Part, Int> = Map(),   // how often each part has changed hands
  relieved: Set<(Text, Part)> = Set(),  // everyone who has had a part handed over, and that part

  // Who entered the subject, and everyone who was the host while it waited. Don't ask these who
  // knows it, but who_knows.stet, since earlier releases recorded neither.
  entered_by: Text? = none,
  seen_by: Set<Text> = Set(),
}
  where revealed.is_empty() or locked.is_full(),
    revealed.size <= plate_count and are_different(revealed),
    guesses.size <= revealed.size

pub type Stage = inking | guessing | scored | scrapped

// Who sees a plate depends on the stage, so this claims exactly when each one is.
pub fn Round.stage(self) -> Stage {
  spec is_settled = @guesses.size == 4 or any guess in @guesses { guess.verdict is not :wrong }
  claim (result is :scrapped) == @is_scrapped
  claim (result is :inking) == (not @is_scrapped and any ink: Ink { not @locked.has(ink) })
  claim (result is :scored) == (not @is_scrapped and is_settled)

  if @is_scrapped { return :scrapped }
  if not @locked.is_full() { return :inking }
  if @plates_used() is not none or @guesses.size == plate_count { :scored } else { :guessing }
}

// The subject stops being a secret when this is true, so it has a claim of its own.
pub fn Round.is_over(self) -> Bool {
  claim result
    == (@is_scrapped or @guesses.size == 4 or any guess in @guesses { guess.verdict is not :wrong })

  @stage() is :scored | :scrapped
}

pub fn Round.awaits_guess(self) -> Bool {
  claim result == (not @is_over() and @guesses.size < @revealed.size)

  @stage() is :guessing and @guesses.size < @revealed.size
}

// ## Parts

pub fn Round.times_handed_over(self, part: Part) -> Int { @hand_overs.get(part) else 0 }

pub fn Round.is_locked(self, part: Part) -> Bool { part is :printer(ink) and @locked.has(ink) }

// The parts that this player has had, and that someone else has now.
pub fn Round.parts_lost_by(self, player_id: Str) -> List<Part> {
  all_parts.filter(part => {
    @relieved.has((Text(player_id), part)) and @seats.holder(part) != player_id
  })
}

// Anyone who has ever had a plate knows the subject.
pub fn Round.has_had_plate(self, player_id: Str) -> Bool {
  claim result == any ink: Ink {
    @seats.printer(ink) == player_id or @relieved.has((Text(player_id), :printer(ink)))
  }

  @seats.is_printer(player_id)
    or Ink.all.any(ink => @relieved.has((Text(player_id), :printer(ink))))
}

// ## The score

// How many plates were showing at the first guess that counts.
pub fn Round.plates_used(self) -> Int? {
  claim (result is none) == every guess in @guesses { guess.verdict is :wrong }
  claim if result is some(used) {
    1 <= used <= @guesses.size
      and @guesses[used - 1].verdict is not :wrong
      and every earlier in 0..used - 1 { @guesses[earlier].verdict is :wrong }
  }

  (try @guesses.find_where(guess => guess.verdict is not :wrong)) + 1
}

pub fn points_for(plates_used: Int) -> Int {
  require 1 <= plates_used <= plate_count

  plate_count + 1 - plates_used
}

pub fn Round.points(self) -> Int {
  claim result == match @plates_used() {
    some(1) => 4
    some(2) => 3
    some(3) => 2
    some(4) => 1
    else => 0
  }

  points_for(@plates_used() else return 0)
}

// A round that's guessed beats one that took more plates, and one that wasn't guessed at all.
pub proof fn fewer_plates_score_better(quick: Round, slow: Round) {
  claim if quick.plates_used() is some(used) and used < (slow.plates_used() else 5) {
    quick.points() > slow.points()
  }
}

// ## Moves
// These say when a move may be made, and access.stet says who may make it.

// Why a move that belongs to another stage can't be made in this one.
table why_not(stage: Stage) -> Literal {
  :inking   => "The printers haven't all locked their plates yet."
  :guessing => "All four plates are locked, and on the press."
  :scored   => "That round is over."
  :scrapped => "The host has scrapped that round."
}

fn Round.check_stage(self, wanted: Stage) {
  if @stage() != wanted { fail calls.invalid(why_not(@stage())) }
}

pub fn Round.check_can_ink(self, ink: Ink, hand_overs_seen: Int) {
  claim succeeds
    == (not @is_scrapped
      and not @locked.has(ink)
      and hand_overs_seen == @times_handed_over(:printer(ink)))

  @check_stage(:inking)
  if hand_overs_seen != @times_handed_over(:printer(ink)) {
    fail calls.invalid("That plate has been handed over since, and started again.")
  }

  if @locked.has(ink) {
    fail calls.invalid("Your plate is locked. Unlock it to change it.")
  }
}

pub fn Round.set_locked(edit self, ink: Ink, is_locked: Bool) {
  claim succeeds == (old @stage() is :inking)

  @check_stage(:inking)
  @locked.set(ink, is_locked)
}

pub fn Round.show_plate(edit self, ink: Ink) {
  claim succeeds
    == (old @stage() is :guessing and not old @awaits_guess() and not (old @revealed).has(ink))
  claim if succeeds { @revealed == old @revealed + [ink] }

  @check_stage(:guessing)
  if @revealed.has(ink) { fail calls.invalid("That plate is showing already.") }
  if @awaits_guess() {
    fail calls.invalid("Guess or pass before you reveal another plate.")
  }

  @revealed.push(ink)
}

// `plates_seen` keeps a guess from an out-of-date screen from using up a later turn.
pub fn Round.add_guess(edit self, plates_seen: Int, guess: Guess) {
  claim succeeds == (old @awaits_guess() and plates_seen == old @revealed.size)
  claim if succeeds { @guesses == old @guesses + [guess] }

  @check_stage(:guessing)
  if not @awaits_guess() {
    fail calls.invalid("Reveal a plate first. You get one guess for each.")
  }

  if plates_seen != @revealed.size {
    fail calls.invalid("Another plate has been revealed. Have a look, and then guess.")
  }

  @guesses.push(guess)
}

// Only a guess that would improve the score is worth counting.
pub fn Round.can_count(self, position: Int) -> Bool {
  not @is_scrapped
    and @guesses.get(position) is some(guess)
    and guess.text is not none
    and (@plates_used() is not some(used) or position + 1 < used)
}

pub fn Round.count_guess(edit self, position: Int) {
  claim if succeeds { @plates_used() == position + 1 and @points() > old @points() }

  if @is_scrapped { fail calls.invalid(why_not(:scrapped)) }
  if not @can_count(position) {
    fail calls.invalid("Counting that wouldn't change the score.")
  }

  @guesses[position].verdict = :close_enough
}

// Once the score is in, the guesser may see what they didn't need.
// allow(slow-guard): the list has four inks.
pub fn Round.show_the_rest(edit self) {
  claim succeeds == (old @stage() is :scored)
  claim if succeeds {
    every ink: Ink { @revealed.has(ink) }
  }

  claim @points() == old @points()

  if @stage() is :guessing { fail calls.invalid("Finish guessing first.") }
  @check_stage(:scored)
  @revealed = @revealed + Ink.all.filter(ink => not @revealed.has(ink))
}

pub fn Round.check_can_hand_over(self, part: Part, hand_overs_seen: Int) {
  if @is_over() { fail calls.invalid(why_not(@stage())) }
  if hand_overs_seen != @times_handed_over(part) {
    fail calls.invalid("That part has changed hands since. Have another look.")
  }

  if @is_locked(part) { fail calls.invalid("That plate is locked, so it stands.") }
}

// The caller has checked that they may take it.
pub fn Round.hand_over(edit self, part: Part, player_id: Str) {
  @relieved.add((Text(@seats.holder(part)), part))
  @hand_overs[part] = @times_handed_over(part) + 1
  @seats = @seats.with_stand_in(part, player_id)
}

pub fn Round.scrap(edit self) {
  if @stage() is :scored {
    fail calls.invalid("That round has been scored, so it stands.")
  }

  @is_scrapped = true
}
