// Helpers for the tests that need no server: a sample game, its rounds, and a way to try an edit
// against `State.rules`.
import server/private_rows { Private }
import server/saved_state
import ../share/inks { Ink }
import ./game { Game }
import ./round { Guess, Round, Verdict }
import ./seats { Seats }
import ./state { State }
import ./wording { Subject }

pub fn sample_game() -> Game {
  players: List<Text> = ["ann", "bo", "cy", "di", "ed", "flo"]
  Game { title: "Friday", code: "CODE", host_id: "ann", players }
}

fn sample_seats() -> Seats {
  Seats { cyan: "cy", magenta: "di", yellow: "ed", black: "ann", guesser: "bo" }
}

pub fn new_round() -> Round { Round { seats: sample_seats(), is_from_deck: false } }

pub fn locked_round() -> Round {
  var round = new_round()
  for ink in Ink.all {
    round.set_locked(ink, true) catch _ { panic("it's being inked") }
  }

  round
}

// Reveals a plate and makes a guess for each of these verdicts.
pub fn guessed_round(verdicts: [Verdict]) -> Round {
  var round = locked_round()
  for position, verdict in verdicts {
    round.revealed.push(Ink.all[position])
    round.guesses.push(Guess { text: "macaw", verdict })
  }

  round
}

// Returns whether the rules let `user_id` make this edit, in a State that has the sample game and
// one subject waiting.
pub fn is_allowed(user_id: Str, role: Int = 0, make_edit: fn(edit State)) -> Bool {
  is_allowed_after(user_id, role: role, _ => {}, make_edit)
}

pub fn is_allowed_after(
  user_id: Str,
  role: Int = 0,
  set_up: fn(edit State),
  make_edit: fn(edit State),
) -> Bool {
  var before = State {}
  before.games.insert("friday", sample_game())
  before.subjects.insert(("friday", "first"), Private<Subject>("ann", "parrot"))
  set_up(edit before)
  var after = copy before, tx = saved_state.fake_tx(user_id, Moment.epoch(), role)
  make_edit(edit after)
  saved_state.run_rules(before, after, edit tx)
  tx.broken_rule is none  // It's an Error, whose text() is the rule's message, or else its name.
}
