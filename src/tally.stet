// A group's score over a whole game.
import ./round { Round }

// A round only counts once it has been scored.
pub data Tally { points: Int, rounds: Int }

pub fn Tally.of_rounds(rounds: [Round]) -> Tally {
  scored = rounds.filter(round => round.stage() is :scored)
  Tally { points: scored.sum(round => round.points()), rounds: scored.size }
}

pub fn Tally.most_possible(self) -> Int { @rounds * round.points_for(1) }

// A printer's devil was the print shop's errand boy.
pub fn Tally.rank(self) -> Str {
  match @points / max(@rounds, 1) {
    0 => "Printer's devils"
    1 => "Apprentices"
    2 => "Press hands"
    else => "Master printers"
  }
}
