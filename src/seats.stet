// Who has which part in a round.
import ../share/inks { Ink }

pub type Part = printer(Ink) | guesser | watcher

// Each field is an account id.
pub data Seats { cyan: Text, magenta: Text, yellow: Text, black: Text, guesser: Text }
  where are_different([cyan, magenta, yellow, black, guesser])

pub fn are_different<T: Equal>(items: [T]) -> Bool {
  claim result == every later in 0..items.size {
    every earlier in 0..later { items[earlier] != items[later] }
  }

  for position, item in items {
    if items[..position].has(item) { return false }
  }

  true
}

pub fn Seats.printer(self, ink: Ink) -> Str {
  match ink {
    :cyan => @cyan
    :magenta => @magenta
    :yellow => @yellow
    :black => @black
  }
}

pub fn Seats.all(self, holds: pure fn(Str) -> Bool) -> Bool {
  // Only rules and claims call this, so nothing else would notice if it skipped a part.
  claim result == (holds(@guesser) and every ink: Ink { holds(@printer(ink)) })

  holds(@cyan) and holds(@magenta) and holds(@yellow) and holds(@black) and holds(@guesser)
}

pub fn Seats.part_of(self, player_id: Str) -> Part {
  claim (result is :guesser) == (player_id == @guesser)
  claim every ink: Ink { (result == :printer(ink)) == (player_id == @printer(ink)) }

  if player_id == @guesser { return :guesser }
  ink = Ink.all.first_where(ink => @printer(ink) == player_id) else return :watcher
  :printer(ink)
}

// The guesser is whoever has waited longest for a turn, and the next four round the circle print.
// So over five rounds, five friends each get every part once. `past_guessers` is oldest first.
pub fn next_seats(circle: [Text], past_guessers: [Text]) -> Seats? {
  claim (result is none) == (circle.size < 5)
  claim if result is some(seats) { seats.all(id => circle.has(id)) }

  if circle.size < 5 { return none }
  guesser = try circle.min_by(id => past_guessers.find_last_where(it => it == id) else -1)
  at = try circle.find(guesser)
  others = circle[at + 1..] + circle[..at]
  Seats { cyan: others[0], magenta: others[1], yellow: others[2], black: others[3], guesser }
}
