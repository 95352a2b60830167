// Who has which part in a round.
import ../share/inks { Ink, Inks }
import ../share/plates { min_players }

// A player who has no part is a watcher.
pub type Part = printer(Ink) | guesser

pub const all_parts: List<Part> = [
  :printer(:cyan), :printer(:magenta), :printer(:yellow), :printer(:black), :guesser,
]

// Each text is an account id. A printer has room for a first plate and a second, and no two plates
// share a place.
pub data Seats {
  cyan: Text,
  magenta: Text,
  yellow: Text,
  black: Text,
  guesser: Text,
  second: Inks = Inks {},  // the plates that are in their printer's second place
}
  where guesser != cyan and guesser != magenta and guesser != yellow and guesser != black,
    are_different([
      (cyan, second.cyan),
      (magenta, second.magenta),
      (yellow, second.yellow),
      (black, second.black),
    ])

// A game's id, a round's number, a printer's id, and whether it's their second plate. The ink would
// be simpler, but earlier releases saved a plate under its printer, and the store upgrades a key
// without seeing the round that says which ink was theirs (`as_first_plate` in state.stet).
pub type PlateKey = (Text, Int, Text, Bool)

pub fn are_different<T: Equal>(items: [T]) -> Bool {
  claim result == every later in 0..items.size {
    every earlier in 0..later { items[earlier] != items[later] }
  }

  for position, item in items {
    if items[..position].has(item) { return false }
  }

  true
}

pub fn Seats.printer(self, ink: Ink) -> Str {
  match ink {
    :cyan => @cyan
    :magenta => @magenta
    :yellow => @yellow
    :black => @black
  }
}

pub fn Seats.holder(self, part: Part) -> Str {
  match part {
    :printer(ink) => @printer(ink)
    :guesser => @guesser
  }
}

pub fn Seats.plate_key(self, game_id: Str, number: Int, ink: Ink) -> PlateKey {
  (game_id, number, @printer(ink), @second.has(ink))
}

pub fn Seats.all(self, holds: pure fn(Str) -> Bool) -> Bool {
  // Only rules and claims call this, so nothing else would notice if it skipped a part.
  claim result == (holds(@guesser) and every ink: Ink { holds(@printer(ink)) })

  holds(@cyan) and holds(@magenta) and holds(@yellow) and holds(@black) and holds(@guesser)
}

pub fn Seats.is_printer(self, player_id: Str) -> Bool {
  claim result == any ink: Ink { player_id == @printer(ink) }

  player_id == @cyan or player_id == @magenta or player_id == @yellow or player_id == @black
}

pub fn Seats.parts_of(self, player_id: Str) -> List<Part> {
  claim every part: Part { result.has(part) == (player_id == @holder(part)) }

  all_parts.filter(part => @holder(part) == player_id)
}

pub fn Seats.plate_count(self, player_id: Str) -> Int {
  Ink.all.count(ink => @printer(ink) == player_id)
}

pub proof fn nobody_has_three_plates(seats: Seats, player_id: Str) {
  claim seats.plate_count(player_id) <= 2
}

// A plate goes in the stand-in's first place, unless that's taken.
pub fn Seats.with_stand_in(self, part: Part, player_id: Str) -> Seats {
  :printer(ink) = part else return Seats { ..self, guesser: player_id }
  var second = @second
  second.set(ink, Ink.all.any(it => @printer(it) == player_id and not @second.has(it)))
  match ink {
    :cyan => Seats { ..self, cyan: player_id, second }
    :magenta => Seats { ..self, magenta: player_id, second }
    :yellow => Seats { ..self, yellow: player_id, second }
    :black => Seats { ..self, black: player_id, second }
  }
}

// The guesser is whoever has waited longest for a turn. The inks go round the rest of the circle,
// and start again if that runs out. So over five rounds, five friends each get every part once.
// `past_guessers` is oldest first.
pub fn next_seats(circle: [Text], past_guessers: [Text]) -> Seats? {
  claim (result is none) == (circle.size < 3)
  claim if result is some(seats) { seats.all(id => circle.has(id)) }

  if circle.size < min_players { return none }
  guesser = try circle.min_by(id => past_guessers.find_last_where(it => it == id) else -1)
  at = try circle.find(guesser)
  others = circle[at + 1..] + circle[..at]
  Seats {
    cyan: others[0],
    magenta: others[1],
    yellow: others[2 % others.size],
    black: others[3 % others.size],
    guesser,
    second: Inks.where_true(ink => Int(ink) >= others.size),
  }
}
