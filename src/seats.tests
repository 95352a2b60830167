fn circle_of(size: Int) -> List<Text> { List.filled_by(size, i => "player {i}") }

fn holders(seats: Seats) -> List<Text> { all_parts.map(part => Text(seats.holder(part))) }

test "a round takes three players" { expect next_seats(circle_of(each(0..3)), []) is none }

test "the inks start again when the printers run out" {
  expect next_seats(["bo", "cy", "ann"], []).map(holders) == ["cy", "ann", "cy", "ann", "bo"]
  expect next_seats(["bo", "cy", "di", "ann"], []).map(holders) == ["cy", "di", "ann", "cy", "bo"]
}

test "everyone has every part once before anyone has it twice" {
  circle = circle_of(each(3..=12))
  var guessers = List<Text>(), rounds = List<Seats>()
  for _ in circle {
    seats = next_seats(circle, guessers) else panic("there are enough players")
    guessers.push(seats.guesser)
    rounds.push(seats)
  }

  expect guessers == circle
  for ink in Ink.all {
    expect are_different(rounds.map(seats => Text(seats.printer(ink))))
  }

  expect next_seats(circle, guessers)?.guesser == circle[0]
}

test "a newcomer guesses next, and someone who has gone is skipped" {
  circle: List<Text> = ["bo", "cy", "di", "ed", "flo", "ann"]
  expect next_seats(circle, ["bo", "cy", "di", "ed", "ann", "bo"])?.guesser == "flo"
  expect next_seats(circle, ["gus", "flo", "bo", "cy", "di", "ed", "ann", "flo"])?.guesser == "bo"
}
