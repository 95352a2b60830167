fn circle_of(size: Int) -> List<Text> { List.filled_by(size, i => "player {i}") }

test "a round takes five players" { expect next_seats(circle_of(each(0..5)), []) is none }

test "everyone has every part once before anyone has it twice" {
  circle = circle_of(each(5..=12))
  var guessers = List<Text>(), rounds = List<Seats>()
  for _ in circle {
    seats = next_seats(circle, guessers) else panic("there are enough players")
    guessers.push(seats.guesser)
    rounds.push(seats)
  }

  expect guessers == circle
  for ink in Ink.all {
    expect are_different(rounds.map(seats => Text(seats.printer(ink))))
  }

  expect next_seats(circle, guessers)?.guesser == circle[0]
}

test "a newcomer guesses next, and someone who has gone is skipped" {
  circle: List<Text> = ["bo", "cy", "di", "ed", "flo", "ann"]
  expect next_seats(circle, ["bo", "cy", "di", "ed", "ann", "bo"])?.guesser == "flo"
  expect next_seats(circle, ["gus", "flo", "bo", "cy", "di", "ed", "ann", "flo"])?.guesser == "bo"
}
