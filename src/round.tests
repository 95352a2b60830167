import ./samples { guessed_round, locked_round, new_round }

test "nothing is revealed until the fourth plate is locked, and then none can be unlocked" {
  var round = new_round()
  for ink in [Ink.black, :cyan, :yellow] { round.set_locked(ink, true) }
  round.set_locked(:cyan, false)
  round.set_locked(:magenta, true)
  expect round.stage() == :inking and round.show_plate(:black) fails _
  round.set_locked(:cyan, true)
  expect round.stage() == :guessing and round.set_locked(:cyan, false) fails _
}

test "plates and guesses take turns" {
  var round = locked_round()
  pass = Guess { text: none, verdict: :wrong }
  expect round.add_guess(0, pass) fails _
  round.show_plate(:yellow)
  expect round.show_plate(:cyan) fails _
  expect round.show_the_rest() fails _
  round.add_guess(1, pass)
  expect round.add_guess(1, pass) fails _
  expect round.show_plate(:yellow) fails _
  round.show_plate(:cyan)
  expect round.add_guess(1, pass) fails _
  expect round.revealed == [:yellow, :cyan] and round.guesses.size == 1
}

test "a round scores 4, 3, 2, 1 or nothing" {
  expect guessed_round([:right]).points() == 4
  expect guessed_round([:wrong, :right]).points() == 3
  expect guessed_round([:wrong, :wrong, :right]).points() == 2
  expect guessed_round([:wrong, :wrong, :wrong, :right]).points() == 1
  missed = guessed_round([:wrong, :wrong, :wrong, :wrong])
  expect missed.points() == 0 and missed.stage() == :scored
}

test "a near miss scores by the plates that were showing when it was made" {
  var round = guessed_round([:wrong, :wrong, :wrong, :right])
  round.guesses[0].text = none
  round.count_guess(1)
  expect round.points() == 3
  expect round.count_guess(each(-1, 0, 1, 2, 3, 4)) fails _
}

test "revealing the rest keeps the order and the score" {
  var round = locked_round()
  round.show_plate(:yellow)
  round.add_guess(1, Guess { text: "parrot", verdict: :right })
  round.show_the_rest()
  expect round.revealed == [:yellow, :cyan, :magenta, :black] and round.points() == 4
}

test "a scrapped round takes no more moves, and a scored one can't be scrapped" {
  var round = guessed_round([:wrong]), scored = guessed_round([:right])
  round.scrap()
  expect round.show_plate(:black) fails _
  expect round.count_guess(0) fails _
  expect round.show_the_rest() fails _
  expect scored.scrap() fails _
}
