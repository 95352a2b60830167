import ./samples { guessed_round, new_round }

test "rounds that are scrapped or unfinished don't count, and a miss does" {
  tally = Tally.of_rounds([
    guessed_round([:wrong, :right]),
    Round { ..guessed_round([:wrong]), is_scrapped: true },
    guessed_round([:wrong, :wrong, :wrong, :wrong]),
    guessed_round([:close_enough]),
    new_round(),
  ])
  expect tally == Tally { points: 7, rounds: 3 } and tally.most_possible() == 12
}

test "the rank goes by the average, rounded down" {
  ranks = [0, 1, 2, 5, 6, 8].map(points => Text(Tally { points, rounds: 2 }.rank()))
  expect ranks == [
    "Printer's devils", "Printer's devils", "Apprentices", "Press hands", "Master printers",
    "Master printers",
  ]
  expect Tally.of_rounds([]).rank() == "Printer's devils"
}
