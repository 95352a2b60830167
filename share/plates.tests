// Each of these inks, in this order, covers squares 0 and 1.
fn overprint(order: [Ink]) -> List<Layer> { order.map(ink => Layer { ink, plate: Set.of([0, 1]) }) }

test "overlapping inks mix as a printer's do" {
  expect color_at(overprint([]), 0) == :paper
  expect color_at(overprint([:cyan, :yellow]), 0) == :green
  expect color_at(overprint([:magenta, :yellow]), 0) == :red
  expect color_at(overprint([:magenta, :cyan]), 0) == :blue
  expect color_at(overprint([:yellow, :magenta, :cyan]), 0) == :brown
}

test "black darkens the color that's under it" {
  expect color_at(overprint([:black, :cyan]), 0) == :petrol
  expect color_at(overprint([:black, :magenta]), 0) == :plum
  expect color_at(overprint([:black, :yellow]), 0) == :olive
  expect color_at(overprint([:cyan, :black, :magenta]), 0) == :navy
  expect color_at(overprint([:cyan, :black, :yellow]), 0) == :forest
  expect color_at(overprint([:magenta, :black, :yellow]), 0) == :maroon
  expect color_at(overprint([:black, :yellow, :cyan, :magenta]), 0) == :jet
}

test "one ink prints in its own color, and only on its own squares" (ink: Ink) {
  expect color_at(overprint([ink]), 1).name == ink.name
  expect color_at(overprint([ink]), 2) == :paper
}

test "a plate holds fifteen squares, but not sixteen" {
  var squares = Set<Square>()
  for square in 0..15 { squares.add(square) }
  expect Plate.of(squares) is not none
  squares.add(63)
  expect Plate.of(squares) is none
}
