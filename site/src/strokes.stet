// What a tick, a drag or an arrow key does on the grid.
import ../../share/plates { Plate, Square, grid_side, max_inked }

// Inking a square of a full plate leaves it as it was.
pub fn with_square(plate: Plate, square: Square, is_inked: Bool) -> Plate {
  claim every other: Square { other == square or result.has(other) == plate.has(other) }
  claim result.has(square) == (is_inked and (plate.has(square) or plate.size < max_inked))

  var squares: Set<Square> = plate
  if is_inked { squares.add(square) } else { squares.swap_remove(square) }
  Plate.of(squares) else plate
}

// Where a pointer is, in squares from the top left. It may be off the grid.
pub data Spot { column: Int, row: Int }

pub fn Spot.square(self) -> Square? {
  if 0 <= @column < grid_side and 0 <= @row < grid_side { @row * grid_side + @column } else { none }
}

// `x` and `y` go from 0 to 1 across the grid.
pub fn Spot.at(x: F64, y: F64) -> Spot { Spot { column: squares_in(x), row: squares_in(y) } }

// The limit is wider than any screen.
fn squares_in(fraction: F64) -> Int {
  (fraction * F64(grid_side)).floor().to_int_clamped(-1000, 1000)
}

// The squares on the straight line between two spots, in order. A browser only reports a moving
// pointer once a frame, and it may have crossed several by then.
pub fn squares_along(start: Spot, end: Spot) -> List<Square> {
  (across, down) = (end.column - start.column, end.row - start.row)
  steps = max(max(across.abs(), down.abs()), 1)
  var squares = List<Square>()
  for step in 0..=steps {
    column = start.column + (across * step + steps / 2).floor_div(steps)
    row = start.row + (down * step + steps / 2).floor_div(steps)
    if (Spot { column, row }).square() is some(square) { squares.push(square) }
  }

  squares
}

// This is none at an edge, or if the key isn't an arrow.
pub fn square_beside(square: Square, key: Str) -> Square? {
  column = square % grid_side
  match key {
    "ArrowLeft" if column > 0 => Square.of(square - 1)
    "ArrowRight" if column < grid_side - 1 => Square.of(square + 1)
    "ArrowUp" => Square.of(square - grid_side)
    "ArrowDown" => Square.of(square + grid_side)
    else => none
  }
}

// Squares are named as on a map, from A1 at the top left.
pub fn square_name(square: Square) -> Text {
  "{Char('A' + u8(square % grid_side))}{square / grid_side + 1}"
}

expect Spot.at(0.99, 0.13).square() == 15 and Spot.at(1.0, -0.01) == Spot { column: 8, row: -1 }

expect squares_along(Spot { column: 3, row: 1 }, Spot { column: 0, row: 0 }) == [11, 10, 1, 0]
expect square_beside(8, "ArrowUp") == 0 and square_beside(8, "ArrowLeft") is none
expect square_beside(7, each("ArrowRight", "ArrowUp", "a")) is none
expect square_name(0) == "A1" and square_name(23) == "H3"
