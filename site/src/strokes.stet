// What a tick, a drag or an arrow key does on the grid.
import ../../share/plates { Plate, Square, grid_side, max_inked }

// Inking a square of a full plate leaves it as it was.
pub fn with_square(plate: Plate, square: Square, is_inked: Bool) -> Plate {
  claim every other: Square { other == square or result.has(other) == plate.has(other) }
  claim result.has(square) == (is_inked and (plate.has(square) or plate.size < max_inked))

  var squares: Set<Square> = plate
  if is_inked { squares.add(square) } else { squares.swap_remove(square) }
  Plate.of(squares) else plate
}

// `x` and `y` go from 0 to 1 across the grid.
pub fn square_at(x: F64, y: F64) -> Square? {
  if not (0.0 <= x < 1.0 and 0.0 <= y < 1.0) { return none }
  column = (x * F64(grid_side)).floor().to_int_clamped(0, grid_side - 1)
  row = (y * F64(grid_side)).floor().to_int_clamped(0, grid_side - 1)
  row * grid_side + column
}

// This is none at an edge, or if the key isn't an arrow.
pub fn square_beside(square: Square, key: Str) -> Square? {
  column = square % grid_side
  match key {
    "ArrowLeft" if column > 0 => Square.of(square - 1)
    "ArrowRight" if column < grid_side - 1 => Square.of(square + 1)
    "ArrowUp" => Square.of(square - grid_side)
    "ArrowDown" => Square.of(square + grid_side)
    else => none
  }
}

// Squares are named as on a map, from A1 at the top left.
pub fn square_name(square: Square) -> Text {
  "{Char('A' + u8(square % grid_side))}{square / grid_side + 1}"
}

expect square_at(0.99, 0.13) == 15 and square_at(1.0, 0.5) is none
expect square_beside(8, "ArrowUp") == 0 and square_beside(8, "ArrowLeft") is none
expect square_beside(7, each("ArrowRight", "ArrowUp", "a")) is none
expect square_name(0) == "A1" and square_name(23) == "H3"
