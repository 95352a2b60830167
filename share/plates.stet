// A plate is the squares that one ink covers, and a print is what several plates make together.
import ./inks { Color, Ink, Inks }

pub const grid_side = 8
pub const square_count = grid_side * grid_side
pub const max_inked = 15
pub const min_players = 3  // a guesser, and two printers with two plates each

// Squares are numbered along the rows, from the top left.
pub type Square = Int where 0 <= it < square_count, "That square isn't on the grid."

pub type Plate = Set<Square> where it.size <= max_inked, "A plate has at most fifteen squares."

pub data Layer { ink: Ink, plate: Plate }

pub fn color_at(layers: [Layer], square: Square) -> Color {
  Inks.where_true(ink => covers(layers, ink, square)).color()
}

fn covers(layers: [Layer], ink: Ink, square: Square) -> Bool {
  claim result == any layer in layers { layer.ink == ink and layer.plate.has(square) }

  layers.any(layer => layer.ink == ink and layer.plate.has(square))
}

// Two squares that are covered by the same inks have the same color, even in different prints.
pub proof fn color_depends_only_on_inks(first: [Layer], a: Square, second: [Layer], b: Square) {
  require every ink: Ink { covers(first, ink, a) == covers(second, ink, b) }
  claim color_at(first, a) == color_at(second, b)
}

// So no ink is lost from a print, which the proof above would allow.
pub proof fn color_shows_every_ink(first: [Layer], a: Square, second: [Layer], b: Square) {
  require any ink: Ink { covers(first, ink, a) != covers(second, ink, b) }
  claim color_at(first, a).hex != color_at(second, b).hex
}

// Showing the same plates in another order gives the same print.
pub proof fn order_makes_no_difference(layers: [Layer], reordered: [Layer], square: Square) {
  require is_permutation(layers, reordered)
  claim color_at(layers, square) == color_at(reordered, square)
}
