// The four inks, and the color that each mix of them makes.

pub table Ink | label: Str {
  cyan        | "Cyan"
  magenta     | "Magenta"
  yellow      | "Yellow"
  black       | "Black"
}

// A set of inks. It has no order, so nothing that's worked out from one can depend on an order.
pub data Inks {
  cyan: Bool = false,
  magenta: Bool = false,
  yellow: Bool = false,
  black: Bool = false,
}

pub fn Inks.has(self, ink: Ink) -> Bool {
  match ink {
    :cyan => @cyan
    :magenta => @magenta
    :yellow => @yellow
    :black => @black
  }
}

pub fn Inks.set(edit self, ink: Ink, is_in: Bool) {
  match ink {
    :cyan => @cyan = is_in
    :magenta => @magenta = is_in
    :yellow => @yellow = is_in
    :black => @black = is_in
  }
}

pub fn Inks.is_full(self) -> Bool {
  claim result == every ink: Ink { @has(ink) }

  @cyan and @magenta and @yellow and @black
}

pub fn Inks.where_true(is_in: pure fn(Ink) -> Bool) -> Inks {
  Inks {
    cyan: is_in(:cyan),
    magenta: is_in(:magenta),
    yellow: is_in(:yellow),
    black: is_in(:black),
  }
}

// Black is a little sheer, so that the inks under it still show, as dark shades.
pub table Color | label: Str | hex: Literal {
  paper         | "paper"    | "#fffcf2"
  cyan          | "cyan"     | "#12b0e8"
  magenta       | "magenta"  | "#e6308c"
  yellow        | "yellow"   | "#ffdd1f"
  blue          | "blue"     | "#3a3a9f"
  green         | "green"    | "#17a24a"
  red           | "red"      | "#e3302a"
  brown         | "brown"    | "#6b4228"
  black         | "black"    | "#2b282b"
  petrol        | "petrol"   | "#0b3547"
  plum          | "plum"     | "#48112f"
  olive         | "olive"    | "#423b0c"
  navy          | "navy"     | "#12123d"
  forest        | "forest"   | "#083318"
  maroon        | "maroon"   | "#470e0c"
  jet           | "jet"      | "#0c0908"
}

pub fn Inks.color(self) -> Color { mix(@cyan, @magenta, @yellow, @black) }

table mix(cyan: Bool, magenta: Bool, yellow: Bool, black: Bool) -> Color {
  false | false | false | false => :paper
  true  | false | false | false => :cyan
  false | true  | false | false => :magenta
  false | false | true  | false => :yellow
  true  | true  | false | false => :blue
  true  | false | true  | false => :green
  false | true  | true  | false => :red
  true  | true  | true  | false => :brown
  false | false | false | true  => :black
  true  | false | false | true  => :petrol
  false | true  | false | true  => :plum
  false | false | true  | true  => :olive
  true  | true  | false | true  => :navy
  true  | false | true  | true  => :forest
  false | true  | true  | true  => :maroon
  true  | true  | true  | true  => :jet
}

// No printer's work is lost under another's, since every mix has a color of its own.
pub proof fn every_mix_is_different(first: Inks, second: Inks) {
  claim (first.color().hex == second.color().hex) == (first == second)
}
