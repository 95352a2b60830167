// Helpers that read back what a page shows.
import test_tabs { BrowserTab, css }

// The letter for each color that a test expects, as the page writes that color.
const letters: [(Str, Str)] = [
  ("#fffcf2", "."), ("#12b0e8", "C"), ("#e6308c", "M"), ("#ffdd1f", "Y"), ("#2b282b", "K"),
  ("#e3302a", "r"), ("#17a24a", "g"), ("#3a3a9f", "b"), ("#6b4228", "w"), ("#0c0908", "j"),
  ("#0b3547", "p"),
]

// Reads back the print that's inside `scope`, as eight rows with a letter for each square.
pub fn picture(tab: BrowserTab, scope: Str) -> List<Text> {
  List.filled_by(8, y => List.filled_by(8, x => letter_at(tab, scope, x, y)).join(""))
}

fn letter_at(tab: BrowserTab, scope: Str, x: Int, y: Int) -> Text {
  fill = tab.attribute(css("{scope} rect[x='{x}'][y='{y}']"), "fill") else ""
  letters.first_where(it => it.0 == fill)?.1 else "?"
}

// The names of the squares that are inked on a printer's grid, along the rows.
pub fn shown_squares(tab: BrowserTab) -> List<Text> {
  names = List.filled_by(64, square => "{Char('A' + u8(square % 8))}{square / 8 + 1}")
  names.filter(name => tab.is_checked(name))
}

// What a menu offers. This opens it by its button's label, and closes it again.
pub fn menu_items(tab: BrowserTab, button: Str) -> List<Text> {
  tab.click(button)
  items = tab.texts(css("[role=menuitem]"))
  tab.press("escape")
  items
}
