// The first and last code of each range of Unicode's spaces, controls and default ignorables.
fn invisible_ranges() -> List<Int> {
  (unicode.property_ranges("White_Space") else panic("that's a property"))
    + (unicode.category_ranges("Cc") else panic("that's a category"))
    + (unicode.property_ranges("Default_Ignorable_Code_Point") else panic("that's a property"))
}

test "a character can be seen unless it's a space, a control or default ignorable" {
  set_time_limit(120s)
  var invisible = Set<Int>()
  for range in invisible_ranges().chunks(2) {
    for code in range[0]..=range[1] { invisible.add(code) }
  }

  for code in 0..=0x10ffff {
    letter = Char.of(code) else continue
    expect is_visible("{letter}") == not invisible.has(code)
  }
}

test "one character that can be seen is enough, wherever it is" (
  before: List<u8>,
  after: List<u8>,
) {
  codes = invisible_ranges()
  padding = [before, after].map(picks => picks.map(it => "{Char(codes[it % codes.size])}").join(""))
  expect not is_visible(padding.join("")) and is_visible(padding.join("?"))
}
