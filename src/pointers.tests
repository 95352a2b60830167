// Draws random paths on the grid in Chromium, with a mouse and with a finger. Both have to ink what
// a plain model of NOTES.md does.
import random { Rng }
import test_tabs { BrowserTab, css }
import server/scenarios
import ./group { some_friends }
import ./main { play }

// A square, or else a place that size just outside the grid.
data Place { column: Int, row: Int }

fn Place.square(self) -> Int? {
  if 0 <= @column < 8 and 0 <= @row < 8 { 8 * @row + @column } else { none }
}

// It starts on the grid, goes along rows and columns, and often turns outside. Some stay in one
// square.
fn random_path(edit rng: Rng) -> List<Place> {
  var here = Place { column: rng.below(8), row: rng.below(8) }
  var path: List<Place> = [here]
  if rng.chance(0.4) { return List.filled(1 + rng.below(3), here) }
  while path.size < 2 or rng.chance(0.7) {
    next = if rng.chance(0.5) { 9 * rng.below(2) - 1 } else { rng.below(8) }
    if rng.chance(0.5) { here.column = next } else { here.row = next }
    if here != path[path.size - 1] { path.push(here) }
  }

  path
}

// The squares that a plate has after a press along this path.
fn expected_after(before: [Int], path: [Place]) -> List<Int> {
  var here = path[0], crossed: List<Place> = [here]
  for stop in path {
    while here != stop {
      here.column += (stop.column - here.column).clamp(-1, 1)
      here.row += (stop.row - here.row).clamp(-1, 1)
      crossed.push(here)
    }
  }

  squares = crossed.filter_map(place => place.square())
  if before.has(squares[0]) { return before.filter(it => not squares.has(it)) }
  var inked: List<Int> = before
  for square in squares {
    if inked.size < 15 and not inked.has(square) { inked.push(square) }
  }

  inked.sorted()
}

type Pointer = mouse | finger

// How far into a square each stop is. The first and last are within a pixel of its edge.
const depths = [0.02, 0.3, 0.5, 0.7, 0.98]

fn press_along(tab: BrowserTab, pointer: Pointer, path: [Place], edit rng: Rng) {
  grid = css(".squares")
  side = tab.bounding_box(grid).width / 8.0
  for step, place in path {
    x = side * (F64(place.column) + depths[rng.below(depths.size)])
    y = side * (F64(place.row) + depths[rng.below(depths.size)])
    match pointer {
      :mouse => {
        tab.point_at(grid, x, y)
        if step == 0 { tab.pointer_down() }
      }
      :finger => if step == 0 { tab.finger_down(grid, x, y) } else { tab.finger_move(grid, x, y) }
    }
  }

  if pointer is :mouse { tab.pointer_up() } else { tab.finger_up() }
}

test "a mouse and a finger ink the squares on their path, wherever it goes"
    with scenarios, test_tabs {
  set_time_limit(180s)
  play(() => {
    pointer = each(Pointer.all)
    group = some_friends(3)
    group.deal("parrot")
    tab = group.cy.open_tab(group.address())
    tab.resize(390, 800)
    var rng = random.new(1), expected = List<Int>()
    for _ in 0..60 {
      path = random_path(edit rng)
      press_along(tab, pointer, path, edit rng)
      expected = expected_after(expected, path)
      expect group.cyan_squares() == expected
      expect tab.count(css(".squares [aria-checked=true]")) == expected.size
    }
  })
}

test "a press that starts just off the grid inks nothing, with either" with scenarios, test_tabs {
  set_time_limit(120s)
  play(() => {
    group = some_friends(3)
    group.deal("parrot")
    tab = group.cy.open_tab(group.address())
    tab.resize(390, 800)
    sheet = css(".editor .paper")
    above = tab.bounding_box("A1").y - tab.bounding_box(sheet).y - 3.0
    for end in [above, above + 60.0] {
      tab.point_at(sheet, 100.0, above)
      tab.pointer_down()
      tab.point_at(sheet, 100.0, end)
      tab.pointer_up()
      tab.finger_down(sheet, 100.0, above)
      tab.finger_move(sheet, 100.0, end)
      tab.finger_up()
      expect group.cyan_squares().is_empty()
    }
  })
}
