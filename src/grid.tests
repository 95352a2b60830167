// What each key, click, tap and drag does on a printer's grid. Those that use a pointer need a real
// layout, so they run in Chromium.
import random { Rng }
import test_tabs { BrowserTab, css }
import server/scenarios { becomes_true, wait }
import ../share/plates { Square }
import ./group { Group, inking_cyan }
import ./main { play }
import ./printing
import ./screens { shown_squares }

// ## The keyboard

test "a plate can be inked from the keyboard" with scenarios, test_tabs {
  play(() => {
    (group, tab) = inking_cyan()
    tab.focus("A1")
    for key in ["right", "down", "space", "down", "left", "left", "space"] { tab.press(key) }
    expect group.cyan_squares() == [9, 16]
  })
}

// ## A mouse

fn drag_through(tab: BrowserTab, names: [Str]) {
  for step, name in names {
    tab.point_at(name, 10.0, 10.0)
    if step == 0 { tab.pointer_down() }
  }

  tab.pointer_up()
}

// test/buttons.py drags with the other buttons, which these tests can't.
test "a click or Enter taps once, a double click twice, and a right click not at all"
    with scenarios, test_tabs {
  set_time_limit(120s)
  play(() => {
    (group, tab) = inking_cyan()
    tab.right_click("H8")
    expect group.cyan_squares().is_empty()
    tab.click("A1")
    tab.press_in("B1", "enter")
    expect group.cyan_squares() == [0, 1]
    tab.double_click("H8")
    expect group.cyan_squares() == [0, 1] and shown_squares(tab) == ["A1", "B1"]
  })
}

test "a drag inks every square that it crosses, or clears them" with scenarios, test_tabs {
  set_time_limit(120s)
  play(() => {
    (group, tab) = inking_cyan()
    drag_through(tab, ["B2", "C2", "C3", "B3", "B2"])
    expect group.cyan_squares() == [9, 10, 17, 18]
    drag_through(tab, ["C2", "C3", "C4"])
    expect group.cyan_squares() == [9, 17]
    tab.click("H8")
    expect group.cyan_squares() == [9, 17, 63]
  })
}

test "a quick drag leaves no gaps" with scenarios, test_tabs {
  set_time_limit(120s)
  play(() => {
    (group, tab) = inking_cyan()
    drag_through(tab, ["A1", "E1"])
    expect group.cyan_squares() == [0, 1, 2, 3, 4]
  })
}

// Each step is across and down, from D4.
const directions: [(Int, Int)] = [
  (1, 0), (1, 1), (0, 1), (-1, 1), (-1, 0), (-1, -1), (0, -1), (1, -1),
]

test "one sweep in any direction inks or clears its whole line, even if it ends off the grid"
    with scenarios, test_tabs {
  set_time_limit(120s)
  play(() => {
    (group, tab) = inking_cyan()
    side = tab.bounding_box("D4").width
    for (across, down) in directions {
      for length in [3, 5] {
        line = List
          .filled_by(length + 1, step => (3 + step * across, 3 + step * down))
          .filter(((column, row)) => 0 <= column < 8 and 0 <= row < 8)
          .map(((column, row)) => 8 * row + column)
        for expected in [line.sorted(), List<Int>()] {
          tab.point_at("D4", side / 2.0, side / 2.0)
          tab.pointer_down()
          tab.point_at("D4", side * (F64(length * across) + 0.5), side * (F64(length * down) + 0.5))
          tab.pointer_up()
          expect group.cyan_squares() == expected
        }
      }
    }
  })
}

test "a mouse drag goes on after it slips off the grid" with scenarios, test_tabs {
  set_time_limit(120s)
  play(() => {
    (group, tab) = inking_cyan()
    tab.point_at("A1", 10.0, 10.0)
    tab.pointer_down()
    tab.point_at("C1", 10.0, 10.0)
    tab.point_at("C1", 20.0, -2.0)
    for name in ["D1", "H1"] { tab.point_at(name, 10.0, 10.0) }
    tab.pointer_up()
    expect group.cyan_squares() == [0, 1, 2, 3, 4, 5, 6, 7]
  })
}

test "a mouse drag lasts until its button is let go, wherever that is" with scenarios, test_tabs {
  set_time_limit(120s)
  play(() => {
    (group, tab) = inking_cyan()
    beyond = tab.bounding_box("H1").width + 15.0
    tab.point_at("A1", 10.0, 10.0)
    tab.pointer_down()
    for y in [10.0, -15.0] { tab.point_at("C1", 10.0, y) }
    tab.point_at("H1", beyond, -15.0)
    tab.point_at("H3", beyond, 10.0)
    for name in ["H3", "H4"] { tab.point_at(name, 10.0, 10.0) }
    tab.pointer_up()
    expect group.cyan_squares() == [0, 1, 2, 23, 31]
    tab.reload()
    expect ["A1", "B1", "C1", "H3", "H4"].all(name => tab.is_checked(name))
    expect tab.is_visible("10 squares left")

    tab.click("Clear")
    tab.point_at("A1", 10.0, 10.0)
    tab.pointer_down()
    for y in [10.0, -120.0] { tab.point_at("C1", 10.0, y) }
    tab.pointer_up()
    for column in "ABCDEFGH".chars { tab.point_at("{column}3", 10.0, 10.0) }
    expect group.cyan_squares() == [0, 1, 2] and tab.is_visible("12 squares left")
  })
}

// ## Fingers

fn inking_on_a_phone(friends: Int = 5) -> (Group, BrowserTab) {
  (group, tab) = inking_cyan(friends: friends)
  tab.resize(390, 800)
  (group, tab)
}

test "a finger inks a plate by tapping and by dragging" with scenarios, test_tabs {
  set_time_limit(120s)
  play(() => {
    (group, tab) = inking_on_a_phone()
    tab.finger_down("A1", 10.0, 10.0)
    for name in ["B1", "B2"] { tab.finger_move(name, 10.0, 10.0) }
    tab.finger_up()
    tab.tap("H1")
    expect group.cyan_squares() == [0, 1, 7, 9]
  })
}

fn slide_within(tab: BrowserTab, name: Str, pixels: F64) {
  tab.finger_down(name, 2.0, 10.0)
  tab.finger_move(name, 2.0 + pixels, 10.0)
  tab.finger_up()
}

test "a finger that slides within a square taps it once" with scenarios, test_tabs {
  set_time_limit(120s)
  play(() => {
    (group, tab) = inking_on_a_phone()
    for pixels in [5.0, 16.0, 20.0, 30.0] {
      slide_within(tab, "D4", pixels)
      wait(1s)
      expect group.cyan_squares() == [27] and tab.is_visible("14 squares left")
      slide_within(tab, "D4", pixels)
      expect group.cyan_squares().is_empty()
    }

    fifteen: List<Square> = List.filled_by(15, square => square)
    group.cy.send(Server.printing.save(group.id, 1, :cyan, Set.of(fifteen), 0))
    expect becomes_true(1s, () => tab.is_visible("Out of ink"))
    slide_within(tab, "D4", 20.0)
    expect group.cyan_squares() == fifteen
    slide_within(tab, "A1", 20.0)
    expect group.cyan_squares() == fifteen[1..]

    // No click followed that slide, and the keyboard's isn't taken for it.
    tab.press_in("B1", "space")
    expect group.cyan_squares() == fifteen[2..]
    tab.click("H8")
    expect tab.is_focused("H8")
  })
}

test "a second finger on the grid doesn't undo the first one's drag" with scenarios, test_tabs {
  set_time_limit(120s)
  play(() => {
    (group, tab) = inking_on_a_phone()
    tab.finger_down("A1", 10.0, 10.0)
    for name in ["B1", "C1"] { tab.finger_move(name, 10.0, 10.0) }
    tab.finger_down("H4", 10.0, 10.0, finger: 2)
    tab.finger_up(finger: 2)
    tab.finger_up()
    expect group.cyan_squares() == [0, 1, 2]
  })
}

test "whenever a second finger rests on the grid, what was shown is saved, and it inks nothing"
    with scenarios, test_tabs {
  set_time_limit(120s)
  play(() => {
    (group, tab) = inking_on_a_phone()
    (lands_at, lifts_first) = (each(0, 2, 3), each(1, 2))
    row = ["A1", "B1", "C1"]
    for step in 0..=3 {
      if step == lands_at { tab.finger_down("H4", 10.0, 10.0, finger: 2) }
      if step == 0 { tab.finger_down("A1", 10.0, 10.0) }
      if step is 1 | 2 { tab.finger_move(row[step], 10.0, 10.0) }
    }

    tab.finger_move("H4", 14.0, 14.0, finger: 2)
    shown = [0, 1, 2].filter(square => tab.is_checked(row[square]))
    tab.finger_up(finger: lifts_first)
    tab.finger_up(finger: 3 - lifts_first)
    expect shown.size >= 2
    expect group.cyan_squares() == shown
  })
}

test "fingers that overlap, or are interrupted, tap nothing" with scenarios, test_tabs {
  set_time_limit(120s)
  play(() => {
    (group, tab) = inking_on_a_phone()
    tab.finger_down("H4", 10.0, 10.0, finger: 2)
    for pixels in [0.0, 20.0] { slide_within(tab, "D4", pixels) }
    tab.finger_down("A4", 10.0, 10.0)
    for finger in [2, 1] { tab.finger_up(finger: finger) }
    tab.finger_down("B4", 10.0, 10.0)
    tab.cancel_touch()
    expect group.cyan_squares().is_empty()

    tab.tap("A1")
    expect group.cyan_squares() == [0]
  })
}

test "a drag that goes round the outside of the grid inks nothing on the way"
    with scenarios, test_tabs {
  set_time_limit(120s)
  play(() => {
    (group, tab) = inking_cyan()
    tab.finger_down("B1", 10.0, 10.0)
    tab.finger_move("A1", 10.0, 10.0)
    for name in ["A1", "A5"] { tab.finger_move(name, -15.0, 10.0) }
    tab.finger_move("A5", 10.0, 10.0)
    tab.finger_up()
    expect group.cyan_squares() == [0, 1, 32]
  })
}

// ## A mouse and a finger alike

test "neither changes a locked plate, until it's unlocked" with scenarios, test_tabs {
  set_time_limit(120s)
  play(() => {
    (group, tab) = inking_cyan()
    pointer = each(Pointer.all)
    for press in ["A1", "Lock my plate"] { tab.click(press) }
    var rng = random.new(1)
    h8 = Place { column: 7, row: 7 }
    for row in [0, 1] {
      press_along(tab, pointer, [Place { column: 0, row }, Place { column: 2, row }], edit rng)
    }

    press_along(tab, pointer, [h8], edit rng)
    wait(1s)
    expect shown_squares(tab) == ["A1"] and group.cyan_squares() == [0]
    tab.click("Unlock")
    press_along(tab, pointer, [h8], edit rng)
    expect shown_squares(tab) == ["A1", "H8"] and group.cyan_squares() == [0, 63]
  })
}

test "a press that starts just off the grid inks nothing, with either" with scenarios, test_tabs {
  set_time_limit(120s)
  play(() => {
    (group, tab) = inking_on_a_phone(friends: 3)
    sheet = css(".editor .paper")
    above = tab.bounding_box("A1").y - tab.bounding_box(sheet).y - 3.0
    for end in [above, above + 60.0] {
      tab.point_at(sheet, 100.0, above)
      tab.pointer_down()
      tab.point_at(sheet, 100.0, end)
      tab.pointer_up()
      tab.finger_down(sheet, 100.0, above)
      tab.finger_move(sheet, 100.0, end)
      tab.finger_up()
      expect group.cyan_squares().is_empty()
    }
  })
}

// ## Random paths
// A mouse and a finger both have to ink what this plain model of NOTES.md does.

// A square, or else a place that size just outside the grid.
data Place { column: Int, row: Int }

fn Place.square(self) -> Int? {
  if 0 <= @column < 8 and 0 <= @row < 8 { 8 * @row + @column } else { none }
}

// It starts on the grid, goes along rows and columns, and often turns outside. Some stay in one
// square.
fn random_path(edit rng: Rng) -> List<Place> {
  var here = Place { column: rng.below(8), row: rng.below(8) }
  var path: List<Place> = [here]
  if rng.chance(0.4) { return List.filled(1 + rng.below(3), here) }
  while path.size < 2 or rng.chance(0.7) {
    next = if rng.chance(0.5) { 9 * rng.below(2) - 1 } else { rng.below(8) }
    if rng.chance(0.5) { here.column = next } else { here.row = next }
    if here != path[path.size - 1] { path.push(here) }
  }

  path
}

// The squares that a plate has after a press along this path.
fn expected_after(before: [Int], path: [Place]) -> List<Int> {
  var here = path[0], crossed: List<Place> = [here]
  for stop in path {
    while here != stop {
      here.column += (stop.column - here.column).clamp(-1, 1)
      here.row += (stop.row - here.row).clamp(-1, 1)
      crossed.push(here)
    }
  }

  squares = crossed.filter_map(place => place.square())
  if before.has(squares[0]) { return before.filter(it => not squares.has(it)) }
  var inked: List<Int> = before
  for square in squares {
    if inked.size < 15 and not inked.has(square) { inked.push(square) }
  }

  inked.sorted()
}

type Pointer = mouse | finger

// How far into a square each stop is. The first and last are within a pixel of its edge.
const depths = [0.02, 0.3, 0.5, 0.7, 0.98]

fn press_along(tab: BrowserTab, pointer: Pointer, path: [Place], edit rng: Rng) {
  grid = css(".squares")
  side = tab.bounding_box(grid).width / 8.0
  for step, place in path {
    x = side * (F64(place.column) + depths[rng.below(depths.size)])
    y = side * (F64(place.row) + depths[rng.below(depths.size)])
    match pointer {
      :mouse => {
        tab.point_at(grid, x, y)
        if step == 0 { tab.pointer_down() }
      }
      :finger => if step == 0 { tab.finger_down(grid, x, y) } else { tab.finger_move(grid, x, y) }
    }
  }

  if pointer is :mouse { tab.pointer_up() } else { tab.finger_up() }
}

test "a mouse and a finger ink the squares on their path, wherever it goes"
    with scenarios, test_tabs {
  set_time_limit(180s)
  play(() => {
    pointer = each(Pointer.all)
    (group, tab) = inking_on_a_phone(friends: 3)
    var rng = random.new(1), expected = List<Int>()
    for _ in 0..60 {
      path = random_path(edit rng)
      press_along(tab, pointer, path, edit rng)
      expected = expected_after(expected, path)
      expect group.cyan_squares() == expected
      expect tab.count(css(".squares [aria-checked=true]")) == expected.size
    }
  })
}
