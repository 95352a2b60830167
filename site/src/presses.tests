// src/grid.tests makes real presses. These are the steps that a test's browser can't be made to
// take.

const a1 = Spot { column: 0, row: 0 }
const c1 = Spot { column: 2, row: 0 }

test "a lift owns one click, but never the keyboard's" {
  var presses = Presses()
  expect not presses.owns_click(1)
  is_finger = each(false, true)
  _ = presses.land(1, is_finger, a1, Set())
  expect presses.lift(1, is_finger) == :tap(0)
  expect presses.owns_click(1) and not presses.owns_click(0)
  presses.end_click()
  expect not presses.owns_click(1)
}

test "a press that's cut short keeps its drag, but doesn't tap" {
  var presses = Presses()
  has_moved = each(false, true)
  _ = presses.land(1, true, a1, Set())
  presses.move_to(if has_moved { c1 } else { a1 }, Set())
  kept = if each(false, true) { presses.cancel(1) } else { presses.land(2, true, c1, Set()) }
  expect kept == if has_moved { Stroke.drag(Set.of([0, 1, 2])) } else { :nothing }
  expect presses.lift(1, true) == :nothing
}
