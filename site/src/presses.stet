// Follows each press of a mouse or a finger on the grid, from where it lands to where it lifts.
// The steps are below in the order that they happen. Each `plate` is the one under the press.
import ../../share/plates { Plate, Square }
import ./strokes { Spot }

// What a press does to the plate. It's a tap until it leaves the square that it landed in, and then
// a drag, which holds the plate as it has drawn it.
pub type Stroke = tap(Square) | drag(Plate) | nothing

// A drag inks every square that it crosses, unless the first had ink, and then it clears them.
data Press { pointer: Int, at: Spot, is_inking: Bool, stroke: Stroke }

pub type Presses {
  pointers_down: Set<Int> = Set(),
  latest: Press? = none,  // Only the last pointer to land draws.
  expects_click: Bool = false,
}

pub fn Presses.new() -> Presses { Presses {} }

// The plate, with what a drag has drawn on it so far.
pub fn Presses.shown(self, plate: Plate) -> Plate {
  if @latest?.stroke is some(:drag(drawn)) { drawn } else { plate }
}

pub fn Presses.follows(self, pointer: Int) -> Bool { @latest?.pointer == pointer }

// This takes over from an earlier press, and returns what that had drawn.
pub fn Presses.land(edit self, pointer: Int, is_finger: Bool, at: Spot, plate: Plate) -> Stroke {
  // A finger that lands beside another may only be resting there.
  may_tap = not is_finger or @pointers_down.is_empty()
  @pointers_down.add(pointer)
  square = at.square() else return :nothing

  is_inking = not @shown(plate).has(square)
  earlier = @cut_short()
  @latest = Press { pointer, at, is_inking, stroke: if may_tap { :tap(square) } else { :nothing } }
  earlier
}

// The pointer that's being followed has moved.
pub fn Presses.move_to(edit self, reached: Spot, plate: Plate) {
  press = @latest else return
  if reached == press.at { return }
  var drawn = @shown(plate)
  for square in strokes.squares_along(press.at, reached) {
    drawn = strokes.with_square(drawn, square, press.is_inking)
  }

  @latest = Press { ..press, at: reached, stroke: :drag(drawn) }
}

// A tap counts here, and can't wait for the browser's click, since there's none if a finger slid.
pub fn Presses.lift(edit self, pointer: Int, is_finger: Bool) -> Stroke {
  @pointers_down.swap_remove(pointer)
  @expects_click = is_finger or @follows(pointer)
  if @follows(pointer) { @take_stroke() } else { :nothing }
}

// The browser has taken the pointer away, as it does for an incoming call.
pub fn Presses.cancel(edit self, pointer: Int) -> Stroke {
  @pointers_down.swap_remove(pointer)
  if @follows(pointer) { @cut_short() } else { :nothing }
}

// A browser usually sends a click after a lift. That mustn't tap again, or tap for a finger that
// was resting. A click with a count of 0 is the keyboard's or a screen reader's.
pub fn Presses.owns_click(self, click_count: Int) -> Bool { @expects_click and click_count > 0 }

// A later click may have a count and no press, as some screen readers' do, and has to tap.
pub fn Presses.end_click(edit self) { @expects_click = false }

// A press that ends without lifting keeps its drag, but doesn't tap.
fn Presses.cut_short(edit self) -> Stroke {
  stroke = @take_stroke()
  if stroke is :tap(_) { :nothing } else { stroke }
}

fn Presses.take_stroke(edit self) -> Stroke { @latest.take()?.stroke else :nothing }
