// The grid that a printer inks, by tapping, by dragging or with the keyboard.
import ../../share/inks { Ink }
import ../../share/plates { Layer, Plate, Square, color_at, max_inked, square_count }
import ./print { Sheet }
import ./strokes { Spot }

// A drag inks or clears every square that it crosses, whichever it did to the first. Until it
// leaves that square it has no `plate`, and may be a `tap`.
data Drag { pointer: Int, at: Spot, is_inking: Bool, tap: Square?, plate: Plate? = none }

fn spot_of(event: PointerEvent) -> Spot { Spot.at(event.x / event.width, event.y / event.height) }

// `under` is the printer's other plate, if they have two.
pub view PlateEditor(
  ink: Ink,
  plate: Plate,
  under: Layer? = none,
  is_locked: Bool = false,
  on.change: Plate,
) {
  var drag: Drag? = none
  var pointers_down = Set<Int>()
  var has_just_lifted = false  // so the next click is that pointer's, and has been dealt with
  var focused: Square = 0
  live shown = @drag?.plate else plate

  // The latest finger to land takes over, and what the one before it had drawn is kept. If another
  // is down, it may only be resting there, so it doesn't tap.
  fn press(pressed: PointerEvent) {
    if is_locked { return }
    may_tap = not pressed.touch or @pointers_down.is_empty()
    @pointers_down.add(pressed.id)
    at = spot_of(pressed)
    square = at.square() else return
    is_inking = not @shown.has(square)
    if @drag is some(earlier) { end_drag(earlier.pointer) }
    @drag = Drag { pointer: pressed.id, at, is_inking, tap: if may_tap { square } else { none } }
  }

  fn follow(moved: PointerEvent) {
    held = @drag else return
    reached = spot_of(moved)
    if held.pointer != moved.id or reached == held.at { return }
    var drawn = copy @shown
    for square in strokes.squares_along(held.at, reached) {
      drawn = strokes.with_square(drawn, square, held.is_inking)
    }

    @drag = Drag { ..held, at: reached, tap: none, plate: drawn }
  }

  // A tap can't wait for the browser's click, since there's none if the finger has slid.
  fn lift(lifted: PointerEvent) {
    is_drawing = @drag?.pointer == lifted.id
    @has_just_lifted = is_drawing or lifted.touch
    if is_drawing and @drag?.tap is some(square) { toggle(square) }
    release(lifted.id)
  }

  fn release(pointer: Int) {
    @pointers_down.swap_remove(pointer)
    end_drag(pointer)
  }

  fn end_drag(pointer: Int) {
    if @drag?.pointer != pointer { return }
    dragged = @drag.take()?.plate else return
    if dragged != plate { on.change(dragged) }
  }

  fn toggle(square: Square) {
    toggled = strokes.with_square(plate, square, not plate.has(square))
    if not is_locked and toggled != plate { on.change(toggled) }
  }

  <div
    class="editor ink-{ink.name}"
    class.full={@shown.size == max_inked}
    class.locked={is_locked}
    role="presentation"
    on.click={@has_just_lifted = false}
  >
    <Sheet>
      <div
        class="squares"
        role="group"
        aria-label="{ink.label} plate"
        // With both of these, the grid follows a pointer outside its edges too.
        on.pointerdown={if event.button == 0 { press(event) }}
        on.pointermove={follow(event)}
        on.pointerup={lift(event)}
        on.pointercancel={release(event.id)}
        on.lostpointercapture={if event.target_is_self { release(event.id) }}
        on.keydown={
          if strokes.square_beside(@focused, event.key) is some(next) {
            event.prevent_default()
            Window.focus("square-{next}")
          }
        }
      >
        for square in 0..square_count {
          <button
            type="button"
            id="square-{square}"
            class="plain"
            role="checkbox"
            aria-label={strokes.square_name(square)}
            aria-checked={@shown.has(square)}
            tabindex={if square == @focused { 0 } else { -1 }}
            disabled={is_locked}
            on.focus={@focused = square}
            // This is for the keyboard and screen readers.
            on.click={if event.click_count == 0 or not @has_just_lifted { toggle(square) }}
          >
            if under is some(other) and other.plate.has(square) {
              mixed = color_at([copy other, Layer { ink, plate: @shown }], square)
              <span class="under" style.background-color={mixed.hex}></span>
            }
          </button>
        }
      </div>
    </Sheet>
    <InkLevel left={max_inked - @shown.size}/>
  </div>
}

view InkLevel(left: Int) {
  <div class="level">
    <div class="drops" aria-hidden="true">
      for drop in 0..max_inked { <span class.spent={drop >= left}></span> }
    </div>
    <p role="status">
      if left > 0 { "{left.with_noun("square", "squares")} left" } else { "Out of ink" }
    </p>
  </div>
}
