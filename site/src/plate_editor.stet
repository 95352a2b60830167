// The grid that a printer inks, by tapping, by dragging or with the keyboard.
import ../../share/inks { Ink }
import ../../share/plates { Layer, Plate, Square, color_at, max_inked, square_count }
import ./print { Sheet }
import ./strokes { Spot }

// A drag inks or clears every square that it crosses, whichever it did to the first.
data Drag { pointer: Int, at: Spot, is_inking: Bool, plate: Plate? = none }

// `under` is the printer's other plate, if they have two.
pub view PlateEditor(
  ink: Ink,
  plate: Plate,
  under: Layer? = none,
  is_locked: Bool = false,
  on.change: Plate,
) {
  var drag: Drag? = none
  var has_just_dragged = false
  var focused: Square = 0
  live shown = @drag?.plate else plate

  // The latest finger to land takes over, and what the one before it had drawn is kept.
  fn press(pointer: Int, square: Square) {
    is_inking = not @shown.has(square)
    if @drag is some(earlier) { release(earlier.pointer) }
    @has_just_dragged = false
    if not is_locked {
      @drag = Drag { pointer, at: Spot.of_square(square), is_inking }
    }
  }

  // A press only becomes a drag once it leaves its first square. Until then it's a click.
  fn follow(moved: PointerEvent) {
    held = @drag else return
    reached = Spot.at(moved.x / moved.width, moved.y / moved.height)
    if held.pointer != moved.id or reached == held.at { return }
    var drawn = copy @shown
    for square in strokes.squares_along(held.at, reached) {
      drawn = strokes.with_square(drawn, square, held.is_inking)
    }

    @drag = Drag { ..held, at: reached, plate: drawn }
  }

  fn release(pointer: Int) {
    if @drag?.pointer != pointer { return }
    dragged = @drag.take()?.plate else return
    @has_just_dragged = true
    if dragged != plate { on.change(dragged) }
  }

  fn toggle(square: Square, is_by_pointer: Bool) {
    if is_by_pointer and @has_just_dragged { return }
    toggled = strokes.with_square(plate, square, not plate.has(square))
    if toggled != plate { on.change(toggled) }
  }

  <div class="editor ink-{ink.name}" class.full={@shown.size == max_inked} class.locked={is_locked}>
    <Sheet>
      <div
        class="squares"
        role="group"
        aria-label="{ink.label} plate"
        on.pointermove={follow(event)}
        on.pointerup={release(event.id)}
        on.pointercancel={release(event.id)}
        on.lostpointercapture={release(event.id)}
        on.keydown={
          if strokes.square_beside(@focused, event.key) is some(next) {
            event.prevent_default()
            Window.focus("square-{next}")
          }
        }
      >
        for square in 0..square_count {
          <button
            type="button"
            id="square-{square}"
            class="plain"
            role="checkbox"
            aria-label={strokes.square_name(square)}
            aria-checked={@shown.has(square)}
            tabindex={if square == @focused { 0 } else { -1 }}
            disabled={is_locked}
            on.focus={@focused = square}
            on.pointerdown={if event.button == 0 { press(event.id, square) }}
            on.pointermove={}  // so that the pointer is followed off the grid, until it's lifted
            on.click={toggle(square, event.click_count > 0)}
          >
            if under is some(other) and other.plate.has(square) {
              mixed = color_at([copy other, Layer { ink, plate: @shown }], square)
              <span class="under" style.background-color={mixed.hex}></span>
            }
          </button>
        }
      </div>
    </Sheet>
    <InkLevel left={max_inked - @shown.size}/>
  </div>
}

view InkLevel(left: Int) {
  <div class="level">
    <div class="drops" aria-hidden="true">
      for drop in 0..max_inked { <span class.spent={drop >= left}></span> }
    </div>
    <p role="status">
      if left > 0 { "{left.with_noun("square", "squares")} left" } else { "Out of ink" }
    </p>
  </div>
}
