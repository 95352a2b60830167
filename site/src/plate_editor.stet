// The grid that a printer inks, by tapping, by dragging or with the keyboard. presses.stet works
// out what each press comes to.
import ../../share/inks { Ink }
import ../../share/plates { Layer, Plate, Square, color_at, max_inked, square_count }
import ./presses { Presses, Stroke }
import ./print { Sheet }
import ./strokes { Spot }

fn spot_of(event: PointerEvent) -> Spot { Spot.at(event.x / event.width, event.y / event.height) }

// `under` is the printer's other plate, if they have two.
pub view PlateEditor(
  ink: Ink,
  plate: Plate,
  under: Layer? = none,
  is_locked: Bool = false,
  on.change: Plate,
) {
  var presses = Presses()
  var focused: Square = 0
  live shown = @presses.shown(plate)

  fn apply(stroke: Stroke) {
    changed = match stroke {
      :tap(square) if not is_locked => strokes.with_square(plate, square, not plate.has(square))
      :drag(drawn) => drawn
      else => return
    }

    if changed != plate { on.change(changed) }
  }

  <div
    class="editor ink-{ink.name}"
    class.full={@shown.size == max_inked}
    class.locked={is_locked}
    role="presentation"
    // A click bubbles up to here last, whether it went to a square or, as a mouse's does, to the
    // grid that held the pointer. The grid can't hear it, or it would count as a control.
    on.click={@presses.end_click()}
  >
    <Sheet>
      <div
        class="squares"
        role="group"
        aria-label="{ink.label} plate"
        // With both `pointerdown` and `pointermove`, the grid follows a pointer outside its edges.
        on.pointerdown={
          if event.button == 0 and not is_locked {
            apply(@presses.land(event.id, event.touch, spot_of(event), plate))
          }
        }
        on.pointermove={if @presses.follows(event.id) { @presses.move_to(spot_of(event), plate) }}
        on.pointerup={apply(@presses.lift(event.id, event.touch))}
        on.pointercancel={apply(@presses.cancel(event.id))}
        // A square loses a finger when the grid takes it over, which doesn't end the press.
        on.lostpointercapture={if event.target_is_self { apply(@presses.cancel(event.id)) }}
        on.keydown={
          if strokes.square_beside(@focused, event.key) is some(next) {
            event.prevent_default()
            Window.focus("square-{next}")
          }
        }
      >
        for square in 0..square_count {
          <button
            type="button"
            id="square-{square}"
            class="plain"
            role="checkbox"
            aria-label={strokes.square_name(square)}
            aria-checked={@shown.has(square)}
            tabindex={if square == @focused { 0 } else { -1 }}
            disabled={is_locked}
            on.focus={@focused = square}
            on.click={if not @presses.owns_click(event.click_count) { apply(:tap(square)) }}
          >
            if under is some(other) and other.plate.has(square) {
              mixed = color_at([copy other, Layer { ink, plate: @shown }], square)
              <span class="under" style.background-color={mixed.hex}></span>
            }
          </button>
        }
      </div>
    </Sheet>
    <InkLevel left={max_inked - @shown.size}/>
  </div>
}

view InkLevel(left: Int) {
  <div class="level">
    <div class="drops" aria-hidden="true">
      for drop in 0..max_inked { <span class.spent={drop >= left}></span> }
    </div>
    <p role="status">
      if left > 0 { "{left.with_noun("square", "squares")} left" } else { "Out of ink" }
    </p>
  </div>
}
