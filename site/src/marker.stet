// Lets the person drag along a stem's picture to mark a rotten or crooked stretch.
import browser
import ./outline { Scale }
import ./stem { Defect, Flaw }
import ./units { Position }
import ./words

var flaw = Flaw.rot

// A press has to move this many pixels along the stem to be a drag, since a tap often slides.
const least_drag = 10.0

data Drag { pointer: Int, pressed_x: F64, began: Position, now: Position, has_moved: Bool = false }

// `children` is the picture, in which the stem has to fill the width.
pub view Marker(scale: Scale, children: view(), on.mark: Defect) {
  var drag: Drag? = none
  live stretch: (Position, Position)? = if @drag is some(held) and held.has_moved {
    (min(held.began, held.now), max(held.began, held.now))
  } else {
    none
  }

  fn begin(press: PointerEvent) {
    if press.button != 0 or @drag is not none { return }
    at = place_under(press, scale)
    @drag = Drag { pointer: press.id, pressed_x: press.client_x, began: at, now: at }
  }

  fn follow(move: PointerEvent) {
    if @drag is some(held) and held.pointer == move.id {
      has_moved = held.has_moved or (move.client_x - held.pressed_x).abs() >= least_drag
      @drag = Drag { ..held, now: place_under(move, scale), has_moved }
    }
  }

  fn finish(lift: PointerEvent) {
    if @drag?.pointer != lift.id { return }
    if @stretch is some((from, to)) and from < to { on.mark(Defect { flaw: @flaw, from, to }) }
    @drag = none
  }

  // The window hears a press after `begin` does, so it doesn't matter which finger is on the stem.
  fn give_up_on_second_finger(press: browser.PointerEvent) {
    if not press.is_primary { @drag = none }
  }

  task give_up_on_escape {
    run while @drag is not none

    await Window.wait_for_key("Escape")
    @drag = none
  }

  <div
    class="marker"
    on.mount={window.on_pointerdown(give_up_on_second_finger)}
    on.pointerdown={begin(event)}
    on.pointermove={follow(event)}
    on.pointerup={finish(event)}
    on.pointercancel={@drag = none}
  >
    children()
    if @stretch is some((from, to)) {
      <div
        class="stretch"
        style.left="{scale.across(from)}%"
        style.width="{scale.across(to - from)}%"
      >
        <span>"{words.tape(from)}–{words.tape(to)} m"</span>
      </div>
    }
  </div>
  <div class="pens">
    "Drag along the stem to mark"
    <div class="segmented" role="group" aria-label="What to mark">
      for choice in Flaw.all {
        <button class="small" aria-pressed={choice == @flaw} on.click={@flaw = choice}>
          {choice.label}
        </button>
      }
    </div>
  </div>
}

// The nearest tenth of a meter, or the stem's end if the pointer has gone past it.
fn place_under(pointer: PointerEvent, scale: Scale) -> Position {
  tenths = (pointer.x / max(pointer.width, 1.0) * F64(scale.length) / 10.0).round()
  (tenths * 10.0).to_int_clamped(0, scale.length)
}
