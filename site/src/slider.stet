// A slider that a finger can scroll past. The browser moves its handle as soon as it's touched, so
// that move is held back until the touch turns out to be a tap or a sideways drag.

// In pixels. By the time a finger has gone this far, the browser has chosen whether to scroll.
const least_drag = 16.0

data Touch { x: F64, y: F64, wanted: Int }
type Grip = direct | undecided(Touch) | scrolling

// `on.grab` hears a press that isn't a scroll, even if it leaves the handle where it is.
// Give it a class, or the caller's style sheet won't reach it.
pub view Slider(position: Int, on.slide: Int, on.grab, ...input) {
  var grip = Grip.direct

  fn press(event: PointerEvent) {
    if event.touch or event.pen {
      @grip = :undecided(Touch { x: event.client_x, y: event.client_y, wanted: position })
    } else {
      @grip = :direct
      on.grab()
    }
  }

  fn slide(to: Int) {
    match @grip {
      :direct => on.slide(to)
      :undecided(touch) => @grip = :undecided(Touch { ..touch, wanted: to })
      :scrolling => {}
    }
  }

  fn move(event: PointerEvent) {
    :undecided(touch) = @grip else return
    (across, down) = ((event.client_x - touch.x).abs(), (event.client_y - touch.y).abs())
    if across >= least_drag and across > down { take_hold() }
  }

  fn take_hold() {
    :undecided(touch) = @grip else return
    @grip = :direct
    on.grab()
    if touch.wanted != position { on.slide(touch.wanted) }
  }

  // A scroll cancels the pointer, but a slanting one goes on moving the handle until it's let go.
  <input
    ...
    type="range"
    value={position}
    on.input={slide(value)}
    on.pointerdown={press(event)}
    on.pointermove={move(event)}
    on.pointerup={take_hold()}
    on.pointercancel={if @grip is :undecided(_) { @grip = :scrolling }}
    on.touchend={@grip = :direct}
    on.touchcancel={@grip = :direct}
  />
}
