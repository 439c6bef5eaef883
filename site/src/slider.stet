// A slider for a time. The browser's own jumps to a finger as soon as that lands, even to scroll,
// so this one leaves it only the mouse and the keys. It takes hold as every drag does, but doesn't
// use dragging.stet, since its time may be the clock's, which is no part of the house.
import ./clock { Minute, Span }
import ./hand { hold, tap_radius }

// The thumb's middle stops half of this short of each end, in pixels.
const thumb_width = 16.0

// `on.step` has the changes that no pointer makes, as by keys.
pub view Slider(minute: Minute, span: Span, on.drag: Minute, on.step: Minute, ...input) {
  // Whether the screen is being touched here. The browser moves its own thumb for any touch, even
  // one that holds nothing or has become a scroll, and its `input` doesn't say what moved it.
  var is_touched = false

  // This holds the minute from before the drag. `value.touch` covers a finger, even once another
  // has lifted from here, and `is_touched` covers a pen that the browser treats as a touch.
  live pointer = hold<Minute>(
    tap_radius,
    on.drag: if value.touch or @is_touched { on.drag(minute_on_slider(span, value)) },
    on.cancel: on.drag(value),
  )

  fn hear_browser(wanted: Minute) {
    if @is_touched { return }
    if @pointer.held is none { on.step(wanted) } else { on.drag(wanted) }
  }

  <input
    type="range"
    min={span.from}
    max={span.until - 1}
    value={minute}
    on.input={hear_browser(value)}
    on.touchstart={@is_touched = true}
    on.touchend={@is_touched = false}
    on.touchcancel={@is_touched = false}
    on.pointerdown={@pointer.press(event, minute)}
    on.pointermove={@pointer.move(event)}
    on.pointerup={@pointer.lift(event)}
    on.pointercancel={@pointer.cancel(event)}
    ...
  />
}

fn minute_on_slider(span: Span, event: PointerEvent) -> Minute {
  across = (event.x - thumb_width / 2.0) / (event.width - thumb_width)
  span.from + (across * F64(span.length() - 1)).round().to_int_clamped(0, span.length() - 1)
}
