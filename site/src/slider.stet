// A slider for a time. The browser's own jumps to a finger as soon as that lands, even to scroll,
// so this one leaves it only the mouse and the keys.
import ./clock { Minute, Span }
import ./hand { hold, tap_radius }

// The thumb's middle stops half of this short of each end, in pixels.
const thumb_width = 16.0

// `on.step` has the changes that no pointer makes, as by keys.
pub view Slider(minute: Minute, span: Span, on.drag: Minute, on.step: Minute, ...input) {
  var before_drag = minute
  var is_touched = false
  live pointer = hold(
    tap_radius,
    on.drag: if value.touch or @is_touched { on.drag(minute_under(span, value)) },
    on.cancel: on.drag(@before_drag),
  )

  fn press(event: PointerEvent) {
    if not hand.may_press(event) { return }
    @before_drag = minute
    @pointer.begin(event)
  }

  fn hear_browser(wanted: Minute) {
    if @is_touched { return }
    if @pointer.is_held { on.drag(wanted) } else { on.step(wanted) }
  }

  <input
    type="range"
    min={span.from}
    max={span.until - 1}
    value={minute}
    on.input={hear_browser(value)}
    on.touchstart={@is_touched = true}
    on.touchend={@is_touched = false}
    on.touchcancel={@is_touched = false}
    on.pointerdown={press(event)}
    on.pointermove={@pointer.move(event)}
    on.pointerup={@pointer.lift(event)}
    on.pointercancel={@pointer.cancel(event)}
    ...
  />
}

fn minute_under(span: Span, event: PointerEvent) -> Minute {
  across = (event.x - thumb_width / 2.0) / (event.width - thumb_width)
  span.from + (across * F64(span.length() - 1)).round().to_int_clamped(0, span.length() - 1)
}
