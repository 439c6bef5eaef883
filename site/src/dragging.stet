// Dragging a part of the house along a line of time, as on the ruler or a row of the timetable.
import ./clock { Minute }
import ./composer
import ./grip { Grip }
import ./hand { hold }

// A handle is nudged by less than a tap may wander, so its drag starts after this many pixels, and
// goes back if the page then scrolls.
const handle_slack = 4.0

// Changes the house as the pointer moves. Escape or an interruption puts it back.
pub helper dragging(minute_under: fn(PointerEvent) -> Minute) {
  live pointer = hold<Grip>(handle_slack, on.drag: follow(value), on.cancel: put_back(value))
  pub live is_on = @pointer.held is not none

  pub fn press(event: PointerEvent, grip: Grip?) { @pointer.press(event, grip) }
  pub fn move(event: PointerEvent) { @pointer.move(event) }
  pub fn lift(event: PointerEvent) { @pointer.lift(event) }
  pub fn cancel(event: PointerEvent) { @pointer.cancel(event) }

  fn follow(event: PointerEvent) {
    if @pointer.held is some(grip) { drag_to(grip, minute_under(event)) }
  }

  fn put_back(grip: Grip) {
    drag_to(grip, grip.pressed_at)
    @pointer.hold_instead(none)
  }

  // If something else has changed what's held, such as Undo, that stands and the drag is over.
  fn drag_to(grip: Grip, minute: Minute) {
    if not grip.is_in(composer.house) { return @pointer.hold_instead(none) }
    moved = grip.dragged_to(minute)
    composer.adjust(:drag, house => moved.put_in(edit house))
    @pointer.hold_instead(moved)
  }

  task put_back_on_escape {
    run while @is_on

    await Window.wait_for_key("Escape")
    if @pointer.held is some(grip) { put_back(grip) }
  }
}
