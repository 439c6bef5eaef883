// The one pointer that has hold of something, and what it means by its moves. A finger may be about
// to scroll the page, so it does nothing until it goes sideways or lifts.
import ./clock { Minute }
import ./composer

// How far a finger can go before the browser decides whether it's scrolling, in pixels.
pub const tap_radius = 16.0

// That pointer's id, until it lifts.
var holder: Int? = none

// Whether a press may take hold of something. A mouse whose release went unheard may press again.
fn may_press(event: PointerEvent) -> Bool {
  event.button == 0 and (@holder is none or @holder == event.id)
}

// Every drag is the same gesture to Undo, so this is what keeps one apart from the next. It ends
// the step at a press as well as at a release, since the last release may have gone unheard.
fn set_holder(id: Int?) {
  @holder = id
  composer.end(:drag)
}

data Press { id: Int, client_x: F64, client_y: F64, is_dragging: Bool }

// Follows the pointer that takes hold of a T, and ignores all others. A finger has to go `slack`
// pixels sideways to start a drag. `on.cancel` has to put back whatever `on.drag` has done.
pub helper hold<T: Copy + Owned>(slack: F64, on.drag: PointerEvent, on.cancel: T) {
  pub var held: T? = none
  var began: Press? = none

  // `found` is what's under the pointer, if anything.
  pub fn press(event: PointerEvent, found: T?) {
    if not may_press(event) { return }
    @held = copy found
    if found is none { return }
    set_holder(event.id)
    @began = Press {
      id: event.id,
      client_x: event.client_x,
      client_y: event.client_y,
      is_dragging: not (event.touch or event.pen),
    }
  }

  pub fn move(event: PointerEvent) {
    own = press_of(event) else return
    (across, down) = own.distance_to(event)
    if not own.is_dragging and across <= max(slack, down) { return }
    @began = Press { ..own, is_dragging: true }
    on.drag(event)
  }

  // A tap, or a drag too short to have started, counts now.
  pub fn lift(event: PointerEvent) {
    own = press_of(event) else return
    if not own.is_dragging and own.distance_to(event).1 < tap_radius { on.drag(event) }
    release()
  }

  pub fn cancel(event: PointerEvent) {
    own = press_of(event) else return
    if own.is_dragging and @held is some(it) { on.cancel(it) }
    release()
  }

  // Even if it's left with nothing, the pointer keeps the others off until it lifts.
  pub fn hold_instead(take other: T?) { @held = other }

  fn press_of(event: PointerEvent) -> Press? {
    if @began?.id == event.id { @began } else { none }
  }

  fn release() {
    (@began, @held) = (none, none)
    set_holder(none)
  }

  // A view that has been removed never hears its pointer lift.
  task release_if_removed {
    run while @began is not none

    on_exit(() => if @began is not none { set_holder(none) })
    await until @began is none
  }
}

fn Press.distance_to(self, event: PointerEvent) -> (F64, F64) {
  ((event.client_x - @client_x).abs(), (event.client_y - @client_y).abs())
}

// A press on a minute that takes hold of nothing. It counts once it's let go, since a finger may be
// scrolling.
pub helper tap(on.tap: Minute) {
  var pressed: Minute? = none

  pub fn press(event: PointerEvent, minute: Minute) {
    if may_press(event) { @pressed = minute }
  }

  pub fn lift() {
    if @pressed.take() is some(minute) { on.tap(minute) }
  }

  pub fn cancel() { @pressed = none }

  // A finger that's resting here when another takes hold of something isn't a tap.
  task give_way {
    run while @holder is not none

    cancel()
  }
}
