// The one pointer that has hold of something, and what it means by its moves. A finger may be about
// to scroll the page, so it does nothing until it goes sideways or lifts.
import ./composer

// How far a finger can go before the browser decides whether it's scrolling, in pixels.
pub const tap_radius = 16.0

// A handle is nudged by less than that, so it starts sooner, and goes back if the page scrolls.
pub const handle_slack = 4.0

// That pointer's id, until it lifts.
pub var holder: Int? = none

// Whether a press may take hold of something. A mouse whose release went unheard may press again.
pub fn may_press(event: PointerEvent) -> Bool {
  event.button == 0 and (@holder is none or @holder == event.id)
}

fn set_holder(id: Int?) {
  @holder = id
  composer.end(:drag)
}

data Press { id: Int, client_x: F64, client_y: F64, is_dragging: Bool }

// Follows the pointer that's given to `begin`, and ignores all others. A finger has to go `slack`
// pixels sideways to start a drag. `on.cancel` has to put back whatever `on.drag` has done.
pub helper hold(slack: F64, on.drag: PointerEvent, on.cancel, on.release) {
  var press: Press? = none
  pub live is_held = @press is not none

  pub fn begin(event: PointerEvent) {
    set_holder(event.id)
    @press = Press {
      id: event.id,
      client_x: event.client_x,
      client_y: event.client_y,
      is_dragging: not (event.touch or event.pen),
    }
  }

  pub fn move(event: PointerEvent) {
    began = press_of(event) else return
    (across, down) = began.distance_to(event)
    if not began.is_dragging and across <= max(slack, down) { return }
    @press = Press { ..began, is_dragging: true }
    on.drag(event)
  }

  // A tap, or a drag too short to have started, counts now.
  pub fn lift(event: PointerEvent) {
    began = press_of(event) else return
    if not began.is_dragging and began.distance_to(event).1 < tap_radius { on.drag(event) }
    release()
  }

  pub fn cancel(event: PointerEvent) {
    began = press_of(event) else return
    if began.is_dragging { on.cancel() }
    release()
  }

  fn press_of(event: PointerEvent) -> Press? {
    if @press?.id == event.id { @press } else { none }
  }

  fn release() {
    @press = none
    set_holder(none)
    on.release()
  }

  // A view that has been removed never hears its pointer lift.
  task release_if_removed {
    run while @is_held

    on_exit(() => if @is_held { set_holder(none) })
    await until not @is_held
  }
}

fn Press.distance_to(self, event: PointerEvent) -> (F64, F64) {
  ((event.client_x - @client_x).abs(), (event.client_y - @client_y).abs())
}
