// What a pointer means by its moves once it has taken hold of something. A finger may be about to
// scroll the page, so it does nothing until it goes sideways or lifts.
import ./composer

// How far a finger can go before the browser decides whether it's scrolling, in pixels.
pub const tap_radius = 16.0

// A handle is nudged by less than that, so it starts sooner, and goes back if the page scrolls.
pub const handle_slack = 4.0

data Press { client_x: F64, client_y: F64, is_dragging: Bool }

// A finger has to go `slack` pixels sideways to start a drag. `on.cancel` has to put back whatever
// `on.drag` has done.
pub helper hold(slack: F64, on.drag: PointerEvent, on.cancel, on.release) {
  var press: Press? = none
  pub live is_held = @press is not none

  pub fn begin(event: PointerEvent) {
    may_scroll = event.touch or event.pen
    @press = Press {
      client_x: event.client_x,
      client_y: event.client_y,
      is_dragging: not may_scroll,
    }
  }

  pub fn move(event: PointerEvent) {
    began = @press else return
    (across, down) = began.distance_to(event)
    if not began.is_dragging and across <= max(slack, down) { return }
    @press = Press { ..began, is_dragging: true }
    on.drag(event)
  }

  // A tap, or a drag too short to have started, counts now.
  pub fn lift(event: PointerEvent) {
    began = @press else return
    if not began.is_dragging and began.distance_to(event).1 < tap_radius { on.drag(event) }
    release()
  }

  pub fn cancel() {
    began = @press else return
    if began.is_dragging { on.cancel() }
    release()
  }

  fn release() {
    @press = none
    composer.end(:drag)
    on.release()
  }
}

fn Press.distance_to(self, event: PointerEvent) -> (F64, F64) {
  ((event.client_x - @client_x).abs(), (event.client_y - @client_y).abs())
}
