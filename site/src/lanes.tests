// Helpers for tests that drag a time, by mouse or by finger.
import test_tabs { BrowserTab, css }
import ./clock { Minute }
import ./house { House }

// Somewhere that a time can be dragged along. The row is the timetable's first.
pub type Lane = ruler | row | slider(Text)

pub fn Lane.target(self) -> Text {
  match self {
    :ruler => css(".ruler")
    :row => css("li:first-child .track")
    :slider(label) => label
  }
}

// Where a minute is when the lane spans the whole evening. This is worked out by hand, so that it
// checks the page's own arithmetic.
pub fn Lane.x_of(self, tab: BrowserTab, minute: Int) -> F64 {
  width = tab.bounding_box(@target()).width
  match self {
    :ruler => width * F64(minute) / 360.0
    :row => width * F64(10 + 2 * minute) / 740.0
    :slider(_) => 8.0 + (width - 16.0) * F64(minute) / 359.0
  }
}

// Where the lane's first handle is, or the slider's thumb.
pub fn Lane.minute(self, house: House) -> Minute {
  match self {
    :ruler => house.movements.all[1].start
    :row | :slider("Comes home") => house.residents[0].schedule.arrival()
    :slider(_) => house.residents[0].schedule.bedtime()
  }
}

pub const lane_y = 12.0

// Moves the mouse to a minute.
pub fn point(tab: BrowserTab, lane: Lane, minute: Int) {
  tab.point_at(lane.target(), lane.x_of(tab, minute), lane_y)
}

// Drags with the mouse, and leaves its button down.
pub fn pull(tab: BrowserTab, lane: Lane, from: Int, to: Int) {
  point(tab, lane, from)
  tab.pointer_down()
  for minute in [(from + to) / 2, to] { point(tab, lane, minute) }
}

pub fn land(tab: BrowserTab, lane: Lane, minute: Int, finger: Int = 1) {
  tab.finger_down(lane.target(), lane.x_of(tab, minute), lane_y, finger: finger)
}

pub fn slide(tab: BrowserTab, lane: Lane, minute: Int, finger: Int = 1) {
  tab.finger_move(lane.target(), lane.x_of(tab, minute), lane_y, finger: finger)
}

pub fn drag_finger(tab: BrowserTab, lane: Lane, from: Int, to: Int) {
  land(tab, lane, from)
  slide(tab, lane, to)
  tab.finger_up()
}
