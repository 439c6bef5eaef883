// What fingers do on a phone, wherever they land.
import json
import test_tabs { BrowserTab, css, open_blank_tab }
import ./clock { Minute }
import ./house { House }
import ./pages { saved_house }
import ./samples { ada_alone }

with test_tabs

fn open_on_phone(house: House) -> BrowserTab {
  tab = open_blank_tab()
  tab.add_touch_screen()
  tab.resize(390, 800)
  tab.store(:local, "house", json.encode(house))
  tab.visit("/")
  tab
}

// Somewhere that a time can be dragged along. The row is the timetable's first.
type Lane = ruler | row | slider(Text)

fn Lane.target(self) -> Text {
  match self {
    :ruler => css(".ruler")
    :row => css("li:first-child .track")
    :slider(label) => label
  }
}

fn Lane.x_of(self, tab: BrowserTab, minute: Int) -> F64 {
  width = tab.bounding_box(@target()).width
  match self {
    :ruler => width * F64(minute) / 360.0
    :row => width * F64(10 + 2 * minute) / 740.0
    :slider(_) => 8.0 + (width - 16.0) * F64(minute) / 359.0
  }
}

const lane_y = 12.0

fn land(tab: BrowserTab, lane: Lane, minute: Int, finger: Int = 1) {
  tab.finger_down(lane.target(), lane.x_of(tab, minute), lane_y, finger: finger)
}

fn slide(tab: BrowserTab, lane: Lane, minute: Int, finger: Int = 1) {
  tab.finger_move(lane.target(), lane.x_of(tab, minute), lane_y, finger: finger)
}

fn drag(tab: BrowserTab, lane: Lane, from: Int, to: Int) {
  land(tab, lane, from)
  slide(tab, lane, to)
  tab.finger_up()
}

fn times(tab: BrowserTab) -> List<Minute> { saved_house(tab).residents[0].schedule.times }

test "a drag is a step of Undo apart from the name that was typed before it" {
  tab = open_on_phone(ada_alone())
  for target in ["Ada", "Name"] { tab.tap(target) }
  for letter in ["end", "l", "i", "n", "e"] { tab.press(letter) }
  drag(tab, :row, 60, 135)
  expect times(tab) == [135, 300]
  tab.click("Undo")
  expect tab.value("Name") == "Adaline" and times(tab) == [60, 300]
  tab.click("Undo")
  expect saved_house(tab) == ada_alone() and tab.is_disabled("Undo")
}
