// What fingers do on a phone, wherever they land.
import json
import test_tabs { BrowserTab, css }
import ./examples { Example }
import ./house { House }
import ./lanes { Lane, drag_finger, land, lane_y, slide }
import ./pages { clock_face, open_everything, open_on_phone, saved_house, shown_house, times }
import ./samples { ada_alone, with_split }

with test_tabs

fn first_visits(label: Str) -> Text { css("[aria-label='Visit 1'] [aria-label='{label}']") }

// Lands `across` the target's width, and goes through these distances from there. The page has to
// scroll.
fn swipe(tab: BrowserTab, target: Str, across: F64, path: [(F64, F64)]) {
  // This leaves room above the target for the finger, and below it for the page.
  tab.hover(target)
  tab.scroll_by(target, 0.0, tab.bounding_box(target).y - 700.0)

  x = across * tab.bounding_box(target).width
  tab.finger_down(target, x, lane_y)
  top = tab.bounding_box(target).y
  for (right, down) in path { tab.finger_move(target, x + right, lane_y + down) }
  tab.finger_up()
  expect tab.bounding_box(target).y != top
}

test "swiping up from a slider scrolls the page, and changes nothing" {
  set_time_limit(120s)
  tab = open_on_phone(Example.supper.house())
  for target in ["People per car: 2", "Undo", "Ada"] { tab.tap(target) }
  for slider in [
    "Goes to bed", "Comes home", first_visits("Sets off"), first_visits("Heads home"), "Time",
  ] {
    swipe(tab, slider, 0.5, [(0.0, -80.0)])
  }

  expect times(tab) == [0, 122, 158, 176, 226, 340]
  expect clock_face(tab) == "6:36 pm" and tab.is_disabled("Undo")
  expect tab.value("Goes to bed") == "340" and tab.value("Time") == "36"
  tab.click("Redo")
  tab.reload()
  expect shown_house(tab) == House { ..Example.supper.house(), capacity: 2 }
}

type Swipe = straight | slanting | wobbly

table path_of(swipe: Swipe) -> List<(F64, F64)> {
  :straight => [(0.0, -80.0)]
  :slanting => [(50.0, -80.0)]
  :wobbly   => [(3.0, 0.0), (3.0, -40.0), (-60.0, -80.0)]
}

test "a scroll leaves everything as it was, wherever it starts and however it wanders" {
  set_time_limit(120s)
  path = path_of(Swipe.all[each(0..Swipe.all.size)])
  var house = with_split(60, ada_alone())
  house.change_resident(0, it => it.visit_a_neighbor())
  tab = open_on_phone(house)
  for target in ["People per car: 2", "Undo", "Ada"] { tab.tap(target) }

  // The page never writes the space, so this shows even a change that was put back.
  marked = "{json.encode(house)} "
  tab.store(:local, "house", marked, is_heard: false)

  // Any slider that's added to the page has to be tried here too.
  sliders = ["Time", "Comes home", "Goes to bed", "Sets off", "Heads home"]
  expect tab.count(css("input[type=range]")) == sliders.size

  // The first spot is on the start and the arrival, and the second is on the visit.
  for target in sliders.map(it => copy it)
      + [Lane.ruler.target(), Lane.row.target(), css(".sheet")] {
    for across in [0.17, 0.5] {
      swipe(tab, target, across, path)
      expect tab.stored(:local, "house") == marked and clock_face(tab) == "6:36 pm"
    }
  }

  expect sliders.map(it => tab.value(it)) == ["36", "60", "300", "157", "202"]
  expect tab.is_disabled("Undo") and tab.is_enabled("Redo")
}

test "a second finger doesn't throw a start or an arrival" {
  set_time_limit(120s)
  tab = open_on_phone(with_split(60, ada_alone()))
  for (lane, far_end, to) in [(Lane.ruler, 330, 120), (:row, 300, 150)] {
    before = saved_house(tab)
    land(tab, lane, 60)
    land(tab, lane, far_end, finger: 2)
    slide(tab, lane, far_end + 3, finger: 2)
    tab.finger_up(finger: 2)
    expect saved_house(tab) == before and clock_face(tab) == "6:36 pm"
    slide(tab, lane, to)
    tab.finger_up()
    expect lane.minute(saved_house(tab)) == to
  }

  expect times(tab) == [150, 300]
  tab.click("Undo")
  expect saved_house(tab) == with_split(120, ada_alone())
  tab.click("Undo")
  expect saved_house(tab) == with_split(60, ada_alone()) and tab.is_disabled("Undo")
}

// Other fingers tap before the drag has moved, wander in the middle of it, and outlast it.
test "a drag goes just as it would alone, wherever other fingers land" {
  set_time_limit(120s)
  lane = each(Lane.ruler, :row, :slider("Comes home"))
  var couple = ada_alone()
  couple.move_in()
  tab = open_everything(house: couple)
  house = saved_house(tab)
  drag_finger(tab, lane, 60, 150)
  alone = saved_house(tab)
  tab.click("Undo")

  for (target, across) in [
    (Lane.ruler.target(), 0.3),
    (Lane.ruler.target(), 0.9),
    (Lane.row.target(), 0.82),
    (css("li:last-child .track"), 0.95),
    (css("li:last-child .name"), 0.5),
    ("Comes home", 0.7),
    ("Goes to bed", 0.5),
  ] {
    x = across * tab.bounding_box(target).width
    land(tab, lane, 60)
    tab.finger_down(target, x, lane_y, finger: 2)
    tab.finger_up(finger: 2)
    expect saved_house(tab) == house

    slide(tab, lane, 120)
    tab.finger_down(target, x, lane_y, finger: 2)
    tab.finger_move(target, x - 20.0, lane_y - 40.0, finger: 2)
    tab.finger_up(finger: 2)
    expect lane.minute(saved_house(tab)) == 120

    tab.finger_down(target, x, lane_y, finger: 2)
    slide(tab, lane, 150)
    tab.finger_up()
    tab.finger_move(target, x - 30.0, lane_y, finger: 2)
    tab.finger_up(finger: 2)
    expect saved_house(tab) == alone and clock_face(tab) == "6:36 pm" and tab.value("Name") == "Ada"

    tab.click("Undo")
    expect saved_house(tab) == house and tab.is_disabled("Undo")
  }
}

test "a finger that rests on nothing neither stops a drag nor moves the clock" {
  (resting, lane) = each((Lane.ruler, Lane.ruler), (:ruler, :row), (:row, :row))
  tab = open_everything()
  land(tab, resting, 200, finger: 2)
  drag_finger(tab, lane, 60, 150)
  tab.finger_up(finger: 2)
  expect lane.minute(saved_house(tab)) == 150 and clock_face(tab) == "6:36 pm"
}

test "a drag whose row has gone doesn't hold up the next" {
  tab = open_everything()
  lane = each(Lane.row, :slider("Comes home"))
  land(tab, lane, 60)
  slide(tab, lane, 150)
  tab.store(:local, "house", json.encode(with_split(60, House([]))))
  tab.finger_up()
  drag_finger(tab, :ruler, 60, 120)
  expect Lane.ruler.minute(saved_house(tab)) == 120
}

// Lands on 7:00, and goes too short a way to start a drag.
fn nudge(tab: BrowserTab, lane: Lane) {
  land(tab, lane, 60)
  tab.finger_move(lane.target(), lane.x_of(tab, 60) + 3.0, lane_y)
}

test "a finger's nudge of a handle counts once it lifts, as a step of Undo" {
  house = with_split(60, ada_alone())
  tab = open_on_phone(house)
  nudge(tab, :ruler)
  expect saved_house(tab) == house
  tab.finger_up()
  later = with_split(63, ada_alone())
  expect saved_house(tab) == later

  nudge(tab, :row)
  expect saved_house(tab) == later
  tab.finger_up()
  expect times(tab) == [64, 300]

  for earlier in [later, house] {
    tab.click("Undo")
    expect saved_house(tab) == earlier
  }
}
