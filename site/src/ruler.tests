import json
import test_tabs { BrowserTab, css, open_tab }
import ./lanes { Lane, drag_finger, land, point, pull, slide }
import ./pages { open_house, saved_house, split_at }
import ./samples { change_of_key, eight_movements, two_neighbors }

with test_tabs

const third = "Start of movement 3"

fn starts(tab: BrowserTab) -> List<Minute> { saved_house(tab).movements.all.map(it => it.start) }

fn supper_in_three() -> BrowserTab {
  tab = open_tab("/")
  split_at(tab, [120, 240])
  tab
}

test "a start that's dragged far to the left stops at the limit, and one Undo puts it back" {
  tab = supper_in_three()
  pull(tab, :ruler, 240, 10)
  tab.pointer_up()
  expect tab.texts(css(".movement b")) == ["1 · 6:00", "2 · 8:00", "3 · 8:15"]
  tab.click("Undo")
  expect starts(tab) == [0, 120, 240]
}

test "the keys move a start, and a run of them is a step of Undo apart from a drag's" {
  tab = supper_in_three()
  for (key, time) in [
    ("end", "11:45"), ("right", "11:45"), ("home", "8:15"), ("pageup", "8:30"), ("left", "8:29"),
  ] {
    tab.press_in(third, key)
    expect tab.attribute(third, "aria-valuetext") == time
  }

  pull(tab, :ruler, 152, 203)
  tab.pointer_up()
  for start in [200, 149, 240] {
    expect starts(tab) == [0, 120, start]
    tab.click("Undo")
  }
}

test "on a phone, a finger takes the nearest of several crowded starts" {
  set_time_limit(120s)
  tab = open_house(eight_movements())
  tab.resize(360, 800)
  for (from, to) in [(105, 300), (93, 203)] { drag_finger(tab, :ruler, from, to) }
  expect starts(tab) == [0, 15, 30, 45, 60, 75, 200, 300]
}

test "Escape or an interrupted touch puts a start back" {
  tab = open_house(change_of_key())
  pull(tab, :ruler, 120, 200)
  expect starts(tab) == [0, 200]
  tab.press("escape")
  tab.pointer_up()
  land(tab, :ruler, 120)
  slide(tab, :ruler, 60)
  expect starts(tab) == [0, 60]
  tab.cancel_touch()
  expect tab.texts(css(".clock")) == ["6:36 pm"]
  expect saved_house(tab) == change_of_key() and tab.is_disabled("Undo")
}

test "a drag is over once Undo or another tab has changed the movements" {
  tab = supper_in_three()
  pull(tab, :ruler, 240, 240)
  if each(false, true) {
    tab.press("ctrl+z")
  } else {
    tab.store(:local, "house", json.encode(two_neighbors()))
  }

  changed = saved_house(tab)
  point(tab, :ruler, 300)
  tab.pointer_up()
  expect starts(tab).size < 3 and saved_house(tab) == changed
}

test "pressing a movement's stretch of the ruler moves the clock to its start" {
  tab = open_house(change_of_key())
  pull(tab, :ruler, 300, 300)
  tab.pointer_up()
  expect tab.texts(css(".clock")) == ["8:00 pm"] and tab.is_disabled("Undo")
}

test "scrolling the page from the ruler moves nothing" {
  tab = open_house(change_of_key())
  land(tab, :ruler, 300)
  tab.finger_move(Lane.ruler.target(), Lane.ruler.x_of(tab, 300), -80.0)
  tab.finger_up()
  expect tab.texts(css(".clock")) == ["6:36 pm"]
}
