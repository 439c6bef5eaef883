import json
import test_tabs { BrowserTab, css, wait }
import ./evening { play_out }
import ./house { House }
import ./lanes { Lane, land, point, pull, slide }
import ./pages { attribute, open_house, saved_house, split_at, times }
import ./samples { full_house, two_neighbors }
import ./schedule { Schedule }

with test_tabs

test "dragging moves a time or a whole visit, and each drag is one step of Undo" {
  tab = open_house(two_neighbors())
  pull(tab, :row, 302, 252)
  tab.pointer_up()
  expect times(tab) == [10, 60, 100, 250]
  pull(tab, :row, 80, 130)
  tab.pointer_up()
  expect attribute(tab, ".visit", "data-tip") == "Visits floor 5 from 7:50 to 8:30"
  tab.click("Undo")
  expect times(tab) == [10, 60, 100, 250]
}

test "an arrival can't be dragged past a visit, and bare track can't be dragged at all" {
  tab = open_house(two_neighbors())
  pull(tab, :row, 10, 200)
  tab.pointer_up()
  pull(tab, :row, 200, 250)
  tab.pointer_up()
  expect times(tab) == [55, 60, 100, 300]
}

test "Escape puts back what was being dragged" {
  tab = open_house(two_neighbors())
  pull(tab, :row, 300, 200)
  expect times(tab) == [10, 60, 100, 200]
  tab.press("escape")
  point(tab, :row, 150)
  tab.pointer_up()
  expect saved_house(tab) == two_neighbors() and tab.is_disabled("Undo")
}

test "an interrupted touch puts it back too" {
  tab = open_house(two_neighbors())
  land(tab, :row, 300)
  slide(tab, :row, 200)
  expect times(tab) == [10, 60, 100, 200]
  tab.cancel_touch()
  expect saved_house(tab) == two_neighbors()
}

test "a plan is drawn directly below the note that it ends" {
  tab = open_house(two_neighbors())
  windows = tab.bounding_boxes(css(".held")).map(box => box.x + box.width)
  bedtime = tab.bounding_box(css("[data-resident=Bruno] .bedtime"))
  expect (tab.bounding_box(css(".visit")).x - windows[0]).abs() < 1.0
  expect (bedtime.x + bedtime.width / 2.0 - windows[1]).abs() < 1.0
}

test "a full house can be rearranged while it plays" {
  set_time_limit(120s)
  tab = open_house(full_house())
  tab.click("Play")
  pull(tab, :row, 350, 358)
  for minute in 345..=355 {
    point(tab, :row, minute)
    wait(200ms)
  }

  tab.pointer_up()
  expect times(tab).last() == 355 and tab.is_visible("Pause")
}

test "an arrival is drawn at its minute" {
  tab = open_house(two_neighbors())
  arrival = tab.bounding_box(css("[data-resident=Bruno] .arrival"))
  left = tab.bounding_box(Lane.row.target()).x
  expect (arrival.x + arrival.width / 2.0 - left - Lane.row.x_of(tab, 20)).abs() < 1.0
}

test "a drag doesn't carry its resident into the evening that Undo brings back" {
  tab = open_house(two_neighbors())
  tab.click("Evenings")
  tab.click("Night owls")
  pull(tab, :row, 350, 350)
  tab.press("ctrl+z")
  point(tab, :row, 345)
  tab.pointer_up()
  expect saved_house(tab) == two_neighbors()
}

type Interruption = undo | redo | other_tab

test "whatever else changes a resident during a drag is kept, however the drag ends" {
  set_time_limit(120s)
  tab = open_house(two_neighbors())
  tab.click("Ada")
  for floor in [2, 1] { tab.type("Lives on", "Floor {floor}") }
  tab.click("Undo")
  pull(tab, :row, 300, 300)
  before = saved_house(tab)
  match each(Interruption.undo, :redo, :other_tab) {
    :undo => tab.press("ctrl+z")
    :redo => tab.press("ctrl+shift+z")
    :other_tab => tab.store(:local, "house", json.encode(two_neighbors()))
  }

  changed = saved_house(tab)
  if each(false, true) { tab.press("escape") } else { point(tab, :row, 250) }
  tab.pointer_up()
  expect changed != before and saved_house(tab) == changed
}

fn warnings(tab: BrowserTab) -> List<Text> { tab.texts(css(".mishap")) }

fn all_warnings(house: House) -> List<Text> {
  scenes = play_out(house)
  var found = List<Text>()
  for who in 0..house.residents.size {
    found.append(mishaps(house, scenes, who).map(it => it.warning))
  }

  found
}

test "a full house shows five of its 94 warnings, or all of them, or one resident's" {
  tab = open_house(full_house())
  all = all_warnings(full_house())
  expect warnings(tab) == all[..5]
  tab.click("Show all 94 warnings")
  expect warnings(tab) == all
  tab.click("Ada")
  expect warnings(tab).size == 3 and warnings(tab) == all.filter(it => it.contains("Ada"))
  expect tab.count(css(".more-mishaps")) == 0
  tab.click("Ada")
  tab.click("Show only 5 of 94 warnings")
  expect warnings(tab) == all[..5]
}

// Each visit is to an empty apartment, and so gets a warning.
fn lonely_guest(id: Int, visits: Size) -> Resident {
  times: List<Minute> = List.filled_by(2 * visits + 2, at => 22 * at)
  Resident(id, 1, Schedule { times, hosts: List.filled_by(visits, _ => 2) })
}

test "it takes six warnings to bring the button, even if they're all alike" {
  count = each(0, 5, 6)
  tab = open_house(House(List.filled_by(count, id => Resident {
    ..lonely_guest(id, 1),
    name: "Al",
  })))

  expect warnings(tab).size == min(count, 5)
  expect tab.is_visible(css(".more-mishaps")) == (count == 6)
}

test "all of a picked resident's warnings show, and everyone's are back once they've gone" {
  tab = open_house(House([lonely_guest(1, 1), lonely_guest(0, 7)]))
  tab.click("Ada")
  expect warnings(tab).size == 7 and warnings(tab).all(it => it.contains("Ada"))
  expect tab.count(css(".more-mishaps")) == 0
  tab.click("Move someone in")
  expect warnings(tab) == []
  tab.click("Undo")
  expect warnings(tab).size == 5 and tab.is_visible("Show all 8 warnings")
}

// A sixth of the evening then fills the track, so `pull` counts six for each minute after `from`.
fn loop_an_hour(from: Int) -> BrowserTab {
  tab = open_house(two_neighbors())
  split_at(tab, [from + 60, from])
  tab.click("Loop this movement")
  tab
}

test "a looped movement fills the timetable, whose plans are dragged at that scale" {
  tab = loop_an_hour(70)
  visit = tab.bounding_box(css(".visit"))
  expect (visit.x - tab.bounding_box(Lane.row.target()).x - Lane.row.x_of(tab, 0)).abs() < 1.0
  expect (visit.width - Lane.row.x_of(tab, 6 * 30) + Lane.row.x_of(tab, 0)).abs() < 1.0
  expect attribute(tab, ".handle", "data-tip") == "Goes to bed at 7:30"
  pull(tab, :row, 6 * 30, 6 * 41)
  tab.pointer_up()
  expect times(tab) == [10, 60, 111, 300]
  pull(tab, :row, 6 * 20, 6 * 23)
  tab.pointer_up()
  expect times(tab) == [10, 63, 114, 300]
}

test "a time that's just outside the looped movement can't be taken hold of" {
  tab = loop_an_hour(101)
  pull(tab, :row, 0, 6 * 30)
  tab.pointer_up()
  expect times(tab) == [10, 60, 100, 300] and tab.count(css(".visit")) == 0
}

test "only a visit that has a warning is marked, until that's put right" {
  guest = Resident(0, 3, Schedule { times: [10, 35, 50, 60, 100, 300], hosts: [5, 5] })
  host = Resident(1, 5, Schedule { times: [20, 90] })
  tab = open_house(House([guest, host], tuning: :major, cars: 1))
  tab.click("Bruno")
  expect attribute(tab, ".troubled", "data-tip") == "Visits floor 5 from 7:00 to 7:40"
  expect tab.name_of(css(".sign")) == "Warning: From 7:30, nobody on floor 5 is up to let Ada in."
  expect tab.bounding_box(css(".sign")).overlaps(tab.bounding_box(css(".troubled")))
  tab.type("Goes to bed", "120")
  expect tab.count(css(".troubled, .sign")) == 0
}

test "the shortest missed visit has a sign that can be seen on a phone" {
  tab = open_house(House([Resident(0, 8, Schedule { times: [0, 5, 10, 300], hosts: [2] })]))
  tab.resize(360, 800)
  expect tab.bounding_box(css(".sign")).width > 12.0
}
