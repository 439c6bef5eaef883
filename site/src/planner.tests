import random
import test_tabs { BrowserTab, css }
import ./examples { Example }
import ./house { House }
import ./pages { initials, open_house, saved_house }
import ./samples { two_cars, two_neighbors }
import ./schedule { Schedule }

with test_tabs

fn plan_for(name: Str) -> BrowserTab {
  tab = open_house(two_neighbors())
  tab.click(name)
  tab
}

test "the first resident of an empty house makes its first notes" {
  tab = open_house(House([]))
  tab.click("Move someone in")
  expect tab.value("Name") == "Ada" and initials(tab) == "AA" and tab.count(css(".held")) == 1
  tab.click("Move out")
  expect tab.is_visible("Move someone in, and their ride home will be the first notes.")
}

test "a full house says so" {
  var house = House([])
  for _ in 0..23 { house.move_in() }
  tab = open_house(house)
  tab.click("Move someone in")
  expect tab.is_disabled("The house is full")
}

test "picking a name dims everyone else's notes, until it's picked again" {
  tab = plan_for("Bruno")
  expect tab.texts(css(".chime:not(.dim) text")) == ["B", "B"]
  tab.click("Bruno")
  expect tab.count(css(".dim")) == 0 and tab.count(css(".planner")) == 0
}

test "a name is saved as it's typed, and is one step of Undo" {
  tab = plan_for("Bruno")
  tab.type("Name", "Mary Ann")
  expect saved_house(tab).residents[1].name == "Mary Ann" and initials(tab) == "AAMMAAAA"
  tab.click("Undo")
  expect tab.value("Name") == "Bruno" and tab.is_disabled("Undo")
}

test "a name that's left blank comes back" {
  tab = plan_for("Bruno")
  tab.type("Name", " ")
  tab.focus("Lives on")
  expect tab.value("Name") == "Bruno"
}

test "a visit can be added, changed and canceled" {
  tab = plan_for("Bruno")
  tab.click("Add a visit")
  tab.type("Visit 1 is to", "Floor 3")
  tab.type("Sets off", "40")
  tab.type("Heads home", "55")
  expect saved_house(tab).residents[1].schedule == Schedule { times: [20, 40, 55, 90], hosts: [3] }
  expect tab.texts(css(".planner b")) == ["6:20", "7:30", "6:40", "6:55"]
  tab.click("Cancel visit 1")
  expect saved_house(tab) == two_neighbors()
}

test "a bedtime can't come before the arrival" {
  tab = plan_for("Bruno")
  for wanted in ["3", "0"] {
    tab.type("Goes to bed", wanted)
    expect tab.value("Goes to bed") == "25"
  }
}

test "moving in with one's host turns the visit round" {
  tab = plan_for("Ada")
  tab.type("Lives on", "Floor 5")
  expect tab.value("Visit 1 is to") == "3" and tab.texts(css(".arrival")) == ["5", "5"]
}

test "a plan that goes wrong is explained until it's mended" {
  tab = open_house(two_neighbors())
  expect tab.texts(css(".mishap")) == ["From 7:30, nobody on floor 5 is up to let Ada in."]
  set_brunos_time(tab, "Goes to bed", "359")
  expect tab.count(css(".mishap")) == 0
  set_brunos_time(tab, "Comes home", "354")
  expect tab.texts(css(".mishap"))[1] == "Bruno is still on the way at midnight."
}

// This leaves nobody picked, so that everyone's warnings show.
fn set_brunos_time(tab: BrowserTab, label: Str, minute: Str) {
  tab.click("Bruno")
  tab.type(label, minute)
  tab.click("Bruno")
}

test "moving past a host's floor with the arrow keys leaves the visit there" {
  tab = plan_for("Ada")
  for _ in 0..3 { tab.press_in("Lives on", "up") }
  expect tab.value("Lives on") == "6" and tab.value("Visit 1 is to") == "5"
}

test "a move changes only the visits to the new floor, whichever floors came between" {
  hosts: List<Apartment> = [1, 2, 4, 5, 6, 7, 8]
  schedule = Schedule { times: List.filled_by(16, i => 20 * i), hosts }
  tab = open_house(House([Resident(0, 3, schedule)]))
  tab.click("Ada")
  var rng = random.new(each(0..3))
  for _ in 0..12 {
    home = 1 + rng.below(8)
    tab.type("Lives on", "Floor {home}")
    ada = saved_house(tab).residents[0]
    expect ada.home == home
    expect ada.schedule.hosts == hosts.map(host => if host == home { 3 } else { host })
  }
}

test "a move keeps what was changed since the last one" {
  tab = plan_for("Ada")
  tab.type("Lives on", "Floor 5")
  tab.type("Visit 1 is to", "Floor 8")
  tab.type("Lives on", "Floor 6")
  expect tab.value("Lives on") == "6" and tab.value("Visit 1 is to") == "8"
}

test "a keyboard can find out where someone is, and when they keep their window lit" {
  tab = open_house(two_neighbors())
  tab.press_in("Ada", "enter")
  expect tab.texts(css(".stays")) == ["Keeps the window lit: 6:15 to 7:00, 7:44 to 11:00"]
  moments = [
    (9, "At 6:09: still out"),
    (10, "At 6:10: waiting for car 1 in the lobby"),
    (13, "At 6:13: riding car 1 to floor 3"),
    (40, "At 6:40: home and awake"),
    (61, "At 7:01: waiting for car 1 on floor 3"),
    (70, "At 7:10: visiting floor 5"),
    (300, "At 11:00: asleep"),
  ]

  for (minute, words) in moments {
    tab.type("Time", "{minute}")
    expect tab.texts(css(".whereabouts")) == [words]
  }
}

test "each resident's form says all that the tips on their threads do" {
  house = each(two_neighbors(), two_cars(), Example.owls.house())
  tab = open_house(house)
  for resident in house.residents {
    tab.press_in(resident.name, "enter")
    listed = tab.texts(css(".stays")).join("").replace("Keeps the window lit: ", "")
    stays = listed.split_text(", ").list()
    tip = " · {resident.name} is home"
    expect stays.size == tab.count(css(".threads [data-tip$='{tip}']"))
    for stay in stays {
      expect tab.count(css(".threads [data-tip='{stay}{tip}']")) == 1
    }
  }
}

test "the form follows its resident when a neighbor moves out, and closes when they do" {
  tab = plan_for("Ada")
  tab.click("Move out")
  tab.click("Undo")
  tab.click("Bruno")
  tab.click("Redo")
  expect tab.texts(css(".stays")) == ["Keeps the window lit: 6:27 to 7:30"]
  for label in ["Goes to bed", "Comes home"] { tab.type(label, "359") }
  expect tab.texts(css(".stays")) == ["Never lights the window"]
  tab.click("Move someone in")
  tab.click("Undo")
  expect tab.count(css(".stays")) == 0
}
