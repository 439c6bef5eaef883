import test_tabs { css }
import ./house { House }
import ./pages { attribute, has_tally, open_house }
import ./resident { Resident }
import ./samples { two_cars, two_neighbors }
import ./schedule { Schedule }

with test_tabs

test "the list has every note, and can find one resident's" {
  tab = open_house(two_neighbors())
  expect has_tally(tab, 8, 3)
  tab.click("Show the list")
  expect tab.count(css("tbody tr")) == 11
  tab.type(css("input[type=search]"), "Bruno")
  expect tab.texts(css("tbody tr")) == [
    "6:24 G3 chime Bruno Bruno catches car 1 in the lobby",
    "6:30 G4 chime Bruno Bruno rides car 1 home to floor 5",
    "6:30 to 7:30 G4 window Bruno Bruno lights the window on floor 5",
  ]
}

test "the list names the cause and the company of each kind of note, in each car" {
  tab = open_house(two_cars())
  tab.click("Show the list")
  expect tab.texts(css("tbody tr")) == [
    "6:01 G3 chime Cleo Cleo catches car 1 in the lobby Dev",
    "6:01 G3 chime Ada Ada catches car 2 in the lobby",
    "6:03 C4 passing Dev Dev’s call takes car 1 past floor 1",
    "6:03 C4 passing Ada Ada’s call takes car 2 past floor 1",
    "6:04 D4 passing Ada Ada’s call takes car 2 past floor 2",
    "6:04 D4 chime Dev Dev rides car 1 home to floor 2",
    "6:04 to 6:20 D4 window Dev Dev lights the window on floor 2",
    "6:05 E4 passing Ada Ada’s call takes car 2 past floor 3",
    "6:06 E4 passing Cleo Cleo’s call takes car 1 past floor 3",
    "6:06 F4 chime Ada Ada rides car 2 home to floor 4",
    "6:06 to 6:50 F4 window Ada Ada lights the window on floor 4",
    "6:07 F4 chime Cleo Cleo rides car 1 home to floor 4",
  ]
}

test "an empty house has no notes" {
  tab = open_house(House([]))
  tab.click("Show the list")
  expect has_tally(tab, 0, 0) and tab.count(css("td", text: "chime")) == 0
}

test "a window that's lit only in the last minute has one time in the list, and two elsewhere" {
  tab = open_house(House([Resident(0, 3, Schedule { times: [354, 359] })]))
  for target in ["Ada", "Show the list"] { tab.click(target) }
  expect tab.texts(css(".stays")) == ["Keeps the window lit: 11:59 to 12:00"]
  expect attribute(tab, ".threads path", "data-tip") == "11:59 to 12:00 · Ada is home"
  expect tab.texts(css("tbody tr")) == [
    "11:55 F3 chime Ada Ada catches car 1 in the lobby",
    "11:59 G4 chime Ada Ada rides car 1 home to floor 3",
    "11:59 G4 window Ada Ada lights the window on floor 3",
  ]
  expect tab.count(css(".mishap")) == 0
}
