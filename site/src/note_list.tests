import test_tabs { css }
import ./house { House }
import ./pages { open_house }
import ./samples { two_neighbors }

with test_tabs

test "the list has every note, and can find one resident's" {
  tab = open_house(two_neighbors())
  expect tab.has_text(css(".tally"), "has 8 chimes")
    and tab.has_text(css(".tally"), "and 3 held notes")
  tab.click("Show the list")
  expect tab.count(css("tbody tr")) == 11
  tab.type(css("input[type=search]"), "Bruno")
  expect tab.texts(css("tbody tr")) == [
    "6:24 G3 chime Bruno Bruno catches car 1 in the lobby",
    "6:30 G4 chime Bruno Bruno rides car 1 home to floor 5",
    "6:30 to 7:30 G4 window Bruno Bruno lights the window on floor 5",
  ]
}

test "an empty house has no notes" {
  tab = open_house(House([]))
  tab.click("Show the list")
  expect tab.has_text(css(".tally"), "has 0 chimes") and tab.count(css("td", text: "chime")) == 0
}
