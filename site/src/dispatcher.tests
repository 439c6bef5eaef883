import test_tabs { css }
import ./pages { attribute, initials, open_house }
import ./resident { Resident }
import ./schedule { Schedule }

with test_tabs

// Ada, Bruno and Cleo come in together, bound for floors 7, 2 and 4.
fn three_together() -> House {
  schedule = Schedule { times: [0, 300] }
  House {
    ..House([Resident(0, 7, schedule), Resident(1, 2, schedule), Resident(2, 4, schedule)]),
    cars: 1,
  }
}

test "choosing a policy changes the tune" {
  tab = open_house(three_together())
  expect initials(tab) == "ABCA"
  tab.click("Oldest call")
  expect initials(tab) == "AABC"
  expect tab.texts(css(".policy[aria-pressed=true]")) == ["Oldest call"]
}

test "each policy's sketch shows the tune that it would play" {
  tab = open_house(three_together())
  expect attribute(tab, ".policy-sweep polyline", "points") == "4,36 9,28 14,20 19,8"
  expect attribute(tab, ".policy-oldest polyline", "points") == "4,36 9,8 14,28 19,20"
}

test "a smaller car leaves someone waiting, until there's a second car" {
  tab = open_house(three_together())
  tab.type("Time", "2")
  tab.click("People per car: 2")
  expect tab.texts(css(".census")) == ["1 waiting · 2 riding"]
  tab.click("Cars: 2")
  expect tab.texts(css(".census")) == ["3 riding"] and tab.count(css(".car")) == 2
}

test "passing floors can be made to ring" {
  tab = open_house(three_together())
  expect tab.count(css(".passing")) == 0
  tab.click("Ring floors softly in passing")
  expect tab.count(css(".passing")) == 4
}
