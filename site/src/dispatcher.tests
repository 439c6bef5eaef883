import test_tabs { css }
import ./pages { attribute, initials, movements, open_house, press_movement, saved_house, split_at }
import ./resident { Resident }
import ./samples { cars_of, duet_solo_duet }
import ./schedule { Schedule }

with test_tabs

// Ada, Bruno and Cleo come in together, bound for floors 7, 2 and 4.
fn three_together() -> House {
  schedule = Schedule { times: [0, 300] }
  House([Resident(0, 7, schedule), Resident(1, 2, schedule), Resident(2, 4, schedule)], cars: 1)
}

test "choosing a policy changes the tune" {
  tab = open_house(three_together())
  expect initials(tab) == "ABCA"
  tab.click("Oldest call")
  expect initials(tab) == "AABC"
  expect tab.texts(css(".policy[aria-pressed=true]")) == ["Oldest call"]
}

test "each policy's sketch shows the tune that it would play" {
  tab = open_house(three_together())
  expect attribute(tab, ".policy-sweep polyline", "points") == "4,36 9,28 14,20 19,8"
  expect attribute(tab, ".policy-oldest polyline", "points") == "4,36 9,8 14,28 19,20"
}

test "a smaller car leaves someone waiting, until there's a second car" {
  tab = open_house(three_together())
  tab.type("Time", "2")
  tab.click("People per car: 2")
  expect tab.texts(css(".census")) == ["1 waiting · 2 riding"]
  tab.click("Cars: 2")
  expect tab.texts(css(".census")) == ["3 riding"] and tab.count(css(".car")) == 2
}

test "passing floors can be made to ring" {
  tab = open_house(three_together())
  expect tab.count(css(".passing")) == 0
  tab.click("Ring floors softly in passing")
  expect tab.count(css(".passing")) == 4
}

test "the controls show and change the clock's movement, and say which" {
  tab = open_house(three_together())
  split_at(tab, [240, 120])
  for label in ["Nearest call", "Whole tones", "Ring floors softly in passing"] { tab.click(label) }
  which = "Movement 2, 8:00 to 10:00"
  expect tab.texts(css(".scope")) == [which, "The whole evening", which]
  expect movements(tab) == [
    "1 · 6:00 Sweep Pentatonic 1 car",
    "2 · 8:00 Nearest call Whole tones 1 car",
    "3 · 10:00 Sweep Pentatonic 1 car",
  ]
  expect saved_house(tab).movements.all.map(it => it.settings.rings_in_passing)
    == [false, true, false]

  tab.type("Time", "119")
  expect tab.texts(css(":is(.policies, .tunings) [aria-pressed=true]")) == ["Sweep", "Pentatonic"]
  expect not tab.is_checked("Ring floors softly in passing") and tab.value("Lobby pitch") == "53"
}

// By the second movement the car has left Ada on floor 7, and Bruno and Cleo come in together.
test "the sketches preview just the clock's movement" {
  var house = three_together()
  house.residents[1].home = 6
  for who in [1, 2] { house.residents[who].schedule.move_time(0, 60) }
  tab = open_house(house)
  split_at(tab, [60])
  expect attribute(tab, ".policy-sweep polyline", "points") == "4,36 9,20 14,12"
  expect attribute(tab, ".policy-oldest polyline", "points") == "4,36 9,12 14,20"
  press_movement(tab, 1)
  expect attribute(tab, ".policy-oldest polyline", "points") == "4,36 9,8"
}

test "Cars shows and changes the clock's movement, as one step of Undo" {
  tab = open_house(duet_solo_duet())
  for (minute, shown) in [("59", "2"), ("120", "2"), ("119", "1"), ("60", "1")] {
    tab.type("Time", minute)
    expect tab.texts(css("[aria-label=Cars] [aria-pressed=true]")) == [shown]
  }

  tab.click("Cars: 3")
  expect cars_of(saved_house(tab)) == [2, 3, 2]
  for number in 1..=3 {
    press_movement(tab, number)
    expect tab.count(css(".shaft")) == 3
  }

  tab.click("Undo")
  expect saved_house(tab) == duet_solo_duet() and tab.is_disabled("Undo")
  expect tab.count(css(".shaft")) == 2
}
