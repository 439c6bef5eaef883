import test_tabs { css }
import ./pages { attribute, initials, open_house }
import ./samples { two_neighbors }

with test_tabs

test "the house shows where Ada is, and which windows are lit" {
  tab = open_house(two_neighbors())
  moments: List<(Int, Text, Int, List<Int>)> = [
    (10, "queuing", 0, []),
    (13, "riding", 2, []),
    (40, "up", 3, [3, 5]),
    (70, "guest", 5, [5]),
    (95, "knocking", 5, []),
    (299, "up", 3, [3]),
    (300, "asleep", 3, []),
  ]

  for (minute, pose, floor, lit) in moments {
    tab.type("Time", "{minute}")
    expect attribute(tab, ".pose-{pose}[data-tip=Ada]", "data-floor") == "{floor}"
    expect tab.count(css(".lit")) == lit.size
    for window in lit { expect tab.count(css(".lit[data-floor='{window}']")) == 1 }
  }
}

// A minute is at x = 10 + 2 * minute, and a floor's line is at y = 436 - 44 * floor.
test "the score puts each note at its time and on its floor's line" {
  tab = open_house(two_neighbors())
  expect initials(tab) == "AABBAAAA"
  bruno_gets_home = ".chime[data-tip='6:30 · G4 · Bruno rides car 1 home to floor 5']"
  expect attribute(tab, bruno_gets_home, "transform") == "translate(70 216)"
  his_window = ".held[data-tip='6:30 · G4 · Bruno lights the window on floor 5']"
  expect ["x", "y", "width"].map(name => attribute(tab, his_window, name)) == ["70", "201", "120"]
  expect attribute(tab, "[data-tip='6:30 to 7:30 · Bruno is home']", "d") == "M 70 216 H 190"
  expect attribute(tab, ".route", "points").contains(" 32,436 34,392 36,348 38,304 40,304 ")
}

test "a floor's room, car, pitch and line of the score are level at any width" {
  tab = open_house(two_neighbors())
  tab.type("Time", "30")
  for width in [1000, 1600] {
    tab.resize(width, 900)
    parts = [".room[data-floor='5']", ".cab", "select.chiming", ".held[data-tip*=Bruno]"]
    middles = parts.map(part => tab.bounding_box(css(part))).map(box => box.y + box.height / 2.0)
    expect middles.all(middle => (middle - middles[0]).abs() < 2.0)
  }
}

test "on a phone, the score scrolls to keep the music in view" {
  tab = open_house(two_neighbors())
  tab.resize(390, 800)
  for minute in ["300", "5"] {
    tab.type("Time", minute)
    expect 10.0 < tab.bounding_box(css(".playhead")).x < 380.0
  }
}
