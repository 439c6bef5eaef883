import test_tabs { BrowserTab, css }
import ./clock { Minute }
import ./house { House }
import ./pages { attribute, has_tally, initials, loop_seven_to_eight, open_house, press_movement }
import ./samples {
  busy_duet_then_solo, change_of_key, duet_solo_duet, from_minute, one_at_a_time, solo_then_trio,
  two_cars, two_neighbors, with_cars,
}

with test_tabs

test "the house shows where Ada is, and which windows are lit" {
  tab = open_house(two_neighbors())
  moments: List<(Int, Text, Int, List<Int>)> = [
    (10, "queuing", 0, []),
    (13, "riding", 2, []),
    (40, "up", 3, [3, 5]),
    (70, "guest", 5, [5]),
    (95, "knocking", 5, []),
    (299, "up", 3, [3]),
    (300, "asleep", 3, []),
  ]

  for (minute, pose, floor, lit) in moments {
    tab.type("Time", "{minute}")
    expect attribute(tab, ".pose-{pose}[data-tip=Ada]", "data-floor") == "{floor}"
    expect tab.count(css(".lit")) == lit.size
    for window in lit { expect tab.count(css(".lit[data-floor='{window}']")) == 1 }
  }
}

// A minute is at x = 10 + 2 * minute, and a floor's line is at y = 436 - 44 * floor.
test "the score puts each note at its time and on its floor's line" {
  tab = open_house(two_neighbors())
  expect initials(tab) == "AABBAAAA"
  bruno_gets_home = ".chime[data-tip='6:30 · G4 · Bruno rides car 1 home to floor 5']"
  expect attribute(tab, bruno_gets_home, "transform") == "translate(70 216)"
  his_window = ".held[data-tip='6:30 · G4 · Bruno lights the window on floor 5']"
  expect ["x", "y", "width"].map(name => attribute(tab, his_window, name)) == ["70", "201", "120"]
  expect attribute(tab, "[data-tip='6:30 to 7:30 · Bruno is home']", "d") == "M 70 216 H 190"
  expect attribute(tab, ".route", "points").contains(" 32,436 34,392 36,348 38,304 40,304 ")
}

test "the score marks each car's notes with their cause's initial and color" {
  tab = open_house(two_cars())
  expect initials(tab) == "CADAC"
  expect tab.count(css(".passing")) == 5 and tab.count(css(".held")) == 2
  ada_gets_home = ".chime[data-tip='6:06 · F4 · Ada rides car 2 home to floor 4']"
  expect attribute(tab, ada_gets_home, "transform") == "translate(22 267)"
  expect attribute(tab, ".passing[data-tip*=Cleo]", "style").contains("--hue: 294")

  // Housemates each have a thread in their window's band.
  expect attribute(tab, "[data-tip='6:07 to 6:50 · Cleo is home']", "d") == "M 24 256 H 110"
  expect attribute(tab, "[data-tip='6:06 to 6:30 · Ada is home']", "d") == "M 22 264 H 70"
}

test "a floor's room, car, pitch and line of the score are level at any width" {
  tab = open_house(two_neighbors())
  tab.type("Time", "30")
  for width in [1000, 1600] {
    tab.resize(width, 900)
    parts = [".room[data-floor='5']", ".cab", "select.chiming", ".held[data-tip*=Bruno]"]
    middles = parts.map(part => tab.bounding_box(css(part))).map(box => box.y + box.height / 2.0)
    expect middles.all(middle => (middle - middles[0]).abs() < 2.0)
  }
}

test "on a phone, the score scrolls to keep the music in view" {
  tab = open_house(two_neighbors())
  tab.resize(390, 800)
  for minute in ["300", "5"] {
    tab.type("Time", minute)
    expect 10.0 < tab.bounding_box(css(".playhead")).x < 380.0
  }
}

test "Ada is drawn inside the car or the room that she's in, and counted there" {
  tab = open_house(two_neighbors())
  moments = [
    ("13", ".cab", "1 out · 1 riding"),
    ("70", ".room[data-floor='5']", "1 visiting · 1 home"),
    ("200", ".room[data-floor='3']", "1 home · 1 asleep"),
  ]

  for (minute, place, census) in moments {
    tab.type("Time", minute)
    expect tab.bounding_box(css("[data-tip=Ada]")).overlaps(tab.bounding_box(css(place)))
    expect tab.texts(css(".census")) == [census]
  }
}

test "each car has its own route, on its own track of each line" {
  tab = open_house(House { ..with_cars(2, two_neighbors()), capacity: 1 })
  tab.click("Bruno")
  tab.type("Comes home", "10")
  expect attribute(tab, ".route-0", "points").contains(" 50,297 ")
  expect attribute(tab, ".route-1", "points").contains(" 50,223 ")
}

// A minute is now at x = 10 + 12 * (minute - 60).
test "a looped movement fills the score, with just its own notes" {
  tab = loop_seven_to_eight()
  expect tab.texts(css(".hour")) == ["7:00", "7:15", "7:30", "7:45", "8:00"]
  expect tab.texts(css(".caption")) == ["No chime yet in this movement."]
  expect initials(tab) == "DD" and tab.count(css(".held")) == 3
  expect attribute(tab, ".chime[data-tip^='7:08']", "transform") == "translate(106 392)"
  expect ["x", "width"].map(it => attribute(tab, ".held[data-tip*=Cleo]", it)) == ["10", "720"]
  expect attribute(tab, "[data-tip='6:05 to 7:40 · Ada is home']", "d") == "M 10 300 H 490"
  route = attribute(tab, ".route", "points")
  expect route.starts_with("10,216 22,260 ") and route.ends_with(" 718,392")
  expect has_tally(tab, 8, 4)
  tab.click("Loop this movement")
  expect initials(tab) == "AABBCCDD"
    and tab.texts(css(".hour")) == [6, 7, 8, 9, 10, 11].map(it => "{it} pm")
}

test "the time slider spans the looped movement, and dragging along the score stays in it" {
  tab = loop_seven_to_eight()
  tab.point_at(css(".staff"), 370.0, 70.0)
  tab.pointer_down()
  for (x, minute) in [(370.0, "90"), (739.0, "119"), (-90.0, "60")] {
    tab.point_at(css(".staff"), x, 70.0)
    expect tab.value("Time") == minute
  }

  tab.pointer_up()
  for (number, first, last) in [(3, "120", "359"), (1, "0", "59"), (2, "60", "119")] {
    press_movement(tab, number)
    expect tab.value("Time") == first
    expect ["min", "max"].map(it => attribute(tab, ".scrubber", it)) == [first, last]
  }
}

test "on a phone, the score keeps a loop's music in view" {
  tab = loop_seven_to_eight()
  tab.resize(320, 800)
  for minute in [79, 80, 99, 100, 119, 60] {
    tab.type("Time", "{minute}")
    expect 10.0 < tab.bounding_box(css(".playhead")).x < 310.0
  }
}

test "on a phone, the score's lines are named for each movement's pitches" {
  tab = open_house(change_of_key())
  tab.resize(390, 800)
  expect tab.texts(css(".line-name[y='322']")) == ["E4", "E♭4", "E♭4"]
}

test "the house shows every shaft all evening, and marks the cars that are parked" {
  tab = open_house(solo_then_trio())
  tab.type("Time", "30")
  expect tab.count(css(".shaft")) == 3 and tab.texts(css(".car")) == ["", "P", "P"]
  expect tab.count(css(".parked[data-floor='0']")) == 2
  tab.type("Time", "60")
  expect tab.texts(css(".car")) == ["", "", ""] and tab.count(css(".parked")) == 0
}

// The first and last point of each piece of car 2's route.
fn second_route(tab: BrowserTab) -> List<Text> {
  List.filled_by(tab.count(css(".route-1")), at => {
    piece = attribute(tab, ":nth-child({at + 1} of .route-1)", "points").words().list()
    "{piece[0]} to {piece[piece.size - 1]}"
  })
}

test "a parked car draws no route" {
  tab = open_house(duet_solo_duet())
  expect second_route(tab) == ["10,443 to 128,179", "250,179 to 728,223"]
  expect tab.count(css(".route-0")) == 1
  press_movement(tab, 2)
  tab.click("Loop this movement")
  expect second_route(tab) == [] and tab.count(css(".route-0")) == 1
}

test "a car that's left out keeps its look and its route until it has finished its calls" {
  tab = open_house(busy_duet_then_solo())
  for (minute, sign) in [("60", ""), ("75", ""), ("76", "P")] {
    tab.type("Time", minute)
    expect tab.texts(css(".car")) == ["", sign]
  }

  expect second_route(tab) == ["10,443 to 160,267"]
}

// Ada arrives at that minute, and Bruno at 6:00. From 8:00, Ada's floor 3 is E♭4.
fn flat_third(arrival: Minute) -> House {
  from_minute(one_at_a_time([(3, arrival), (5, 0)], 2), 120, it => it.pitches[3] = 63)
}

fn band(tab: BrowserTab, tip: Str) -> List<Text> {
  ["x", "width"].map(name => attribute(tab, ".held[data-tip*='{tip}']", name))
}

// 8:00 is at x = 250.
test "a band and its threads break where its pitch changes, and no other does" {
  tab = open_house(flat_third(0))
  expect band(tab, "Ada lights") == ["20", "225"] and band(tab, "Ada keeps") == ["255", "355"]
  expect attribute(tab, "[data-tip$='Ada is home']", "d") == "M 20 304 H 245 M 255 304 H 610"
  expect attribute(tab, ".break", "d") == "M 245 289 v 30 m 10 0 v -30"
  expect band(tab, "Bruno lights") == ["24", "586"]
  expect attribute(tab, "[data-tip$='Bruno is home']", "d") == "M 24 216 H 610"
}

test "a note that lasts a minute before a break still has a band and a thread" {
  tab = open_house(flat_third(109))
  expect band(tab, "7:59 · E4") == ["248", "1"]
  expect attribute(tab, "[data-tip$='Ada is home']", "d") == "M 248 304 H 249 M 255 304 H 610"
}

test "there's no break where a window lights up with its new pitch, or at a loop's edge" {
  late = open_house(flat_third(110))
  expect late.count(css(".break")) == 0 and band(late, "8:00 · E♭4") == ["250", "360"]
  late.close()

  tab = open_house(flat_third(0))
  tab.click("Loop this movement")
  for number in [1, 2] {
    press_movement(tab, number)
    expect tab.count(css(".break")) == 0
  }

  expect band(tab, "Ada keeps") == ["10", "540"]
}
