import test_tabs { BrowserTab, css, open_tab }
import ./evening { play_out }
import ./examples { Example }
import ./music { Beat, beats_of }
import ./pages {
  evenings_on_offer, has_tally, link_to, movements, open_house, press_movement, saved_house,
  share_with_friend, shown_house, split_at,
}
import ./samples { change_of_key, duet_solo_duet, eight_movements, with_cars }

with test_tabs

test "splitting the supper changes no note, and each split is one step of Undo" {
  tab = open_tab("/")
  split_at(tab, [120, 240])
  expect movements(tab)
    == ["1 · 6:00", "2 · 8:00", "3 · 10:00"].map(it => "{it} Sweep Major scale 2 cars")
  expect has_tally(tab, 103, 22)
  tab.click("Undo")
  expect movements(tab).size == 2
  tab.click("Undo")
  expect saved_house(tab) == Example.supper.house() and tab.is_disabled("Undo")
}

test "a split that's refused says why, and changes nothing" {
  (house, minute, reason) = each(
    (change_of_key(), 106, "A movement needs at least 15 minutes, and 7:46 to 8:00 is only 14."),
    (change_of_key(), 120, "A movement already starts at 8:00."),
    (eight_movements(), 200, "An evening can’t have more than 8 movements."),
  )
  tab = open_house(house)
  split_at(tab, [minute])
  expect tab.is_visible(reason) and saved_house(tab) == house and tab.is_disabled("Undo")
}

test "pressing a movement moves the clock to its start" {
  tab = open_house(change_of_key())
  press_movement(tab, 2)
  expect tab.texts(css(".clock")) == ["8:00 pm"]
  expect tab.texts(css(".movement[aria-current=true]")) == ["2 · 8:00 Sweep Own tuning 1 car"]
}

test "any movement but the first can be joined to the one before" {
  tab = open_house(change_of_key())
  expect tab.is_disabled("Join to previous")
  tab.type("Time", "180")
  tab.click("Join to previous")
  expect movements(tab) == ["1 · 6:00 Sweep Major scale 1 car"]
  expect has_tally(tab, 8, 3) and tab.texts(css(".clock")) == ["9:00 pm"]
  tab.click("Undo")
  expect saved_house(tab) == change_of_key() and tab.is_disabled("Undo")
}

test "movements outlast a reload, are in the link, and are kept" {
  tab = open_house(change_of_key())
  tab.click("Cars: 1")
  tab.reload()
  expect movements(tab).size == 2 and shown_house(tab) == change_of_key()
  tab.click("Surprise me")
  tab.reload()
  expect evenings_on_offer(tab) == [change_of_key()]
}

fn cars(tab: BrowserTab) -> Text { tab.texts(css(".movement .cars")).join(", ") }

fn music(tab: BrowserTab) -> List<Beat> { beats_of(saved_house(tab), play_out(saved_house(tab))) }

test "a join keeps the earlier movement's cars, until Undo" {
  tab = open_house(duet_solo_duet())
  tab.type("Time", "90")
  tab.click("Join to previous")
  expect cars(tab) == "2 cars, 2 cars"
  for story in ["7:12 · F4 · Dev rides car 2 home", "8:11 · G4 · Femi rides car 2 home"] {
    expect tab.count(css(".chime[data-tip^='{story}']")) == 1
  }

  tab.click("Undo")
  expect cars(tab) == "2 cars, 1 car, 2 cars" and tab.is_disabled("Undo")
}

// sharing.tests shows that this is the very link that the page used to write.
test "three cars for the suite's last movement change nothing earlier, and a split copies them" {
  tab = open_tab(link_to(Example.suite.house()))
  expect cars(tab) == "1 car, 1 car, 1 car"
  solo = music(tab)
  tab.type("Time", "270")
  tab.click("Cars: 3")
  trio = music(tab)
  expect cars(tab) == "1 car, 1 car, 3 cars" and has_tally(tab, 65, 38)
  expect trio[..240] == solo[..240]
  split_at(tab, [300])
  expect cars(tab) == "1 car, 1 car, 3 cars, 3 cars" and music(tab) == trio
}

test "each movement's cars outlast a reload, are in the link, and are kept" {
  tab = open_house(with_cars(2, duet_solo_duet()))
  press_movement(tab, 2)
  tab.click("Cars: 1")
  tab.reload()
  expect cars(tab) == "2 cars, 1 car, 2 cars"
  expect cars(share_with_friend(tab)) == "2 cars, 1 car, 2 cars"

  tab.click("Surprise me")
  tab.reload()
  expect evenings_on_offer(tab) == [duet_solo_duet()] and cars(tab) == "2 cars, 1 car, 2 cars"
}

test "an example with nothing changed but a split is kept as my own" {
  tab = open_tab("/")
  split_at(tab, [120])
  mine = saved_house(tab)
  tab.click("Surprise me")
  expect evenings_on_offer(tab) == [mine]
}

test "eight short movements can all be read above the score, at any width" {
  tab = open_house(eight_movements())
  for width in [320, 390, 720, 1280] {
    tab.resize(width, 800)
    score = tab.bounding_box(css(".staff"))
    cards = tab.bounding_boxes(css(".movement"))
    expect cards.size == 8 and not tab.overflows_horizontally(css(".movement, .strip, html"))
    expect cards.all(it => it.y + it.height < score.y and it.width > 44.0 and it.height > 44.0)
  }
}

test "random use of a looped evening breaks nothing" {
  set_time_limit(120s)
  tab = open_house(Example.suite.house())
  press_movement(tab, 2)
  tab.click("Loop this movement")
  tab.run_random_steps(80)
}
