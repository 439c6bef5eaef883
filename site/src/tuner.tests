import test_tabs { BrowserTab, css, wait }
import ./pages { Listener, open_house, saved_house }
import ./samples { change_of_key, two_neighbors }
import ./speaker { Speaker }

with test_tabs, Speaker = Listener {}

test "a floor's new pitch is heard at once, and then in its chime and its window" {
  tab = open_house(two_neighbors())
  tab.type("Floor 3 pitch", "B♭4")
  expect Speaker.play.calls.map(call => call.args.beat.chimes[0].pitch) == [70]
  expect tab.count(css(".tunings [aria-pressed=true]")) == 0

  tab.type("Time", "15")
  tab.click("Play")
  beat = Speaker.play.calls[1].args.beat
  expect beat.chimes.map(chime => chime.pitch) == [70]
    and beat.chord.map(note => note.pitch) == [70]
  expect tab.texts(css(".caption")) == ["B♭4 Ada rides car 1 home to floor 3"]
}

test "a tuning sets every floor" {
  tab = open_house(two_neighbors())
  tab.click("Whole tones")
  expect [0, 1, 8].map(floor => tab.value("{floor_title(floor)} pitch")) == ["56", "60", "74"]
  expect tab.texts(css(".tunings [aria-pressed=true]")) == ["Whole tones"]
}

// Opens floor 3's list at 7:57, and plays on into the second movement.
fn list_left_open() -> BrowserTab {
  tab = open_house(change_of_key())

  // This moves the test to Chromium, where a list really opens.
  _ = tab.bounding_box("Floor 3 pitch")
  tab.type("Time", "117")
  tab.click("Play")
  if each(false, true) {
    tab.click("Floor 3 pitch")
  } else {
    tab.press_in("Floor 3 pitch", "space")
  }

  wait(1s)
  tab
}

fn third_floor(tab: BrowserTab) -> List<Pitch> {
  saved_house(tab).movements.all.map(it => it.settings.pitches[3])
}

test "an open list stays with the movement where it was opened, while the others move on" {
  tab = list_left_open()
  expect tab.value("Floor 3 pitch") == "64" and tab.value("Floor 1 pitch") == "62"
  for key in ["up", "enter"] { tab.press(key) }
  expect third_floor(tab) == [65, 63] and tab.value("Floor 3 pitch") == "63"
}

test "a list that's closed with no choice catches up with the clock" {
  tab = list_left_open()
  tab.press(each("escape", "enter"))
  wait(100ms)
  expect tab.value("Floor 3 pitch") == "63" and tab.is_disabled("Undo")
  for key in ["space", "down", "enter"] { tab.press(key) }
  expect third_floor(tab) == [64, 62]
}
