import test_tabs { css }
import ./pages { Listener, open_house }
import ./samples { two_neighbors }
import ./speaker { Speaker }

with test_tabs, Speaker = Listener {}

test "a floor's new pitch is heard at once, and then in its chime and its window" {
  tab = open_house(two_neighbors())
  tab.type("Floor 3 pitch", "B♭4")
  expect Speaker.play.calls.map(call => call.args.beat.chimes[0].pitch) == [70]
  expect tab.count(css(".tunings [aria-pressed=true]")) == 0

  tab.type("Time", "15")
  tab.click("Play")
  beat = Speaker.play.calls[1].args.beat
  expect beat.chimes.map(chime => chime.pitch) == [70]
    and beat.chord.map(note => note.pitch) == [70]
  expect tab.texts(css(".caption")) == ["B♭4 Ada rides car 1 home to floor 3"]
}

test "a tuning sets every floor" {
  tab = open_house(two_neighbors())
  tab.click("Whole tones")
  expect [0, 1, 8].map(floor => tab.value("{floor_title(floor)} pitch")) == ["56", "60", "74"]
  expect tab.texts(css(".tunings [aria-pressed=true]")) == ["Whole tones"]
}
