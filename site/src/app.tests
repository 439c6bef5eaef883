import test_tabs { css, open_tab, wait }
import ./pages { Listener }

with test_tabs

test "the page opens on the supper, with its first chord lit" {
  tab = open_tab("/")
  expect tab.texts(css(".clock")) == ["6:36 pm"]
  for floor in [1, 3, 5, 8] {
    expect tab.count(css(".room.lit[data-floor='{floor}']")) == 1
  }

  tab.type("Time", "359")
  expect tab.texts(css(".census")) == ["12 asleep"] and tab.count(css(".room.lit")) == 0
}

test "the first evening in README.md has the notes that are listed there"
    with Speaker = Listener {} {
  tab = open_tab("/")
  for target in ["Evenings", "Empty house", "Move someone in"] { tab.click(target) }
  tab.type("Lives on", "Floor 5")
  for target in ["Move someone in", "Add a visit"] { tab.click(target) }
  tab.type("Visit 1 is to", "Floor 5")
  for target in ["Play", "Show the list"] { tab.click(target) }
  expect tab.texts(css("tbody tr")) == [
    "6:06 F3 chime Ada Ada catches car 1 in the lobby",
    "6:12 C5 chime Ada Ada rides car 1 home to floor 5",
    "6:12 F3 chime Bruno Bruno catches car 2 in the lobby",
    "6:12 to 11:50 C5 window Ada Ada lights the window on floor 5",
    "6:14 C4 chime Bruno Bruno rides car 2 home to floor 1",
    "6:14 to 8:36 C4 window Bruno Bruno lights the window on floor 1",
    "8:41 C4 chime Bruno Bruno catches car 1 on floor 1",
    "8:46 C5 chime Bruno Bruno rides car 1 to visit floor 5",
    "9:22 C5 chime Bruno Bruno catches car 1 on floor 5",
    "9:27 C4 chime Bruno Bruno rides car 1 home to floor 1",
    "9:27 to 11:46 C4 window Bruno Bruno lights the window on floor 1",
  ]
}

test "an evening plays from six o'clock, and loops after a minute" with Speaker = Listener {} {
  tab = open_tab("/")
  tab.click("Play")
  wait(10s)
  expect tab.texts(css(".clock")) == ["7:00 pm"]
  expect Speaker.play.calls.size == 61
  wait(50s)
  expect tab.texts(css(".clock")) == ["6:00 pm"]
}

test "the supper opens with an arpeggio, which the windows then hold" with Speaker = Listener {} {
  tab = open_tab("/")
  tab.click("Play")
  wait(3s)
  beats = Speaker.play.calls.map(call => call.args.beat)
  expect beats.flat_map(beat => beat.chimes).map(chime => chime.pitch) == [55, 60, 64, 67, 72]
  expect beats[18].chord.map(note => note.pitch) == [60, 64, 67, 72]
}

test "pausing hushes the windows, and playing goes on from there" with Speaker = Listener {} {
  tab = open_tab("/")
  tab.type("Time", "100")
  tab.click("Play")
  wait(1s)
  tab.click("Pause")
  wait(5s)
  expect Speaker.hush.calls.size == 1 and Speaker.play.calls.size == 7
  tab.click("Play")
  wait(1s)
  expect tab.texts(css(".clock")) == ["7:52 pm"]
}

test "pressing Play again and again doesn't speed the music up" {
  tab = open_tab("/")
  for label in ["Play", "Pause", "Play", "Pause", "Play"] { tab.click(label) }
  wait(2s)
  expect tab.texts(css(".clock")) == ["6:12 pm"]
  tab.click("Back to six o’clock")
  expect tab.texts(css(".clock")) == ["6:00 pm"]
}

test "dragging along the score moves the clock, until it's let go" {
  tab = open_tab("/")
  tab.point_at(css(".staff"), 130.0, 70.0)
  tab.pointer_down()
  expect tab.texts(css(".clock")) == ["7:00 pm"]
  tab.point_at(css(".staff"), 12.0, 70.0)
  tab.pointer_up()
  tab.point_at(css(".staff"), 400.0, 70.0)
  expect tab.texts(css(".clock")) == ["6:01 pm"]
  expect tab.texts(css(".caption"))
    == ["G3 Ada catches car 1 in the lobby Sharing the stop: Bruno, Cleo, Dev"]
}

test "Space plays and pauses, once for each press" with Speaker = Listener {} {
  tab = open_tab("/")
  tab.press("space")
  expect tab.is_visible("Pause")
  tab.press_in("Pause", "space")
  expect tab.is_visible("Play")
  tab.key_down("space")
  tab.key_repeat("space")
  tab.key_up("space")
  expect tab.is_visible("Pause")
}

test "Space still presses whichever button has the focus" with Speaker = Listener {} {
  tab = open_tab("/")
  tab.press_in("Cars: 3", "space")
  expect tab.count(css(".car")) == 3 and tab.is_visible("Play")
}

test "the page fits a phone, with everything open" {
  tab = open_tab("/")
  tab.resize(360, 740)
  tab.click("Hugo")
  tab.click("Show the list")
  expect not tab.overflows_horizontally(css("html"))
}

test "random use breaks nothing" {
  set_time_limit(120s)
  open_tab("/").run_random_steps(80)
}

test "Space plays after a press in the timetable" with Speaker = Listener {} {
  tab = open_tab("/")
  tab.click(css(".track[data-resident=Ada]"))
  tab.press("space")
  expect tab.is_visible("Pause")
}

test "Space plays from everything that takes the focus and isn't a control"
    with Speaker = Listener {} {
  tab = open_tab("/")
  tab.click("Hugo")
  tab.click("Show the list")
  panels = [".timetable", "[role=region][aria-label=Notes]"]
  expect tab.count(css("main [tabindex]:not(button, input, select)")) == panels.size
  for panel in panels {
    for label in ["Pause", "Play"] {
      tab.press_in(css(panel), "space")
      expect tab.is_visible(label)
    }
  }
}

test "Space doesn't play from any kind of control" with Speaker = Listener {} {
  tab = open_tab("/")
  tab.click("Hugo")
  for control in [
    "Name",
    "Time",
    "Ring floors softly in passing",
    "Evenings",
    "Night owls",
    "Lobby pitch",
  ] {
    tab.press_in(control, "space")
    expect tab.is_visible("Play")
  }
}
