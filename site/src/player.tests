import test_tabs { css, open_tab, wait }
import ./evening { play_out }
import ./pages {
  Listener, attribute, link_to, loop_seven_to_eight, movements, open_house, press_movement,
}
import ./pitch { pitch_name }
import ./samples { duet_solo_duet, eight_movements, two_cars, two_neighbors, under }
import ./speaker { Speaker }

with test_tabs, Speaker = Listener {}

const loop_switch = "Loop this movement"

fn beats() -> List<Beat> { Speaker.play.calls.map(call => call.args.beat) }

test "an hour's loop takes ten seconds, and every round has that hour's notes" {
  set_time_limit(120s)
  tab = loop_seven_to_eight()
  tab.click("Play")
  wait(9900ms)
  expect tab.texts(css(".clock")) == ["7:59 pm"]
  wait(100ms)
  expect tab.texts(css(".clock")) == ["7:00 pm"]
  wait(10s)
  expect beats().size == 121
  for at, beat in beats() {
    chimes = beat.chimes.map(it => "{it.floor} by {it.caller}").join(", ")
    expect chimes == match at % 60 {
      6 => "0 by 3"
      8 => "1 by 3"
      else => ""
    }

    expect beat.chord.map(it => pitch_name(it.pitch)).join(" ")
      == if at % 60 < 8 { "E4 G4" } else { "C4 E4 G4" }
  }
}

test "a loop plays what the whole evening does in its minutes, in strict time" {
  set_time_limit(120s)
  house = eight_movements()
  tab = open_house(house)
  press_movement(tab, 5)
  tab.click(loop_switch)
  tab.click("Play")
  for _ in 0..300 { wait(10ms) }
  scenes = play_out(house)
  expect beats() == List.filled_by(19, at => beat_at(house, scenes, 60 + at % 15))
  times = Speaker.play.calls.map(call => call.args.time)
  for at in 1..times.size {
    expect (times[at] - times[at - 1] - 1.0 / 6.0).abs() < 0.000001
  }
}

test "a parked car stays where it is, and is silent, in every round of a loop" {
  set_time_limit(120s)
  tab = open_house(duet_solo_duet())
  press_movement(tab, 2)
  for label in [loop_switch, "Play"] { tab.click(label) }
  for _ in 0..21 {
    wait(1s)
    expect attribute(tab, ".parked", "data-floor") == "6"
  }

  expect beats().flat_map(beat => beat.chimes).map(it => it.car) == List.filled(9, 0)
}

test "pressing another movement loops that one, from its first beat" {
  tab = loop_seven_to_eight()
  tab.click("Play")
  press_movement(tab, 3)
  for time in ["8:00 pm", "8:01 pm"] {
    wait(170ms)
    expect tab.texts(css(".clock")) == [time]
  }

  tab.type("Time", "359")
  wait(170ms)
  expect tab.texts(css(".clock")) == ["8:00 pm"]
}

test "the music runs on past the loop's end after Undo joins it, or once looping is off" {
  tab = open_house(two_neighbors())
  tab.click("Split here")
  tab.type("Time", "35")
  for label in [loop_switch, "Play", each("Undo", loop_switch)] { tab.click(label) }
  wait(170ms)
  expect tab.texts(css(".clock")) == ["6:36 pm"]
}

test "the first Play stays in the movement that the page opened on, if that's looped" {
  tab = open_house(under(:oldest, two_neighbors(), from: 30))
  for label in [loop_switch, "Play"] { tab.click(label) }
  expect tab.texts(css(".clock")) == ["6:30 pm"]
}

test "looping isn't undone, shared with another tab or saved" {
  tab = loop_seven_to_eight()
  tab.click("Undo")
  expect movements(tab).size == 2 and tab.is_checked(loop_switch) and tab.is_disabled("Undo")
  expect not open_tab("/").is_checked(loop_switch)
  tab.reload()
  expect not tab.is_checked(loop_switch)
}

test "opening another evening turns looping off" {
  tab = loop_seven_to_eight()
  labels: List<Text> = each(["Surprise me"], ["Evenings", "Night owls"], ["Open it"])
  if labels == ["Open it"] { tab.visit(link_to(two_cars())) }
  for label in labels { tab.click(label) }
  expect not tab.is_checked(loop_switch)
}
