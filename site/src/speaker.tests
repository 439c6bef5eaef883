import test_tabs { wait }
import ./pages { Listener, open_house }
import ./samples { two_cars, two_neighbors }

with test_tabs

// A Listener's clock can be a whole wait behind the page's, so this keeps each wait short.
fn listen_for(seconds: Int) {
  for _ in 0..100 * seconds { wait(10ms) }
}

fn beat_times() -> List<F64> { Speaker.play.calls.map(call => call.args.time) }

fn lit_floors() -> List<List<Int>> {
  Speaker.play.calls.map(call => call.args.beat.chord.map(note => Int(note.floor)))
}

test "beats begin at once, and are exactly a sixth of a second apart" with Speaker = Listener {} {
  tab = open_house(two_neighbors())
  wait(7s)
  pressed_at = Speaker.now()
  tab.click("Play")
  listen_for(2)
  times = beat_times()
  expect times.size == 13 and pressed_at < times[0] < pressed_at + 0.1
  for i in 1..times.size {
    expect (times[i] - times[i - 1] - 1.0 / 6.0).abs() < 0.000001
  }
}

test "a beat sounds while its minute is showing, even if the speaker's clock drifts"
    with Speaker = Listener { pace: each(0.9, 1.0, 1.1) } {
  open_house(two_neighbors()).click("Play")
  var heard = 0
  for _ in 0..300 {
    asked_at = Speaker.now()
    wait(10ms)
    times = beat_times()
    for time in times[heard..] { expect asked_at < time < asked_at + 1.0 / 6.0 }
    heard = times.size
  }

  expect heard == 19
}

test "Pause darkens the windows at once, and Play sounds them at once" with Speaker = Listener {} {
  tab = open_house(two_neighbors())
  tab.type("Time", "40")
  tab.click("Play")
  listen_for(1)
  tab.click("Pause")
  expect Speaker.hush.calls.map(call => call.args.time) == [Speaker.now()]

  wait(5s)
  tab.click("Play")
  expect beat_times().size == 8 and Speaker.now() < beat_times()[7] < Speaker.now() + 0.1
  expect lit_floors()[7] == [3, 5]
}

test "the speaker is sent every car's chimes and passing notes, on each loop"
    with Speaker = Listener {} {
  open_house(two_cars()).click("Play")
  wait(62s)
  beats = Speaker.play.calls.map(call => call.args.beat)
  expect beats[..8].map(beat => beat.chimes.size) == [0, 2, 0, 0, 1, 0, 1, 1]
  expect beats[..8].map(beat => beat.passes.size) == [0, 0, 0, 2, 1, 1, 1, 0]
  expect beats[360..368] == beats[..8]
}

test "the next beat follows a jump, an edit or an Undo" with Speaker = Listener {} {
  tab = open_house(two_neighbors())
  tab.click("Play")
  tab.type("Time", "40")
  wait(170ms)
  tab.click("Bruno")
  tab.type("Goes to bed", "35")
  wait(170ms)
  tab.click("Undo")
  wait(170ms)
  tab.type("Time", "95")
  wait(170ms)
  expect lit_floors() == [[], [3, 5], [3], [3, 5], []]
}

test "tuning a floor adds no stray note to the music" with Speaker = Listener {} {
  tab = open_house(two_neighbors())
  tab.click("Play")
  tab.type("Floor 3 pitch", "B♭4")
  expect Speaker.play.calls.map(call => call.args.beat) == [Beat {}]
}
