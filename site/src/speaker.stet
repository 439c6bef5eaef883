// Where the music goes. It's a port so that tests can listen in.
import browser
import ./clock { beats_per_second }
import ./music { Beat, Ring }
import ./synth { Synth }

pub port Speaker {
  play(beat: Beat)
  hush()
}

// Timers fire a little late, so a beat is sounded this many seconds after it's asked for. That
// leaves room to put it exactly one beat after the last.
const lead = 0.07

var output: (AudioContext, Synth)? = none
var last_beat = 0.0

pub data WebAudio {}

pub WebAudio is Speaker {
  fn play(self, beat: Beat) { play_in_time(beat) }
  fn hush(self) { darken_windows() }
}

// A browser allows sound only after a click or a key press, so this waits for the first note.
fn open_output() -> (AudioContext, Synth)? {
  if @output is none and window.supports("AudioContext") {
    context = AudioContext()
    @output = (context, Synth(context))
  }

  @output
}

fn play_in_time(beat: Beat) {
  (context, synth) = open_output() else return
  if context.state != :running { wake(context) }
  @last_beat = next_beat_time(@last_beat, context.current_time)
  synth.play(beat, @last_beat)
}

// A phone suspends a page's sound for a call, and doesn't always bring it back.
action wake(context: AudioContext) {
  restart if running

  await context.resume() catch _ { return }
}

fn darken_windows() {
  (context, synth) = @output else return
  synth.hold([], context.current_time)
}

// Keeps strict time, unless there has been a pause or the two clocks have drifted apart.
fn next_beat_time(previous: F64, now: F64) -> F64 {
  due = previous + 1.0 / F64(beats_per_second)
  if now < due < now + 2.0 * lead { due } else { now + lead }
}

expect next_beat_time(10.0, 10.08) == next_beat_time(10.0, 10.13)
expect next_beat_time(10.0, 30.0) == 30.0 + lead
