// Where the music goes. It's a port so that tests can listen in.
import browser
import ./clock { beats_per_second }
import ./music { Beat, Ring }
import ./synth { Synth }

// Its times are in seconds, on a clock of its own.
pub port Speaker {
  now() -> F64
  play(beat: Beat, time: F64)
  hush(time: F64)
}

// Timers fire a little late, so a beat is sounded this many seconds after it's asked for. That
// leaves room to put it exactly one beat after the last.
const lead = 0.07

var output: AudioContext? = none
var instrument: Synth? = none
var last_beat = 0.0
var stalled_at: F64? = none

pub fn play_in_time(beat: Beat) {
  @last_beat = next_beat_time(@last_beat, Speaker.now())
  Speaker.play(beat, @last_beat)
}

pub fn darken_windows() { Speaker.hush(Speaker.now()) }

// Keeps strict time, unless there has been a pause or the two clocks have drifted apart.
fn next_beat_time(previous: F64, now: F64) -> F64 {
  due = previous + 1.0 / F64(beats_per_second)
  if now < due < now + 2.0 * lead { due } else { now + lead }
}

expect next_beat_time(10.0, 10.08) == next_beat_time(10.0, 10.13)
expect next_beat_time(10.0, 30.0) == 30.0 + lead

pub data WebAudio {}

pub WebAudio is Speaker {
  fn now(self) -> F64 {
    context = open_output() else return 0.0
    context.current_time
  }

  fn play(self, beat: Beat, time: F64) {
    context = open_output() else return
    edit synth = speaker.instrument else return
    if context.state != :running {
      wake(context)

      // While the clock stands still, chimes would pile up and then all ring together. One beat may
      // wait, since a new context takes a moment to start.
      if speaker.stalled_at == context.current_time { return synth.hold(beat.chord, time) }
      speaker.stalled_at = context.current_time
    }

    synth.play(beat, time)
  }

  fn hush(self, time: F64) {
    edit synth = speaker.instrument else return
    synth.hold([], time)
  }
}

// A browser allows sound only after a click or a key press, so this waits for the first note.
fn open_output() -> AudioContext? {
  if @output is none and window.supports("AudioContext") {
    context = AudioContext()
    @output = context
    @instrument = Synth(context)
  }

  @output
}

// A phone suspends a page's sound for a call, and doesn't always bring it back.
action wake(context: AudioContext) {
  restart if running

  await context.resume() catch _ { return }
}
