// How far the evening has got, and the loop that plays it.
import ./clock { Minute, beats_per_second, whole_evening }
import ./composer
import ./floors { Floor }
import ./music { Beat, Ring, beat_at }
import ./pitch { Pitch }
import ./speaker { darken_windows, play_in_time }

// The page opens on a minute when there's something to see, but first plays from the start.
const opening_minute = 36

const beat_length = 1s / beats_per_second

var position: Minute? = none
pub var is_playing = false
pub var is_looping = false

// Whether the next beat is the clock's own minute, and not the one after it.
var is_cued = false

pub live minute: Minute = @position else opening_minute
pub live scene = composer.scenes[@minute]

// The movement that the clock is in.
pub live movement_at = composer.house.movements.position_at(@minute)
pub live movement_span = composer.house.movements.span(@movement_at)
pub live settings = composer.house.movements.all[@movement_at].settings

// What the score, the timetable and the time slider show, which is also what Play repeats.
pub live in_view = if @is_looping { @movement_span } else { whole_evening }

pub fn seek(minute: Minute) { @position = minute }

// Unlike a seek, this doesn't skip the first beat if the evening is playing.
pub fn go_to_movement(at: Size) {
  seek(composer.house.movements.all[at].start)
  @is_cued = true
}

pub fn set_looping(is_on: Bool) { @is_looping = is_on }

pub fn toggle() {
  @is_playing = not @is_playing
  if @is_playing { sound(@position else @in_view.from) } else { darken_windows() }
}

// Rings one floor, unless that would put a stray note in the music.
pub fn audition(floor: Floor, pitch: Pitch) {
  if @is_playing { return }
  ring = Ring { car: 0, floor, pitch, caller: 0 }
  play_in_time(Beat { chimes: [ring] })
}

fn sound(minute: Minute) {
  @position = minute
  @is_cued = false
  play_in_time(beat_at(composer.house, composer.scenes, minute))
}

task keep_time {
  run while @is_playing

  var due = Clock.monotonic()
  loop {
    // After a stall, the music goes on from where it was, and doesn't race to catch up.
    now = Clock.monotonic()
    due = if now - due < beat_length { due + beat_length } else { now + beat_length }
    await sleep(due - now)
    sound(if @is_cued { @minute } else { @in_view.after(@minute) })
  }
}
