// How far the evening has got, and the loop that plays it.
import ./clock { Minute, beats_per_second, evening_minutes }
import ./composer
import ./floors { Floor }
import ./music { Beat, Ring, beat_at }
import ./pitch { Pitch }
import ./speaker { darken_windows, play_in_time }

// The page opens on a minute when there's something to see, but first plays from the start.
const opening_minute = 36

const beat_length = 1s / beats_per_second

var position: Minute? = none
pub var is_playing = false

pub live minute: Minute = @position else opening_minute
pub live scene = composer.scenes[@minute]

// The movement that the clock is in.
pub live movement_at = composer.house.movements.position_at(@minute)
pub live span = composer.house.movements.span(@movement_at)
pub live settings = composer.house.movements.all[@movement_at].settings

pub fn seek(minute: Minute) { @position = minute }

pub fn toggle() {
  @is_playing = not @is_playing
  if @is_playing { sound(@position else 0) } else { darken_windows() }
}

// Rings one floor, unless that would put a stray note in the music.
pub fn audition(floor: Floor, pitch: Pitch) {
  if @is_playing { return }
  ring = Ring { car: 0, floor, pitch, caller: 0 }
  play_in_time(Beat { chimes: [ring] })
}

fn sound(minute: Minute) {
  @position = minute
  play_in_time(beat_at(composer.house, composer.scenes, minute))
}

task keep_time {
  run while @is_playing

  var due = Clock.monotonic()
  loop {
    // After a stall, the music goes on from where it was, and doesn't race to catch up.
    now = Clock.monotonic()
    due = if now - due < beat_length { due + beat_length } else { now + beat_length }
    await sleep(due - now)
    sound((@minute + 1) % evening_minutes)
  }
}
