// How far the evening has got.
import ./clock { Minute }
import ./composer

// The page opens on a minute when there's something to see.
const opening_minute = 30

var position: Minute? = none

pub live minute: Minute = @position else opening_minute
pub live scene = composer.scenes[@minute]

pub fn seek(minute: Minute) { @position = minute }
