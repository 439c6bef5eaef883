// The house that's being worked on, and all that follows from it.
import ./evening { play_out }
import ./examples { Example }
import ./score { write_score }

pub var house = Example.supper.house()
pub live scenes = play_out(@house)
pub live notes = write_score(@house, @scenes)
