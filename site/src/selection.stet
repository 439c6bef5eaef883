// The resident whose plans are open, and whose notes stand out in the score.
import ./composer
import ./resident { ResidentId }

pub var chosen: ResidentId? = none

// This is none if they've moved out.
pub live position = if @chosen is some(id) { composer.house.position_of(id) } else { none }

pub fn choose(id: ResidentId?) { @chosen = id }

pub fn toggle(id: ResidentId) {
  choose(if @chosen == id { none } else { id })
}

// Whether someone is chosen who isn't among these positions in the house.
pub fn leaves_out(positions: [Size]) -> Bool { @position is some(who) and not positions.has(who) }
