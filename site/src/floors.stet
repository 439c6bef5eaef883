// The house has a lobby, and eight floors above it with one apartment on each.

pub const lobby = 0
pub const top_floor = 8

pub type Floor = Int where lobby <= it <= top_floor
pub type Apartment = Int where lobby < it <= top_floor

pub fn floor_title(floor: Floor) -> Text {
  if floor == lobby { "Lobby" } else { "Floor {floor}" }
}

// What a floor is called in the middle of a sentence.
pub fn floor_phrase(floor: Floor) -> Text {
  if floor == lobby { "the lobby" } else { "floor {floor}" }
}

pub fn on_floor(floor: Floor) -> Text {
  if floor == lobby { "in the lobby" } else { "on floor {floor}" }
}
