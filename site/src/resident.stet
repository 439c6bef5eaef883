import json { Json }
import unicode
import ./floors { Apartment, top_floor }
import ./schedule { Schedule }

pub const most_residents = 24

// Each begins with its own letter, since the score marks a note with an initial.
const usual_names: List<Text> = [
  "Ada", "Bruno", "Cleo", "Dev", "Esme", "Femi", "Greta", "Hugo", "Ines", "Jun", "Kofi", "Lena",
  "Mateo", "Noor", "Otto", "Priya", "Quinn", "Rosa", "Sami", "Theo", "Uma", "Vera", "Wim", "Yara",
]

pub type ResidentId = Int where 0 <= it < most_residents

const most_name_bytes = 96

pub type Name = Text where 1 <= it.size <= most_name_bytes

pub data Resident { key id: ResidentId, name: Name, home: Apartment, schedule: Schedule }
  where not schedule.hosts.has(home)

pub Resident is Json

pub fn Resident.new(id: ResidentId, home: Apartment, take schedule: Schedule) -> Resident {
  Resident { id, name: usual_names[id], home, schedule }
}

// A name from a link or an old save may not have been trimmed.
pub fn Resident.initial(self) -> Text {
  for letter in unicode.graphemes(unicode.trim(@name)) { return letter }
  "?"
}

// A blank name brings back the one that they moved in with.
pub fn Resident.rename(edit self, name: Str) {
  trimmed = unicode.trim(name)
  @name = if trimmed.is_empty() { usual_names[@id] } else { trimmed.first_bytes(most_name_bytes) }
}

// Nobody visits their own apartment, so a visit to the new floor becomes one to the old.
pub fn Resident.move_to(edit self, home: Apartment) {
  hosts = @schedule.hosts.map(host => if host == home { @home } else { host })
  self = Resident { ..self, home, schedule: Schedule { times: @schedule.times, hosts } }
}

pub fn Resident.visit_a_neighbor(edit self) {
  // allow(slow-guard): An evening has room for only a few dozen visits.
  @schedule.add_visit(if @home == top_floor { @home - 1 } else { @home + 1 })
}

// Steps of about the golden angle keep any number of residents' colors apart.
pub fn Resident.hue(self) -> Int { (20 + 137 * @id) % 360 }
