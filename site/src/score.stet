// Every note of an evening, with who caused it and why. It's read off the beats that are played.
import ./floors { Floor, floor_phrase, lobby }
import ./house { House }
import ./music { Beat, Ring, WindowNote, beat_at, is_lit }
import ./pitch { Pitch }
import ./scene { Scene }

pub type Voice = chime | passing | window

// `until` is the first minute after the note. `cause` is a position among the house's residents,
// and `company` has those of the others who got on or off at the same stop.
pub data Note {
  voice: Voice,
  from: Int,
  until: Int,
  floor: Floor,
  pitch: Pitch,
  cause: Size,
  company: List<Size> = [],
  car: Size? = none,
  story: Text,
}

pub fn Note.involves(self, who: Size) -> Bool { @cause == who or @company.has(who) }

// The notes are in the order in which they begin.
pub fn write_score(house: House, scenes: [Scene]) -> List<Note> {
  beats = List.filled_by(scenes.size, minute => beat_at(house, scenes, minute))
  var notes = List<Note>()

  // Nothing sounds in the first minute, since nobody has sent for a car before it.
  for minute in 1..beats.size {
    (before, scene, beat) = (scenes[minute - 1], scenes[minute], beats[minute])
    for ring in beat.passes {
      notes.push(struck(:passing, ring, minute, passing_story(house, ring)))
    }

    for ring in beat.chimes {
      chime = struck(:chime, ring, minute, stop_story(house, before, scene, ring))
      notes.push(Note { ..chime, company: company(before, scene, ring) })
    }

    for window in beat.chord {
      if not beats[minute - 1].chord.has(window) {
        notes.push(held(house, scene, window, beats, minute))
      }
    }
  }

  notes
}

fn struck(voice: Voice, ring: Ring, minute: Int, take story: Text) -> Note {
  Note {
    voice,
    from: minute,
    until: minute + 1,
    floor: ring.floor,
    pitch: ring.pitch,
    cause: ring.caller,
    car: ring.car,
    story,
  }
}

fn company(before: Scene, scene: Scene, ring: Ring) -> List<Size> {
  var others = List<Size>()
  for who, place in scene.places {
    used_the_door = place.is_in_car(ring.car) != before.places[who].is_in_car(ring.car)
    if used_the_door and who != ring.caller { others.push(who) }
  }

  others
}

fn held(house: House, scene: Scene, window: WindowNote, beats: [Beat], from: Size) -> Note {
  length = beats[from..].find_where(beat => not beat.chord.has(window)) else (beats.size - from)
  cause = first_one_up(house, scene, window.floor)
  story = "{house.residents[cause].name} lights the window on floor {window.floor}"
  Note {
    voice: :window,
    from,
    until: from + length,
    floor: window.floor,
    pitch: window.pitch,
    cause,
    story,
  }
}

fn first_one_up(house: House, scene: Scene, floor: Floor) -> Size {
  for who, resident in house.residents {
    if resident.home == floor and scene.places[who] == :home { return who }
  }

  panic("a window sounds only while somebody is up")
}

fn passing_story(house: House, ring: Ring) -> Text {
  "{house.residents[ring.caller].name}’s call takes car {ring.car + 1} past {floor_phrase(ring.floor)}"
}

fn stop_story(house: House, before: Scene, scene: Scene, ring: Ring) -> Text {
  resident = house.residents[ring.caller]
  (name, car) = (resident.name, "car {ring.car + 1}")
  if before.places[ring.caller] is :waiting(_) {
    preposition = if ring.floor == lobby { "in" } else { "on" }
    "{name} catches {car} {preposition} {floor_phrase(ring.floor)}"
  } else if ring.floor == resident.home {
    "{name} rides {car} home to floor {ring.floor}"
  } else if is_lit(house, scene, ring.floor) {
    "{name} rides {car} to visit floor {ring.floor}"
  } else {
    "{name} rides {car} to floor {ring.floor}, and finds it dark"
  }
}

pub data Stay { from: Int, until: Int }

// The stretches in which a resident keeps their window's note sounding.
pub fn stays_at_home(scenes: [Scene], who: Size) -> List<Stay> {
  var stays = List<Stay>()
  for minute, scene in scenes {
    if scene.places[who] != :home { continue }
    if stays.last()?.until == minute {
      stays[stays.size - 1].until += 1
    } else {
      stays.push(Stay { from: minute, until: minute + 1 })
    }
  }

  stays
}
