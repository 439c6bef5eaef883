// Every note of an evening, with who caused it and why. It's read off the beats that are played.
import ./clock { Minute, Span, evening_minutes, spans_where }
import ./floors { Floor, floor_phrase, lobby, on_floor }
import ./house { House }
import ./music { Beat, Ring, WindowNote, beat_at, beats_of, is_lit }
import ./pitch { Pitch }
import ./scene { Scene }

pub type Voice = chime | passing | window

// `until` is the first minute after the note. `cause` is a position among the house's residents,
// and `company` has those of the others who got on or off at the same stop.
pub data Note {
  voice: Voice,
  from: Int,
  until: Int,
  floor: Floor,
  pitch: Pitch,
  cause: Size,
  company: List<Size> = [],
  car: Size? = none,
  story: Text,
}

pub fn Note.span(self) -> Span { Span { from: @from, until: @until } }

pub fn write_score(house: House, scenes: [Scene]) -> List<Note> {
  require scenes.size <= evening_minutes

  // The score has every note that's played and no other, with the right cause for each. That
  // takes an evening whose first minute is still, as `play_out` claims of them all.
  claim every note in result { is_played(note, beats_of(house, scenes)) }
  claim if scenes.first() is some(first) and first.is_still() {
    every minute, beat in beats_of(house, scenes) { is_written(beat, minute, result) }
  }

  claim every note in result {
    if note.voice == :window { is_lit_by_its_cause(note, house, scenes) }
  }

  // The notes are in the order in which they begin, and none is there twice.
  claim is_in_order(result)

  beats = beats_of(house, scenes)
  var notes = List<Note>()

  // Nothing sounds in the first minute, since nobody has sent for a car before it.
  for minute in 1..beats.size {
    invariant every note in notes { note.from < minute }
    invariant every note in notes { is_played(note, beats) }

    // A window that stays lit at one pitch is covered by a note that has been written already.
    invariant if scenes.first() is some(first) and first.is_still() {
      every earlier in 0..minute { is_written(beats[earlier], earlier, notes) }
    }

    notes.append(notes_from(minute, house, scenes, beats))
  }

  notes
}

// The notes that begin in this minute.
fn notes_from(minute: Minute, house: House, scenes: [Scene], beats: [Beat]) -> List<Note> {
  proved require 0 < minute < beats.size and beats.size == scenes.size
  proved require beats[minute].has_chord_of(house, scenes[minute], minute)
    and beats[minute].has_no_repeats()
  proved require beats[minute - 1].has_chord_of(house, scenes[minute - 1], minute - 1)
  claim every note in result { note.from == minute and is_played(note, beats) }
  claim every note in result {
    if note.voice == :window { is_lit_by_its_cause(note, house, scenes) }
  }

  claim are_written(beats[minute].passes, :passing, minute, result)
  claim are_written(beats[minute].chimes, :chime, minute, result)
  claim every window in beats[minute].chord {
    beats[minute - 1].chord.has(window) or any note in result { note.covers(window, minute) }
  }

  claim is_in_order(result)

  (before, scene, beat) = (scenes[minute - 1], scenes[minute], beats[minute])
  var notes = List<Note>()
  for at, ring in beat.passes {
    invariant every note in notes { note.from == minute and note.voice == :passing }
    invariant every note in notes {
      every next in beat.passes[at..] { note.car != next.car }
    }

    notes.push(struck(:passing, ring, minute, passing_story(house, ring)))
  }

  for ring in beat.chimes {
    invariant is_in_order(notes)

    chime = struck(:chime, ring, minute, stop_story(house, before, scene, ring))
    notes.push(Note { ..chime, company: company(before, scene, ring) })
  }

  for at, window in beat.chord {
    invariant every note in notes {
      every next in beat.chord[at..] { note.voice != :window or note.floor != next.floor }
    }

    if not beats[minute - 1].chord.has(window) {
      notes.push(held(house, scene, window, beats, minute))
    }
  }

  notes
}

fn struck(voice: Voice, ring: Ring, minute: Int, take story: Text) -> Note {
  Note {
    voice,
    from: minute,
    until: minute + 1,
    floor: ring.floor,
    pitch: ring.pitch,
    cause: ring.caller,
    car: ring.car,
    story,
  }
}

fn company(before: Scene, scene: Scene, ring: Ring) -> List<Size> {
  claim every who in result { who < scene.places.size }
  claim every who, place in scene.places {
    was_inside = before.places.get(who) is some(:riding(trip)) and trip.car == ring.car
    is_inside = place is :riding(trip) and trip.car == ring.car
    result.has(who) == (who != ring.caller and was_inside != is_inside)
  }

  var others = List<Size>()
  for who, place in scene.places {
    used_the_door = place.is_in_car(ring.car) != before.places[who].is_in_car(ring.car)
    if used_the_door and who != ring.caller { others.push(who) }
  }

  others
}

fn held(house: House, scene: Scene, window: WindowNote, beats: [Beat], from: Size) -> Note {
  length = beats[from..].find_where(beat => not beat.chord.has(window)) else (beats.size - from)
  cause = first_one_up(house, scene, window.floor)
  name = house.residents[cause].name
  story = if beats[from - 1].chord.any(it => it.floor == window.floor) {
    "{name} keeps floor {window.floor} lit as its pitch changes"
  } else {
    "{name} lights the window on floor {window.floor}"
  }

  Note {
    voice: :window,
    from,
    until: from + length,
    floor: window.floor,
    pitch: window.pitch,
    cause,
    story,
  }
}

fn first_one_up(house: House, scene: Scene, floor: Floor) -> Size {
  claim house.residents.get(result)?.home == floor and scene.places.get(result) == :home
  claim every who in 0..result {
    house.residents.get(who)?.home != floor or scene.places.get(who) != :home
  }

  for who, resident in house.residents {
    if resident.home == floor and scene.places[who] == :home { return who }
  }

  panic("a window sounds only while somebody is up")
}

fn passing_story(house: House, ring: Ring) -> Text {
  "{house.residents[ring.caller].name}’s call takes car {ring.car + 1} past {floor_phrase(ring.floor)}"
}

fn stop_story(house: House, before: Scene, scene: Scene, ring: Ring) -> Text {
  resident = house.residents[ring.caller]
  (name, car) = (resident.name, "car {ring.car + 1}")
  if before.places[ring.caller] is :waiting(_) {
    "{name} catches {car} {on_floor(ring.floor)}"
  } else if ring.floor == resident.home {
    "{name} rides {car} home to floor {ring.floor}"
  } else if is_lit(house, scene, ring.floor) {
    "{name} rides {car} to visit floor {ring.floor}"
  } else {
    "{name} rides {car} to floor {ring.floor}, and finds it dark"
  }
}

// The stretches in which a resident keeps their window's note sounding.
pub fn spans_at_home(scenes: [Scene], who: Size) -> List<Span> {
  require scenes.size <= evening_minutes
  claim every span in result {
    0 <= span.from < span.until <= scenes.size
      and every minute in span.from..span.until { scenes[minute].places.get(who) == :home }
  }

  claim every minute, scene in scenes {
    if scene.places.get(who) == :home {
      any span in result { span.from <= minute < span.until }
    }
  }

  claim every i in 1..result.size { result[i - 1].until < result[i].from }

  spans_where(0, scenes.size, minute => scenes[minute].places[who] == :home)
}

// The rest of this file says what the claims about the score mean.

// A struck note is one of its minute's rings, whose caller is its cause. A held note begins when
// its window is lit or takes a new pitch, and lasts until that goes dark or takes another, or until
// midnight.
spec fn is_played(note: Note, beats: [Beat]) -> Bool {
  if not (0 < note.from < note.until <= beats.size) { return false }
  match note.voice {
    :chime => any ring in beats[note.from].chimes { note.is_for(ring, note.from) }
    :passing => any ring in beats[note.from].passes { note.is_for(ring, note.from) }
    :window => note.car is none
      and not holds(beats[note.from - 1], note)
      and (note.until == beats.size or not holds(beats[note.until], note))
      and every minute in note.from..note.until { holds(beats[minute], note) }
  }
}

spec fn holds(beat: Beat, note: Note) -> Bool {
  note.floor != lobby and beat.chord.has(WindowNote { floor: note.floor, pitch: note.pitch })
}

spec fn is_written(beat: Beat, minute: Int, notes: [Note]) -> Bool {
  are_written(beat.chimes, :chime, minute, notes)
    and are_written(beat.passes, :passing, minute, notes)
    and every window in beat.chord {
      any note in notes { note.covers(window, minute) }
    }
}

spec fn are_written(rings: [Ring], voice: Voice, minute: Int, notes: [Note]) -> Bool {
  every ring in rings {
    any note in notes { note.voice == voice and note.is_for(ring, minute) }
  }
}

spec fn Note.is_for(self, ring: Ring, minute: Int) -> Bool {
  @from == minute
    and @until == minute + 1
    and @car == ring.car
    and @floor == ring.floor
    and @pitch == ring.pitch
    and @cause == ring.caller
}

spec fn Note.covers(self, window: WindowNote, minute: Int) -> Bool {
  @voice == :window
    and @floor == window.floor
    and @pitch == window.pitch
    and @from <= minute < @until
}

// A held note's cause is the highest in the timetable of those who are home and awake on its floor
// when it begins. They have come home in that minute, unless the floor's pitch has just changed.
spec fn is_lit_by_its_cause(note: Note, house: House, scenes: [Scene]) -> Bool {
  0 < note.from < min(scenes.size, evening_minutes)
    and house.residents.get(note.cause)?.home == note.floor
    and scenes[note.from].places.get(note.cause) == :home
    and (scenes[note.from - 1].places.get(note.cause) != :home
      or house.settings_at(note.from - 1).pitches[note.floor] != note.pitch)
    and every who in 0..note.cause {
      house.residents.get(who)?.home != note.floor or scenes[note.from].places.get(who) != :home
    }
}

spec fn is_in_order(notes: [Note]) -> Bool {
  every later in 0..notes.size {
    every earlier in 0..later {
      (a, b) = (notes[earlier], notes[later])
      a.from < b.from
        or (a.from == b.from and (a.voice != b.voice or a.car != b.car or a.floor != b.floor))
    }
  }
}
