// What can be heard in each minute of an evening.
import ./clock { Minute, evening_minutes }
import ./floors { Apartment, Floor, top_floor }
import ./house { House }
import ./movement { Settings }
import ./pitch { Pitch }
import ./scene { Scene }

// A car sounds a floor's pitch, while it's answering the call of the resident `caller`.
pub data Ring { car: Size, floor: Floor, pitch: Pitch, caller: Size }

pub data WindowNote { floor: Apartment, pitch: Pitch }

// `chimes` are the stops, and `passes` are the floors that cars go by.
pub data Beat { chimes: List<Ring> = [], passes: List<Ring> = [], chord: List<WindowNote> = [] }

pub fn beats_of(house: House, scenes: [Scene]) -> List<Beat> {
  require scenes.size <= evening_minutes
  claim result.size == scenes.size
  claim every minute, beat in result { beat == beat_at(house, scenes, minute) }
  claim every minute, beat in result {
    beat.has_chord_of(house, scenes[minute], minute) and beat.has_no_repeats()
  }

  claim every minute, beat in result {
    if scenes[minute].is_still() { beat == Beat {} }
  }

  List.filled_by(scenes.size, minute => beat_at(house, scenes, minute))
}

pub fn beat_at(house: House, scenes: [Scene], minute: Minute) -> Beat {
  require minute < scenes.size
  spec ruling = house.settings_at(minute)

  // A window's note sounds when somebody is home and awake there, and at no other time.
  claim result.has_chord_of(house, scenes[minute], minute)

  // Cars chime wherever they stop, and nowhere else.
  claim every chime in result.chimes { is_a_stop(ruling, scenes[minute], chime) }
  claim every at, car in scenes[minute].cars {
    if car.activity is :stopped(_) {
      any chime in result.chimes { chime.car == at }
    }
  }

  // If the movement asks for it, cars ring the floors that they go by, and no others.
  claim every pass in result.passes {
    ruling.rings_in_passing
      and minute > 0
      and is_a_pass(ruling, scenes[minute - 1], scenes[minute], pass)
  }

  claim every at, car in scenes[minute].cars {
    if ruling.rings_in_passing
        and minute > 0
        and car.activity is :moving(_)
        and scenes[minute - 1].cars.get(at)?.activity is some(:moving(_)) {
      any pass in result.passes { pass.car == at }
    }
  }

  // A parked car is silent.
  claim every chime in result.chimes { not scenes[minute].is_parked(house, minute, chime.car) }
  claim every pass in result.passes { not scenes[minute].is_parked(house, minute, pass.car) }

  // Nothing sounds twice, and a still house makes no sound at all.
  claim result.has_no_repeats()
  claim if scenes[minute].is_still() { result == Beat {} }

  (scene, settings) = (scenes[minute], house.settings_at(minute))
  var beat = Beat { chimes: chimes(settings, scene), chord: chord(house, settings, scene) }
  if settings.rings_in_passing and minute > 0 {
    beat.passes = passes(settings, scenes[minute - 1], scene)
  }

  beat
}

pub spec fn Beat.has_chord_of(self, house: House, scene: Scene, minute: Minute) -> Bool {
  settings = house.settings_at(minute)
  has_only_lit_windows = every note in @chord {
    is_anyone_up(house, scene, note.floor) and note.pitch == settings.pitches[note.floor]
  }

  has_only_lit_windows and every floor in 1..=top_floor {
    if is_anyone_up(house, scene, floor) {
      @chord.has(WindowNote { floor, pitch: settings.pitches[floor] })
    }
  }
}

pub spec fn Beat.has_no_repeats(self) -> Bool {
  is_in_order_of_car(@chimes) and is_in_order_of_car(@passes) and every later in 0..@chord.size {
    every earlier in 0..later { @chord[earlier].floor < @chord[later].floor }
  }
}

spec fn is_in_order_of_car(rings: [Ring]) -> Bool {
  every later in 0..rings.size {
    every earlier in 0..later { rings[earlier].car < rings[later].car }
  }
}

spec fn is_anyone_up(house: House, scene: Scene, floor: Int) -> Bool {
  any who, resident in house.residents { resident.home == floor and scene.places.get(who) == :home }
}

spec fn is_a_stop(settings: Settings, scene: Scene, chime: Ring) -> Bool {
  car = scene.cars.get(chime.car) else return false
  car.activity is :stopped(call)
    and chime.caller == call.caller
    and chime.floor == car.floor
    and chime.pitch == settings.pitches[car.floor]
}

spec fn is_a_pass(settings: Settings, before: Scene, scene: Scene, pass: Ring) -> Bool {
  arriving = before.cars.get(pass.car) else return false
  leaving = scene.cars.get(pass.car) else return false
  arriving.activity is :moving(_)
    and leaving.activity is :moving(call)
    and pass.caller == call.caller
    and pass.floor == arriving.floor
    and pass.pitch == settings.pitches[arriving.floor]
}

// A guest doesn't light a window, since they aren't at home.
pub fn is_lit(house: House, scene: Scene, floor: Apartment) -> Bool {
  claim result == is_anyone_up(house, scene, floor)

  for who, resident in house.residents {
    if resident.home == floor and scene.places.get(who) == :home { return true }
  }

  false
}

fn chord(house: House, settings: Settings, scene: Scene) -> List<WindowNote> {
  var notes = List<WindowNote>()
  for floor in 1..=top_floor {
    if is_lit(house, scene, floor) {
      notes.push(WindowNote { floor, pitch: settings.pitches[floor] })
    }
  }

  notes
}

fn chimes(settings: Settings, scene: Scene) -> List<Ring> {
  claim every chime in result { is_a_stop(settings, scene, chime) }
  claim is_in_order_of_car(result)
  claim every at, car in scene.cars {
    if car.activity is :stopped(_) {
      any chime in result { chime.car == at }
    }
  }

  var rings = List<Ring>()
  for at, car in scene.cars {
    if car.activity is :stopped(call) {
      rings.push(Ring {
        car: at,
        floor: car.floor,
        pitch: settings.pitches[car.floor],
        caller: call.caller,
      })
    }
  }

  rings
}

// A car passes a floor when it reaches it in one minute, and moves on in the next.
fn passes(settings: Settings, before: Scene, scene: Scene) -> List<Ring> {
  var rings = List<Ring>()
  for at, car in before.cars {
    if car.activity is :moving(_) and scene.cars[at].activity is :moving(call) {
      rings.push(Ring {
        car: at,
        floor: car.floor,
        pitch: settings.pitches[car.floor],
        caller: call.caller,
      })
    }
  }

  rings
}
