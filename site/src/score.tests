import ./clock { clock_time }
import ./evening { play_out }
import ./house { Capacity }
import ./movement { CarCount }
import ./pitch { pitch_name }
import ./resident { Resident }
import ./samples { change_of_key, from_minute, two_neighbors, unruly_house, with_cars }
import ./schedule { Schedule }
import ./surprise { surprise_house }

fn notes_of(house: House, voice: Voice) -> List<Note> {
  write_score(house, play_out(house)).filter(note => note.voice == voice)
}

test "each chime has its floor's pitch, and names who called" {
  chimes = notes_of(two_neighbors(), :chime)
  expect chimes.map(note => note.cause) == [0, 0, 1, 1, 0, 0, 0, 0]
  expect chimes.map(note => "{note.from} {note.pitch} {note.story}") == [
    "11 55 Ada catches car 1 in the lobby",
    "15 64 Ada rides car 1 home to floor 3",
    "24 55 Bruno catches car 1 in the lobby",
    "30 67 Bruno rides car 1 home to floor 5",
    "63 64 Ada catches car 1 on floor 3",
    "66 67 Ada rides car 1 to visit floor 5",
    "101 67 Ada catches car 1 on floor 5",
    "104 64 Ada rides car 1 home to floor 3",
  ]
}

test "a window stops when its resident goes out or to bed, even if a guest stays on" {
  windows =
    notes_of(two_neighbors(), :window).map(note => (note.floor, note.from, note.until, note.cause))
  expect windows == [(3, 15, 60, 0), (5, 30, 90, 1), (3, 104, 300, 0)]
}

test "a housemate who stays up holds the note" {
  var house = two_neighbors()
  house.residents.push(Resident(2, 3, Schedule { times: [40, 320] }))
  third_floor = notes_of(house, :window).filter(note => note.floor == 3)
  expect third_floor.map(note => (note.from, note.until)) == [(15, 320)]
}

test "a visit to someone who's asleep lights nothing" {
  var house = two_neighbors()
  house.residents[1].schedule.move_time(1, 50)
  expect notes_of(house, :chime)[5].story == "Ada rides car 1 to floor 5, and finds it dark"
  expect notes_of(house, :window).count(note => note.floor == 5) == 1
}

test "passing floors ring only if the house asks for that" {
  expect notes_of(two_neighbors(), :passing).is_empty()
  passes = notes_of(from_minute(two_neighbors(), 0, it => it.rings_in_passing = true), :passing)
  expect passes.map(note => note.floor) == [1, 2, 2, 1, 1, 2, 3, 4, 4, 4, 4]
  expect passes[2].from == 22 and passes[2].story == "Bruno’s call takes car 1 past floor 2"
}

test "a stop that's shared names the others too" {
  var house = two_neighbors()
  house.residents[1].schedule.move_time(0, 10)
  chimes = notes_of(house, :chime)
  expect chimes[0].cause == 0 and chimes[0].company == [1]
  expect chimes[1].cause == 0 and chimes[1].company.is_empty()
}

test "a resident's times at home end when they call a car or go to bed" {
  spans = spans_at_home(play_out(two_neighbors()), 0)
  expect spans == [Span { from: 15, until: 60 }, Span { from: 104, until: 300 }]
}

test "a held note names whoever lit it, and not a housemate who's out or asleep" {
  var house = two_neighbors()
  house.residents.push(Resident(2, 3, Schedule { times: [0, 8] }))
  house.residents.push(Resident(3, 3, Schedule { times: [320, 340] }))
  expect notes_of(house, :window).filter(note => note.floor == 3).map(note => note.story)
    == ["Cleo", "Ada", "Ada", "Dev"].map(name => "{name} lights the window on floor 3")
}

test "someone who gets home at their bedtime lights the window for a minute, even the last" {
  notes = notes_of(House([Resident(0, 3, Schedule { times: [354, 359] })]), :window)
  expect notes.map(note => (note.from, note.until)) == [(359, 360)]
}

test "each note's story is what its cause really did" (seed: Int) {
  house = unruly_house(seed)
  scenes = play_out(house)
  for note in write_score(house, scenes) {
    (name, floor) = (house.residents[note.cause].name, note.floor)
    before = scenes[note.from - 1].places[note.cause]
    after = scenes[note.from].places[note.cause]
    car = note.car else {
      expect note.story
        == if is_lit(house, scenes[note.from - 1], floor) {
          "{name} keeps floor {floor} lit as its pitch changes"
        } else {
          "{name} lights the window on floor {floor}"
        }

      continue
    }

    if note.voice == :passing {
      expect after == before and before.trip()?.car == car
      expect note.story == "{name}’s call takes car {car + 1} past floor {floor}"
    } else if after.is_in_car(car) {
      expect before is :waiting(trip) and trip.from == floor
      spot = if floor == 0 { "in the lobby" } else { "on floor {floor}" }
      expect note.story == "{name} catches car {car + 1} {spot}"
    } else {
      expect before.is_in_car(car) and (after == :home or after == :visiting(floor))
      ending = if after == :home {
        "home to floor {floor}"
      } else if is_lit(house, scenes[note.from], floor) {
        "to visit floor {floor}"
      } else {
        "to floor {floor}, and finds it dark"
      }

      expect note.story == "{name} rides car {car + 1} {ending}"
    }
  }
}

test "whoever the score blames for a chime gets on or off there" (
  seed: Int,
  cars: CarCount,
  capacity: Capacity,
) {
  house = House { ..with_cars(cars, surprise_house(seed)), capacity }
  scenes = play_out(house)
  for note in write_score(house, scenes).filter(it => it.voice == :chime) {
    (before, after) =
      (scenes[note.from - 1].places[note.cause], scenes[note.from].places[note.cause])
    expect (before is :riding(_)) != (after is :riding(_))
    expect after.floor(house.residents[note.cause].home) == note.floor
  }
}

fn held_notes(house: House) -> List<Text> {
  notes_of(house, :window)
    .map(it => "{pitch_name(it.pitch)} {clock_time(it.from)} {clock_time(it.until)} {it.story}")
}

test "a lit window begins a new note only if its pitch changes" {
  var house = change_of_key()
  expect held_notes(house) == [
    "E4 6:05 8:00 Ada lights the window on floor 3",
    "G4 6:50 11:00 Cleo lights the window on floor 5",
    "C4 7:08 8:00 Dev lights the window on floor 1",
    "E♭4 8:00 11:00 Bruno keeps floor 3 lit as its pitch changes",
  ]

  house.movements.join(1)
  expect held_notes(house).size == 3
  expect held_notes(house)[0] == "E4 6:05 11:00 Ada lights the window on floor 3"
}

test "a new pitch is caused by whoever is highest in the timetable, though they came home later" {
  var house = change_of_key()
  house.residents[0].schedule = Schedule { times: [90, 300] }
  expect held_notes(house).last() == "E♭4 8:00 11:00 Ada keeps floor 3 lit as its pitch changes"
}

test "a window that lights up as its pitch changes has the usual story" {
  house = from_minute(two_neighbors(), 15, it => it.pitches[3] = 63)
  expect held_notes(house)[0] == "E♭4 6:15 7:00 Ada lights the window on floor 3"
}

test "chimes and passing notes take the settings of the minute in which they sound" {
  alone = House([Resident(0, 8, Schedule { times: [60, 300] })], tuning: :major, cars: 1)
  house = from_minute(alone, 65, it => {
    it.rings_in_passing = true
    it.pitches[3] = 63
    it.pitches[8] = 74
  })

  expect notes_of(house, :chime).map(it => "{clock_time(it.from)} {pitch_name(it.pitch)}")
    == ["7:01 G3", "7:10 D5"]
  expect notes_of(house, :passing).map(it => "{clock_time(it.from)} {pitch_name(it.pitch)}")
    == ["7:05 E♭4", "7:06 F4", "7:07 G4", "7:08 A4", "7:09 B4"]
}

test "someone who steps out still counts as a rider only for callers above them" {
  ada = Resident(0, 2, Schedule { times: [10, 300] })
  bruno = Resident(1, 8, Schedule { times: [0, 300] })
  above = notes_of(House([ada, bruno]), :chime).filter(note => note.cause == 0)
  below = notes_of(House([bruno, ada]), :chime).filter(note => note.cause == 1)
  expect above.map(note => note.from) == [11, 14] and above.all(note => note.car == 1)
  expect below.map(note => note.from) == [19, 22] and below.all(note => note.car == 0)
}
