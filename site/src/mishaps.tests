import ./evening { play_out }
import ./resident { Resident }
import ./samples { unruly_house }
import ./schedule { Schedule }

fn mishaps_of(home: Int, take schedule: Schedule) -> List<Text> {
  house = House([Resident(0, home, schedule)])
  mishaps(house, play_out(house), 0).map(it => it.warning)
}

test "a visit that's over before its guest gets there is mentioned" {
  expect mishaps_of(8, Schedule { times: [0, 5, 10, 300], hosts: [2] })
    == ["The elevators are too slow for Ada’s visit at 6:05."]
}

test "someone gets to each visit and then home, or else the timetable says so" (seed: Int) {
  house = unruly_house(seed)
  scenes = play_out(house)
  for who, resident in house.residents {
    warnings = mishaps(house, scenes, who).map(it => it.warning)
    for visit in resident.schedule.visits() {
      gets_there = scenes[visit.from..visit.until].any(scene => {
        place = scene.places[who]
        place.trip() is none and place.floor(resident.home) == visit.host
      })

      is_mentioned =
        warnings.any(it => it.contains("too slow") and it.contains(" {clock_time(visit.from)}"))
      expect gets_there != is_mentioned
    }

    gets_home = scenes[359].places[who] is :home | :asleep
    expect gets_home != warnings.any(it => it.contains("midnight"))
  }
}

test "someone who steps out at a neighbor's in the last minute hasn't got home" {
  expect mishaps_of(6, Schedule { times: [344, 349, 354, 359], hosts: [2] }) == [
    "The elevators are too slow for Ada’s visit at 11:49.",
    "Ada is still on the way at midnight.",
  ]
}

// From floor 1, it takes nine minutes to reach floor 8.
test "missed visits share a sentence, and one that's made in its last minute isn't among them" {
  expect mishaps_of(1, Schedule { times: [0, 60, 69, 120, 130, 180, 185, 300], hosts: [8, 8, 8] })
    == ["The elevators are too slow for Ada’s visits at 7:00, 9:00."]
}

test "a warning points to just the visits that it tells of" (seed: Int) {
  house = unruly_house(seed)
  scenes = play_out(house)
  for who in 0..house.residents.size {
    for Mishap { warning, visits } in mishaps(house, scenes, who) {
      if warning.contains("too slow") {
        expect warning.ends_with(" at {visits.map(it => clock_time(it.from)).join(", ")}.")
      } else if warning.contains("nobody") {
        expect visits is [visit] and warning.contains("floor {visit.host}")
      } else {
        expect visits.is_empty()
      }
    }
  }
}
