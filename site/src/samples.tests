// Houses for tests to use.
import random
import ./clock { Minute }
import ./dispatch { Policy }
import ./floors { Apartment }
import ./house { House }
import ./movement { CarCount, Movements, Settings }
import ./pitch { Tuning }
import ./resident { Resident }
import ./schedule { Schedule }

// The house, with a movement that starts at this minute.
pub fn with_split(start: Minute, take house: House) -> House {
  expect house.movements.split(start) is none | some(:starts_here)
  house
}

// Changes the movement that starts at this minute, and first makes one if there's none.
pub fn from_minute(original: House, start: Minute, change: fn(edit Settings)) -> House {
  var house = with_split(start, original)
  var settings = copy house.settings_at(start)
  change(edit settings)
  house.movements.set(start, settings)
  house
}

pub fn under(policy: Policy, house: House, from: Minute = 0) -> House {
  from_minute(house, from, it => it.policy = policy)
}

// Gives every movement this number of cars.
pub fn with_cars(cars: CarCount, take house: House) -> House {
  for start in house.movements.all.map(it => it.start) {
    house.movements.set(start, Settings { ..house.settings_at(start), cars })
  }

  house
}

pub fn cars_of(house: House) -> List<Int> { house.movements.all.map(it => Int(it.settings.cars)) }

pub fn names_in(house: House) -> List<Text> { house.residents.map(it => copy it.name) }

// She lives on floor 3, arrives at 7:00 and goes to bed at 11:00.
pub fn ada_alone() -> House { House([Resident(0, 3, Schedule { times: [60, 300] })]) }

// Ada lives on floor 3, which is E4. She visits Bruno on floor 5, which is G4, and is still there
// when he goes to bed. The one car stops at these minutes:
//
//     minute   11   15   24   30   63   66  101  104
//     floor     0    3    0    5    3    5    5    3
//     for       A    A    B    B    A    A    A    A
pub fn two_neighbors() -> House {
  ada = Resident(0, 3, Schedule { times: [10, 60, 100, 300], hosts: [5] })
  bruno = Resident(1, 5, Schedule { times: [20, 90] })
  House([ada, bruno], tuning: :major, cars: 1)
}

// Nobody's id is their position. Cleo and Dev fill car 1 at minute 1, so Ada takes car 2. She
// lights floor 4 at minute 6, a minute before her housemate Cleo, whose car has stopped for Dev on
// floor 2.
pub fn two_cars() -> House {
  cleo = Resident(2, 4, Schedule { times: [0, 50] })
  dev = Resident(3, 2, Schedule { times: [0, 20] })
  ada = Resident(0, 4, Schedule { times: [0, 30] })
  House { ..House([cleo, dev, ada], tuning: :major, rings_in_passing: true), capacity: 2 }
}

// From 8:00, floor 3 is E♭4 and floor 1 is D4. By then Ada is in bed, so her housemate Bruno holds
// the note on floor 3, and Dev is just going to bed on floor 1.
pub fn change_of_key() -> House {
  residents = [
    Resident(0, 3, Schedule { times: [0, 100] }),
    Resident(1, 3, Schedule { times: [20, 300] }),
    Resident(2, 5, Schedule { times: [40, 300] }),
    Resident(3, 1, Schedule { times: [60, 120] }),
  ]

  from_minute(House(residents, tuning: :major, cars: 1), 120, it => {
    it.pitches[3] = 63
    it.pitches[1] = 62
  })
}

// Each resident is a floor and an arrival, and goes to bed at 11:00. A car holds one.
pub fn one_at_a_time(arrivals: [(Apartment, Minute)], cars: CarCount) -> House {
  residents = List.filled_by(arrivals.size, id => {
    (home, arrival) = arrivals[id]
    Resident(id, home, Schedule { times: [arrival, 300] })
  })

  House { ..House(residents, tuning: :major, cars: cars), capacity: 1 }
}

// There's one car, and three from 7:00, when Ada, Bruno and Cleo all arrive.
pub fn solo_then_trio() -> House {
  from_minute(one_at_a_time([(8, 60), (2, 60), (5, 60)], 1), 60, it => it.cars = 3)
}

// There are two cars, one from 7:00, and two from 8:00. A pair arrives as each movement begins.
pub fn duet_solo_duet() -> House {
  house = one_at_a_time([(3, 0), (6, 0), (2, 60), (4, 60), (1, 120), (5, 120)], 2)
  from_minute(from_minute(house, 60, it => it.cars = 1), 120, it => it.cars = 2)
}

// There are two cars, and one from 7:00. By then Bruno is riding car 2, and Dev is waiting for it.
// Esme calls in that minute.
pub fn busy_duet_then_solo() -> House {
  duet = one_at_a_time([(3, 55), (6, 55), (2, 55), (4, 55), (1, 60)], 2)
  from_minute(duet, 60, it => it.cars = 1)
}

// As many residents and cars as a house can have, all of them busy.
pub fn full_house() -> House {
  var house = House([], rings_in_passing: true, cars: 3)
  for id in 0..24 {
    house.move_in()
    for _ in 0..4 { house.change_resident(id, it => it.visit_a_neighbor()) }
  }

  house
}

// A full house with as many movements as it can have, all but the last as short as can be.
pub fn eight_movements() -> House {
  var house = full_house()
  for at in 0..8 {
    settings =
      Settings(Tuning.all[at % 7], policy: Policy.all[at % 3], rings_in_passing: true, cars: 3)
    house = from_minute(house, 15 * at, it => it = copy settings)
  }

  house
}

// Unlike a surprise, this may be overloaded, have floors that share a pitch, and have plans that
// end before they can begin. Times often tie, and an id is seldom its resident's position.
pub fn unruly_house(seed: Int) -> House {
  var rng = random.new(seed)
  var house = House { ..House([]), capacity: 1 + rng.below(6) }
  for _ in 0..[0, 3, 30][rng.below(3)] { _ = house.movements.split(rng.below(360)) }
  for start in house.movements.all.map(it => it.start) {
    house.movements.set(start, Settings {
      pitches: List.filled_by(9, _ => 60 + rng.below(5)),
      policy: Policy.all[rng.below(3)],
      rings_in_passing: rng.chance(0.5),
      cars: 1 + rng.below(3),
    })
  }

  for id in reverse 0..=rng.below(24) {
    home = 1 + rng.below(8)
    var schedule = Schedule { times: [[0, 0, 5, 280, 320][rng.below(5)], 359] }
    schedule.move_time(1, schedule.arrival() + 5 * rng.below(30))
    for _ in 0..rng.below(4) { schedule.add_visit(1 + (home + rng.below(7)) % 8) }
    house.residents.push(Resident(id, home, schedule))
  }

  house
}
