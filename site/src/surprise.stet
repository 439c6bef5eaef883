// Makes up an evening. People arrive and leave in groups, since a policy can only be heard when a
// car has several calls to choose from.
import random { Rng }
import ./clock { Minute }
import ./dispatch { Policy }
import ./floors { Apartment, top_floor }
import ./house { House }
import ./pitch { Tuning }
import ./resident { Resident }
import ./schedule { Schedule, Visit }

const trains: List<Minute> = [0, 22, 44]
const party_times: List<Minute> = [75, 135, 195, 255]

pub fn surprise_house(seed: Int) -> House {
  var rng = random.new(seed)
  var parties = List<Visit>()
  for from in party_times {
    parties.push(Visit { host: 1 + rng.below(top_floor), from, until: from + 42 })
  }

  var homes: List<Apartment> = List.filled_by(10 + rng.below(6), i => 1 + i % top_floor)
  rng.shuffle(edit homes)
  var residents = List<Resident>()
  for id, home in homes {
    residents.push(
      Resident(id, home, make_plans(edit rng, home, trains[id % trains.size], parties))
    )
  }

  tuning = Tuning.all[rng.below(Tuning.all.size)]
  policy = Policy.all[rng.below(Policy.all.size)]
  cars = 2 + rng.below(2)
  House(residents, tuning: tuning, policy: policy, rings_in_passing: rng.chance(0.3), cars: cars)
}

// A party's hosts stay at home for it, and about half of their neighbors come.
fn make_plans(edit rng: Rng, home: Apartment, arrival: Minute, parties: [Visit]) -> Schedule {
  var times: List<Minute> = [arrival], hosts = List<Apartment>()
  for party in parties {
    if party.host == home or rng.chance(0.45) { continue }
    times.extend([party.from + 6 * rng.below(4), party.until])
    hosts.push(party.host)
  }

  times.push(320 + rng.below(36))
  Schedule { times, hosts }
}
