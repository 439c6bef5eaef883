// Evenings to start from.
import ./clock { Minute }
import ./floors { Apartment }
import ./house { House }
import ./movement { Movement, Movements, Settings }
import ./resident { Resident }
import ./schedule { Schedule }

pub table Example | label: Str {
  supper          | "Supper in C"
  rooftop         | "Rooftop party"
  owls            | "Night owls"
  suite           | "Suite in three keys"
  empty           | "Empty house"
}

pub fn Example.house(self) -> House {
  match self {
    :supper => House { ..House(supper_guests(), tuning: :major), capacity: 5 }
    :rooftop => House(partygoers(), tuning: :minor_pentatonic, policy: :oldest, cars: 3)
    :owls =>
      House(night_owls(), tuning: :hirajoshi, policy: :nearest, rings_in_passing: true, cars: 1)
    :suite => House { movements: suite_movements(), residents: suite_players(), capacity: 6 }
    :empty => House([])
  }
}

pub fn is_example(house: House) -> Bool { Example.all.any(example => example.house() == house) }

// A resident's floor, and then their schedule's times and hosts.
type Row = (Apartment, List<Minute>, List<Apartment>)

fn residents(rows: [Row]) -> List<Resident> {
  List.filled_by(rows.size, id => {
    (home, times, hosts) = rows[id]
    Resident(id, home, Schedule { times, hosts })
  })
}

// The visits empty just the right apartments for the windows to play C, F, D minor, G, A minor and
// C.
fn supper_guests() -> List<Resident> {
  residents([
    (8, [0, 122, 158, 176, 226, 340], [2, 7]),
    (1, [0, 126, 162, 182, 226, 355], [6, 7]),
    (5, [0, 66, 168, 236, 284, 345], [6, 3]),
    (3, [0, 70, 164, 184, 226, 350], [6, 5]),
    (6, [22, 172, 222, 304], [2]),
    (2, [22, 72, 116, 232, 284, 298], [6, 8]),
    (3, [22, 76, 164, 194, 222, 335], [4, 7]),
    (1, [22, 50, 96, 130, 160, 186, 222, 310, 330, 352], [8, 4, 5, 5]),
    (5, [44, 80, 164, 240, 284, 330], [4, 8]),
    (8, [44, 92, 108, 134, 160, 190, 226, 312, 326, 342], [4, 4, 7, 3]),
    (4, [68, 178, 226, 238, 284, 296], [7, 8]),
    (7, [160, 242, 284, 294], [1]),
  ])
}

fn partygoers() -> List<Resident> {
  residents([
    (8, [0, 268, 310, 350], [2]),
    (2, [0, 90, 200, 355], [8]),
    (6, [0, 40, 72, 104, 200, 250, 310, 336], [2, 8, 2]),
    (3, [0, 110, 200, 232, 280, 320], [8, 6]),
    (7, [18, 56, 84, 126, 216, 256, 310, 340], [3, 8, 2]),
    (1, [18, 96, 160, 190, 216, 300], [8, 8]),
    (5, [18, 136, 216, 290], [8]),
    (4, [18, 60, 84, 118, 176, 262, 310, 344], [1, 8, 2]),
    (1, [46, 146, 236, 284], [8]),
    (7, [46, 86, 176, 276, 322, 346], [8, 2]),
    (3, [46, 100, 160, 184, 236, 306], [8, 8]),
    (5, [70, 112, 236, 286, 322, 348], [8, 2]),
    (4, [140, 166, 200, 296], [8]),
    (6, [140, 170, 216, 330], [8]),
  ])
}

fn night_owls() -> List<Resident> {
  residents([
    (3, [0, 70, 120, 230, 280, 350], [6, 8]),
    (6, [22, 150, 200, 300, 326, 344], [1, 3]),
    (1, [46, 90, 120, 246, 280, 355], [6, 8]),
    (8, [100, 164, 210, 320], [1]),
    (4, [130, 180, 200, 260, 290, 310], [3, 8]),
  ])
}

// Scales in C, leaps in D minor, and small steps in A minor.
fn suite_movements() -> Movements {
  Movements.from_list([
    Movement { start: 0, settings: Settings(:major, cars: 1) },
    Movement { start: 120, settings: Settings(:minor_pentatonic, policy: :oldest, cars: 1) },
    Movement {
      start: 240,
      settings: Settings(:hirajoshi, policy: :nearest, rings_in_passing: true, cars: 1),
    },
  ]) else panic("these keep to the limits")
}

// Each movement has a party, to and from which a crowd sets off together.
fn suite_players() -> List<Resident> {
  residents([
    (8, [0, 58, 96, 122, 186, 252, 300, 350], [1, 4, 5]),
    (1, [0, 122, 186, 250, 300, 355], [4, 5]),
    (7, [24, 58, 96, 122, 186, 252, 300, 330], [1, 4, 5]),
    (2, [0, 58, 96, 122, 186, 250, 300, 338], [1, 4, 5]),
    (6, [24, 58, 96, 122, 186, 246, 300, 342], [1, 4, 5]),
    (3, [0, 58, 96, 122, 186, 250, 300, 346], [1, 4, 5]),
    (5, [0, 58, 96, 334], [1]),
    (4, [0, 326], []),
    (1, [24, 232], []),
    (4, [35, 236], []),
  ])
}
