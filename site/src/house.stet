// A house is the whole composition: everything that a person chooses, and nothing that follows.
import json { Json }
import ./dispatch { Policy }
import ./floors { Apartment, top_floor }
import ./movement { CarCount, Movement, Movements, Settings }
import ./pitch { Pitch, Tuning }
import ./resident { Resident, ResidentId, most_residents }
import ./schedule { Schedule }
import ./clock { Minute }

pub const largest_car = 6

pub type Capacity = Int where 1 <= it <= largest_car

pub data House { movements: Movements, residents: List<Resident>, capacity: Capacity = 4 }
  where have_distinct_ids(residents)

fn have_distinct_ids(residents: [Resident]) -> Bool {
  for at, resident in residents {
    if residents[..at].any(other => other.id == resident.id) { return false }
  }

  true
}

// A house of one movement is written just as it was before there were movements. So old saves and
// links still open, and the kept evenings don't outgrow a full storage when they're written again.
pub data SavedHouse {
  pitches: List<Pitch>,
  residents: List<Resident>,
  policy: Policy = :sweep,
  cars: CarCount = 2,
  capacity: Capacity = 4,
  rings_in_passing: Bool = false,
  later_movements: List<SavedMovement>? = none,
} where pitches.size == top_floor + 1, have_distinct_ids(residents)

pub SavedHouse is Json

pub data SavedMovement { start: Minute, settings: SavedSettings }

pub SavedMovement is Json

// For the same reasons, `cars` is left out where it's the first movement's number, which used to be
// the whole evening's.
pub data SavedSettings {
  pitches: List<Pitch>,
  policy: Policy,
  rings_in_passing: Bool,
  cars: CarCount? = none,
} where pitches.size == top_floor + 1

fn save_movement(movement: Movement, first_cars: CarCount) -> SavedMovement {
  Settings { pitches, policy, rings_in_passing, cars } = movement.settings
  own_cars: CarCount? = if cars == first_cars { none } else { cars }
  SavedMovement {
    start: movement.start,
    settings: SavedSettings { pitches, policy, rings_in_passing, cars: own_cars },
  }
}

fn restore_movement(saved: SavedMovement, first_cars: CarCount) -> Movement {
  SavedSettings { pitches, policy, rings_in_passing, cars } = saved.settings
  Movement {
    start: saved.start,
    settings: Settings { pitches, policy, rings_in_passing, cars: cars else first_cars },
  }
}

pub House is StandIn {
  fn stand_in(self) -> SavedHouse {
    first = @movements.all[0].settings
    later = @movements.all[1..].map(it => save_movement(it, first.cars))
    SavedHouse {
      pitches: first.pitches,
      residents: @residents,
      policy: first.policy,
      cars: first.cars,
      capacity: @capacity,
      rings_in_passing: first.rings_in_passing,
      later_movements: if later.is_empty() { none } else { later },
    }
  }

  fn from_stand_in(take saved: SavedHouse) -> House? {
    SavedHouse { pitches, residents, policy, cars, capacity, rings_in_passing, later_movements } =
      take saved
    var all: List<Movement> = [
      Movement { start: 0, settings: Settings { pitches, policy, rings_in_passing, cars } },
    ]
    for later in later_movements else [] { all.push(restore_movement(later, cars)) }
    House { movements: try Movements.from_list(all), residents, capacity }
  }
}

pub House is Json

pub fn House.new(
  take residents: List<Resident>,
  tuning: Tuning = :pentatonic,
  policy: Policy = :sweep,
  rings_in_passing: Bool = false,
  cars: CarCount = 2,
) -> House {
  settings = Settings(tuning, policy: policy, rings_in_passing: rings_in_passing, cars: cars)
  House { movements: Movements(settings), residents }
}

pub fn House.settings_at(self, minute: Minute) -> read Settings { @movements.settings_at(minute) }

// The evening's largest number of cars.
pub fn House.shafts(self) -> CarCount {
  claim every minute: Minute { @settings_at(minute).cars <= result }
  claim any movement in @movements.all { movement.settings.cars == result }

  @movements.all.map(it => it.settings.cars).max() else panic("an evening has a movement")
}

pub fn House.position_of(self, id: ResidentId) -> Size? {
  @residents.find_where(resident => resident.id == id)
}

// This is none if the house is full.
pub fn House.free_id(self) -> ResidentId? {
  for id in 0..most_residents {
    if @position_of(id) is none { return id }
  }

  none
}

pub fn House.names_of(self, positions: [Size]) -> Text {
  positions.map(who => @residents[who].name).join(", ")
}

pub fn House.household_size(self, floor: Apartment) -> Int {
  @residents.count(resident => resident.home == floor)
}

fn House.emptiest_apartment(self) -> Apartment {
  var emptiest: Apartment = 1
  for floor in 1..=top_floor {
    if @household_size(floor) < @household_size(emptiest) { emptiest = floor }
  }

  emptiest
}

// Newcomers keep different hours, so that each of them can be heard.
pub fn House.move_in(edit self) {
  id = @free_id() else return
  schedule = Schedule { times: [5 + 6 * id, 350 - 4 * id] }

  // allow(slow-guard): A house has at most 24 residents.
  @residents.push(Resident(id, @emptiest_apartment(), schedule))
}

pub fn House.move_out(edit self, id: ResidentId) {
  // allow(slow-guard): A house has at most 24 residents.
  @residents.retain(resident => resident.id != id)
}

// This does nothing if they've moved out, as they may have in another tab.
pub fn House.change_resident(edit self, id: ResidentId, change: fn(edit Resident)) {
  position = @position_of(id) else return
  change(edit @residents[position])
}
