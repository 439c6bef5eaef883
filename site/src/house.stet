// A house is the whole composition: everything that a person chooses, and nothing that follows.
import json { Json }
import ./dispatch { Policy }
import ./floors { Apartment, top_floor }
import ./pitch { Pitch, Tuning, pitches_of }
import ./resident { Resident, ResidentId, most_residents }
import ./schedule { Schedule }

pub const most_cars = 3
pub const largest_car = 6

pub type CarCount = Int where 1 <= it <= most_cars
pub type Capacity = Int where 1 <= it <= largest_car

pub data House {
  pitches: List<Pitch>,
  residents: List<Resident>,
  policy: Policy = :sweep,
  cars: CarCount = 2,
  capacity: Capacity = 4,
  rings_in_passing: Bool = false,
}
  where pitches.size == top_floor + 1,
    every i in 0..residents.size {
      every j in 0..i { residents[i].id != residents[j].id }
    }

pub House is Json

pub fn House.new(take residents: List<Resident>, tuning: Tuning = :pentatonic) -> House {
  House { pitches: pitches_of(tuning), residents }
}

// This is none if the floors have been tuned by hand.
pub fn House.tuning(self) -> Tuning? {
  Tuning.all.first_where(tuning => pitches_of(tuning) == @pitches)
}

pub fn House.position_of(self, id: ResidentId) -> Size? {
  @residents.find_where(resident => resident.id == id)
}

// This is none if the house is full.
pub fn House.free_id(self) -> ResidentId? {
  for id in 0..most_residents {
    if @position_of(id) is none { return id }
  }

  none
}

pub fn House.names_of(self, positions: [Size]) -> Text {
  positions.map(who => @residents[who].name).join(", ")
}

pub fn House.household_size(self, floor: Apartment) -> Int {
  @residents.count(resident => resident.home == floor)
}

fn House.emptiest_apartment(self) -> Apartment {
  var emptiest: Apartment = 1
  for floor in 1..=top_floor {
    if @household_size(floor) < @household_size(emptiest) { emptiest = floor }
  }

  emptiest
}

// Newcomers keep different hours, so that each of them can be heard.
pub fn House.move_in(edit self) {
  id = @free_id() else return
  schedule = Schedule { times: [5 + 6 * id, 350 - 4 * id] }

  // allow(slow-guard): A house has at most 24 residents.
  @residents.push(Resident(id, @emptiest_apartment(), schedule))
}

pub fn House.move_out(edit self, id: ResidentId) {
  // allow(slow-guard): A house has at most 24 residents.
  @residents.retain(resident => resident.id != id)
}

// This does nothing if they've moved out, as they may have in another tab.
pub fn House.change_resident(edit self, id: ResidentId, change: fn(edit Resident)) {
  position = @position_of(id) else return
  change(edit @residents[position])
}
