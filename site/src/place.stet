// Where a resident is. Cars, queues and apartments keep no lists of their own, so nothing can
// disagree with this.
import ./clock { Minute }
import ./dispatch { Car }
import ./floors { Apartment, Floor, lobby }
import ./schedule { Plan }

// `since` is when the resident sent for the car.
pub data Trip { car: Size, from: Floor, to: Apartment, since: Minute }

pub type Place = away | waiting(Trip) | riding(Trip) | visiting(Apartment) | home | asleep

pub fn Place.is_in_car(self, car: Int) -> Bool { self is :riding(trip) and trip.car == car }

pub fn Place.trip(self) -> Trip? {
  match self {
    :waiting(trip) | :riding(trip) => trip
    :away | :visiting(_) | :home | :asleep => none
  }
}

// The floor that someone last stood on. The street is level with the lobby.
pub fn Place.floor(self, home: Apartment) -> Floor {
  match self {
    :away => lobby
    :waiting(trip) | :riding(trip) => trip.from
    :visiting(host) => host
    :home | :asleep => home
  }
}

pub fn has_stopped(cars: [Car], car: Size, floor: Floor) -> Bool {
  claim result == (cars.get(car) is some(it) and it.floor == floor and it.activity is :stopped(_))

  car < cars.size and cars[car].is_open_at(floor)
}

// The only way to another floor is to get into a car that has stopped at this one, and to stay in
// it until it stops at that one.
pub spec fn is_one_step(before: Place, after: Place, home: Apartment, cars: [Car]) -> Bool {
  if before is :riding(trip) {
    if after is :riding(_) { return after == before }
    return has_stopped(cars, trip.car, trip.to) and after.floor(home) == trip.to
  }

  if after is :riding(trip) {
    return before == :waiting(trip) and has_stopped(cars, trip.car, trip.from)
  }

  after.floor(home) == before.floor(home)
}

// Everyone finishes a trip before they act on their plan for this minute. If they're on the wrong
// floor for that plan, they send for a car at once.
pub spec fn keeps_to(
  plan: Plan,
  minute: Int,
  before: Place,
  after: Place,
  home: Apartment,
) -> Bool {
  if before is :waiting(trip) { return after == before or after == :riding(trip) }
  if before is :riding(trip) {
    return after == before or after == if trip.to == home { :home } else { :visiting(trip.to) }
  }

  goal: Place = match plan {
    :out => before
    :stay_in => :home
    :visit(host) => :visiting(host)
    :sleep => :asleep
  }

  (from, to) = (before.floor(home), goal.floor(home))
  if from == to { return after == goal }
  after is :waiting(trip) and trip.from == from and trip.to == to and trip.since == minute
}
