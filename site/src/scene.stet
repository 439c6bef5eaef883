// One minute of the evening, and how it leads to the next.
import ./clock { Minute }
import ./dispatch { Call, Car, Policy, drive, obeys }
import ./floors { Apartment, Floor, lobby }
import ./house { Capacity, House }
import ./movement { most_cars }
import ./place { Place, Trip, has_stopped, is_one_step, keeps_to }
import ./resident { Resident }

// `places` has one place for each of the house's residents, in the same order. `cars` has every car
// that a movement could use, so that a later movement makes no difference to this minute.
pub type Scene {
  pub readonly places: List<Place>,
  pub readonly cars: List<Car>,
  pub readonly capacity: Capacity,
}
  claim is_within_capacity(@places, @capacity)
  claim every place in @places {
    if place.trip() is some(trip) { trip.car < @cars.size }
  }

spec fn is_within_capacity(places: [Place], capacity: Capacity) -> Bool {
  every car: Int { riders(places, car) <= capacity }
}

pub spec fn Scene.is_of(self, house: House) -> Bool {
  @places.size == house.residents.size and @cars.size == most_cars and @capacity == house.capacity
}

pub spec fn Scene.is_still(self) -> Bool {
  not @places.has(:home) and every car in @cars { car.activity == :resting }
}

pub spec fn Scene.follows(self, before: Scene, house: House, minute: Minute) -> Bool {
  @is_of(house)
    and before.is_of(house)
    and every car in 0..most_cars {
      obeys(house.settings_at(minute).policy, before.calls_for(car), before.cars[car], @cars[car])
    }
    and every who in 0..house.residents.size {
      is_one_step(before.places[who], @places[who], house.residents[who].home, @cars)
    }
    and every who, resident in house.residents {
      keeps_to(
        resident.schedule.plan_at(minute),
        minute,
        before.places[who],
        @places[who],
        resident.home,
      )
    }
}

// The car doesn't move toward or stop for a call while someone who called it in an earlier minute
// is still waiting for it or riding in it. This goes by where people are, and not by what it hears.
pub spec fn Scene.passes_nobody_over(self, before: Scene, car: Size) -> Bool {
  if @cars.get(car) is some(it) and it.activity is :moving(call) | :stopped(call) {
    every place in before.places {
      if place.trip() is some(trip) and trip.car == car { call.since <= trip.since }
    }
  }
}

// Someone is waiting for this car or riding in it.
pub spec fn Scene.has_use_for(self, car: Int) -> Bool {
  any place in @places { place.trip() is some(trip) and trip.car == car }
}

spec fn Scene.needs_stop(self, who: Size, car: Int, floor: Floor) -> Bool {
  match @places.get(who) {
    some(:waiting(trip)) => trip.car == car and trip.from == floor
    some(:riding(trip)) => trip.car == car and trip.to == floor
    else => false
  }
}

spec fn nobody_jumps_the_queue(before: [Place], after: [Place]) -> Bool {
  after.size == before.size and every who, place in before {
    every other, ahead in before {
      if place is :waiting(trip) and ahead is :waiting(older) and is_ahead_in_queue(older, trip) {
        after[who] == place or after[other] == :riding(older)
      }
    }
  }
}

spec fn is_ahead_in_queue(trip: Trip, other: Trip) -> Bool {
  trip.car == other.car and trip.from == other.from and trip.since < other.since
}

// Whether this call is from an earlier minute than that of everyone in its car.
spec fn is_older_than_riders(trip: Trip, places: [Place]) -> Bool {
  every place in places {
    if place is :riding(rider) and rider.car == trip.car { trip.since < rider.since }
  }
}

// A full car hears only its riders, so Oldest call needs one of them to have the oldest call.
pub spec fn shuts_out_no_oldest_call(places: [Place], capacity: Capacity, car: Int) -> Bool {
  every place in places {
    if place is :waiting(trip) and trip.car == car and is_older_than_riders(trip, places) {
      riders(places, trip.car) < capacity
    }
  }
}

pub spec fn has_no_call_after(places: [Place], minute: Int) -> Bool {
  every place in places {
    if place.trip() is some(trip) { trip.since <= minute }
  }
}

// A car leaves someone behind only if it's full, or if Oldest call is keeping its last seat for
// someone who called before both them and everyone aboard.
spec fn may_be_left_behind(
  trip: Trip,
  places: [Place],
  capacity: Capacity,
  policy: Policy,
) -> Bool {
  free_seats = capacity - riders(places, trip.car)
  is_seat_owed = any place in places {
    place is :waiting(older)
      and older.car == trip.car
      and older.since < trip.since
      and is_older_than_riders(older, places)
  }

  free_seats == 0 or (free_seats == 1 and policy == :oldest and is_seat_owed)
}

// Before the evening begins, everyone is out and the cars are in the lobby.
pub fn Scene.new(house: House) -> Scene {
  claim result.is_of(house)
  claim every place in result.places { place == :away }
  claim every car in result.cars { car.floor == lobby and car.activity == :resting }

  Scene {
    places: List.filled(house.residents.size, Place.away),
    cars: List.filled(most_cars, Car {}),
    capacity: house.capacity,
  }
}

// A car that this minute's movement leaves out is parked once it has finished its calls.
pub fn Scene.is_parked(self, house: House, minute: Minute, car: Size) -> Bool {
  require car < @cars.size

  car >= house.settings_at(minute).cars and @cars[car].activity == :resting
}

pub fn riders(places: [Place], car: Int) -> Int {
  claim result == places.count(place => place is :riding(trip) and trip.car == car)

  places.count(place => place.is_in_car(car))
}

// A full car doesn't hear the people who are waiting for it.
fn Scene.call_from(self, caller: Size, car: Size) -> Call? {
  spec place = @places.get(caller) else Place.away
  claim (result is not none)
    == (place.trip()?.car == car and (place is :riding(_) or riders(@places, car) < @capacity))
  claim if result is some(call) {
    call.caller == caller
      and @needs_stop(caller, car, call.floor)
      and place.trip()?.since == call.since
  }

  match try @places.get(caller) {
    :riding(trip) if trip.car == car => Call { caller, floor: trip.to, since: trip.since }
    :waiting(trip) if trip.car == car and riders(@places, car) < @capacity => Call {
      caller,
      floor: trip.from,
      since: trip.since,
    }
    else => none
  }
}

pub fn Scene.calls_for(self, car: Size) -> List<Call> {
  // No call is made up, and none is left out.
  claim every call in result { @call_from(call.caller, car) == call }
  claim every who in 0..@places.size {
    if @call_from(who, car) is some(call) { result.has(call) }
  }

  var calls = List<Call>()
  for who in 0..@places.size {
    if @call_from(who, car) is some(call) { calls.push(call) }
  }

  calls
}

pub fn Scene.next(self, house: House, minute: Minute) -> Scene {
  proved require @is_of(house)
  claim result.follows(self, house, minute)

  // Whoever sends for a car picks one of this minute's, and nobody else changes cars.
  claim every who, place in result.places {
    if place.trip() is some(trip) {
      if @places[who].trip() is some(earlier) {
        trip == earlier
      } else {
        trip.since == minute and trip.car < house.settings_at(minute).cars
      }
    }
  }

  // A car is parked exactly when this movement leaves it out and nobody needs it any more.
  claim every car in 0..most_cars {
    result.is_parked(house, minute, car)
      == (car >= house.settings_at(minute).cars and not @has_use_for(car))
  }

  // No car sits idle with someone shut inside it.
  claim every place in @places {
    if place is :riding(trip) and trip.car < most_cars {
      result.cars[trip.car].activity != :resting
    }
  }

  // No car stops for someone who has no use for it there.
  claim every at, car in result.cars {
    if car.activity is :stopped(call) { @needs_stop(call.caller, at, car.floor) }
  }

  // When a car stops, everyone who's bound for that floor gets off, and nobody is left waiting for
  // it there unless it's full or is keeping a seat.
  claim every who, place in @places {
    if place is :riding(trip) and has_stopped(result.cars, trip.car, trip.to) {
      result.places[who] is not :riding(_)
    }
  }

  claim every who, place in @places {
    if place is :waiting(trip) and has_stopped(result.cars, trip.car, trip.from) {
      result.places[who] == :riding(trip)
        or may_be_left_behind(trip, result.places, house.capacity, house.settings_at(minute).policy)
    }
  }

  // Under Oldest call, the last seat is kept whenever it has to be. A car that another policy has
  // filled is put right by its next stop.
  spec is_oldest_first = house.settings_at(minute).policy == :oldest
  claim if has_no_call_after(@places, minute) { has_no_call_after(result.places, minute) }
  claim every car in 0..most_cars {
    if is_oldest_first and shuts_out_no_oldest_call(@places, @capacity, car) {
      result.passes_nobody_over(self, car)
    }
  }

  claim every at, car in result.cars {
    if is_oldest_first
        and has_no_call_after(@places, minute)
        and (shuts_out_no_oldest_call(@places, @capacity, at) or car.activity is :stopped(_)) {
      shuts_out_no_oldest_call(result.places, @capacity, at)
    }
  }

  // Nobody gets on ahead of someone who has waited longer in the same queue.
  claim nobody_jumps_the_queue(@places, result.places)

  // Nobody who's at home keeps their window sounding past their bedtime.
  claim every who, resident in house.residents {
    if @places[who] == :home and minute >= resident.schedule.bedtime() {
      result.places[who] == :asleep
    }
  }

  // A car that this movement leaves out gets no new calls, but still answers those that it has.
  (policy, car_count) = (house.settings_at(minute).policy, house.settings_at(minute).cars)
  cars = List.filled_by(@cars.size, car => drive(policy, @calls_for(car), @cars[car]))
  proof only_unused_cars_rest(self, cars, policy)
  var places = @before_boarding(house.residents, cars, car_count, minute)
  proof only_boarding_shuts_out(@places, places, @capacity, minute)
  @board(edit places, cars, policy)
  after = Scene { places, cars, capacity: @capacity }
  proof oldest_call_is_answered(self, after, policy)
  after
}

// Where everyone is once riders have got off, and the others have acted on their plans.
fn Scene.before_boarding(
  self,
  residents: [Resident],
  cars: [Car],
  car_count: Size,
  minute: Minute,
) -> List<Place> {
  proved require residents.size == @places.size
  claim result.size == @places.size and is_within_capacity(result, @capacity)
  claim every who, resident in residents {
    (before, after) = (@places[who], result[who])
    match before {
      :waiting(_) => after == before
      :riding(trip) => after == ride(trip, resident.home, cars)
      else => after is not :riding(_)
        and keeps_to(resident.schedule.plan_at(minute), minute, before, after, resident.home)
        and if after is :waiting(trip) { trip.car < car_count }
    }
  }

  var places = @places
  for who, resident in residents {
    places[who] = match @places[who] {
      :waiting(trip) => :waiting(trip)
      :riding(trip) => ride(trip, resident.home, cars)
      else => follow_plan(resident, @places[who], minute, places, car_count, @capacity)
    }
  }

  places
}

// Before anyone gets on, a car that's still full has the same riders, and any new call is the
// latest.
proof fn only_boarding_shuts_out(before: [Place], after: [Place], capacity: Capacity, minute: Int) {
  require after.size == before.size and is_within_capacity(before, capacity)
  require every who, place in after {
    if place.trip() is some(trip) {
      place == before[who] or (place is :waiting(_) and trip.since == minute)
    }
  }

  claim every car: Int {
    if has_no_call_after(before, minute) and shuts_out_no_oldest_call(before, capacity, car) {
      shuts_out_no_oldest_call(after, capacity, car)
    }
  }

  // A car that someone has left has room.
  claim every who, place in before {
    if place is :riding(trip) and after[who] != place { riders(after, trip.car) < capacity }
  }

  prove every car: Int {
    riders(after, car) < riders(before, car)
      or (riders(after, car) == riders(before, car) and every who, place in before {
        if place.is_in_car(car) { after[who] == place }
      })
  }
}

// If a car doesn't hear someone, it's full, and so it hears a rider whose call is at least as old.
proof fn oldest_call_is_answered(before: Scene, after: Scene, policy: Policy) {
  require after.cars.size == before.cars.size
  require every at, car in after.cars { obeys(policy, before.calls_for(at), before.cars[at], car) }
  claim every car in 0..after.cars.size {
    if policy == :oldest and shuts_out_no_oldest_call(before.places, before.capacity, car) {
      after.passes_nobody_over(before, car)
    }
  }

  prove every at, car in after.cars {
    if policy == :oldest and car.activity is :moving(call) | :stopped(call) {
      every who, place in before.places {
        if place.trip() is some(trip) and before.call_from(who, at) is not none {
          call.since <= trip.since
        }
      }
    }
  }
}

// A car that doesn't hear someone is full, and so it hears a rider.
proof fn only_unused_cars_rest(before: Scene, cars: [Car], policy: Policy) {
  require cars.size == before.cars.size
  require every at, car in cars { obeys(policy, before.calls_for(at), before.cars[at], car) }
  claim every at, car in cars { (car.activity == :resting) == not before.has_use_for(at) }
}

// Those who were waiting get into the cars that have stopped for them, for as long as there's room.
fn Scene.board(self, edit places: List<Place>, cars: [Car], policy: Policy) {
  proved require places.size == @places.size and is_within_capacity(places, @capacity)
  proved require every who, place in @places {
    if place is :waiting(_) { places[who] == place }
  }

  claim places.size == @places.size and is_within_capacity(places, @capacity)
  claim every who, place in @places {
    if place is :waiting(trip) and has_stopped(cars, trip.car, trip.from) {
      places[who] == :riding(trip)
        or (places[who] == place and may_be_left_behind(trip, places, @capacity, policy))
    } else {
      places[who] == (old places)[who]
    }
  }

  claim nobody_jumps_the_queue(@places, places)
  claim every car: Int {
    if policy == :oldest and shuts_out_no_oldest_call(old places, @capacity, car) {
      shuts_out_no_oldest_call(places, @capacity, car)
    }
  }

  queue = @oldest_first()
  for turn, who in queue {
    invariant places.size == @places.size and is_within_capacity(places, @capacity)
    invariant every other, place in @places {
      places[other] == (old places)[other]
        or (place is :waiting(trip)
          and has_stopped(cars, trip.car, trip.from)
          and places[other] == :riding(trip))
    }

    invariant nobody_jumps_the_queue(@places, places)
    invariant every car: Int {
      if policy == :oldest and shuts_out_no_oldest_call(old places, @capacity, car) {
        shuts_out_no_oldest_call(places, @capacity, car)
      }
    }

    // Whoever has had their turn was left behind only by a car that has no seat for anyone later.
    invariant every other in queue[..turn] {
      if @places.get(other) is some(:waiting(trip)) and has_stopped(cars, trip.car, trip.from) {
        places[other] == :riding(trip) or may_be_left_behind(trip, places, @capacity, policy)
      }
    }

    if @places.get(who) is some(:waiting(trip)) and has_stopped(cars, trip.car, trip.from) {
      if has_seat_for(trip, places, @capacity, policy) { places[who] = :riding(trip) }
    }
  }
}

// A full car wouldn't hear an older call, so Oldest call keeps the last seat for one.
fn has_seat_for(trip: Trip, places: [Place], capacity: Capacity, policy: Policy) -> Bool {
  proved require riders(places, trip.car) <= capacity
  claim result == not may_be_left_behind(trip, places, capacity, policy)

  free_seats = capacity - riders(places, trip.car)
  if free_seats != 1 or policy != :oldest { return free_seats > 0 }

  var oldest_aboard = trip.since
  for who, place in places {
    invariant every minute: Int {
      (minute < oldest_aboard)
        == (minute < trip.since and every seen in places[..who] {
          if seen is :riding(rider) and rider.car == trip.car { minute < rider.since }
        })
    }

    if place is :riding(rider) and rider.car == trip.car {
      oldest_aboard = min(oldest_aboard, rider.since)
    }
  }

  not places.any(
    it => it is :waiting(other) and other.car == trip.car and other.since < oldest_aboard
  )
}

// The order in which people get into a car.
fn Scene.oldest_first(self) -> List<Size> {
  claim every who in result { who < @places.size }
  claim every who in 0..@places.size { result.has(who) }
  claim every later in 0..result.size {
    every earlier in 0..later {
      (@places[result[earlier]].trip()?.since else 0)
        <= (@places[result[later]].trip()?.since else 0)
    }
  }

  everyone: List<Size> = List.filled_by(@places.size, who => who)
  everyone.sorted_by(who => @places[who].trip()?.since else 0)
}

fn ride(trip: Trip, home: Apartment, cars: [Car]) -> Place {
  if has_stopped(cars, trip.car, trip.to) { settle(trip.to, home) } else { :riding(trip) }
}

fn settle(floor: Apartment, home: Apartment) -> Place {
  if floor == home { :home } else { :visiting(floor) }
}

// Someone who is on the wrong floor for their plan sends for a car.
fn follow_plan(
  resident: Resident,
  place: Place,
  minute: Minute,
  others: [Place],
  car_count: Size,
  capacity: Capacity,
) -> Place {
  proved require place is not :riding(_)
  claim result is not :riding(_) and result.floor(resident.home) == place.floor(resident.home)
  claim if place is not :waiting(_) {
    keeps_to(resident.schedule.plan_at(minute), minute, place, result, resident.home)
  }

  plan = resident.schedule.plan_at(minute)
  to = match plan {
    :out => return place
    :visit(host) => host
    :stay_in | :sleep => resident.home
  }

  from = place.floor(resident.home)
  if from != to {
    return :waiting(Trip {
      car: choose_car(from, others, car_count, capacity),
      from,
      to,
      since: minute,
    })
  }

  if plan == :sleep { :asleep } else { settle(to, resident.home) }
}

// People join a queue on their floor until it would fill a car, since it takes a carful to play a
// scale. Otherwise they send for the car that has the least to do.
fn choose_car(floor: Floor, others: [Place], car_count: Size, capacity: Capacity) -> Size {
  claim result < car_count

  cars: List<Size> = List.filled_by(car_count, car => car)
  best = cars.min_by(car => {
    queue =
      others.count(place => place is :waiting(trip) and trip.car == car and trip.from == floor)
    (not (0 < queue < capacity), others.count(place => place.trip()?.car == car))
  })

  best else panic("a movement has at least one car")
}
