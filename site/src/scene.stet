// One minute of the evening, and how it leads to the next. Start at `Scene.next`, whose three steps
// follow it in order. Its claims are spelled out in scene_rules.stet, and scene_proofs.stet has the
// lemmas.
import ./clock { Minute }
import ./dispatch { Call, Car, Policy, drive, obeys }
import ./floors { Apartment, Floor, lobby }
import ./house { Capacity, House }
import ./movement { most_cars }
import ./place { Place, Trip, has_stopped, is_one_step, keeps_to }
import ./resident { Resident }

part scene_rules, scene_proofs

// `places` has one place for each of the house's residents, in the same order. `cars` has every car
// that a movement could use, so that a later movement makes no difference to this minute.
pub type Scene {
  pub readonly places: List<Place>,
  pub readonly cars: List<Car>,
  pub readonly capacity: Capacity,
}
  claim is_within_capacity(@places, @capacity)
  claim every place in @places {
    if place.trip() is some(trip) { trip.car < @cars.size }
  }

// Before the evening begins, everyone is out and the cars are in the lobby.
pub fn Scene.new(house: House) -> Scene {
  claim result.is_of(house)
  claim every place in result.places { place == :away }
  claim every car in result.cars { car.floor == lobby and car.activity == :resting }

  Scene {
    places: List.filled(house.residents.size, Place.away),
    cars: List.filled(most_cars, Car {}),
    capacity: house.capacity,
  }
}

pub fn Scene.next(self, house: House, minute: Minute) -> Scene {
  proved require @is_of(house)
  spec settings = house.settings_at(minute)

  // Everyone is in one place and keeps to their plans, and each stop follows the policy.
  claim result.follows(self, house, minute)
  claim result.stops_only_where_needed(self) and result.rests_no_car_with_a_rider(self)

  // People call only their movement's cars, and the others park once they've finished their calls.
  claim result.calls_only_cars_in_use(self, minute, settings.cars)
  claim result.parks_just_the_spare_cars(self, house, minute)

  // A stop serves its floor.
  claim result.lets_riders_off(self) and result.lets_callers_on(self, settings.policy)
  claim nobody_jumps_the_queue(@places, result.places)

  // Oldest call serves the first caller first.
  claim if settings.policy == :oldest { result.answers_oldest_calls(self) }
  claim if settings.policy == :oldest { result.keeps_last_seats(self, minute) }
  claim if has_no_call_after(@places, minute) { has_no_call_after(result.places, minute) }

  // People keep their bedtime.
  claim result.keeps_bedtimes(self, house, minute)

  (policy, car_count) = (house.settings_at(minute).policy, house.settings_at(minute).cars)

  // 1. Each car answers the calls that it hears, even one that this movement leaves out.
  cars = List.filled_by(@cars.size, car => drive(policy, @calls_for(car), @cars[car]))
  proof only_unused_cars_rest(self, cars, policy)

  // 2. Riders get off, and whoever isn't on a trip acts on their plan, which may be to call a car.
  var places = @before_boarding(house.residents, cars, car_count, minute)
  proof only_boarding_shuts_out(@places, places, @capacity, minute)

  // 3. Those who were already waiting get on.
  @board(edit places, cars, policy)
  after = Scene { places, cars, capacity: @capacity }
  proof oldest_call_is_answered(self, after, policy)
  after
}

// A car that this minute's movement leaves out is parked once it has finished its calls.
pub fn Scene.is_parked(self, house: House, minute: Minute, car: Size) -> Bool {
  require car < @cars.size

  car >= house.settings_at(minute).cars and @cars[car].activity == :resting
}

pub fn riders(places: [Place], car: Int) -> Int {
  claim result == places.count(place => place is :riding(trip) and trip.car == car)

  places.count(place => place.is_in_car(car))
}

// Step 1: the calls that a car hears. dispatch.stet says what it does about them.

pub fn Scene.calls_for(self, car: Size) -> List<Call> {
  // No call is made up, and none is left out.
  claim every call in result { @call_from(call.caller, car) == call }
  claim every who in 0..@places.size {
    if @call_from(who, car) is some(call) { result.has(call) }
  }

  var calls = List<Call>()
  for who in 0..@places.size {
    if @call_from(who, car) is some(call) { calls.push(call) }
  }

  calls
}

// A full car doesn't hear the people who are waiting for it.
fn Scene.call_from(self, caller: Size, car: Size) -> Call? {
  spec place = @places.get(caller) else Place.away
  claim (result is not none)
    == (place.trip()?.car == car and (place is :riding(_) or riders(@places, car) < @capacity))
  claim if result is some(call) {
    call.caller == caller
      and @needs_stop(caller, car, call.floor)
      and place.trip()?.since == call.since
  }

  match try @places.get(caller) {
    :riding(trip) if trip.car == car => Call { caller, floor: trip.to, since: trip.since }
    :waiting(trip) if trip.car == car and riders(@places, car) < @capacity => Call {
      caller,
      floor: trip.from,
      since: trip.since,
    }
    else => none
  }
}

// Step 2: getting off, and acting on plans.

// Where everyone is once riders have got off, and the others have acted on their plans.
fn Scene.before_boarding(
  self,
  residents: [Resident],
  cars: [Car],
  car_count: Size,
  minute: Minute,
) -> List<Place> {
  proved require residents.size == @places.size
  claim result.size == @places.size and is_within_capacity(result, @capacity)
  claim @leads_up_to_boarding(result, residents, cars, car_count, minute)

  var places = @places
  for who, resident in residents {
    places[who] = match @places[who] {
      :waiting(trip) => :waiting(trip)
      :riding(trip) => ride(trip, resident.home, cars)
      else => follow_plan(resident, @places[who], minute, places, car_count, @capacity)
    }
  }

  places
}

fn ride(trip: Trip, home: Apartment, cars: [Car]) -> Place {
  if has_stopped(cars, trip.car, trip.to) { settle(trip.to, home) } else { :riding(trip) }
}

fn settle(floor: Apartment, home: Apartment) -> Place {
  if floor == home { :home } else { :visiting(floor) }
}

// Someone who is on the wrong floor for their plan sends for a car.
fn follow_plan(
  resident: Resident,
  place: Place,
  minute: Minute,
  others: [Place],
  car_count: Size,
  capacity: Capacity,
) -> Place {
  proved require place is not :riding(_)
  claim result is not :riding(_) and result.floor(resident.home) == place.floor(resident.home)
  claim if place is not :waiting(_) {
    keeps_to(resident.schedule.plan_at(minute), minute, place, result, resident.home)
  }

  plan = resident.schedule.plan_at(minute)
  to = match plan {
    :out => return place
    :visit(host) => host
    :stay_in | :sleep => resident.home
  }

  from = place.floor(resident.home)
  if from != to {
    return :waiting(Trip {
      car: choose_car(from, others, car_count, capacity),
      from,
      to,
      since: minute,
    })
  }

  if plan == :sleep { :asleep } else { settle(to, resident.home) }
}

// People join a queue on their floor until it would fill a car, since it takes a carful to play a
// scale. Otherwise they send for the car that has the least to do.
fn choose_car(floor: Floor, others: [Place], car_count: Size, capacity: Capacity) -> Size {
  claim result < car_count

  cars: List<Size> = List.filled_by(car_count, car => car)
  best = cars.min_by(car => {
    queue =
      others.count(place => place is :waiting(trip) and trip.car == car and trip.from == floor)
    (not (0 < queue < capacity), others.count(place => place.trip()?.car == car))
  })

  best else panic("a movement has at least one car")
}

// Step 3: getting on.

// Those who were waiting get into the cars that have stopped for them, for as long as there's room.
fn Scene.board(self, edit places: List<Place>, cars: [Car], policy: Policy) {
  proved require places.size == @places.size and is_within_capacity(places, @capacity)
  proved require every who, place in @places {
    if place is :waiting(_) { places[who] == place }
  }

  claim @has_boarded_fairly(old places, places, cars, policy)
  claim every who in 0..@places.size { @has_had_turn(who, places, cars, policy) }

  queue = @oldest_first()
  for turn, who in queue {
    invariant @has_boarded_fairly(old places, places, cars, policy)
    invariant every other in queue[..turn] { @has_had_turn(other, places, cars, policy) }

    if @places.get(who) is some(:waiting(trip)) and has_stopped(cars, trip.car, trip.from) {
      if has_seat_for(trip, places, @capacity, policy) { places[who] = :riding(trip) }
    }
  }
}

// The order in which people get into a car.
fn Scene.oldest_first(self) -> List<Size> {
  claim every who in result { who < @places.size }
  claim every who in 0..@places.size { result.has(who) }
  claim every later in 0..result.size {
    every earlier in 0..later {
      (@places[result[earlier]].trip()?.since else 0)
        <= (@places[result[later]].trip()?.since else 0)
    }
  }

  everyone: List<Size> = List.filled_by(@places.size, who => who)
  everyone.sorted_by(who => @places[who].trip()?.since else 0)
}

// A full car wouldn't hear an older call, so Oldest call keeps the last seat for one.
fn has_seat_for(trip: Trip, places: [Place], capacity: Capacity, policy: Policy) -> Bool {
  proved require riders(places, trip.car) <= capacity
  claim result == not may_be_left_behind(trip, places, capacity, policy)

  free_seats = capacity - riders(places, trip.car)
  if free_seats != 1 or policy != :oldest { return free_seats > 0 }

  var oldest_aboard = trip.since
  for who, place in places {
    invariant every minute: Int {
      (minute < oldest_aboard)
        == (minute < trip.since and every seen in places[..who] {
          if seen is :riding(rider) and rider.car == trip.car { minute < rider.since }
        })
    }

    if place is :riding(rider) and rider.car == trip.car {
      oldest_aboard = min(oldest_aboard, rider.since)
    }
  }

  not places.any(
    it => it is :waiting(other) and other.car == trip.car and other.since < oldest_aboard
  )
}
