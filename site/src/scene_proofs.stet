// How the steps of `Scene.next` add up to its claims, in the order in which it needs them. None of
// this runs, and the rules can be understood without it.
part of scene

// A car that doesn't hear someone is full, and so it hears a rider.
proof fn only_unused_cars_rest(before: Scene, cars: [Car], policy: Policy) {
  require cars.size == before.cars.size
  require every at, car in cars { obeys(policy, before.calls_for(at), before.cars[at], car) }
  claim every at, car in cars { (car.activity == :resting) == not before.has_use_for(at) }
}

// Where step 2 may leave each person.
spec fn Scene.leads_up_to_boarding(
  self,
  places: [Place],
  residents: [Resident],
  cars: [Car],
  car_count: Size,
  minute: Minute,
) -> Bool {
  residents.size == @places.size
    and places.size == @places.size
    and every who, resident in residents {
      (before, after) = (@places[who], places[who])
      match before {
        :waiting(_) => after == before
        :riding(trip) => after == ride(trip, resident.home, cars)
        else => after is not :riding(_)
          and keeps_to(resident.schedule.plan_at(minute), minute, before, after, resident.home)
          and if after is :waiting(trip) { trip.car < car_count }
      }
    }
}

// Before anyone gets on, a car that's still full has the same riders, and any new call is the
// latest.
proof fn only_boarding_shuts_out(before: [Place], after: [Place], capacity: Capacity, minute: Int) {
  require after.size == before.size and is_within_capacity(before, capacity)
  require every who, place in after {
    if place.trip() is some(trip) {
      place == before[who] or (place is :waiting(_) and trip.since == minute)
    }
  }

  claim every car: Int {
    if has_no_call_after(before, minute) and shuts_out_no_oldest_call(before, capacity, car) {
      shuts_out_no_oldest_call(after, capacity, car)
    }
  }

  // A car that someone has left has room.
  claim every who, place in before {
    if place is :riding(trip) and after[who] != place { riders(after, trip.car) < capacity }
  }

  prove every car: Int {
    riders(after, car) < riders(before, car)
      or (riders(after, car) == riders(before, car) and every who, place in before {
        if place.is_in_car(car) { after[who] == place }
      })
  }
}

// However far step 3 has got, people have moved only into cars that stopped for them, and none has
// overfilled a car, jumped a queue or taken a seat that Oldest call has to keep.
spec fn Scene.has_boarded_fairly(
  self,
  before: [Place],
  after: [Place],
  cars: [Car],
  policy: Policy,
) -> Bool {
  before.size == @places.size
    and after.size == @places.size
    and is_within_capacity(after, @capacity)
    and every who, place in @places {
      after[who] == before[who]
        or (place is :waiting(trip)
          and has_stopped(cars, trip.car, trip.from)
          and after[who] == :riding(trip))
    }
    and nobody_jumps_the_queue(@places, after)
    and every car: Int {
      if policy == :oldest and shuts_out_no_oldest_call(before, @capacity, car) {
        shuts_out_no_oldest_call(after, @capacity, car)
      }
    }
}

// Whoever has had their turn was left behind only by a car that has no seat for anyone later.
spec fn Scene.has_had_turn(self, who: Size, places: [Place], cars: [Car], policy: Policy) -> Bool {
  if @places.get(who) is some(:waiting(trip)) and has_stopped(cars, trip.car, trip.from) {
    places.get(who) == :riding(trip) or may_be_left_behind(trip, places, @capacity, policy)
  }
}

// If a car doesn't hear someone, it's full, and so it hears a rider whose call is at least as old.
proof fn oldest_call_is_answered(before: Scene, after: Scene, policy: Policy) {
  require after.cars.size == before.cars.size
  require every at, car in after.cars { obeys(policy, before.calls_for(at), before.cars[at], car) }
  claim every car in 0..after.cars.size {
    if policy == :oldest and shuts_out_no_oldest_call(before.places, before.capacity, car) {
      after.passes_nobody_over(before, car)
    }
  }

  prove every at, car in after.cars {
    if policy == :oldest and car.activity is :moving(call) | :stopped(call) {
      every who, place in before.places {
        if place.trip() is some(trip) and before.call_from(who, at) is not none {
          call.since <= trip.since
        }
      }
    }
  }
}
