// What the claims about scenes mean, under the rule that each serves. None of this runs. Where
// there are two scenes, `before` is the one from a minute earlier.
part of scene

pub spec fn Scene.is_of(self, house: House) -> Bool {
  @places.size == house.residents.size and @cars.size == most_cars and @capacity == house.capacity
}

pub spec fn Scene.is_still(self) -> Bool {
  not @places.has(:home) and every car in @cars { car.activity == :resting }
}

// Rule: no car exceeds its capacity.

spec fn is_within_capacity(places: [Place], capacity: Capacity) -> Bool {
  every car: Int { riders(places, car) <= capacity }
}

// Rule: everyone is in one place and keeps to their plans, and each stop follows the policy.

pub spec fn Scene.follows(self, before: Scene, house: House, minute: Minute) -> Bool {
  @is_of(house)
    and before.is_of(house)
    and every car in 0..most_cars {
      obeys(house.settings_at(minute).policy, before.calls_for(car), before.cars[car], @cars[car])
    }
    and every who in 0..house.residents.size {
      is_one_step(before.places[who], @places[who], house.residents[who].home, @cars)
    }
    and every who, resident in house.residents {
      keeps_to(
        resident.schedule.plan_at(minute),
        minute,
        before.places[who],
        @places[who],
        resident.home,
      )
    }
}

// No car stops for someone who has no use for it there.
spec fn Scene.stops_only_where_needed(self, before: Scene) -> Bool {
  every at, car in @cars {
    if car.activity is :stopped(call) { before.needs_stop(call.caller, at, car.floor) }
  }
}

spec fn Scene.needs_stop(self, who: Size, car: Int, floor: Floor) -> Bool {
  match @places.get(who) {
    some(:waiting(trip)) => trip.car == car and trip.from == floor
    some(:riding(trip)) => trip.car == car and trip.to == floor
    else => false
  }
}

// No car sits idle with someone shut inside it.
spec fn Scene.rests_no_car_with_a_rider(self, before: Scene) -> Bool {
  @cars.size == most_cars and every place in before.places {
    if place is :riding(trip) and trip.car < most_cars { @cars[trip.car].activity != :resting }
  }
}

// Rule: people call only their movement's cars, and the others park once they've finished.

// Whoever sends for a car picks one of this minute's, and nobody else changes cars.
spec fn Scene.calls_only_cars_in_use(self, before: Scene, minute: Minute, car_count: Int) -> Bool {
  @places.size == before.places.size and every who, place in @places {
    if place.trip() is some(trip) {
      if before.places[who].trip() is some(earlier) {
        trip == earlier
      } else {
        trip.since == minute and trip.car < car_count
      }
    }
  }
}

// A car is parked exactly when this movement leaves it out and nobody needs it any more.
spec fn Scene.parks_just_the_spare_cars(self, before: Scene, house: House, minute: Minute) -> Bool {
  @cars.size == most_cars and every car in 0..most_cars {
    @is_parked(house, minute, car)
      == (car >= house.settings_at(minute).cars and not before.has_use_for(car))
  }
}

// Someone is waiting for this car or riding in it.
pub spec fn Scene.has_use_for(self, car: Int) -> Bool {
  any place in @places { place.trip() is some(trip) and trip.car == car }
}

// Rule: a stop serves its floor.

// When a car stops, everyone who's bound for that floor gets off.
spec fn Scene.lets_riders_off(self, before: Scene) -> Bool {
  @places.size == before.places.size and every who, place in before.places {
    if place is :riding(trip) and has_stopped(@cars, trip.car, trip.to) {
      @places[who] is not :riding(_)
    }
  }
}

// Nobody is left waiting for it there, unless it's full or is keeping a seat.
spec fn Scene.lets_callers_on(self, before: Scene, policy: Policy) -> Bool {
  @places.size == before.places.size and every who, place in before.places {
    if place is :waiting(trip) and has_stopped(@cars, trip.car, trip.from) {
      @places[who] == :riding(trip) or may_be_left_behind(trip, @places, @capacity, policy)
    }
  }
}

// A car leaves someone behind only if it's full, or if Oldest call is keeping its last seat for
// someone who called before both them and everyone aboard.
spec fn may_be_left_behind(
  trip: Trip,
  places: [Place],
  capacity: Capacity,
  policy: Policy,
) -> Bool {
  free_seats = capacity - riders(places, trip.car)
  is_seat_owed = any place in places {
    place is :waiting(older)
      and older.car == trip.car
      and older.since < trip.since
      and is_older_than_riders(older, places)
  }

  free_seats == 0 or (free_seats == 1 and policy == :oldest and is_seat_owed)
}

// Nobody gets on ahead of someone who has waited longer in the same queue.
spec fn nobody_jumps_the_queue(before: [Place], after: [Place]) -> Bool {
  after.size == before.size and every who, place in before {
    every other, ahead in before {
      if place is :waiting(trip) and ahead is :waiting(older) and is_ahead_in_queue(older, trip) {
        after[who] == place or after[other] == :riding(older)
      }
    }
  }
}

spec fn is_ahead_in_queue(trip: Trip, other: Trip) -> Bool {
  trip.car == other.car and trip.from == other.from and trip.since < other.since
}

// Rule: Oldest call serves the first caller first.

// A car that isn't too full to hear its oldest call answers that one.
spec fn Scene.answers_oldest_calls(self, before: Scene) -> Bool {
  every car in 0..most_cars {
    if shuts_out_no_oldest_call(before.places, before.capacity, car) {
      @passes_nobody_over(before, car)
    }
  }
}

// No car becomes too full for that, since its last seat is kept whenever it has to be. One that
// another policy has filled is put right by its next stop.
spec fn Scene.keeps_last_seats(self, before: Scene, minute: Minute) -> Bool {
  every at, car in @cars {
    if has_no_call_after(before.places, minute)
        and (shuts_out_no_oldest_call(before.places, @capacity, at)
          or car.activity is :stopped(_)) {
      shuts_out_no_oldest_call(@places, @capacity, at)
    }
  }
}

// The car doesn't move toward or stop for a call while someone who called it in an earlier minute
// is still waiting for it or riding in it. This goes by where people are, and not by what it hears.
pub spec fn Scene.passes_nobody_over(self, before: Scene, car: Size) -> Bool {
  if @cars.get(car) is some(it) and it.activity is :moving(call) | :stopped(call) {
    every place in before.places {
      if place.trip() is some(trip) and trip.car == car { call.since <= trip.since }
    }
  }
}

// A full car hears only its riders, so Oldest call needs one of them to have the oldest call.
pub spec fn shuts_out_no_oldest_call(places: [Place], capacity: Capacity, car: Int) -> Bool {
  every place in places {
    if place is :waiting(trip) and trip.car == car and is_older_than_riders(trip, places) {
      riders(places, trip.car) < capacity
    }
  }
}

// Whether this call is from an earlier minute than that of everyone in its car.
spec fn is_older_than_riders(trip: Trip, places: [Place]) -> Bool {
  every place in places {
    if place is :riding(rider) and rider.car == trip.car { trip.since < rider.since }
  }
}

pub spec fn has_no_call_after(places: [Place], minute: Int) -> Bool {
  every place in places {
    if place.trip() is some(trip) { trip.since <= minute }
  }
}

// Rule: people keep their bedtime.

// Nobody who's at home keeps their window sounding past their bedtime.
spec fn Scene.keeps_bedtimes(self, before: Scene, house: House, minute: Minute) -> Bool {
  @is_of(house) and before.is_of(house) and every who, resident in house.residents {
    if before.places[who] == :home and minute >= resident.schedule.bedtime() {
      @places[who] == :asleep
    }
  }
}
