// Plays out a house's whole evening. The picture, the score and the sound all come from this.
import ./clock { Minute, evening_minutes }
import ./dispatch { Car }
import ./floors { lobby }
import ./house { House }
import ./movement { most_cars }
import ./scene { Scene, has_no_call_after, riders, shuts_out_no_oldest_call }

// Returns the scene at each minute.
pub fn play_out(house: House) -> List<Scene> {
  claim result.size == evening_minutes
  claim result[0] == Scene(house).next(house, 0)
  claim every minute in 1..result.size { result[minute] == result[minute - 1].next(house, minute) }

  // Every resident is in exactly one place, and no car exceeds its capacity.
  claim every scene in result { scene.places.size == house.residents.size }
  claim every scene in result {
    every car: Int { riders(scene.places, car) <= house.capacity }
  }

  // Everyone's car is one of those of the minute in which they sent for it. So it has a shaft, by
  // the claims of `House.shafts`.
  claim every scene in result {
    every place in scene.places {
      if place.trip() is some(trip) { trip.car < house.settings_at(trip.since).cars }
    }
  }

  // A car is parked exactly when its movement leaves it out and it has finished its calls.
  claim every car in 0..most_cars {
    result[0].cars[car] == Car { floor: lobby }
      and result[0].is_parked(house, 0, car) == (car >= house.settings_at(0).cars)
  }

  claim every minute in 1..result.size {
    every car in 0..most_cars {
      result[minute].is_parked(house, minute, car)
        == (car >= house.settings_at(minute).cars and not result[minute - 1].has_use_for(car))
    }
  }

  // Nobody is left waiting for a parked car or shut inside it, and it keeps its floor and heading.
  claim every minute, scene in result {
    every car in 0..most_cars {
      if scene.is_parked(house, minute, car) { not scene.has_use_for(car) }
    }
  }

  claim every minute in 1..result.size {
    every car in 0..most_cars {
      (before, after) = (result[minute - 1].cars[car], result[minute].cars[car])
      if result[minute].is_parked(house, minute, car) {
        after.floor == before.floor and after.heading == before.heading
      }
    }
  }

  // Each car obeys that minute's policy, nobody changes floors except in a car, and everyone acts
  // on their plan for that very minute.
  claim result[0].follows(Scene(house), house, 0)
  claim every minute in 1..result.size { result[minute].follows(result[minute - 1], house, minute) }

  // Under Oldest call, whoever called first is served first, even by a car that's full. The only
  // exception is one that was full when Oldest call took over, until its next stop.
  claim every minute in 1..result.size {
    every car in 0..most_cars {
      if house.settings_at(minute).policy == :oldest {
        result[minute].passes_nobody_over(result[minute - 1], car)
          or is_full_from_another_policy(house, result, car, minute - 1)
      }
    }
  }

  // In the first minute nobody is home yet, and no car has been sent for.
  claim result[0].is_still()

  // Everyone is out until their arrival, and never again.
  claim every minute, scene in result {
    every who, resident in house.residents {
      (scene.places[who] == :away) == (minute < resident.schedule.arrival())
    }
  }

  // Nobody falls asleep early.
  claim every minute, scene in result {
    every who, resident in house.residents {
      if scene.places[who] == :asleep { minute >= resident.schedule.bedtime() }
    }
  }

  // Nobody wakes.
  claim every minute in 1..result.size {
    every who in 0..house.residents.size {
      if result[minute - 1].places[who] == :asleep { result[minute].places[who] == :asleep }
    }
  }

  // From their bedtime on, someone who's at home goes to sleep. So they light their window only in
  // the minute that they step out of a car.
  claim every minute in 1..result.size {
    every who, resident in house.residents {
      (before, after) = (result[minute - 1].places[who], result[minute].places[who])
      if minute >= resident.schedule.bedtime() {
        (before != :home or after == :asleep) and (after != :home or before is :riding(_))
      }
    }
  }

  var scenes: List<Scene> = [Scene(house).next(house, 0)]
  for minute in 1..evening_minutes { scenes.push(scenes[minute - 1].next(house, minute)) }

  // A car can pass someone over only if it's too full to hear them, and Oldest call never fills one
  // in that way.
  prove every minute in 0..evening_minutes {
    every car in 0..most_cars {
      shuts_out_no_oldest_call(scenes[minute].places, house.capacity, car)
        or is_full_from_another_policy(house, scenes, car, minute)
    }
  }

  scenes
}

// The car was full in the latest minute that wasn't under Oldest call, and hasn't stopped since.
spec fn is_full_from_another_policy(
  house: House,
  scenes: [Scene],
  car: Size,
  minute: Minute,
) -> Bool {
  scene = scenes.get(minute) else return false
  if riders(scene.places, car) < house.capacity { return false }
  if house.settings_at(minute).policy != :oldest { return true }
  minute > 0
    and scene.cars.get(car)?.activity is not some(:stopped(_))
    and is_full_from_another_policy(house, scenes, car, minute - 1)
}
