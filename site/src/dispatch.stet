// How a car decides what to do with each minute.
import json { Json }
import ./clock { Minute }
import ./floors { Floor, lobby }

pub table Policy | label: Str     | effect: Str {
  sweep          | "Sweep"        | "Up, then down, taking calls on the way. Makes scales."
  oldest         | "Oldest call"  | "Whoever called first is served first. Makes leaps."
  nearest        | "Nearest call" | "Always the closest floor. Makes turns and small steps."
}

pub Policy is Json

// A resident needs the car at this floor, to get on or to get off. `since` is when they sent for
// it.
pub data Call { caller: Size, floor: Floor, since: Minute }

pub type Heading = up | down
pub type Activity = resting | moving(Call) | stopped(Call)
pub data Car { floor: Floor = lobby, heading: Heading = :up, activity: Activity = :resting }

pub fn Car.is_open_at(self, floor: Floor) -> Bool { @floor == floor and @activity is :stopped(_) }

// What each policy promises about the call that a car answers, compared with any other.
spec fn may_come_first(policy: Policy, car: Car, call: Call, other: Call) -> Bool {
  is_as_near = (call.floor - car.floor).abs() <= (other.floor - car.floor).abs()
  match policy {
    :oldest => call.since <= other.since
    :nearest => is_as_near
    :sweep => if lies_ahead(car, call) == lies_ahead(car, other) {
      is_as_near
    } else {
      lies_ahead(car, call)
    }
  }
}

spec fn lies_ahead(car: Car, call: Call) -> Bool {
  if car.heading == :up { call.floor >= car.floor } else { call.floor <= car.floor }
}

pub spec fn comes_first(policy: Policy, car: Car, calls: [Call], call: Call) -> Bool {
  calls.has(call) and every other in calls { may_come_first(policy, car, call, other) }
}

// A car stops only for the call that comes first, and otherwise moves one floor toward it. It rests
// only when there are no calls.
pub spec fn obeys(policy: Policy, calls: [Call], before: Car, after: Car) -> Bool {
  stays_put = after.floor == before.floor and after.heading == before.heading
  goes_up = after.floor == before.floor + 1 and after.heading == :up
  goes_down = after.floor == before.floor - 1 and after.heading == :down
  match after.activity {
    :resting => calls.size == 0 and stays_put
    :stopped(call) =>
      comes_first(policy, before, calls, call) and call.floor == before.floor and stays_put
    :moving(call) => comes_first(policy, before, calls, call)
      and ((call.floor > before.floor and goes_up) or (call.floor < before.floor and goes_down))
  }
}

fn Car.has_passed(self, floor: Floor) -> Bool {
  match @heading {
    :up => floor < @floor
    :down => floor > @floor
  }
}

// The call with the lowest rank is answered first.
fn rank(policy: Policy, car: Car, call: Call) -> (Int, Int, Int) {
  distance = (call.floor - car.floor).abs()
  match policy {
    :sweep => (if car.has_passed(call.floor) { 1 } else { 0 }, distance, call.since)
    :oldest => (call.since, call.caller, 0)
    :nearest => (distance, call.since, 0)
  }
}

// Returns the car a minute later.
pub fn drive(policy: Policy, calls: [Call], car: Car) -> Car {
  claim obeys(policy, calls, car, result)

  call = calls.min_by(call => rank(policy, car, call)) else return Car { ..car, activity: :resting }
  if call.floor > car.floor {
    Car { floor: car.floor + 1, heading: :up, activity: :moving(call) }
  } else if call.floor < car.floor {
    Car { floor: car.floor - 1, heading: :down, activity: :moving(call) }
  } else {
    Car { ..car, activity: :stopped(call) }
  }
}
