// The floors where a car stops, from floor 4 on its way up. The calls are listed oldest first.
fn stops(policy: Policy, floors: [Floor]) -> List<Floor> {
  var calls = List.filled_by(floors.size, i => Call { caller: i, floor: floors[i], since: i })
  var car = Car { floor: 4 }, visited = List<Floor>()
  while not calls.is_empty() {
    car = drive(policy, calls, car)
    if car.activity is :stopped(_) {
      visited.push(car.floor)
      calls.retain(call => call.floor != car.floor)
    }
  }

  visited
}

test "a sweep plays a scale up and then down" {
  expect stops(:sweep, [8, 1, 6, 3, 7, 2]) == [6, 7, 8, 3, 2, 1]
}

test "serving the oldest call leaps about" {
  expect stops(:oldest, [8, 1, 6, 3, 7, 2]) == [8, 1, 6, 3, 7, 2]
}

test "serving the nearest call turns back for a neighbor" {
  expect stops(:nearest, [8, 1, 6, 3, 7, 2]) == [3, 2, 1, 6, 7, 8]
}

test "of two calls that are as near, the older is served first" {
  expect stops(:nearest, [2, 6]) == [2, 6]
  expect stops(:nearest, [6, 2]) == [6, 2]
}

test "of calls to one floor, the oldest is answered, and then the first that's listed" (
  policy: Policy,
) {
  calls = List.filled_by(3, caller => Call { caller, floor: 6, since: [9, 5, 5][caller] })
  expect drive(policy, calls, Car { floor: 6 }).activity == :stopped(calls[1])
}

test "of two calls from one minute, Oldest call takes the first resident's, even if it's farther" {
  calls = [Call { caller: 0, floor: 0, since: 5 }, Call { caller: 1, floor: 5, since: 5 }]
  expect drive(:oldest, calls, Car { floor: 4 }).activity == :moving(calls[0])
}

test "a car with no calls rests where it is" {
  car = Car { floor: 5, heading: :down }
  for policy in Policy.all { expect drive(policy, [], car) == car }
}

test "a car never dithers, even between calls that tie" (
  policy: Policy,
  calls: List<Call>,
  start: Car,
) {
  var car = start
  for _ in 0..9 { car = drive(policy, calls, car) }
  expect calls.is_empty() or car.activity is :stopped(_)
}
