import ./clock { clock_time }
import ./dispatch { Car, Policy }
import ./floors { Apartment, Floor }
import ./music { is_lit }
import ./place { Trip }
import ./resident { Resident }
import ./samples {
  busy_duet_then_solo, duet_solo_duet, from_minute, one_at_a_time, solo_then_trio, under, with_cars,
}
import ./schedule { Schedule }

// Everyone comes home at 6:00, to a house with one car.
fn crowd(homes: [Apartment]) -> House {
  residents =
    List.filled_by(homes.size, id => Resident(id, homes[id], Schedule { times: [0, 300] }))
  House(residents, cars: 1)
}

fn stops(house: House, car: Size = 0) -> List<Floor> {
  cars = play_out(house).map(scene => scene.cars[car])
  cars.filter(it => it.activity is :stopped(_)).map(it => it.floor)
}

test "a resident comes home, pays a visit and goes to bed" {
  scenes = play_out(House([Resident(0, 3, Schedule { times: [10, 60, 100, 300], hosts: [5] })]))
  places = scenes.map(scene => scene.places[0])
  way_home = Trip { car: 0, from: 0, to: 3, since: 10 }
  expect places[9..12] == [:away, :waiting(way_home), :riding(way_home)]
  expect places[14..16] == [:riding(way_home), :home]
  expect places[59] == :home and places[64] == :visiting(5) and places[99] == :visiting(5)
  expect places[104] == :home and places[299..301] == [:home, :asleep]
}

test "the policy decides the order in which a crowd gets home" {
  house = crowd([7, 2, 8, 3])
  expect stops(under(:sweep, house)) == [0, 2, 3, 7, 8]
  expect stops(under(:oldest, house)) == [0, 7, 2, 8, 3]
}

test "a full car leaves people behind, and comes back for them" (policy: Policy) {
  expect stops(under(policy, House { ..crowd([2, 3, 4]), capacity: 2 })) == [0, 2, 3, 0, 4]
}

test "whoever has waited longest gets on first" {
  var house = House { ..crowd([8, 2, 3]), capacity: 1 }
  house.residents[1].schedule.move_time(0, 6)
  house.residents[2].schedule.move_time(0, 4)
  expect stops(house) == [0, 8, 0, 3, 0, 2]
}

test "a crowd fills one car before it sends for the next" {
  house = House { ..with_cars(2, crowd([2, 3, 4])), capacity: 2 }
  expect stops(house, car: 0) == [0, 2, 3]
  expect stops(house, car: 1) == [0, 4]
}

test "someone whose bedtime passes in the car gets home before they sleep" {
  scenes = play_out(House([Resident(0, 8, Schedule { times: [0, 5] })]))
  expect scenes[9].places[0] is :riding(_)
  expect scenes[10].places[0] == :home and scenes[11].places[0] == :asleep
}

test "nothing moves in an empty house" { expect stops(House([])).is_empty() }

test "someone with no queue to join sends for the least busy car" {
  var house = with_cars(3, crowd([8, 8, 7, 6, 5]))
  for who, arrival in [0, 0, 2, 4, 6] { house.residents[who].schedule.move_time(0, arrival) }
  expect play_out(house)[6].places.filter_map(place => place.trip()?.car) == [0, 0, 1, 2, 1]
}

test "people who call together choose cars and get on in the timetable's order" (policy: Policy) {
  house = under(policy, House { ..with_cars(2, crowd([7, 2, 5])), capacity: 1 })
  expect stops(house, car: 0) == [0, 7, 0, 5] and stops(house, car: 1) == [0, 2]
}

test "a full house gets home and to bed, even in one small car" {
  house = crowd(List.filled_by(24, i => 1 + i % 8))
  scenes = play_out(under(each(:sweep, :oldest, :nearest), House { ..house, capacity: 1 }))
  expect scenes[300].places.all(place => place == :asleep)
}

// One car's chimes, each as its time, its floor and who caused it.
fn chimes(house: House, car: Size = 0) -> List<Text> {
  var heard = List<Text>()
  for minute, scene in play_out(house) {
    it = scene.cars[car]
    if it.activity is :stopped(call) {
      heard.push("{clock_time(minute)} {it.floor} {house.residents[call.caller].name}")
    }
  }

  heard
}

// When Bruno gets off on floor 8 at 6:38, Ada is waiting there, and Cleo is waiting in the lobby.
fn rival_callers(ada_calls: Int = 30, cleo_calls: Int = 25) -> House {
  ada = Resident(0, 8, Schedule { times: [0, ada_calls, 120, 300], hosts: [2] })
  bruno = Resident(1, 8, Schedule { times: [20, 300] })
  cleo = Resident(2, 2, Schedule { times: [cleo_calls, 300] })
  House { ..House([ada, bruno, cleo], policy: :oldest, cars: 1), capacity: 1 }
}

test "Oldest call keeps the only seat for whoever called first" {
  expect chimes(rival_callers()) == [
    "6:01 0 Ada", "6:10 8 Ada", "6:29 0 Bruno", "6:38 8 Bruno", "6:47 0 Cleo", "6:50 2 Cleo",
    "6:57 8 Ada", "7:04 2 Ada", "8:01 2 Ada", "8:08 8 Ada",
  ]

  scenes = play_out(rival_callers())
  expect scenes[38].places[0] == :waiting(Trip { car: 0, from: 8, to: 2, since: 30 })
  expect scenes.find_where(scene => is_lit(rival_callers(), scene, 2)) == 50
}

test "no seat is kept under another policy, or for a call from the same minute" {
  for house in [
    under(:sweep, rival_callers()),
    under(:nearest, rival_callers()),
    rival_callers(ada_calls: 25),
  ] {
    expect play_out(house)[38].places[0] is :riding(_)
    expect chimes(house)[3..7] == ["6:38 8 Bruno", "6:45 2 Ada", "6:48 0 Cleo", "6:51 2 Cleo"]
  }
}

test "no seat is kept once the oldest caller is aboard" {
  house = House { ..rival_callers(), capacity: 2 }
  scenes = play_out(house)
  expect scenes[29].places.map(place => place is :riding(_)) == [false, true, true]
  expect scenes[38].places.map(place => place is :riding(_)) == [true, false, true]
  expect chimes(house)[3..6] == ["6:38 8 Bruno", "6:45 2 Cleo", "8:01 2 Ada"]
}

test "only the last seat is kept" {
  var house = House { ..rival_callers(ada_calls: 33, cleo_calls: 31), capacity: 2 }
  house.residents.push(Resident(3, 8, Schedule { times: [0, 35, 120, 300], hosts: [2] }))
  expect play_out(house)[38].places.map(place => place is :riding(_)) == [true, false, false, false]
  expect chimes(house)[3..8]
    == ["6:38 8 Bruno", "6:47 0 Cleo", "6:50 2 Cleo", "6:57 8 Dev", "7:04 2 Dev"]
}

test "a policy rules from its movement's first minute, and the car keeps its heading" {
  var house = crowd([8, 2, 4, 6])
  for edit resident in house.residents { resident.schedule.move_time(0, 60) }
  expect chimes(under(:oldest, house, from: 67))
    == ["7:01 0 Ada", "7:04 2 Bruno", "7:11 8 Ada", "7:16 4 Cleo", "7:19 6 Dev"]
  expect chimes(under(:oldest, house, from: 68))
    == ["7:01 0 Ada", "7:04 2 Bruno", "7:07 4 Cleo", "7:12 8 Ada", "7:15 6 Dev"]
  expect chimes(under(:sweep, under(:oldest, house), from: 65))
    == ["7:01 0 Ada", "7:06 4 Cleo", "7:09 6 Dev", "7:12 8 Ada", "7:19 2 Bruno"]
}

test "a seat is kept only in a minute under Oldest call" {
  sweeping = under(:sweep, rival_callers())
  expect chimes(under(:oldest, sweeping, from: 38))[3..7]
    == ["6:38 8 Bruno", "6:47 0 Cleo", "6:50 2 Cleo", "6:57 8 Ada"]
  expect chimes(under(:oldest, sweeping, from: 39))[3..7]
    == ["6:38 8 Bruno", "6:45 2 Ada", "6:48 0 Cleo", "6:51 2 Cleo"]
  expect chimes(under(:sweep, rival_callers(), from: 39))[3..7]
    == ["6:38 8 Bruno", "6:39 8 Ada", "6:46 2 Ada", "6:49 0 Cleo"]
}

test "people choose among the cars of the minute in which they call, and keep to their choice" {
  var house = solo_then_trio()
  expect chimes(house, car: 0) == ["7:01 0 Ada", "7:10 8 Ada"]
  expect chimes(house, car: 1) == ["7:01 0 Bruno", "7:04 2 Bruno"]
  expect chimes(house, car: 2) == ["7:01 0 Cleo", "7:07 5 Cleo"]

  house.movements.move_start(1, 61)
  expect chimes(house)
    == ["7:01 0 Ada", "7:10 8 Ada", "7:19 0 Bruno", "7:22 2 Bruno", "7:25 0 Cleo", "7:31 5 Cleo"]
  expect stops(house, car: 1).is_empty() and stops(house, car: 2).is_empty()
}

test "a car that's left out keeps its floor and heading until a movement uses it" {
  house = duet_solo_duet()
  expect chimes(house, car: 1) == ["6:01 0 Bruno", "6:08 6 Bruno", "8:07 0 Femi", "8:13 5 Femi"]
  expect chimes(house).has("7:15 4 Dev")
  expect play_out(house)[60..120].all(it => it.cars[1] == Car { floor: 6, heading: :up })
}

test "a car that's left out finishes the calls that it has, and takes no more" (policy: Policy) {
  house = under(policy, busy_duet_then_solo(), from: 60)
  expect chimes(house, car: 1) == ["6:56 0 Bruno", "7:03 6 Bruno", "7:10 0 Dev", "7:15 4 Dev"]
  expect chimes(house).last() == "7:12 1 Esme"
}

test "a car that's left out serves its riders under each minute's policy, and then parks" {
  arrivals: List<(Apartment, Minute)> = [(1, 57), (1, 57), (1, 57), (8, 57), (4, 57), (6, 57)]
  duet = House { ..one_at_a_time(arrivals, 2), capacity: 3 }
  solo = from_minute(duet, 60, it => it.cars = 1)
  endings: List<(Policy, List<Text>, Minute)> = [
    (:oldest, ["6:58 0 Dev", "7:07 8 Dev", "7:12 4 Esme", "7:15 6 Femi"], 76),
    (:sweep, ["6:58 0 Dev", "7:03 4 Esme", "7:06 6 Femi", "7:09 8 Dev"], 70),
  ]

  for (policy, heard, parks_at) in endings {
    house = under(policy, solo, from: 60)
    expect chimes(house, car: 1) == heard
    last_stop = stops(house, car: 1).last()
    for minute, scene in play_out(house) {
      expect scene.is_parked(house, minute, 1) == (minute >= parks_at)
      if minute >= parks_at { expect scene.cars[1].floor == last_stop }
    }
  }
}

test "nobody joins the queue for a car that's left out, though it has room" {
  var house = House { ..one_at_a_time([(8, 55), (6, 59), (2, 60)], 2), capacity: 4 }
  expect play_out(house)[60].places[2].trip()?.car == 1
  house = from_minute(house, 60, it => it.cars = 1)
  expect play_out(house)[60].places.filter_map(place => place.trip()?.car) == [0, 1, 0]
}
