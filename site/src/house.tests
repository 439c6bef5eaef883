fn house_of(count: Int) -> House {
  var house = House([])
  for _ in 0..count { house.move_in() }
  house
}

test "newcomers fill the emptiest floor, and take a name that's free" {
  var house = house_of(10)
  expect house.residents.map(resident => resident.home) == [1, 2, 3, 4, 5, 6, 7, 8, 1, 2]
  house.move_out(4)
  house.move_in()
  expect house.residents[9].name == "Esme" and house.residents[9].home == 5
}

test "a full house takes nobody else" { expect house_of(30).residents.size == 24 }

test "moving to a floor that one visits turns that visit round" {
  var resident = Resident(0, 2, Schedule { times: [0, 10, 20, 30, 40, 50], hosts: [5, 7] })
  resident.move_to(5)
  expect resident.home == 5 and resident.schedule.hosts == [2, 7]
}

test "a name is trimmed, and can't be blank" {
  var resident = Resident(1, 2, Schedule { times: [0, 50] })
  resident.rename(" Émile ")
  expect resident.name == "Émile" and resident.initial() == "É"
  resident.rename("  ")
  expect resident.name == "Bruno"
}

test "a tuning is recognized until one floor is changed" (tuning: Tuning) {
  var settings = copy House([], tuning: tuning).settings_at(0)
  expect settings.tuning() == tuning
  settings.pitches[3] += 1
  expect settings.tuning() is none
}

test "a saved house reads back, unless it has been made impossible" {
  saved = json.encode(house_of(2))
  expect json.try_decode<House>(saved) == house_of(2)
  (good, bad) = each(
    ("[5,350]", "[350,5]"),
    ("[5,350]", "[5]"),
    ("[5,350]", "[5,360]"),
    (`"id":1`, `"id":0`),
    (`"home":1`, `"home":0`),
    (`"capacity":4`, `"capacity":0`),
    ("[53,", "["),
    (`[5,350],"hosts":[]`, `[5,20,40,350],"hosts":[1]`),
  )
  expect json.try_decode<House>(saved.replace(good, bad)) is none
}

test "a name's initial is its whole first letter, in any script" {
  var resident = Resident(1, 2, Schedule { times: [0, 50] })
  (typed, initial) =
    each(("\u{3000}芽衣", "芽"), ("\u{a0}", "B"), ("E\u{301}mile", "E\u{301}"), ("🇧🇷 Bia", "🇧🇷"))
  resident.rename(typed)
  expect resident.initial() == initial
}

test "saved movements read back, unless they break a limit" {
  var house = house_of(1)
  for start in [120, 240] { expect house.movements.split(start) is none }
  house.movements.set(240, Settings(:dorian, policy: :oldest, rings_in_passing: true, cars: 3))
  saved = json.encode(house)
  expect json.try_decode<House>(saved) == house
  (good, bad) = each(
    (`"start":120`, `"start":14`),
    (`"start":240`, `"start":130`),
    (`"start":240`, `"start":60`),
    (`"start":240`, `"start":346`),
    (`"start":240,`, ""),
    ("[50,", "["),
    ("[50,", "[47,"),
    (`"cars":3`, `"cars":0`),
    (`"cars":3`, `"cars":4`),
  )
  expect json.try_decode<House>(saved.replace(good, bad)) is none
}
