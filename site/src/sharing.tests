import test_tabs { css, open_blank_tab, open_tab }
import ./examples { Example }
import ./movement { Movements, Settings }
import ./pages {
  evenings_on_offer, fragment_with, has_tally, initials, link_with, open_house, saved_house,
  share_with_friend,
}
import ./samples { cars_of, change_of_key, duet_solo_duet, two_neighbors, unruly_house }
import ./surprise { surprise_house }

test "a link brings back the same house" (seed: Int, name: Text) {
  var house = surprise_house(seed)
  house.residents[0].rename(name)
  expect from_fragment(to_fragment(house)) == house
}

test "a link can't bring a blank name or a huge one" {
  name = each("", "x".repeat(5000))
  expect from_fragment(fragment_with(json.encode(two_neighbors()).replace("Ada", name))) is none
}

test "a friend who opens the link gets the evening" with test_tabs {
  tab = open_house(two_neighbors())
  friend = share_with_friend(tab)
  expect initials(friend) == "AABBAAAA" and friend.address() == "/"
}

test "a link asks before it replaces someone's own evening" with test_tabs {
  tab = open_house(two_neighbors())
  link = "/#{to_fragment(Example.owls.house())}"
  tab.visit(link)
  tab.click("Keep mine")
  expect saved_house(tab) == two_neighbors()
  tab.visit(link)
  tab.click("Open it")
  expect saved_house(tab) == Example.owls.house()
  tab.click("Undo")
  expect saved_house(tab) == two_neighbors()
}

test "a link that was cut short changes nothing" with test_tabs {
  tab = open_house(two_neighbors())
  tab.visit("/#{to_fragment(Example.owls.house()).first_bytes(200)}")
  expect tab.is_visible("That link is damaged, so it wasn’t opened.")
  expect saved_house(tab) == two_neighbors()
}

// Night owls, as the page wrote it before there were movements.
const old_owls = `{"pitches":[52,57,60,64,65,69,71,72,76],"residents":[{"id":0,"name":"Ada","home":3,"schedule":{"times":[0,70,120,230,280,350],"hosts":[6,8]}},{"id":1,"name":"Bruno","home":6,"schedule":{"times":[22,150,200,300,326,344],"hosts":[1,3]}},{"id":2,"name":"Cleo","home":1,"schedule":{"times":[46,90,120,246,280,355],"hosts":[6,8]}},{"id":3,"name":"Dev","home":8,"schedule":{"times":[100,164,210,320],"hosts":[1]}},{"id":4,"name":"Esme","home":4,"schedule":{"times":[130,180,200,260,290,310],"hosts":[3,8]}}],"policy":"nearest","cars":1,"capacity":4,"rings_in_passing":true}`

test "an old link opens as one movement, which is still written in the same way" {
  house = from_fragment(fragment_with(old_owls)) else panic("the link wasn't read")
  expect house.movements
    == Movements(Settings(:hirajoshi, policy: :nearest, rings_in_passing: true, cars: 1))
  expect house == Example.owls.house() and json.encode(house) == old_owls
}

test "a link brings its movements, unless one of them is too short" with test_tabs {
  var house = change_of_key()
  expect house.movements.split(135) is none
  tab = open_tab("/#{to_fragment(house)}")
  expect saved_house(tab) == house
  tab.visit(link_with(json.encode(house).replace(`"start":135`, `"start":130`)))
  expect tab.is_visible("That link is damaged, so it wasn’t opened.") and saved_house(tab) == house
}

// Suite in three keys, and Rooftop party split at 8:00, as the page wrote them when an evening had
// one number of cars.
const old_suite = `{"pitches":[55,60,62,64,65,67,69,71,72],"residents":[{"id":0,"name":"Ada","home":8,"schedule":{"times":[0,58,96,122,186,252,300,350],"hosts":[1,4,5]}},{"id":1,"name":"Bruno","home":1,"schedule":{"times":[0,122,186,250,300,355],"hosts":[4,5]}},{"id":2,"name":"Cleo","home":7,"schedule":{"times":[24,58,96,122,186,252,300,330],"hosts":[1,4,5]}},{"id":3,"name":"Dev","home":2,"schedule":{"times":[0,58,96,122,186,250,300,338],"hosts":[1,4,5]}},{"id":4,"name":"Esme","home":6,"schedule":{"times":[24,58,96,122,186,246,300,342],"hosts":[1,4,5]}},{"id":5,"name":"Femi","home":3,"schedule":{"times":[0,58,96,122,186,250,300,346],"hosts":[1,4,5]}},{"id":6,"name":"Greta","home":5,"schedule":{"times":[0,58,96,334],"hosts":[1]}},{"id":7,"name":"Hugo","home":4,"schedule":{"times":[0,326],"hosts":[]}},{"id":8,"name":"Ines","home":1,"schedule":{"times":[24,232],"hosts":[]}},{"id":9,"name":"Jun","home":4,"schedule":{"times":[35,236],"hosts":[]}}],"policy":"sweep","cars":1,"capacity":6,"rings_in_passing":false,"later_movements":[{"start":120,"settings":{"pitches":[50,57,62,65,67,69,72,74,77],"policy":"oldest","rings_in_passing":false}},{"start":240,"settings":{"pitches":[52,57,60,64,65,69,71,72,76],"policy":"nearest","rings_in_passing":true}}]}`
const old_rooftop = `{"pitches":[50,57,62,65,67,69,72,74,77],"residents":[{"id":0,"name":"Ada","home":8,"schedule":{"times":[0,268,310,350],"hosts":[2]}},{"id":1,"name":"Bruno","home":2,"schedule":{"times":[0,90,200,355],"hosts":[8]}},{"id":2,"name":"Cleo","home":6,"schedule":{"times":[0,40,72,104,200,250,310,336],"hosts":[2,8,2]}},{"id":3,"name":"Dev","home":3,"schedule":{"times":[0,110,200,232,280,320],"hosts":[8,6]}},{"id":4,"name":"Esme","home":7,"schedule":{"times":[18,56,84,126,216,256,310,340],"hosts":[3,8,2]}},{"id":5,"name":"Femi","home":1,"schedule":{"times":[18,96,160,190,216,300],"hosts":[8,8]}},{"id":6,"name":"Greta","home":5,"schedule":{"times":[18,136,216,290],"hosts":[8]}},{"id":7,"name":"Hugo","home":4,"schedule":{"times":[18,60,84,118,176,262,310,344],"hosts":[1,8,2]}},{"id":8,"name":"Ines","home":1,"schedule":{"times":[46,146,236,284],"hosts":[8]}},{"id":9,"name":"Jun","home":7,"schedule":{"times":[46,86,176,276,322,346],"hosts":[8,2]}},{"id":10,"name":"Kofi","home":3,"schedule":{"times":[46,100,160,184,236,306],"hosts":[8,8]}},{"id":11,"name":"Lena","home":5,"schedule":{"times":[70,112,236,286,322,348],"hosts":[8,2]}},{"id":12,"name":"Mateo","home":4,"schedule":{"times":[140,166,200,296],"hosts":[8]}},{"id":13,"name":"Noor","home":6,"schedule":{"times":[140,170,216,330],"hosts":[8]}}],"policy":"oldest","cars":3,"capacity":4,"rings_in_passing":false,"later_movements":[{"start":120,"settings":{"pitches":[50,57,62,65,67,69,72,74,77],"policy":"oldest","rings_in_passing":false}}]}`

test "a link with one number of cars opens as it did, and is written in the same way"
    with test_tabs {
  tab = open_tab(link_with(old_suite))
  expect has_tally(tab, 62, 38) and saved_house(tab) == Example.suite.house()
  expect cars_of(saved_house(tab)) == [1, 1, 1] and tab.stored(:local, "house") == old_suite
}

test "a save with one number of cars opens as it did, and is written in the same way"
    with test_tabs {
  tab = open_blank_tab()
  tab.store(:local, "house", old_rooftop)
  tab.visit("/")
  expect has_tally(tab, 105, 28) and json.encode(saved_house(tab)) == old_rooftop
  expect cars_of(saved_house(tab)) == [3, 3]
}

test "a kept evening with one number of cars gives that to every movement" with test_tabs {
  tab = open_blank_tab()
  tab.store(:local, "shelf", "[{old_rooftop},{old_suite}]")
  tab.visit("/")
  expect evenings_on_offer(tab).map(it => cars_of(it)) == [[3, 3], [1, 1, 1]]
}

test "a link brings back every movement's cars" (seed: Int) {
  expect from_fragment(to_fragment(unruly_house(seed))) == unruly_house(seed)
}

test "a link that gives a movement no cars, or four, is damaged" with test_tabs {
  (first, second) = (`"cars":2`, `"cars":1`)
  damaged = json.encode(duet_solo_duet()).replace(each(first, second), `"cars":` + each("0", "4"))
  tab = open_house(two_neighbors())
  tab.visit(link_with(damaged))
  expect tab.is_visible("That link is damaged, so it wasn’t opened.")
  expect saved_house(tab) == two_neighbors()
}
