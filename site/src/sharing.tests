import test_tabs { css, open_tab }
import ./examples { Example }
import ./movement { Movements, Settings }
import ./pages { initials, open_house, saved_house }
import ./samples { change_of_key, two_neighbors }
import ./surprise { surprise_house }

test "a link brings back the same house" (seed: Int, name: Text) {
  var house = surprise_house(seed)
  house.residents[0].rename(name)
  expect from_fragment(to_fragment(house)) == house
}

test "a link can't bring a blank name or a huge one" {
  name = each("", "x".repeat(5000))
  expect from_fragment(codec.base64_url(json.encode(two_neighbors()).replace("Ada", name))) is none
}

test "a friend who opens the link gets the evening" with test_tabs {
  tab = open_house(two_neighbors())
  tab.click("Copy link")
  link = tab.copied() else panic("nothing was copied")
  friend = open_tab("/#{link.cut('#').1 else ""}", browser: "friend")
  expect initials(friend) == "AABBAAAA" and friend.address() == "/"
}

test "a link asks before it replaces someone's own evening" with test_tabs {
  tab = open_house(two_neighbors())
  link = "/#{to_fragment(Example.owls.house())}"
  tab.visit(link)
  tab.click("Keep mine")
  expect saved_house(tab) == two_neighbors()
  tab.visit(link)
  tab.click("Open it")
  expect saved_house(tab) == Example.owls.house()
  tab.click("Undo")
  expect saved_house(tab) == two_neighbors()
}

test "a link that was cut short changes nothing" with test_tabs {
  tab = open_house(two_neighbors())
  tab.visit("/#{to_fragment(Example.owls.house()).first_bytes(200)}")
  expect tab.is_visible("That link is damaged, so it wasn’t opened.")
  expect saved_house(tab) == two_neighbors()
}

// Night owls, as the page wrote it before there were movements.
const old_owls = `{"pitches":[52,57,60,64,65,69,71,72,76],"residents":[{"id":0,"name":"Ada","home":3,"schedule":{"times":[0,70,120,230,280,350],"hosts":[6,8]}},{"id":1,"name":"Bruno","home":6,"schedule":{"times":[22,150,200,300,326,344],"hosts":[1,3]}},{"id":2,"name":"Cleo","home":1,"schedule":{"times":[46,90,120,246,280,355],"hosts":[6,8]}},{"id":3,"name":"Dev","home":8,"schedule":{"times":[100,164,210,320],"hosts":[1]}},{"id":4,"name":"Esme","home":4,"schedule":{"times":[130,180,200,260,290,310],"hosts":[3,8]}}],"policy":"nearest","cars":1,"capacity":4,"rings_in_passing":true}`

test "an old link opens as one movement, which is still written in the same way" {
  house = from_fragment(codec.base64_url(old_owls)) else panic("the link wasn't read")
  expect house.movements
    == Movements(Settings(:hirajoshi, policy: :nearest, rings_in_passing: true))
  expect house == Example.owls.house() and json.encode(house) == old_owls
}

test "a link brings its movements, unless one of them is too short" with test_tabs {
  var house = change_of_key()
  expect house.movements.split(135) is none
  tab = open_tab("/#{to_fragment(house)}")
  expect saved_house(tab) == house
  tab.visit("/#{codec.base64_url(json.encode(house).replace(`"start":135`, `"start":130`))}")
  expect tab.is_visible("That link is damaged, so it wasn’t opened.") and saved_house(tab) == house
}
