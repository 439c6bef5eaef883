import test_tabs { css, open_tab }
import ./examples { Example }
import ./pages { initials, open_house, saved_house }
import ./samples { two_neighbors }
import ./surprise { surprise_house }

test "a link brings back the same house" (seed: Int, name: Text) {
  var house = surprise_house(seed)
  house.residents[0].rename(name)
  expect from_fragment(to_fragment(house)) == house
}

test "a link can't bring a blank name or a huge one" {
  name = each("", "x".repeat(5000))
  expect from_fragment(codec.base64_url(json.encode(two_neighbors()).replace("Ada", name))) is none
}

test "a friend who opens the link gets the evening" with test_tabs {
  tab = open_house(two_neighbors())
  tab.click("Copy link")
  link = tab.copied() else panic("nothing was copied")
  friend = open_tab("/#{link.cut('#').1 else ""}", browser: "friend")
  expect initials(friend) == "AABBAAAA" and friend.address() == "/"
}

test "a link asks before it replaces someone's own evening" with test_tabs {
  tab = open_house(two_neighbors())
  link = "/#{to_fragment(Example.owls.house())}"
  tab.visit(link)
  tab.click("Keep mine")
  expect saved_house(tab) == two_neighbors()
  tab.visit(link)
  tab.click("Open it")
  expect saved_house(tab) == Example.owls.house()
  tab.click("Undo")
  expect saved_house(tab) == two_neighbors()
}

test "a link that was cut short changes nothing" with test_tabs {
  tab = open_house(two_neighbors())
  tab.visit("/#{to_fragment(Example.owls.house()).first_bytes(200)}")
  expect tab.is_visible("That link is damaged, so it wasn’t opened.")
  expect saved_house(tab) == two_neighbors()
}
