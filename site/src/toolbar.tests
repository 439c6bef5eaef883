import json
import test_tabs { css, open_blank_tab, open_tab, wait }
import ./pages { link_to, open_house, saved_house, shown_house }
import ./samples { two_neighbors, under, with_cars }

with test_tabs

test "opening another evening can be undone and redone" {
  tab = open_house(two_neighbors())
  expect tab.is_disabled("Undo")
  tab.click("Evenings")
  tab.click("Empty house")
  expect tab.is_visible("Nobody lives here yet") and tab.is_visible("The house is quiet.")
  tab.click("Undo")
  expect saved_house(tab) == two_neighbors() and tab.is_disabled("Undo")
  tab.click("Redo")
  expect tab.count(css(".person")) == 0 and tab.is_disabled("Redo")
}

test "each surprise is new, and the keys go back and forth between them" {
  tab = open_house(two_neighbors())
  tab.click("Surprise me")
  first = saved_house(tab)
  tab.click("Surprise me")
  second = saved_house(tab)
  tab.press("ctrl+z")
  expect second != first and saved_house(tab) == first
  tab.press("ctrl+shift+z")
  expect saved_house(tab) == second
}

test "a change outlasts a reload" {
  tab = open_house(two_neighbors())
  tab.click("Cars: 3")
  tab.reload()
  expect tab.count(css(".car")) == 3
}

test "two tabs keep each other's changes, and Undo can't erase them" {
  tab = open_house(two_neighbors())
  other = open_tab("/")
  tab.click("Cars: 3")
  other.click("Oldest call")
  expect saved_house(tab) == under(:oldest, with_cars(3, two_neighbors()))
  expect tab.is_disabled("Undo") and other.is_enabled("Undo")
}

test "a damaged save opens the first example" {
  tab = open_blank_tab()
  tab.store(:local, "house", `{"pitches":[],"residents":[]}`)
  tab.visit("/")
  expect tab.count(css(".threads")) == 12
}

const house_notice = "Your saved evening couldn’t be read."
const shelf_notice = "Your kept evenings couldn’t be read."

test "a save that was cut off opens the supper, and says so" {
  tab = open_blank_tab()
  tab.store(:local, "house", json.encode(two_neighbors()).first_bytes(60))
  tab.visit("/")
  expect tab.is_visible(house_notice) and shown_house(tab) == Example.supper.house()
}

test "whatever the page has saved and can't read gets a notice, until that's dismissed" {
  tab = open_house(two_neighbors())
  tab.click("Surprise me")

  // Anything more that the page comes to save has to be tried here too.
  notices: List<(Text, Text)> = [("house", house_notice), ("shelf", shelf_notice)]
  expect tab.stored_keys(:local) == notices.map(it => it.0)
  (name, notice) = notices[each(0..notices.size)]
  saved = tab.stored(:local, name) else panic("nothing was saved")
  damaged = each("", saved.first_bytes(60), saved.replace(`"cars":`, `"cars":9`))
  tab.store(:local, name, damaged, is_heard: false)
  tab.reload()
  tab.click("Cars: 1")
  tab.click("Surprise me")
  wait(1h)
  expect notices.filter(it => tab.is_visible(it.1)) == [(name, notice)]
  expect tab.stored(:local, "{name}.unread") == damaged
  tab.click("Dismiss")
  expect not tab.is_visible(notice)
}

test "damage is reported though a link replaces it at once, or it comes while the page is open" {
  tab = open_house(two_neighbors())
  tab.store(:local, "house", "?")
  expect tab.is_visible(house_notice)
  linked = open_tab(link_to(two_neighbors()))
  expect linked.is_visible(house_notice) and saved_house(linked) == two_neighbors()
}

test "there's no notice on a first visit, or if all that's saved can be read" {
  tab = if each(false, true) {
    open_house(two_neighbors(), kept: [two_neighbors()])
  } else {
    open_tab("/")
  }

  expect tab.count(css(".toast")) == 0
}

test "Undo goes back 200 steps" {
  set_time_limit(120s)
  tab = open_house(House([]))
  for step in 0..=200 { tab.click("People per car: {1 + step % 3}") }
  for _ in 0..199 { tab.press("ctrl+z") }
  expect saved_house(tab).capacity == 2
  tab.click("Undo")
  expect saved_house(tab).capacity == 1 and tab.is_disabled("Undo")
}
