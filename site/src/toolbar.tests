import json
import test_tabs { css, open_blank_tab, open_tab }
import ./pages { open_house, saved_house, shown_house }
import ./samples { two_neighbors }

with test_tabs

test "opening another evening can be undone and redone" {
  tab = open_house(two_neighbors())
  expect tab.is_disabled("Undo")
  tab.click("Evenings")
  tab.click("Empty house")
  expect tab.is_visible("Nobody lives here yet") and tab.is_visible("The house is quiet.")
  tab.click("Undo")
  expect saved_house(tab) == two_neighbors() and tab.is_disabled("Undo")
  tab.click("Redo")
  expect tab.count(css(".person")) == 0 and tab.is_disabled("Redo")
}

test "each surprise is new, and the keys go back and forth between them" {
  tab = open_house(two_neighbors())
  tab.click("Surprise me")
  first = saved_house(tab)
  tab.click("Surprise me")
  second = saved_house(tab)
  tab.press("ctrl+z")
  expect second != first and saved_house(tab) == first
  tab.press("ctrl+shift+z")
  expect saved_house(tab) == second
}

test "a change outlasts a reload" {
  tab = open_house(two_neighbors())
  tab.click("Cars: 3")
  tab.reload()
  expect tab.count(css(".car")) == 3
}

test "two tabs keep each other's changes, and Undo can't erase them" {
  tab = open_house(two_neighbors())
  other = open_tab("/")
  tab.click("Cars: 3")
  other.click("Oldest call")
  expect saved_house(tab) == House { ..two_neighbors(), cars: 3, policy: :oldest }
  expect tab.is_disabled("Undo") and other.is_enabled("Undo")
}

test "a damaged save opens the first example" {
  tab = open_blank_tab()
  tab.store(:local, "house", `{"pitches":[],"residents":[]}`)
  tab.visit("/")
  expect tab.count(css(".threads")) == 12
}

const house_notice = "Your saved evening couldn’t be read."

test "a save that was cut off opens the supper, and says so" {
  tab = open_blank_tab()
  tab.store(:local, "house", json.encode(two_neighbors()).first_bytes(60))
  tab.visit("/")
  expect tab.is_visible(house_notice) and shown_house(tab) == Example.supper.house()
}
