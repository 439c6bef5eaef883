// test/full-storage.mjs tries a real browser's storage, and tabs.tests has several tabs at once.
import json
import test_tabs { BrowserTab, css, open_blank_tab, open_tab, wait }
import ./edits { make, ways_to_save }
import ./examples { Example }
import ./pages {
  delete_kept, link_to, link_with, notices, open_house, saved_house, shown_house, split_at,
}
import ./samples { ada_alone, names_in, two_cars, two_neighbors, with_split }

with test_tabs

test "a change outlasts a reload" {
  tab = open_house(two_neighbors())
  tab.click("Cars: 3")
  tab.reload()
  expect tab.count(css(".car")) == 3
}

test "each edit that isn't saved brings the notice back, until a deletion makes room" {
  tab = open_house(ada_alone(), kept: [two_neighbors(), two_cars()])
  tab.set_storage_full(true)
  tab.click("Move someone in")
  tab.click("Dismiss")
  expect notices(tab) == 0
  tab.click("Move someone in")
  expect notices(tab) == 1
  split_at(tab, [120])
  expect notices(tab) == 1
  tab.set_storage_full(false)
  delete_kept(tab, "Your evening 1, with 2 residents")
  expect notices(tab) == 0
  tab.reload()
  house = shown_house(tab)
  expect names_in(house) == ["Ada", "Bruno", "Cleo"]
  expect house.movements.all.map(it => it.start) == [0, 120]
}

// Any other toast has gone by then.
fn dismiss(tab: BrowserTab) {
  wait(10s)
  tab.click("Dismiss")
}

type Room = none_made | by_deleting | elsewhere

test "after any edit, the open evening is saved or there's one notice that it isn't" {
  set_time_limit(120s)
  (room, dismisses) = (Room.all[each(0..Room.all.size)], each(true, false))
  kept = List.filled_by(ways_to_save.size, at => with_split(15 * at, two_cars()))
  tab = open_house(ada_alone(), kept: kept)
  for at, change in ways_to_save {
    tab.set_storage_full(true)
    make(tab, change, shown_house(tab))
    expect notices(tab) == if saved_house(tab) == shown_house(tab) { 0 } else { 1 }
    if dismisses and notices(tab) == 1 { dismiss(tab) }
    if room == :none_made { continue }

    tab.set_storage_full(false)
    if room == :elsewhere {
      make(tab, change, shown_house(tab))
    } else {
      delete_kept(tab, "Your evening {at + 1}, with 3 residents")
    }

    expect saved_house(tab) == shown_house(tab) and notices(tab) == 0
  }
}

test "Try again saves the open evening if there's room, and otherwise leaves the notice" {
  tab = open_house(ada_alone())
  tab.set_storage_full(true)
  for target in ["Move someone in", "Try again"] { tab.click(target) }
  expect notices(tab) == 1 and saved_house(tab) == ada_alone()
  tab.set_storage_full(false)
  wait(1s)
  tab.click("Try again")
  expect notices(tab) == 0 and names_in(saved_house(tab)) == ["Ada", "Bruno"]
}

test "a damaged save opens the first example" {
  tab = open_blank_tab()
  tab.store(:local, "house", `{"pitches":[],"residents":[]}`)
  tab.visit("/")
  expect tab.count(css(".threads")) == 12
}

const house_notice = "Your saved evening couldn’t be read."
const shelf_notice = "Your kept evenings couldn’t be read."

test "a save that was cut off opens the supper, and says so" {
  tab = open_blank_tab()
  tab.store(:local, "house", json.encode(two_neighbors()).first_bytes(60))
  tab.visit("/")
  expect tab.is_visible(house_notice) and shown_house(tab) == Example.supper.house()
}

test "whatever the page has saved and can't read gets a notice, until that's dismissed" {
  tab = open_house(two_neighbors())
  tab.click("Surprise me")

  // Anything more that the page comes to save has to be tried here too.
  notices: List<(Text, Text)> = [("house", house_notice), ("shelf", shelf_notice)]
  expect tab.stored_keys(:local) == notices.map(it => it.0)
  (name, notice) = notices[each(0..notices.size)]
  saved = tab.stored(:local, name) else panic("nothing was saved")
  damaged = each("", saved.first_bytes(60), saved.replace(`"cars":`, `"cars":9`))
  tab.store(:local, name, damaged, is_heard: false)
  tab.reload()
  tab.click("Cars: 1")
  tab.click("Surprise me")
  wait(1h)
  expect notices.filter(it => tab.is_visible(it.1)) == [(name, notice)]
  expect tab.stored(:local, "{name}.unread") == damaged
  tab.click("Dismiss")
  expect not tab.is_visible(notice)
}

test "damage is reported though a link replaces it at once, or it comes while the page is open" {
  tab = open_house(two_neighbors())
  tab.store(:local, "house", "?")
  expect tab.is_visible(house_notice)
  linked = open_tab(link_to(two_neighbors()))
  expect linked.is_visible(house_notice) and saved_house(linked) == two_neighbors()
}

test "if everything is damaged, there are three notices, with the link's on top" {
  tab = open_blank_tab()
  for name in ["house", "shelf"] { tab.store(:local, name, "?") }
  tab.visit(link_with("?"))
  expect tab.texts(css(".toast")).map(it => it.first_bytes(9))
    == ["That link", "Your kept", "Your save"]
}

test "there's no notice on a first visit, or if all that's saved can be read" {
  tab = if each(false, true) {
    open_house(two_neighbors(), kept: [two_neighbors()])
  } else {
    open_tab("/")
  }

  expect tab.count(css(".toast")) == 0
}
