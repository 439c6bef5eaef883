// What one tab may do to the work of another. test/two-tabs.mjs tries a real browser's storage.
import json
import random
import test_tabs { BrowserTab, open_tab }
import ./edits { make, ways_to_save }
import ./examples { Example }
import ./house { House }
import ./pages {
  delete_kept, evenings_on_offer, kept_labels, notices, open_another, open_house, saved_house,
  shown_house, tab_that_asks,
}
import ./samples { ada_alone, names_in, two_cars, two_neighbors, under, with_cars, with_split }
import ./shelf { Kept }

with test_tabs

test "two tabs keep each other's changes, and Undo can't erase them" {
  tab = open_house(two_neighbors())
  other = open_tab("/")
  tab.click("Cars: 3")
  other.click("Oldest call")
  expect saved_house(tab) == under(:oldest, with_cars(3, two_neighbors()))
  expect tab.is_disabled("Undo") and other.is_enabled("Undo")
}

// The first tab couldn't save Bruno. The second has since saved Night owls with a sixth resident.
fn tabs_that_differ() -> (BrowserTab, BrowserTab) {
  (tab, other) = (open_house(ada_alone()), open_tab("/"))
  tab.set_storage_full(true)
  tab.click("Move someone in")
  tab.set_storage_full(false)
  for target in ["Evenings", "Night owls", "Move someone in"] { other.click(target) }
  (tab, other)
}

test "an edit first keeps the evening that another tab has saved" {
  (tab, other) = tabs_that_differ()
  owls = saved_house(other)
  tab.click("People per car: 2")
  expect names_in(saved_house(tab)) == ["Ada", "Bruno"] and saved_house(tab).capacity == 2
  offered: List<Text> = ["Your evening 1, with 1 resident", "Your evening 2, with 6 residents"]
  expect kept_labels(tab) == offered and kept_labels(other) == offered and notices(tab) == 0
  tab.reload()
  expect evenings_on_offer(tab) == [ada_alone(), owls]
}

test "a tab with an unsaved edit keeps its Undo, which first keeps the other tab's evening" {
  (tab, other) = tabs_that_differ()
  expect names_in(shown_house(tab)) == ["Ada", "Bruno"] and notices(tab) == 1
  tab.click("Undo")
  expect shown_house(tab) == ada_alone() and shown_house(other) == ada_alone() and notices(tab) == 0
  expect kept_labels(tab) == ["Your evening 1, with 1 resident", "Your evening 2, with 6 residents"]
}

// Whether a new tab could open this evening.
fn survives(tab: BrowserTab, house: House) -> Bool {
  kept = json.decode<List<Kept>>(tab.stored(:local, "shelf") else "[]")
  house == saved_house(tab)
    or kept.any(it => it.house == house)
    or Example.all.any(it => it.house() == house)
}

// The seeds are listed, since a run takes seconds.
test "two tabs replace only what they've shown, and tell of every edit that isn't saved" {
  set_time_limit(120s)
  var rng = random.new(each(0..6))
  tabs = [open_house(ada_alone()), open_tab("/")]
  var shown: List<List<House>> = [[], []]
  for _ in 0..12 {
    (which, change) = (rng.below(2), ways_to_save[rng.below(ways_to_save.size)])
    tab = tabs[which]
    tab.set_storage_full(rng.chance(0.4))
    shown[which].push(shown_house(tab))
    before = saved_house(tab)
    make(tab, change, shown_house(tab))
    expect shown[which].has(before) or survives(tab, before)
    shown[which].push(shown_house(tab))
    expect shown[which].last() == saved_house(tab) or notices(tab) == 1
  }
}

test "no kind of edit wipes out a save that its tab has missed, as a frozen one does" {
  set_time_limit(120s)
  tab = open_house(ada_alone())
  for at, change in ways_to_save {
    missed = with_split(15 * at, two_cars())
    tab.store(:local, "house", json.encode(missed), is_heard: false)
    make(tab, change, shown_house(tab))
    expect saved_house(tab) == shown_house(tab) and survives(tab, missed)
  }
}

test "an edit that replaces a save that its tab has missed leaves that tab's Undo" {
  tab = open_house(ada_alone())
  tab.click("People per car: 2")
  tab.store(:local, "house", each(json.encode(two_cars()), "?"), is_heard: false)
  tab.set_storage_full(each(false, true))
  tab.click("People per car: 3")
  for capacity in [2, 4] {
    tab.click("Undo")
    expect shown_house(tab) == House { ..ada_alone(), capacity }
  }
}

test "neither Open anyway nor a deletion gives up an evening that only another tab has shown" {
  (tab, other) = tabs_that_differ()
  owls = saved_house(other)
  if each(false, true) {
    tab.set_storage_full(true)
    for target in ["Surprise me", "Open anyway"] { tab.click(target) }
    tab.set_storage_full(false)
  }

  delete_kept(tab, "Your evening 1, with 1 resident")
  expect saved_house(tab) == shown_house(tab) and survives(tab, owls)
}

test "Open anyway doesn't give up what another tab has made since the question" {
  tab = tab_that_asks()
  tab.store(:local, "house", json.encode(two_cars()))
  tab.click("Open anyway")
  tab.click("Keep mine")
  expect shown_house(tab) == two_cars()
}

test "a tab that couldn't save keeps what another has made and kept since" {
  tab = tab_that_asks()
  tab.click("Open anyway")
  tab.set_storage_full(false)
  other = open_another(tab, :link_in_new_tab)
  other.click("Cars: 1")
  _ = open_another(tab, :example)
  tab.reload()
  expect evenings_on_offer(tab) == [two_neighbors(), with_cars(1, two_cars())]
}

test "a tab that has missed another's saves loses none of them by opening an evening" {
  tab = open_tab("/")
  tab.store(:local, "house", json.encode(two_neighbors()), is_heard: false)
  tab.store(:local, "shelf", json.encode([two_cars()]), is_heard: false)
  tab.click("Surprise me")
  expect evenings_on_offer(tab) == [two_cars(), two_neighbors()]
}
