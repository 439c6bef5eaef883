// Edits that can't be saved. test/full-storage.mjs tries a real browser's storage.
import json
import random
import test_tabs { BrowserTab, open_tab, wait }
import ./edits { make, ways_to_save }
import ./examples { Example }
import ./house { House }
import ./pages { evenings_on_offer, kept_labels, open_house, saved_house, shown_house, split_at }
import ./samples { ada_alone, two_cars, two_neighbors, with_split }
import ./shelf { Kept }

with test_tabs

// How many say that an edit wasn't saved.
fn notices(tab: BrowserTab) -> Int {
  tab.screen().split_text("Your changes couldn't be saved on this device.").list().size - 1
}

fn delete_kept(tab: BrowserTab, label: Str) {
  for target in ["Kept evenings", "Delete {label}", "Delete it", "Done"] { tab.click(target) }
}

fn names(house: House) -> List<Text> { house.residents.map(it => copy it.name) }

test "each edit that isn't saved brings the notice back, until a deletion makes room" {
  tab = open_house(ada_alone(), kept: [two_neighbors(), two_cars()])
  tab.set_storage_full(true)
  tab.click("Move someone in")
  tab.click("Dismiss")
  expect notices(tab) == 0
  tab.click("Move someone in")
  expect notices(tab) == 1
  split_at(tab, [120])
  expect notices(tab) == 1
  tab.set_storage_full(false)
  delete_kept(tab, "Your evening 1, with 2 residents")
  expect notices(tab) == 0
  tab.reload()
  house = shown_house(tab)
  expect names(house) == ["Ada", "Bruno", "Cleo"]
  expect house.movements.all.map(it => it.start) == [0, 120]
}

// Any other toast has gone by then.
fn dismiss(tab: BrowserTab) {
  wait(10s)
  tab.click("Dismiss")
}

type Room = none_made | by_deleting | elsewhere

test "after any edit, the open evening is saved or there's one notice that it isn't" {
  set_time_limit(120s)
  (room, dismisses) = (Room.all[each(0..Room.all.size)], each(true, false))
  kept = List.filled_by(ways_to_save.size, at => with_split(15 * at, two_cars()))
  tab = open_house(ada_alone(), kept: kept)
  for at, change in ways_to_save {
    tab.set_storage_full(true)
    make(tab, change, shown_house(tab))
    expect notices(tab) == if saved_house(tab) == shown_house(tab) { 0 } else { 1 }
    if dismisses and notices(tab) == 1 { dismiss(tab) }
    if room == :none_made { continue }

    tab.set_storage_full(false)
    if room == :elsewhere {
      make(tab, change, shown_house(tab))
    } else {
      delete_kept(tab, "Your evening {at + 1}, with 3 residents")
    }

    expect saved_house(tab) == shown_house(tab) and notices(tab) == 0
  }
}

test "Try again saves the open evening if there's room, and otherwise leaves the notice" {
  tab = open_house(ada_alone())
  tab.set_storage_full(true)
  for target in ["Move someone in", "Try again"] { tab.click(target) }
  expect notices(tab) == 1 and saved_house(tab) == ada_alone()
  tab.set_storage_full(false)
  wait(1s)
  tab.click("Try again")
  expect notices(tab) == 0 and names(saved_house(tab)) == ["Ada", "Bruno"]
}

// The first tab couldn't save Bruno. The second has since saved Night owls with a sixth resident.
fn tabs_that_differ() -> (BrowserTab, BrowserTab) {
  (tab, other) = (open_house(ada_alone()), open_tab("/"))
  tab.set_storage_full(true)
  tab.click("Move someone in")
  tab.set_storage_full(false)
  for target in ["Evenings", "Night owls", "Move someone in"] { other.click(target) }
  (tab, other)
}

test "an edit first keeps the evening that another tab has saved" {
  (tab, other) = tabs_that_differ()
  owls = saved_house(other)
  tab.click("People per car: 2")
  expect names(saved_house(tab)) == ["Ada", "Bruno"] and saved_house(tab).capacity == 2
  offered: List<Text> = ["Your evening 1, with 1 resident", "Your evening 2, with 6 residents"]
  expect kept_labels(tab) == offered and kept_labels(other) == offered and notices(tab) == 0
  tab.reload()
  expect evenings_on_offer(tab) == [ada_alone(), owls]
}

// Whether a new tab could open this evening.
fn survives(tab: BrowserTab, house: House) -> Bool {
  kept = json.decode<List<Kept>>(tab.stored(:local, "shelf") else "[]")
  house == saved_house(tab)
    or kept.any(it => it.house == house)
    or Example.all.any(it => it.house() == house)
}

// The seeds are listed, since a run takes seconds.
test "two tabs replace only what they've shown, and tell of every edit that isn't saved" {
  set_time_limit(120s)
  var rng = random.new(each(0..6))
  tabs = [open_house(ada_alone()), open_tab("/")]
  var shown: List<List<House>> = [[], []]
  for _ in 0..12 {
    (which, change) = (rng.below(2), ways_to_save[rng.below(ways_to_save.size)])
    tab = tabs[which]
    tab.set_storage_full(rng.chance(0.4))
    shown[which].push(shown_house(tab))
    before = saved_house(tab)
    make(tab, change, shown_house(tab))
    expect shown[which].has(before) or survives(tab, before)
    shown[which].push(shown_house(tab))
    expect shown[which].last() == saved_house(tab) or notices(tab) == 1
  }
}

test "no kind of edit wipes out a save that its tab has missed, as a frozen one does" {
  set_time_limit(120s)
  tab = open_house(ada_alone())
  for at, change in ways_to_save {
    missed = with_split(15 * at, two_cars())
    tab.store(:local, "house", json.encode(missed), is_heard: false)
    make(tab, change, shown_house(tab))
    expect saved_house(tab) == shown_house(tab) and survives(tab, missed)
  }
}

test "neither Open anyway nor a deletion gives up an evening that only another tab has shown" {
  (tab, other) = tabs_that_differ()
  owls = saved_house(other)
  if each(false, true) {
    tab.set_storage_full(true)
    for target in ["Surprise me", "Open anyway"] { tab.click(target) }
    tab.set_storage_full(false)
  }

  delete_kept(tab, "Your evening 1, with 1 resident")
  expect saved_house(tab) == shown_house(tab) and survives(tab, owls)
}
