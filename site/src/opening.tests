import json
import random
import test_tabs { BrowserTab, css, open_tab }
import ./examples { Example }
import ./pages {
  Listener, Opening, evenings_on_offer, kept_labels, link_to, open_another, open_house, saved_house,
  shown_house, tab_that_asks,
}
import ./samples { two_cars, two_neighbors, with_cars }
import ./speaker { Speaker }

with test_tabs

test "someone's own evening outlasts a surprise and a reload" {
  tab = open_house(two_neighbors())
  tab.click("Surprise me")
  tab.reload()
  expect evenings_on_offer(tab).has(two_neighbors())
}

fn open_with_one_kept() -> BrowserTab {
  open_house(two_neighbors(), kept: [with_cars(3, two_cars())])
}

test "every evening that someone worked on can be opened again, however it was replaced" {
  set_time_limit(120s)
  (opening, reloads_first) = (Opening.all[each(0..Opening.all.size)], each(false, true))
  var tab = open_with_one_kept(), made = List<House>()
  for capacity in [1, 3] {
    tab.click("People per car: {capacity}")
    made.push(saved_house(tab))
    if reloads_first { tab.reload() }
    tab = open_another(tab, opening)
  }

  tab.reload()
  on_offer = evenings_on_offer(tab)
  for house in made { expect on_offer.has(house) }
}

test "an evening is kept once, and browsing keeps nothing more" {
  tab = open_house(two_neighbors())
  for opening in [Opening.surprise, :surprise, :link, :example] { _ = open_another(tab, opening) }
  for label in ["Your evening 1, with 2 residents", "Empty house"] {
    tab.reload()
    tab.click("Evenings")
    tab.click(label)
  }

  expect kept_labels(tab) == ["Your evening 1, with 2 residents"]
}

test "an evening that full storage can't keep outlasts Surprise me, an edit and a reload" {
  tab = open_tab("/")
  tab.click("Cars: 3")
  tab.set_storage_full(true)
  tab.click("Surprise me")
  tab.press("escape")
  tab.set_storage_full(false)
  tab.click("People per car: 2")
  tab.reload()
  expect saved_house(tab) == House { ..with_cars(3, Example.supper.house()), capacity: 2 }
}

type Answer = keep_mine | escape | open_anyway

// In each round someone may edit the evening, and then opens another. The seeds are listed, since a
// run takes seconds.
test "an evening that someone worked on is replaced only once it's kept or given up"
    with Speaker = Listener {} {
  set_time_limit(120s)
  tab = open_with_one_kept()
  var worked_on: List<House> = [two_neighbors()], owed = List<House>()
  var rng = random.new(each(0..16))
  for pitch in ["C3", "D3", "E3"] {
    opening = [Opening.example, :surprise, :link, :kept][rng.below(4)]
    (is_full, answer) = (rng.chance(0.6), Answer.all[rng.below(3)])
    if rng.chance(0.7) {
      tab.set_storage_full(rng.chance(0.5))
      tab.type("Floor 8 pitch", pitch)
      worked_on.push(shown_house(tab))
    }

    before = shown_house(tab)

    // A link to the open evening has nothing to offer.
    if opening == :link and before == two_cars() { continue }
    tab.set_storage_full(is_full)
    _ = open_another(tab, opening)
    if tab.is_visible("Open anyway") {
      expect is_full and not owed.has(before)
      match answer {
        :keep_mine => tab.click("Keep mine")
        :escape => tab.press("escape")
        :open_anyway => tab.click("Open anyway")
      }

      expect (shown_house(tab) != before) == (answer == :open_anyway)
    } else if worked_on.has(before) {
      owed.push(before)
    }

    if rng.chance(0.3) { tab.reload() }
  }

  tab.reload()
  tab.set_storage_full(false)

  // An evening that survives only as the saved one would be lost at the next edit.
  tab.store(:local, "house", json.encode(Example.empty.house()))
  on_offer = evenings_on_offer(tab)
  for house in owed { expect on_offer.has(house) }
}

const question = "Your evening can’t be kept"

test "every way of opening an evening asks first if mine can't be kept" {
  first = open_with_one_kept()
  first.set_storage_full(true)
  tab = open_another(first, Opening.all[each(0..Opening.all.size)])
  expect tab.is_visible(question) and tab.is_focused("Keep mine")
  tab.click("Keep mine")
  expect shown_house(tab) == two_neighbors()
  tab.reload()
  expect shown_house(tab) == two_neighbors()
}

test "Open anyway opens the surprise, and Undo brings back an evening that still isn't kept" {
  tab = tab_that_asks()
  tab.click("Open anyway")
  expect shown_house(tab).residents.size >= 10
  tab.click("Undo")
  expect shown_house(tab) == two_neighbors() and evenings_on_offer(tab) == []
  tab.click("Surprise me")
  expect tab.is_visible(question)
}

test "full storage asks nothing about an unedited example or surprise, or one that's already kept" {
  tab = open_house(each(Example.supper.house(), two_neighbors()), kept: [two_neighbors()])
  tab.set_storage_full(true)
  for opening in [Opening.surprise, :example] { _ = open_another(tab, opening) }
  expect shown_house(tab) == Example.owls.house()
}

test "an evening is kept after all if there's room by the time of Open anyway" {
  tab = tab_that_asks()
  tab.set_storage_full(false)
  tab.click("Open anyway")
  expect evenings_on_offer(tab) == [two_neighbors()]
}

test "choosing the open evening does nothing, but a link to it closes the form and ends the loop" {
  tab = open_house(Example.owls.house())
  for target in ["Ada", "Loop this movement", "Evenings", "Night owls"] { tab.click(target) }
  expect tab.count(css(".planner")) == 1 and tab.is_checked("Loop this movement")
  expect tab.count(css(".toast")) == 0 and tab.is_disabled("Undo")

  tab.visit(link_to(Example.owls.house()))
  expect tab.count(css(".planner")) == 0 and not tab.is_checked("Loop this movement")
  expect tab.count(css(".toast, dialog")) == 0 and tab.is_disabled("Undo")
}
