import codec
import json
import test_tabs { BrowserTab, open_tab, role }
import ./pages { Listener, open_house, saved_house, shown_house }
import ./samples { two_cars, two_neighbors }
import ./speaker { Speaker }

with test_tabs

// Opens each evening in the menu after the examples, and returns their houses.
fn evenings_on_offer(tab: BrowserTab) -> List<House> {
  tab.click("Evenings")
  labels = tab.texts(role(:menuitem))
  tab.press("escape")
  var houses = List<House>()
  for label in labels[Example.all.size..] {
    tab.click("Evenings")
    tab.click(label)
    houses.push(saved_house(tab))
  }

  houses
}

test "someone's own evening outlasts a surprise and a reload" {
  tab = open_house(two_neighbors())
  tab.click("Surprise me")
  tab.reload()
  expect evenings_on_offer(tab).has(two_neighbors())
}

type Opening = example | surprise | link | link_in_new_tab | kept

fn open_with_one_kept() -> BrowserTab {
  open_house(two_neighbors(), kept: [House { ..two_cars(), cars: 3 }])
}

// Returns the tab that it was opened in.
fn open_another(tab: BrowserTab, opening: Opening) -> BrowserTab {
  link = "/#{codec.base64_url(json.encode(two_cars()))}"
  match opening {
    :example => {
      tab.click("Evenings")
      tab.click("Night owls")
    }
    :surprise => tab.click("Surprise me")
    :link => {
      tab.visit(link)
      tab.click("Open it")
    }
    :link_in_new_tab => {
      other = open_tab(link)
      other.click("Open it")
      return other
    }
    :kept => {
      tab.click("Evenings")
      tab.click("Your evening 1, with 3 residents")
    }
  }

  tab
}

test "every evening that someone worked on can be opened again, however it was replaced" {
  set_time_limit(120s)
  (opening, reloads_first) = (Opening.all[each(0..Opening.all.size)], each(false, true))
  var tab = open_with_one_kept(), made = List<House>()
  for capacity in [1, 3] {
    tab.click("People per car: {capacity}")
    made.push(saved_house(tab))
    if reloads_first { tab.reload() }
    tab = open_another(tab, opening)
  }

  tab.reload()
  on_offer = evenings_on_offer(tab)
  for house in made { expect on_offer.has(house) }
}

test "an evening is kept once, and browsing keeps nothing more" {
  tab = open_house(two_neighbors())
  for opening in [Opening.surprise, :surprise, :link, :example] { _ = open_another(tab, opening) }
  for label in ["Your evening 1, with 2 residents", "Empty house"] {
    tab.reload()
    tab.click("Evenings")
    tab.click(label)
  }

  tab.click("Evenings")
  expect tab.texts(role(:menuitem))[Example.all.size..] == ["Your evening 1, with 2 residents"]
}

test "an evening that full storage can't keep outlasts Surprise me, an edit and a reload" {
  tab = open_tab("/")
  tab.click("Cars: 3")
  tab.set_storage_full(true)
  tab.click("Surprise me")
  tab.press("escape")
  tab.set_storage_full(false)
  tab.click("People per car: 2")
  tab.reload()
  expect saved_house(tab) == House { ..Example.supper.house(), cars: 3, capacity: 2 }
}

type Answer = keep_mine | escape | open_anyway

// Someone may edit the evening, and then opens another in the same tab.
data Round {
  skips_edit: Bool,
  has_room_to_edit: Bool,
  has_room_to_open: Bool,
  opening: Opening,
  answer: Answer,
  reloads: Bool,
} where opening != :link_in_new_tab

type Rounds = List<Round> where 1 <= it.size <= 3

test "an evening that someone worked on is replaced only once it's kept or given up" (
  rounds: Rounds,
) with Speaker = Listener {} {
  set_time_limit(120s)
  tab = open_with_one_kept()
  var worked_on: List<House> = [two_neighbors()], owed = List<House>()
  for number, round in rounds {
    if not round.skips_edit {
      tab.set_storage_full(not round.has_room_to_edit)
      tab.type("Floor 8 pitch", ["C3", "D3", "E3"][number])
      worked_on.push(shown_house(tab))
    }

    before = shown_house(tab)

    // A link to the open evening has nothing to offer.
    if round.opening == :link and before == two_cars() { continue }
    tab.set_storage_full(not round.has_room_to_open)
    _ = open_another(tab, round.opening)
    if tab.is_visible("Open anyway") {
      expect not round.has_room_to_open and not owed.has(before)
      match round.answer {
        :keep_mine => tab.click("Keep mine")
        :escape => tab.press("escape")
        :open_anyway => tab.click("Open anyway")
      }

      expect (shown_house(tab) != before) == (round.answer == :open_anyway)
    } else if worked_on.has(before) {
      owed.push(before)
    }

    if round.reloads { tab.reload() }
  }

  tab.reload()
  tab.set_storage_full(false)

  // An evening that survives only as the saved one would be lost at the next edit.
  tab.store(:local, "house", json.encode(Example.empty.house()))
  on_offer = evenings_on_offer(tab)
  for house in owed { expect on_offer.has(house) }
}
