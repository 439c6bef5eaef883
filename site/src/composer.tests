import codec
import json
import test_tabs { BrowserTab, open_tab, role }
import ./pages { open_house, saved_house }
import ./samples { two_cars, two_neighbors }

with test_tabs

// Opens each evening in the menu after the examples, and returns their houses.
fn evenings_on_offer(tab: BrowserTab) -> List<House> {
  tab.click("Evenings")
  labels = tab.texts(role(:menuitem))
  tab.press("escape")
  var houses = List<House>()
  for label in labels[Example.all.size..] {
    tab.click("Evenings")
    tab.click(label)
    houses.push(saved_house(tab))
  }

  houses
}

test "someone's own evening outlasts a surprise and a reload" {
  tab = open_house(two_neighbors())
  tab.click("Surprise me")
  tab.reload()
  expect evenings_on_offer(tab).has(two_neighbors())
}

type Opening = example | surprise | link | link_in_new_tab

// Returns the tab that it was opened in.
fn open_another(tab: BrowserTab, opening: Opening) -> BrowserTab {
  link = "/#{codec.base64_url(json.encode(two_cars()))}"
  match opening {
    :example => {
      tab.click("Evenings")
      tab.click("Night owls")
    }
    :surprise => tab.click("Surprise me")
    :link => {
      tab.visit(link)
      tab.click("Open it")
    }
    :link_in_new_tab => {
      other = open_tab(link)
      other.click("Open it")
      return other
    }
  }

  tab
}

test "every evening that someone worked on can be opened again, however it was replaced" {
  set_time_limit(120s)
  (opening, reloads_first) = (Opening.all[each(0..Opening.all.size)], each(false, true))
  var tab = open_house(two_neighbors()), made = List<House>()
  for capacity in [1, 3] {
    tab.click("People per car: {capacity}")
    made.push(saved_house(tab))
    if reloads_first { tab.reload() }
    tab = open_another(tab, opening)
  }

  tab.reload()
  on_offer = evenings_on_offer(tab)
  for house in made { expect on_offer.has(house) }
}

test "an evening is kept once, and browsing keeps nothing more" {
  tab = open_house(two_neighbors())
  for opening in [Opening.surprise, :surprise, :link, :example] { _ = open_another(tab, opening) }
  for label in ["Your evening 1, with 2 residents", "Empty house"] {
    tab.reload()
    tab.click("Evenings")
    tab.click(label)
  }

  tab.click("Evenings")
  expect tab.texts(role(:menuitem))[Example.all.size..] == ["Your evening 1, with 2 residents"]
}

test "an evening that full storage can't keep outlasts Surprise me, an edit and a reload" {
  tab = open_tab("/")
  tab.click("Cars: 3")
  tab.set_storage_full(true)
  tab.click("Surprise me")
  tab.press("escape")
  tab.set_storage_full(false)
  tab.click("People per car: 2")
  tab.reload()
  expect saved_house(tab) == House { ..Example.supper.house(), cars: 3, capacity: 2 }
}
