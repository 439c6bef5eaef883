import test_tabs { BrowserTab, role }
import ./pages { open_house, saved_house }
import ./samples { two_neighbors }

with test_tabs

// Opens each evening in the menu, and returns their houses.
fn evenings_on_offer(tab: BrowserTab) -> List<House> {
  tab.click("Evenings")
  labels = tab.texts(role(:menuitem))
  tab.press("escape")
  var houses = List<House>()
  for label in labels {
    tab.click("Evenings")
    tab.click(label)
    houses.push(saved_house(tab))
  }

  houses
}

test "someone's own evening outlasts a surprise and a reload" {
  tab = open_house(two_neighbors())
  tab.click("Surprise me")
  tab.reload()
  expect evenings_on_offer(tab).has(two_neighbors())
}
