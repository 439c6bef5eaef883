// Edits that can't be saved. test/full-storage.mjs tries a real browser's storage.
import test_tabs { BrowserTab }
import ./house { House }
import ./pages { open_house, shown_house, split_at }
import ./samples { ada_alone, two_cars, two_neighbors }

with test_tabs

// How many say that an edit wasn't saved.
fn notices(tab: BrowserTab) -> Int {
  tab.screen().split_text("Your changes couldn't be saved on this device.").list().size - 1
}

fn delete_kept(tab: BrowserTab, label: Str) {
  for target in ["Kept evenings", "Delete {label}", "Delete it", "Done"] { tab.click(target) }
}

fn names(house: House) -> List<Text> { house.residents.map(it => copy it.name) }

test "each edit that isn't saved brings the notice back, until a deletion makes room" {
  tab = open_house(ada_alone(), kept: [two_neighbors(), two_cars()])
  tab.set_storage_full(true)
  tab.click("Move someone in")
  tab.click("Dismiss")
  expect notices(tab) == 0
  tab.click("Move someone in")
  expect notices(tab) == 1
  split_at(tab, [120])
  expect notices(tab) == 1
  tab.set_storage_full(false)
  delete_kept(tab, "Your evening 1, with 2 residents")
  expect notices(tab) == 0
  tab.reload()
  house = shown_house(tab)
  expect names(house) == ["Ada", "Bruno", "Cleo"]
  expect house.movements.all.map(it => it.start) == [0, 120]
}
