import test_tabs { BrowserTab, css, open_tab, wait }
import ./pages { evenings_on_offer, kept_labels, open_house, saved_house }
import ./samples { two_cars, two_neighbors, with_cars }

with test_tabs

const name_field = "New name Up to 40 characters."
const first = "Your evening 1, with 2 residents"
const second = "Your evening 2, with 3 residents"
const third = "Your evening 3, with 2 residents"

fn three_houses() -> List<House> {
  [with_cars(2, two_neighbors()), two_cars(), with_cars(3, two_neighbors())]
}

// They're saved as bare houses, as they were before they could be renamed.
fn open_with_three_kept() -> BrowserTab { open_house(two_neighbors(), kept: three_houses()) }

fn rename(tab: BrowserTab, label: Str, name: Str) {
  tab.click("Rename {label}")
  tab.type(name_field, name)
  tab.click("Save")
}

fn delete(tab: BrowserTab, label: Str) {
  tab.click("Delete {label}")
  tab.click("Delete it")
}

test "renaming and deleting outlast a reload, and leave the other evenings alone" {
  tab = open_with_three_kept()
  tab.click("Kept evenings")
  expect tab.texts(css("dialog .label")) == [first, second, third]
  rename(tab, third, "  Lullaby ")
  delete(tab, first)
  expect saved_house(tab) == two_neighbors()
  tab.reload()
  expect kept_labels(tab) == [second, "Lullaby"]
  expect evenings_on_offer(tab) == three_houses()[1..]
  expect kept_labels(tab) == [second, "Lullaby", "Your evening 4, with 2 residents"]
}

test "a blank name, Cancel and Escape change nothing" {
  tab = open_with_three_kept()
  before = tab.stored(:local, "shelf")
  tab.click("Kept evenings")
  rename(tab, first, "  ")
  is_by_key = each(false, true)
  for verb in ["Rename", "Delete"] {
    tab.click("{verb} {first}")
    if verb == "Rename" { tab.type(name_field, "Lullaby") }
    if is_by_key { tab.press("escape") } else { tab.click("Cancel") }
    expect tab.is_focused("{verb} {first}")
  }

  expect tab.stored(:local, "shelf") == before
}

test "evenings can be renamed and deleted by keys alone" {
  tab = open_with_three_kept()
  tab.press_in("Kept evenings", "space")
  for pressed in [
    "enter", "a", "space", "b", "enter", "tab", "tab", "tab", "space", "tab", "enter", "escape",
  ] {
    tab.press(pressed)
  }

  expect tab.is_focused("Kept evenings") and tab.is_visible("Play")
  expect kept_labels(tab) == ["a b", third]
}

test "evenings can be renamed and deleted by touch, and the longest name fits a phone" {
  tab = open_with_three_kept()
  name = "W".repeat(40)
  tab.resize(360, 740)
  for target in ["Kept evenings", "Rename {second}"] { tab.tap(target) }
  tab.type(name_field, "{name}W")
  for target in [
    "Save",
    "Rename {name}",
    "Cancel",
    "Delete {name}",
    "Cancel",
    "Delete {third}",
    "Delete it",
  ] {
    // The page takes a quicker tap in the same place for half of a double one.
    wait(1s)
    tab.tap(target)
    expect not tab.overflows_horizontally(css("dialog"))
  }

  tab.tap("Done")
  expect kept_labels(tab) == [first, name]
  tab.tap("Evenings")
  menu = tab.bounding_box(css("[role=menu]"))
  expect menu.x + menu.width <= 360.0 and not tab.overflows_horizontally(css("[role=menu]"))
}

test "an evening that's deleted while it's open stays open, and isn't lost to the next" {
  tab = open_house(House([]), kept: [two_neighbors()])
  for target in ["Evenings", first, "Kept evenings", "Delete {first}"] { tab.click(target) }
  expect tab.has_text(css("dialog.confirm"), "is kept again if you open another")
  tab.click("Delete it")
  expect tab.count(css("dialog .empty")) == 1 and saved_house(tab) == two_neighbors()
  for target in ["Done", "Surprise me"] { tab.click(target) }
  expect evenings_on_offer(tab) == [two_neighbors()]
}

test "a name or a deletion that can't be saved says so, and changes nothing" {
  tab = open_with_three_kept()
  tab.set_storage_full(true)
  tab.click("Kept evenings")
  delete(tab, first)
  rename(tab, third, "Lullaby")
  expect tab.count(css(".toast[data-kind=error]")) == 2 and tab.value(name_field) == "Lullaby"
  for target in ["Cancel", "Done"] { tab.click(target) }
  expect kept_labels(tab) == [first, second, third]
}

test "an answer goes to the evening that was asked about, whatever another tab has done since" {
  (tab, other, late) = (open_with_three_kept(), open_tab("/"), open_tab("/"))
  for it in [tab, other, late] { it.click("Kept evenings") }
  tab.click("Delete {second}")
  late.click("Rename {third}")
  late.type(name_field, "Lullaby")
  delete(other, first)
  for target in ["Done", "Surprise me"] { other.click(target) }
  tab.click("Delete it")
  late.click("Save")
  expect kept_labels(other) == ["Lullaby", "Your evening 4, with 2 residents"]
  expect evenings_on_offer(other) == [three_houses()[2], two_neighbors()]
}
