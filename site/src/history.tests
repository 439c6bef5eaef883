import test_tabs { css }
import ./edits { Edit, make }
import ./house { House }
import ./lanes { drag_finger }
import ./pages { open_everything, open_house, open_on_phone, saved_house, times }
import ./samples { ada_alone, two_neighbors }

with test_tabs

test "opening another evening can be undone and redone" {
  tab = open_house(two_neighbors())
  expect tab.is_disabled("Undo")
  tab.click("Evenings")
  tab.click("Empty house")
  expect tab.is_visible("Nobody lives here yet") and tab.is_visible("The house is quiet.")
  tab.click("Undo")
  expect saved_house(tab) == two_neighbors() and tab.is_disabled("Undo")
  tab.click("Redo")
  expect tab.count(css(".person")) == 0 and tab.is_disabled("Redo")
}

test "each surprise is new, and the keys go back and forth between them" {
  tab = open_house(two_neighbors())
  tab.click("Surprise me")
  first = saved_house(tab)
  tab.click("Surprise me")
  second = saved_house(tab)
  tab.press("ctrl+z")
  expect second != first and saved_house(tab) == first
  tab.press("ctrl+shift+z")
  expect saved_house(tab) == second
}

test "Undo goes back 200 steps" {
  set_time_limit(120s)
  tab = open_house(House([]))
  for step in 0..=200 { tab.click("People per car: {1 + step % 3}") }
  for _ in 0..199 { tab.press("ctrl+z") }
  expect saved_house(tab).capacity == 2
  tab.click("Undo")
  expect saved_house(tab).capacity == 1 and tab.is_disabled("Undo")
}

test "a drag is a step of Undo apart from the name that was typed before it" {
  tab = open_on_phone(ada_alone())
  for target in ["Ada", "Name"] { tab.tap(target) }
  for letter in ["end", "l", "i", "n", "e"] { tab.press(letter) }
  drag_finger(tab, :row, 60, 135)
  expect times(tab) == [135, 300]
  tab.click("Undo")
  expect tab.value("Name") == "Adaline" and times(tab) == [60, 300]
  tab.click("Undo")
  expect saved_house(tab) == ada_alone() and tab.is_disabled("Undo")
}

const gestures: List<Edit> = [
  :typing,
  :keys("Goes to bed"),
  :keys("Start of movement 2"),
  :finger(:ruler),
  :finger(:row),
  :finger(:slider("Goes to bed")),
  :mouse(:row),
  :mouse(:slider("Goes to bed")),
  :tap_on_slider,
  :tap,
]

// Over all of this test's runs, each edit comes directly after each.
test "every edit is one step of Undo, whichever came before it" {
  set_time_limit(120s)
  at = each(0..gestures.size)
  var order: List<Edit> = [gestures[at]]

  // More of the same keys would carry on the same edit.
  if gestures[at] is not :typing | :keys(_) { order.push(gestures[at]) }
  for later in gestures[at + 1..] { order.extend([later, gestures[at]]) }

  tab = open_everything()
  var earlier = List<House>()
  for change in order {
    earlier.push(saved_house(tab))
    make(tab, change, saved_house(tab))
    expect saved_house(tab) != earlier.last()
  }

  for house in reverse earlier {
    tab.click("Undo")
    expect saved_house(tab) == house
  }

  expect tab.is_disabled("Undo")
}

test "pressing what's already chosen is no step of Undo, and leaves Redo" {
  tab = open_house(ada_alone())
  for target in ["People per car: 2", "Undo", "Sweep", "People per car: 4"] { tab.click(target) }
  expect tab.is_disabled("Undo")
  tab.click("Redo")
  expect saved_house(tab) == House { ..ada_alone(), capacity: 2 }
}
