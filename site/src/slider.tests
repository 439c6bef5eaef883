import test_tabs
import ./lanes { Lane, drag_finger, land, slide }
import ./pages { clock_face, open_everything, open_on_phone, times }
import ./samples { ada_alone }

with test_tabs

test "a tap or a sideways drag sets a slider, and each is one step of Undo" {
  tab = open_on_phone(ada_alone())
  for target in ["Ada", "Goes to bed"] { tab.tap(target) }
  tapped = times(tab)
  expect 179 <= tapped[1] <= 180
  land(tab, :slider("Goes to bed"), 180)
  slide(tab, :slider("Goes to bed"), 240)
  expect times(tab) == [60, 240] and tab.value("Goes to bed") == "240"
  tab.finger_up()
  for earlier in [tapped, [60, 300]] {
    tab.click("Undo")
    expect times(tab) == earlier
  }

  drag_finger(tab, :slider("Time"), 20, 330)
  expect clock_face(tab) == "11:30 pm"
}

test "a slider's drag that's interrupted is put back" {
  tab = open_everything()
  for slider in [Lane.slider("Time"), :slider("Goes to bed")] {
    land(tab, slider, 100)
    slide(tab, slider, 200)
    expect tab.value(slider.target()) == "200"
    tab.cancel_touch()
  }

  expect clock_face(tab) == "6:36 pm" and times(tab) == [60, 300] and tab.is_disabled("Undo")
  tab.press_in("Goes to bed", "left")
  expect times(tab) == [60, 299]
}

test "a finger sets what a slider stands for now, after a new visit or in a loop" {
  tab = open_everything()
  for target in ["Add a visit", "Loop this movement"] { tab.tap(target) }
  drag_finger(tab, :slider("Goes to bed"), 300, 250)
  drag_finger(tab, :slider("Time"), 100, 359)
  expect times(tab) == [60, 157, 202, 250] and clock_face(tab) == "6:59 pm"
}
