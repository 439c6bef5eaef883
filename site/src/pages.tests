// Helpers for page tests.
import codec
import json
import test_tabs { BrowserTab, css, open_blank_tab, open_tab, role }
import ./clock { Minute }
import ./examples { Example }
import ./house { House }
import ./music { Beat }
import ./samples { ada_alone, change_of_key, two_cars, two_neighbors, with_split }
import ./speaker { Speaker }

// A speaker that makes no sound, and whose calls a test can read. `pace` is how many seconds its
// clock counts in one of the page's.
pub data Listener { pace: F64 = 1.0 }

pub Listener is Speaker {
  fn now(self) -> F64 { @pace * F64(Clock.now().ms() % 3_600_000) / 1000.0 }
  fn play(self, _beat: Beat, _time: F64) {}
  fn hush(self, _time: F64) {}
}

pub fn open_house(house: House, kept: [House] = []) -> BrowserTab {
  tab = open_blank_tab()
  tab.store(:local, "house", json.encode(house))
  if not kept.is_empty() { tab.store(:local, "shelf", json.encode(kept)) }
  tab.visit("/")
  tab
}

pub fn open_on_phone(house: House, height: Int = 800) -> BrowserTab {
  tab = open_blank_tab()
  tab.add_touch_screen()
  tab.resize(390, height)
  tab.store(:local, "house", json.encode(house))
  tab.visit("/")
  tab
}

// Splits the house at 7:00. The ruler, Ada's row and her form are then all in sight on a phone.
pub fn open_everything(house: House = ada_alone()) -> BrowserTab {
  tab = open_on_phone(with_split(60, house), height: 2500)
  tab.tap("Ada")
  tab
}

pub fn saved_house(tab: BrowserTab) -> House {
  json.decode<House>(tab.stored(:local, "house") else panic("no house has been saved"))
}

// The times of the first resident's saved schedule.
pub fn times(tab: BrowserTab) -> List<Minute> { saved_house(tab).residents[0].schedule.times }

pub fn clock_face(tab: BrowserTab) -> Text { tab.texts(css(".clock")).join("") }

// What follows the `#` of a link that holds this JSON. The tests don't leave that to sharing.stet,
// so that they would notice if links changed.
pub fn fragment_with(text: Str) -> Text { codec.base64_url(text) }

pub fn link_with(text: Str) -> Text { "/#{fragment_with(text)}" }

pub fn link_to(house: House) -> Text { link_with(json.encode(house)) }

fn copy_fragment(tab: BrowserTab) -> Text {
  tab.click("Copy link")
  link = tab.copied() else panic("nothing was copied")
  link.cut('#').1 else panic("the link has no house")
}

// Copies this tab's link, and follows it in another browser.
pub fn share_with_friend(tab: BrowserTab) -> BrowserTab {
  open_tab("/#{copy_fragment(tab)}", browser: "friend")
}

// The house that's open, whether or not it could be saved.
pub fn shown_house(tab: BrowserTab) -> House {
  bytes = codec.from_base64_exact(copy_fragment(tab), codec.base64_url_safe)
  json.decode<House>(bytes else panic("the link is damaged"))
}

// What the Evenings menu has after the examples.
pub fn kept_labels(tab: BrowserTab) -> List<Text> {
  tab.click("Evenings")
  labels = tab.texts(role(:menuitem))
  tab.press("escape")
  labels[Example.all.size..]
}

// Opens each of those, and returns their houses.
pub fn evenings_on_offer(tab: BrowserTab) -> List<House> {
  var houses = List<House>()
  for label in kept_labels(tab) {
    tab.click("Evenings")
    tab.click(label)
    houses.push(saved_house(tab))
  }

  houses
}

pub fn attribute(tab: BrowserTab, selector: Str, name: Str) -> Text {
  tab.attribute(css(selector), name) else panic("the element lacks that attribute")
}

// The initials on the score's chimes, in order.
pub fn initials(tab: BrowserTab) -> Text { tab.texts(css(".chime text")).join("") }

pub fn split_at(tab: BrowserTab, minutes: [Int]) {
  for minute in minutes {
    tab.type("Time", "{minute}")
    tab.click("Split here")
  }
}

// What the strip says of each movement.
pub fn movements(tab: BrowserTab) -> List<Text> { tab.texts(css(".movement")) }

pub fn press_movement(tab: BrowserTab, number: Int) {
  tab.click(css(".movement", showing: "{number} ·"))
}

// Splits `change_of_key` again at 7:00, and loops the middle movement.
pub fn loop_seven_to_eight() -> BrowserTab {
  tab = open_house(change_of_key())
  split_at(tab, [60])
  tab.click("Loop this movement")
  tab
}

// Whether the list of notes counts this many.
pub fn has_tally(tab: BrowserTab, chimes: Int, held: Int) -> Bool {
  tab.has_text(css(".tally"), "has {chimes} chimes")
    and tab.has_text(css(".tally"), "and {held} held notes")
}

// How many notices say that an edit wasn't saved.
pub fn notices(tab: BrowserTab) -> Int {
  tab.screen().split_text("Your changes couldn't be saved on this device.").list().size - 1
}

pub fn delete_kept(tab: BrowserTab, label: Str) {
  for target in ["Kept evenings", "Delete {label}", "Delete it", "Done"] { tab.click(target) }
}

pub type Opening = example | surprise | link | link_in_new_tab | kept

// Opens another evening in that way, and returns the tab that it was opened in.
pub fn open_another(tab: BrowserTab, opening: Opening) -> BrowserTab {
  link = link_to(two_cars())
  match opening {
    :example => {
      tab.click("Evenings")
      tab.click("Night owls")
    }
    :surprise => tab.click("Surprise me")
    :link => {
      tab.visit(link)
      tab.click("Open it")
    }
    :link_in_new_tab => {
      other = open_tab(link)
      other.click("Open it")
      return other
    }
    :kept => {
      tab.click("Evenings")
      tab.click("Your evening 1, with 3 residents")
    }
  }

  tab
}

// Presses Surprise me on two_neighbors, with no room to keep it.
pub fn tab_that_asks() -> BrowserTab {
  tab = open_house(two_neighbors())
  tab.set_storage_full(true)
  tab.click("Surprise me")
  tab
}
