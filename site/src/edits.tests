// The ways in which a person can edit an evening, for tests that try them in turn.
import test_tabs { BrowserTab, css }
import ./clock { Minute }
import ./house { House }
import ./lanes { Lane, drag_finger, land, pull }

pub type Edit =
  | click
  | tap
  | typing
  | pasting
  | keys(Text)
  | slider
  | tap_on_slider
  | finger(Lane)
  | mouse(Lane)
  | list
  | undo
  | redo
  | opening

// Each of these changes `house`, which is the open evening and has to have a resident. Typing, keys
// and drags make several changes on the way.
pub fn make(tab: BrowserTab, change: Edit, house: House) {
  resident = house.residents[0]
  other_capacity = "People per car: {house.capacity % 6 + 1}"
  if change is :pasting | :slider and tab.count(css(".planner")) == 0 { tab.click(resident.name) }
  match change {
    :click => tab.click(other_capacity)
    :tap => tab.tap(other_capacity)
    :typing => tab.type("Name", if resident.name == "Al" { "Bo" } else { "Al" })
    :pasting => tab.paste("Name", "x")
    :keys(target) => for _ in 0..2 { tab.press_in(target, "left") }
    :slider => tab.type("Goes to bed", "{resident.schedule.bedtime() - 1}")
    :tap_on_slider => {
      land(tab, :slider("Goes to bed"), elsewhere(resident.schedule.bedtime()))
      tab.finger_up()
    }
    :finger(lane) => drag_finger(tab, lane, lane.minute(house), elsewhere(lane.minute(house)))
    :mouse(lane) => {
      pull(tab, lane, lane.minute(house), elsewhere(lane.minute(house)))
      tab.pointer_up()
    }
    :list =>
      tab.type("Lobby pitch", if house.settings_at(0).pitches[0] == 48 { "D3" } else { "C3" })
    :undo => {
      if tab.is_disabled("Undo") { make(tab, :click, house) }
      tab.click("Undo")
    }
    :redo => {
      if tab.is_disabled("Redo") { make(tab, :undo, house) }
      tab.click("Redo")
    }
    :opening => {
      tab.click("Evenings")
      tab.click(if house.residents.size == 5 { "Suite in three keys" } else { "Night owls" })
      if tab.is_visible("Open anyway") { tab.click("Open anyway") }
    }
  }
}

// An hour or so away, in the same half of the evening.
fn elsewhere(minute: Minute) -> Int {
  minute / 180 * 180 + if minute % 180 < 90 { 140 } else { 50 }
}

// One edit for each way in which a change comes to be saved.
pub const ways_to_save: List<Edit> = [:click, :pasting, :slider, :list, :undo, :redo, :opening]
