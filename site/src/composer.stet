// The house that's being worked on, and all that follows from it. Each change is saved at once.
import json
import storage
import widgets/toasts
import ./clock { Minute }
import ./evening { play_out }
import ./examples { Example, is_example }
import ./history { Gesture }
import ./house { House }
import ./keeper
import ./movement { Settings }
import ./resident { Resident, ResidentId }
import ./score { write_score }

// Undo is forgotten when this tab shows another's change, which it would otherwise erase.
live store = storage.slot(
  "house",
  Example.supper.house(),
  shows_notice: false,
  on.outside_change: if @unsaved is none { history.forget() },
)

// The open evening, while that can't be saved. The tab then stops following the others, so `base`
// is the last saved evening that it has shown.
data Unsaved { house: House, base: House }

var unsaved: Unsaved? = none
live base = @unsaved?.base else @store.value

pub live house = @unsaved?.house else @store.value
pub live has_saved = @store.found is not none
pub live shafts = @house.shafts()
pub live scenes = play_out(@house)
pub live notes = write_score(@house, @scenes)
pub live can_undo = history.can_undo(@house)
pub live can_redo = history.can_redo()

task report_damaged_house {
  run while @store.is_unreadable

  toasts.show("Your saved evening couldn’t be read.", kind: :error, duration: 0s)
}

task report_damaged_shelf {
  run while keeper.is_unreadable

  toasts.show("Your kept evenings couldn’t be read.", kind: :error, duration: 0s)
}

// The slot's own notice wouldn't come back once it had been dismissed. This one has a button, since
// only such a toast goes away when its action is stopped.
action report_unsaved_edit() {
  skip if running

  while @unsaved is not none
      and await toasts.show_with_button(
        "Your changes couldn't be saved on this device.",
        "Try again",
        kind: :error,
        duration: 0s,
      ) {
    save(@house)
  }
}

// Shows this house, and saves it if there's room both for it and for what it would replace.
fn save(changed: House) {
  @unsaved = Unsaved { house: changed, base: @base }
  if not keep_work_of_other_tabs() { return report_unsaved_edit() }
  @store.set(changed)
  if @store.has_failed { return report_unsaved_edit() }
  @unsaved = none
  report_unsaved_edit.stop()
}

// Shows what another tab has saved, if this one has yet to hear of it.
pub fn catch_up() { @store.read_again() }

// For when room has been made.
pub fn try_again() {
  if @unsaved is not none { save(@house) }
}

fn keep_work_of_other_tabs() -> Bool {
  theirs = work_of_other_tabs() else return true
  keeper.keep([theirs])
}

// The saved evening, if it's someone's own and this tab hasn't shown it. This asks the storage
// itself, since a tab that was frozen has missed the news too.
pub fn work_of_other_tabs() -> House? {
  saved = try json.try_decode<House>(try Storage.get(:local, "house"))
  if saved == @base or saved == @house or is_example(saved) { none } else { saved }
}

// Makes a change as one step of Undo.
pub fn change(make_change: fn(edit House)) {
  changed = after(make_change) else return
  history.add_step(@house)
  save(changed)
}

// Makes a change as part of a gesture.
pub fn adjust(gesture: Gesture, make_change: fn(edit House)) {
  changed = after(make_change) else return
  history.add_to_gesture(gesture, @house)
  save(changed)
}

// This is none if the house would be just as it is.
fn after(make_change: fn(edit House)) -> House? {
  var changed = copy @house
  make_change(edit changed)
  if changed == @house { none } else { changed }
}

// Changes the movement that this minute is in.
pub fn change_settings(minute: Minute, make_change: fn(edit Settings)) {
  var settings = copy @house.settings_at(minute)
  make_change(edit settings)
  change(it => it.movements.set(minute, settings))
}

pub fn change_resident(id: ResidentId, make_change: fn(edit Resident)) {
  change(it => it.change_resident(id, make_change))
}

pub fn adjust_resident(gesture: Gesture, id: ResidentId, make_change: fn(edit Resident)) {
  adjust(gesture, it => it.change_resident(id, make_change))
}

pub fn end(gesture: Gesture) { history.end_gesture(gesture, @house) }

pub fn step_back() {
  if history.step_back(@house) is some(earlier) { save(earlier) }
}

pub fn step_forward() {
  if history.step_forward(@house) is some(later) { save(later) }
}
