// Where the open evening is held. Usually that's the browser's storage, which every tab shares and
// shows. A tab whose edit couldn't be saved holds its own evening instead, until it can save that.
import json
import storage
import widgets/toasts
import ./examples { Example, is_example }
import ./history
import ./house { House }
import ./keeper

// When this tab shows another's change, it forgets its Undo, which would erase that change.
live store = storage.slot(
  "house",
  Example.supper.house(),
  shows_notice: false,
  on.outside_change: if @unsaved is none { history.forget() },
)

// An evening that couldn't be saved, and the last saved one that this tab showed before it.
data Unsaved { house: House, last_seen: House }

var unsaved: Unsaved? = none

pub live open_evening = @unsaved?.house else @store.value
live last_seen = @unsaved?.last_seen else @store.value
pub live has_saved = @store.found is not none

// Makes this the open evening. It's saved if there's room both for it and for any other tab's work
// that it would replace, and otherwise a notice says so.
pub fn save(house: House) {
  // This is read first, since the slot takes a new value even if it fails to save it.
  seen_before = @last_seen
  if keep_unseen_work(house) and write(house) {
    @unsaved = none
    report_unsaved_edit.stop()
  } else {
    @unsaved = Unsaved { house, last_seen: seen_before }
    report_unsaved_edit()
  }
}

// Saves the open evening, if it's waiting for room.
pub fn try_again() {
  if @unsaved is not none { save(@open_evening) }
}

fn write(house: House) -> Bool {
  @store.set(house)
  not @store.has_failed
}

fn keep_unseen_work(house: House) -> Bool {
  theirs = unseen_work(house) else return true
  keeper.keep([theirs])
}

// The evening that saving `house` would wipe out, if it's someone's own and this tab hasn't shown
// it. This asks the storage itself, since a tab that was frozen has missed the news too.
pub fn unseen_work(house: House) -> House? {
  saved = try json.try_decode<House>(try Storage.get(:local, "house"))
  if saved == @last_seen or saved == house or is_example(saved) { none } else { saved }
}

// Another tab may have saved an evening that this one has yet to hear of.
pub fn catch_up() { @store.read_again() }

// The slot's own notice wouldn't come back once it had been dismissed. This one has a button, since
// only such a toast goes away when its action is stopped.
action report_unsaved_edit() {
  skip if running

  while @unsaved is not none
      and await toasts.show_with_button(
        "Your changes couldn't be saved on this device.",
        "Try again",
        kind: :error,
        duration: 0s,
      ) {
    try_again()
  }
}

task report_damaged_house {
  run while @store.is_unreadable

  toasts.show("Your saved evening couldn’t be read.", kind: :error, duration: 0s)
}

task report_damaged_shelf {
  run while keeper.is_unreadable

  toasts.show("Your kept evenings couldn’t be read.", kind: :error, duration: 0s)
}
