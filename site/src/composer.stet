// The house that's being worked on, all that follows from it, and the ways to change it. An edit is
// noted in history.stet, for Undo, and then goes to saving.stet, which holds it and tries to save.
import ./clock { Minute }
import ./evening { play_out }
import ./history { Gesture }
import ./house { House }
import ./movement { Settings }
import ./resident { Resident, ResidentId }
import ./saving
import ./score { write_score }

pub live house = saving.open_evening
pub live shafts = @house.shafts()
pub live scenes = play_out(@house)
pub live notes = write_score(@house, @scenes)
pub live can_undo = history.can_undo(@house)
pub live can_redo = history.can_redo()

// Makes a change as one step of Undo.
pub fn change(make_change: fn(edit House)) {
  changed = after(make_change) else return
  history.add_step(@house)
  saving.save(changed)
}

// Makes a change as part of a gesture.
pub fn adjust(gesture: Gesture, make_change: fn(edit House)) {
  changed = after(make_change) else return
  history.add_to_gesture(gesture, @house)
  saving.save(changed)
}

// This is none if the house would be just as it is.
fn after(make_change: fn(edit House)) -> House? {
  var changed = copy @house
  make_change(edit changed)
  if changed == @house { none } else { changed }
}

// Changes the movement that this minute is in.
pub fn change_settings(minute: Minute, make_change: fn(edit Settings)) {
  var settings = copy @house.settings_at(minute)
  make_change(edit settings)
  change(it => it.movements.set(minute, settings))
}

pub fn change_resident(id: ResidentId, make_change: fn(edit Resident)) {
  change(it => it.change_resident(id, make_change))
}

pub fn adjust_resident(gesture: Gesture, id: ResidentId, make_change: fn(edit Resident)) {
  adjust(gesture, it => it.change_resident(id, make_change))
}

pub fn end(gesture: Gesture) { history.end_gesture(gesture, @house) }

pub fn step_back() {
  if history.step_back(@house) is some(earlier) { saving.save(earlier) }
}

pub fn step_forward() {
  if history.step_forward(@house) is some(later) { saving.save(later) }
}
