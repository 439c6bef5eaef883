// The house that's being worked on, and all that follows from it. Each change is saved at once.
import storage
import extra/undo { History }
import ./evening { play_out }
import ./examples { Example }
import ./house { House }
import ./resident { Resident, ResidentId }
import ./score { write_score }

live store = storage.slot("house", Example.supper.house(), on.outside_change: forget_history())

// The person's earlier evenings, oldest first.
live shelf = storage.slot("shelf", List<House>())

// The house that was last opened, which isn't worth keeping unless it has been changed since.
var as_opened: House? = none

var history = History<House>.new(max_steps: 200)

// The house as it was when a drag or a burst of typing began, for as long as that goes on.
var before_gesture: House? = none

pub live house = @store.value
pub live has_saved = @store.found is not none
pub live earlier_evenings = @shelf.value
pub live scenes = play_out(@house)
pub live notes = write_score(@house, @scenes)
pub live can_undo = @history.can_undo() or (@before_gesture is some(before) and before != @house)
pub live can_redo = @history.can_redo()

// Undo lasts only until a reload, so this puts the person's own evening on the shelf first.
pub fn open(other: House) {
  current = copy @house
  if other == current { return }
  if current != @as_opened and not Example.all.any(example => example.house() == current) {
    @shelf.change(kept => if not kept.has(current) { kept.push(copy current) })
  }

  @as_opened = other
  change(it => it = copy other)
}

// Makes a change as one step of Undo.
pub fn change(make_change: fn(edit House)) {
  end_gesture()
  adjust(make_change)
  end_gesture()
}

// Makes a change as part of a gesture, all of which is one step of Undo.
pub fn adjust(make_change: fn(edit House)) {
  if @before_gesture is none { @before_gesture = @house }
  var changed = copy @house
  make_change(edit changed)
  @store.set(changed)
}

pub fn change_resident(id: ResidentId, make_change: fn(edit Resident)) {
  change(it => it.change_resident(id, make_change))
}

pub fn adjust_resident(id: ResidentId, make_change: fn(edit Resident)) {
  adjust(it => it.change_resident(id, make_change))
}

pub fn end_gesture() {
  if @before_gesture.take() is some(before) and before != @house { @history.record(before) }
}

pub fn step_back() {
  end_gesture()
  var earlier = copy @house
  if @history.undo(edit earlier) { @store.set(earlier) }
}

pub fn step_forward() {
  end_gesture()
  var later = copy @house
  if @history.redo(edit later) { @store.set(later) }
}

// Otherwise Undo would erase what was done in another tab.
fn forget_history() {
  @history.clear()
  @before_gesture = none
}
