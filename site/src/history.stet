// The steps that Undo and Redo go through. Each function that needs the open evening is given it.
import extra/undo { History }
import ./house { House }
import ./resident { ResidentId }

// A run of changes that's one step of Undo. It lasts until it's ended, or until any other change.
pub type Gesture = drag | typing(ResidentId) | keys_on_time(ResidentId, Size) | keys_on_start(Size)

// A gesture becomes a step only when it's over, and only if it has made a difference by then.
data OpenStep { gesture: Gesture, before: House }

var steps = History<House>.new(max_steps: 200)
var open_step: OpenStep? = none

pub fn can_undo(house: House) -> Bool {
  @steps.can_undo() or (@open_step is some(step) and step.before != house)
}

pub fn can_redo() -> Bool { @steps.can_redo() }

// The house is about to have a change that's a step by itself.
pub fn add_step(house: House) {
  close_step(house)
  @steps.record(house)
}

// The house is about to have a change that's part of a gesture.
pub fn add_to_gesture(gesture: Gesture, house: House) {
  if @open_step?.gesture == gesture { return }
  close_step(house)
  @open_step = OpenStep { gesture, before: house }
}

// Another gesture may have taken over by now, and that one goes on.
pub fn end_gesture(gesture: Gesture, house: House) {
  if @open_step?.gesture == gesture { close_step(house) }
}

fn close_step(house: House) {
  if @open_step.take() is some(step) and step.before != house { @steps.record(step.before) }
}

// Returns the evening to go back to, if there is one.
pub fn step_back(take house: House) -> House? {
  close_step(house)
  if @steps.undo(edit house) { house } else { none }
}

// Returns the evening to go forward to, if there is one.
pub fn step_forward(take house: House) -> House? {
  close_step(house)
  if @steps.redo(edit house) { house } else { none }
}

pub fn forget() {
  @steps.clear()
  @open_step = none
}
