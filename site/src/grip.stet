// What a press on the ruler or the timetable takes hold of, and what dragging that does.
import ./clock { Minute, Span }
import ./house { House }
import ./movement { Movements }
import ./resident { Resident }
import ./schedule { start_of_visit }

// Each is a position in the movements or the resident, which are as they were at the press.
type Handle = start(Movements, Size) | time(Resident, Size) | visit(Resident, Size)

// The part of the house that a drag changes.
type Piece = movements(Movements) | resident(Resident)

// `shift` is how many minutes the pointer has gone since the press.
pub type Grip { handle: Handle, pub readonly pressed_at: Minute, shift: Int = 0 }

pub fn grip_on_start(movements: Movements, at: Size, minute: Minute) -> Grip {
  Grip { handle: :start(movements, at), pressed_at: minute }
}

// Takes the nearest time that's in view and within `reach` minutes, or else the visit that was
// pressed.
pub fn grip_on_plans(resident: Resident, minute: Minute, reach: Int, in_view: Span) -> Grip? {
  shown = resident.schedule.times.filter(time => in_view.touches(time))
  if shown.min_by(time => (time - minute).abs()) is some(nearest)
      and (nearest - minute).abs() <= reach {
    at = try resident.schedule.times.find(nearest)
    return Grip { handle: :time(resident, at), pressed_at: minute }
  }

  visit = try resident.schedule.visits().find_where(it => it.from <= minute < it.until)
  Grip { handle: :visit(resident, visit), pressed_at: minute }
}

pub fn Grip.dragged_to(self, minute: Minute) -> Grip {
  Grip { ..self, shift: minute - @pressed_at }
}

// Whether the house still has the piece just as the drag has left it.
pub fn Grip.is_in(self, house: House) -> Bool {
  match @piece() {
    :movements(movements) => house.movements == movements
    :resident(resident) => house.residents.has(resident)
  }
}

pub fn Grip.put_in(self, edit house: House) {
  match @piece() {
    :movements(movements) => house.movements = movements
    :resident(resident) => house.change_resident(resident.id, it => it = copy resident)
  }
}

fn Grip.piece(self) -> Piece {
  match @handle {
    :start(before, at) => {
      var moved = copy before
      moved.move_start(at, before.all[at].start + @shift)
      :movements(moved)
    }
    :time(before, at) => {
      var moved = copy before
      moved.schedule.move_time(at, before.schedule.times[at] + @shift)
      :resident(moved)
    }
    :visit(before, visit) => {
      var moved = copy before
      moved.schedule.move_visit(visit, before.schedule.times[start_of_visit(visit)] + @shift)
      :resident(moved)
    }
  }
}
