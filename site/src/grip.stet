// What a press on a timetable takes hold of, and what dragging that does.
import ./clock { Minute, Span }
import ./resident { Resident }
import ./schedule { Schedule, start_of_visit }

type Part = time(Size) | visit(Size)

// `resident` is as they were when the press began.
pub type Grip { pub readonly resident: Resident, part: Part, pressed_at: Minute }

// Takes the nearest time that's in view and within `reach` minutes, or else the visit that was
// pressed.
pub fn grip_at(resident: Resident, minute: Minute, reach: Int, in_view: Span) -> Grip? {
  Grip {
    resident,
    part: try part_at(resident.schedule, minute, reach, in_view),
    pressed_at: minute,
  }
}

fn part_at(schedule: Schedule, minute: Minute, reach: Int, in_view: Span) -> Part? {
  shown = schedule.times.filter(time => in_view.touches(time))
  if shown.min_by(time => (time - minute).abs()) is some(nearest)
      and (nearest - minute).abs() <= reach {
    return :time(try schedule.times.find(nearest))
  }

  :visit(try schedule.visits().find_where(visit => visit.from <= minute < visit.until))
}

pub fn Grip.dragged_to(self, minute: Minute) -> Resident {
  var schedule = @resident.schedule
  shift = minute - @pressed_at
  match @part {
    :time(at) => schedule.move_time(at, schedule.times[at] + shift)
    :visit(visit) => schedule.move_visit(visit, schedule.times[start_of_visit(visit)] + shift)
  }

  Resident { ..@resident, schedule }
}
