// Where things go in the drawings. The house and the score share their rows, so that each floor
// runs on into its own line of the score.
import ./clock { Minute, Span, last_minute }
import ./floors { Floor, lobby, top_floor }
import ./house { House }
import ./music { is_lit }
import ./scene { Scene }

pub const house_width = 440
pub const roof_y = 62
pub const floor_height = 44
pub const ground_y = roof_y + (top_floor + 1) * floor_height
pub const stage_height = ground_y + 26

pub const left_wall = 40
pub const right_wall = 430
pub const shaft_width = 42
const landing_width = 58

pub const drawn_width = 720
const score_margin = 10
pub const score_width = drawn_width + 2 * score_margin

// The stretch that's in view fills the score, however long it is.
pub fn time_x(in_view: Span, minute: Int) -> Int {
  score_margin + (minute - in_view.from) * drawn_width / in_view.length()
}

// How many minutes this share of the score's width stands for.
pub fn minutes_in(in_view: Span, share: F64) -> F64 {
  share * F64(score_width * in_view.length()) / F64(drawn_width)
}

// `across` runs from 0 at the score's left edge to 1 at its right. At or beyond an edge, the minute
// may be out of view.
pub fn minute_at(in_view: Span, across: F64) -> Minute {
  minutes = minutes_in(in_view, across - F64(score_margin) / F64(score_width))
  (F64(in_view.from) + minutes).round().to_int_clamped(0, last_minute)
}

// The first minute in view, and the round times whose labels have room between that and the end.
pub fn bar_lines(in_view: Span) -> List<Int> {
  step = [5, 15, 30].first_where(it => in_view.length() <= 6 * it) else 60
  var minutes: List<Int> = [in_view.from]
  for minute in in_view.from..in_view.until {
    room = min(minute - in_view.from, in_view.until - minute)
    if minute % step == 0 and 10 * room >= in_view.length() { minutes.push(minute) }
  }

  minutes
}

// How far a band stops short of a break, on each side of it.
pub const break_margin = 5

// Cuts a band or a thread at those minutes, and returns each piece's left and right. A short piece
// gives up only half its width, so that it can still be seen.
pub fn pieces(in_view: Span, shown: Span, breaks: [Int]) -> List<(Int, Int)> {
  ends: List<Int> =
    [shown.from] + breaks.filter(it => shown.from < it < shown.until) + [shown.until]
  List.filled_by(ends.size - 1, at => {
    (left, right) = (time_x(in_view, ends[at]), time_x(in_view, ends[at + 1]))
    margin = min(break_margin, (right - left) / 2)
    (
      if breaks.has(ends[at]) { left + margin } else { left },
      if breaks.has(ends[at + 1]) { right - margin } else { right },
    )
  })
}

pub fn ceiling_y(floor: Floor) -> Int { roof_y + (top_floor - floor) * floor_height }

pub fn middle_y(floor: Floor) -> Int { ceiling_y(floor) + floor_height / 2 }

pub fn shaft_x(car: Int) -> Int { left_wall + 6 + car * shaft_width }

pub fn door_x(cars: Int) -> Int { shaft_x(cars) + landing_width }

pub type Pose = out | queuing | riding | knocking | guest | up | asleep

// A resident as they're drawn. `x` is where their feet are.
pub data Figure { pose: Pose, floor: Floor, x: Int }

// A stretch of a floor that people line up along, from `from` toward `to`.
data Line { floor: Floor, from: Int, to: Int, spacing: Int }

// Returns a figure for each resident, in the house's order.
pub fn figures(house: House, scene: Scene) -> List<Figure> {
  shafts = house.shafts()
  spots = List.filled_by(scene.places.size, who => spot(house, shafts, scene, who))
  List.filled_by(spots.size, who => {
    (pose, line) = spots[who]
    ahead = spots[..who].count(other => other.1 == line)
    Figure { pose, floor: line.floor, x: line.x_of(ahead, spots.count(other => other.1 == line)) }
  })
}

// People squeeze together when there are too many for the usual spacing.
fn Line.x_of(self, position: Int, count: Int) -> Int {
  offset = min(position * @spacing, position * (@to - @from).abs() / max(count - 1, 1))
  if @to > @from { @from + offset } else { @from - offset }
}

fn spot(house: House, shafts: Int, scene: Scene, who: Size) -> (Pose, Line) {
  door = door_x(shafts)
  middle = (door + right_wall) / 2
  household = Line {
    floor: house.residents[who].home,
    from: right_wall - 28,
    to: middle + 20,
    spacing: 38,
  }

  match scene.places[who] {
    :away => (:out, Line { floor: lobby, from: right_wall - 20, to: right_wall - 20, spacing: 0 })
    :waiting(trip) => {
      to = if trip.from == lobby { middle } else { door - 12 }
      (:queuing, Line { floor: trip.from, from: shaft_x(shafts) + 9, to, spacing: 12 })
    }
    :riding(trip) => {
      shaft = shaft_x(trip.car)
      (
        :riding,
        Line { floor: scene.cars[trip.car].floor, from: shaft + 9, to: shaft + 30, spacing: 11 },
      )
    }
    :visiting(floor) if is_lit(house, scene, floor) =>
      (:guest, Line { floor, from: middle - 4, to: door + 12, spacing: 17 })
    :visiting(floor) => (:knocking, Line { floor, from: door - 8, to: door - 30, spacing: 11 })
    :home => (:up, household)
    :asleep => (:asleep, household)
  }
}
