// An evening is divided into movements, each of which is played in its own way.
import ./clock { Minute, Span, evening_minutes }
import ./dispatch { Policy }
import ./floors { top_floor }
import ./pitch { Pitch, Tuning, pitches_of }

// The claims below say 8 and 15 in the owner's own numbers, and not by these names, so that a slip
// in a constant fails a proof.
pub const most_movements = 8
pub const shortest_movement = 15
pub const most_cars = 3

pub type CarCount = Int where 1 <= it <= most_cars

// People send only for the first `cars` of the house's cars.
pub data Settings { pitches: List<Pitch>, policy: Policy, rings_in_passing: Bool, cars: CarCount }
  where pitches.size == top_floor + 1

pub fn Settings.new(
  tuning: Tuning,
  policy: Policy = :sweep,
  rings_in_passing: Bool = false,
  cars: CarCount = 2,
) -> Settings {
  Settings { pitches: pitches_of(tuning), policy, rings_in_passing, cars }
}

// This is none if the floors have been tuned by hand.
pub fn Settings.tuning(self) -> Tuning? {
  Tuning.all.first_where(tuning => pitches_of(tuning) == @pitches)
}

// A movement lasts until the next one starts, or until midnight.
pub data Movement { start: Minute, settings: Settings }

pub type Movements { pub readonly all: List<Movement> }
  claim are_within_limits(@all)

spec fn are_within_limits(all: [Movement]) -> Bool {
  1 <= all.size <= 8 and all[0].start == 0 and every later, movement in all {
    movement.start + 15 <= evening_minutes
      and every earlier in 0..later { all[earlier].start + 15 <= movement.start }
  }
}

pub fn Movements.new(take settings: Settings) -> Movements {
  claim result.all == [Movement { start: 0, settings }]

  Movements { all: [Movement { start: 0, settings }] }
}

pub fn Movements.from_list(all: [Movement]) -> Movements? {
  claim (result is not none) == are_within_limits(all)
  claim if result is some(movements) { movements.all == all }

  if all.size > most_movements or all.first()?.start != 0 { return none }
  for at, movement in all {
    if end_of(all, at) - movement.start < shortest_movement { return none }
  }

  Movements { all }
}

fn end_of(all: [Movement], at: Size) -> Int { all.get(at + 1)?.start else evening_minutes }

pub fn Movements.span(self, at: Size) -> Span {
  require at < @all.size

  Span { from: @all[at].start, until: end_of(@all, at) }
}

pub fn Movements.position_at(self, minute: Minute) -> Size {
  // Every minute belongs to exactly one movement.
  claim result < @all.size
  claim every at in 0..@all.size { @span(at).has(minute) == (at == result) }

  @all.find_last_where(it => it.start <= minute) else panic("the first movement starts at six")
}

pub fn Movements.settings_at(self, minute: Minute) -> read Settings {
  claim every at, movement in @all {
    if @span(at).has(minute) { result == movement.settings }
  }

  @all[@position_at(minute)].settings
}

// Changes the settings of the movement that this minute is in.
pub fn Movements.set(edit self, minute: Minute, take settings: Settings) {
  spec changed = (old self).span((old self).position_at(minute))
  claim every other: Minute {
    @settings_at(other) == if changed.has(other) { settings } else { (old self).settings_at(other) }
  }

  @all[@position_at(minute)].settings = settings
}

pub type Refusal = too_many | starts_here | too_short(Span)

// Returns why not, if that would break a limit.
pub fn Movements.split(edit self, minute: Minute) -> Refusal? {
  claim (result is none)
    == ((old @all).size < 8
      and minute + 15 <= evening_minutes
      and every other in old @all { (other.start - minute).abs() >= 15 })

  claim if result is none {
    @all.size == (old @all).size + 1 and @all[@position_at(minute)].start == minute
  } else {
    identical(self, old self)
  }

  claim every other: Minute { @settings_at(other) == (old self).settings_at(other) }

  at = @position_at(minute)
  whole = @span(at)
  if @all.size == most_movements { return :too_many }
  if minute == whole.from { return :starts_here }
  (before, after) = (Span { ..whole, until: minute }, Span { ..whole, from: minute })
  if before.length() < shortest_movement { return :too_short(before) }
  if after.length() < shortest_movement { return :too_short(after) }
  @all.insert(at + 1, Movement { ..@all[at], start: minute })
  none
}

// Gives a movement's time to the one before it.
pub fn Movements.join(edit self, at: Size) {
  require 0 < at < @all.size
  claim @all == (old @all)[..at] + (old @all)[at + 1..]

  _ = @all.remove(at)
}

// The earliest and the latest that a movement could start.
pub fn Movements.leeway(self, at: Size) -> (Int, Int) {
  require 0 < at < @all.size

  (@all[at - 1].start + shortest_movement, end_of(@all, at) - shortest_movement)
}

pub fn Movements.move_start(edit self, at: Size, wanted: Int) {
  require 0 < at < @all.size
  claim @all.size == (old @all).size and @all[at].settings == (old @all)[at].settings
  claim every other in 0..@all.size { other == at or @all[other] == (old @all)[other] }

  // It stops short only at the limit on a movement's length.
  claim if @all[at].start > wanted { @span(at - 1).length() == 15 }
  claim if @all[at].start < wanted { @span(at).length() == 15 }

  (earliest, latest) = @leeway(at)
  @all[at].start = wanted.clamp(earliest, latest)
}
