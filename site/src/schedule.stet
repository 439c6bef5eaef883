// One resident's plans for the evening. The elevators decide how well they work out.
import json { Json }
import ./clock { Minute, Span, last_minute }
import ./floors { Apartment }

// Plans are at least this many minutes apart, so that each can be seen and grabbed.
pub const least_gap = 5
const usual_visit_minutes = 45

// `times` has the arrival, then the start and end of each visit, and then the bedtime. `hosts` has
// the floor of each visit.
pub data Schedule { times: List<Minute>, hosts: List<Apartment> = [] }
  where times.size == 2 * hosts.size + 2,
    every i in 1..times.size { times[i - 1] + least_gap <= times[i] }

pub Schedule is Json

pub data Visit { host: Apartment, from: Minute, until: Minute }

pub fn Visit.span(self) -> Span { Span { from: @from, until: @until } }

// Where someone means to be.
pub type Plan = out | stay_in | visit(Apartment) | sleep

pub fn Schedule.arrival(self) -> Minute { @times[0] }

pub fn Schedule.bedtime(self) -> Minute { @times[@times.size - 1] }

// The position in `times` of a visit's start. Its end comes next.
pub fn start_of_visit(visit: Size) -> Int { 2 * visit + 1 }

pub fn Schedule.visits(self) -> List<Visit> {
  List.filled_by(@hosts.size, visit => {
    start = start_of_visit(visit)
    Visit { host: @hosts[visit], from: @times[start], until: @times[start + 1] }
  })
}

pub fn Schedule.plan_at(self, minute: Minute) -> Plan {
  // Each plan lasts from its own time until the next.
  claim (result == :out) == (minute < @times[0])
  claim (result == :sleep) == (minute >= @times[@times.size - 1])
  claim every visit, host in @hosts {
    if @times[2 * visit + 1] <= minute < @times[2 * visit + 2] { result == :visit(host) }
  }

  claim every stay in 0..=@hosts.size {
    if @times[2 * stay] <= minute < @times[2 * stay + 1] { result == :stay_in }
  }

  claim if result is :visit(host) { @hosts.has(host) }

  if minute >= @bedtime() { return :sleep }
  if minute < @arrival() { return :out }
  current = @visits().first_where(visit => visit.from <= minute < visit.until) else return :stay_in
  :visit(current.host)
}

fn Schedule.earliest(self, at: Size) -> Int {
  if at == 0 { 0 } else { @times[at - 1] + least_gap }
}

fn Schedule.latest(self, at: Size) -> Int {
  if at == @times.size - 1 { last_minute } else { @times[at + 1] - least_gap }
}

// Moves one time as near to `wanted` as the times on either side of it allow.
pub fn Schedule.move_time(edit self, at: Size, wanted: Int) {
  require at < @times.size
  claim every i in 0..@times.size { i == at or @times[i] == (old @times)[i] }

  // It stops short only at another plan, or at an end of the evening.
  claim if @times[at] > wanted {
    @times[at] == 0 or (at > 0 and @times[at] - @times[at - 1] == least_gap)
  }

  claim if @times[at] < wanted {
    @times[at] == last_minute or (at + 1 < @times.size and @times[at + 1] - @times[at] == least_gap)
  }

  @times[at] = wanted.clamp(@earliest(at), @latest(at))
}

// Moves a visit's start as near to `wanted` as there's room for, and keeps its length.
pub fn Schedule.move_visit(edit self, visit: Size, wanted: Int) {
  require visit < @hosts.size

  start = start_of_visit(visit)
  length = @times[start + 1] - @times[start]
  from = wanted.clamp(@earliest(start), @latest(start + 1) - length)
  @times[start] = from
  @times[start + 1] = from + length
}

// How long the stay at home before this visit is. The one after the last visit ends at bedtime.
fn Schedule.stay_length(self, stay: Size) -> Int { @times[2 * stay + 1] - @times[2 * stay] }

fn Schedule.longest_stay(self) -> Size {
  claim result <= @hosts.size

  var longest: Size = 0
  for stay in 0..=@hosts.size {
    if @stay_length(stay) > @stay_length(longest) { longest = stay }
  }

  longest
}

pub fn Schedule.has_room_for_visit(self) -> Bool { @stay_length(@longest_stay()) >= 3 * least_gap }

// Puts a visit in the middle of the longest stay at home, if there's room for one.
pub fn Schedule.add_visit(edit self, host: Apartment) {
  if not @has_room_for_visit() { return }
  stay = @longest_stay()
  room = @stay_length(stay)
  length = min(usual_visit_minutes, room - 2 * least_gap)
  from = @times[2 * stay] + (room - length) / 2
  @times.insert(start_of_visit(stay), from + length)
  @times.insert(start_of_visit(stay), from)
  @hosts.insert(stay, host)
}

pub fn Schedule.remove_visit(edit self, visit: Size) {
  require visit < @hosts.size

  start = start_of_visit(visit)
  @times.remove_range(start, start + 2)
  _ = @hosts.remove(visit)
}
