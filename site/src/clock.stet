// The evening runs from six o'clock until midnight. Each of its minutes is one beat of the music.

pub const first_hour = 6
pub const evening_minutes = 360
pub const last_minute = evening_minutes - 1

// At this pace an evening takes one real minute.
pub const beats_per_second = 6

// Minutes are counted from the start of the evening.
pub type Minute = Int where 0 <= it <= last_minute

// A stretch of the evening. `until` is the first minute after it.
pub data Span { from: Minute, until: Int } where from < until <= evening_minutes

pub const whole_evening = Span { from: 0, until: evening_minutes }

pub fn Span.length(self) -> Int { @until - @from }

pub fn Span.has(self, minute: Int) -> Bool { @from <= minute < @until }

// Unlike `has`, this includes the time at which it ends.
pub fn Span.touches(self, time: Int) -> Bool { @from <= time <= @until }

// The minutes that are in both stretches.
pub fn Span.overlap(self, other: Span) -> Span? {
  (from, until) = (max(@from, other.from), min(@until, other.until))
  if from < until { Span { from, until } } else { none }
}

// The minute that comes next when this stretch is played over and over.
pub fn Span.after(self, minute: Minute) -> Minute {
  require @has(minute)
  claim @has(result)
  claim result == if minute == @until - 1 { @from } else { minute + 1 }

  @from + (minute + 1 - @from) % @length()
}

// Gathers the minutes between those two times that pass a test, into stretches that don't touch.
pub fn spans_where(from: Size, until: Size, passes: fn(Minute) -> Bool) -> List<Span> {
  require until <= evening_minutes
  claim every span in result {
    from <= span.from
      and span.until <= until
      and every minute in span.from..span.until { passes(minute) }
  }

  claim every minute in from..until {
    if passes(minute) {
      any span in result { span.from <= minute < span.until }
    }
  }

  claim every i in 1..result.size { result[i - 1].until < result[i].from }

  var spans = List<Span>()
  for minute in from..until {
    invariant every span in spans {
      from <= span.from
        and span.until <= minute
        and every earlier in span.from..span.until { passes(earlier) }
    }

    if not passes(minute) { continue }
    if spans.last()?.until == minute {
      spans[spans.size - 1].until += 1
    } else {
      spans.push(Span { from: minute, until: minute + 1 })
    }
  }

  spans
}

pub fn clock_time(minute: Int) -> Text { "{first_hour + minute / 60}:{(minute % 60).zero_pad(2)}" }

pub fn Span.times(self) -> Text { "{clock_time(@from)} to {clock_time(@until)}" }

expect clock_time(0) == "6:00"
expect clock_time(125) == "8:05"
expect clock_time(evening_minutes) == "12:00"
