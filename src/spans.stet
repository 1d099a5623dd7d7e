// Stretches of time.
import json { Json }

// The instants from `from` up to, but not including, `until`. It's empty unless `from` is earlier.
pub data Span is Json { from: Moment, until: Moment }

pub fn Span.has(self, time: Moment) -> Bool { @from <= time < @until }

pub fn Span.is_empty(self) -> Bool { @until <= @from }

// This is negative if it ends before it begins.
pub fn Span.length(self) -> Duration { @until - @from }

// The least time in which to do work that takes these seconds. Even work that takes none needs an
// instant, since no exposure could be taken in an empty span.
pub fn time_for(seconds: Int) -> Duration { max(1s * seconds, 1us) }

// An exact fit is room.
pub fn Span.has_room_for(self, seconds: Int) -> Bool { time_for(seconds) <= @length() }

pub fn Span.overlap(self, other: Span) -> Span {
  claim every time: Moment { result.has(time) == (@has(time) and other.has(time)) }

  Span { from: max(@from, other.from), until: min(@until, other.until) }
}

// Whether a time is in any of these.
pub spec fn holds(spans: [Span], time: Moment) -> Bool {
  any span in spans { span.has(time) }
}

// Returns its overlap with each of the others, leaving out those that are empty.
pub fn Span.parts_in(self, others: [Span]) -> List<Span> {
  claim every time: Moment { holds(result, time) == (@has(time) and holds(others, time)) }
  claim every part in result {
    any other in others { part == @overlap(other) }
  }

  others.map(other => @overlap(other)).filter(part => not part.is_empty())
}

pub fn Span.contains(self, other: Span) -> Bool { @from <= other.from and other.until <= @until }

// Arithmetic on a Moment stops at the ends of its range.
const longest = Duration.from_seconds(Int.max_value())
pub const all_time = Span { from: Moment.epoch() - longest, until: Moment.epoch() + longest }
