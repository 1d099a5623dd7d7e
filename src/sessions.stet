// Groups windows into the fewest sessions. A window is when a need can be met, and the
// stretches are the spans of suitable sky in which a session may be held.
import ./spans { holds, Span }

pub spec fn can_be_met(window: Span, stretches: [Span]) -> Bool {
  any stretch in stretches {
    max(stretch.from, window.from) < min(stretch.until, window.until)
  }
}

// Sessions at these times keep to the stretches, and meet every window that can be met.
pub spec fn is_enough(times: [Moment], windows: [Span], stretches: [Span]) -> Bool {
  (every time in times { holds(stretches, time) }) and every window in windows {
    if can_be_met(window, stretches) {
      any time in times { window.has(time) }
    }
  }
}

// Returns the last instant of a window that's in a stretch.
pub fn last_chance(window: Span, stretches: [Span]) -> Moment? {
  claim (result is not none) == can_be_met(window, stretches)
  claim if result is some(last) { window.has(last) and holds(stretches, last) }
  claim if result is some(last) {
    every stretch in stretches {
      window.overlap(stretch).is_empty() or window.overlap(stretch).until <= last + 1us
    }
  }

  var latest: Moment? = none
  for done, stretch in stretches {
    invariant every earlier in stretches[..done] {
      window.overlap(earlier).is_empty()
        or (latest is some(last) and window.overlap(earlier).until <= last + 1us)
    }

    usable = window.overlap(stretch)
    if usable.is_empty() { continue }
    last = usable.until - 1us
    latest = max(latest else last, last)
  }

  latest
}

data Chance { window: Span, last: Moment }

// A window has the time at position k, but not the one before it, and has no chance after it.
spec fn calls_for(window: Span, times: [Moment], k: Int, stretches: [Span]) -> Bool {
  window.has(times[k]) and (k == 0 or times[k - 1] < window.from) and every stretch in stretches {
    window.overlap(stretch).is_empty() or window.overlap(stretch).until <= times[k] + 1us
  }
}

// Whichever window's last chance comes first needs a session by then, and holding it at that very
// instant lets the most other windows join.
fn fewest_times(windows: [Span], stretches: [Span]) -> List<Moment> {
  claim result.is_sorted() and is_enough(result, windows, stretches)
  claim every k in 0..result.size {
    any window in windows { calls_for(window, result, k, stretches) }
  }

  claim every rival: List<Moment> {
    if is_enough(rival, windows, stretches) { result.size <= rival.size }
  }

  chances = windows
    .filter_map(window => Chance { window, last: try last_chance(window, stretches) })
    .sorted_by(chance => chance.last)
  var times = List<Moment>()
  for done, chance in chances {
    invariant times.is_sorted() and every time in times { holds(stretches, time) }
    invariant every time in times {
      every later in chances[done..] { time <= later.last }
    }

    invariant every met in chances[..done] {
      any time in times { met.window.has(time) }
    }

    // No other plan can have had fewer sessions by the time of our latest.
    invariant every rival: List<Moment> {
      if is_enough(rival, windows, stretches) and times.last() is some(latest) {
        times.size <= held_by(rival, latest)
      }
    }

    if times.last() is some(latest) and chance.window.from <= latest { continue }
    prove every rival: List<Moment> {
      if is_enough(rival, windows, stretches) { times.size < held_by(rival, chance.last) }
    } by {
      // It needs a session in this window too, which opens after our latest.
      prove any time in rival { chance.window.from <= time <= chance.last }
    }

    times.push(chance.last)
  }

  times
}

spec fn held_by(times: [Moment], limit: Moment) -> Int { times.count(time => time <= limit) }

pub data Schedule {
  sessions: List<Span>,
  session_of: List<Size?>,  // For each window, the position of its session.
}

// Each session is a real stretch of time in one stretch, ends before the next begins, and lies
// wholly inside its windows.
pub spec fn Schedule.keeps_to(self, windows: [Span], stretches: [Span]) -> Bool {
  @session_of.size == windows.size
    and (every i, window in windows {
      if @session_of[i] is some(k) { k < @sessions.size and window.contains(@sessions[k]) }
    })
    and (every session in @sessions {
      not session.is_empty() and any stretch in stretches { stretch.contains(session) }
    })
    and every k in 1..@sessions.size { @sessions[k - 1].until <= @sessions[k].from }
}

// This is for a schedule that was made by code which isn't proved.
pub fn Schedule.is_sound(self, windows: [Span], stretches: [Span]) -> Bool {
  claim result == @keeps_to(windows, stretches)

  if @session_of.size != windows.size { return false }
  for i, window in windows {
    k = @session_of[i] else continue
    if k >= @sessions.size or not window.contains(@sessions[k]) { return false }
  }

  for k, session in @sessions {
    if session.is_empty() or not stretches.any(stretch => stretch.contains(session)) {
      return false
    }

    if k > 0 and session.from < @sessions[k - 1].until { return false }
  }

  true
}

// The stretches are in order of preference.
pub fn schedule(windows: [Span], stretches: [Span]) -> Schedule {
  claim result.keeps_to(windows, stretches)

  // Every window that can be met has a session.
  claim every i, window in windows {
    (result.session_of[i] is not none) == can_be_met(window, stretches)
  }

  // There's no way to do with fewer.
  claim every rival: List<Moment> {
    if is_enough(rival, windows, stretches) { result.sessions.size <= rival.size }
  }

  times = fewest_times(windows, stretches)
  session_of = windows.map(window => first_during(window, times))

  // Each session can be at any time that all of its windows share.
  var common = List.filled(times.size, spans.all_time)
  for done, window in windows {
    invariant common.size == times.size and every k, time in times { common[k].has(time) }
    invariant every i in 0..done {
      if session_of[i] is some(k) { windows[i].contains(common[k]) }
    }

    if session_of[done] is some(k) { common[k] = common[k].overlap(window) }
  }

  placed = common.map(span => place(span, stretches))
  prove every k in 0..times.size {
    placed[k].until <= times[k] + 1us and (k == 0 or times[k - 1] < placed[k].from)
  } by {
    // It lies inside the window that called for it.
    prove any i in 0..windows.size {
      calls_for(windows[i], times, k, stretches) and session_of[i] == k
    }

    prove any window in windows {
      calls_for(window, times, k, stretches) and window.contains(placed[k])
    }
  }

  Schedule { sessions: placed, session_of }
}

fn first_during(window: Span, times: [Moment]) -> Size? {
  proved require times.is_sorted()
  claim if result is some(k) {
    k < times.size and window.has(times[k])
  } else {
    not times.any(time => window.has(time))
  }

  claim every k in 0..times.size {
    (result == k) == (window.has(times[k]) and (k == 0 or times[k - 1] < window.from))
  }

  k = times.partition_point(time => time < window.from)
  if times.get(k) is some(time) and time < window.until { k } else { none }
}

// A session is moved from a preferred stretch if it would be shorter than this there.
const workable = 15m

// Returns the part of `span` that's in the first stretch to leave a workable length, or else the
// most.
fn place(span: Span, stretches: [Span]) -> Span {
  proved require can_be_met(span, stretches)
  claim not result.is_empty()
    and span.contains(result)
    and any stretch in stretches { stretch.contains(result) }

  span.parts_in(stretches).min_by(part => -min(part.until - part.from, workable))
    else panic("the span overlaps a stretch")
}
