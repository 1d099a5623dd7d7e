// Groups windows into the fewest sessions. A window is when a need can be met, and the slots are
// the stretches of time in which a session may be held.
import ./spans { Span }

pub spec fn is_in_slot(slots: [Span], time: Moment) -> Bool {
  any slot in slots { slot.has(time) }
}

pub spec fn can_be_met(window: Span, slots: [Span]) -> Bool {
  any slot in slots { max(slot.from, window.from) < min(slot.until, window.until) }
}

// Sessions at these times keep to the slots, and meet every window that can be met.
pub spec fn is_enough(times: [Moment], windows: [Span], slots: [Span]) -> Bool {
  (every time in times { is_in_slot(slots, time) }) and every window in windows {
    if can_be_met(window, slots) {
      any time in times { window.has(time) }
    }
  }
}

// Returns the last instant of a window that's in a slot.
pub fn last_chance(window: Span, slots: [Span]) -> Moment? {
  claim (result is not none) == can_be_met(window, slots)
  claim if result is some(last) { window.has(last) and is_in_slot(slots, last) }
  claim if result is some(last) {
    every slot in slots {
      window.overlap(slot).is_empty() or window.overlap(slot).until <= last + 1us
    }
  }

  var latest: Moment? = none
  for done, slot in slots {
    invariant every earlier in slots[..done] {
      window.overlap(earlier).is_empty()
        or (latest is some(last) and window.overlap(earlier).until <= last + 1us)
    }

    usable = window.overlap(slot)
    if usable.is_empty() { continue }
    last = usable.until - 1us
    latest = max(latest else last, last)
  }

  latest
}

data Chance { window: Span, last: Moment }

// A window has the time at position k, but not the one before it, and has no chance after it.
spec fn calls_for(window: Span, times: [Moment], k: Int, slots: [Span]) -> Bool {
  window.has(times[k]) and (k == 0 or times[k - 1] < window.from) and every slot in slots {
    window.overlap(slot).is_empty() or window.overlap(slot).until <= times[k] + 1us
  }
}

// Whichever window's last chance comes first needs a session by then, and holding it at that very
// instant lets the most other windows join.
fn fewest_times(windows: [Span], slots: [Span]) -> List<Moment> {
  claim result.is_sorted() and is_enough(result, windows, slots)
  claim every k in 0..result.size {
    any window in windows { calls_for(window, result, k, slots) }
  }

  claim every rival: List<Moment> {
    if is_enough(rival, windows, slots) { result.size <= rival.size }
  }

  chances = windows
    .filter_map(window => Chance { window, last: try last_chance(window, slots) })
    .sorted_by(chance => chance.last)
  var times = List<Moment>()
  for done, chance in chances {
    invariant times.is_sorted() and every time in times { is_in_slot(slots, time) }
    invariant every time in times {
      every later in chances[done..] { time <= later.last }
    }

    invariant every met in chances[..done] {
      any time in times { met.window.has(time) }
    }

    // No other plan can have had fewer sessions by the time of our latest.
    invariant every rival: List<Moment> {
      if is_enough(rival, windows, slots) and times.last() is some(latest) {
        times.size <= held_by(rival, latest)
      }
    }

    if times.last() is some(latest) and chance.window.from <= latest { continue }
    prove every rival: List<Moment> {
      if is_enough(rival, windows, slots) { times.size < held_by(rival, chance.last) }
    } by {
      // It needs a session in this window too, which opens after our latest.
      prove any time in rival { chance.window.from <= time <= chance.last }
    }

    times.push(chance.last)
  }

  times
}

spec fn held_by(times: [Moment], limit: Moment) -> Int { times.count(time => time <= limit) }

pub data Schedule {
  sessions: List<Span>,
  session_of: List<Size?>,  // For each window, the position of its session.
}

// Each session is a real stretch of time in one slot, ends before the next begins, and lies wholly
// inside its windows.
pub spec fn Schedule.keeps_to(self, windows: [Span], slots: [Span]) -> Bool {
  @session_of.size == windows.size
    and (every i, window in windows {
      if @session_of[i] is some(k) { k < @sessions.size and window.contains(@sessions[k]) }
    })
    and (every session in @sessions {
      not session.is_empty() and any slot in slots { slot.contains(session) }
    })
    and every k in 1..@sessions.size { @sessions[k - 1].until <= @sessions[k].from }
}

// This is for a schedule that was made by code which isn't proved.
pub fn Schedule.is_sound(self, windows: [Span], slots: [Span]) -> Bool {
  claim result == @keeps_to(windows, slots)

  if @session_of.size != windows.size { return false }
  for i, window in windows {
    k = @session_of[i] else continue
    if k >= @sessions.size or not window.contains(@sessions[k]) { return false }
  }

  for k, session in @sessions {
    if session.is_empty() or not slots.any(slot => slot.contains(session)) { return false }
    if k > 0 and session.from < @sessions[k - 1].until { return false }
  }

  true
}

// The slots are in order of preference.
pub fn schedule(windows: [Span], slots: [Span]) -> Schedule {
  claim result.keeps_to(windows, slots)

  // Every window that can be met has a session.
  claim every i, window in windows {
    (result.session_of[i] is not none) == can_be_met(window, slots)
  }

  // There's no way to do with fewer.
  claim every rival: List<Moment> {
    if is_enough(rival, windows, slots) { result.sessions.size <= rival.size }
  }

  times = fewest_times(windows, slots)
  session_of = windows.map(window => first_during(window, times))

  // Each session can be at any time that all of its windows share.
  var common = List.filled(times.size, spans.all_time)
  for done, window in windows {
    invariant common.size == times.size and every k, time in times { common[k].has(time) }
    invariant every i in 0..done {
      if session_of[i] is some(k) { windows[i].contains(common[k]) }
    }

    if session_of[done] is some(k) { common[k] = common[k].overlap(window) }
  }

  placed = common.map(span => place(span, slots))
  prove every k in 0..times.size {
    placed[k].until <= times[k] + 1us and (k == 0 or times[k - 1] < placed[k].from)
  } by {
    // It lies inside the window that called for it.
    prove any i in 0..windows.size {
      calls_for(windows[i], times, k, slots) and session_of[i] == k
    }

    prove any window in windows {
      calls_for(window, times, k, slots) and window.contains(placed[k])
    }
  }

  Schedule { sessions: placed, session_of }
}

fn first_during(window: Span, times: [Moment]) -> Size? {
  proved require times.is_sorted()
  claim if result is some(k) {
    k < times.size and window.has(times[k])
  } else {
    not times.any(time => window.has(time))
  }

  claim if result is some(k) and k > 0 { times[k - 1] < window.from }

  k = times.partition_point(time => time < window.from)
  if times.get(k) is some(time) and time < window.until { k } else { none }
}

// A session is moved from a preferred slot if it would be shorter than this there.
const workable = 15m

// Returns the part of `span` that's in the first slot to leave a workable length, or else the most.
fn place(span: Span, slots: [Span]) -> Span {
  proved require can_be_met(span, slots)
  claim not result.is_empty()
    and span.contains(result)
    and any slot in slots { slot.contains(result) }

  span.parts_in(slots).min_by(part => -min(part.until - part.from, workable))
    else panic("the span overlaps a slot")
}
