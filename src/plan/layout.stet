// Picks a planner, and turns its schedule into sessions with jobs.
part of plan

data Layout {
  sessions: List<Session>,
  session_of: List<Size?>,  // For each need, the position of its session.
}

// The fewest sessions stand if they all have room. Otherwise needs get room one at a time.
fn plan_sessions(group: Group, owed: [Owed], stretches: [Span]) -> Layout {
  claim result.is_workable(group, owed, stretches)
  claim result.is_fewest(owed, stretches)
    or (not take_no_time(owed) and fewest_with_room(group, owed, stretches) is none)

  if fewest_with_room(group, owed, stretches) is some(fewest) { return fewest }

  // The search for room isn't proved, so its answer is checked.
  windows = windows_of(owed)
  schedule = by_urgency(owed, windows, stretches)
  if not schedule.is_sound(windows, stretches) { panic("a session is out of place") }
  lay_out(group, owed, schedule, proof_only(stretches)) else panic("a session has no room")
}

fn windows_of(owed: [Owed]) -> List<Span> { owed.map(item => item.plannable_window()) }

fn fewest_with_room(group: Group, owed: [Owed], stretches: [Span]) -> Layout? {
  claim if result is some(layout) {
    layout.is_workable(group, owed, stretches) and layout.is_fewest(owed, stretches)
  }

  claim if take_no_time(owed) { result is not none }

  lay_out(group, owed, sessions.schedule(windows_of(owed), stretches), proof_only(stretches))
}

fn by_urgency(owed: [Owed], windows: [Span], stretches: [Span]) -> Schedule {
  var turns: List<Size> = List.filled_by(owed.size, i => i)
  turns.retain(i => not windows[i].is_empty())
  turns.sort_by(i => (owed[i].need.window.until, owed[i].kind[..], owed[i].observation[..]))
  allotted = room.allot(requests_for(owed, turns), stretches)

  var session_of = List<Size?>.filled(owed.size, none)
  for turn, i in turns { session_of[i] = allotted.session_of[turn] }
  Schedule { sessions: allotted.sessions, session_of }
}

fn requests_for(owed: [Owed], turns: [Size]) -> List<Request> {
  // Every need may be unlike the others, so these keys borrow their text.
  var job_numbers = Map<(Str, List<Str>), Size>(), requests = List<Request>()
  requests.reserve(turns.size)
  for i in turns {
    item = owed[i]
    seconds = item.seconds else panic("a need only has a turn if its length is known")
    var values = List<Str>()
    for name in item.rule.matching { values.push(item.logged.settings[name]) }
    job = job_numbers.get_or_insert((item.kind[..], values), job_numbers.size)
    requests.push(Request { window: item.need.window, seconds, job })
  }

  requests
}

// Puts each need in a job of the session that the schedule gives it. Returns none as soon as one
// runs out of room, since the rest of a backlog's jobs may take more memory than there is.
fn lay_out(
  group: Group,
  owed: [Owed],
  schedule: Schedule,
  stretches: ProofOnly<[Span]>,
) -> Layout? {
  proved require schedule.keeps_to(owed.map(item => item.plannable_window()), stretches)
  claim if result is some(layout) {
    layout.is_workable(group, owed, stretches)
      and layout.sessions.size == schedule.sessions.size
      and layout.session_of == schedule.session_of
  }

  claim if take_no_time(owed) { result is not none }

  var jobs = List.filled(schedule.sessions.size, Jobs {})
  for done, item in owed {
    invariant every position, held in jobs {
      every added in held.added {
        added.need.window.contains(schedule.sessions[position])
          and any original in owed { identical(original, added) }
      }
    }

    invariant every position, held in jobs {
      1s * held.seconds <= schedule.sessions[position].length()
        and (held.seconds == 0 or not take_no_time(owed))
    }

    invariant every i in 0..done {
      if schedule.session_of[i] is some(position) {
        any added in jobs[position].added { identical(added, owed[i]) }
      }
    }

    position = schedule.session_of[done] else continue
    jobs[position].add(item)
    if not schedule.sessions[position].has_room_for(jobs[position].seconds) { return none }
  }

  var planned = List<Session>()
  for done, span in schedule.sessions {
    invariant planned.size == done
    invariant every session in planned {
      session.group() == group
        and is_within(session, stretches)
        and serves_only(session, owed)
        and has_room(session)
    }

    invariant every time: Moment {
      under_way(planned, group.instrument, time)
        <= Int(done > 0 and time < schedule.sessions[done - 1].until)
    }

    invariant every position in 0..done {
      every added in jobs[position].added {
        has_job_for(planned[position], added.id(group.instrument))
      }
    }

    planned.push(jobs[done].session(group, span))
  }

  Layout { sessions: planned, session_of: schedule.session_of }
}

// Its sessions keep to the stretches and don't overlap, and are for the needs that it says have
// one.
spec fn Layout.is_workable(self, group: Group, owed: [Owed], stretches: [Span]) -> Bool {
  (every session in @sessions {
    session.group() == group
      and is_within(session, stretches)
      and serves_only(session, owed)
      and has_room(session)
  })
    and (every time: Moment { under_way(@sessions, group.instrument, time) <= 1 })
    and @session_of.size == owed.size
    and every i, item in owed {
      if @session_of[i] is not none { is_planned(item.id(group.instrument), @sessions) }
    }
}

// It leaves out no need that has any time, and no other plan that does so has fewer sessions.
spec fn Layout.is_fewest(self, owed: [Owed], stretches: [Span]) -> Bool {
  @session_of.size == owed.size
    and (every i, item in owed {
      if item.has_time_in(stretches) { @session_of[i] is not none }
    })
    and every chosen: List<Moment> {
      if is_enough_for(chosen, owed, stretches) { @sessions.size <= chosen.size }
    }
}

spec fn is_enough_for(chosen: [Moment], owed: [Owed], stretches: [Span]) -> Bool {
  (every time in chosen { holds(stretches, time) }) and every item in owed {
    if item.has_time_in(stretches) {
      any time in chosen { item.need.window.has(time) }
    }
  }
}

spec fn Session.group(self) -> Group { Group { instrument: @instrument, twilight: @twilight } }

spec fn is_within(session: Session, stretches: [Span]) -> Bool {
  session.from < session.until and any stretch in stretches { stretch.contains(session.span()) }
}

// Each need that a session names is one of these, and can be closed at any time during it.
spec fn serves_only(session: Session, owed: [Owed]) -> Bool {
  every job in session.jobs {
    every name in job.observations {
      any item in owed {
        item.observation == name and closes(job, item) and item.need.window.contains(session.span())
      }
    }
  }
}

spec fn take_no_time(owed: [Owed]) -> Bool {
  every item in owed { (item.seconds else 0) <= 0 }
}
