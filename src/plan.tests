// Compares the work list for a random logbook with the slow models in need_model.tests and
// room_model.tests. lengths.tests has examples.
import random
import ./example_logbooks { expose }
import ./need_model { model_needs, model_stretches, ModelNeed, probes }
import ./random_logbooks { Grid, random_grid }
import ./room_model { Listing, Wish }

fn ModelNeed.is_in(self, session: Session) -> Bool {
  session.instrument == @instrument
    and session.jobs.any(job => job.kind == @kind and job.observations.has(@name))
}

test "every open need is planned in time and under the right sky, or is at risk" (seed: u64) {
  var rng = random.new(seed)
  grid = Grid { ..random_grid(edit rng), has_lengths: each(false, true) }
  now = grid.now
  state = grid.state(edit rng)
  (times, notice) = (probes(state, now), grid.ticks(rng.below(20)))
  list = work_list(state, sky.paranal, now, notice)
  var planned = 0, warned = 0
  for need in model_needs(state) {
    own = list.sessions.filter(session => need.is_in(session))
    warnings = list.at_risk.filter(item => {
      item.instrument == need.instrument
        and item.observation == need.name
        and item.kind == need.kind
    })

    expect warnings.all(it => it.missing == need.missing(state) and it.deadline == need.deadline())
    expect warnings.all(it => (it.seconds is not none) == (it.risk is :no_room))
    risks = warnings.map(item => item.risk)
    planned += own.size
    warned += risks.size
    if need.missing(state) == 0 {
      expect own.is_empty() and risks.is_empty()
    } else if risks == [:no_room] {
      // "the fewest sessions stand if they have room" says which needs these are.
      expect grid.has_lengths and own.is_empty() and not need.chances(times).is_empty()
      expect warnings[0].seconds == need.wish(state).map(wish => room_model.seconds_of([wish]))
    } else if not need.chances(times).is_empty() {
      [session] = own else panic("it should be in one session")
      expect session.from >= now and session.twilight == need.rule.twilight
      inside = times.filter(((at, _)) => session.from <= at < session.until).map(((at, _)) => at)
      for at in inside + [session.from, session.until - 1us] {
        expect need.is_in_time(at) and sky.paranal.is_twilight(at) == need.rule.twilight
      }

      expect risks == if need.fits_from(now + notice, state) { [] } else { [:expires_soon] }
    } else {
      has_time = times.any(((at, _)) => need.is_in_time(at))
      risk: Risk = if not need.is_known() {
        :unknown_setting
      } else if need.exposure_seconds() is none {
        :unknown_length
      } else if has_time and not need.rule.twilight {
        :only_twilight_left
      } else {
        :no_time_left
      }

      expect own.is_empty() and risks == if need.deadline() <= now { [] } else { [risk] }
    }
  }

  // It has nothing else, such as a withdrawn observation, and the most urgent comes first.
  expect list.sessions.sum(session => session.jobs.sum(job => job.observations.size)) == planned
  expect list.at_risk.size == warned and list.at_risk.map(item => item.deadline).is_sorted()
  expect list.sessions.map(session => session.from).is_sorted()
  expect list.sessions.all(session => session.jobs.map(job => job.deadline).is_sorted())
}

test "doing the work list closes every need that could be, with no session to spare" (seed: u64) {
  var rng = random.new(seed)
  grid = random_grid(edit rng)
  now = grid.now
  var state = grid.state(edit rng)
  times = probes(state, now)
  possible = model_needs(state)
    .filter(need => need.missing(state) > 0 and not need.chances(times).is_empty())
  list = work_list(state, sky.paranal, now, 0s)

  // Needs that have no chance in common can't share a session. This picks such a set, by latest
  // start.
  var apart = List<(Text, Set<Moment>)>()
  chances = possible.map(need => (need.instrument, need.chances(times)))
  for (instrument, own) in chances.sorted_by(((_, own)) => own[0]).reversed() {
    can_share =
      apart.any(((other, theirs)) => other == instrument and own.any(at => theirs.has(at)))
    if not can_share { apart.push((instrument, Set.of(own))) }
  }

  expect list.sessions.size == apart.size

  // A job asks for as many as the shortest of its needs lacks, and only for the settings that its
  // rule matches. No other job in its session takes the same exposures.
  for session in list.sessions {
    for job in session.jobs {
      served = possible.filter(
        need => need.instrument == session.instrument
          and need.kind == job.kind
          and job.observations.has(need.name)
      )
      expect served.size == job.observations.size
      expect served.map(need => need.missing(state)).max() == job.count
      expect served.map(need => need.deadline()).min() == job.deadline
      expect served.all(need => Set.of(need.rule.matching) == Set.of(job.settings.keys()))
      expect session.jobs.count(other => other.kind == job.kind and other.settings == job.settings)
        == 1
    }
  }

  for i, session in list.sessions {
    for j, job in session.jobs {
      at = if rng.below(2) == 0 { session.from } else { session.until - 1us }
      for k in 0..job.count {
        expose(edit state, "{i}-{j}-{k}", job.kind, at, Frozen.of(job.settings), session.instrument)
      }
    }
  }

  expect possible.all(need => need.missing(state) == 0)
}

test "every session has time for its jobs, and none overlaps another on its instrument" (
  seed: u64,
) {
  var rng = random.new(seed)
  grid = Grid { ..random_grid(edit rng), has_lengths: true }
  state = grid.state(edit rng)
  all = model_needs(state)
  list = work_list(state, sky.paranal, grid.now, 0s)
  for i, session in list.sessions {
    expect session.seconds == session.jobs.sum(job => job.seconds)
    expect session.from + 1s * session.seconds <= session.until
    expect list.sessions[..i].all(
      earlier => earlier.instrument != session.instrument or earlier.until <= session.from
    )

    for job in session.jobs {
      served = all.filter(
        need => need.instrument == session.instrument
          and need.kind == job.kind
          and job.observations.has(need.name)
      )
      expect served.map(need => need.missing(state)).max() == job.count
      for need in served {
        length = need.exposure_seconds() else panic("it shouldn't have been planned")
        expect job.seconds == need.rule.setup_seconds + job.count * length
      }
    }
  }
}

// Several plans may have the fewest sessions, so this takes the program's choice, and is no model
// of that. "doing the work list closes every need" and sessions.tests check that they're the
// fewest.
fn expected_sessions(wishes: [Wish], stretches: [Span]) -> List<Listing> {
  schedule = sessions.schedule(wishes.map(wish => wish.window), stretches)
  fewest = List.filled_by(schedule.sessions.size, k => {
    own: List<Size> = List.filled_by(wishes.size, i => i)
    served = own.filter(i => schedule.session_of[i] == k)
    seconds = room_model.seconds_of(served.map(i => wishes[i]))
    Listing { span: schedule.sessions[k], seconds, wishes: served }
  })

  has_room = fewest.all(it => it.span.from + 1s * it.seconds <= it.span.until)
  if has_room { fewest } else { room_model.give_room(wishes, stretches) }
}

test "the fewest sessions stand if they have room, and otherwise needs get it by urgency" (
  seed: u64,
) {
  var rng = random.new(seed)
  grid = Grid { ..random_grid(edit rng), has_lengths: true }
  state = grid.state(edit rng)
  list = work_list(state, sky.paranal, grid.now, 0s)
  for instrument in random_logbooks.instruments {
    for twilight in [false, true] {
      open = model_needs(state)
        .filter(need => need.instrument == instrument and need.rule.twilight == twilight)
        .filter(need => need.status(state, grid.now) is :open and need.wish(state) is not none)
        .sorted_by(need => (need.deadline(), need.kind[..], need.name[..]))
      expected = expected_sessions(
        open.filter_map(need => need.wish(state)),
        model_stretches(twilight, grid.now),
      )
      found = list.sessions.filter(it => it.instrument == instrument and it.twilight == twilight)
      expect found.map(it => (it.from, it.until, it.seconds))
        == expected.map(it => (it.span.from, it.span.until, it.seconds))
      for i, need in open {
        expect found.find_where(session => need.is_in(session))
          == expected.find_where(listing => listing.wishes.has(i))
      }
    }
  }
}

// A time that's often at or beside the edge of a window or a twilight, and sometimes has passed.
fn some_start(edit rng: random.Rng, grid: Grid, state: State) -> Moment {
  if rng.below(3) > 0 { return grid.now + grid.ticks(rng.below(16) - 2) }
  edges = probes(state, grid.now)
  edges[rng.below(edges.size)].0
}

// The tests above check the list that's asked for at that time.
test "a later start gives the list of that time, and also warns of what would expire by then" (
  seed: u64,
) {
  var rng = random.new(seed)
  grid = Grid { ..random_grid(edit rng), has_lengths: each(false, true) }
  state = grid.state(edit rng)
  (starting, notice) = (some_start(edit rng, grid, state), grid.ticks(rng.below(20)))
  then = if starting < grid.now { grid.now } else { starting }
  list = work_list(state, sky.paranal, grid.now, notice, starting)
  later = work_list(state, sky.paranal, then, notice)
  expect list.sessions.all(session => session.from >= starting and session.from >= grid.now)

  lost = model_needs(state)
    .filter(need => need.status(state, grid.now) is :open and need.status(state, then) is :expired)
    .map(need => AtRisk {
      instrument: need.instrument,
      observation: need.name,
      kind: need.kind,
      missing: need.missing(state),
      risk: if not need.is_known() {
        :unknown_setting
      } else if need.exposure_seconds() is none {
        :unknown_length
      } else {
        :no_time_left
      },
      deadline: need.deadline(),
      seconds: none,
    })

  first = list.at_risk.first_items(lost.size)
  expect lost.all(item => first.has(item)) and first.map(item => item.deadline).is_sorted()
  expect list == WorkList {
    ..work_list(state, sky.paranal, grid.now, notice),
    starting: then,
    sessions: later.sessions,
    at_risk: first + later.at_risk,
  }
}

// The same logbook, with no other observation or rule.
fn ModelNeed.alone_in(self, state: State) -> State {
  var alone = copy state
  alone.observations.clear()
  alone.observations.insert((@instrument, @name), @observation)
  alone.calibration_rules.clear()
  alone.calibration_rules.insert((@instrument, @kind), @rule)
  alone
}

test "a planned need has no warning just when a list made after the notice would plan it alone" (
  seed: u64,
) {
  var rng = random.new(seed)
  grid = Grid { ..random_grid(edit rng), has_lengths: true }
  state = grid.state(edit rng)
  for need in model_needs(state) {
    // The notice often ends just as the need would have to start, or a microsecond after that.
    seconds = need.wish(state).map(wish => room_model.seconds_of([wish])) else continue
    then = match rng.below(3) {
      0 => some_start(edit rng, grid, state)
      1 => some_start(edit rng, grid, state) - 1s * seconds
      else => need.deadline() - 1s * seconds + 1us * rng.below(2)
    }

    if then < grid.now { continue }
    list = work_list(state, sky.paranal, grid.now, then - grid.now)
    if not list.sessions.any(session => need.is_in(session)) { continue }
    is_warned = list.at_risk.any(
      item => item.instrument == need.instrument
        and item.observation == need.name
        and item.kind == need.kind
    )
    expect is_warned == work_list(need.alone_in(state), sky.paranal, then, 0s).sessions.is_empty()
  }
}
