// Compares what's derived from a random logbook with a slow model that's written from SPEC.md. The
// model shares nothing with the code but the times of twilight, which sky.tests checks.
import random
import ./cutoffs { CutOff }
import ./logbooks { exposure_at, Grid, random_grid }
import ./needs { Status }
import ./records { Change, Observation, Rule }
import ./rejections { Reopened }
import ./room_model { Listing, Wish }
import ./views { ObservationView }

data ModelNeed {
  instrument: Text,
  name: Text,
  kind: Text,
  observation: Observation,
  rule: Rule,
  changes: List<Moment>,
}

fn model_needs(state: State) -> List<ModelNeed> {
  var all = List<ModelNeed>()
  for ((instrument, name), observation) in state.observations.all().to_list() {
    changes = state.changes.all()
      .under(instrument)
      .values()
      .filter(change => change.withdrawal is none)
      .map(change => change.at)
    for ((owner, kind), rule) in state.calibration_rules.all().to_list() {
      is_set_aside = observation.settings.any((key, logged) => {
        rule.only_when.get(key) is some(wanted) and wanted != logged
      })

      if owner == instrument and not is_set_aside {
        all.push(ModelNeed { instrument, name, kind, observation, rule, changes })
      }
    }
  }

  all
}

fn ModelNeed.is_in_time(self, at: Moment) -> Bool {
  @changes.count(change => change <= at) == @changes.count(change => change <= @observation.at)
    and 1m * @rule.from_minutes <= at - @observation.at < 1m * @rule.until_minutes
}

fn ModelNeed.is_known(self) -> Bool { @rule.matching.all(key => @observation.settings.has(key)) }

// Of the values in a random logbook, only one is a length.
fn ModelNeed.exposure_seconds(self) -> Int? {
  name = @rule.seconds_from else return @rule.exposure_seconds
  if @observation.settings.get(name) == "299.5" { @rule.exposure_seconds + 300 } else { none }
}

fn ModelNeed.wish(self, state: State) -> Wish? {
  if not @is_known() { return none }
  Wish {
    window: Span { from: @start(), until: @deadline() },
    job: "{@kind} {@rule.matching.filter_map(key => @observation.settings.get(key))}",
    missing: @missing(state),
    exposure_seconds: try @exposure_seconds(),
    setup_seconds: @rule.setup_seconds,
  }
}

fn ModelNeed.missing(self, state: State) -> Int {
  taken = state.exposures.all().under(@instrument).values().count(exposure => {
    exposure.kind == @kind
      and exposure.rejected_for is none
      and (exposure.in_twilight or not @rule.twilight)
      and @is_in_time(exposure.at)
      and @is_known()
      and @rule.matching.all(key => exposure.settings.get(key) == @observation.settings.get(key))
  })

  max(@rule.count - taken, 0)
}

fn ModelNeed.start(self) -> Moment {
  limit = @observation.at + 1m * @rule.from_minutes
  @changes.filter(change => limit < change <= @observation.at).max() else limit
}

fn ModelNeed.deadline(self) -> Moment {
  limit = @observation.at + 1m * @rule.until_minutes
  @changes.filter(change => @observation.at < change < limit).min() else limit
}

fn ModelNeed.status(self, state: State, now: Moment) -> Status {
  if @missing(state) == 0 { :closed } else if @deadline() <= now { :expired } else { :open }
}

test "every need has the shortfall, the status and the deadline that the model says" (seed: u64) {
  var rng = random.new(seed)
  grid = Grid { ..random_grid(edit rng), has_lengths: each(false, true) }
  now = grid.now
  state = grid.state(edit rng)
  expected = model_needs(state)
  for ((instrument, name), observation) in state.observations.all().to_list() {
    // The narrowest span leaves out the most rows.
    coverages =
      state.coverages(instrument, Span { from: observation.at, until: observation.at + 1us })
    found = ObservationView.of(name, observation, coverages, now).needs
    own = expected.filter(need => need.instrument == instrument and need.name == name)
    expect found.map(need => (need.kind, need.missing, need.status, need.until))
      == own.map(need => (need.kind, need.missing(state), need.status(state, now), need.deadline()))

    // No claim covers the rest of what's shown, though an operator goes by it too.
    for i, shown in found {
      rule = own[i].rule
      expect (shown.from, shown.required, shown.twilight)
        == (own[i].start(), rule.count, rule.twilight)
      expect Set.of(shown.settings.keys()) == Set.of(rule.matching)
      expect shown.settings.all((key, value) => value == observation.settings.get(key))
    }
  }
}

test "each rejection reports just the needs that were closed and now aren't" (seed: u64) {
  var rng = random.new(seed)
  grid = Grid { ..random_grid(edit rng), has_lengths: each(false, true) }
  now = grid.now
  var state = grid.state(edit rng)
  all = model_needs(state)
  for ((instrument, name), exposure) in state.exposures.all().to_list() {
    if exposure.rejected_for is not none { continue }
    closed = all.filter(need => need.missing(state) == 0)
    found = rejections.reject(edit state, instrument, name, "noisy", now).reopened
    short = closed.filter(need => need.missing(state) > 0)
    expect short.all(need => need.instrument == instrument and need.kind == exposure.kind)
    expect found.sorted_by(item => item.observation[..]) == short.map(need => Reopened {
      observation: need.name,
      status: need.status(state, now),
      deadline: need.deadline(),
    })
  }
}

test "each change cuts off just the needs that weren't expired and now are" (seed: u64) {
  var rng = random.new(seed)
  grid = random_grid(edit rng)
  (instrument, now) = (logbooks.instruments[rng.below(2)], grid.now)
  var state = grid.state(edit rng)
  for i in 0..4 {
    at = now + grid.ticks(rng.below(24) - 20) + 1us * (rng.below(3) - 1)
    found = cutoffs.find(state, instrument, at, now)
    was_expired = model_needs(state).map(need => need.status(state, now) is :expired)
    state.changes.insert((instrument, "new{i}"), Change { at, description: "warm-up" })
    var lost = List<CutOff>()
    for j, need in model_needs(state) {
      if need.status(state, now) is :expired and not was_expired[j] {
        lost.push(CutOff { observation: need.name, kind: need.kind, missing: need.missing(state) })
      }
    }

    expect found.listed == lost.sorted_by(item => (item.kind[..], item.observation[..]))
    expect found.count == lost.size
  }
}

// Times from `now` on, with whether each is in twilight. They're the two sides of every edge of a
// window or a twilight, so any other time is just like one of them.
fn probes(state: State, now: Moment) -> List<(Moment, Bool)> {
  var edges: List<Moment> = [now]
  for need in model_needs(state) {
    edges.extend([need.observation.at + 1m * need.rule.from_minutes, need.deadline()])
    edges.extend(need.changes)
  }

  for night in sky.night_of(now).through(sky.night_of(edges.max() else now)) {
    sky.Twilights { dusk, dawn } = sky.paranal.twilights(night)
    edges.extend([dusk.from, dusk.until, dawn.from, dawn.until])
  }

  var times = (edges + edges.map(edge => edge - 1us)).filter(at => at >= now).sorted()
  times.dedup()
  times.map(at => (at, sky.paranal.is_twilight(at)))
}

fn ModelNeed.chances(self, times: [(Moment, Bool)]) -> List<Moment> {
  if @exposure_seconds() is none { return [] }
  times
    .filter(
      ((at, in_twilight)) => @is_known() and in_twilight == @rule.twilight and @is_in_time(at)
    )
    .map(((at, _)) => at)
}

fn ModelNeed.fits_from(self, time: Moment, state: State) -> Bool {
  wish = @wish(state) else return false
  model_stretches(@rule.twilight, time).any(stretch => {
    (from, until) = (max(stretch.from, @start()), min(stretch.until, @deadline()))
    from < until and from + 1s * room_model.seconds_of([wish]) <= until
  })
}

fn ModelNeed.is_in(self, session: Session) -> Bool {
  session.instrument == @instrument
    and session.jobs.any(job => job.kind == @kind and job.observations.has(@name))
}

test "every open need is planned in time and under the right sky, or is at risk" (seed: u64) {
  var rng = random.new(seed)
  grid = Grid { ..random_grid(edit rng), has_lengths: each(false, true) }
  now = grid.now
  state = grid.state(edit rng)
  (times, notice) = (probes(state, now), grid.ticks(rng.below(20)))
  list = work_list(state, sky.paranal, now, notice)
  var planned = 0, warned = 0
  for need in model_needs(state) {
    own = list.sessions.filter(session => need.is_in(session))
    warnings = list.at_risk.filter(item => {
      item.instrument == need.instrument
        and item.observation == need.name
        and item.kind == need.kind
    })

    expect warnings.all(it => it.missing == need.missing(state) and it.deadline == need.deadline())
    expect warnings.all(it => (it.seconds is not none) == (it.risk is :no_room))
    risks = warnings.map(item => item.risk)
    planned += own.size
    warned += risks.size
    if need.missing(state) == 0 {
      expect own.is_empty() and risks.is_empty()
    } else if risks == [:no_room] {
      // The last test in this file says which needs these are.
      expect grid.has_lengths and own.is_empty() and not need.chances(times).is_empty()
      expect warnings[0].seconds == need.wish(state).map(wish => room_model.seconds_of([wish]))
    } else if not need.chances(times).is_empty() {
      [session] = own else panic("it should be in one session")
      expect session.from >= now and session.twilight == need.rule.twilight
      inside = times.filter(((at, _)) => session.from <= at < session.until).map(((at, _)) => at)
      for at in inside + [session.from, session.until - 1us] {
        expect need.is_in_time(at) and sky.paranal.is_twilight(at) == need.rule.twilight
      }

      expect risks == if need.fits_from(now + notice, state) { [] } else { [:expires_soon] }
    } else {
      has_time = times.any(((at, _)) => need.is_in_time(at))
      risk: Risk = if not need.is_known() {
        :unknown_setting
      } else if need.exposure_seconds() is none {
        :unknown_length
      } else if has_time and not need.rule.twilight {
        :only_twilight_left
      } else {
        :no_time_left
      }

      expect own.is_empty() and risks == if need.deadline() <= now { [] } else { [risk] }
    }
  }

  // It has nothing else, such as a withdrawn observation, and the most urgent comes first.
  expect list.sessions.sum(session => session.jobs.sum(job => job.observations.size)) == planned
  expect list.at_risk.size == warned and list.at_risk.map(item => item.deadline).is_sorted()
  expect list.sessions.map(session => session.from).is_sorted()
  expect list.sessions.all(session => session.jobs.map(job => job.deadline).is_sorted())
}

test "doing the work list closes every need that could be, with no session to spare" (seed: u64) {
  var rng = random.new(seed)
  grid = random_grid(edit rng)
  now = grid.now
  var state = grid.state(edit rng)
  times = probes(state, now)
  possible = model_needs(state)
    .filter(need => need.missing(state) > 0 and not need.chances(times).is_empty())
  list = work_list(state, sky.paranal, now, 0s)

  // Needs that have no chance in common can't share a session. This picks such a set, by latest
  // start.
  var apart = List<(Text, Set<Moment>)>()
  chances = possible.map(need => (need.instrument, need.chances(times)))
  for (instrument, own) in chances.sorted_by(((_, own)) => own[0]).reversed() {
    can_share =
      apart.any(((other, theirs)) => other == instrument and own.any(at => theirs.has(at)))
    if not can_share { apart.push((instrument, Set.of(own))) }
  }

  expect list.sessions.size == apart.size

  // A job asks for as many as the shortest of its needs lacks, and only for the settings that its
  // rule matches. No other job in its session takes the same exposures.
  for session in list.sessions {
    for job in session.jobs {
      served = possible.filter(
        need => need.instrument == session.instrument
          and need.kind == job.kind
          and job.observations.has(need.name)
      )
      expect served.size == job.observations.size
      expect served.map(need => need.missing(state)).max() == job.count
      expect served.map(need => need.deadline()).min() == job.deadline
      expect served.all(need => Set.of(need.rule.matching) == Set.of(job.settings.keys()))
      expect session.jobs.count(other => other.kind == job.kind and other.settings == job.settings)
        == 1
    }
  }

  for i, session in list.sessions {
    for j, job in session.jobs {
      at = if rng.below(2) == 0 { session.from } else { session.until - 1us }
      for k in 0..job.count {
        state.exposures.insert(
          (session.instrument, "{i}-{j}-{k}"),
          exposure_at(at, job.kind, job.settings),
        )
      }
    }
  }

  expect possible.all(need => need.missing(state) == 0)
}

test "every session has time for its jobs, and none overlaps another on its instrument" (
  seed: u64,
) {
  var rng = random.new(seed)
  grid = Grid { ..random_grid(edit rng), has_lengths: true }
  state = grid.state(edit rng)
  all = model_needs(state)
  list = work_list(state, sky.paranal, grid.now, 0s)
  for i, session in list.sessions {
    expect session.seconds == session.jobs.sum(job => job.seconds)
    expect session.from + 1s * session.seconds <= session.until
    expect list.sessions[..i].all(
      earlier => earlier.instrument != session.instrument or earlier.until <= session.from
    )

    for job in session.jobs {
      served = all.filter(
        need => need.instrument == session.instrument
          and need.kind == job.kind
          and job.observations.has(need.name)
      )
      expect served.map(need => need.missing(state)).max() == job.count
      for need in served {
        length = need.exposure_seconds() else panic("it shouldn't have been planned")
        expect job.seconds == need.rule.setup_seconds + job.count * length
      }
    }
  }
}

// The stretches that a need may be planned in, in order of preference. No window outlasts them.
fn model_stretches(twilight: Bool, now: Moment) -> List<Span> {
  nights = List.filled_by(35, i => sky.paranal.twilights(sky.night_of(now + 24h * (i - 1))))
  stretches = if twilight {
    nights.flat_map(night => [night.dusk, night.dawn])
  } else {
    List.filled_by(34, i => Span { from: nights[i].dawn.until, until: nights[i + 1].dusk.from })
      + nights.map(night => Span { from: night.dusk.until, until: night.dawn.from })
  }

  stretches.filter(it => now < it.until).map(it => Span { ..it, from: max(it.from, now) })
}

// The tests above, and sessions.tests, check that `schedule` gives the fewest sessions.
fn model_sessions(wishes: [Wish], stretches: [Span]) -> List<Listing> {
  schedule = sessions.schedule(wishes.map(wish => wish.window), stretches)
  fewest = List.filled_by(schedule.sessions.size, k => {
    own: List<Size> = List.filled_by(wishes.size, i => i)
    served = own.filter(i => schedule.session_of[i] == k)
    seconds = room_model.seconds_of(served.map(i => wishes[i]))
    Listing { span: schedule.sessions[k], seconds, wishes: served }
  })

  has_room = fewest.all(it => it.span.from + 1s * it.seconds <= it.span.until)
  if has_room { fewest } else { room_model.give_room(wishes, stretches) }
}

test "the fewest sessions stand if they have room, and otherwise needs get it by urgency" (
  seed: u64,
) {
  var rng = random.new(seed)
  grid = Grid { ..random_grid(edit rng), has_lengths: true }
  state = grid.state(edit rng)
  list = work_list(state, sky.paranal, grid.now, 0s)
  for instrument in logbooks.instruments {
    for twilight in [false, true] {
      open = model_needs(state)
        .filter(need => need.instrument == instrument and need.rule.twilight == twilight)
        .filter(need => need.status(state, grid.now) is :open and need.wish(state) is not none)
        .sorted_by(need => (need.deadline(), need.kind[..], need.name[..]))
      expected = model_sessions(
        open.filter_map(need => need.wish(state)),
        model_stretches(twilight, grid.now),
      )
      found = list.sessions.filter(it => it.instrument == instrument and it.twilight == twilight)
      expect found.map(it => (it.from, it.until, it.seconds))
        == expected.map(it => (it.span.from, it.span.until, it.seconds))
      for i, need in open {
        expect found.find_where(session => need.is_in(session))
          == expected.find_where(listing => listing.wishes.has(i))
      }
    }
  }
}

// A time that's often at or beside the edge of a window or a twilight, and sometimes has passed.
fn some_start(edit rng: random.Rng, grid: Grid, state: State) -> Moment {
  if rng.below(3) > 0 { return grid.now + grid.ticks(rng.below(16) - 2) }
  edges = probes(state, grid.now)
  edges[rng.below(edges.size)].0
}

// The tests above check the list that's asked for at that time.
test "a later start gives the list of that time, and also warns of what would expire by then" (
  seed: u64,
) {
  var rng = random.new(seed)
  grid = Grid { ..random_grid(edit rng), has_lengths: each(false, true) }
  state = grid.state(edit rng)
  (starting, notice) = (some_start(edit rng, grid, state), grid.ticks(rng.below(20)))
  then = if starting < grid.now { grid.now } else { starting }
  list = work_list(state, sky.paranal, grid.now, notice, starting)
  later = work_list(state, sky.paranal, then, notice)
  expect list.sessions.all(session => session.from >= starting and session.from >= grid.now)

  lost = model_needs(state)
    .filter(need => need.status(state, grid.now) is :open and need.status(state, then) is :expired)
    .map(need => AtRisk {
      instrument: need.instrument,
      observation: need.name,
      kind: need.kind,
      missing: need.missing(state),
      risk: if not need.is_known() {
        :unknown_setting
      } else if need.exposure_seconds() is none {
        :unknown_length
      } else {
        :no_time_left
      },
      deadline: need.deadline(),
      seconds: none,
    })

  first = list.at_risk.first_items(lost.size)
  expect lost.all(item => first.has(item)) and first.map(item => item.deadline).is_sorted()
  expect list == WorkList {
    ..work_list(state, sky.paranal, grid.now, notice),
    starting: then,
    sessions: later.sessions,
    at_risk: first + later.at_risk,
  }
}

// The same logbook, with no other observation or rule.
fn ModelNeed.alone_in(self, state: State) -> State {
  var alone = copy state
  alone.observations.clear()
  alone.observations.insert((@instrument, @name), @observation)
  alone.calibration_rules.clear()
  alone.calibration_rules.insert((@instrument, @kind), @rule)
  alone
}

test "a planned need has no warning just when a list made after the notice would plan it alone" (
  seed: u64,
) {
  var rng = random.new(seed)
  grid = Grid { ..random_grid(edit rng), has_lengths: true }
  state = grid.state(edit rng)
  for need in model_needs(state) {
    // The notice often ends just as the need would have to start, or a microsecond after that.
    seconds = need.wish(state).map(wish => room_model.seconds_of([wish])) else continue
    then = match rng.below(3) {
      0 => some_start(edit rng, grid, state)
      1 => some_start(edit rng, grid, state) - 1s * seconds
      else => need.deadline() - 1s * seconds + 1us * rng.below(2)
    }

    if then < grid.now { continue }
    list = work_list(state, sky.paranal, grid.now, then - grid.now)
    if not list.sessions.any(session => need.is_in(session)) { continue }
    is_warned = list.at_risk.any(
      item => item.instrument == need.instrument
        and item.observation == need.name
        and item.kind == need.kind
    )
    expect is_warned == work_list(need.alone_in(state), sky.paranal, then, 0s).sessions.is_empty()
  }
}
