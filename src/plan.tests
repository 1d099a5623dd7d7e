// Compares what's derived from a random logbook with a slow model that's written from SPEC.md. The
// model shares nothing with the code but the times of twilight, which sky.tests checks.
import random { Rng }
import ./records { Change, Exposure, Observation, Rule }
import ./rejections
import ./samples { moment, with_filter }
import ./state { Instrument }
import ./views { ObservationView }

const instruments = ["FORS2", "UVES"]
const kinds = ["arc", "flat"]

// Everything happens on a half hour, so that ties are common.
const tick = 30m

fn pick(edit rng: Rng, choices: [Str]) -> Text { choices[rng.below(choices.size)] }

fn some_settings(edit rng: Rng) -> Settings {
  if rng.below(10) == 0 { Map() } else { with_filter(pick(edit rng, ["R", "R", "V"])) }
}

fn random_state(edit rng: Rng, now: Moment) -> State {
  var state = State {}
  for instrument in instruments {
    state.instruments.insert(instrument, Instrument {})
    for kind in kinds {
      from = rng.below(24) - 16
      rule = Rule {
        only_when: if rng.below(5) == 0 { with_filter("R") } else { Map() },
        matching: if rng.below(4) == 0 { [] } else { ["filter"] },
        count: 1 + rng.below(3),
        from_minutes: 30 * from,
        until_minutes: 30 * (from + 1 + rng.below(if from > 0 { 4 } else { 48 })),
        twilight: rng.below(3) == 0,
      }

      state.calibration_rules.insert((instrument, kind), rule)
    }

    for i in 0..rng.below(10) {
      at = now - tick * rng.below(10)
      state.observations.insert((instrument, "o{i}"), Observation {
        at,
        settings: some_settings(edit rng),
      })
    }

    for i in 0..rng.below(16) {
      (kind, at) = (pick(edit rng, kinds), now - tick * rng.below(16))
      state.exposures.insert((instrument, "e{i}"), exposure_at(at, kind, some_settings(edit rng)))
    }

    for i in 0..rng.below(3) {
      at = now + tick * (rng.below(24) - 12)
      state.changes.insert((instrument, "c{i}"), Change { at, description: "warm-up" })
    }
  }

  state
}

// Around dawn or dusk.
fn random_now(edit rng: Rng) -> Moment {
  moment(pick(edit rng, ["2027-03-01T08:00:00Z", "2027-03-01T21:00:00Z"])) + tick * rng.below(10)
}

fn exposure_at(at: Moment, kind: Str, settings: Settings) -> Exposure {
  Exposure { kind, at, settings, in_twilight: sky.paranal.is_twilight(at) }
}

data ModelNeed { instrument: Text, name: Text, kind: Text, observation: Observation, rule: Rule }

fn model_needs(state: State) -> List<ModelNeed> {
  var all = List<ModelNeed>()
  for ((instrument, name), observation) in state.observations.all().to_list() {
    for ((owner, kind), rule) in state.calibration_rules.all().to_list() {
      applies = rule.only_when.all((key, value) => observation.settings.get(key) == some(value))
      if owner == instrument and applies {
        all.push(ModelNeed { instrument, name, kind, observation, rule })
      }
    }
  }

  all
}

fn ModelNeed.is_in_time(self, state: State, at: Moment) -> Bool {
  changes = state.changes.all().under(@instrument).values()
  changes_by_then = changes.count(change => change.at <= at)
  changes_by_then == changes.count(change => change.at <= @observation.at)
    and 1m * @rule.from_minutes <= at - @observation.at < 1m * @rule.until_minutes
}

fn ModelNeed.is_known(self) -> Bool { @rule.matching.all(key => @observation.settings.has(key)) }

fn ModelNeed.missing(self, state: State) -> Int {
  taken = state.exposures.all().under(@instrument).values().count(exposure => {
    exposure.kind == @kind
      and exposure.rejected_for is none
      and (exposure.in_twilight or not @rule.twilight)
      and @is_in_time(state, exposure.at)
      and @is_known()
      and @rule.matching.all(key => exposure.settings.get(key) == @observation.settings.get(key))
  })

  max(@rule.count - taken, 0)
}

test "every need lacks what the model says" (seed: u64) {
  var rng = random.new(seed)
  now = random_now(edit rng)
  state = random_state(edit rng, now)
  expected = model_needs(state)
  for ((instrument, name), observation) in state.observations.all().to_list() {
    // The narrowest span leaves out the most rows.
    coverages =
      state.coverages(instrument, Span { from: observation.at, until: observation.at + 1us })
    found = ObservationView.of(name, observation, coverages, now).needs
    own = expected.filter(need => need.instrument == instrument and need.name == name)
    expect found.map(need => (need.kind, need.missing))
      == own.map(need => (need.kind, need.missing(state)))
  }
}

test "each rejection reports just the needs that were closed and now aren't" (seed: u64) {
  var rng = random.new(seed)
  now = random_now(edit rng)
  var state = random_state(edit rng, now)
  all = model_needs(state)
  for (instrument, name) in state.exposures.all().keys() {
    closed = all.filter(need => need.missing(state) == 0)
    found = rejections.reject(edit state, instrument, name, "noisy", now)
    expect found.reopened.map(item => (instrument, item.observation, found.exposure.kind)).sorted()
      == closed
        .filter(need => need.missing(state) > 0)
        .map(need => (need.instrument, need.name, need.kind))
  }
}

// Times from `now` on, with whether each is in twilight. They're close enough together to find
// both kinds of sky in any half hour that has both, and go on past every deadline.
fn probes(now: Moment) -> List<(Moment, Bool)> {
  List.filled_by(6 * 25, i => (now + 10m * i, sky.paranal.is_twilight(now + 10m * i)))
}

fn ModelNeed.chances(self, state: State, times: [(Moment, Bool)]) -> List<Moment> {
  times
    .filter(
      ((at, in_twilight)) => @is_known()
        and in_twilight == @rule.twilight
        and @is_in_time(state, at)
    )
    .map(((at, _)) => at)
}

fn ModelNeed.is_in(self, session: Session) -> Bool {
  session.instrument == @instrument
    and session.jobs.any(job => job.kind == @kind and job.observations.has(@name))
}

test "every open need is planned in time and under the right sky, or is at risk" (seed: u64) {
  var rng = random.new(seed)
  now = random_now(edit rng)
  (state, times, notice) = (random_state(edit rng, now), probes(now), tick * rng.below(20))
  list = work_list(state, sky.paranal, now, notice)
  for need in model_needs(state) {
    own = list.sessions.filter(session => need.is_in(session))
    risks = list.at_risk
      .filter(
        item => item.instrument == need.instrument
          and item.observation == need.name
          and item.kind == need.kind
      )
      .map(item => item.risk)
    if need.missing(state) == 0 {
      expect own.is_empty() and risks.is_empty()
    } else if need.chances(state, times).last() is some(last) {
      [session] = own else panic("it should be in one session")
      expect session.from >= now and session.twilight == need.rule.twilight
      inside = times.filter(((at, _)) => session.from <= at < session.until).map(((at, _)) => at)
      for at in inside + [session.from, session.until - 1us] {
        expect need.is_in_time(state, at) and sky.paranal.is_twilight(at) == need.rule.twilight
      }

      expect risks == if last < now + notice { [:expires_soon] } else { [] }
    } else {
      is_over = need.observation.at + 1m * need.rule.until_minutes <= now
        or state.changes.all()
          .under(need.instrument)
          .values()
          .any(change => need.observation.at < change.at <= now)
      has_time = times.any(((at, _)) => need.is_in_time(state, at))
      risk: Risk = if not need.is_known() {
        :unknown_setting
      } else if has_time and not need.rule.twilight {
        :only_twilight_left
      } else {
        :no_time_left
      }

      expect own.is_empty() and risks == if is_over { [] } else { [risk] }
    }
  }
}

test "doing the work list closes every need that could be, with no session to spare" (seed: u64) {
  var rng = random.new(seed)
  now = random_now(edit rng)
  var state = random_state(edit rng, now)
  times = probes(now)
  possible = model_needs(state)
    .filter(need => need.missing(state) > 0 and not need.chances(state, times).is_empty())
  list = work_list(state, sky.paranal, now, 0s)

  // Needs that have no chance in common can't share a session. This picks such a set, by latest
  // start.
  var apart = List<ModelNeed>()
  for need in possible.sorted_by(need => need.chances(state, times)[0]).reversed() {
    can_share = apart.any(other => {
      other.instrument == need.instrument
        and other.chances(state, times).any(at => need.chances(state, times).has(at))
    })

    if not can_share { apart.push(need) }
  }

  expect list.sessions.size == apart.size

  // A job asks for as many as the shortest of its needs lacks.
  for session in list.sessions {
    for job in session.jobs {
      served = possible.filter(
        need => need.instrument == session.instrument
          and need.kind == job.kind
          and job.observations.has(need.name)
      )
      expect served.size == job.observations.size
      expect served.map(need => need.missing(state)).max() == job.count
    }
  }

  for i, session in list.sessions {
    for j, job in session.jobs {
      at = if rng.below(2) == 0 { session.from } else { session.until - 1us }
      for k in 0..job.count {
        state.exposures.insert(
          (session.instrument, "{i}-{j}-{k}"),
          exposure_at(at, job.kind, job.settings),
        )
      }
    }
  }

  expect possible.all(need => need.missing(state) == 0)
}
