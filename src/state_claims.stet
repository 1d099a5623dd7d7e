// Says what's owed by looking at every stored row, for other code's claims to refer to. None of
// this is built into the program.
part of state

// When an instrument was changed, or will be, by the changes that are in force.
pub spec fn State.changes_of(self, instrument: Str) -> [Moment] {
  opaque

  claim every id: Text {
    if @changes.row((instrument, id)) is some(change) and change.withdrawal is none {
      result.has(change.at)
    }
  }

  claim every at in result {
    any id: Text {
      @changes.row((instrument, id)) is some(change)
        and change.withdrawal is none
        and change.at == at
    }
  }

  @changes.entries()
    .filter(row => row.0.0 == instrument and row.1.withdrawal is none)
    .map(row => row.1.at)
}

// How many of all the stored exposures count toward an observation's need.
pub spec fn State.covering(
  self,
  instrument: Str,
  kind: Str,
  rule: Rule,
  observation: Observation,
) -> Int {
  opaque
  @exposures.entries().count(row => {
    row.0.0 == instrument and needs.covers(row.1, observation, kind, rule, @changes_of(instrument))
  })
}

// Whether a need is just what the stored rows say that it is.
pub spec fn State.owes(
  self,
  instrument: Str,
  kind: Str,
  rule: Rule,
  observation: Observation,
  need: Need,
) -> Bool {
  need.missing == max(rule.count - @covering(instrument, kind, rule, observation), 0)
    and needs.is_window(need.window, rule, observation.at, @changes_of(instrument))
}

// Names the need of one observation for one kind of calibration, if it has one.
pub data NeedId { instrument: Text, kind: Text, observation: Text }

// How many exposures a need lacks, which is 0 if there's no such need. This leaves out the very
// last instant that a Moment can hold, which no span includes and no route accepts.
pub spec fn State.lacks(self, id: NeedId) -> Int {
  rule = @calibration_rules.row((id.instrument, id.kind)) else return 0
  observation = @observations.row((id.instrument, id.observation)) else return 0
  if not rule.applies_to(observation) or not spans.all_time.has(observation.at) { return 0 }
  max(rule.count - @covering(id.instrument, id.kind, rule, observation), 0)
}

// Whether a need's time limit is up by `now`, or a change has cut it off.
pub spec fn State.is_over(self, id: NeedId, now: Moment) -> Bool {
  rule = @calibration_rules.row((id.instrument, id.kind)) else return true
  observation = @observations.row((id.instrument, id.observation)) else return true
  needs.is_over(rule, observation.at, @changes_of(id.instrument), now)
}

pub spec fn State.is_open(self, id: NeedId, now: Moment) -> Bool {
  @lacks(id) > 0 and not @is_over(id, now)
}

// Whether a need is in this status at `now`, and its chance ends at this deadline.
pub spec fn State.stands(
  self,
  id: NeedId,
  now: Moment,
  status: needs.Status,
  deadline: Moment,
) -> Bool {
  (status is :closed) == (@lacks(id) == 0)
    and (status is :open) == @is_open(id, now)
    and every time: Moment { @is_over(id, time) == (deadline <= time) }
}

pub spec fn State.requires_twilight(self, id: NeedId) -> Bool {
  @calibration_rules.row((id.instrument, id.kind)) is some(rule) and rule.twilight
}

// Whether a need's observation was logged with every setting that its rule matches.
pub spec fn State.has_settings(self, id: NeedId) -> Bool {
  rule = @calibration_rules.row((id.instrument, id.kind)) else return false
  observation = @observations.row((id.instrument, id.observation)) else return false
  every name in rule.matching { observation.settings.has(name) }
}

pub spec fn State.has_length(self, id: NeedId) -> Bool {
  rule = @calibration_rules.row((id.instrument, id.kind)) else return false
  observation = @observations.row((id.instrument, id.observation)) else return false
  rule.exposure_length(observation) is not none
}

// How many seconds it would take to close a need alone, or 0 if that isn't known.
pub spec fn State.takes(self, id: NeedId) -> Int {
  rule = @calibration_rules.row((id.instrument, id.kind)) else return 0
  observation = @observations.row((id.instrument, id.observation)) else return 0
  length = rule.exposure_length(observation) else return 0
  rule.setup_seconds + @lacks(id) * length
}

// Whether some exposure at this time would count toward a need, if the sky were right.
pub spec fn State.could_count(self, id: NeedId, time: Moment) -> Bool {
  rule = @calibration_rules.row((id.instrument, id.kind)) else return false
  observation = @observations.row((id.instrument, id.observation)) else return false
  needs.is_in_time(rule, observation.at, time)
    and not needs.is_split(@changes_of(id.instrument), observation.at, time)
    and every name in rule.matching { observation.settings.has(name) }
}

// Whether an exposure on a need's instrument counts toward it.
pub spec fn State.counts_toward(self, exposure: Exposure, id: NeedId) -> Bool {
  rule = @calibration_rules.row((id.instrument, id.kind)) else return false
  observation = @observations.row((id.instrument, id.observation)) else return false
  needs.covers(exposure, observation, id.kind, rule, @changes_of(id.instrument))
}

// Whether there's one for each of an instrument's rules, and each is right during `observed`.
pub spec fn State.has_coverages(
  self,
  coverages: [Coverage],
  instrument: Str,
  observed: Span,
) -> Bool {
  (every coverage in coverages {
    identical(@calibration_rules.row((instrument, coverage.kind)), some(coverage.rule))
      and every observation: Observation {
        if observed.has(observation.at) { @agrees_with(coverage, instrument, observation) }
      }
  })
    and every kind: Text {
      if @calibration_rules.row((instrument, kind)) is not none {
        coverages.any(coverage => coverage.kind == kind)
      }
    }
}

// Whether a Coverage has all of the rows that an observation's need depends on.
pub spec fn State.agrees_with(
  self,
  coverage: Coverage,
  instrument: Str,
  observation: Observation,
) -> Bool {
  coverage.covering(observation) == @covering(instrument, coverage.kind, coverage.rule, observation)
    and needs.agree_near(coverage.changes, @changes_of(instrument), coverage.rule, observation.at)
}

// So the need that a Coverage finds is the one that's owed.
pub proof fn found_need_is_owed(
  state: State,
  coverage: Coverage,
  instrument: Str,
  observation: Observation,
) {
  require state.agrees_with(coverage, instrument, observation)
  claim if coverage.need_of(observation) returns some(need) {
    state.owes(instrument, coverage.kind, coverage.rule, observation, need)
  }
}

// Whatever a rule says, a need is only closed by that many good exposures of its own instrument and
// kind, on its own side of any change that's in force.
pub proof fn nothing_else_closes_a_need(
  state: State,
  instrument: Str,
  kind: Str,
  rule: Rule,
  observation: Observation,
  need: Need,
  id: Text,
) {
  require state.owes(instrument, kind, rule, observation, need), need.missing == 0
  claim if state.changes.row((instrument, id)) is some(change) and change.withdrawal is none {
    state.exposures.entries().count((((owner, _), exposure)) => {
      owner == instrument
        and exposure.kind == kind
        and exposure.rejected_for is none
        and (exposure.at < change.at) == (observation.at < change.at)
    }) >= rule.count
  }
}

// Rejecting an exposure takes one from the count of each need that it covered, and from no other.
pub proof fn rejection_takes_one(
  before: State,
  after: State,
  key: (Text, Text),
  lost: Exposure,
  instrument: Str,
  kind: Str,
  rule: Rule,
  observation: Observation,
) {
  require identical(after.changes, before.changes),
    after.exposures.differs_only_at(before.exposures, key)
  require identical(before.exposures.row(key), some(lost)),
    after.exposures.row(key) is some(rejected) and rejected.rejected_for is not none
  claim after.covering(instrument, kind, rule, observation)
    == before.covering(instrument, kind, rule, observation) - Int(
      key.0 == instrument
        and needs.covers(lost, observation, kind, rule, after.changes_of(instrument))
    )

  prove identical(after.changes_of(instrument), before.changes_of(instrument))
}

proof fn bounds_go_by_time(instrument: Text, kind: Text, limit: Moment, at: Moment) {
  claim bound(instrument, kind, limit).follows((instrument, kind, at)) == (at < limit)
}

proof fn same_covering(
  state: State,
  instrument: Str,
  kind: Str,
  rule: Rule,
  observation: Observation,
  fetched: Map<(Text, Text), Exposure>,
) {
  require every key, exposure in fetched {
    key.0 == instrument and identical(state.exposures.row(key), some(exposure))
  }

  require every name: Text {
    if state.exposures.row((instrument, name)) is some(exposure)
        and needs.covers(exposure, observation, kind, rule, state.changes_of(instrument)) {
      fetched.has((instrument, name))
    }
  }

  claim fetched.values().count(
    exposure => needs.covers(exposure, observation, kind, rule, state.changes_of(instrument))
  ) == state.covering(instrument, kind, rule, observation)

  spec changes = state.changes_of(instrument)
  same_count(
    state.exposures.entries(),
    fetched,
    instrument,
    exposure => needs.covers(exposure, observation, kind, rule, changes),
  )
}

// Each row that counts was fetched, and none twice.
proof fn same_count(
  rows: [((Text, Text), Exposure)],
  fetched: Map<(Text, Text), Exposure>,
  instrument: Str,
  counts: fn(Exposure) -> Bool,
) {
  require rows.all_distinct(row => row.0)
  require every key, exposure in fetched {
    key.0 == instrument and any row in rows { row.0 == key and identical(row.1, exposure) }
  }

  require every row in rows {
    if row.0.0 == instrument and counts(row.1) { identical(fetched.get(row.0), some(row.1)) }
  }

  claim fetched.values().count(counts) == rows.count(row => row.0.0 == instrument and counts(row.1))

  spec ours = fetched.entry_list().filter(entry => counts(entry.value))
  spec theirs = rows.filter(row => row.0.0 == instrument and counts(row.1))
  pigeonhole(ours, entry => entry.key, theirs.map(row => row.0))
  pigeonhole(theirs, row => row.0, ours.map(entry => entry.key))
}
