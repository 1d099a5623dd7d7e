// Finds the needs that are open.
part of plan

// A need that's open. There may be a million of these, so they share their rules and settings.
data Owed {
  observation: Text,
  kind: Text,
  rule: Frozen<Rule>,
  logged: Observation,
  is_known: Bool,  // Whether it was logged with every setting that the rule matches.
  need: Need,
  seconds: Int?,  // How long it would take alone, if that's known.
}

fn Owed.is_plannable(self) -> Bool { @is_known and @seconds is not none }

// When it may be planned. If it can't be, this is empty, and so both planners leave it out.
fn Owed.plannable_window(self) -> Span {
  window = @need.window
  if @is_plannable() { window } else { Span { ..window, from: window.until } }
}

// Returns a group's open needs, from every night. The earliest deadline is first.
fn open_needs(state: State, group: Group, now: Moment) -> List<Owed> {
  claim every item in result { is_owed(item, state, group, now) }
  claim every id: NeedId {
    if group.has_open(id, state, now) { is_listed(id, result) }
  }

  claim every item in result {
    item.need.window.until <= result[result.size - 1].need.window.until
  }

  var owed = List<Owed>()
  rules = state.rules_of(group.instrument)
  for kind, rule in rules {
    invariant every id: NeedId {
      if group.has_open(id, state, now) and not _rest.has(id.kind) { is_listed(id, owed) }
    }

    if rule.twilight == group.twilight {
      owed.append(open_under_rule(state, group.instrument, kind, rule, now))
    }
  }

  owed.sort_by(item => item.need.window.until)
  owed
}

fn open_under_rule(
  state: State,
  instrument: Str,
  kind: Str,
  rule: Rule,
  now: Moment,
) -> List<Owed> {
  proved require identical(state.calibration_rules.row((instrument, kind)), some(rule))
  claim every item in result {
    is_owed(item, state, Group { instrument, twilight: rule.twilight }, now)
  }

  claim every id: NeedId {
    if id.instrument == instrument and id.kind == kind and state.is_open(id, now) {
      is_listed(id, result)
    }
  }

  // This doesn't end at `now`, in case the clock has been set back.
  recent = Span { from: now - 1m * rule.until_minutes, until: spans.all_time.until }
  coverage = state.coverage(instrument, kind, rule, recent)
  rows = state.observed_during(instrument, recent)
  shared_rule = Frozen.of(rule)

  var owed = List<Owed>()
  for done, (name, observation) in rows {
    invariant every (earlier, _) in rows[..done] {
      id = NeedId { instrument, kind, observation: earlier }
      if state.is_open(id, now) { is_listed(id, owed) }
    }

    proof found_need_is_owed(state, coverage, instrument, observation)
    need = coverage.need_of(observation) else continue
    if need.status(now) is not :open { continue }
    item = Owed {
      observation: name,
      kind,
      rule: shared_rule,
      logged: observation,
      is_known: rule.can_match(observation.settings),
      need,
      seconds: rule.seconds_for(observation, need.missing),
    }

    proof open_need_is_owed(item, state, instrument, rule, observation, now)
    owed.push(item)
  }

  owed
}

spec fn Owed.id(self, instrument: Str) -> NeedId {
  NeedId { instrument, kind: @kind, observation: @observation }
}

spec fn Owed.is_matched_by(self, settings: Settings) -> Bool {
  opaque
  every name in @rule.matching {
    settings.get(name) is some(value) and @logged.settings.get(name) == some(value)
  }
}

spec fn Owed.has_time_in(self, stretches: [Span]) -> Bool {
  @is_plannable() and sessions.can_be_met(@need.window, stretches)
}

spec fn is_listed(id: NeedId, owed: [Owed]) -> Bool {
  any item in owed { item.kind == id.kind and item.observation == id.observation }
}

// Whether this is a need that's open, just as the stored rows have it.
spec fn is_owed(item: Owed, state: State, group: Group, now: Moment) -> Bool {
  opaque
  id = item.id(group.instrument)
  group.has_open(id, state, now)
    and state.lacks(id) == item.need.missing
    and state.has_settings(id) == item.is_known
    and state.has_length(id) == (item.seconds is not none)
    and state.takes(id) == (item.seconds else 0)
    and (every time: Moment { state.is_over(id, time) == (item.need.window.until <= time) })
    and (every time: Moment {
      state.could_count(id, time) == (item.is_known and item.need.window.has(time))
    })
    and every exposure: Exposure {
      if exposure.kind == item.kind
          and exposure.rejected_for is none
          and item.is_matched_by(exposure.settings)
          and item.need.window.has(exposure.at)
          and exposure.in_twilight == group.twilight {
        state.counts_toward(exposure, id)
      }
    }
}

proof fn open_need_is_owed(
  item: Owed,
  state: State,
  instrument: Str,
  rule: Rule,
  observation: Observation,
  now: Moment,
) {
  require identical(state.calibration_rules.row((instrument, item.kind)), some(rule))
  require identical(state.observations.row((instrument, item.observation)), some(observation))
  require rule.applies_to(observation), spans.all_time.has(observation.at)
  require state.owes(instrument, item.kind, rule, observation, item.need)
  require item.need.status(now) is :open
  require identical(item.rule.value, rule), identical(item.logged, observation)
  require item.is_known == rule.can_match(observation.settings)
  require item.seconds == rule.seconds_for(observation, item.need.missing)
  claim is_owed(item, state, Group { instrument, twilight: rule.twilight }, now)
}
