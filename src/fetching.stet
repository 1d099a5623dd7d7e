// Fetches the rows that a need depends on. The claims show that these narrow ranges give the same
// answers as looking at every row.
part of state

// Returns an instrument's rules by their kinds, in alphabetical order.
pub fn State.rules_of(self, instrument: Str) -> Map<Text, Rule> {
  claim every kind: Text {
    identical(result.get(kind), @calibration_rules.row((instrument, kind)))
  }

  Map.of(@calibration_rules.all().under(instrument).to_list(), (((_, kind), rule)) => (kind, rule))
}

// Returns an instrument's observations during a span with their names, in order of time.
pub fn State.observed_during(self, instrument: Str, span: Span) -> List<(Text, Observation)> {
  claim every (name, observation) in result {
    span.has(observation.at) and identical(@observations.row((instrument, name)), some(observation))
  }

  claim every name: Text {
    if @observations.row((instrument, name)) is some(observation) and span.has(observation.at) {
      any (listed, _) in result { listed == name }
    }
  }

  @observations
    .all_by(it => it.time)
    .from((instrument, span.from))
    .before((instrument, span.until))
    .to_list()
    .map((((_, name), observation)) => (name, observation))
}

fn State.changed_during(self, instrument: Str, span: Span) -> List<Moment> {
  claim every at in result { @changes_of(instrument).has(at) }
  claim every at in @changes_of(instrument) {
    if span.has(at) { result.has(at) }
  }

  // `to_list` would hold every description at once, which a full server may have no room for.
  times = @changes
    .all_by(it => it.time_in_force)
    .from((instrument, span.from))
    .before((instrument, span.until))
    .keys()
    .map(key => (@changes.get(key) else panic("the index has only stored rows")).at)
  prove every id: Text {
    if @changes.row((instrument, id)) is some(change)
        and change.withdrawal is none
        and span.has(change.at) {
      times.has(change.at)
    }
  }

  prove every at in times {
    any id: Text {
      @changes.row((instrument, id)) is some(change)
        and change.withdrawal is none
        and change.at == at
    }
  }

  times
}

// Widens a span to the nearest change on each side, or to the end of time if there's none. Nothing
// that's beyond those can affect a need from inside it.
pub fn State.out_to_changes(self, instrument: Str, span: Span) -> Span {
  claim result.from <= span.from and span.until <= result.until
  claim result.from == spans.all_time.from or @changes_of(instrument).has(result.from)
  claim result.until == spans.all_time.until or @changes_of(instrument).has(result.until)

  in_force = @changes.all_by(it => it.time_in_force).under(instrument)
  earlier = (copy in_force).through((instrument, span.from)).reversed().limit(1).keys()
  later = in_force.from((instrument, span.until)).limit(1).keys()
  widened = Span {
    from: @time_of_first(instrument, earlier) else spans.all_time.from,
    until: @time_of_first(instrument, later) else spans.all_time.until,
  }

  if not widened.contains(span) { panic("the index gave a change that's out of its range") }
  widened
}

// A proof doesn't know which rows a walk with a limit gives, so they're checked.
fn State.time_of_first(self, instrument: Str, keys: [(Text, Text)]) -> Moment? {
  claim if result is some(at) { @changes_of(instrument).has(at) }

  (_, id) = try keys.first()
  if @changes.get((instrument, id)) is some(change) and change.withdrawal is none {
    return change.at
  }

  panic("the index gave a change that isn't in force")
}

// This is a Map because a proof doesn't know that a walk by an index gives each row only once.
fn State.exposed_during(
  self,
  instrument: Str,
  kind: Str,
  span: Span,
) -> Map<(Text, Text), Exposure> {
  claim every key, exposure in result {
    key.0 == instrument and identical(@exposures.row(key), some(exposure))
  }

  claim every name: Text {
    if @exposures.row((instrument, name)) is some(exposure)
        and exposure.kind == kind
        and span.has(exposure.at) {
      result.has((instrument, name))
    }
  } by {
    if @exposures.row((instrument, name)) is some(exposure) {
      bounds_go_by_time(instrument, kind, span.from, exposure.at)
      bounds_go_by_time(instrument, kind, span.until, exposure.at)
    }
  }

  @exposures
    .all_by(it => it.kind_and_time)
    .under(instrument)
    .from(bound(instrument, kind, span.from))
    .before(bound(instrument, kind, span.until))
    .to_map()
}

fn bound(instrument: Str, kind: Str, at: Moment) -> store.Prefix<(Text, Text, Moment)> {
  (instrument, kind, at)
}

// Returns a Coverage for each of an instrument's rules, as `coverage` does.
pub fn State.coverages(self, instrument: Str, observed: Span) -> List<Coverage> {
  claim @has_coverages(result, instrument, observed)

  var all = List<Coverage>()
  for kind, rule in @rules_of(instrument) { all.push(@coverage(instrument, kind, rule, observed)) }
  all
}

// The result is only right for observations during `observed`, since it has just the rows that
// those can depend on.
pub fn State.coverage(self, instrument: Str, kind: Str, rule: Rule, observed: Span) -> Coverage {
  claim result.kind == kind and identical(result.rule, rule)
  claim every observation: Observation {
    if observed.has(observation.at) { @agrees_with(result, instrument, observation) }
  }

  limits = @out_to_changes(instrument, observed)
  exposures = @exposed_during(instrument, kind, Span {
    from: max(observed.from + 1m * rule.from_minutes, limits.from),
    until: min(observed.until + 1m * rule.until_minutes, limits.until),
  })

  // A window may lie wholly to one side of its observation, and a change between them cuts it too.
  changes = @changed_during(instrument, Span {
    from: max(observed.from + 1m * min(rule.from_minutes, 0), limits.from),
    until: min(observed.until + 1m * max(rule.until_minutes, 0), limits.until + 1us),
  })

  coverage = Coverage.new(kind, rule, changes, exposures.values())

  prove every observation: Observation {
    if observed.has(observation.at) {
      coverage.covering(observation) == @covering(instrument, kind, rule, observation)
    }
  } by {
    // The changes that weren't fetched are too far away to matter, or are behind others.
    needs.far_changes_cut_nothing(
      coverage.changes,
      @changes_of(instrument),
      rule,
      observation,
      kind,
    )
    same_covering(self, instrument, kind, rule, observation, exposures)
  }

  coverage
}
