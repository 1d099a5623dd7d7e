// These tests break each rule in `State.rules` on purpose. The routes never do, so nothing else
// would notice if a rule were weakened or removed.

const one_bias = Rule { matching: [], count: 1, from_minutes: 0, until_minutes: 1 }

fn bias_at(at: Moment) -> Exposure {
  Exposure { kind: "bias", at, settings: Frozen.of(Map()), in_twilight: false }
}

fn warm_up(withdrawn_by: Str? = none) -> Change {
  at = Moment.epoch()
  withdrawal = withdrawn_by.map(member => records.Withdrawal { at, member })
  Change { at, description: "warm-up", withdrawal }
}

// Returns whether the rules let someone in this role make the edit.
fn is_allowed(role: Role, make_edit: fn(edit State)) -> Bool {
  var before = State {}
  before.instruments.insert("FORS2", Instrument {})
  before.instruments.insert("MUSE", Instrument {})
  before.calibration_rules.insert(("MUSE", "bias"), one_bias)
  before.exposures.insert(("FORS2", "bias"), bias_at(Moment.epoch()))
  before.exposures.insert(("FORS2", "bad"), Exposure {
    ..bias_at(Moment.epoch()),
    rejected_for: "noisy",
  })

  before.changes.insert(("FORS2", "in force"), warm_up())
  before.changes.insert(("FORS2", "withdrawn"), warm_up(withdrawn_by: "bob"))

  var after = copy before, tx = saved_state.fake_tx("ann", Moment.epoch(), role.level)
  make_edit(edit after)
  saved_state.run_rules(before, after, edit tx)
  tx.broken_rule is none
}

test "only a scientist defines an instrument" {
  expect is_allowed(:scientist, state => state.instruments.insert("UVES", Instrument {}))
  expect not is_allowed(:operator, state => state.instruments.insert("UVES", Instrument {}))
}

fn add_rules(edit state: State, count: Int) {
  for i in 0..count { state.calibration_rules.put(("FORS2", "kind{i}"), one_bias) }
}

test "only a scientist defines a rule" {
  expect is_allowed(:scientist, state => add_rules(edit state, 1))
  expect not is_allowed(:operator, state => add_rules(edit state, 1))
}

test "only a scientist edits or removes a rule" {
  role = each(Role.all)
  key = ("MUSE", "bias")
  expect is_allowed(role, state => state.calibration_rules.put(key, Rule { ..one_bias, count: 2 }))
    == (role != :operator)
  expect is_allowed(role, state => state.calibration_rules.remove(key)) == (role != :operator)
}

test "a rule is never left without its instrument" {
  expect not is_allowed(:admin, state => state.instruments.remove("MUSE"))
  expect not is_allowed(:admin, state => state.calibration_rules.put(("UVES", "bias"), one_bias))
}

test "an instrument has at most 50 rules" {
  expect is_allowed(:scientist, state => add_rules(edit state, 50))
  expect not is_allowed(:scientist, state => add_rules(edit state, 51))
}

test "an observation can't be from the future" {
  offset = each(5s, 5s + 1us)
  observation = Observation { at: Moment.epoch() + offset, settings: Frozen.of(Map()) }
  expect is_allowed(:operator, state => state.observations.insert(("FORS2", "a"), observation))
    == (offset == 5s)
}

test "an exposure can't be from the future" {
  offset = each(5s, 5s + 1us)
  exposure = bias_at(Moment.epoch() + offset)
  expect is_allowed(:operator, state => state.exposures.insert(("FORS2", "a"), exposure))
    == (offset == 5s)
}

test "an exposure is never removed or moved" {
  expect not is_allowed(:admin, state => state.exposures.remove(("FORS2", "bias")))
  expect not is_allowed(
    :admin,
    state => state.exposures.put(("FORS2", "bias"), bias_at(Moment.epoch() - 1s)),
  )
}

test "an exposure can be rejected, and that's final" {
  good = bias_at(Moment.epoch())
  rejected = Exposure { ..good, rejected_for: "light leak" }
  expect is_allowed(:operator, state => state.exposures.put(("FORS2", "bias"), rejected))
  expect not is_allowed(
    :admin,
    state => state.exposures.put(("FORS2", "bad"), each(good, rejected)),
  )
}

test "a rejection can't rewrite anything else" {
  rejected = Exposure { ..bias_at(Moment.epoch()), rejected_for: "light leak" }
  rewritten = each(
    Exposure { ..rejected, kind: "dark" },
    Exposure { ..rejected, at: rejected.at - 1us },
    Exposure { ..rejected, settings: Frozen.of(Map.of_pairs([("binning", "2x2")])) },
    Exposure { ..rejected, in_twilight: true },
  )
  expect not is_allowed(:admin, state => state.exposures.put(("FORS2", "bias"), rewritten))
}

test "a change is never removed, even once it's withdrawn" {
  key = ("FORS2", each("in force", "withdrawn"))
  expect not is_allowed(:admin, state => state.changes.remove(key))
}

test "a change can be withdrawn, and that's final" {
  withdrawn = warm_up(withdrawn_by: "ann")
  expect is_allowed(:operator, state => state.changes.put(("FORS2", "in force"), withdrawn))
  expect not is_allowed(
    :admin,
    state => state.changes.put(("FORS2", "withdrawn"), each(warm_up(), withdrawn)),
  )
}

test "a change's time and description are never rewritten, even as it's withdrawn" {
  change = each(warm_up(), warm_up(withdrawn_by: "ann"))
  rewritten =
    each(Change { ..change, at: change.at + 1us }, Change { ..change, description: "new lamp" })
  expect not is_allowed(:admin, state => state.changes.put(("FORS2", "in force"), rewritten))
}
