// These tests break each rule in `State.rules` on purpose. The routes never do, so nothing else
// would notice if a rule were weakened or removed.

// Returns whether the rules let someone in this role make the edit.
fn is_allowed(role: Role, make_edit: fn(edit State)) -> Bool {
  var before = State {}
  before.instruments.insert("FORS2", Instrument {})
  var after = copy before, tx = saved_state.fake_tx("ann", Moment.epoch(), role.level)
  make_edit(edit after)
  saved_state.run_rules(before, after, edit tx)
  tx.broken_rule is none
}

test "only a scientist defines an instrument" {
  expect is_allowed(:scientist, state => state.instruments.insert("UVES", Instrument {}))
  expect not is_allowed(:operator, state => state.instruments.insert("UVES", Instrument {}))
}
