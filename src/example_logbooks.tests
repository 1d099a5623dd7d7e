// Steps that build a logbook by hand, without the server.
import ./records { Change, Exposure, Observation, Rule, Settings, Withdrawal }
import ./sky
import ./state { Instrument, State }

pub const plain_rule = Rule { matching: [], count: 1, from_minutes: 0, until_minutes: 720 }

// Has the instrument UVES, with this rule for each of these kinds.
pub fn with_rule(kinds: [Str], rule: Rule) -> State {
  var state = State {}
  for kind in kinds { set_rule(edit state, kind, rule) }
  state
}

// Adds the instrument too, if it's new.
pub fn set_rule(edit state: State, kind: Str, rule: Rule, instrument: Str = "UVES") {
  state.instruments.put(instrument, Instrument {})
  state.calibration_rules.put((instrument, kind), rule)
}

pub fn setting(name: Str, value: Str) -> Frozen<Settings> {
  Frozen.of(Map.of_pairs([(name, value)]))
}

pub fn observe(
  edit state: State,
  name: Str,
  at: Moment,
  settings: Frozen<Settings> = Frozen.of(Map()),
  instrument: Str = "UVES",
) {
  state.observations.insert((instrument, name), Observation { at, settings })
}

pub fn expose(
  edit state: State,
  name: Str,
  kind: Str,
  at: Moment,
  settings: Frozen<Settings>,
  instrument: Str = "UVES",
) {
  state.exposures.insert((instrument, name), exposure_at(at, kind, settings))
}

pub fn exposure_at(at: Moment, kind: Str, settings: Frozen<Settings>) -> Exposure {
  Exposure { kind, at, settings, in_twilight: sky.paranal.is_twilight(at) }
}

// This replaces a change that has the id.
pub fn set_change(
  edit state: State,
  id: Str,
  at: Moment,
  instrument: Str = "UVES",
  is_withdrawn: Bool = false,
) {
  withdrawal: Withdrawal? = if is_withdrawn { Withdrawal { at, member: "op" } } else { none }
  state.changes.put((instrument, id), Change { at, description: "warm-up", withdrawal })
}
