// The terms in which plan.stet's claims are written. None of this is built into the program.
part of plan

spec fn Owed.id(self, instrument: Str) -> NeedId {
  NeedId { instrument, kind: @kind, observation: @observation }
}

spec fn is_listed(id: NeedId, owed: [Owed]) -> Bool {
  any item in owed { item.kind == id.kind and item.observation == id.observation }
}

// A good exposure of this kind, which has at least these settings.
spec fn is_like(exposure: Exposure, kind: Str, settings: Settings) -> Bool {
  exposure.kind == kind
    and exposure.rejected_for is none
    and every name, value in settings { exposure.settings.get(name) == some(value) }
}

// Whether this is a need that's open, just as the stored rows have it.
spec fn is_owed(item: Owed, state: State, instrument: Str, twilight: Bool, now: Moment) -> Bool {
  opaque
  id = item.id(instrument)
  state.is_open(id, now)
    and state.requires_twilight(id) == twilight
    and state.lacks(id) == item.need.missing
    and (every time: Moment { state.is_over(id, time) == (item.need.window.until <= time) })
    and (every time: Moment {
      state.could_count(id, time) == (item.settings is not none and item.need.window.has(time))
    })
    and every exposure: Exposure {
      if item.settings is some(settings)
          and is_like(exposure, item.kind, settings)
          and item.need.window.has(exposure.at)
          and exposure.in_twilight == twilight {
        state.counts_toward(exposure, id)
      }
    }
}

proof fn open_need_is_owed(
  item: Owed,
  state: State,
  instrument: Str,
  rule: Rule,
  observation: Observation,
  now: Moment,
) {
  require identical(state.calibration_rules.row((instrument, item.kind)), some(rule))
  require identical(state.observations.row((instrument, item.observation)), some(observation))
  require rule.applies_to(observation), spans.all_time.has(observation.at)
  require state.owes(instrument, item.kind, rule, observation, item.need)
  require item.need.status(now) is :open
  require rule.settings_for(observation) returns _,
    identical(rule.settings_for(observation), item.settings)
  claim is_owed(item, state, instrument, rule.twilight, now)
}
