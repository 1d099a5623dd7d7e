// The terms in which plan.stet's claims are written. None of this is built into the program.
part of plan

spec fn Owed.id(self, instrument: Str) -> NeedId {
  NeedId { instrument, kind: @kind, observation: @observation }
}

spec fn is_listed(id: NeedId, owed: [Owed]) -> Bool {
  any item in owed { item.kind == id.kind and item.observation == id.observation }
}

// A good exposure of this kind, which has at least these settings.
spec fn is_like(exposure: Exposure, kind: Str, settings: Settings) -> Bool {
  exposure.kind == kind
    and exposure.rejected_for is none
    and every name, value in settings { exposure.settings.get(name) == some(value) }
}

// Whether this is a need that's open, just as the stored rows have it.
spec fn is_owed(item: Owed, state: State, instrument: Str, twilight: Bool, now: Moment) -> Bool {
  opaque
  id = item.id(instrument)
  state.is_open(id, now)
    and state.requires_twilight(id) == twilight
    and state.lacks(id) == item.need.missing
    and (every time: Moment { state.is_over(id, time) == (item.need.window.until <= time) })
    and (every time: Moment {
      state.could_count(id, time) == (item.settings is not none and item.need.window.has(time))
    })
    and every exposure: Exposure {
      if item.settings is some(settings)
          and is_like(exposure, item.kind, settings)
          and item.need.window.has(exposure.at)
          and exposure.in_twilight == twilight {
        state.counts_toward(exposure, id)
      }
    }
}

spec fn Session.span(self) -> Span { Span { from: @from, until: @until } }

spec fn has_job_for(session: Session, id: NeedId) -> Bool {
  session.instrument == id.instrument
    and any job in session.jobs { job.kind == id.kind and job.observations.has(id.observation) }
}

spec fn is_planned(id: NeedId, planned: [Session]) -> Bool {
  any session in planned { has_job_for(session, id) }
}

spec fn is_within(session: Session, slots: [Span]) -> Bool {
  session.from < session.until and any slot in slots { slot.contains(session.span()) }
}

// A job takes the exposures that a need lacks.
spec fn closes(job: Job, item: Owed) -> Bool {
  job.kind == item.kind
    and item.need.missing <= job.count
    and item.settings is some(settings)
    and settings.entry_list() == job.settings.entry_list()
}

// Each need that a session names is one of these, and can be closed at any time during it.
spec fn serves_only(session: Session, owed: [Owed]) -> Bool {
  every job in session.jobs {
    every name in job.observations {
      any item in owed {
        item.observation == name and closes(job, item) and item.need.window.contains(session.span())
      }
    }
  }
}

proof fn open_need_is_owed(
  item: Owed,
  state: State,
  instrument: Str,
  rule: Rule,
  observation: Observation,
  now: Moment,
) {
  require identical(state.calibration_rules.row((instrument, item.kind)), some(rule))
  require identical(state.observations.row((instrument, item.observation)), some(observation))
  require rule.applies_to(observation), spans.all_time.has(observation.at)
  require state.owes(instrument, item.kind, rule, observation, item.need)
  require item.need.status(now) is :open
  require rule.settings_for(observation) returns _,
    identical(rule.settings_for(observation), item.settings)
  claim is_owed(item, state, instrument, rule.twilight, now)
}
