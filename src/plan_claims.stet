// The terms in which plan.stet's claims are written, and their lemmas. None of this is built into
// the program. The terms that `work_list` uses come first. In them, `now` is the clock's time, and
// `start` is the time that the list is planned from.
part of plan

// A need whose length is known could be met at this time, under the sky that it's to be planned
// for.
spec fn is_chance(time: Moment, id: NeedId, state: State, site: Site, start: Moment) -> Bool {
  start <= time
    and state.has_length(id)
    and state.could_count(id, time)
    and site.is_twilight(time) == state.requires_twilight(id)
}

spec fn has_chance(id: NeedId, state: State, site: Site, start: Moment) -> Bool {
  opaque
  any time: Moment { is_chance(time, id, state, site, start) }
}

// A need could be met alone during this span. That takes an instant, even if it takes no seconds.
spec fn is_room(span: Span, id: NeedId, state: State, site: Site, start: Moment) -> Bool {
  span.from < span.until and 1s * state.takes(id) <= span.until - span.from and every time: Moment {
    if span.has(time) { is_chance(time, id, state, site, start) }
  }
}

// A need would still fit, alone, at `soon` or later.
spec fn can_wait(id: NeedId, state: State, site: Site, start: Moment, soon: Moment) -> Bool {
  opaque
  any span: Span { soon <= span.from and is_room(span, id, state, site, start) }
}

// No single stretch of sky has room for it at `soon` or later.
spec fn is_pressing(id: NeedId, state: State, site: Site, start: Moment, soon: Moment) -> Bool {
  opaque
  every span: Span {
    if soon <= span.from and site.is_one_stretch(span) { not is_room(span, id, state, site, start) }
  }
}

spec fn is_warned(id: NeedId, at_risk: [AtRisk]) -> Bool {
  any warning in at_risk { warning.id() == id }
}

// A need is listed with a reason for having no session.
spec fn is_left_out(id: NeedId, at_risk: [AtRisk]) -> Bool {
  any warning in at_risk { warning.id() == id and warning.risk is not :expires_soon }
}

spec fn AtRisk.id(self) -> NeedId {
  NeedId { instrument: @instrument, kind: @kind, observation: @observation }
}

spec fn is_handled(
  id: NeedId,
  planned: [Session],
  at_risk: [AtRisk],
  state: State,
  site: Site,
  start: Moment,
  soon: Moment,
) -> Bool {
  (is_planned(id, planned) or is_left_out(id, at_risk))
    and (is_warned(id, at_risk) or can_wait(id, state, site, start, soon))
}

// A session is at `start` or later, and is wholly in twilight or wholly out of it. Each need that
// it names is open and is for that sky, and would be closed by its job's exposures, whenever in the
// session they were taken. That job's seconds are enough for it.
spec fn is_worth_doing(session: Session, state: State, site: Site, start: Moment) -> Bool {
  opaque
  start <= session.from < session.until
    and (every time: Moment {
      if session.span().has(time) { site.is_twilight(time) == session.twilight }
    })
    and every job in session.jobs {
      every observation in job.observations {
        id = NeedId { instrument: session.instrument, kind: job.kind, observation }
        state.is_open(id, start)
          and state.requires_twilight(id) == session.twilight
          and state.lacks(id) <= job.count
          and state.has_length(id)
          and state.takes(id) <= job.seconds
          and not state.is_over(id, session.until - 1us)
          and every exposure: Exposure {
            if is_like(exposure, job.kind, job.settings)
                and session.span().has(exposure.at)
                and exposure.in_twilight == site.is_twilight(exposure.at) {
              state.counts_toward(exposure, id)
            }
          }
      }
    }
}

spec fn has_room(session: Session) -> Bool {
  session.seconds == session.jobs.sum(job => job.seconds)
    and 1s * session.seconds <= session.until - session.from
}

spec fn under_way(planned: [Session], instrument: Str, time: Moment) -> Int {
  planned.count(session => session.instrument == instrument and session.span().has(time))
}

// A warning is about an open need that has no room or can't wait. It says rightly whether the need
// has any time left, and what isn't known of it.
spec fn is_true(
  warning: AtRisk,
  state: State,
  site: Site,
  now: Moment,
  start: Moment,
  soon: Moment,
) -> Bool {
  opaque
  id = warning.id()
  has_time = has_chance(id, state, site, start)
  has_twilight = any time: Moment {
    start <= time and state.could_count(id, time) and site.is_twilight(time)
  }

  state.stands(id, now, :open, warning.deadline)
    and warning.missing == state.lacks(id)
    and (warning.risk is :no_room or is_pressing(id, state, site, start, soon))
    and (warning.risk is :expires_soon | :no_room) == has_time
    and (warning.risk is :only_twilight_left)
      == (state.has_length(id) and has_twilight and not has_time)
    and (warning.risk is :unknown_setting) == not state.has_settings(id)
    and (warning.risk is :unknown_length) == (state.has_settings(id) and not state.has_length(id))
    and (warning.risk is :no_room) == (warning.seconds is not none)
    and if warning.seconds is some(seconds) { seconds == state.takes(id) }
}

// Some of an instrument's needs under one sky take time, and the fewest sessions for them lack it.
// Which sessions those are, and whether they lack it, is for the code to say.
spec fn is_crowded(
  instrument: Str,
  twilight: Bool,
  state: State,
  site: Site,
  now: Moment,
  start: Moment,
) -> Bool {
  opaque
  owed = open_needs(state, instrument, twilight, now)
  latest = owed.last()?.need.window.until else return false
  stretches = stretches_for(twilight, site.stretches(Span { from: start, until: latest }))
  fewest_with_room(instrument, twilight, owed, stretches) is none and any id: NeedId {
    id.instrument == instrument
      and state.is_open(id, now)
      and state.requires_twilight(id) == twilight
      and state.takes(id) > 0
  }
}

// A need only lacks room where the fewest sessions do.
spec fn is_explained(
  warning: AtRisk,
  state: State,
  site: Site,
  now: Moment,
  start: Moment,
) -> Bool {
  if warning.risk is :no_room {
    is_crowded(warning.instrument, state.requires_twilight(warning.id()), state, site, now, start)
  }
}

spec fn is_roomy(state: State, site: Site, now: Moment, start: Moment) -> Bool {
  every instrument: Text, twilight: Bool {
    not is_crowded(instrument, twilight, state, site, now, start)
  }
}

// A session in somebody else's plan.
data Visit { instrument: Text, at: Moment }

spec fn meets_all(plan: [Visit], state: State, site: Site, start: Moment) -> Bool {
  opaque
  every id: NeedId {
    if state.is_open(id, start) and has_chance(id, state, site, start) {
      any visit in plan {
        visit.instrument == id.instrument and is_chance(visit.at, id, state, site, start)
      }
    }
  }
}

spec fn Owed.id(self, instrument: Str) -> NeedId {
  NeedId { instrument, kind: @kind, observation: @observation }
}

spec fn Owed.is_matched_by(self, settings: Settings) -> Bool {
  opaque
  every name in @rule.matching {
    settings.get(name) is some(value) and @logged.settings.get(name) == some(value)
  }
}

spec fn is_listed(id: NeedId, owed: [Owed]) -> Bool {
  any item in owed { item.kind == id.kind and item.observation == id.observation }
}

// A good exposure of this kind, which has at least these settings.
spec fn is_like(exposure: Exposure, kind: Str, settings: Settings) -> Bool {
  exposure.kind == kind
    and exposure.rejected_for is none
    and every name, value in settings { exposure.settings.get(name) == some(value) }
}

// Whether this is a need that's open, just as the stored rows have it.
spec fn is_owed(item: Owed, state: State, instrument: Str, twilight: Bool, now: Moment) -> Bool {
  opaque
  id = item.id(instrument)
  state.is_open(id, now)
    and state.requires_twilight(id) == twilight
    and state.lacks(id) == item.need.missing
    and state.has_settings(id) == item.is_known
    and state.has_length(id) == (item.seconds is not none)
    and state.takes(id) == (item.seconds else 0)
    and (every time: Moment { state.is_over(id, time) == (item.need.window.until <= time) })
    and (every time: Moment {
      state.could_count(id, time) == (item.is_known and item.need.window.has(time))
    })
    and every exposure: Exposure {
      if exposure.kind == item.kind
          and exposure.rejected_for is none
          and item.is_matched_by(exposure.settings)
          and item.need.window.has(exposure.at)
          and exposure.in_twilight == twilight {
        state.counts_toward(exposure, id)
      }
    }
}

spec fn Session.span(self) -> Span { Span { from: @from, until: @until } }

spec fn has_job_for(session: Session, id: NeedId) -> Bool {
  session.instrument == id.instrument
    and any job in session.jobs { job.kind == id.kind and job.observations.has(id.observation) }
}

spec fn is_planned(id: NeedId, planned: [Session]) -> Bool {
  any session in planned { has_job_for(session, id) }
}

spec fn is_within(session: Session, stretches: [Span]) -> Bool {
  session.from < session.until and any stretch in stretches { stretch.contains(session.span()) }
}

// A job takes the exposures that a need lacks, and has the time for them.
spec fn closes(job: Job, item: Owed) -> Bool {
  job.kind == item.kind
    and item.need.missing <= job.count
    and item.is_matched_by(job.settings)
    and item.seconds is some(seconds)
    and seconds <= job.seconds
}

// Each need that a session names is one of these, and can be closed at any time during it.
spec fn serves_only(session: Session, owed: [Owed]) -> Bool {
  every job in session.jobs {
    every name in job.observations {
      any item in owed {
        item.observation == name and closes(job, item) and item.need.window.contains(session.span())
      }
    }
  }
}

// Its sessions keep to the stretches and don't overlap, and are for the needs that it says have
// one.
spec fn Layout.is_good(
  self,
  instrument: Str,
  twilight: Bool,
  owed: [Owed],
  stretches: [Span],
) -> Bool {
  (every session in @sessions {
    session.instrument == instrument
      and session.twilight == twilight
      and is_within(session, stretches)
      and serves_only(session, owed)
      and has_room(session)
  })
    and (every time: Moment { under_way(@sessions, instrument, time) <= 1 })
    and @session_of.size == owed.size
    and every i, item in owed {
      if @session_of[i] is not none { is_planned(item.id(instrument), @sessions) }
    }
}

// It leaves out no need that has any time, and no other plan that does so has fewer sessions.
spec fn Layout.is_fewest(self, owed: [Owed], stretches: [Span]) -> Bool {
  @session_of.size == owed.size
    and (every i, item in owed {
      if item.has_time_in(stretches) { @session_of[i] is not none }
    })
    and every times: List<Moment> {
      if is_enough_for(times, owed, stretches) { @sessions.size <= times.size }
    }
}

spec fn Owed.has_time_in(self, stretches: [Span]) -> Bool {
  @is_plannable() and sessions.can_be_met(@need.window, stretches)
}

spec fn take_no_time(owed: [Owed]) -> Bool {
  every item in owed { (item.seconds else 0) <= 0 }
}

proof fn open_need_is_owed(
  item: Owed,
  state: State,
  instrument: Str,
  rule: Rule,
  observation: Observation,
  now: Moment,
) {
  require identical(state.calibration_rules.row((instrument, item.kind)), some(rule))
  require identical(state.observations.row((instrument, item.observation)), some(observation))
  require rule.applies_to(observation), spans.all_time.has(observation.at)
  require state.owes(instrument, item.kind, rule, observation, item.need)
  require item.need.status(now) is :open
  require identical(item.rule.value, rule), identical(item.logged, observation)
  require item.is_known == rule.can_match(observation.settings)
  require item.seconds == rule.seconds_for(observation, item.need.missing)
  claim is_owed(item, state, instrument, rule.twilight, now)
}

// The stretches are just the times of `ahead` that have this sky.
spec fn are_stretches(stretches: [Span], site: Site, twilight: Bool, ahead: Span) -> Bool {
  opaque
  every time: Moment {
    holds(stretches, time) == (ahead.has(time) and site.is_twilight(time) == twilight)
  }
}

spec fn Owed.fits_from(self, soon: Moment, stretches: [Span]) -> Bool {
  any stretch in stretches {
    from = max(max(stretch.from, @need.window.from), soon)
    until = min(stretch.until, @need.window.until)
    from < until and 1s * (@seconds else 0) <= until - from
  }
}

// None is cut short, unless by the end of `ahead`.
spec fn are_whole(stretches: [Span], site: Site, ahead: Span) -> Bool {
  opaque
  every stretch in stretches { stretch.until == ahead.until or site.is_edge(stretch.until) }
}

proof fn met_at_some_time(window: Span, stretches: [Span]) {
  claim sessions.can_be_met(window, stretches)
    == any time: Moment { window.has(time) and holds(stretches, time) }
}

proof fn chances_are_stretches(
  item: Owed,
  state: State,
  site: Site,
  instrument: Str,
  twilight: Bool,
  now: Moment,
  ahead: Span,
  stretches: [Span],
) {
  require is_owed(item, state, instrument, twilight, now),
    are_stretches(stretches, site, twilight, ahead)
  require item.need.window.until <= ahead.until
  claim every time: Moment {
    is_chance(time, item.id(instrument), state, site, ahead.from)
      == (item.is_plannable() and item.need.window.has(time) and holds(stretches, time))
  }

  claim has_chance(item.id(instrument), state, site, ahead.from) == item.has_time_in(stretches)
}

proof fn room_is_in_a_stretch(
  item: Owed,
  state: State,
  site: Site,
  instrument: Str,
  twilight: Bool,
  now: Moment,
  ahead: Span,
  stretches: [Span],
  soon: Moment,
) {
  require is_owed(item, state, instrument, twilight, now),
    are_stretches(stretches, site, twilight, ahead)
  require are_whole(stretches, site, ahead), item.need.window.until <= ahead.until
  claim if item.is_plannable() and item.fits_from(soon, stretches) {
    can_wait(item.id(instrument), state, site, ahead.from, soon)
  } else {
    is_pressing(item.id(instrument), state, site, ahead.from, soon)
  }

  spec id = item.id(instrument)
  spec window = item.need.window
  chances_are_stretches(item, state, site, instrument, twilight, now, ahead, stretches)
  prove every stretch in stretches {
    part = Span {
      from: max(max(stretch.from, window.from), soon),
      until: min(stretch.until, window.until),
    }

    if item.is_plannable()
        and part.from < part.until
        and 1s * state.takes(id) <= part.until - part.from {
      is_room(part, id, state, site, ahead.from)
    }
  }

  prove every span: Span {
    if soon <= span.from
        and site.is_one_stretch(span)
        and is_room(span, id, state, site, ahead.from) {
      item.is_plannable() and item.fits_from(soon, stretches)
    }
  } by {
    prove is_chance(span.from, id, state, site, ahead.from)

    // The stretch that it begins in can't end before it does.
    prove any stretch in stretches { stretch.has(span.from) and span.until <= stretch.until }
  }
}

proof fn risk_is_true(
  item: Owed,
  has_session: Bool,
  state: State,
  site: Site,
  instrument: Str,
  twilight: Bool,
  now: Moment,
  ahead: Span,
  stretches: [Span],
  twilights: [Span],
  soon: Moment,
) {
  require is_owed(item, state, instrument, twilight, now),
    are_stretches(stretches, site, twilight, ahead)
  require are_stretches(twilights, site, true, ahead), are_whole(stretches, site, ahead)
  require item.need.window.until <= ahead.until
  claim if risk_of(item, has_session, stretches, twilights, soon) returns found {
    if found is some(risk) {
      is_true(
        AtRisk {
          instrument,
          observation: item.observation,
          kind: item.kind,
          missing: item.need.missing,
          risk,
          deadline: item.need.window.until,
          seconds: if risk is :no_room { item.seconds } else { none },
        },
        state,
        site,
        now,
        ahead.from,
        soon,
      )
    } else {
      can_wait(item.id(instrument), state, site, ahead.from, soon)
    }
  }

  chances_are_stretches(item, state, site, instrument, twilight, now, ahead, stretches)
  room_is_in_a_stretch(item, state, site, instrument, twilight, now, ahead, stretches, soon)
  met_at_some_time(item.need.window, twilights)
}

proof fn session_is_worth_doing(
  session: Session,
  owed: [Owed],
  state: State,
  site: Site,
  now: Moment,
  ahead: Span,
  stretches: [Span],
) {
  require every item in owed {
    is_owed(item, state, session.instrument, session.twilight, now)
  }

  require are_stretches(stretches, site, session.twilight, ahead),
    is_within(session, stretches),
    serves_only(session, owed)
  claim is_worth_doing(session, state, site, ahead.from)

  prove every job in session.jobs {
    every item in owed {
      every exposure: Exposure {
        if closes(job, item) and is_like(exposure, job.kind, job.settings) {
          item.is_matched_by(exposure.settings)
        }
      }
    }
  }
}

spec fn visits_to(instruments: [Text], plan: [Visit]) -> Int {
  plan.count(visit => instruments.has(visit.instrument))
}

spec fn visits_under(twilight: Bool, instrument: Str, plan: [Visit], site: Site) -> Int {
  plan.count(visit => visit.instrument == instrument and site.is_twilight(visit.at) == twilight)
}

spec fn is_enough_for(times: [Moment], owed: [Owed], stretches: [Span]) -> Bool {
  (every time in times { holds(stretches, time) }) and every item in owed {
    if item.has_time_in(stretches) {
      any time in times { item.need.window.has(time) }
    }
  }
}

proof fn rival_is_enough(
  rival: List<Visit>,
  owed: [Owed],
  state: State,
  site: Site,
  instrument: Str,
  twilight: Bool,
  now: Moment,
  ahead: Span,
  stretches: [Span],
) {
  require every item in owed {
    is_owed(item, state, instrument, twilight, now) and item.need.window.until <= ahead.until
  }

  require are_stretches(stretches, site, twilight, ahead), meets_all(rival, state, site, ahead.from)
  claim any times: List<Moment> {
    is_enough_for(times, owed, stretches)
      and times.size <= visits_under(twilight, instrument, rival, site)
  }

  spec times = rival
    .filter(visit => visit.instrument == instrument and holds(stretches, visit.at))
    .map(visit => visit.at)
  prove every item in owed {
    if item.has_time_in(stretches) {
      any time in times { item.need.window.has(time) }
    }
  } by {
    // The rival visits at one of this need's chances, and those are all in the stretches.
    chances_are_stretches(item, state, site, instrument, twilight, now, ahead, stretches)
    prove any visit in rival {
      visit.instrument == instrument
        and is_chance(visit.at, item.id(instrument), state, site, ahead.from)
    }
  }
}
