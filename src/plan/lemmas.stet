// The lemmas that lead from what the other parts claim to what `work_list` does. None of this is
// built into the program, and none of it has to be read to know what's promised.
part of plan

// The stretches are just the times of `ahead` that have this sky.
spec fn are_stretches(stretches: [Span], site: Site, twilight: Bool, ahead: Span) -> Bool {
  opaque
  every time: Moment {
    holds(stretches, time) == (ahead.has(time) and site.is_twilight(time) == twilight)
  }
}

// None is cut short, unless by the end of `ahead`.
spec fn are_whole(stretches: [Span], site: Site, ahead: Span) -> Bool {
  opaque
  every stretch in stretches { stretch.until == ahead.until or site.is_edge(stretch.until) }
}

proof fn met_at_some_time(window: Span, stretches: [Span]) {
  claim sessions.can_be_met(window, stretches)
    == any time: Moment { window.has(time) and holds(stretches, time) }
}

proof fn chances_are_stretches(
  item: Owed,
  state: State,
  site: Site,
  instrument: Str,
  twilight: Bool,
  now: Moment,
  ahead: Span,
  stretches: [Span],
) {
  require is_owed(item, state, instrument, twilight, now),
    are_stretches(stretches, site, twilight, ahead)
  require item.need.window.until <= ahead.until
  claim every time: Moment {
    is_chance(time, item.id(instrument), state, site, ahead.from)
      == (item.is_plannable() and item.need.window.has(time) and holds(stretches, time))
  }

  claim has_chance(item.id(instrument), state, site, ahead.from) == item.has_time_in(stretches)
}

proof fn room_is_in_a_stretch(
  item: Owed,
  state: State,
  site: Site,
  instrument: Str,
  twilight: Bool,
  now: Moment,
  ahead: Span,
  stretches: [Span],
  soon: Moment,
) {
  require is_owed(item, state, instrument, twilight, now),
    are_stretches(stretches, site, twilight, ahead)
  require are_whole(stretches, site, ahead), item.need.window.until <= ahead.until
  claim if item.is_plannable() and item.fits_from(soon, stretches) {
    can_wait(item.id(instrument), state, site, ahead.from, soon)
  } else {
    is_pressing(item.id(instrument), state, site, ahead.from, soon)
  }

  spec id = item.id(instrument)
  spec window = item.need.window
  chances_are_stretches(item, state, site, instrument, twilight, now, ahead, stretches)
  prove every stretch in stretches {
    part = Span {
      from: max(max(stretch.from, window.from), soon),
      until: min(stretch.until, window.until),
    }

    if item.is_plannable()
        and part.from < part.until
        and 1s * state.takes(id) <= part.until - part.from {
      is_room(part, id, state, site, ahead.from)
    }
  }

  prove every span: Span {
    if soon <= span.from
        and site.is_one_stretch(span)
        and is_room(span, id, state, site, ahead.from) {
      item.is_plannable() and item.fits_from(soon, stretches)
    }
  } by {
    prove is_chance(span.from, id, state, site, ahead.from)

    // The stretch that it begins in can't end before it does.
    prove any stretch in stretches { stretch.has(span.from) and span.until <= stretch.until }
  }
}

proof fn risk_is_true(
  item: Owed,
  has_session: Bool,
  state: State,
  site: Site,
  instrument: Str,
  twilight: Bool,
  now: Moment,
  ahead: Span,
  stretches: [Span],
  twilights: [Span],
  soon: Moment,
) {
  require is_owed(item, state, instrument, twilight, now),
    are_stretches(stretches, site, twilight, ahead)
  require are_stretches(twilights, site, true, ahead), are_whole(stretches, site, ahead)
  require item.need.window.until <= ahead.until
  claim if risk_of(item, has_session, stretches, twilights, soon) returns found {
    if found is some(risk) {
      is_true(
        AtRisk {
          instrument,
          observation: item.observation,
          kind: item.kind,
          missing: item.need.missing,
          risk,
          deadline: item.need.window.until,
          seconds: if risk is :no_room { item.seconds } else { none },
        },
        state,
        site,
        now,
        ahead.from,
        soon,
      )
    } else {
      can_wait(item.id(instrument), state, site, ahead.from, soon)
    }
  }

  chances_are_stretches(item, state, site, instrument, twilight, now, ahead, stretches)
  room_is_in_a_stretch(item, state, site, instrument, twilight, now, ahead, stretches, soon)
  met_at_some_time(item.need.window, twilights)
}

proof fn session_is_worth_doing(
  session: Session,
  owed: [Owed],
  state: State,
  site: Site,
  now: Moment,
  ahead: Span,
  stretches: [Span],
) {
  require every item in owed {
    is_owed(item, state, session.instrument, session.twilight, now)
  }

  require are_stretches(stretches, site, session.twilight, ahead),
    is_within(session, stretches),
    serves_only(session, owed)
  claim is_worth_doing(session, state, site, ahead.from)

  prove every job in session.jobs {
    every item in owed {
      every exposure: Exposure {
        if closes(job, item) and is_like(exposure, job.kind, job.settings) {
          item.is_matched_by(exposure.settings)
        }
      }
    }
  }
}

spec fn visits_to(instruments: [Text], plan: [Visit]) -> Int {
  plan.count(visit => instruments.has(visit.instrument))
}

spec fn visits_under(twilight: Bool, instrument: Str, plan: [Visit], site: Site) -> Int {
  plan.count(visit => visit.instrument == instrument and site.is_twilight(visit.at) == twilight)
}

proof fn rival_is_enough(
  rival: List<Visit>,
  owed: [Owed],
  state: State,
  site: Site,
  instrument: Str,
  twilight: Bool,
  now: Moment,
  ahead: Span,
  stretches: [Span],
) {
  require every item in owed {
    is_owed(item, state, instrument, twilight, now) and item.need.window.until <= ahead.until
  }

  require are_stretches(stretches, site, twilight, ahead), meets_all(rival, state, site, ahead.from)
  claim any times: List<Moment> {
    is_enough_for(times, owed, stretches)
      and times.size <= visits_under(twilight, instrument, rival, site)
  }

  spec times = rival
    .filter(visit => visit.instrument == instrument and holds(stretches, visit.at))
    .map(visit => visit.at)
  prove every item in owed {
    if item.has_time_in(stretches) {
      any time in times { item.need.window.has(time) }
    }
  } by {
    // The rival visits at one of this need's chances, and those are all in the stretches.
    chances_are_stretches(item, state, site, instrument, twilight, now, ahead, stretches)
    prove any visit in rival {
      visit.instrument == instrument
        and is_chance(visit.at, item.id(instrument), state, site, ahead.from)
    }
  }
}
