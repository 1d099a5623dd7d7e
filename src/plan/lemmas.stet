// The lemmas that lead from what the other parts claim to what `work_list` does. None of this is
// built into the program, and none of it has to be read to know what's promised.
part of plan

proof fn chances_are_stretches(
  item: Owed,
  state: State,
  site: Site,
  group: Group,
  times: Times,
  ahead: SkyAhead,
) {
  require is_owed(item, state, group, times.now), ahead.follows(site, group, times)
  require item.need.window.until <= ahead.until
  claim every time: Moment {
    is_chance(time, item.id(group.instrument), state, site, times)
      == (item.is_plannable() and item.need.window.has(time) and holds(ahead.suitable, time))
  }

  claim has_chance(item.id(group.instrument), state, site, times)
    == item.has_time_in(ahead.suitable)
}

proof fn room_is_in_a_stretch(
  item: Owed,
  state: State,
  site: Site,
  group: Group,
  times: Times,
  ahead: SkyAhead,
) {
  require is_owed(item, state, group, times.now), ahead.follows(site, group, times)
  require item.need.window.until <= ahead.until
  claim if item.is_plannable() and item.fits_from(times.notice_end, ahead.suitable) {
    can_wait(item.id(group.instrument), state, site, times)
  } else {
    is_pressing(item.id(group.instrument), state, site, times)
  }

  spec id = item.id(group.instrument)
  spec window = item.need.window
  prove every stretch in ahead.suitable {
    part = Span {
      from: max(max(stretch.from, window.from), times.notice_end),
      until: min(stretch.until, window.until),
    }

    if item.is_plannable()
        and part.from < part.until
        and 1s * state.takes(id) <= part.until - part.from {
      is_room(part, id, state, site, times)
    }
  }

  prove every span: Span {
    if times.notice_end <= span.from
        and site.is_one_stretch(span)
        and is_room(span, id, state, site, times) {
      item.is_plannable() and item.fits_from(times.notice_end, ahead.suitable)
    }
  } by {
    // The stretch that it begins in can't end before it does.
    prove any stretch in ahead.suitable { stretch.has(span.from) and span.until <= stretch.until }
  }
}

proof fn warning_names_a_real_risk(
  item: Owed,
  has_session: Bool,
  state: State,
  site: Site,
  group: Group,
  times: Times,
  ahead: SkyAhead,
) {
  require is_owed(item, state, group, times.now), ahead.follows(site, group, times)
  require item.need.window.until <= ahead.until
  claim if item.warning(has_session, group.instrument, times, ahead) returns found {
    if found is some(warning) {
      names_a_real_risk(warning, state, site, times)
    } else {
      can_wait(item.id(group.instrument), state, site, times)
    }
  }

  chances_are_stretches(item, state, site, group, times, ahead)
  room_is_in_a_stretch(item, state, site, group, times, ahead)
}

proof fn session_is_worth_doing(
  session: Session,
  owed: [Owed],
  state: State,
  site: Site,
  group: Group,
  times: Times,
  ahead: SkyAhead,
) {
  require every item in owed { is_owed(item, state, group, times.now) }
  require ahead.follows(site, group, times),
    session.group() == group,
    is_within(session, ahead.suitable),
    serves_only(session, owed)
  claim is_worth_doing(session, state, site, times)

  prove every job in session.jobs {
    every item in owed {
      every exposure: Exposure {
        if closes(job, item) and is_like(exposure, job.kind, job.settings) {
          item.is_matched_by(exposure.settings)
        }
      }
    }
  }
}

spec fn visits_to(instruments: [Text], plan: [Visit]) -> Int {
  plan.count(visit => instruments.has(visit.instrument))
}

spec fn visits_for(group: Group, plan: [Visit], site: Site) -> Int {
  plan.count(
    visit => visit.instrument == group.instrument and site.is_twilight(visit.at) == group.twilight
  )
}

proof fn rival_is_enough(
  rival: List<Visit>,
  owed: [Owed],
  state: State,
  site: Site,
  group: Group,
  times: Times,
  ahead: SkyAhead,
) {
  require every item in owed {
    is_owed(item, state, group, times.now) and item.need.window.until <= ahead.until
  }

  require ahead.follows(site, group, times), meets_all(rival, state, site, times)
  claim any chosen: List<Moment> {
    is_enough_for(chosen, owed, ahead.suitable) and chosen.size <= visits_for(group, rival, site)
  }

  spec chosen = rival
    .filter(visit => visit.instrument == group.instrument and holds(ahead.suitable, visit.at))
    .map(visit => visit.at)
  prove every item in owed {
    if item.has_time_in(ahead.suitable) {
      any time in chosen { item.need.window.has(time) }
    }
  } by {
    // The rival visits at one of this need's chances, and those are all in suitable stretches.
    chances_are_stretches(item, state, site, group, times, ahead)
    prove any visit in rival {
      visit.instrument == group.instrument
        and is_chance(visit.at, item.id(group.instrument), state, site, times)
    }
  }
}
