// All of the terms in which the claims of `work_list` are written, apart from state_claims.stet's.
// None of this is built into the program.
part of plan

// A list is planned from `starting` if that's still to come, and the notice counts from there.
spec fn times_asked_for(now: Moment, notice: Duration, starting: Moment?) -> Times {
  start = if starting is some(asked) and now < asked { asked } else { now }
  Times { now, start, notice_end: start + notice }
}

// A need whose length is known could be met at this time, under the sky that it's to be planned
// for.
spec fn is_chance(time: Moment, id: NeedId, state: State, site: Site, times: Times) -> Bool {
  times.start <= time
    and state.has_length(id)
    and state.could_count(id, time)
    and site.is_twilight(time) == state.requires_twilight(id)
}

spec fn has_chance(id: NeedId, state: State, site: Site, times: Times) -> Bool {
  opaque
  any time: Moment { is_chance(time, id, state, site, times) }
}

// A need could be met alone during this span. That takes an instant, even if it takes no seconds.
spec fn is_room(span: Span, id: NeedId, state: State, site: Site, times: Times) -> Bool {
  span.from < span.until and 1s * state.takes(id) <= span.until - span.from and every time: Moment {
    if span.has(time) { is_chance(time, id, state, site, times) }
  }
}

// A need would still fit, alone, after the notice.
spec fn can_wait(id: NeedId, state: State, site: Site, times: Times) -> Bool {
  opaque
  any span: Span {
    times.notice_end <= span.from and is_room(span, id, state, site, times)
  }
}

// No single stretch of sky has room for it after the notice.
spec fn is_pressing(id: NeedId, state: State, site: Site, times: Times) -> Bool {
  opaque
  every span: Span {
    if times.notice_end <= span.from and site.is_one_stretch(span) {
      not is_room(span, id, state, site, times)
    }
  }
}

spec fn is_handled(
  id: NeedId,
  planned: [Session],
  at_risk: [AtRisk],
  state: State,
  site: Site,
  times: Times,
) -> Bool {
  (is_planned(id, planned) or is_left_out(id, at_risk))
    and (is_warned(id, at_risk) or can_wait(id, state, site, times))
}

spec fn is_planned(id: NeedId, planned: [Session]) -> Bool {
  any session in planned { has_job_for(session, id) }
}

spec fn has_job_for(session: Session, id: NeedId) -> Bool {
  session.instrument == id.instrument
    and any job in session.jobs { job.kind == id.kind and job.observations.has(id.observation) }
}

spec fn is_warned(id: NeedId, at_risk: [AtRisk]) -> Bool {
  any warning in at_risk { warning.id() == id }
}

// A need is listed with a reason for having no session.
spec fn is_left_out(id: NeedId, at_risk: [AtRisk]) -> Bool {
  any warning in at_risk { warning.id() == id and warning.risk is not :expires_soon }
}

spec fn AtRisk.id(self) -> NeedId {
  NeedId { instrument: @instrument, kind: @kind, observation: @observation }
}

// A session is at the list's start or later, and is wholly in twilight or wholly out of it. Each
// need that it names is open and is for that sky, and would be closed by its job's exposures,
// whenever in the session they were taken. That job's seconds are enough for it.
spec fn is_worth_doing(session: Session, state: State, site: Site, times: Times) -> Bool {
  opaque
  times.start <= session.from < session.until
    and (every time: Moment {
      if session.span().has(time) { site.is_twilight(time) == session.twilight }
    })
    and every job in session.jobs {
      every observation in job.observations {
        id = NeedId { instrument: session.instrument, kind: job.kind, observation }
        state.is_open(id, times.start)
          and state.requires_twilight(id) == session.twilight
          and state.lacks(id) <= job.count
          and state.has_length(id)
          and state.takes(id) <= job.seconds
          and not state.is_over(id, session.until - 1us)
          and every exposure: Exposure {
            if is_like(exposure, job.kind, job.settings)
                and session.span().has(exposure.at)
                and exposure.in_twilight == site.is_twilight(exposure.at) {
              state.counts_toward(exposure, id)
            }
          }
      }
    }
}

// A good exposure of this kind, which has at least these settings.
spec fn is_like(exposure: Exposure, kind: Str, settings: Settings) -> Bool {
  exposure.kind == kind
    and exposure.rejected_for is none
    and every name, value in settings { exposure.settings.get(name) == some(value) }
}

spec fn Session.span(self) -> Span { Span { from: @from, until: @until } }

spec fn has_room(session: Session) -> Bool {
  session.seconds == session.jobs.sum(job => job.seconds)
    and 1s * session.seconds <= session.until - session.from
}

spec fn under_way(planned: [Session], instrument: Str, time: Moment) -> Int {
  planned.count(session => session.instrument == instrument and session.span().has(time))
}

// A warning is about an open need that has no room or can't wait. It says rightly whether the need
// has any time left, and what isn't known of it.
spec fn names_a_real_risk(warning: AtRisk, state: State, site: Site, times: Times) -> Bool {
  opaque
  id = warning.id()
  has_time = has_chance(id, state, site, times)
  has_twilight = any time: Moment {
    times.start <= time and state.could_count(id, time) and site.is_twilight(time)
  }

  state.stands(id, times.now, :open, warning.deadline)
    and warning.missing == state.lacks(id)
    and (warning.risk is :no_room or is_pressing(id, state, site, times))
    and (warning.risk is :expires_soon | :no_room) == has_time
    and (warning.risk is :only_twilight_left)
      == (state.has_length(id) and has_twilight and not has_time)
    and (warning.risk is :unknown_setting) == not state.has_settings(id)
    and (warning.risk is :unknown_length) == (state.has_settings(id) and not state.has_length(id))
    and (warning.risk is :no_room) == (warning.seconds is not none)
    and if warning.seconds is some(seconds) { seconds == state.takes(id) }
}

// A need only lacks room where the fewest sessions do.
spec fn lacks_room_only_if_crowded(
  warning: AtRisk,
  state: State,
  site: Site,
  times: Times,
) -> Bool {
  if warning.risk is :no_room {
    group = Group {
      instrument: warning.instrument,
      twilight: state.requires_twilight(warning.id()),
    }

    is_crowded(group, state, site, times)
  }
}

spec fn Group.has_open(self, id: NeedId, state: State, now: Moment) -> Bool {
  id.instrument == @instrument
    and state.is_open(id, now)
    and state.requires_twilight(id) == @twilight
}

// Some of a group's needs take time, and the fewest sessions for them lack it. Which sessions those
// are, and whether they lack it, is for the code to say.
spec fn is_crowded(group: Group, state: State, site: Site, times: Times) -> Bool {
  opaque
  owed = open_needs(state, group, times.now)
  latest = owed.last()?.need.window.until else return false
  fewest_with_room(group, owed, sky_ahead(site, group, times, latest).suitable) is none
    and any id: NeedId { group.has_open(id, state, times.now) and state.takes(id) > 0 }
}

spec fn nothing_is_crowded(state: State, site: Site, times: Times) -> Bool {
  every group: Group { not is_crowded(group, state, site, times) }
}

// A session in somebody else's plan.
data Visit { instrument: Text, at: Moment }

spec fn meets_all(plan: [Visit], state: State, site: Site, times: Times) -> Bool {
  opaque
  every id: NeedId {
    if state.is_open(id, times.start) and has_chance(id, state, site, times) {
      any visit in plan {
        visit.instrument == id.instrument and is_chance(visit.at, id, state, site, times)
      }
    }
  }
}
