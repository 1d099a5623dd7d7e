// The dawn work list: the sessions that cover every open need, on every instrument.
part plan/reply, plan/scope, plan/open_needs, plan/layout, plan/jobs, plan/risks
part plan/claims, plan/lemmas

import json { Json }
import time { Date }
import ./needs { Need }
import ./records { Exposure, Observation, Rule, SettingList, Settings }
import ./room { Request }
import ./sessions { Schedule }
import ./sky { Site }
import ./spans { holds, Span }
import ./state { found_need_is_owed, NeedId, State }

// Plans from `starting`, or from now if that's none or has passed. A need is at risk if it can't be
// planned, or can't wait for as long as `notice` from then. That includes one which is open now but
// will have expired, since whoever is asking may still be able to save it.
pub fn work_list(
  state: State,
  site: Site,
  now: Moment,
  notice: Duration,
  starting: Moment? = none,
) -> WorkList {
  spec asked = times_asked_for(now, notice, starting)
  claim result.as_of == now
    and result.starting == if starting is none { none } else { some(asked.start) }

  // Nobody is sent to a session that begins before they're there.
  claim every session in result.sessions {
    now <= session.from and if starting is some(arrival) { arrival <= session.from }
  }

  // Nothing owed is forgotten. An open need is in a session or is listed with the reason that it
  // isn't, and is listed as at risk unless it would still fit, alone, after the notice.
  claim every id: NeedId {
    if state.instruments.has(id.instrument) and state.is_open(id, now) {
      is_handled(id, result.sessions, result.at_risk, state, site, asked)
    }
  }

  claim every session in result.sessions { is_worth_doing(session, state, site, asked) }
  claim every warning in result.at_risk { names_a_real_risk(warning, state, site, asked) }
  claim every warning in result.at_risk { lacks_room_only_if_crowded(warning, state, site, asked) }

  // There's time for all that's planned, and an instrument is never wanted twice at once.
  claim every session in result.sessions { has_room(session) }
  claim every instrument: Text, time: Moment { under_way(result.sessions, instrument, time) <= 1 }

  // Unless room is short, there's no way to meet every need that can be met with fewer sessions.
  claim every rival: List<Visit> {
    if nothing_is_crowded(state, site, asked) and meets_all(rival, state, site, asked) {
      result.sessions.size <= rival.size
    }
  }

  start = max(starting else now, now)
  times = Times { now, start, notice_end: start + notice }
  var all_sessions = List<Session>(), at_risk = List<AtRisk>()
  instruments = state.instruments.all().keys()
  for done, instrument in instruments {
    invariant every session in all_sessions { is_worth_doing(session, state, site, times) }
    invariant every name: Text, time: Moment {
      under_way(all_sessions, name, time) <= Int(instruments[..done].has(name))
    }

    invariant every id: NeedId {
      if instruments[..done].has(id.instrument) and state.is_open(id, now) {
        is_handled(id, all_sessions, at_risk, state, site, times)
      }
    }

    invariant every rival: List<Visit> {
      if nothing_is_crowded(state, site, times) and meets_all(rival, state, site, times) {
        all_sessions.size <= visits_to(instruments[..done], rival)
      }
    }

    in_twilight = plan_group(state, site, Group { instrument, twilight: true }, times)
    others = plan_group(state, site, Group { instrument, twilight: false }, times)
    all_sessions.append(in_twilight.sessions)
    all_sessions.append(others.sessions)
    at_risk.append(in_twilight.at_risk)
    at_risk.append(others.at_risk)
  }

  all_sessions.sort_by(session => session.from)
  at_risk.sort_by(item => item.deadline)
  night = sky.night_of(now)
  WorkList {
    as_of: now,
    starting: if starting is none { none } else { start },
    night,
    dawn: site.twilights(night).dawn,
    sessions: all_sessions,
    at_risk,
  }
}

data GroupPlan { sessions: List<Session> = [], at_risk: List<AtRisk> = [] }

fn plan_group(state: State, site: Site, group: Group, times: Times) -> GroupPlan {
  proved require times.now <= times.start
  claim every id: NeedId {
    if group.has_open(id, state, times.now) {
      is_handled(id, result.sessions, result.at_risk, state, site, times)
    }
  }

  claim every session in result.sessions { is_worth_doing(session, state, site, times) }
  claim every warning in result.at_risk { names_a_real_risk(warning, state, site, times) }
  claim every warning in result.at_risk { lacks_room_only_if_crowded(warning, state, site, times) }
  claim every session in result.sessions { has_room(session) }
  claim every name: Text, time: Moment {
    under_way(result.sessions, name, time)
      <= Int(name == group.instrument and site.is_twilight(time) == group.twilight)
  }

  claim every rival: List<Visit> {
    if not is_crowded(group, state, site, times) and meets_all(rival, state, site, times) {
      result.sessions.size <= visits_for(group, rival, site)
    }
  }

  owed = open_needs(state, group, times.now)
  latest = owed.last()?.need.window.until else return GroupPlan {}
  ahead = sky_ahead(site, group, times, latest)
  layout = plan_sessions(group, owed, ahead.suitable)
  prove is_crowded(group, state, site, times) or layout.is_fewest(owed, ahead.suitable)

  var at_risk = List<AtRisk>()
  for done, item in owed {
    invariant every earlier in owed[..done] {
      is_handled(earlier.id(group.instrument), layout.sessions, at_risk, state, site, times)
    }

    has_session = layout.session_of[done] is not none
    proof warning_names_a_real_risk(item, has_session, state, site, group, times, ahead)
    warning = item.warning(has_session, group.instrument, times, ahead) else continue
    at_risk.push(warning)
  }

  prove every session in layout.sessions { is_worth_doing(session, state, site, times) } by {
    session_is_worth_doing(session, owed, state, site, group, times, ahead)
  }

  prove every rival: List<Visit> {
    if layout.is_fewest(owed, ahead.suitable) and meets_all(rival, state, site, times) {
      layout.sessions.size <= visits_for(group, rival, site)
    }
  } by {
    rival_is_enough(rival, owed, state, site, group, times, ahead)
  }

  GroupPlan { sessions: layout.sessions, at_risk }
}
