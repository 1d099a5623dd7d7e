// The dawn work list: the sessions that cover every open need, on every instrument.
part plan/reply, plan/open_needs, plan/layout, plan/jobs, plan/risks, plan/claims, plan/lemmas

import json { Json }
import time { Date }
import ./needs { Need }
import ./records { Exposure, Observation, Rule, SettingList, Settings }
import ./room { Request }
import ./sessions { Schedule }
import ./sky { Stretches, Site }
import ./spans { holds, Span }
import ./state { found_need_is_owed, NeedId, State }

// Plans from `starting`, or from now if that's none or has passed. A need is at risk if it can't be
// planned, or can't wait for as long as `notice` from then. That includes one which is open now but
// will have expired, since whoever is asking may still be able to save it.
pub fn work_list(
  state: State,
  site: Site,
  now: Moment,
  notice: Duration,
  starting: Moment? = none,
) -> WorkList {
  spec from = if starting is some(asked) and now < asked { asked } else { now }
  claim result.as_of == now and result.starting == if starting is none { none } else { some(from) }

  // Nobody is sent to a session that begins before they're there.
  claim every session in result.sessions {
    now <= session.from and if starting is some(asked) { asked <= session.from }
  }

  // Nothing owed is forgotten. An open need is in a session or is listed with the reason that it
  // isn't, and is listed as at risk unless it would still fit, alone, after the notice.
  claim every id: NeedId {
    if state.instruments.has(id.instrument) and state.is_open(id, now) {
      is_handled(id, result.sessions, result.at_risk, state, site, from, from + notice)
    }
  }

  claim every session in result.sessions { is_worth_doing(session, state, site, from) }
  claim every warning in result.at_risk { is_true(warning, state, site, now, from, from + notice) }
  claim every warning in result.at_risk { is_explained(warning, state, site, now, from) }

  // There's time for all that's planned, and an instrument is never wanted twice at once.
  claim every session in result.sessions { has_room(session) }
  claim every instrument: Text, time: Moment { under_way(result.sessions, instrument, time) <= 1 }

  // Unless room is short, there's no way to meet every need that can be met with fewer sessions.
  claim every rival: List<Visit> {
    if is_roomy(state, site, now, from) and meets_all(rival, state, site, from) {
      result.sessions.size <= rival.size
    }
  }

  start = max(starting else now, now)
  var all_sessions = List<Session>(), at_risk = List<AtRisk>()
  instruments = state.instruments.all().keys()
  for done, instrument in instruments {
    invariant every session in all_sessions { is_worth_doing(session, state, site, start) }
    invariant every name: Text, time: Moment {
      under_way(all_sessions, name, time) <= Int(instruments[..done].has(name))
    }

    invariant every id: NeedId {
      if instruments[..done].has(id.instrument) and state.is_open(id, now) {
        is_handled(id, all_sessions, at_risk, state, site, start, start + notice)
      }
    }

    invariant every rival: List<Visit> {
      if is_roomy(state, site, now, start) and meets_all(rival, state, site, start) {
        all_sessions.size <= visits_to(instruments[..done], rival)
      }
    }

    in_twilight = plan_part(state, site, instrument, true, now, start, start + notice)
    others = plan_part(state, site, instrument, false, now, start, start + notice)
    all_sessions.append(in_twilight.sessions)
    all_sessions.append(others.sessions)
    at_risk.append(in_twilight.at_risk)
    at_risk.append(others.at_risk)
  }

  all_sessions.sort_by(session => session.from)
  at_risk.sort_by(item => item.deadline)
  night = sky.night_of(now)
  WorkList {
    as_of: now,
    starting: if starting is none { none } else { start },
    night,
    dawn: site.twilights(night).dawn,
    sessions: all_sessions,
    at_risk,
  }
}

data Part { sessions: List<Session> = [], at_risk: List<AtRisk> = [] }

// Plans an instrument's needs that require twilight, or else its others. They're those that are
// open at `now`, and their sessions are from `start` on.
fn plan_part(
  state: State,
  site: Site,
  instrument: Str,
  twilight: Bool,
  now: Moment,
  start: Moment,
  soon: Moment,
) -> Part {
  proved require now <= start
  claim every id: NeedId {
    if id.instrument == instrument
        and state.is_open(id, now)
        and state.requires_twilight(id) == twilight {
      is_handled(id, result.sessions, result.at_risk, state, site, start, soon)
    }
  }

  claim every session in result.sessions { is_worth_doing(session, state, site, start) }
  claim every warning in result.at_risk { is_true(warning, state, site, now, start, soon) }
  claim every warning in result.at_risk { is_explained(warning, state, site, now, start) }
  claim every session in result.sessions { has_room(session) }
  claim every name: Text, time: Moment {
    under_way(result.sessions, name, time)
      <= Int(name == instrument and site.is_twilight(time) == twilight)
  }

  claim every rival: List<Visit> {
    if not is_crowded(instrument, twilight, state, site, now, start)
        and meets_all(rival, state, site, start) {
      result.sessions.size <= visits_under(twilight, instrument, rival, site)
    }
  }

  owed = open_needs(state, instrument, twilight, now)
  latest = owed.last()?.need.window.until else return Part {}
  ahead = Span { from: start, until: latest }
  sky_ahead = site.stretches(ahead)
  stretches = stretches_for(twilight, sky_ahead)
  layout = plan_sessions(instrument, twilight, owed, stretches)
  prove is_crowded(instrument, twilight, state, site, now, start)
    or layout.is_fewest(owed, stretches)

  var at_risk = List<AtRisk>()
  for done, item in owed {
    invariant every earlier in owed[..done] {
      is_handled(earlier.id(instrument), layout.sessions, at_risk, state, site, start, soon)
    }

    has_session = layout.session_of[done] is not none
    proof risk_is_true(
      item, has_session, state, site, instrument, twilight, now, ahead, stretches,
      sky_ahead.twilight, soon,
    )
    risk = risk_of(item, has_session, stretches, sky_ahead.twilight, soon) else continue
    Owed { observation, kind, need, seconds, .. } = item
    at_risk.push(AtRisk {
      instrument,
      observation,
      kind,
      missing: need.missing,
      risk,
      deadline: need.window.until,
      seconds: if risk is :no_room { seconds } else { none },
    })
  }

  prove every session in layout.sessions { is_worth_doing(session, state, site, start) } by {
    session_is_worth_doing(session, owed, state, site, now, ahead, stretches)
  }

  prove every rival: List<Visit> {
    if layout.is_fewest(owed, stretches) and meets_all(rival, state, site, start) {
      layout.sessions.size <= visits_under(twilight, instrument, rival, site)
    }
  } by {
    rival_is_enough(rival, owed, state, site, instrument, twilight, now, ahead, stretches)
  }

  Part { sessions: layout.sessions, at_risk }
}

// Twilight is only for what requires it. The rest would rather be in daylight, since the dark is
// for observing.
fn stretches_for(twilight: Bool, all: Stretches) -> List<Span> {
  if twilight { all.twilight } else { all.daylight + all.dark }
}
