// The dawn work list: the sessions that cover every open need, on every instrument.
part plan_claims

import json { Json }
import time { Date }
import ./needs { Need }
import ./records { Exposure, Observation, Rule, Settings }
import ./sessions
import ./sky { Periods, Site }
import ./spans { Span }
import ./state { found_need_is_owed, NeedId, State }

pub data WorkList is Json {
  as_of: Moment,
  night: Date,
  dawn: Span,
  sessions: List<Session>,
  at_risk: List<AtRisk>,
}

// All of its jobs can be done at any time from `from` to `until`. The most urgent is first.
pub data Session is Json {
  instrument: Text,
  twilight: Bool,
  from: Moment,
  until: Moment,
  jobs: List<Job>,
}

// One run of exposures, which closes a need of each of these observations.
pub data Job is Json {
  kind: Text,
  settings: Settings,
  count: Int,
  deadline: Moment,
  observations: List<Text>,
}

// Only a need that `expires_soon` has a session. The others take a decision by a person.
pub type Risk = expires_soon | only_twilight_left | no_time_left | unknown_setting

// An observation that's about to lose its chance of one kind of calibration.
pub data AtRisk is Json {
  instrument: Text,
  observation: Text,
  kind: Text,
  missing: Int,
  risk: Risk,
  deadline: Moment,
}

// A need that's open.
data Owed {
  observation: Text,
  kind: Text,
  settings: Settings?,  // This is none if the observation lacks one that the rule matches.
  need: Need,
}

// A need is at risk if it can't be planned, or can't wait for as long as `notice`.
pub fn work_list(state: State, site: Site, now: Moment, notice: Duration) -> WorkList {
  var all_sessions = List<Session>(), at_risk = List<AtRisk>()
  for instrument in state.instruments.all().keys() {
    for twilight in [true, false] {
      owed = open_needs(state, instrument, twilight, now)
      latest = owed.last()?.need.window.until else continue
      periods = site.periods(Span { from: now, until: latest })
      slots = slots_for(twilight, periods)
      for item in owed {
        risk = risk_of(item, slots, periods.twilight, now + notice) else continue
        Owed { observation, kind, need, .. } = item
        at_risk.push(AtRisk {
          instrument,
          observation,
          kind,
          missing: need.missing,
          risk,
          deadline: need.window.until,
        })
      }

      all_sessions.append(plan_sessions(instrument, twilight, owed, slots))
    }
  }

  all_sessions.sort_by(session => session.from)
  at_risk.sort_by(item => item.deadline)
  night = sky.night_of(now)
  WorkList { as_of: now, night, dawn: site.twilights(night).dawn, sessions: all_sessions, at_risk }
}

// Twilight is only for what requires it. The rest would rather be in daylight, since the dark is
// for observing.
fn slots_for(twilight: Bool, periods: Periods) -> List<Span> {
  if twilight { periods.twilight } else { periods.daylight + periods.dark }
}

// Returns those that require twilight, or else the others, from every night. The earliest deadline
// is first.
fn open_needs(state: State, instrument: Str, twilight: Bool, now: Moment) -> List<Owed> {
  claim every item in result { is_owed(item, state, instrument, twilight, now) }
  claim every id: NeedId {
    if id.instrument == instrument
        and state.is_open(id, now)
        and state.requires_twilight(id) == twilight {
      is_listed(id, result)
    }
  }

  claim every item in result {
    item.need.window.until <= result[result.size - 1].need.window.until
  }

  var owed = List<Owed>()
  rules = state.rules_of(instrument)
  for kind, rule in rules {
    invariant every item in owed { is_owed(item, state, instrument, twilight, now) }
    invariant every id: NeedId {
      if id.instrument == instrument
          and state.is_open(id, now)
          and state.requires_twilight(id) == twilight
          and not _rest.has(id.kind) {
        is_listed(id, owed)
      }
    }

    if rule.twilight == twilight {
      owed.append(open_under_rule(state, instrument, kind, rule, now))
    }
  }

  owed.sort_by(item => item.need.window.until)
  owed
}

fn open_under_rule(
  state: State,
  instrument: Str,
  kind: Str,
  rule: Rule,
  now: Moment,
) -> List<Owed> {
  proved require identical(state.calibration_rules.row((instrument, kind)), some(rule))
  claim every item in result { is_owed(item, state, instrument, rule.twilight, now) }
  claim every id: NeedId {
    if id.instrument == instrument and id.kind == kind and state.is_open(id, now) {
      is_listed(id, result)
    }
  }

  // This doesn't end at `now`, in case the clock has been set back.
  recent = Span { from: now - 1m * rule.until_minutes, until: spans.all_time.until }
  coverage = state.coverage(instrument, kind, rule, recent)
  rows = state.observed_during(instrument, recent)
  prove every id: NeedId {
    if id.instrument == instrument and id.kind == kind and state.is_open(id, now) {
      any (name, _) in rows { name == id.observation }
    }
  }

  var owed = List<Owed>()
  for done, (name, observation) in rows {
    invariant every item in owed { is_owed(item, state, instrument, rule.twilight, now) }
    invariant every (earlier, _) in rows[..done] {
      id = NeedId { instrument, kind, observation: earlier }
      if state.is_open(id, now) { is_listed(id, owed) }
    }

    proof found_need_is_owed(state, coverage, instrument, observation)
    need = coverage.need_of(observation) else continue
    if need.status(now) is not :open { continue }
    item = Owed { observation: name, kind, settings: rule.settings_for(observation), need }
    proof open_need_is_owed(item, state, instrument, rule, observation, now)
    owed.push(item)
  }

  owed
}

fn risk_of(owed: Owed, slots: [Span], twilights: [Span], soon: Moment) -> Risk? {
  // A need is only left off the list if it can still be met at `soon` or later.
  claim if result is none {
    owed.settings is not none and any slot in slots {
      max(max(slot.from, owed.need.window.from), soon) < min(slot.until, owed.need.window.until)
    }
  }

  if owed.settings is none { return :unknown_setting }
  window = owed.need.window
  if sessions.last_chance(window, slots) is some(last) {
    return if last < soon { :expires_soon } else { none }
  }

  if sessions.last_chance(window, twilights) is none { :no_time_left } else { :only_twilight_left }
}

fn plan_sessions(
  instrument: Str,
  twilight: Bool,
  take owed: List<Owed>,
  slots: [Span],
) -> List<Session> {
  owed.retain(item => item.settings is not none)
  schedule = sessions.schedule(owed.map(item => item.need.window), slots)
  var jobs = List.filled(schedule.sessions.size, Jobs {})
  for i, item in owed {
    if schedule.session_of[i] is some(position) { jobs[position].add(item) }
  }

  List.filled_by(jobs.size, position => {
    Span { from, until } = schedule.sessions[position]
    Session { instrument, twilight, from, until, jobs: jobs[position].by_setup.values() }
  })
}

// One session's jobs, by their kind and the values of their settings.
type Jobs { by_setup: Map<(Text, List<Text>), Job> = Map() }

// Needs that are alike share their exposures, so a job takes as many as the shortest of them lacks.
// Needs have to be added in order of deadline.
fn Jobs.add(edit self, owed: Owed) {
  settings = owed.settings else panic("a need is only planned if its settings are known")
  edit job = @by_setup.get_or_insert_by((owed.kind, settings.values()), () => {
    Job { kind: owed.kind, settings, count: 0, deadline: owed.need.window.until, observations: [] }
  })

  job.count = max(job.count, owed.need.missing)
  job.observations.push(owed.observation)
}
