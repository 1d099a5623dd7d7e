// The dawn work list: the sessions that cover every open need, on every instrument.
import json { Json }
import time { Date }
import ./needs { Need }
import ./records { Settings }
import ./sessions
import ./sky { Periods, Site }
import ./spans { Span }
import ./state { State }

pub data WorkList is Json {
  as_of: Moment,
  night: Date,
  dawn: Span,
  sessions: List<Session>,
  at_risk: List<AtRisk>,
}

// All of its jobs can be done at any time from `from` to `until`. The most urgent is first.
pub data Session is Json {
  instrument: Text,
  twilight: Bool,
  from: Moment,
  until: Moment,
  jobs: List<Job>,
}

// One run of exposures, which closes a need of each of these observations.
pub data Job is Json {
  kind: Text,
  settings: Settings,
  count: Int,
  deadline: Moment,
  observations: List<Text>,
}

// Only a need that `expires_soon` has a session. The others take a decision by a person.
pub type Risk = expires_soon | only_twilight_left | no_time_left | unknown_setting

// An observation that's about to lose its chance of one kind of calibration.
pub data AtRisk is Json {
  instrument: Text,
  observation: Text,
  kind: Text,
  missing: Int,
  risk: Risk,
  deadline: Moment,
}

// A need that's open.
data Owed {
  observation: Text,
  kind: Text,
  twilight: Bool,
  settings: Settings?,  // This is none if the observation lacks one that the rule matches.
  need: Need,
}

// A need is at risk if it can't be planned, or can't wait for as long as `notice`.
pub fn work_list(state: State, site: Site, now: Moment, notice: Duration) -> WorkList {
  var all_sessions = List<Session>(), at_risk = List<AtRisk>()
  for instrument in state.instruments.all().keys() {
    owed = open_needs(state, instrument, now)
    latest = owed.map(item => item.need.window.until).max() else continue
    periods = site.periods(Span { from: now, until: latest })
    for twilight in [true, false] {
      alike = owed.filter(item => item.twilight == twilight)
      slots = slots_for(twilight, periods)
      all_sessions.append(plan_sessions(instrument, twilight, alike, slots))
      for item in alike {
        risk = risk_of(item, slots, periods.twilight, now + notice) else continue
        at_risk.push(AtRisk {
          instrument,
          observation: item.observation,
          kind: item.kind,
          missing: item.need.missing,
          risk,
          deadline: item.need.window.until,
        })
      }
    }
  }

  all_sessions.sort_by(session => session.from)
  at_risk.sort_by(item => item.deadline)
  night = sky.night_of(now)
  WorkList { as_of: now, night, dawn: site.twilights(night).dawn, sessions: all_sessions, at_risk }
}

// Twilight is only for what requires it. The rest would rather be in daylight, since the dark is
// for observing.
fn slots_for(twilight: Bool, periods: Periods) -> List<Span> {
  if twilight { periods.twilight } else { periods.daylight + periods.dark }
}

// Returns them from every night, with the earliest deadline first.
fn open_needs(state: State, instrument: Str, now: Moment) -> List<Owed> {
  var owed = List<Owed>()
  for kind, rule in state.rules_of(instrument) {
    // This doesn't end at `now`, in case the clock has been set back.
    recent = Span { from: now - 1m * rule.until_minutes, until: spans.all_time.until }
    coverage = state.coverage(instrument, kind, rule, recent)
    for (name, observation) in state.observed_during(instrument, recent) {
      need = coverage.need_of(observation) else continue
      if need.status(now) is not :open { continue }
      settings = rule.settings_for(observation)
      owed.push(Owed { observation: name, kind, twilight: rule.twilight, settings, need })
    }
  }

  owed.sort_by(item => item.need.window.until)
  owed
}

fn risk_of(owed: Owed, slots: [Span], twilights: [Span], soon: Moment) -> Risk? {
  // A need is only left off the list if it can still be met at `soon` or later.
  claim if result is none {
    owed.settings is not none and any slot in slots {
      max(max(slot.from, owed.need.window.from), soon) < min(slot.until, owed.need.window.until)
    }
  }

  if owed.settings is none { return :unknown_setting }
  window = owed.need.window
  if sessions.last_chance(window, slots) is some(last) {
    return if last < soon { :expires_soon } else { none }
  }

  if sessions.last_chance(window, twilights) is none { :no_time_left } else { :only_twilight_left }
}

fn plan_sessions(instrument: Str, twilight: Bool, owed: [Owed], slots: [Span]) -> List<Session> {
  known = owed.filter(item => item.settings is not none)
  schedule = sessions.schedule(known.map(item => item.need.window), slots)
  var members = List.filled(schedule.sessions.size, List<Owed>())
  for i, item in take known {
    if schedule.session_of[i] is some(position) { members[position].push(item) }
  }

  List.filled_by(members.size, position => {
    Span { from, until } = schedule.sessions[position]
    Session { instrument, twilight, from, until, jobs: jobs_for(members[position]) }
  })
}

// Needs with the same kind and settings share their exposures, so a job takes as many as the
// shortest of them lacks. `owed` is in order of deadline, so a job's first need is its most urgent.
fn jobs_for(owed: [Owed]) -> List<Job> {
  var jobs = Map<(Text, List<Text>), Job>()
  for item in owed {
    settings = item.settings else panic("a need is only planned if its settings are known")
    edit job = jobs.get_or_insert_by((item.kind, settings.values()), () => {
      Job {
        kind: item.kind,
        settings,
        count: 0,
        deadline: item.need.window.until,
        observations: [],
      }
    })

    job.count = max(job.count, item.need.missing)
    job.observations.push(item.observation)
  }

  jobs.values()
}
