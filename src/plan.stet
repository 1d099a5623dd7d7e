// The dawn work list: the sessions that cover every open need, on every instrument.
part plan_claims

import json { Json }
import time { Date }
import ./needs { Need }
import ./records { Exposure, Observation, Rule, SettingList, Settings }
import ./room { Request }
import ./sessions { Schedule }
import ./sky { Stretches, Site }
import ./spans { holds, Span }
import ./state { found_need_is_owed, NeedId, State }

pub data WorkList is Json {
  as_of: Moment,
  starting: Moment?,  // The time that it's planned from, if one was asked for.
  night: Date,
  dawn: Span,
  sessions: List<Session>,
  at_risk: List<AtRisk>,
}

// All of its jobs can be done at any time from `from` to `until`. The most urgent is first.
pub data Session is Json {
  instrument: Text,
  twilight: Bool,
  from: Moment,
  until: Moment,
  seconds: Int,  // How long its jobs take in all.
  jobs: List<Job>,
}

// One run of exposures, which closes a need of each of these observations.
pub data Job is Json {
  kind: Text,
  settings: Settings,
  count: Int,
  seconds: Int,
  deadline: Moment,
  observations: List<Text>,
}

// Only a need that `expires_soon` has a session. The others take a decision by a person.
pub type Risk =
  | expires_soon
  | only_twilight_left
  | no_time_left
  | no_room
  | unknown_setting
  | unknown_length

// An observation that's about to lose its chance of one kind of calibration.
pub data AtRisk is Json {
  instrument: Text,
  observation: Text,
  kind: Text,
  missing: Int,
  risk: Risk,
  deadline: Moment,
  seconds: Int?,  // For `no_room`, how long it would take alone.
}

// A need that's open. There may be a million of these, so they share their rules and settings.
data Owed {
  observation: Text,
  kind: Text,
  rule: Frozen<Rule>,
  logged: Observation,
  is_known: Bool,  // Whether it was logged with every setting that the rule matches.
  need: Need,
  seconds: Int?,  // How long it would take alone, if that's known.
}

fn Owed.is_plannable(self) -> Bool { @is_known and @seconds is not none }

// When it may be planned. If it can't be, this is empty, and so both planners leave it out.
fn Owed.plannable_window(self) -> Span {
  window = @need.window
  if @is_plannable() { window } else { Span { ..window, from: window.until } }
}

// Plans from `starting`, or from now if that's none or has passed. A need is at risk if it can't be
// planned, or can't wait for as long as `notice` from then. That includes one which is open now but
// will have expired, since whoever is asking may still be able to save it.
pub fn work_list(
  state: State,
  site: Site,
  now: Moment,
  notice: Duration,
  starting: Moment? = none,
) -> WorkList {
  spec from = if starting is some(asked) and now < asked { asked } else { now }
  claim result.as_of == now and result.starting == if starting is none { none } else { some(from) }

  // Nobody is sent to a session that begins before they're there.
  claim every session in result.sessions {
    now <= session.from and if starting is some(asked) { asked <= session.from }
  }

  // Nothing owed is forgotten. An open need is in a session or is listed with the reason that it
  // isn't, and is listed as at risk unless it would still fit, alone, after the notice.
  claim every id: NeedId {
    if state.instruments.has(id.instrument) and state.is_open(id, now) {
      is_handled(id, result.sessions, result.at_risk, state, site, from, from + notice)
    }
  }

  claim every session in result.sessions { is_worth_doing(session, state, site, from) }
  claim every warning in result.at_risk { is_true(warning, state, site, now, from, from + notice) }
  claim every warning in result.at_risk { is_explained(warning, state, site, now, from) }

  // There's time for all that's planned, and an instrument is never wanted twice at once.
  claim every session in result.sessions { has_room(session) }
  claim every instrument: Text, time: Moment { under_way(result.sessions, instrument, time) <= 1 }

  // Unless room is short, there's no way to meet every need that can be met with fewer sessions.
  claim every rival: List<Visit> {
    if is_roomy(state, site, now, from) and meets_all(rival, state, site, from) {
      result.sessions.size <= rival.size
    }
  }

  start = max(starting else now, now)
  var all_sessions = List<Session>(), at_risk = List<AtRisk>()
  instruments = state.instruments.all().keys()
  for done, instrument in instruments {
    invariant every session in all_sessions { is_worth_doing(session, state, site, start) }
    invariant every name: Text, time: Moment {
      under_way(all_sessions, name, time) <= Int(instruments[..done].has(name))
    }

    invariant every id: NeedId {
      if instruments[..done].has(id.instrument) and state.is_open(id, now) {
        is_handled(id, all_sessions, at_risk, state, site, start, start + notice)
      }
    }

    invariant every rival: List<Visit> {
      if is_roomy(state, site, now, start) and meets_all(rival, state, site, start) {
        all_sessions.size <= visits_to(instruments[..done], rival)
      }
    }

    in_twilight = plan_part(state, site, instrument, true, now, start, start + notice)
    others = plan_part(state, site, instrument, false, now, start, start + notice)
    all_sessions.append(in_twilight.sessions)
    all_sessions.append(others.sessions)
    at_risk.append(in_twilight.at_risk)
    at_risk.append(others.at_risk)
  }

  all_sessions.sort_by(session => session.from)
  at_risk.sort_by(item => item.deadline)
  night = sky.night_of(now)
  WorkList {
    as_of: now,
    starting: if starting is none { none } else { start },
    night,
    dawn: site.twilights(night).dawn,
    sessions: all_sessions,
    at_risk,
  }
}

data Part { sessions: List<Session> = [], at_risk: List<AtRisk> = [] }

// Plans an instrument's needs that require twilight, or else its others. They're those that are
// open at `now`, and their sessions are from `start` on.
fn plan_part(
  state: State,
  site: Site,
  instrument: Str,
  twilight: Bool,
  now: Moment,
  start: Moment,
  soon: Moment,
) -> Part {
  proved require now <= start
  claim every id: NeedId {
    if id.instrument == instrument
        and state.is_open(id, now)
        and state.requires_twilight(id) == twilight {
      is_handled(id, result.sessions, result.at_risk, state, site, start, soon)
    }
  }

  claim every session in result.sessions { is_worth_doing(session, state, site, start) }
  claim every warning in result.at_risk { is_true(warning, state, site, now, start, soon) }
  claim every warning in result.at_risk { is_explained(warning, state, site, now, start) }
  claim every session in result.sessions { has_room(session) }
  claim every name: Text, time: Moment {
    under_way(result.sessions, name, time)
      <= Int(name == instrument and site.is_twilight(time) == twilight)
  }

  claim every rival: List<Visit> {
    if not is_crowded(instrument, twilight, state, site, now, start)
        and meets_all(rival, state, site, start) {
      result.sessions.size <= visits_under(twilight, instrument, rival, site)
    }
  }

  owed = open_needs(state, instrument, twilight, now)
  latest = owed.last()?.need.window.until else return Part {}
  ahead = Span { from: start, until: latest }
  sky_ahead = site.stretches(ahead)
  stretches = stretches_for(twilight, sky_ahead)
  layout = plan_sessions(instrument, twilight, owed, stretches)
  prove is_crowded(instrument, twilight, state, site, now, start)
    or layout.is_fewest(owed, stretches)

  var at_risk = List<AtRisk>()
  for done, item in owed {
    invariant every earlier in owed[..done] {
      is_handled(earlier.id(instrument), layout.sessions, at_risk, state, site, start, soon)
    }

    has_session = layout.session_of[done] is not none
    proof risk_is_true(
      item, has_session, state, site, instrument, twilight, now, ahead, stretches,
      sky_ahead.twilight, soon,
    )
    risk = risk_of(item, has_session, stretches, sky_ahead.twilight, soon) else continue
    Owed { observation, kind, need, seconds, .. } = item
    at_risk.push(AtRisk {
      instrument,
      observation,
      kind,
      missing: need.missing,
      risk,
      deadline: need.window.until,
      seconds: if risk is :no_room { seconds } else { none },
    })
  }

  prove every session in layout.sessions { is_worth_doing(session, state, site, start) } by {
    session_is_worth_doing(session, owed, state, site, now, ahead, stretches)
  }

  prove every rival: List<Visit> {
    if layout.is_fewest(owed, stretches) and meets_all(rival, state, site, start) {
      layout.sessions.size <= visits_under(twilight, instrument, rival, site)
    }
  } by {
    rival_is_enough(rival, owed, state, site, instrument, twilight, now, ahead, stretches)
  }

  Part { sessions: layout.sessions, at_risk }
}

// Twilight is only for what requires it. The rest would rather be in daylight, since the dark is
// for observing.
fn stretches_for(twilight: Bool, all: Stretches) -> List<Span> {
  if twilight { all.twilight } else { all.daylight + all.dark }
}

// Returns those that require twilight, or else the others, from every night. The earliest deadline
// is first.
fn open_needs(state: State, instrument: Str, twilight: Bool, now: Moment) -> List<Owed> {
  claim every item in result { is_owed(item, state, instrument, twilight, now) }
  claim every id: NeedId {
    if id.instrument == instrument
        and state.is_open(id, now)
        and state.requires_twilight(id) == twilight {
      is_listed(id, result)
    }
  }

  claim every item in result {
    item.need.window.until <= result[result.size - 1].need.window.until
  }

  var owed = List<Owed>()
  rules = state.rules_of(instrument)
  for kind, rule in rules {
    invariant every id: NeedId {
      if id.instrument == instrument
          and state.is_open(id, now)
          and state.requires_twilight(id) == twilight
          and not _rest.has(id.kind) {
        is_listed(id, owed)
      }
    }

    if rule.twilight == twilight {
      owed.append(open_under_rule(state, instrument, kind, rule, now))
    }
  }

  owed.sort_by(item => item.need.window.until)
  owed
}

fn open_under_rule(
  state: State,
  instrument: Str,
  kind: Str,
  rule: Rule,
  now: Moment,
) -> List<Owed> {
  proved require identical(state.calibration_rules.row((instrument, kind)), some(rule))
  claim every item in result { is_owed(item, state, instrument, rule.twilight, now) }
  claim every id: NeedId {
    if id.instrument == instrument and id.kind == kind and state.is_open(id, now) {
      is_listed(id, result)
    }
  }

  // This doesn't end at `now`, in case the clock has been set back.
  recent = Span { from: now - 1m * rule.until_minutes, until: spans.all_time.until }
  coverage = state.coverage(instrument, kind, rule, recent)
  rows = state.observed_during(instrument, recent)
  shared_rule = Frozen.of(rule)

  var owed = List<Owed>()
  for done, (name, observation) in rows {
    invariant every (earlier, _) in rows[..done] {
      id = NeedId { instrument, kind, observation: earlier }
      if state.is_open(id, now) { is_listed(id, owed) }
    }

    proof found_need_is_owed(state, coverage, instrument, observation)
    need = coverage.need_of(observation) else continue
    if need.status(now) is not :open { continue }
    item = Owed {
      observation: name,
      kind,
      rule: shared_rule,
      logged: observation,
      is_known: rule.can_match(observation.settings),
      need,
      seconds: rule.seconds_for(observation, need.missing),
    }

    proof open_need_is_owed(item, state, instrument, rule, observation, now)
    owed.push(item)
  }

  owed
}

fn risk_of(
  owed: Owed,
  has_session: Bool,
  stretches: [Span],
  twilights: [Span],
  soon: Moment,
) -> Risk? {
  // A need is only left off the list if it has a session, and would still fit at `soon` or later.
  claim (result is none)
    == (has_session and owed.is_plannable() and owed.fits_from(soon, stretches))
  claim (result is none | some(:expires_soon)) == (has_session and owed.has_time_in(stretches))
  claim (result is some(:no_room)) == (not has_session and owed.has_time_in(stretches))
  claim (result is some(:only_twilight_left))
    == (not owed.has_time_in(stretches) and owed.has_time_in(twilights))
  claim (result is some(:unknown_setting)) == not owed.is_known
  claim (result is some(:unknown_length)) == (owed.is_known and owed.seconds is none)

  if not owed.is_known { return :unknown_setting }
  seconds = owed.seconds else return :unknown_length
  window = owed.need.window
  if has_session {
    later = Span { ..window, from: max(window.from, soon) }
    if stretches.any(stretch => later.overlap(stretch).has_room_for(seconds)) { return none }
  }

  if sessions.last_chance(window, stretches) is not none {
    return if has_session { :expires_soon } else { :no_room }
  }

  if sessions.last_chance(window, twilights) is none { :no_time_left } else { :only_twilight_left }
}

data Layout {
  sessions: List<Session>,
  session_of: List<Size?>,  // For each need, the position of its session.
}

// The fewest sessions stand if they all have room. Otherwise needs get room one at a time.
fn plan_sessions(instrument: Str, twilight: Bool, owed: [Owed], stretches: [Span]) -> Layout {
  claim result.is_good(instrument, twilight, owed, stretches)
  claim result.is_fewest(owed, stretches)
    or (not take_no_time(owed) and fewest_with_room(instrument, twilight, owed, stretches) is none)

  if fewest_with_room(instrument, twilight, owed, stretches) is some(fewest) { return fewest }

  // The search for room isn't proved, so its answer is checked.
  windows = windows_of(owed)
  schedule = by_urgency(owed, windows, stretches)
  if not schedule.is_sound(windows, stretches) { panic("a session is out of place") }
  lay_out(instrument, twilight, owed, schedule, proof_only(stretches))
    else panic("a session has no room")
}

fn windows_of(owed: [Owed]) -> List<Span> { owed.map(item => item.plannable_window()) }

fn fewest_with_room(instrument: Str, twilight: Bool, owed: [Owed], stretches: [Span]) -> Layout? {
  claim if result is some(layout) {
    layout.is_good(instrument, twilight, owed, stretches) and layout.is_fewest(owed, stretches)
  }

  claim if take_no_time(owed) { result is not none }

  lay_out(
    instrument,
    twilight,
    owed,
    sessions.schedule(windows_of(owed), stretches),
    proof_only(stretches),
  )
}

fn by_urgency(owed: [Owed], windows: [Span], stretches: [Span]) -> Schedule {
  var turns: List<Size> = List.filled_by(owed.size, i => i)
  turns.retain(i => not windows[i].is_empty())
  turns.sort_by(i => (owed[i].need.window.until, owed[i].kind[..], owed[i].observation[..]))
  allotted = room.allot(requests_for(owed, turns), stretches)

  var session_of = List<Size?>.filled(owed.size, none)
  for turn, i in turns { session_of[i] = allotted.session_of[turn] }
  Schedule { sessions: allotted.sessions, session_of }
}

fn requests_for(owed: [Owed], turns: [Size]) -> List<Request> {
  // Every need may be unlike the others, so these keys borrow their text.
  var job_numbers = Map<(Str, List<Str>), Size>(), requests = List<Request>()
  requests.reserve(turns.size)
  for i in turns {
    item = owed[i]
    seconds = item.seconds else panic("a need only has a turn if its length is known")
    var values = List<Str>()
    for name in item.rule.matching { values.push(item.logged.settings[name]) }
    job = job_numbers.get_or_insert((item.kind[..], values), job_numbers.size)
    requests.push(Request { window: item.need.window, seconds, job })
  }

  requests
}

// Puts each need in a job of the session that the schedule gives it. Returns none as soon as one
// runs out of room, since the rest of a backlog's jobs may take more memory than there is.
fn lay_out(
  instrument: Str,
  twilight: Bool,
  owed: [Owed],
  schedule: Schedule,
  stretches: ProofOnly<[Span]>,
) -> Layout? {
  proved require schedule.keeps_to(owed.map(item => item.plannable_window()), stretches)
  claim if result is some(layout) {
    layout.is_good(instrument, twilight, owed, stretches)
      and layout.sessions.size == schedule.sessions.size
      and layout.session_of == schedule.session_of
  }

  claim if take_no_time(owed) { result is not none }

  var jobs = List.filled(schedule.sessions.size, Jobs {})
  for done, item in owed {
    invariant every position, held in jobs {
      every added in held.added {
        added.need.window.contains(schedule.sessions[position])
          and any original in owed { identical(original, added) }
      }
    }

    invariant every position, held in jobs {
      1s * held.seconds <= schedule.sessions[position].length()
        and (held.seconds == 0 or not take_no_time(owed))
    }

    invariant every i in 0..done {
      if schedule.session_of[i] is some(position) {
        any added in jobs[position].added { identical(added, owed[i]) }
      }
    }

    position = schedule.session_of[done] else continue
    jobs[position].add(item)
    if not schedule.sessions[position].has_room_for(jobs[position].seconds) { return none }
  }

  var planned = List<Session>()
  for done, span in schedule.sessions {
    invariant planned.size == done
    invariant every session in planned {
      session.instrument == instrument
        and session.twilight == twilight
        and is_within(session, stretches)
        and serves_only(session, owed)
        and has_room(session)
    }

    invariant every time: Moment {
      under_way(planned, instrument, time)
        <= Int(done > 0 and time < schedule.sessions[done - 1].until)
    }

    invariant every position in 0..done {
      every added in jobs[position].added { has_job_for(planned[position], added.id(instrument)) }
    }

    planned.push(jobs[done].session(instrument, twilight, span))
  }

  Layout { sessions: planned, session_of: schedule.session_of }
}

// One session's jobs, by their kind and their settings.
type Jobs {
  by_setup: Map<(Text, SettingList), Job> = Map(),
  seconds: Int = 0,
  added: ProofOnly<List<Owed>> = proof_only([]),
}
  claim @seconds == @by_setup.values().sum(job => job.seconds)
  claim every setup, job in @by_setup {
    job.seconds >= 0 and setup.0 == job.kind and setup.1 == job.settings.entry_list()
  }
  claim every _, job in @by_setup {
    every name in job.observations {
      any item in @added { item.observation == name and closes(job, item) }
    }
  }
  claim every item in @added {
    any _, job in @by_setup {
      job.kind == item.kind and job.observations.has(item.observation)
    }
  }

// Needs that are alike share their exposures, so a job takes as many as the shortest of them lacks,
// and lasts as long as that one would alone. Needs have to be added in order of deadline.
fn Jobs.add(edit self, owed: Owed) {
  claim identical(@added, old @added + [owed])
  claim old @seconds <= @seconds <= old @seconds + max(owed.seconds else 0, 0)

  settings = owed.rule.settings_for(owed.logged)
    else panic("a need is only planned if its settings are known")
  seconds = owed.seconds else panic("a need is only planned if its length is known")
  edit job = @by_setup.get_or_insert_by((owed.kind, settings.entry_list()), () => {
    Job {
      kind: owed.kind,
      settings,
      count: 0,
      seconds: 0,
      deadline: owed.need.window.until,
      observations: [],
    }
  })

  job.count = max(job.count, owed.need.missing)
  longer_by = max(seconds - job.seconds, 0)
  job.seconds += longer_by
  job.observations.push(owed.observation)
  @seconds += longer_by
  @added = proof_only(@added + [owed])
}

fn Jobs.session(self, instrument: Str, twilight: Bool, span: Span) -> Session {
  claim result.instrument == instrument and result.twilight == twilight and result.span() == span
  claim result.seconds == @seconds and result.seconds == result.jobs.sum(job => job.seconds)
  claim every item in @added { has_job_for(result, item.id(instrument)) }
  claim every job in result.jobs {
    every name in job.observations {
      any item in @added { item.observation == name and closes(job, item) }
    }
  }

  jobs = @by_setup.values()
  Session { instrument, twilight, from: span.from, until: span.until, seconds: @seconds, jobs }
}
