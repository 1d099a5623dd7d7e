// The routes by which operators log what happened.
import error
import format
import json { Json }
import runtime
import settings
import tasks
import time { Date }
import server/http { Created, Reply, Request, Response }
import server/verbs { Verbs }
import ./access { Operator }
import ./capacity
import ./cutoffs { CutOff, Losses }
import ./names { Name }
import ./records { Change, Exposure, Observation, Remark, Settings, Withdrawal }
import ./sky { Site, Time }
import ./state { database, State }
import ./views { ChangeView, ExposureView }

pub fn add_routes(edit router: http.Router<Text>) {
  router.write("POST /instruments/:instrument/observations", log_observation)
  router.write("DELETE /instruments/:instrument/observations/:name", withdraw_observation)
  router.write("POST /instruments/:instrument/exposures", log_exposure)
  router.write("DELETE /instruments/:instrument/changes/:id", withdraw_change)

  // These are well above `trial_limits`, so that it's the trial that's stopped, and not the
  // request.
  roomy = http.Options { memory: 1 << 30, cpu: 20s }
  router.with(roomy, group => {
    group.write("POST /instruments/:instrument/changes", log_change)
  })
}

fn check_not_in_future(at: Moment, now: Moment) {
  if not records.has_happened(at, now) {
    fail error.new(422, "that time hasn't come yet", code: "in_future")
  }
}

fn already_logged() -> error.Error {
  error.conflict("that name has already been logged", code: "already_logged")
}

data NewObservation is Json { name: Name, at: Time, settings: Settings }
data LoggedObservation is Json { name: Text, night: Date }

fn log_observation(
  caller: Operator,
  request: Request,
  instrument: Name,
  new: NewObservation,
) -> Response {
  is_full = capacity.is_full_for(:frame)
  database.write(request, caller, (state, tx) => {
    state.check_instrument(instrument)
    check_not_in_future(new.at, tx.now)
    if state.observations.has((instrument, new.name)) { fail already_logged() }
    if is_full { fail capacity.full() }
    state.observations.insert((instrument, new.name), Observation {
      at: new.at,
      settings: Frozen.of(new.settings),
    })

    Created(LoggedObservation { name: new.name, night: sky.night_of(new.at) }).respond()
  })
}

// This is for one that was logged wrongly. Its name can then be used again.
fn withdraw_observation(
  caller: Operator,
  request: Request,
  instrument: Name,
  name: Name,
) -> Response {
  database.write(request, caller, (state, _) => {
    _ = error.found(state.observations.get((instrument, name)))
    state.observations.remove((instrument, name))
    http.empty(204)
  })
}

data NewExposure is Json { name: Name, kind: Name, at: Time, settings: Settings }

// An exposure's name can't be used again, so one with a mistyped kind or setting name is refused.
fn log_exposure(
  caller: Operator,
  request: Request,
  instrument: Name,
  new: NewExposure,
) -> Response {
  in_twilight = settings.Given<Site>.get().is_twilight(new.at)
  is_full = capacity.is_full_for(:frame)
  database.write(request, caller, (state, tx) => {
    state.check_instrument(instrument)
    check_not_in_future(new.at, tx.now)
    if state.exposures.has((instrument, new.name)) { fail already_logged() }
    rule = state.calibration_rules.get((instrument, new.kind))
      else fail error.new(422, "this instrument has no rule for that kind", code: "unknown_kind")
    if not rule.can_match(new.settings) {
      fail error.new(422, "a setting that the rule matches is missing", code: "missing_setting")
    }

    if is_full { fail capacity.full() }
    exposure = Exposure {
      kind: new.kind,
      at: new.at,
      settings: Frozen.of(new.settings),
      in_twilight,
    }

    state.exposures.insert((instrument, new.name), exposure)
    Created(ExposureView.of(new.name, exposure)).respond()
  })
}

data NewChange is Json { at: Time, description: Remark }

data LoggedChange is Json {
  change: format.Flat<ChangeView>,
  cut_off: List<CutOff>?,
  cut_off_count: Int?,
}

// A change has to be logged whatever the backlog, but a write that runs out of time or memory is
// lost. So what it cuts off is worked out first, where that can be stopped without harm.
data Trial { losses: Losses, version: [Int; 4], was_quick: Bool }

const trial_limits = tasks.Limits { cpu: :total(5s), memory: 256 << 20 }

// Other writers wait for a write, and it gets about a second.
const quick = 250ms

// Returns none if it was stopped, as it is when the backlog is too large.
fn try_change(request: Request, instrument: Str, at: Moment) -> Trial? {
  (state, now) = (database.state(), Clock.now())
  tasks.isolated(limits: trial_limits, () => {
    started = cpu_time()
    losses = request.compute(() => cutoffs.losses(state, instrument, at, now))
    Trial { losses, version: state.version(), was_quick: cpu_time() - started <= quick }
  }) catch _ {
    none
  }
}

fn cpu_time() -> Duration { 1us * (runtime.read(:cpu_micros) else 0) }

// If another write has come since, it's worked out again, unless that would take too long.
fn Trial.brought_up_to(self, state: State, instrument: Str, at: Moment) -> Losses? {
  if @version == state.version() { return @losses }
  if @was_quick { cutoffs.losses(state, instrument, at, Clock.now()) } else { none }
}

fn log_change(caller: Operator, request: Request, instrument: Name, new: NewChange) -> Response {
  trial = try_change(request, instrument, new.at)
  is_full = capacity.is_full_for(:change)
  database.write(request, caller, (state, tx) => {
    state.check_instrument(instrument)
    if is_full { fail capacity.full() }
    losses = trial?.brought_up_to(state, instrument, new.at)
    (id, change) = (tx.new_id(), Change { at: new.at, description: new.description })
    state.changes.insert((instrument, id), change)
    Created(LoggedChange {
      change: format.Flat(ChangeView.of(id, change)),
      cut_off: losses?.listed,
      cut_off_count: losses?.count,
    }).respond()
  })
}

// This is for one that was logged wrongly, or was planned and then called off.
fn withdraw_change(caller: Operator, request: Request, instrument: Name, id: Str) -> Response {
  database.write(request, caller, (state, tx) => {
    change = error.found(state.changes.get((instrument, id)))
    if change.withdrawal is not none {
      fail error.conflict("that change has already been withdrawn", code: "already_withdrawn")
    }

    tx.allow_when_full()  // A wrong change has to be undone before dawn, even with no room to log.
    member = tx.members.get(tx.user_id) else panic("a removed member's write is refused")
    withdrawal = Withdrawal { at: tx.now, member: member.name }
    state.changes.put((instrument, id), Change { ..change, withdrawal })
    http.empty(204)
  })
}
