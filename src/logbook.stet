// The routes by which operators log observations and exposures.
import error
import json { Json }
import settings
import time { Date }
import server/http { Created, Reply, Request, Response }
import server/verbs { Verbs }
import ./access { Operator }
import ./capacity
import ./names { Name }
import ./records { Exposure, Observation, Settings }
import ./sky { Site, Time }
import ./state { database }
import ./views { ExposureView }

pub fn add_routes(edit router: http.Router<Text>) {
  router.write("POST /instruments/:instrument/observations", log_observation)
  router.write("DELETE /instruments/:instrument/observations/:name", withdraw_observation)
  router.write("POST /instruments/:instrument/exposures", log_exposure)
}

fn check_not_in_future(at: Moment, now: Moment) {
  if not records.has_happened(at, now) {
    fail error.new(422, "that time hasn't come yet", code: "in_future")
  }
}

fn already_logged() -> error.Error {
  error.conflict("that name has already been logged", code: "already_logged")
}

data NewObservation is Json { name: Name, at: Time, settings: Settings }
data LoggedObservation is Json { name: Text, night: Date }

fn log_observation(
  caller: Operator,
  request: Request,
  instrument: Name,
  new: NewObservation,
) -> Response {
  is_full = capacity.is_full_for(:frame)
  database.write(request, caller, (state, tx) => {
    state.check_instrument(instrument)
    check_not_in_future(new.at, tx.now)
    if state.observations.has((instrument, new.name)) { fail already_logged() }
    if is_full { fail capacity.full() }
    state.observations.insert((instrument, new.name), Observation {
      at: new.at,
      settings: Frozen.of(new.settings),
    })

    Created(LoggedObservation { name: new.name, night: sky.night_of(new.at) }).respond()
  })
}

// This is for one that was logged wrongly. Its name can then be used again.
fn withdraw_observation(
  caller: Operator,
  request: Request,
  instrument: Name,
  name: Name,
) -> Response {
  database.write(request, caller, (state, _) => {
    _ = error.found(state.observations.get((instrument, name)))
    state.observations.remove((instrument, name))
    http.empty(204)
  })
}

data NewExposure is Json { name: Name, kind: Name, at: Time, settings: Settings }

// An exposure's name can't be used again, so one with a mistyped kind or setting name is refused.
fn log_exposure(
  caller: Operator,
  request: Request,
  instrument: Name,
  new: NewExposure,
) -> Response {
  in_twilight = settings.Given<Site>.get().is_twilight(new.at)
  is_full = capacity.is_full_for(:frame)
  database.write(request, caller, (state, tx) => {
    state.check_instrument(instrument)
    check_not_in_future(new.at, tx.now)
    if state.exposures.has((instrument, new.name)) { fail already_logged() }
    rule = state.calibration_rules.get((instrument, new.kind))
      else fail error.new(422, "this instrument has no rule for that kind", code: "unknown_kind")
    if not rule.can_match(new.settings) {
      fail error.new(422, "a setting that the rule matches is missing", code: "missing_setting")
    }

    if is_full { fail capacity.full() }
    exposure = Exposure {
      kind: new.kind,
      at: new.at,
      settings: Frozen.of(new.settings),
      in_twilight,
    }

    state.exposures.insert((instrument, new.name), exposure)
    Created(ExposureView.of(new.name, exposure)).respond()
  })
}
