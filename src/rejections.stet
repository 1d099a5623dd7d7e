// Rejecting an exposure, and finding the needs that this reopens.
import error
import json { Json }
import server/http { Request, Response }
import server/verbs { Verbs }
import ./access { Operator }
import ./names { Name }
import ./needs { Status }
import ./records { Exposure, Remark }
import ./spans { Span }
import ./state { database, State }
import ./views { ExposureView }

pub fn add_routes(edit router: http.Router<Text>) {
  router.write("POST /instruments/:instrument/exposures/:name/rejection", post_rejection)
}

data NewRejection is Json { reason: Remark }

// The need has the exposure's kind and settings, and is one short. There may be a month of these.
pub data Reopened is Json { observation: Text, status: Status, deadline: Moment }

pub data Rejection is Json { exposure: ExposureView, reopened: List<Reopened> }

fn post_rejection(
  caller: Operator,
  request: Request,
  instrument: Name,
  name: Name,
  new: NewRejection,
) -> Response {
  database.write(request, caller, (state, tx) => {
    http.json_of(200, reject(edit state, instrument, name, new.reason, tx.now))
  })
}

pub fn reject(
  edit state: State,
  instrument: Str,
  name: Str,
  reason: Remark,
  now: Moment,
) -> Rejection {
  lost = error.found(state.exposures.get((instrument, name)))
  if lost.rejected_for is not none {
    fail error.conflict("that exposure has already been rejected", code: "already_rejected")
  }

  rejected = Exposure { ..lost, rejected_for: reason }
  state.exposures.put((instrument, name), rejected)
  Rejection {
    exposure: ExposureView.of(name, rejected),
    reopened: reopened_by(state, instrument, lost, now),
  }
}

// `state` is from after the rejection, and `lost` is the exposure from before it.
fn reopened_by(state: State, instrument: Str, lost: Exposure, now: Moment) -> List<Reopened> {
  // If its rule has been removed, no need depended on it.
  rule = state.calibration_rules.get((instrument, lost.kind)) else return []
  in_reach = Span {
    from: lost.at - 1m * rule.until_minutes,
    until: lost.at - 1m * rule.from_minutes + 1us,
  }

  coverage = state.coverage(instrument, lost.kind, rule, in_reach)
  state.observed_during(instrument, in_reach).filter_map(((name, observation)) => {
    need = try coverage.reopened_need(observation, lost)
    Reopened { observation: name, status: need.status(now), deadline: need.window.until }
  })
}
