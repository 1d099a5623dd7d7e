// Rejecting an exposure, and finding the needs that this reopens.
import error
import json { Json }
import server/http { Request, Response }
import server/verbs { Verbs }
import ./access { Operator }
import ./names { Name }
import ./needs { Status }
import ./records { Exposure, Remark }
import ./spans { Span }
import ./state { database, found_need_is_owed, NeedId, rejection_takes_one, State }
import ./views { ExposureView }

pub fn add_routes(edit router: http.Router<Text>) {
  router.write("POST /instruments/:instrument/exposures/:name/rejection", post_rejection)
}

data NewRejection is Json { reason: Remark }

// The need has the exposure's kind and settings, and is one short. There may be a month of these.
pub data Reopened is Json { observation: Text, status: Status, deadline: Moment }

pub data Rejection is Json { exposure: ExposureView, reopened: List<Reopened> }

fn post_rejection(
  caller: Operator,
  request: Request,
  instrument: Name,
  name: Name,
  new: NewRejection,
) -> Response {
  database.write(request, caller, (state, tx) => {
    tx.allow_when_full()  // A bad exposure mustn't go on closing needs, even with no room to log.
    http.json_of(200, reject(edit state, instrument, name, new.reason, tx.now))
  })
}

pub fn reject(
  edit state: State,
  instrument: Str,
  name: Str,
  reason: Remark,
  now: Moment,
) -> Rejection {
  claim succeeds
    == ((old state).exposures.row((instrument, name)) is some(was) and was.rejected_for is none)

  claim if succeeds {
    state.exposures.row((instrument, name))?.rejected_for == reason
      and state.exposures.differs_only_at((old state).exposures, (instrument, name))
  }

  claim identical(state, State { ..old state, exposures: state.exposures })

  // Of all needs, on any instrument, it reports just those that were closed and now aren't.
  claim if succeeds {
    every id: NeedId {
      ((old state).lacks(id) == 0 and state.lacks(id) > 0)
        == (id.instrument == instrument
          and id.kind == result.exposure.kind
          and result.reopened.any(item => item.observation == id.observation))
    }
  }

  claim if succeeds {
    every item in result.reopened {
      is_one_short_as_shown(item, state, instrument, result.exposure.kind, now)
    }
  }

  spec before = state
  lost = error.found(state.exposures.get((instrument, name)))
  if lost.rejected_for is not none {
    fail error.conflict("that exposure has already been rejected", code: "already_rejected")
  }

  rejected = Exposure { ..lost, rejected_for: reason }
  state.exposures.put((instrument, name), rejected)
  prove every id: NeedId {
    (before.lacks(id) == 0 and state.lacks(id) > 0)
      == (id.instrument == instrument and is_left_short(state, id, lost))
  } by {
    if state.calibration_rules.row((id.instrument, id.kind)) is some(rule)
        and state.observations.row((id.instrument, id.observation)) is some(observation) {
      rejection_takes_one(
        before,
        state,
        (instrument, name),
        lost,
        id.instrument,
        id.kind,
        rule,
        observation,
      )
    }
  }

  Rejection {
    exposure: ExposureView.of(name, rejected),
    reopened: reopened_by(state, instrument, lost, now),
  }
}

spec fn is_left_short(state: State, id: NeedId, lost: Exposure) -> Bool {
  state.lacks(id) == 1 and state.counts_toward(lost, id)
}

// A reopened need is one short, and has the status and the deadline that the stored rows give it.
spec fn is_one_short_as_shown(
  item: Reopened,
  state: State,
  instrument: Str,
  kind: Str,
  now: Moment,
) -> Bool {
  id = NeedId { instrument, kind, observation: item.observation }
  state.lacks(id) == 1 and state.stands(id, now, item.status, item.deadline)
}

// `state` is from after the rejection, and `lost` is the exposure from before it.
fn reopened_by(state: State, instrument: Str, lost: Exposure, now: Moment) -> List<Reopened> {
  claim every item in result {
    is_one_short_as_shown(item, state, instrument, lost.kind, now)
      and is_left_short(
        state,
        NeedId { instrument, kind: lost.kind, observation: item.observation },
        lost,
      )
  }

  claim every id: NeedId {
    if id.instrument == instrument and is_left_short(state, id, lost) {
      id.kind == lost.kind and result.any(item => item.observation == id.observation)
    }
  }

  // If its rule has been removed, no need depended on it.
  rule = state.calibration_rules.get((instrument, lost.kind)) else return []
  in_reach = Span {
    from: lost.at - 1m * rule.until_minutes,
    until: lost.at - 1m * rule.from_minutes + 1us,
  }

  coverage = state.coverage(instrument, lost.kind, rule, in_reach)
  rows = state.observed_during(instrument, in_reach)

  var reopened = List<Reopened>()
  for done, (name, observation) in rows {
    invariant every (earlier, _) in rows[..done] {
      if is_left_short(state, NeedId { instrument, kind: lost.kind, observation: earlier }, lost) {
        reopened.any(item => item.observation == earlier)
      }
    }

    proof found_need_is_owed(state, coverage, instrument, observation)
    need = coverage.reopened_need(observation, lost) else continue
    reopened.push(Reopened {
      observation: name,
      status: need.status(now),
      deadline: need.window.until,
    })
  }

  reopened
}
