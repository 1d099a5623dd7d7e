// The routes by which operators log and withdraw instrument changes.
import error
import format
import json { Json }
import server/http { Created, Reply, Request, Response }
import server/verbs { Verbs }
import ./access { Operator }
import ./budgets
import ./capacity
import ./cutoffs { CutOff }
import ./forecast { Forecast }
import ./names { Name }
import ./records { Change, Remark, Withdrawal }
import ./sky { Time }
import ./state { database }
import ./views { ChangeView }

pub fn add_routes(edit router: http.Router<Text>) {
  router.write("DELETE /instruments/:instrument/changes/:id", withdraw_change)
  router.with(budgets.backlog_request, group => {
    group.write("POST /instruments/:instrument/changes", log_change)
  })
}

data NewChange is Json { at: Time, description: Remark }

data LoggedChange is Json {
  change: format.Flat<ChangeView>,
  cut_off: List<CutOff>?,
  cut_off_count: Int?,
}

fn log_change(caller: Operator, request: Request, instrument: Name, new: NewChange) -> Response {
  expected = Forecast.of_change(request, instrument, new.at)
  is_full = capacity.is_full_for(:change)
  database.write(request, caller, (state, tx) => {
    state.check_instrument(instrument)
    if is_full { fail capacity.full() }
    cut_offs = expected?.cut_offs_in(state)
    (id, change) = (tx.new_id(), Change { at: new.at, description: new.description })
    state.changes.insert((instrument, id), change)
    Created(LoggedChange {
      change: format.Flat(ChangeView.of(id, change)),
      cut_off: cut_offs?.listed,
      cut_off_count: cut_offs?.count,
    }).respond()
  })
}

// This is for one that was logged wrongly, or was planned and then called off.
fn withdraw_change(caller: Operator, request: Request, instrument: Name, id: Str) -> Response {
  database.write(request, caller, (state, tx) => {
    change = error.found(state.changes.get((instrument, id)))
    if change.withdrawal is not none {
      fail error.conflict("that change has already been withdrawn", code: "already_withdrawn")
    }

    tx.allow_when_full()  // A wrong change has to be undone before dawn, even with no room to log.
    member = tx.members.get(tx.user_id) else panic("a removed member's write is refused")
    withdrawal = Withdrawal { at: tx.now, member: member.name }
    state.changes.put((instrument, id), Change { ..change, withdrawal })
    http.empty(204)
  })
}
