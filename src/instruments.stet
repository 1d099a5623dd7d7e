// The routes by which scientists define instruments and their rules.
import error
import json { Json }
import server/http { Request, Response }
import server/saved_state { Tx }
import server/verbs { Verbs }
import ./access { Operator, Role, Scientist }
import ./names { Name }
import ./records { Rule }
import ./state { database, Instrument, State }

pub fn add_routes(edit router: http.Router<Text>) {
  router.read("GET /instruments", list)
  router.write("PUT /instruments/:instrument", add)

  // allow(mass-assignment): every field of a rule is the scientist's to set
  router.write("PUT /instruments/:instrument/rules/:kind", set_rule)
  router.write("DELETE /instruments/:instrument/rules/:kind", remove_rule)
}

data InstrumentReply is Json { name: Text, rules: Map<Text, Rule> }
data InstrumentsReply is Json { instruments: List<InstrumentReply> }

fn describe(state: State, instrument: Str) -> InstrumentReply {
  InstrumentReply { name: instrument, rules: state.rules_of(instrument) }
}

fn list(_: Operator, request: Request) -> InstrumentsReply {
  database.read(request, state => {
    InstrumentsReply {
      instruments: state.instruments.all().keys().map(name => describe(state, name)),
    }
  })
}

// A `Scientist` has been checked already, but the proof of `State.rules` only sees the change.
fn check_scientist(tx: Tx) {
  if tx.role < Role.scientist.level { fail error.forbidden() }
}

fn add(scientist: Scientist, request: Request, instrument: Name) -> Response {
  database.write(request, scientist.caller, (state, tx) => {
    check_scientist(tx)
    is_new = not state.instruments.has(instrument)
    if is_new { state.instruments.insert(instrument, Instrument {}) }
    http.json_of(if is_new { 201 } else { 200 }, describe(state, instrument))
  })
}

fn set_rule(
  scientist: Scientist,
  request: Request,
  instrument: Name,
  kind: Name,
  rule: Rule,
) -> Response {
  database.write(request, scientist.caller, (state, tx) => {
    check_scientist(tx)
    state.check_instrument(instrument)
    is_new = not state.calibration_rules.has((instrument, kind))
    state.calibration_rules.put((instrument, kind), rule)
    http.json_of(if is_new { 201 } else { 200 }, rule)
  })
}

fn remove_rule(scientist: Scientist, request: Request, instrument: Name, kind: Name) -> Response {
  database.write(request, scientist.caller, (state, tx) => {
    check_scientist(tx)
    _ = error.found(state.calibration_rules.get((instrument, kind)))
    state.calibration_rules.remove((instrument, kind))
    http.empty(204)
  })
}
