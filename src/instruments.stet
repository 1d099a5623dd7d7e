// The routes by which scientists define instruments.
import json { Json }
import server/http { Request, Response }
import server/verbs { Verbs }
import ./access { Scientist }
import ./names { Name }
import ./state { database, Instrument }

pub fn add_routes(edit router: http.Router<Text>) {
  router.write("PUT /instruments/:instrument", add)
}

data InstrumentReply is Json { name: Text }

fn add(scientist: Scientist, request: Request, instrument: Name) -> Response {
  database.write(request, scientist.caller, (state, _) => {
    is_new = not state.instruments.has(instrument)
    if is_new { state.instruments.insert(instrument, Instrument {}) }
    http.json_of(if is_new { 201 } else { 200 }, InstrumentReply { name: instrument })
  })
}
