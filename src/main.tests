// These tests run the real server on a simulated network, disk and clock.
import json
import random
import tasks
import time
import server/access_test { Customer }
import server/request_search
import server/scenarios {
  Reply, TestClient, anonymous, as_user, checkpoint, kill, move_clock, start, stored_rows, wait,
}
import ./logbooks { Edit, Grid }
import ./plan
import ./records { Settings }
import ./samples { moment }
import ./scenes/steps {
  at_risk, changes_path, column, cut_off, first_need, hire, log_in, member_path, missing, reject,
  reopened,
}
import ./spans
import ./state { Instrument, State }
import ./views { ObservationView }

with scenarios

const admin_name = "ADMIN_NAME=admin"
const admin_password = "ADMIN_PASSWORD=admin password"

pub fn with_server(scene: fn()) {
  scenarios.run(main, settings: [admin_name, admin_password], scene)
}

const bias_rule = `{"matching":["binning"],"count":3,"from_minutes":-720,"until_minutes":720}`

// The bias rule with more fields, which are in JSON.
fn bias_rule_with(fields: Str) -> Text { bias_rule.replace("}", ",{fields}}") }

// A scene starts just after 09:00 UTC on 1 March 2027, late in the night of 28 February.
const tonight = "/instruments/FORS2/nights/2027-02-28"

fn utc(clock: Str) -> Text { "2027-03-01T{clock}:00.000Z" }

// Defines FORS2, which is owed three biases, and returns an operator.
fn open_observatory() -> TestClient {
  admin = log_in("admin")
  expect admin.put("/instruments/FORS2", "").status() == 201
  expect admin.put("/instruments/FORS2/rules/bias", bias_rule).status() == 201
  hire("omar", "operator")
}

fn observe(client: TestClient, name: Str, clock: Str, binning: Str = "2x2") -> Reply {
  setup = json.object().put("binning", binning).put("filter", "R")
  body = json.object().put("name", name).put("at", utc(clock)).object("settings", setup)
  client.post("/instruments/FORS2/observations", body.finish())
}

const flat_rule =
  `{"matching":["filter"],"count":1,"from_minutes":-1440,"until_minutes":1440,"twilight":true}`

fn expose(
  client: TestClient,
  name: Str,
  clock: Str,
  kind: Str = "bias",
  binning: Str = "2x2",
) -> Reply {
  setup = json.object().put("binning", binning).put("filter", "R")
  body = json.object()
    .put("name", name)
    .put("kind", kind)
    .put("at", utc(clock))
    .object("settings", setup)
  client.post("/instruments/FORS2/exposures", body.finish())
}

// Logs an instrument change, and returns its id.
fn change_instrument(client: TestClient, at: Str) -> Text {
  body = json.object().put("at", at).put("description", "detector warm-up").finish()
  client.post("/instruments/FORS2/changes", body).text_at("id")
}

// Defines FORS2 with just this rule, and returns an operator whose name is op.
fn open_with_rule(kind: Str, rule: Str) -> TestClient {
  admin = log_in("admin")
  expect admin.put("/instruments/FORS2", "").status() == 201
  expect admin.put("/instruments/FORS2/rules/{kind}", rule).status() == 201
  hire("op", "operator")
}

fn jan(day: Int, clock: Str) -> Text { "2027-01-{day.zero_pad(2)}T{clock}:00.000Z" }

// Sets the clock to 08:00 on 7 January. Dawn is from 09:05 to 10:01, daylight lasts until 23:36,
// and dusk until 00:32. `fields` are the rest of the one rule, in JSON.
fn open_in_january(kind: Str, fields: Str) -> TestClient {
  move_clock(moment(jan(7, "08:00")) - Moment.from_ms(checkpoint().at))
  open_with_rule(kind, "\{\"from_minutes\":0,{fields}}")
}

fn observe_at_seven(client: TestClient, name: Str) {
  frame = Frame { name, at: moment(jan(7, "07:00")), settings: Map.of_pairs([("binning", name)]) }
  expect client.post("/instruments/FORS2/observations", json.encode(frame)).status() == 201
}

// A query for a time on the 7th.
fn starting(clock: Str) -> Text { "?starting=2027-01-07T{clock}:00Z" }

// Returns each session as its span and its seconds.
fn sessions_in(list: Reply) -> List<(Text, Text, Int)> {
  List.filled_by(list.int_at("sessions.size"), i => {
    path = "sessions.{i}"
    (list.text_at("{path}.from"), list.text_at("{path}.until"), list.int_at("{path}.seconds"))
  })
}

// The clock moves between two requests, so this is what can be compared.
fn without_clock(list: Reply) -> Text { list.body.replace(list.text_at("as_of"), "now") }

const five_biases = `"matching":[],"count":5,"until_minutes":720,"exposure_seconds":40`

test "the work list is planned from when work starts, and so is its notice" {
  with_server(() => {
    operator = open_in_january("bias", five_biases)
    observe_at_seven(operator, "a")
    list = operator.get("/work-list{starting("12:00")}")
    expect sessions_in(list) == [(jan(7, "12:00"), jan(7, "19:00"), 200)]
    expect list.text_at("starting") == jan(7, "12:00")
    expect list.text_at("as_of").starts_with("2027-01-07T08:00:00")
    for same in ["09:00:00-03:00", "14:00:00%2B02:00"] {
      expect without_clock(operator.get("/work-list?starting=2027-01-07T{same}"))
        == without_clock(list)
    }

    plain = operator.get("/work-list")
    expect sessions_in(plain) == [(jan(7, "10:01"), jan(7, "19:00"), 200)]
    expect not plain.body.contains("starting")

    expect at_risk(operator, "?within_hours=8").is_empty()
    expect at_risk(operator, "{starting("12:00")}&within_hours=8") == ["a bias expires_soon"]
    expect at_risk(operator, "{starting("12:00")}&within_hours=6").is_empty()
  })
}

test "the time before work starts isn't counted as room" {
  with_server(() => {
    operator = open_in_january(
      "dark",
      `"matching":["binning"],"count":3,"until_minutes":480,"exposure_seconds":1800`,
    )
    for name in ["a", "b"] { observe_at_seven(operator, name) }
    enough = operator.get("/work-list{starting("12:00")}&within_hours=0")
    expect sessions_in(enough) == [(jan(7, "12:00"), jan(7, "15:00"), 10_800)]
    expect enough.int_at("sessions.0.jobs.size") == 2 and enough.json_at("at_risk") == "[]"

    short = operator.get("/work-list{starting("12:01")}&within_hours=0")
    expect sessions_in(short) == [(jan(7, "12:01"), jan(7, "15:00"), 5_400)]
    expect short.json_at("sessions.0.jobs.0.observations") == `["a"]`
    expect at_risk(operator, "{starting("12:01")}&within_hours=0") == ["b dark no_room"]
    expect short.int_at("at_risk.0.seconds") == 5_400
  })
}

test "flats take what's left of the dawn when work starts, or else the dusk" {
  with_server(() => {
    operator = open_in_january(
      "flat",
      `"matching":[],"count":5,"until_minutes":2880,"exposure_seconds":90,"twilight":true`,
    )
    observe_at_seven(operator, "a")
    dawn = (jan(7, "09:30"), jan(7, "10:01"), 450)
    dusk = (jan(7, "23:36"), jan(8, "00:32"), 450)
    for (clock, session) in [("09:30", dawn), ("09:55", dusk), ("12:00", dusk)] {
      list = operator.get("/work-list{starting(clock)}")
      expect sessions_in(list) == [session] and list.json_at("at_risk") == "[]"
    }
  })
}

test "the night and its dawn go by the clock, and a start that has passed means now" {
  with_server(() => {
    operator = open_in_january("bias", `"matching":[],"count":1,"until_minutes":2880`)
    observe_at_seven(operator, "a")
    list = operator.get("/work-list{starting("17:00")}")
    expect sessions_in(list) == [(jan(7, "17:00"), jan(7, "23:36"), 0)]
    expect list.text_at("night") == "2027-01-06"
    expect list.text_at("dawn.from") == jan(7, "09:05")
    expect list.text_at("dawn.until") == jan(7, "10:01")

    for query in [starting("06:00"), "?starting=0001-01-01T00:00:00Z"] {
      saved = operator.get("/work-list{query}")
      expect sessions_in(saved) == [(jan(7, "10:01"), jan(7, "23:36"), 0)]
      expect saved.text_at("starting") == saved.text_at("as_of")
      expect saved.text_at("starting").starts_with("2027-01-07T08:00:00")
    }
  })
}

test "a start is refused if it's over 7 days away, is empty or isn't a time" {
  with_server(() => {
    operator = open_in_january("bias", five_biases)
    expect operator.get("/work-list?starting=2027-01-14T08:00:00Z").status() == 200
    for bad in ["2027-01-14T08:00:01Z", "noon", "2027-01-07", "", "9999-12-31T23:59:59Z"] {
      expect operator.get("/work-list?starting={bad}").status() == 400
    }
  })
}

test "the work list refuses a misspelt query and names it, but only to a member" {
  with_server(() => {
    operator = open_in_january("bias", five_biases)
    for (query, name) in [
      ("?start=2027-01-08T12:00:00Z", "start"),
      ("?Starting=2027-01-08T12:00:00Z", "Starting"),
      ("?within_hours=6&within_hour=6", "within_hour"),
    ] {
      reply = operator.get("/work-list{query}")
      expect reply.status() == 400 and reply.text_at("field") == name
      expect reply.text_at("message").contains(name)
      expect anonymous().get("/work-list{query}").status() == 401
    }

    good = "/work-list?starting=2027-01-08T12:00:00Z&within_hours=6"
    expect operator.get(good).status() == 200 and anonymous().get(good).status() == 401
    for other in ["/instruments", "/nights/2027-01-06", "{tonight}/observations", changes_path] {
      expect operator.get("{other}?start=1").status() == 200
    }
  })
}

type ParameterName = Text where it.size <= 40

test "the work list heeds each parameter or refuses it by name, however it's written" (
  drawn: ParameterName,
) {
  with_server(() => {
    operator = open_in_january("bias", five_biases)
    observe_at_seven(operator, "a")
    for name in [drawn[..], "starting ", "starting[]", "within-hours", "WITHIN_HOURS", "cursor"] {
      if name == "starting" or name == "within_hours" { continue }
      sent = name.percent_encode()
      for query in ["{sent}=1", "{sent}=", "within_hours=8&{sent}=1", "{sent}=1&within_hours=8"] {
        reply = operator.get("/work-list?{query}")
        expect reply.status() == 400
        if not name.is_empty() { expect reply.text_at("field") == name }
      }
    }

    expect operator.get("/work-list?soon").text_at("field") == "soon"
    for query in ["?within_hours=8", "?%77ithin%5Fhours=8", "?&within_hours=8&"] {
      expect at_risk(operator, query).is_empty()
    }

    expect at_risk(operator, "?") == ["a bias expires_soon"]
  })
}

test "a need that's open now, but will have expired when work starts, is at risk" {
  with_server(() => {
    operator = open_in_january("bias", `"matching":[],"count":1,"until_minutes":300`)
    observe_at_seven(operator, "a")
    expect at_risk(operator, "{starting("11:59")}&within_hours=0").is_empty()
    for query in [starting("12:00"), "?starting=2027-01-14T08:00:00Z"] {
      list = operator.get("/work-list{query}&within_hours=0")
      expect sessions_in(list).is_empty()
      expect list.json_at("at_risk")
        == `[{"instrument":"FORS2","observation":"a","kind":"bias","missing":1,`
          + `"risk":"no_time_left","deadline":"2027-01-07T12:00:00.000Z"}]`
    }

    wait(4h)
    expect at_risk(operator, starting("12:00")).is_empty()
  })
}

// `simulate` runs this many times, with the server's tasks in different orders.
test "asking with a start changes nothing that's stored, and no other reply, even at once" {
  with_server(() => {
    operator = open_in_january("bias", five_biases)
    observe_at_seven(operator, "a")
    (rows, page) = (stored_rows(), "/instruments/FORS2/nights/2027-01-06/observations")
    paths = ["", starting("12:00"), starting("20:00")].map(query => "/work-list{query}")
    needs = operator.get(page).body
    alone = paths.map(path => without_clock(operator.get(path)))
    together =
      simulate(only: [], () => tasks.map_index(3, i => without_clock(operator.get(paths[i]))))
    expect together == alone
    expect operator.get(page).body == needs and stored_rows() == rows
    expect rows.any(row => row.table == "observations")
  })
}

// Logs an observation that has no settings.
fn observe_on(client: TestClient, name: Str, at: Str, instrument: Str = "FORS2") {
  body = json.encode(Frame { name, at: moment(at), settings: Map() })
  expect client.post("/instruments/{instrument}/observations", body).status() == 201
}

fn post_change(client: TestClient, at: Str, instrument: Str = "FORS2") -> Reply {
  body = json.object().put("at", at).put("description", "warm-up").finish()
  client.post("/instruments/{instrument}/changes", body)
}

// This runs many times, with a crash, a power loss, a full disk or a failed sync at each write.
test "whatever fails, what was acknowledged is kept, and a retry doesn't count twice" {
  with_server(() => {
    operator = open_observatory()
    expect observe(operator, "m83", "03:00").status() == 201
    expect expose(operator, "bad", "07:00").status() == 201
    replies = simulate(() => tasks.map_index(3, i => log_or_reject(operator, i)))

    // A call that was cut off has no status, so this matches on how it ended.
    saved = operator.get("{tonight}/exposures")
    for i, reply in replies {
      if reply.end is :status(200) { expect saved.contains("light leak") }
      if reply.end is :status(201) { expect saved.contains("bias{i}") }
    }

    expect List.filled_by(3, i => log_or_reject(operator, i).status()) == [200, 201, 201]
    expect missing(operator) == [1]
  })
}

fn log_or_reject(operator: TestClient, step: Int) -> Reply {
  client = operator.with_header("idempotency-key", "key-{step}")
  if step == 0 { reject(client, "bad") } else { expose(client, "bias{step}", "08:00") }
}

data Frame is json.Json { name: Text, kind: Text? = none, at: Moment, settings: Settings }

// Sends an edit to the server, and returns the status. `ids` has the server's id for each change.
fn send(client: TestClient, step: Edit, edit ids: Map<Text, Text>) -> Int {
  Edit { instrument, name, action } = step
  base = "/instruments/{instrument}"
  reply = match action {
    :set_rule(rule) => client.put("{base}/rules/{name}", json.encode(rule))
    :remove_rule => client.delete("{base}/rules/{name}")
    :observe(observation) => {
      frame = Frame { name, at: observation.at, settings: observation.settings }
      client.post("{base}/observations", json.encode(frame))
    }
    :withdraw_observation => client.delete("{base}/observations/{name}")
    :expose(exposure) => {
      frame = Frame { name, kind: exposure.kind, at: exposure.at, settings: exposure.settings }
      client.post("{base}/exposures", json.encode(frame))
    }
    :reject => client.post("{base}/exposures/{name}/rejection", `{"reason":"noisy"}`)
    :log_change(change) => {
      // As `Edit.apply_to` does, this replaces a change that has the same name.
      if ids.get("{base}/{name}") is some(id) { _ = client.delete("{base}/changes/{id}") }
      body = json.object().put("at", "{change.at}").put("description", change.description)
      logged = client.post("{base}/changes", body.finish())
      ids["{base}/{name}"] = logged.text_at("id")
      logged
    }
    :withdraw_change => client.delete("{base}/changes/{ids.get("{base}/{name}") else "unknown"}")
  }

  reply.status()
}

fn expected_status(state: State, step: Edit) -> Int {
  key = (step.instrument, step.name)
  match step.action {
    :set_rule(_) => if state.calibration_rules.has(key) { 200 } else { 201 }
    :remove_rule => if state.calibration_rules.has(key) { 204 } else { 404 }
    :observe(_) => if state.observations.has(key) { 409 } else { 201 }
    :withdraw_observation => if state.observations.has(key) { 204 } else { 404 }
    :expose(exposure) => {
      if state.exposures.has(key) { return 409 }
      rule = state.calibration_rules.get((step.instrument, exposure.kind)) else return 422
      if rule.matching.all(name => exposure.settings.has(name)) { 201 } else { 422 }
    }
    :reject => {
      exposure = state.exposures.get(key) else return 404
      if exposure.rejected_for is none { 200 } else { 409 }
    }
    :log_change(_) => 201
    :withdraw_change => {
      change = state.changes.get(key) else return 404
      if change.withdrawal is none { 204 } else { 409 }
    }
  }
}

// plan.tests checks what's derived from a State, so this only checks that the server has that one.
fn expect_replies_from(client: TestClient, state: State) {
  list = client.get("/work-list")
  now = moment(list.text_at("as_of"))
  expect list.body == json.encode(plan.work_list(state, sky.paranal, now, 24h))
  start_time = now + 3h
  later = client.get("/work-list?starting={start_time}")
  asked_at = moment(later.text_at("as_of"))
  expect later.body == json.encode(plan.work_list(state, sky.paranal, asked_at, 24h, start_time))
  for ((instrument, name), observation) in state.observations.all().to_list() {
    coverages = state.coverages(instrument, spans.all_time)
    night =
      client.get("/instruments/{instrument}/nights/{sky.night_of(observation.at)}/observations")
    expect night.body.contains(json.encode(ObservationView.of(name, observation, coverages, now)))
  }
}

test "after any edits and withdrawals, and a crash, the replies follow from what's left" (
  seed: u64,
) {
  with_server(() => {
    var rng = random.new(seed), state = State {}, ids = Map<Text, Text>()
    grid = Grid {
      now: moment(utc("09:00")),
      tick_minutes: [30, 1_440][rng.below(2)],
      has_lengths: rng.below(2) == 0,
    }

    admin = log_in("admin")
    for instrument in logbooks.instruments {
      expect admin.put("/instruments/{instrument}", "").status() == 201
      state.instruments.insert(instrument, Instrument {})
    }

    for round in 0..4 {
      for _ in 0..15 {
        step = grid.random_edit(edit rng)
        status = send(admin, step, edit ids)
        expect status == expected_status(state, step)
        if status < 300 { step.apply_to(edit state) }
      }

      if round == 2 {
        kill()
        start([])
      }

      expect_replies_from(admin, state)
    }
  })
}

// Returns the needs on these nights' pages by kind and then name, with whether each has expired.
fn needs_shown(client: TestClient, instrument: Str, nights: [time.Date]) -> List<(Text, Bool)> {
  var shown = List<((Text, Text), Int, Bool)>()
  for night in nights {
    page = client.get("/instruments/{instrument}/nights/{night}/observations")
    for i, name in column(page, "observations", "name") {
      for j, kind in column(page, "observations.{i}.needs", "kind") {
        path = "observations.{i}.needs.{j}"
        is_expired = page.text_at("{path}.status") == "expired"
        shown.push(((kind, name), page.int_at("{path}.missing"), is_expired))
      }
    }
  }

  shown.sorted().map((((kind, name), lacks, is_expired)) => ("{kind} {name} {lacks}", is_expired))
}

test "no change leaves a need expired without its reply saying so" (seed: u64) {
  with_server(() => {
    var rng = random.new(seed), ids = Map<Text, Text>()
    grid = Grid { now: moment(utc("09:00")), tick_minutes: [30, 360][rng.below(2)] }
    (state, admin, instrument) = (grid.state(edit rng), log_in("admin"), logbooks.instruments[0])
    expect admin.put("/instruments/{instrument}", "").status() == 201
    for kind, rule in state.rules_of(instrument) {
      _ = send(admin, Edit { instrument, name: kind, action: :set_rule(rule) }, edit ids)
    }

    for ((_, name), exposure) in state.exposures.all().under(instrument).to_list() {
      _ = send(admin, Edit { instrument, name, action: :expose(exposure) }, edit ids)
    }

    var nights = List<time.Date>()
    for ((_, name), observation) in state.observations.all().under(instrument).to_list() {
      _ = send(admin, Edit { instrument, name, action: :observe(observation) }, edit ids)
      nights.push_unique(sky.night_of(observation.at))
    }

    for _ in 0..4 {
      before = needs_shown(admin, instrument, nights)
      reply = post_change(admin, "{grid.now + grid.ticks(rng.below(20) - 16)}", instrument)
      var lost = List<Text>()
      for i, (need, is_expired) in needs_shown(admin, instrument, nights) {
        if is_expired and not before[i].1 { lost.push(need) }
      }

      expect cut_off(reply) == lost and reply.int_at("cut_off_count") == lost.size
    }
  })
}

// Adds staff in each role, and a night's work for the next two tests to start from.
fn set_up_team(name: Str) -> Customer {
  admin = log_in("admin")
  (scientist, operator) =
    (hire("{name}-scientist", "scientist"), hire("{name}-operator", "operator"))
  new_password =
    json.object().put("password", "{name}-spare password").put("new_password", "only mine now")
  _ = hire("{name}-spare", "operator").post("/password", new_password.finish())
  _ = scientist.put("/instruments/FORS2", "")
  _ = scientist.put("/instruments/FORS2/rules/bias", bias_rule)
  _ = scientist.put("/instruments/FORS2/rules/dark", bias_rule_with(`"seconds_from":"binning"`))
  _ = observe(operator, "{name}-m83", "03:00")
  for i in 0..3 { _ = expose(operator, "{name}-bias{i}", "08:00") }
  _ = reject(operator, "{name}-bias0")
  _ = change_instrument(operator, utc("14:00"))
  for path in ["/nights/2027-02-28", "{tonight}/observations", "{tonight}/exposures"] {
    _ = operator.get(path)
  }

  Customer {
    people: [admin, scientist, operator],
    refused: [
      (scientist, "/members/*"),
      (operator, "/members/*"),
      (operator, "PUT /instruments/*"),
      (operator, "DELETE /instruments/:instrument/rules/:kind"),
    ],
  }
}

// Everyone works at one observatory, so this only tests roles, and that a guest sees nothing.
test "each route refuses those who may not use it" {
  set_time_limit(5m)
  access_test.run(with_server, set_up_team, [:shared("/*")])
}

// This fails if a generated request breaks a rule in state.stet, panics or gets a 500.
test "no sequence of requests breaks a rule" (seed: request_search.Seed) {
  request_search.run(with_server, seed, set_up_team)
}
