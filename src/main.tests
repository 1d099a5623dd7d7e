// These tests run the real server on a simulated network, disk and clock.
import json
import random
import tasks
import time
import server/access_test { Customer }
import server/request_search
import server/scenarios {
  Reply, TestClient, anonymous, as_user, checkpoint, kill, move_clock, start, stored_rows, wait,
}
import ./logbooks { Edit, Grid }
import ./plan
import ./records { Settings }
import ./samples { moment }
import ./scenes/steps {
  at_risk, changes_path, column, cut_off, first_need, hire, log_in, member_path, missing, reject,
  reopened,
}
import ./spans
import ./state { Instrument, State }
import ./views { ObservationView }

with scenarios

const admin_name = "ADMIN_NAME=admin"
const admin_password = "ADMIN_PASSWORD=admin password"

pub fn with_server(scene: fn()) {
  scenarios.run(main, settings: [admin_name, admin_password], scene)
}

const bias_rule = `{"matching":["binning"],"count":3,"from_minutes":-720,"until_minutes":720}`

// The bias rule with more fields, which are in JSON.
fn bias_rule_with(fields: Str) -> Text { bias_rule.replace("}", ",{fields}}") }

// A scene starts just after 09:00 UTC on 1 March 2027, late in the night of 28 February.
const tonight = "/instruments/FORS2/nights/2027-02-28"

fn utc(clock: Str) -> Text { "2027-03-01T{clock}:00.000Z" }

// Defines FORS2, which is owed three biases, and returns an operator.
fn open_observatory() -> TestClient {
  admin = log_in("admin")
  expect admin.put("/instruments/FORS2", "").status() == 201
  expect admin.put("/instruments/FORS2/rules/bias", bias_rule).status() == 201
  hire("omar", "operator")
}

fn observe(client: TestClient, name: Str, clock: Str, binning: Str = "2x2") -> Reply {
  setup = json.object().put("binning", binning).put("filter", "R")
  body = json.object().put("name", name).put("at", utc(clock)).object("settings", setup)
  client.post("/instruments/FORS2/observations", body.finish())
}

const flat_rule =
  `{"matching":["filter"],"count":1,"from_minutes":-1440,"until_minutes":1440,"twilight":true}`

fn expose(
  client: TestClient,
  name: Str,
  clock: Str,
  kind: Str = "bias",
  binning: Str = "2x2",
) -> Reply {
  setup = json.object().put("binning", binning).put("filter", "R")
  body = json.object()
    .put("name", name)
    .put("kind", kind)
    .put("at", utc(clock))
    .object("settings", setup)
  client.post("/instruments/FORS2/exposures", body.finish())
}

// Logs an instrument change, and returns its id.
fn change_instrument(client: TestClient, at: Str) -> Text {
  body = json.object().put("at", at).put("description", "detector warm-up").finish()
  client.post("/instruments/FORS2/changes", body).text_at("id")
}

// Defines FORS2 with just this rule, and returns an operator whose name is op.
fn open_with_rule(kind: Str, rule: Str) -> TestClient {
  admin = log_in("admin")
  expect admin.put("/instruments/FORS2", "").status() == 201
  expect admin.put("/instruments/FORS2/rules/{kind}", rule).status() == 201
  hire("op", "operator")
}

fn post_change(client: TestClient, at: Str, instrument: Str = "FORS2") -> Reply {
  body = json.object().put("at", at).put("description", "warm-up").finish()
  client.post("/instruments/{instrument}/changes", body)
}

// This runs many times, with a crash, a power loss, a full disk or a failed sync at each write.
test "whatever fails, what was acknowledged is kept, and a retry doesn't count twice" {
  with_server(() => {
    operator = open_observatory()
    expect observe(operator, "m83", "03:00").status() == 201
    expect expose(operator, "bad", "07:00").status() == 201
    replies = simulate(() => tasks.map_index(3, i => log_or_reject(operator, i)))

    // A call that was cut off has no status, so this matches on how it ended.
    saved = operator.get("{tonight}/exposures")
    for i, reply in replies {
      if reply.end is :status(200) { expect saved.contains("light leak") }
      if reply.end is :status(201) { expect saved.contains("bias{i}") }
    }

    expect List.filled_by(3, i => log_or_reject(operator, i).status()) == [200, 201, 201]
    expect missing(operator) == [1]
  })
}

fn log_or_reject(operator: TestClient, step: Int) -> Reply {
  client = operator.with_header("idempotency-key", "key-{step}")
  if step == 0 { reject(client, "bad") } else { expose(client, "bias{step}", "08:00") }
}

data Frame is json.Json { name: Text, kind: Text? = none, at: Moment, settings: Settings }

// Sends an edit to the server, and returns the status. `ids` has the server's id for each change.
fn send(client: TestClient, step: Edit, edit ids: Map<Text, Text>) -> Int {
  Edit { instrument, name, action } = step
  base = "/instruments/{instrument}"
  reply = match action {
    :set_rule(rule) => client.put("{base}/rules/{name}", json.encode(rule))
    :remove_rule => client.delete("{base}/rules/{name}")
    :observe(observation) => {
      frame = Frame { name, at: observation.at, settings: observation.settings }
      client.post("{base}/observations", json.encode(frame))
    }
    :withdraw_observation => client.delete("{base}/observations/{name}")
    :expose(exposure) => {
      frame = Frame { name, kind: exposure.kind, at: exposure.at, settings: exposure.settings }
      client.post("{base}/exposures", json.encode(frame))
    }
    :reject => client.post("{base}/exposures/{name}/rejection", `{"reason":"noisy"}`)
    :log_change(change) => {
      // As `Edit.apply_to` does, this replaces a change that has the same name.
      if ids.get("{base}/{name}") is some(id) { _ = client.delete("{base}/changes/{id}") }
      body = json.object().put("at", "{change.at}").put("description", change.description)
      logged = client.post("{base}/changes", body.finish())
      ids["{base}/{name}"] = logged.text_at("id")
      logged
    }
    :withdraw_change => client.delete("{base}/changes/{ids.get("{base}/{name}") else "unknown"}")
  }

  reply.status()
}

fn expected_status(state: State, step: Edit) -> Int {
  key = (step.instrument, step.name)
  match step.action {
    :set_rule(_) => if state.calibration_rules.has(key) { 200 } else { 201 }
    :remove_rule => if state.calibration_rules.has(key) { 204 } else { 404 }
    :observe(_) => if state.observations.has(key) { 409 } else { 201 }
    :withdraw_observation => if state.observations.has(key) { 204 } else { 404 }
    :expose(exposure) => {
      if state.exposures.has(key) { return 409 }
      rule = state.calibration_rules.get((step.instrument, exposure.kind)) else return 422
      if rule.matching.all(name => exposure.settings.has(name)) { 201 } else { 422 }
    }
    :reject => {
      exposure = state.exposures.get(key) else return 404
      if exposure.rejected_for is none { 200 } else { 409 }
    }
    :log_change(_) => 201
    :withdraw_change => {
      change = state.changes.get(key) else return 404
      if change.withdrawal is none { 204 } else { 409 }
    }
  }
}

// plan.tests checks what's derived from a State, so this only checks that the server has that one.
fn expect_replies_from(client: TestClient, state: State) {
  list = client.get("/work-list")
  now = moment(list.text_at("as_of"))
  expect list.body == json.encode(plan.work_list(state, sky.paranal, now, 24h))
  start_time = now + 3h
  later = client.get("/work-list?starting={start_time}")
  asked_at = moment(later.text_at("as_of"))
  expect later.body == json.encode(plan.work_list(state, sky.paranal, asked_at, 24h, start_time))
  for ((instrument, name), observation) in state.observations.all().to_list() {
    coverages = state.coverages(instrument, spans.all_time)
    night =
      client.get("/instruments/{instrument}/nights/{sky.night_of(observation.at)}/observations")
    expect night.body.contains(json.encode(ObservationView.of(name, observation, coverages, now)))
  }
}

test "after any edits and withdrawals, and a crash, the replies follow from what's left" (
  seed: u64,
) {
  with_server(() => {
    var rng = random.new(seed), state = State {}, ids = Map<Text, Text>()
    grid = Grid {
      now: moment(utc("09:00")),
      tick_minutes: [30, 1_440][rng.below(2)],
      has_lengths: rng.below(2) == 0,
    }

    admin = log_in("admin")
    for instrument in logbooks.instruments {
      expect admin.put("/instruments/{instrument}", "").status() == 201
      state.instruments.insert(instrument, Instrument {})
    }

    for round in 0..4 {
      for _ in 0..15 {
        step = grid.random_edit(edit rng)
        status = send(admin, step, edit ids)
        expect status == expected_status(state, step)
        if status < 300 { step.apply_to(edit state) }
      }

      if round == 2 {
        kill()
        start([])
      }

      expect_replies_from(admin, state)
    }
  })
}

// Returns the needs on these nights' pages by kind and then name, with whether each has expired.
fn needs_shown(client: TestClient, instrument: Str, nights: [time.Date]) -> List<(Text, Bool)> {
  var shown = List<((Text, Text), Int, Bool)>()
  for night in nights {
    page = client.get("/instruments/{instrument}/nights/{night}/observations")
    for i, name in column(page, "observations", "name") {
      for j, kind in column(page, "observations.{i}.needs", "kind") {
        path = "observations.{i}.needs.{j}"
        is_expired = page.text_at("{path}.status") == "expired"
        shown.push(((kind, name), page.int_at("{path}.missing"), is_expired))
      }
    }
  }

  shown.sorted().map((((kind, name), lacks, is_expired)) => ("{kind} {name} {lacks}", is_expired))
}

test "no change leaves a need expired without its reply saying so" (seed: u64) {
  with_server(() => {
    var rng = random.new(seed), ids = Map<Text, Text>()
    grid = Grid { now: moment(utc("09:00")), tick_minutes: [30, 360][rng.below(2)] }
    (state, admin, instrument) = (grid.state(edit rng), log_in("admin"), logbooks.instruments[0])
    expect admin.put("/instruments/{instrument}", "").status() == 201
    for kind, rule in state.rules_of(instrument) {
      _ = send(admin, Edit { instrument, name: kind, action: :set_rule(rule) }, edit ids)
    }

    for ((_, name), exposure) in state.exposures.all().under(instrument).to_list() {
      _ = send(admin, Edit { instrument, name, action: :expose(exposure) }, edit ids)
    }

    var nights = List<time.Date>()
    for ((_, name), observation) in state.observations.all().under(instrument).to_list() {
      _ = send(admin, Edit { instrument, name, action: :observe(observation) }, edit ids)
      nights.push_unique(sky.night_of(observation.at))
    }

    for _ in 0..4 {
      before = needs_shown(admin, instrument, nights)
      reply = post_change(admin, "{grid.now + grid.ticks(rng.below(20) - 16)}", instrument)
      var lost = List<Text>()
      for i, (need, is_expired) in needs_shown(admin, instrument, nights) {
        if is_expired and not before[i].1 { lost.push(need) }
      }

      expect cut_off(reply) == lost and reply.int_at("cut_off_count") == lost.size
    }
  })
}

// Adds staff in each role, and a night's work for the next two tests to start from.
fn set_up_team(name: Str) -> Customer {
  admin = log_in("admin")
  (scientist, operator) =
    (hire("{name}-scientist", "scientist"), hire("{name}-operator", "operator"))
  new_password =
    json.object().put("password", "{name}-spare password").put("new_password", "only mine now")
  _ = hire("{name}-spare", "operator").post("/password", new_password.finish())
  _ = scientist.put("/instruments/FORS2", "")
  _ = scientist.put("/instruments/FORS2/rules/bias", bias_rule)
  _ = scientist.put("/instruments/FORS2/rules/dark", bias_rule_with(`"seconds_from":"binning"`))
  _ = observe(operator, "{name}-m83", "03:00")
  for i in 0..3 { _ = expose(operator, "{name}-bias{i}", "08:00") }
  _ = reject(operator, "{name}-bias0")
  _ = change_instrument(operator, utc("14:00"))
  for path in ["/nights/2027-02-28", "{tonight}/observations", "{tonight}/exposures"] {
    _ = operator.get(path)
  }

  Customer {
    people: [admin, scientist, operator],
    refused: [
      (scientist, "/members/*"),
      (operator, "/members/*"),
      (operator, "PUT /instruments/*"),
      (operator, "DELETE /instruments/:instrument/rules/:kind"),
    ],
  }
}

// Everyone works at one observatory, so this only tests roles, and that a guest sees nothing.
test "each route refuses those who may not use it" {
  set_time_limit(5m)
  access_test.run(with_server, set_up_team, [:shared("/*")])
}

// This fails if a generated request breaks a rule in state.stet, panics or gets a 500.
test "no sequence of requests breaks a rule" (seed: request_search.Seed) {
  request_search.run(with_server, seed, set_up_team)
}
