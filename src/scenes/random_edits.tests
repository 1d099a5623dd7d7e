// Sends random logbooks to the server, and compares its replies with a copy of its tables.
import json
import random
import time
import server/scenarios { TestClient, kill, start }
import ../main { with_server }
import ../random_logbooks { Edit, Grid }
import ../plan
import ../sky
import ../spans
import ../state { Instrument, State }
import ../views { ObservationView }
import ./steps { column, cut_off, expose, log_change, log_in, observe, reject, time_at, utc }

with scenarios

// Sends an edit to the server, and returns the status. `ids` has the server's id for each change.
fn send(client: TestClient, step: Edit, edit ids: Map<Text, Text>) -> Int {
  Edit { instrument, name, action } = step
  base = "/instruments/{instrument}"
  reply = match action {
    :set_rule(rule) => client.put("{base}/rules/{name}", json.encode(rule))
    :remove_rule => client.delete("{base}/rules/{name}")
    :observe(observation) => observe(client, name, observation.at, observation.settings, instrument)
    :withdraw_observation => client.delete("{base}/observations/{name}")
    :expose(exposure) =>
      expose(client, name, exposure.at, exposure.settings, exposure.kind, instrument)
    :reject => reject(client, name, instrument)
    :log_change(change) => {
      // As `Edit.apply_to` does, this replaces a change that has the same name.
      if ids.get("{base}/{name}") is some(id) { _ = client.delete("{base}/changes/{id}") }
      logged = log_change(client, change.at, instrument)
      ids["{base}/{name}"] = logged.text_at("id")
      logged
    }
    :withdraw_change => client.delete("{base}/changes/{ids.get("{base}/{name}") else "unknown"}")
  }

  reply.status()
}

fn expected_status(state: State, step: Edit) -> Int {
  key = (step.instrument, step.name)
  match step.action {
    :set_rule(_) => if state.calibration_rules.has(key) { 200 } else { 201 }
    :remove_rule => if state.calibration_rules.has(key) { 204 } else { 404 }
    :observe(_) => if state.observations.has(key) { 409 } else { 201 }
    :withdraw_observation => if state.observations.has(key) { 204 } else { 404 }
    :expose(exposure) => {
      if state.exposures.has(key) { return 409 }
      rule = state.calibration_rules.get((step.instrument, exposure.kind)) else return 422
      if rule.matching.all(name => exposure.settings.has(name)) { 201 } else { 422 }
    }
    :reject => {
      exposure = state.exposures.get(key) else return 404
      if exposure.rejected_for is none { 200 } else { 409 }
    }
    :log_change(_) => 201
    :withdraw_change => {
      change = state.changes.get(key) else return 404
      if change.withdrawal is none { 204 } else { 409 }
    }
  }
}

// Other tests compare what's derived from a State with a model, so this only checks that the server
// has that one.
fn expect_replies_from(client: TestClient, state: State) {
  list = client.get("/work-list")
  now = time_at(list, "as_of")
  expect list.body == json.encode(plan.work_list(state, sky.paranal, now, 24h))
  start_time = now + 3h
  later = client.get("/work-list?starting={start_time}")
  asked_at = time_at(later, "as_of")
  expect later.body == json.encode(plan.work_list(state, sky.paranal, asked_at, 24h, start_time))
  for ((instrument, name), observation) in state.observations.all().to_list() {
    coverages = state.coverages(instrument, spans.all_time)
    night =
      client.get("/instruments/{instrument}/nights/{sky.night_of(observation.at)}/observations")
    expect night.body.contains(json.encode(ObservationView.of(name, observation, coverages, now)))
  }
}

test "after any edits and withdrawals, and a crash, the replies follow from what's left" (
  seed: u64,
) {
  with_server(() => {
    var rng = random.new(seed), state = State {}, ids = Map<Text, Text>()
    grid = Grid {
      now: utc("09:00"),
      tick_minutes: [30, 1_440][rng.below(2)],
      has_lengths: rng.below(2) == 0,
    }

    admin = log_in("admin")
    for instrument in random_logbooks.instruments {
      expect admin.put("/instruments/{instrument}", "").status() == 201
      state.instruments.insert(instrument, Instrument {})
    }

    for round in 0..4 {
      for _ in 0..15 {
        step = grid.random_edit(edit rng)
        status = send(admin, step, edit ids)
        expect status == expected_status(state, step)
        if status < 300 { step.apply_to(edit state) }
      }

      if round == 2 {
        kill()
        start([])
      }

      expect_replies_from(admin, state)
    }
  })
}

// Returns the needs on these nights' pages by kind and then name, with whether each has expired.
fn needs_shown(client: TestClient, instrument: Str, nights: [time.Date]) -> List<(Text, Bool)> {
  var shown = List<((Text, Text), Int, Bool)>()
  for night in nights {
    page = client.get("/instruments/{instrument}/nights/{night}/observations")
    for i, name in column(page, "observations", "name") {
      for j, kind in column(page, "observations.{i}.needs", "kind") {
        path = "observations.{i}.needs.{j}"
        is_expired = page.text_at("{path}.status") == "expired"
        shown.push(((kind, name), page.int_at("{path}.missing"), is_expired))
      }
    }
  }

  shown.sorted().map((((kind, name), lacks, is_expired)) => ("{kind} {name} {lacks}", is_expired))
}

test "no change leaves a need expired without its reply saying so" (seed: u64) {
  with_server(() => {
    var rng = random.new(seed), ids = Map<Text, Text>()
    grid = Grid { now: utc("09:00"), tick_minutes: [30, 360][rng.below(2)] }
    (state, admin, instrument) =
      (grid.state(edit rng), log_in("admin"), random_logbooks.instruments[0])
    expect admin.put("/instruments/{instrument}", "").status() == 201
    for kind, rule in state.rules_of(instrument) {
      _ = send(admin, Edit { instrument, name: kind, action: :set_rule(rule) }, edit ids)
    }

    for ((_, name), exposure) in state.exposures.all().under(instrument).to_list() {
      _ = send(admin, Edit { instrument, name, action: :expose(exposure) }, edit ids)
    }

    var nights = List<time.Date>()
    for ((_, name), observation) in state.observations.all().under(instrument).to_list() {
      _ = send(admin, Edit { instrument, name, action: :observe(observation) }, edit ids)
      nights.push_unique(sky.night_of(observation.at))
    }

    for _ in 0..4 {
      before = needs_shown(admin, instrument, nights)
      reply = log_change(admin, grid.now + grid.ticks(rng.below(20) - 16), instrument)
      var lost = List<Text>()
      for i, (need, is_expired) in needs_shown(admin, instrument, nights) {
        if is_expired and not before[i].1 { lost.push(need) }
      }

      expect cut_off(reply) == lost and reply.int_at("cut_off_count") == lost.size
    }
  })
}
