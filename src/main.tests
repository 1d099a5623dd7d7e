// Starts the real server for a scene, and tests what has to hold on every route. The scenes about
// one subject are in scenes/.
import json
import tasks
import server/access_test { Customer }
import server/request_search
import server/scenarios { Reply, TestClient }
import ./scenes/steps {
  RuleBody, bias_rule, expose, hire, log_change, log_in, missing, observe, open_observatory,
  put_rule, reject, tonight, utc,
}

with scenarios

pub fn with_server(scene: fn()) {
  scenarios.run(main, settings: ["ADMIN_NAME=admin", "ADMIN_PASSWORD=admin password"], scene)
}

fn log_or_reject(operator: TestClient, step: Int) -> Reply {
  client = operator.with_header("idempotency-key", "key-{step}")
  if step == 0 { reject(client, "bad") } else { expose(client, "bias{step}", utc("08:00")) }
}

// This runs many times, with a crash, a power loss, a full disk or a failed sync at each write.
test "whatever fails, what was acknowledged is kept, and a retry doesn't count twice" {
  with_server(() => {
    operator = open_observatory()
    expect observe(operator, "m83", utc("03:00")).status() == 201
    expect expose(operator, "bad", utc("07:00")).status() == 201
    replies = simulate(() => tasks.map_index(3, i => log_or_reject(operator, i)))

    // A call that was cut off has no status, so this matches on how it ended.
    saved = operator.get("{tonight}/exposures")
    for i, reply in replies {
      if reply.end is :status(200) { expect saved.contains("light leak") }
      if reply.end is :status(201) { expect saved.contains("bias{i}") }
    }

    expect List.filled_by(3, i => log_or_reject(operator, i).status()) == [200, 201, 201]
    expect missing(operator) == [1]
  })
}

// Adds staff in each role, and a night's work for the next two tests to start from.
fn set_up_team(name: Str) -> Customer {
  admin = log_in("admin")
  (scientist, operator) =
    (hire("{name}-scientist", "scientist"), hire("{name}-operator", "operator"))
  new_password =
    json.object().put("password", "{name}-spare password").put("new_password", "only mine now")
  _ = hire("{name}-spare", "operator").post("/password", new_password.finish())
  _ = scientist.put("/instruments/FORS2", "")
  _ = put_rule(scientist, "bias", bias_rule)
  _ = put_rule(scientist, "dark", RuleBody { ..bias_rule, seconds_from: "binning" })
  _ = observe(operator, "{name}-m83", utc("03:00"))
  for i in 0..3 { _ = expose(operator, "{name}-bias{i}", utc("08:00")) }
  _ = reject(operator, "{name}-bias0")
  expect log_change(operator, utc("14:00")).status() == 201
  for path in ["/nights/2027-02-28", "{tonight}/observations", "{tonight}/exposures"] {
    _ = operator.get(path)
  }

  Customer {
    people: [admin, scientist, operator],
    refused: [
      (scientist, "/members/*"),
      (operator, "/members/*"),
      (operator, "PUT /instruments/*"),
      (operator, "DELETE /instruments/:instrument/rules/:kind"),
    ],
  }
}

// Everyone works at one observatory, so this only tests roles, and that a guest sees nothing.
test "each route refuses those who may not use it" {
  set_time_limit(5m)
  access_test.run(with_server, set_up_team, [:shared("/*")])
}

// This fails if a generated request breaks a rule in state.stet, panics or gets a 500.
test "no sequence of requests breaks a rule" (seed: request_search.Seed) {
  request_search.run(with_server, seed, set_up_team)
}
