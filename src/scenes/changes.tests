// Logging and withdrawing instrument changes. cut_offs.tests has what their replies report.
import json
import tasks
import server/scenarios { TestClient, start, wait }
import ../main { with_server }
import ../samples { moment }
import ./steps {
  RuleBody, bias_rule, changes_path, column, expose, first_need, in_january, log_change, log_in,
  member_path, missing, observe, open_observatory, reject, reopened, time_at, tonight, utc,
}

with scenarios

test "a change that's logged late cuts off the exposures beyond it, until it's withdrawn" {
  with_server(() => {
    operator = open_observatory()
    expect observe(operator, "before", utc("02:00")).status() == 201
    expect observe(operator, "after", utc("06:00")).status() == 201
    for clock in ["01:00", "07:00", "08:00"] {
      expect expose(operator, clock, utc(clock)).status() == 201
    }

    expect missing(operator) == [0, 0]

    id = log_change(operator, utc("04:00")).text_at("id")
    expect missing(operator) == [2, 1]
    listed = operator.get("{tonight}/observations")
    expect listed.text_at("observations.0.needs.0.status") == "expired"
    expect listed.text_at("observations.1.needs.0.status") == "open"

    expect operator.delete("{changes_path}/{id}").status() == 204
    expect operator.delete("{changes_path}/{id}").status() == 409
    expect missing(operator) == [0, 0]
  })
}

fn first_deadline(client: TestClient) -> Moment {
  time_at(client.get("{tonight}/observations"), "observations.0.needs.0.until")
}

test "a planned change brings a deadline forward, and changes are listed latest first" {
  with_server(() => {
    operator = open_observatory()
    expect observe(operator, "m83", utc("06:00")).status() == 201
    ids = [utc("13:00"), moment("2199-01-01T00:00:00Z")].map(
      at => log_change(operator, at).text_at("id")
    )
    expect first_deadline(operator) == utc("13:00")
    expect column(operator.get(changes_path), "changes", "id") == ids.reversed()
  })
}

test "a planned change that's called off gives the time back, and keeps its place in the list" {
  with_server(() => {
    operator = open_observatory("bias", RuleBody { ..bias_rule, count: 1 })
    expect observe(operator, "m83", utc("08:00")).status() == 201
    ids = ["23:00", "10:00", "01:00"].map(clock => log_change(operator, utc(clock)).text_at("id"))
    expect first_deadline(operator) == utc("10:00")
    expect operator.delete("{changes_path}/{ids[1]}").status() == 204
    expect first_deadline(operator) == utc("20:00")

    listed = operator.get(changes_path)
    expect column(listed, "changes", "id") == ids
    expect listed.text_at("changes.1.withdrawn_by") == "op"
  })
}

test "a change has to be in a night of the years 2000 to 2199" {
  in_january(() => {
    operator = open_observatory()
    for (at, status) in [
      ("2000-01-01T15:59:59Z", 400),
      ("2000-01-01T16:00:00Z", 201),
      ("2200-01-01T15:59:59Z", 201),
      ("2200-01-01T16:00:00Z", 400),
    ] {
      expect log_change(operator, moment(at)).status() == status
    }
  })
}

// Logs a bias, a change and an observation, an hour apart. Returns an operator and the change's id.
fn open_with_change() -> (TestClient, Text) {
  operator = open_observatory("bias", RuleBody { ..bias_rule, count: 1 })
  expect expose(operator, "bias", utc("06:00")).status() == 201
  id = log_change(operator, utc("07:00")).text_at("id")
  expect observe(operator, "m83", utc("08:00")).status() == 201
  (operator, id)
}

fn server_time(client: TestClient) -> Moment { time_at(client.get("/work-list"), "as_of") }

test "a withdrawn change stays listed with when and by whom, even after they're removed" {
  with_server(() => {
    ((operator, id), admin) = (open_with_change(), log_in("admin"))
    expect first_need(operator, "status") == "open"
    wait(1m)
    earliest = server_time(operator) - 1ms
    expect operator.delete("{changes_path}/{id}").status() == 204
    expect first_need(operator, "status") == "closed"
    expect operator.get("/work-list").int_at("sessions.size") == 0

    listed = operator.get(changes_path)
    withdrawn_at = listed.text_at("changes.0.withdrawn_at")
    expect earliest <= moment(withdrawn_at) <= server_time(operator)
    withdrawn = json.object()
      .put("id", id)
      .put("at", "2027-03-01T07:00:00.000Z")
      .put("description", "warm-up")
      .put("withdrawn_at", withdrawn_at)
      .put("withdrawn_by", "op")
    expect listed.json_at("changes") == "[{withdrawn.finish()}]"

    expect admin.delete(member_path(admin, "op")).status() == 204
    start([])
    expect admin.get(changes_path).body == listed.body
    expect reopened(reject(admin, "bias")) == ["m83"]
  })
}

test "a withdrawal is final, and a change is restored by logging it again" {
  with_server(() => {
    (operator, id) = open_with_change()
    expect operator.delete("{changes_path}/{id}").status() == 204
    before = operator.get(changes_path)
    wait(1m)
    again = log_in("admin").delete("{changes_path}/{id}")
    expect again.status() == 409 and again.text_at("error") == "already_withdrawn"
    expect operator.delete("{changes_path}/unknown").status() == 404
    expect operator.get(changes_path).body == before.body

    new_id = log_change(operator, utc("07:00")).text_at("id")
    expect new_id != id
    in_force = json.object()
      .put("id", new_id)
      .put("at", "2027-03-01T07:00:00.000Z")
      .put("description", "warm-up")
    expect operator.get(changes_path).json_at("changes")
      == "[{in_force.finish()},{before.json_at("changes.0")}]"
    expect first_need(operator, "status") == "open"
  })
}

test "when two people withdraw a change at once, the one who gets 204 is on record" {
  with_server(() => {
    (operator, id) = open_with_change()
    clients = [operator, log_in("admin")]
    statuses = simulate(
      only: [],
      () => tasks.map_index(2, i => clients[i].delete("{changes_path}/{id}").status()),
    )
    expect statuses.sorted() == [204, 409]
    expect operator.get(changes_path).text_at("changes.0.withdrawn_by")
      == if statuses[0] == 204 { "op" } else { "admin" }
  })
}
