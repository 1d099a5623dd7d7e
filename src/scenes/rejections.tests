// Rejecting an exposure, and the needs that this reopens.
import tasks
import server/scenarios { wait }
import ../main { with_server }
import ../samples { jan }
import ./steps {
  RuleBody, binned, expose, first_need, hire, in_january, january_night, log_in, missing, observe,
  open_observatory, put_rule, reject, reopened, utc,
}

with scenarios

test "a rejection reopens only the needs that are left short" {
  with_server(() => {
    operator = open_observatory()
    wait(6h)

    // The first has three biases in time, the second has all four, and the third has none alike.
    for (name, clock, binning) in [
      ("a", "01:00", "2x2"),
      ("b", "06:00", "2x2"),
      ("c", "06:30", "1x1"),
    ] {
      expect observe(operator, name, utc(clock), binned(binning)).status() == 201
    }

    for clock in ["11:00", "11:30", "12:00", "14:00"] {
      expect expose(operator, clock, utc(clock)).status() == 201
    }

    expect missing(operator) == [0, 0, 3]

    first = reject(operator, "11:00")
    expect reopened(first) == ["a"] and first.text_at("reopened.0.status") == "expired"
    expect first.text_at("exposure.rejected_for") == "light leak"
    expect missing(operator) == [1, 0, 3]

    second = reject(operator, "11:30")
    expect reopened(second) == ["b"] and second.text_at("reopened.0.status") == "open"
    expect reject(operator, "11:30").text_at("error") == "already_rejected"
    expect reject(operator, "other").status() == 404
    expect missing(operator) == [2, 1, 3]
  })
}

test "a rejection reopens nothing while its rule is removed, but counts once the rule is back" {
  in_january(() => {
    (operator, admin) = (open_observatory("bias", RuleBody {}), log_in("admin"))
    expect observe(operator, "a", jan(7, "03:00")).status() == 201
    expect expose(operator, "bias", jan(7, "04:00")).status() == 201
    expect admin.delete("/instruments/FORS2/rules/bias").status() == 204
    expect operator.get("{january_night}/observations").json_at("observations.0.needs") == "[]"
    reply = reject(operator, "bias")
    expect reply.status() == 200 and reply.json_at("reopened") == "[]"

    expect put_rule(admin, "bias", RuleBody {}).status() == 201
    expect first_need(operator, "status", january_night) == "open"
    expect first_need(operator, "missing", january_night) == "1"
    expect operator.get("/work-list").json_at("sessions.0.jobs.0.observations") == `["a"]`
  })
}

// `simulate` runs this many times, with the server's tasks in different orders.
test "when two people reject spares at once, just one of them is told that the need reopened" {
  with_server(() => {
    clients = [open_observatory(), hire("sara", "scientist")]
    expect observe(clients[0], "m83", utc("03:00")).status() == 201
    for i in 0..4 {
      expect expose(clients[0], "bias{i}", utc("08:00")).status() == 201
    }

    told =
      simulate(only: [], () => tasks.map_index(2, i => reopened(reject(clients[i], "bias{i}"))))
    expect told[0] + told[1] == ["m83"]
    expect missing(clients[0]) == [1]
  })
}
