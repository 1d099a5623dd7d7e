// The needs that a change's reply says it cut off.
import tasks
import server/scenarios { TestClient }
import ../samples { jan }
import ./steps {
  RuleBody, changes_path, cut_off, expose, first_need, in_january, january_night, log_change,
  log_in, observe, open_observatory, put_rule, reject, reopened, time_at,
}

with scenarios

// Of two biases each, `a` has both, `b` has one and `c` has none.
fn open_with_three_needs() -> TestClient {
  operator = open_observatory("bias", RuleBody { count: 2 })
  for (name, clock) in [("a", "03:00"), ("b", "05:00"), ("c", "07:30")] {
    expect observe(operator, name, jan(7, clock), Map()).status() == 201
  }

  for clock in ["03:30", "04:00", "05:30"] {
    expect expose(operator, clock, jan(7, clock), Map()).status() == 201
  }

  operator
}

test "a change's reply names the needs that it cuts off, and the list of changes doesn't" {
  in_january(() => {
    operator = open_with_three_needs()
    for (clock, needs) in [
      ("12:00", ""),
      ("07:00", "bias b 1"),
      ("07:00", ""),
      ("03:45", "bias a 1"),
    ] {
      reply = log_change(operator, jan(7, clock))
      expect reply.status() == 201 and time_at(reply, "at") == jan(7, clock)
      expect cut_off(reply).join(", ") == needs
      expect reply.int_at("cut_off_count") == Int(needs != "")
    }

    listed = operator.get(changes_path)
    expect listed.int_at("changes.size") == 4 and not listed.contains("cut_off")
  })
}

test "a closed need that a change leaves short, but with time, is open again and isn't cut off" {
  in_january(() => {
    operator = open_observatory("bias", RuleBody { from_minutes: -720 })
    expect expose(operator, "bias", jan(7, "02:00")).status() == 201
    expect observe(operator, "a", jan(7, "05:00")).status() == 201
    expect first_need(operator, "status", january_night) == "closed"

    reply = log_change(operator, jan(7, "04:00"))
    expect reply.json_at("cut_off") == "[]" and reply.int_at("cut_off_count") == 0
    expect first_need(operator, "status", january_night) == "open"
    expect first_need(operator, "missing", january_night) == "1"
    expect operator.get("/work-list").json_at("sessions.0.jobs.0.observations") == `["a"]`
  })
}

test "a change's reply lists the first 200 needs that it cuts off, and counts them all" {
  in_january(() => {
    operator = open_observatory("bias", RuleBody {})
    expect put_rule(log_in("admin"), "arc", RuleBody {}).status() == 201
    names = List.filled_by(150, i => "o{(i + 1).zero_pad(3)}")
    for name in names {
      expect observe(operator, name, jan(7, "03:00"), Map()).status() == 201
    }

    reply = log_change(operator, jan(7, "07:00"))
    expect reply.int_at("cut_off_count") == 300
    expect cut_off(reply)
      == names.map(name => "arc {name} 1") + names[..50].map(name => "bias {name} 1")
  })
}

test "a change that's repeated with its key gets its first reply, and is logged once" {
  in_january(() => {
    operator = open_with_three_needs().with_header("idempotency-key", "once")
    first = log_change(operator, jan(7, "07:00"))
    expect cut_off(first) == ["bias b 1"]
      and log_change(operator, jan(7, "07:00")).body == first.body
    expect operator.get(changes_path).int_at("changes.size") == 1
  })
}

// `simulate` runs this many times, with the server's tasks in different orders.
test "when two people log a change at once, just one of them is told what it cut off" {
  in_january(() => {
    clients = [open_with_three_needs(), log_in("admin")]
    told = simulate(
      only: [],
      () => tasks.map_index(2, i => cut_off(log_change(clients[i], jan(7, "07:00")))),
    )
    expect told[0] + told[1] == ["bias b 1"]
  })
}

// `simulate` runs this many times, with the server's tasks in different orders.
test "when a rejection and a change come at once, one of them says that the need has expired" {
  in_january(() => {
    clients = [open_with_three_needs(), log_in("admin")]
    replies = simulate(only: [], () => tasks.map_index(2, i => {
      if i == 0 { reject(clients[0], "03:30") } else { log_change(clients[1], jan(7, "04:30")) }
    }))

    // If the rejection is first, `a` is still closed by the bias that's beyond the change.
    expect (reopened(replies[0]).join(""), cut_off(replies[1]).join("")) is ("a", "")
      | ("", "bias a 1")
  })
}
