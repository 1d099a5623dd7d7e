// The needs that the work list says are at risk.
import server/scenarios { wait }
import ../main { with_server }
import ../samples { jan }
import ./steps {
  RuleBody, at_risk, bias_rule, flat_rule, in_january, log_change, log_in, observe,
  open_observatory, put_rule, sessions_in, time_at, utc,
}

with scenarios

test "an observation is at risk if its last chance is within the notice" {
  with_server(() => {
    operator = open_observatory()
    expect put_rule(log_in("admin"), "flat", flat_rule).status() == 201
    expect observe(operator, "m83", utc("03:00")).status() == 201
    expect at_risk(operator) == ["m83 bias expires_soon", "m83 flat expires_soon"]
    expect at_risk(operator, "?within_hours=5").is_empty()
    expect at_risk(operator, "?within_hours=6") == ["m83 bias expires_soon"]

    // The flat's window is open for 18 more hours, but its last twilight is over in about 15.
    expect at_risk(operator, "?within_hours=16").has("m83 flat expires_soon")
  })
}

test "the notice is from 0 to 1,000 hours" {
  in_january(() => {
    operator = open_observatory()
    for (hours, status) in [(-1, 400), (0, 200), (1_000, 200), (1_001, 400)] {
      expect operator.get("/work-list?within_hours={hours}").status() == status
    }
  })
}

test "a need that can't be planned is at risk whatever the notice, and says why" {
  with_server(() => {
    (operator, admin) = (open_observatory(), log_in("admin"))
    expect observe(operator, "m83", utc("03:00")).status() == 201
    expect put_rule(admin, "dark", RuleBody { ..bias_rule, matching: ["seconds"] }).status() == 201
    expect at_risk(operator, "?within_hours=0") == ["m83 dark unknown_setting"]
    expect admin.delete("/instruments/FORS2/rules/dark").status() == 204

    wait(1h)  // It's now twilight.
    expect log_change(operator, utc("10:30")).status() == 201
    expect at_risk(operator, "?within_hours=0") == ["m83 bias only_twilight_left"]
    expect operator.get("/work-list").int_at("sessions.size") == 0

    expect put_rule(admin, "bias", RuleBody { ..bias_rule, from_minutes: 600 }).status() == 200
    expect at_risk(operator, "?within_hours=0") == ["m83 bias no_time_left"]
  })
}

const three_long_darks = RuleBody { count: 3, exposure_seconds: 3_600 }

test "a need expires soon if the time left after the notice is too short, but an exact fit isn't" {
  in_january(() => {
    operator = open_observatory("dark", RuleBody { ..three_long_darks, until_minutes: 3_600 })
    expect observe(operator, "a", jan(7, "02:00"), Map()).status() == 201
    noon = "?starting={jan(8, "12:00")}"
    list = operator.get("/work-list{noon}")
    expect sessions_in(list) == [(jan(8, "12:00"), jan(8, "23:36"), 10_800)]
    expect at_risk(operator, noon) == ["a dark expires_soon"]
    expect time_at(list, "at_risk.0.deadline") == jan(9, "14:00")
    expect at_risk(operator, "?starting={jan(9, "12:00")}") == ["a dark no_room"]

    expect at_risk(operator, "{noon}&within_hours=23").is_empty()
    expect at_risk(operator, "?starting={jan(8, "12:01")}&within_hours=23")
      == ["a dark expires_soon"]
  })
}

test "a need expires soon if its time after the notice is split by a twilight" {
  in_january(() => {
    operator = open_observatory("dark", RuleBody { ..three_long_darks, until_minutes: 2_160 })
    expect observe(operator, "a", jan(6, "23:00"), Map()).status() == 201
    expect at_risk(operator, "?within_hours=23") == ["a dark expires_soon"]
    expect at_risk(operator, "?within_hours=22").is_empty()
    for hours in [22, 23] {
      expect sessions_in(operator.get("/work-list?within_hours={hours}"))
        == [(jan(7, "10:01"), jan(7, "23:36"), 10_800)]
    }
  })
}

test "two minutes of tomorrow's dawn are a chance only for flats that take no time" {
  in_january(() => {
    untimed = RuleBody { count: 5, until_minutes: 2_880, twilight: true }
    operator = open_observatory("flat", RuleBody { ..untimed, exposure_seconds: 90 })
    expect observe(operator, "a", jan(6, "09:08"), Map()).status() == 201
    expect sessions_in(operator.get("/work-list")) == [(jan(7, "09:05"), jan(7, "10:01"), 450)]
    expect at_risk(operator) == ["a flat expires_soon"]

    expect put_rule(log_in("admin"), "flat", untimed).status() == 200
    expect at_risk(operator).is_empty()
  })
}
