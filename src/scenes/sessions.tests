// The sessions on the work list, and the room that they have.
import server/scenarios { wait }
import ../main { with_server }
import ./steps {
  RuleBody, bias_rule, binned, expose, flat_rule, log_change, log_in, missing, observe,
  open_observatory, put_rule, reject, reopened, time_at, utc,
}

with scenarios

test "the work list has flats in twilight and biases after it, and doing it closes every need" {
  with_server(() => {
    operator = open_observatory()
    expect put_rule(log_in("admin"), "flat", flat_rule).status() == 201
    for (name, clock, binning) in [
      ("a", "03:00", "2x2"),
      ("b", "01:00", "1x1"),
      ("c", "05:00", "2x2"),
    ] {
      expect observe(operator, name, utc(clock), binned(binning)).status() == 201
    }

    list = operator.get("/work-list")
    expect list.text_at("night") == "2027-02-28" and time_at(list, "dawn.from") == utc("09:47")
    expect list.json_at("sessions")
      == `[{"instrument":"FORS2","twilight":true,`
        + `"from":"2027-03-01T09:47:00.000Z","until":"2027-03-01T10:37:00.000Z","seconds":0,"jobs":[`
        + `{"kind":"flat","settings":{"filter":"R"},"count":1,"seconds":0,`
        + `"deadline":"2027-03-02T01:00:00.000Z","observations":["b","a","c"]}]},`
        + `{"instrument":"FORS2","twilight":false,`
        + `"from":"2027-03-01T10:37:00.000Z","until":"2027-03-01T13:00:00.000Z","seconds":0,"jobs":[`
        + `{"kind":"bias","settings":{"binning":"1x1"},"count":3,"seconds":0,`
        + `"deadline":"2027-03-01T13:00:00.000Z","observations":["b"]},`
        + `{"kind":"bias","settings":{"binning":"2x2"},"count":3,"seconds":0,`
        + `"deadline":"2027-03-01T15:00:00.000Z","observations":["a","c"]}]}]`

    wait(2h)
    expect expose(operator, "flat", utc("10:00"), kind: "flat").status() == 201
    for binning in ["1x1", "2x2"] {
      for i in 0..3 {
        expect expose(operator, "{binning}-{i}", utc("10:4{i}"), binned(binning)).status() == 201
      }
    }

    expect missing(operator) == [0, 0, 0] and missing(operator, rule_number: 1) == [0, 0, 0]
    expect operator.get("/work-list").int_at("sessions.size") == 0

    expect reopened(reject(operator, "1x1-0")) == ["b"]
    expect operator.get("/work-list").int_at("sessions.0.jobs.0.count") == 1
  })
}

test "a session moves into the dark when a planned change leaves no daylight" {
  with_server(() => {
    operator = open_observatory()
    expect observe(operator, "m83", utc("03:00")).status() == 201
    expect log_change(operator, utc("10:30")).status() == 201
    list = operator.get("/work-list")
    expect list.text_at("sessions.0.from") == list.text_at("as_of")
    expect time_at(list, "sessions.0.until") == utc("09:47")
  })
}

test "what's still open from an earlier night stays on the work list" {
  with_server(() => {
    operator = open_observatory()
    weekly = RuleBody { ..bias_rule, from_minutes: -10_080, until_minutes: 10_080 }
    expect put_rule(log_in("admin"), "bias", weekly).status() == 200
    expect observe(operator, "m83", utc("03:00")).status() == 201
    wait(144h)
    expect operator.get("/work-list").text_at("sessions.0.jobs.0.observations.0") == "m83"
    wait(24h)
    expect operator.get("/work-list").int_at("sessions.size") == 0
  })
}

test "the work list says what has no room, and plans the rest once part of it has been taken" {
  with_server(() => {
    // The next daylight is from 10:37, and the need's deadline is at 20:00.
    rule = RuleBody { ..bias_rule, exposure_seconds: 14_400, setup_seconds: 60 }
    operator = open_observatory("bias", rule)
    expect observe(operator, "m83", utc("08:00")).status() == 201
    for query in ["", "?within_hours=0"] {
      list = operator.get("/work-list{query}")
      expect list.int_at("sessions.size") == 0
      expect list.json_at("at_risk")
        == `[{"instrument":"FORS2","observation":"m83","kind":"bias","missing":3,`
          + `"risk":"no_room","deadline":"2027-03-01T20:00:00.000Z","seconds":43260}]`
    }

    expect expose(operator, "bias", utc("09:00")).status() == 201
    list = operator.get("/work-list")
    expect list.int_at("sessions.0.seconds") == 28_860
    expect list.int_at("sessions.0.jobs.0.seconds") == 28_860
    expect list.json_at("at_risk.0")
      .ends_with(`"expires_soon","deadline":"2027-03-01T20:00:00.000Z"}`)
  })
}
