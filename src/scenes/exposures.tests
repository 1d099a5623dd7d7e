// Logging exposures, and which needs they count toward.
import tasks
import server/scenarios { start, wait }
import ../main { with_server }
import ../samples { jan }
import ./steps {
  RuleBody, add_instrument, bias_rule, binned, expose, first_need, flat_rule, hire, in_january,
  january_night, log_in, missing, observe, open_observatory, put_rule, time_at, tonight, utc,
}

with scenarios

test "exposures are shared by the observations that they match, and close them at the full count" {
  with_server(() => {
    operator = open_observatory()
    for (name, clock, binning) in [
      ("a", "01:00", "2x2"),
      ("b", "02:00", "1x1"),
      ("c", "03:00", "2x2"),
    ] {
      expect observe(operator, name, utc(clock), binned(binning)).status() == 201
    }

    for i in 1..=3 {
      expect expose(operator, "bias{i}", utc("08:0{i}")).status() == 201
      expect missing(operator) == [3 - i, 3, 3 - i]
    }

    expect operator.get("{tonight}/observations").text_at("observations.0.needs.0.status")
      == "closed"
    expect operator.get("{tonight}/exposures").text_at("exposures.2.name") == "bias3"
  })
}

test "an exposure doesn't count twice, ahead of time, or for another instrument" {
  with_server(() => {
    operator = open_observatory()
    expect observe(operator, "m83", utc("03:00")).status() == 201
    expect expose(operator, "bias1", utc("08:00")).status() == 201
    expect expose(operator, "bias1", utc("08:01")).text_at("error") == "already_logged"
    expect expose(operator, "bias2", utc("09:30")).text_at("error") == "in_future"
    expect expose(operator, "bias2", utc("08:00"), kind: "bais").text_at("error") == "unknown_kind"
    expect expose(operator, "bias2", utc("08:00"), Map()).text_at("error") == "missing_setting"

    add_instrument("bias", bias_rule, "UVES")
    expect expose(operator, "bias2", utc("08:00"), instrument: "UVES").status() == 201
    expect missing(operator) == [2]
  })
}

test "when two people log the same exposure at once, it counts once" {
  with_server(() => {
    clients = [open_observatory(), hire("sara", "scientist")]
    expect observe(clients[0], "m83", utc("03:00")).status() == 201
    statuses = simulate(
      only: [],
      () => tasks.map_index(2, i => expose(clients[i], "bias", utc("08:00")).status()),
    )
    expect statuses.sorted() == [201, 409]
    expect missing(clients[0]) == [2]
  })
}

test "an expired need leaves the work list, but an exposure that was in time still closes it" {
  in_january(() => {
    operator = open_observatory("bias", RuleBody { until_minutes: 120 })
    expect observe(operator, "a", jan(7, "03:00")).status() == 201
    expect first_need(operator, "status", january_night) == "expired"
    list = operator.get("/work-list")
    expect list.json_at("sessions") == "[]" and list.json_at("at_risk") == "[]"

    for (clock, status) in [("05:00", "expired"), ("04:59", "closed")] {
      expect expose(operator, clock, jan(7, clock)).status() == 201
      expect first_need(operator, "status", january_night) == status
    }
  })
}

test "a sky flat counts only if it was taken in twilight" {
  with_server(() => {
    operator = open_observatory()
    expect put_rule(log_in("admin"), "flat", flat_rule).status() == 201
    expect observe(operator, "m83", utc("03:00")).status() == 201
    wait(2h)
    for clock in ["09:46", "10:37"] {
      expect expose(operator, "flat{clock}", utc(clock), kind: "flat").json_at("in_twilight")
        == "false"
    }

    expect missing(operator, rule_number: 1) == [1]
    expect expose(operator, "flat", utc("09:47"), kind: "flat").json_at("in_twilight") == "true"
    expect missing(operator, rule_number: 1) == [0]
  })
}

test "an exposure that was in twilight stays so when the site is moved" {
  in_january(() => {
    operator = open_observatory("flat", RuleBody { twilight: true })
    night = "/instruments/FORS2/nights/2027-01-05"
    expect observe(operator, "a", jan(6, "03:00")).status() == 201
    expect expose(operator, "first", jan(6, "09:50"), kind: "flat").json_at("in_twilight") == "true"

    start(["LATITUDE=-33.45", "LONGITUDE=-70.67"])
    expect time_at(operator.get("/nights/2027-01-05"), "dawn.until") == jan(6, "09:41")
    expect operator.get("{night}/exposures").json_at("exposures.0.in_twilight") == "true"
    expect first_need(operator, "status", night) == "closed"
    second = expose(operator, "second", jan(6, "09:50"), kind: "flat")
    expect second.json_at("in_twilight") == "false"
  })
}
