// Logging and withdrawing observations.
import server/scenarios { wait }
import ../main { with_server }
import ../samples { moment }
import ./steps { observe, open_observatory, tonight, utc }

with scenarios

test "an observation is owed what the rules say, until its time runs out" {
  with_server(() => {
    operator = open_observatory()
    expect observe(operator, "m83", utc("03:00")).text_at("night") == "2027-02-28"
    expect operator.get("{tonight}/observations").json_at("observations.0.needs")
      == `[{"kind":"bias","settings":{"binning":"2x2"},"twilight":false,`
        + `"from":"2027-02-28T15:00:00.000Z","until":"2027-03-01T15:00:00.000Z",`
        + `"required":3,"missing":3,"status":"open"}]`

    wait(6h)
    expect operator.get("{tonight}/observations").text_at("observations.0.needs.0.status")
      == "expired"
  })
}

test "an observation is logged once, not ahead of time, and can be withdrawn" {
  with_server(() => {
    operator = open_observatory()
    expect observe(operator, "m83", utc("09:30")).text_at("error") == "in_future"
    expect observe(operator, "m83", utc("03:00")).status() == 201
    expect observe(operator, "m83", utc("04:00")).text_at("error") == "already_logged"
    expect operator.delete("/instruments/FORS2/observations/m83").status() == 204
    expect operator.delete("/instruments/FORS2/observations/m83").status() == 404
    expect operator.get("{tonight}/observations").int_at("observations.size") == 0

    expect observe(operator, "m1", moment("0000-01-01T00:00:00Z")).status() == 400
    expect observe(operator, "m1", moment("2020-01-01T00:00:00Z"), instrument: "UVES").status()
      == 404
  })
}

test "a client may stamp an observation with the time now, by a clock that's slightly ahead" {
  with_server(() => {
    operator = open_observatory()
    now = moment(operator.get("/work-list").text_at("as_of"))
    for i, ahead in [500us, 4s] {
      expect observe(operator, "m{i}", now + ahead, Map()).status() == 201
    }
  })
}
