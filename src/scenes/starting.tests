// Planning the work list from a later start, and the rest of its query.
import tasks
import server/scenarios { Reply, anonymous, stored_rows, wait }
import ../samples { jan }
import ./steps {
  RuleBody, at_risk, binned, changes_path, in_january, january_night, observe, open_observatory,
  sessions_in, time_at, tonight,
}

with scenarios

// A query for a time on the 7th.
fn starting(clock: Str) -> Text { "?starting=2027-01-07T{clock}:00Z" }

// The clock moves between two requests, so this is what can be compared.
fn without_clock(list: Reply) -> Text { list.body.replace(list.text_at("as_of"), "now") }

const five_biases = RuleBody { count: 5, exposure_seconds: 40 }

test "the work list is planned from when work starts, and so is its notice" {
  in_january(() => {
    operator = open_observatory("bias", five_biases)
    expect observe(operator, "a", jan(7, "07:00")).status() == 201
    list = operator.get("/work-list{starting("12:00")}")
    expect sessions_in(list) == [(jan(7, "12:00"), jan(7, "19:00"), 200)]
    expect time_at(list, "starting") == jan(7, "12:00")
    expect list.text_at("as_of").starts_with("2027-01-07T08:00:00")
    for same in ["09:00:00-03:00", "14:00:00%2B02:00"] {
      expect without_clock(operator.get("/work-list?starting=2027-01-07T{same}"))
        == without_clock(list)
    }

    plain = operator.get("/work-list")
    expect sessions_in(plain) == [(jan(7, "10:01"), jan(7, "19:00"), 200)]
    expect not plain.body.contains("starting")

    expect at_risk(operator, "?within_hours=8").is_empty()
    expect at_risk(operator, "{starting("12:00")}&within_hours=8") == ["a bias expires_soon"]
    expect at_risk(operator, "{starting("12:00")}&within_hours=6").is_empty()
  })
}

test "the time before work starts isn't counted as room" {
  in_january(() => {
    rule = RuleBody { matching: ["binning"], count: 3, until_minutes: 480, exposure_seconds: 1_800 }
    operator = open_observatory("dark", rule)
    for name in ["a", "b"] {
      expect observe(operator, name, jan(7, "07:00"), binned(name)).status() == 201
    }

    enough = operator.get("/work-list{starting("12:00")}&within_hours=0")
    expect sessions_in(enough) == [(jan(7, "12:00"), jan(7, "15:00"), 10_800)]
    expect enough.int_at("sessions.0.jobs.size") == 2 and enough.json_at("at_risk") == "[]"

    short = operator.get("/work-list{starting("12:01")}&within_hours=0")
    expect sessions_in(short) == [(jan(7, "12:01"), jan(7, "15:00"), 5_400)]
    expect short.json_at("sessions.0.jobs.0.observations") == `["a"]`
    expect at_risk(operator, "{starting("12:01")}&within_hours=0") == ["b dark no_room"]
    expect short.int_at("at_risk.0.seconds") == 5_400
  })
}

test "flats take what's left of the dawn when work starts, or else the dusk" {
  in_january(() => {
    rule = RuleBody { count: 5, until_minutes: 2_880, exposure_seconds: 90, twilight: true }
    operator = open_observatory("flat", rule)
    expect observe(operator, "a", jan(7, "07:00")).status() == 201
    dawn = (jan(7, "09:30"), jan(7, "10:01"), 450)
    dusk = (jan(7, "23:36"), jan(8, "00:32"), 450)
    for (clock, session) in [("09:30", dawn), ("09:55", dusk), ("12:00", dusk)] {
      list = operator.get("/work-list{starting(clock)}")
      expect sessions_in(list) == [session] and list.json_at("at_risk") == "[]"
    }
  })
}

test "the night and its dawn go by the clock, and a start that has passed means now" {
  in_january(() => {
    operator = open_observatory("bias", RuleBody { until_minutes: 2_880 })
    expect observe(operator, "a", jan(7, "07:00")).status() == 201
    list = operator.get("/work-list{starting("17:00")}")
    expect sessions_in(list) == [(jan(7, "17:00"), jan(7, "23:36"), 0)]
    expect list.text_at("night") == "2027-01-06"
    expect time_at(list, "dawn.from") == jan(7, "09:05")
    expect time_at(list, "dawn.until") == jan(7, "10:01")

    for query in [starting("06:00"), "?starting=0001-01-01T00:00:00Z"] {
      saved = operator.get("/work-list{query}")
      expect sessions_in(saved) == [(jan(7, "10:01"), jan(7, "23:36"), 0)]
      expect saved.text_at("starting") == saved.text_at("as_of")
      expect saved.text_at("starting").starts_with("2027-01-07T08:00:00")
    }
  })
}

test "a need that's open now, but will have expired when work starts, is at risk" {
  in_january(() => {
    operator = open_observatory("bias", RuleBody { until_minutes: 300 })
    expect observe(operator, "a", jan(7, "07:00")).status() == 201
    expect at_risk(operator, "{starting("11:59")}&within_hours=0").is_empty()
    for query in [starting("12:00"), "?starting=2027-01-14T08:00:00Z"] {
      list = operator.get("/work-list{query}&within_hours=0")
      expect sessions_in(list).is_empty()
      expect list.json_at("at_risk")
        == `[{"instrument":"FORS2","observation":"a","kind":"bias","missing":1,`
          + `"risk":"no_time_left","deadline":"2027-01-07T12:00:00.000Z"}]`
    }

    wait(4h)
    expect at_risk(operator, starting("12:00")).is_empty()
  })
}

// `simulate` runs this many times, with the server's tasks in different orders.
test "asking with a start changes nothing that's stored, and no other reply, even at once" {
  in_january(() => {
    operator = open_observatory("bias", five_biases)
    expect observe(operator, "a", jan(7, "07:00")).status() == 201
    (rows, page) = (stored_rows(), "{january_night}/observations")
    paths = ["", starting("12:00"), starting("20:00")].map(query => "/work-list{query}")
    needs = operator.get(page).body
    alone = paths.map(path => without_clock(operator.get(path)))
    together =
      simulate(only: [], () => tasks.map_index(3, i => without_clock(operator.get(paths[i]))))
    expect together == alone
    expect operator.get(page).body == needs and stored_rows() == rows
    expect rows.any(row => row.table == "observations")
  })
}

test "a start is refused if it's over 7 days away, is empty or isn't a time" {
  in_january(() => {
    operator = open_observatory("bias", five_biases)
    expect operator.get("/work-list?starting=2027-01-14T08:00:00Z").status() == 200
    for bad in ["2027-01-14T08:00:01Z", "noon", "2027-01-07", "", "9999-12-31T23:59:59Z"] {
      expect operator.get("/work-list?starting={bad}").status() == 400
    }
  })
}

test "the work list refuses a misspelt query and names it, but only to a member" {
  in_january(() => {
    operator = open_observatory("bias", five_biases)
    for (query, name) in [
      ("?start=2027-01-08T12:00:00Z", "start"),
      ("?Starting=2027-01-08T12:00:00Z", "Starting"),
      ("?within_hours=6&within_hour=6", "within_hour"),
    ] {
      reply = operator.get("/work-list{query}")
      expect reply.status() == 400 and reply.text_at("field") == name
      expect reply.text_at("message").contains(name)
      expect anonymous().get("/work-list{query}").status() == 401
    }

    good = "/work-list?starting=2027-01-08T12:00:00Z&within_hours=6"
    expect operator.get(good).status() == 200 and anonymous().get(good).status() == 401
    for other in ["/instruments", "/nights/2027-01-06", "{tonight}/observations", changes_path] {
      expect operator.get("{other}?start=1").status() == 200
    }
  })
}

type ParameterName = Text where it.size <= 40

test "the work list heeds each parameter or refuses it by name, however it's written" (
  drawn: ParameterName,
) {
  in_january(() => {
    operator = open_observatory("bias", five_biases)
    expect observe(operator, "a", jan(7, "07:00")).status() == 201
    for name in [drawn[..], "starting ", "starting[]", "within-hours", "WITHIN_HOURS", "cursor"] {
      if name == "starting" or name == "within_hours" { continue }
      sent = name.percent_encode()
      for query in ["{sent}=1", "{sent}=", "within_hours=8&{sent}=1", "{sent}=1&within_hours=8"] {
        reply = operator.get("/work-list?{query}")
        expect reply.status() == 400
        if not name.is_empty() { expect reply.text_at("field") == name }
      }
    }

    expect operator.get("/work-list?soon").text_at("field") == "soon"
    for query in ["?within_hours=8", "?%77ithin%5Fhours=8", "?&within_hours=8&"] {
      expect at_risk(operator, query).is_empty()
    }

    expect at_risk(operator, "?") == ["a bias expires_soon"]
  })
}
