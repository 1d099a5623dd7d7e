// Instruments and their rules, and which observations a rule applies to.
import server/scenarios { anonymous, kill, start, wait }
import ../main { with_server }
import ../records { Settings }
import ../samples { with_filter }
import ./steps {
  RuleBody, add_instrument, at_risk, bias_rule, expose, first_need, hire, items, log_in, missing,
  observe, open_observatory, put_rule, reject, reopened, tonight, utc,
}

with scenarios

test "an instrument is added once, and survives a crash" {
  with_server(() => {
    admin = log_in("admin")
    expect anonymous().put("/instruments/FORS2", "").status() == 401
    expect admin.put("/instruments/a%20b", "").status() == 404
    expect admin.put("/instruments/FORS2", "").status() == 201

    kill()
    start([])
    expect admin.put("/instruments/FORS2", "").status() == 200
  })
}

test "a scientist sets, replaces and removes a rule, and an operator only reads it" {
  with_server(() => {
    (scientist, operator) = (hire("sara", "scientist"), hire("omar", "operator"))
    expect put_rule(scientist, "bias", bias_rule).status() == 404
    expect scientist.put("/instruments/FORS2", "").status() == 201
    expect put_rule(operator, "bias", bias_rule).status() == 403
    expect put_rule(scientist, "bias", bias_rule).status() == 201
    expect put_rule(scientist, "bias", RuleBody { ..bias_rule, count: 5 }).status() == 200
    expect operator.get("/instruments").int_at("instruments.0.rules.bias.count") == 5

    path = "/instruments/FORS2/rules/bias"
    expect operator.delete(path).status() == 403
    expect scientist.delete(path).status() == 204
    expect scientist.delete(path).status() == 404
    expect operator.get("/instruments").json_at("instruments.0.rules") == `{}`
  })
}

test "a rule that asks for nothing, or leaves no time, is refused" {
  with_server(() => {
    admin = log_in("admin")
    expect admin.put("/instruments/FORS2", "").status() == 201
    for bad in [
      RuleBody { ..bias_rule, count: 0 },
      RuleBody { ..bias_rule, from_minutes: 720, until_minutes: 720 },
      RuleBody { ..bias_rule, from_minutes: -44_641 },
      RuleBody { ..bias_rule, matching: [""] },
    ] {
      expect put_rule(admin, "bias", bad).status() == 400
    }
  })
}

test "a rule's lengths are 0 unless they're given, are kept in bounds, and outlast a restart" {
  with_server(() => {
    admin = log_in("admin")
    expect admin.put("/instruments/FORS2", "").status() == 201
    expect put_rule(admin, "bias", bias_rule).body
      .ends_with(`"exposure_seconds":0,"setup_seconds":0}`)
    for (rule, shown) in [
      (
        RuleBody { ..bias_rule, exposure_seconds: 0, setup_seconds: 86_400 },
        `"exposure_seconds":0,"setup_seconds":86400}`,
      ),
      (
        RuleBody { ..bias_rule, exposure_seconds: 86_400, setup_seconds: 0 },
        `"exposure_seconds":86400,"setup_seconds":0}`,
      ),
      (
        RuleBody { ..bias_rule, exposure_seconds: 40, setup_seconds: 60, seconds_from: "binning" },
        `"exposure_seconds":40,"setup_seconds":60,"seconds_from":"binning"}`,
      ),
    ] {
      expect put_rule(admin, "bias", rule).status() == 200
      expect admin.get("/instruments").json_at("instruments.0.rules.bias").ends_with(shown)
    }

    stored = admin.get("/instruments").body
    for bad in [-1.0, 1.5, 86_401.0] {
      for (field, rule) in [
        ("exposure_seconds", RuleBody { ..bias_rule, exposure_seconds: bad }),
        ("setup_seconds", RuleBody { ..bias_rule, setup_seconds: bad }),
      ] {
        refusal = put_rule(admin, "bias", rule)
        expect refusal.status() == 400 and refusal.text_at("field") == field
      }
    }

    expect put_rule(admin, "bias", RuleBody { ..bias_rule, seconds_from: "exptime" }).status()
      == 400
    expect admin.get("/instruments").body == stored

    kill()
    start([])
    expect admin.get("/instruments").body == stored
  })
}

test "an edited rule applies to what's already logged, and shows a setting that's unknown" {
  with_server(() => {
    operator = open_observatory()
    expect observe(operator, "m83", utc("03:00")).status() == 201
    by_speed = RuleBody { ..bias_rule, matching: ["speed"] }
    expect put_rule(log_in("admin"), "bias", by_speed).status() == 200
    expect operator.get("{tonight}/observations").json_at("observations.0.needs.0.settings")
      == `{"speed":null}`
  })
}

const arc_rule = RuleBody {
  only_when: Map.of_pairs([("mode", "spec")]),
  matching: ["grism"],
  from_minutes: -720,
}

test "a spectrum that's logged without its mode is owed an arc like any other" {
  with_server(() => {
    operator = open_observatory("arc", arc_rule)
    grism: Settings = Map.of_pairs([("grism", "300V")])
    expect observe(operator, "o1", utc("08:00"), grism).status() == 201
    expect first_need(operator, "kind") == "arc" and first_need(operator, "status") == "open"
    expect missing(operator) == [1]
    expect operator.get("/work-list").json_at("sessions.0.jobs")
      == `[{"kind":"arc","settings":{"grism":"300V"},"count":1,"seconds":0,`
        + `"deadline":"2027-03-01T20:00:00.000Z","observations":["o1"]}]`

    expect expose(operator, "a1", utc("09:00"), grism, kind: "arc").status() == 201
    expect first_need(operator, "status") == "closed"
    expect reopened(reject(operator, "a1")) == ["o1"]

    wait(11h)
    expect first_need(operator, "status") == "expired"
  })
}

test "a frame without a mode or a grism is at risk, and one in another mode is owed no arc" {
  with_server(() => {
    operator = open_observatory("arc", arc_rule)
    image: Settings = Map.of_pairs([("mode", "img"), ("grism", "300V")])
    expect observe(operator, "o2", utc("08:00"), with_filter("R")).status() == 201
    expect observe(operator, "o3", utc("08:00"), image).status() == 201
    expect first_need(operator, "kind") == "arc" and first_need(operator, "status") == "open"
    expect operator.get("{tonight}/observations").int_at("observations.1.needs.size") == 0
    expect at_risk(operator) == ["o2 arc unknown_setting"]
    expect operator.get("/work-list").int_at("sessions.size") == 0
  })
}

test "any one setting that differs sets a rule aside, and one that's left out doesn't" {
  with_server(() => {
    only_when = Map.of_pairs<Text, Text>([("mode", "spec"), ("slit", "1.0")])
    operator = open_observatory("arc", RuleBody { ..arc_rule, only_when })
    setups: List<Settings> = [
      Map.of_pairs([("grism", "300V"), ("mode", "spec")]),
      Map.of_pairs([("grism", "300V"), ("slit", "1.0")]),
      Map.of_pairs([("grism", "300V"), ("mode", "img")]),
      Map.of_pairs([("grism", "300V"), ("slit", "0.7")]),
      Map.of_pairs([("grism", "300V"), ("mode", "spec"), ("slit", "none")]),
    ]
    for i, setup in setups {
      expect observe(operator, "o{i}", utc("08:00"), setup).status() == 201
    }

    listed = operator.get("{tonight}/observations")
    expect items(listed, "observations", item => listed.int_at("{item}.needs.size"))
      == [1, 1, 0, 0, 0]
  })
}

test "putting a rule again resets the fields that are left out" {
  with_server(() => {
    add_instrument("arc", RuleBody {
      ..arc_rule,
      twilight: true,
      exposure_seconds: 40,
      setup_seconds: 60,
      seconds_from: "grism",
    })

    admin = log_in("admin")
    expect put_rule(admin, "arc", RuleBody {}).status() == 200
    expect admin.get("/instruments").json_at("instruments.0.rules.arc")
      == `{"only_when":{},"matching":[],"count":1,"from_minutes":0,"until_minutes":720,`
        + `"twilight":false,"exposure_seconds":0,"setup_seconds":0}`
  })
}
