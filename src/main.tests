// These tests run the real server on a simulated network, disk and clock.
import json
import server/scenarios { TestClient, anonymous, as_user, kill, start }

with scenarios

const admin_name = "ADMIN_NAME=admin"
const admin_password = "ADMIN_PASSWORD=admin password"

fn with_server(scene: fn()) {
  scenarios.run(main, settings: [admin_name, admin_password], scene)
}

fn log_in(name: Str) -> TestClient {
  as_user(name)
    .with_login(anonymous().post("/login", "name={name}&password={name}+password", :form))
}

test "an instrument is added once, and survives a crash" {
  with_server(() => {
    admin = log_in("admin")
    expect anonymous().put("/instruments/FORS2", "").status() == 401
    expect admin.put("/instruments/a%20b", "").status() == 404
    expect admin.put("/instruments/FORS2", "").status() == 201

    kill()
    start([])
    expect admin.put("/instruments/FORS2", "").status() == 200
  })
}

fn new_member(name: Str, role: Str) -> Text {
  json.object().put("name", name).put("password", "{name} password").put("role", role).finish()
}

// Has the admin add a member, and logs them in.
fn hire(name: Str, role: Str) -> TestClient {
  expect log_in("admin").post("/members", new_member(name, role)).status() == 201
  log_in(name)
}

test "an admin adds and removes staff, and each role does only its own work" {
  with_server(() => {
    (admin, scientist, operator) =
      (log_in("admin"), hire("sara", "scientist"), hire("omar", "operator"))
    expect operator.put("/instruments/FORS2", "").status() == 403
    expect scientist.put("/instruments/FORS2", "").status() == 201
    expect scientist.post("/members", new_member("eve", "admin")).status() == 403
    expect admin.post("/members", new_member("sara", "operator")).status() == 409

    listed = admin.get("/members")
    expect listed.text_at("members.1.name") == "sara"
    expect listed.text_at("members.1.role") == "scientist"
    expect admin.delete("/members/{listed.text_at("members.0.id")}").status() == 403
    expect admin.delete("/members/{listed.text_at("members.1.id")}").status() == 204
    expect scientist.put("/instruments/UVES", "").status() == 401
  })
}

test "a member changes the password that the admin gave them" {
  with_server(() => {
    operator = hire("omar", "operator")
    change = `{"password":"omar password","new_password":"only mine now"}`
    expect operator.post("/password", change).status() == 200
    expect anonymous().post("/login", `{"name":"omar","password":"omar password"}`).status() == 401
    expect anonymous().post("/login", `{"name":"omar","password":"only mine now"}`).status() == 200
  })
}

const bias_rule = `{"matching":["binning"],"count":3,"from_minutes":-720,"until_minutes":720}`

test "a scientist sets, replaces and removes a rule, and an operator only reads it" {
  with_server(() => {
    (scientist, operator) = (hire("sara", "scientist"), hire("omar", "operator"))
    path = "/instruments/FORS2/rules/bias"
    expect scientist.put(path, bias_rule).status() == 404
    expect scientist.put("/instruments/FORS2", "").status() == 201
    expect operator.put(path, bias_rule).status() == 403
    expect scientist.put(path, bias_rule).status() == 201
    expect scientist.put(path, bias_rule.replace(":3,", ":5,")).status() == 200
    expect operator.get("/instruments").int_at("instruments.0.rules.bias.count") == 5

    expect operator.delete(path).status() == 403
    expect scientist.delete(path).status() == 204
    expect scientist.delete(path).status() == 404
    expect operator.get("/instruments").json_at("instruments.0.rules") == `{}`
  })
}

test "a rule that asks for nothing, or leaves no time, is refused" {
  with_server(() => {
    admin = log_in("admin")
    expect admin.put("/instruments/FORS2", "").status() == 201
    for (good, bad) in [(":3,", ":0,"), ("-720", "720"), ("-720", "-44641"), ("binning", "")] {
      expect admin.put("/instruments/FORS2/rules/bias", bias_rule.replace(good, bad)).status()
        == 400
    }
  })
}

test "a night's twilights are those of the site" {
  with_server(() => {
    admin = log_in("admin")
    night = admin.get("/nights/2027-03-01")
    expect night.text_at("from") == "2027-03-01T16:00:00.000Z"
    expect night.text_at("dusk.from") == "2027-03-01T23:12:00.000Z"
    expect night.text_at("dawn.until") == "2027-03-02T10:37:00.000Z"
    for bad in ["2027-02-30", "9999-12-31"] { expect admin.get("/nights/{bad}").status() == 404 }
  })
}

test "the site can be moved to Santiago" {
  scenarios.run(
    main,
    settings: [admin_name, admin_password, "LATITUDE=-33.45", "LONGITUDE=-70.67"],
    () => {
      expect log_in("admin").get("/nights/2027-03-01").text_at("dusk.from")
        == "2027-03-01T23:19:00.000Z"
    },
  )
}
