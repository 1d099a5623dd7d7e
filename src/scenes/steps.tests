// The steps that scenes share. A scene runs the real server on a simulated network, disk and clock.
import json
import time
import server/scenarios { Reply, TestClient, anonymous, as_user, checkpoint, move_clock }
import ../main { with_server }
import ../records { Settings }
import ../samples { jan, moment }

// Times

// A scene starts just after 09:00 UTC on 1 March 2027, late in the night of 28 February.
pub const tonight = "/instruments/FORS2/nights/2027-02-28"

pub fn utc(clock: Str) -> Moment { moment("2027-03-01T{clock}:00Z") }

// The night that ends on the morning of `in_january`.
pub const january_night = "/instruments/FORS2/nights/2027-01-06"

// Runs a scene with the clock set to 08:00 on 7 January 2027, an hour before dawn.
pub fn in_january(scene: fn()) {
  with_server(() => {
    move_clock(jan(7, "08:00") - Moment.from_ms(checkpoint().at))
    scene()
  })
}

// Reading replies

// Reads each item of a list in a reply. `read_item` is given the item's path.
pub fn items<T: Owned>(reply: Reply, list: Str, read_item: fn(Str) -> T) -> List<T> {
  List.filled_by(reply.int_at("{list}.size"), i => read_item("{list}.{i}"))
}

// Returns one field of each item.
pub fn column(reply: Reply, list: Str, field: Str) -> List<Text> {
  items(reply, list, item => reply.text_at("{item}.{field}"))
}

// The time has to be written in the usual way too.
pub fn time_at(reply: Reply, path: Str) -> Moment {
  at = moment(reply.text_at(path))
  expect reply.text_at(path) == time.format(at)
  at
}

// Members

pub fn log_in(name: Str) -> TestClient {
  as_user(name)
    .with_login(anonymous().post("/login", "name={name}&password={name}+password", :form))
}

pub fn add_member(client: TestClient, name: Str, role: Str) -> Reply {
  member = json.object().put("name", name).put("password", "{name} password").put("role", role)
  client.post("/members", member.finish())
}

// Has the admin add a member, and logs them in.
pub fn hire(name: Str, role: Str) -> TestClient {
  expect add_member(log_in("admin"), name, role).status() == 201
  log_in(name)
}

pub fn member_path(admin: TestClient, name: Str) -> Text {
  listed = admin.get("/members")
  position = column(listed, "members", "name").find(name) else panic("there's no such member")
  "/members/{listed.text_at("members.{position}.id")}"
}

// Instruments and rules

// A rule as a client writes it. A field that's none is left out. Unlike a `Rule`, this can hold
// values that the server has to refuse, such as a length that isn't whole.
pub data RuleBody is json.Json {
  only_when: Map<Text, Text>? = none,
  matching: List<Text> = [],
  count: Int = 1,
  from_minutes: Int = 0,
  until_minutes: Int = 720,
  twilight: Bool? = none,
  exposure_seconds: F64? = none,
  setup_seconds: F64? = none,
  seconds_from: Text? = none,
}

pub const bias_rule = RuleBody { matching: ["binning"], count: 3, from_minutes: -720 }

pub fn put_rule(client: TestClient, kind: Str, rule: RuleBody, instrument: Str = "FORS2") -> Reply {
  client.put("/instruments/{instrument}/rules/{kind}", json.encode(rule))
}

pub const flat_rule = RuleBody {
  matching: ["filter"],
  from_minutes: -1_440,
  until_minutes: 1_440,
  twilight: true,
}

// Has the admin add an instrument that has just this rule.
pub fn add_instrument(kind: Str, rule: RuleBody, instrument: Str = "FORS2") {
  admin = log_in("admin")
  expect admin.put("/instruments/{instrument}", "").status() == 201
  expect put_rule(admin, kind, rule, instrument).status() == 201
}

// Adds FORS2, and returns an operator whose name is op.
pub fn open_observatory(kind: Str = "bias", rule: RuleBody = bias_rule) -> TestClient {
  add_instrument(kind, rule)
  hire("op", "operator")
}

// Logging

data Frame is json.Json { name: Text, kind: Text? = none, at: Moment, settings: Settings }

// Has the settings that `bias_rule` and `flat_rule` match.
pub fn binned(binning: Str) -> Settings { Map.of_pairs([("binning", binning), ("filter", "R")]) }

pub fn observe(
  client: TestClient,
  name: Str,
  at: Moment,
  settings: Settings = binned("2x2"),
  instrument: Str = "FORS2",
) -> Reply {
  client.post("/instruments/{instrument}/observations", json.encode(Frame { name, at, settings }))
}

pub fn expose(
  client: TestClient,
  name: Str,
  at: Moment,
  settings: Settings = binned("2x2"),
  kind: Str = "bias",
  instrument: Str = "FORS2",
) -> Reply {
  frame = Frame { name, kind, at, settings }
  client.post("/instruments/{instrument}/exposures", json.encode(frame))
}

pub fn reject(client: TestClient, name: Str, instrument: Str = "FORS2") -> Reply {
  client.post("/instruments/{instrument}/exposures/{name}/rejection", `{"reason":"light leak"}`)
}

pub fn reopened(reply: Reply) -> List<Text> { column(reply, "reopened", "observation") }

pub const changes_path = "/instruments/FORS2/changes"

pub fn log_change(client: TestClient, at: Moment, instrument: Str = "FORS2") -> Reply {
  body = json.object().put("at", "{at}").put("description", "warm-up").finish()
  client.post("/instruments/{instrument}/changes", body)
}

// Returns each need that a change cut off as its kind, its observation and what it lacks.
pub fn cut_off(reply: Reply) -> List<Text> {
  items(reply, "cut_off", item => {
    names = ["kind", "observation"].map(field => reply.text_at("{item}.{field}"))
    "{names.join(" ")} {reply.int_at("{item}.missing")}"
  })
}

// Needs

// How many exposures each of tonight's observations lacks, under one of the instrument's rules.
pub fn missing(client: TestClient, rule_number: Int = 0) -> List<Int> {
  listed = client.get("{tonight}/observations")
  items(listed, "observations", item => listed.int_at("{item}.needs.{rule_number}.missing"))
}

// A field of the first need of a night's first observation.
pub fn first_need(client: TestClient, field: Str, night: Str = tonight) -> Text {
  client.get("{night}/observations").text_at("observations.0.needs.0.{field}")
}

// Returns each entry as the observation, the kind and the risk.
pub fn at_risk(client: TestClient, query: Str = "") -> List<Text> {
  list = client.get("/work-list{query}")
  items(list, "at_risk", item => {
    ["observation", "kind", "risk"].map(field => list.text_at("{item}.{field}")).join(" ")
  })
}

// Returns each session as its span and its seconds.
pub fn sessions_in(list: Reply) -> List<(Moment, Moment, Int)> {
  items(list, "sessions", item => {
    (time_at(list, "{item}.from"), time_at(list, "{item}.until"), list.int_at("{item}.seconds"))
  })
}
