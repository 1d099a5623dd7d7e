// Runs the built server on the largest records, and on a month of observations, across a kill.
import exec
import json
import tasks
import time
import web
import ./client {
  call, Change, expect_size, Frame, kill, largest_settings, log_frame, log_in, put_rule, reject,
  remove, Rule, server_url, start,
}

const month = 31 * 24 * 60  // in minutes
const observations_in_month = 31 * 300

// 50 rules that each match 32 settings, with every name and value at its longest.
fn try_largest_records(api: web.Client) {
  base: Url = "/instruments/wide"
  names = largest_settings().keys()
  rule = Rule { matching: names, count: 1_000, from_minutes: -month, until_minutes: month }
  _ = call(api, "PUT", base)
  for i in 0..50 { put_rule(api, base, i.zero_pad(100), rule) }

  at = Clock.now() - 1h
  var night = ""

  for i in 0..200 {
    frame = Frame {
      name: i.zero_pad(100),
      at,
      settings: Map.of(names, name => (name, i.zero_pad(100))),
    }

    night = call(api, "POST", "{base}/observations", json.encode(frame)).at("night").text()
  }

  page = call(api, "GET", "{base}/nights/{night}/observations")
  expect_size("needs", page.at("observations").item(0).at("needs"), 50)
  expect_size("jobs", call(api, "GET", "/work-list").at("sessions").item(0).at("jobs"), 200 * 50)

  longest = Rule { ..rule, exposure_seconds: 86_400, setup_seconds: 86_400, seconds_from: names[0] }
  for i in 0..50 { put_rule(api, base, i.zero_pad(100), longest) }

  expect_size("needs with no room", call(api, "GET", "/work-list").at("at_risk"), 200 * 50)
  for i in 0..50 { remove(api, "{base}/rules/{i.zero_pad(100)}") }
}

// A month of frames that each have 32 settings at their longest, which 12 rules match.
fn try_month_of_largest_frames(api: web.Client) {
  base: Url = "/instruments/detailed"
  (kinds, frames) = (12, 31 * 400)
  names = largest_settings().keys()
  rule = Rule { matching: names, count: 1, from_minutes: -month, until_minutes: month }
  _ = call(api, "PUT", base)
  for kind in 0..kinds { put_rule(api, base, "{kind}", rule) }

  now = Clock.now()
  setups = ["a", "b"].map(value => Map.of(names, name => (name, value.repeat(100))))
  _ = tasks.map_index(31, day => {
    for i in 0..frames / 31 {
      (name, at) = ("{day}-{i}", now - 24h * day - 2m * i)
      observation = Frame { name, at, settings: setups[0] }
      unlike = Frame { name, kind: "0", at, settings: setups[1] }
      log_frame(api, base, observation)
      log_frame(api, base, unlike)
    }
  })

  alike = Frame { name: "only", kind: "0", at: now, settings: setups[0] }
  log_frame(api, base, alike)
  page = call(api, "GET", "{base}/nights/{time.date(now - 48h)}/observations")
  expect_size("needs", page.at("observations").item(0).at("needs"), kinds)
  rejection = reject(api, base, "only")
  expect_size("reopened needs", rejection.at("reopened"), frames)
  list = call(api, "GET", "/work-list")
  jobs = list.at("sessions").item(0).at("jobs")
  expect_size("jobs", jobs, kinds)
  for job in jobs.items() { expect_size("planned needs", job.at("observations"), frames) }
  for kind in 0..kinds { remove(api, "{base}/rules/{kind}") }
}

// A month in which the instrument is changed for every observation, as a mask might be.
fn try_month_of_changes(api: web.Client) {
  base: Url = "/instruments/restless"
  rule = Rule { matching: [], count: 1, from_minutes: -month, until_minutes: month }
  _ = call(api, "PUT", base)
  put_rule(api, base, "arc", rule)
  now = Clock.now()
  _ = tasks.map_index(31, day => {
    for i in 0..800 {
      at = now - 24h * day - 1m * i
      _ = call(api, "POST", "{base}/changes", json.encode(Change { at, description: "new mask" }))
      log_frame(api, base, Frame { name: "{day}-{i}", at, settings: Map() })
    }
  })

  arc = Frame { name: "only", kind: "arc", at: now, settings: Map() }
  log_frame(api, base, arc)
  rejection = reject(api, base, "only")
  expect_size("reopened needs", rejection.at("reopened"), 1)
  jobs = call(api, "GET", "/work-list").at("sessions").item(0).at("jobs")
  expect_size("planned needs", jobs.item(0).at("observations"), 1)
  remove(api, "{base}/rules/arc")
}

// A month of frames that are all unlike, and are owed several times what there's room for. The
// arcs have a minute each, which cuts the time up into thousands of sessions.
fn try_month_without_room(api: web.Client) {
  base: Url = "/instruments/behind"
  (kinds, frames) = (10, 31 * 400)
  var dark = Rule {
    matching: ["mask", "exptime"],
    count: 1,
    from_minutes: 0,
    until_minutes: month,
    seconds_from: "exptime",
  }

  _ = call(api, "PUT", base)
  arc = Rule { ..dark, from_minutes: month - 1, exposure_seconds: 5, seconds_from: none }
  put_rule(api, base, "0", arc)
  for kind in 1..kinds {
    dark.setup_seconds = kind
    put_rule(api, base, "{kind}", dark)
  }

  now = Clock.now()
  _ = tasks.map_index(31, day => {
    for i in 0..frames / 31 {
      (name, at) = ("{day}-{i}", now - 24h * day - 3m * i)
      setup = Map.of_pairs<Text, Text>([("mask", name), ("exptime", "{i * 37 % 200}.5")])
      log_frame(api, base, Frame { name, at, settings: setup })
    }
  })

  // By the latest start that's allowed, a week's needs will have expired. They're all still listed.
  latest_start = "{now + 7 * 24h}"
  paths: List<Url> = [
    "/work-list?within_hours=0",
    "/work-list?within_hours=0&starting={latest_start}",
  ]
  for path in paths {
    started = Clock.monotonic()
    list = call(api, "GET", path)
    took = Clock.monotonic() - started
    if took > 5s { panic("the work list took {took}") }

    var planned = 0
    for session in list.at("sessions").items() { planned += session.at("jobs").items().count() }
    if not 10_000 < planned < kinds * frames / 2 { panic("{planned} needs are planned") }
    expect_size("needs at risk", list.at("at_risk"), kinds * frames - planned)
  }

  for kind in 0..kinds { remove(api, "{base}/rules/{kind}") }
}

// One bias closes a whole month's needs.
fn log_month(api: web.Client, base: Url) {
  rule = Rule { matching: ["binning"], count: 1, from_minutes: -month, until_minutes: month }
  _ = call(api, "PUT", base)
  put_rule(api, base, "bias", rule)
  (now, setup) = (Clock.now(), Map.of_pairs<Text, Text>([("binning", "2x2")]))
  _ = tasks.map_index(31, day => {
    for i in 0..observations_in_month / 31 {
      frame = Frame { name: "{day}-{i}", at: now - 24h * day - 2m * i, settings: copy setup }
      log_frame(api, base, frame)
    }
  })

  bias = Frame { name: "only", kind: "bias", at: now, settings: setup }
  log_frame(api, base, bias)
}

fn main() {
  var server = start()
  api = log_in(server_url(), "admin")
  try_largest_records(api)
  try_month_of_largest_frames(api)
  try_month_of_changes(api)
  try_month_without_room(api)
  busy: Url = "/instruments/busy"
  log_month(api, busy)

  kill(server)
  server = start()
  expect_size("sessions", call(api, "GET", "/work-list").at("sessions"), 0)
  rejection = reject(api, busy, "only")
  expect_size("reopened needs", rejection.at("reopened"), observations_in_month)
  list = call(api, "GET", "/work-list")
  expect_size(
    "planned needs",
    list.at("sessions").item(0).at("jobs").item(0).at("observations"),
    observations_in_month,
  )

  if exec.stop(server, :term, 10s) is not :exited(0) { panic("the server didn't stop cleanly") }
}
