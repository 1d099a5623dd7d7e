// Fills the built server's memory, and checks what still works.
import exec
import json
import settings
import tasks
import web
import ./client { call, Change, Frame, log_in, Rule, start }

const base: Url = "/instruments/full"

// Each trial has a server and data of its own.
fn start_small(data: Str, memory: Str, admin_name: Str = "admin") -> exec.Child {
  start(
    [
      exec.Variable { name: "DATA", value: data },
      exec.Variable { name: "STET_MEMORY", value: memory },
    ],
    admin_name,
  )
}

fn add_member(admin: web.Client, name: Str) -> Text {
  member =
    json.object().put("name", name).put("password", "a long password").put("role", "operator")
  call(admin, "POST", "/members", member.finish()).at("id").text()
}

// Adds a bias rule, the biases b0 to b3, and an operator whose name is op. Returns their id.
fn set_up(url: Url) -> Text {
  admin = log_in(url, "admin")
  rule = Rule { matching: [], count: 1, from_minutes: 0, until_minutes: 720 }
  _ = call(admin, "PUT", base)
  _ = call(admin, "PUT", "{base}/rules/bias", json.encode(rule))
  for name in ["b0", "b1", "b2", "b3"] {
    bias = Frame { name, kind: "bias", at: Clock.now(), settings: Map() }
    _ = call(admin, "POST", "{base}/exposures", json.encode(bias))
  }

  add_member(admin, "op")
}

// Posts until each of several clients gets 507, and returns how many were accepted.
fn fill(api: web.Client, path: Url, body: concurrent fn(Text) -> Text) -> Int {
  counts = tasks.map_index(16, task => {
    for i in 0..50_000 {
      request = web.Request {
        method: "POST",
        body: :bytes("application/json", body("{task}-{i}").into_bytes()),
      }

      status = api.send(path, request).status()
      if status == 507 { return i }
      if status != 201 { panic("a write got neither 201 nor 507") }
    }

    panic("the memory never filled")
  })

  counts.sum()
}

fn remove(api: web.Client, path: Url) { _ = api.request(path, web.Request { method: "DELETE" }) }

fn log_change(api: web.Client) -> Text {
  change = Change { at: Clock.now(), description: "x".repeat(1_000) }
  call(api, "POST", "{base}/changes", json.encode(change)).at("id").text()
}

// Logs in, reads the work list, rejects a bias and withdraws a change.
fn do_urgent_work(url: Url, bias: Str, change_id: Str) {
  operator = log_in(url, "op")
  _ = call(operator, "GET", "/work-list")
  _ = call(operator, "POST", "{base}/exposures/{bias}/rejection", `{"reason":"noisy"}`)
  remove(operator, "{base}/changes/{change_id}")
}

fn largest_settings() -> Map<Text, Text> {
  Map.of(List.filled_by(32, i => i.zero_pad(100)), name => (name, name))
}

// An operator can undo a wrong change even when nothing more can be logged.
fn try_withdrawal_with_memory_full(url: Url) {
  server = start_small("withdrawal", "128M")
  _ = set_up(url)
  (operator, at, setup) = (log_in(url, "op"), Clock.now(), largest_settings())
  id = log_change(operator)
  _ = fill(operator, "{base}/observations", name => json.encode(Frame {
    name,
    at,
    settings: copy setup,
  }))

  remove(operator, "{base}/changes/{id}")
  listed = call(operator, "GET", "{base}/changes")
  if listed.at("changes").item(0).at("withdrawn_by").text() != "op" { panic("it's still in force") }
  _ = exec.stop(server, :kill, 0s)
}

fn try_working_with_logbook_full(url: Url) {
  var server = start_small("working", "256M")
  operator_id = set_up(url)
  at = Clock.now() - 365 * 24h
  setup = Map.of(List.filled_by(12, i => i), i => ("setting{i}", "value{i}"))
  accepted = fill(log_in(url, "op"), "{base}/observations", name => {
    json.encode(Frame { name, at, settings: copy setup })
  })

  if accepted < 60_000 { panic("only {accepted} observations fit") }
  for (bias, next_admin) in [("b0", "admin"), ("b1", "rescuer")] {
    do_urgent_work(url, bias, log_change(log_in(url, "op")))
    _ = exec.stop(server, :term, 10s)
    server = start_small("working", "256M", next_admin)
  }

  remove(log_in(url, "rescuer"), "/members/{operator_id}")
  _ = exec.stop(server, :kill, 0s)
}

// Uses each route that writes, other than the two that log frames. `bias` is yet to be rejected.
fn make_every_other_write(url: Url, bias: Str) {
  admin = log_in(url, "admin")
  do_urgent_work(url, bias, log_change(admin))
  rule = Rule { matching: largest_settings().keys(), count: 1, from_minutes: 0, until_minutes: 1 }
  _ = call(admin, "PUT", "/instruments/{bias}")
  _ = call(admin, "PUT", "/instruments/{bias}/rules/arc", json.encode(rule))
  remove(admin, "/instruments/{bias}/rules/arc")
  remove(admin, "{base}/observations/{bias}")

  id = add_member(admin, bias)
  _ = log_in(url, bias).request("/logout", web.Request { method: "POST" })
  passwords = `{"password":"a long password","new_password":"a longer password"}`
  _ = call(log_in(url, bias), "POST", "/password", passwords)
  remove(admin, "/members/{id}")
}

// Frames take more or less memory once they've been read back, depending on their shape.
fn try_filling_with(url: Url, memory: Str, kind: Text?, setup: Map<Text, Text>) {
  data = "{memory}-{kind else "observations"}-{setup.size}"
  var server = start_small(data, memory)
  _ = set_up(url)
  (operator, at) = (log_in(url, "op"), Clock.now() - 1h)
  for name in ["b0", "b1"] {
    _ = call(operator, "POST", "{base}/observations", json.encode(Frame {
      name,
      at,
      settings: Map(),
    }))
  }

  path: Url = if kind is none { "{base}/observations" } else { "{base}/exposures" }
  for bias in ["b0", "b1"] {
    _ = fill(operator, path, name => {
      json.encode(Frame { name: "{bias}-{name}", kind: copy kind, at, settings: copy setup })
    })

    make_every_other_write(url, bias)
    _ = exec.stop(server, :kill, 0s)
    server = start_small(data, memory)
  }

  // Nor can changes use up what's left.
  ids = [log_change(operator), log_change(operator)]
  planned = json.encode(Change { at: at + 48h, description: "x".repeat(1_000) })
  _ = fill(operator, "{base}/changes", _ => copy planned)
  for i, id in ids {
    do_urgent_work(url, "b{i + 2}", id)
    _ = exec.stop(server, :kill, 0s)
    server = start_small(data, memory)
  }

  _ = exec.stop(server, :kill, 0s)
}

fn main() {
  url = settings.url("URL") else panic("URL isn't set")
  try_withdrawal_with_memory_full(url)
  try_filling_with(url, "64M", none, Map())
  try_filling_with(url, "64M", "bias", Map.of_pairs([("binning", "2x2")]))
  try_filling_with(url, "128M", none, largest_settings())
  try_filling_with(url, "128M", "bias", largest_settings())
  try_working_with_logbook_full(url)
}
