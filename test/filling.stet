// The steps of the scripts that fill a server's memory.
import exec
import json
import tasks
import web
import ./client {
  call, Change, Frame, kill, largest_settings, log_frame, log_in, put_rule, reject, remove, Rule,
  start,
}

pub const base: Url = "/instruments/full"

// Each trial has a server and data of its own.
pub fn start_small(data: Str, memory: Str, admin_name: Str = "admin") -> exec.Child {
  start(
    [
      exec.Variable { name: "DATA", value: data },
      exec.Variable { name: "STET_MEMORY", value: memory },
    ],
    admin_name,
  )
}

fn add_member(admin: web.Client, name: Str) -> Text {
  member =
    json.object().put("name", name).put("password", "a long password").put("role", "operator")
  call(admin, "POST", "/members", member.finish()).at("id").text()
}

// Adds a bias rule, the biases b0 to b3, and an operator whose name is op. Returns their id.
pub fn set_up(url: Url) -> Text {
  admin = log_in(url, "admin")
  rule = Rule { matching: [], count: 1, from_minutes: 0, until_minutes: 720 }
  _ = call(admin, "PUT", base)
  put_rule(admin, base, "bias", rule)
  for name in ["b0", "b1", "b2", "b3"] {
    bias = Frame { name, kind: "bias", at: Clock.now(), settings: Map() }
    log_frame(admin, base, bias)
  }

  add_member(admin, "op")
}

// Posts until each of several clients gets 507, and returns how many were accepted.
pub fn fill(api: web.Client, path: Url, body: concurrent fn(Text) -> Text) -> Int {
  counts = tasks.map_index(64, task => {
    for i in 0..10_000 {
      request = web.Request {
        method: "POST",
        body: :bytes("application/json", body("{task}-{i}").into_bytes()),
      }

      status = api.send(path, request).status()
      if status == 507 { return i }
      if status != 201 { panic("a write got neither 201 nor 507") }
    }

    panic("the memory never filled")
  })

  counts.sum()
}

pub fn log_change(api: web.Client) -> Text {
  change = Change { at: Clock.now(), description: "x".repeat(1_000) }
  call(api, "POST", "{base}/changes", json.encode(change)).at("id").text()
}

// Logs in, reads the work list, rejects a bias and withdraws a change.
pub fn do_urgent_work(url: Url, bias: Str, change_id: Str) {
  operator = log_in(url, "op")
  _ = call(operator, "GET", "/work-list")
  _ = reject(operator, base, bias)
  remove(operator, "{base}/changes/{change_id}")
}

// `operator` is op.
fn withdraw_and_check(operator: web.Client, change_id: Str) {
  remove(operator, "{base}/changes/{change_id}")
  listed = call(operator, "GET", "{base}/changes")
  for change in listed.at("changes").items() {
    if change.at("id").text() == change_id and change.at("withdrawn_by").text() == "op" { return }
  }

  panic("it isn't listed as withdrawn")
}

// Uses each route that writes, other than the two that log frames. `bias` is yet to be rejected.
fn make_every_other_write(url: Url, bias: Str) {
  admin = log_in(url, "admin")
  do_urgent_work(url, bias, log_change(admin))
  rule = Rule { matching: largest_settings().keys(), count: 1, from_minutes: 0, until_minutes: 1 }
  added: Url = "/instruments/{bias}"
  _ = call(admin, "PUT", added)
  put_rule(admin, added, "arc", rule)
  remove(admin, "{added}/rules/arc")
  remove(admin, "{base}/observations/{bias}")

  id = add_member(admin, bias)
  _ = log_in(url, bias).request("/logout", web.Request { method: "POST" })
  passwords = `{"password":"a long password","new_password":"a longer password"}`
  _ = call(log_in(url, bias), "POST", "/password", passwords)
  remove(admin, "/members/{id}")
}

// Frames take more or less memory once they've been read back, depending on their shape.
pub fn try_filling_with(url: Url, memory: Str, kind: Text?, setup: Map<Text, Text>) {
  data = "{memory}-{kind else "observations"}-{setup.size}"
  var server = start_small(data, memory)
  _ = set_up(url)
  (operator, at) = (log_in(url, "op"), Clock.now() - 365 * 24h)
  for name in ["b0", "b1"] {
    log_frame(operator, base, Frame { name, at, settings: Map() })
  }

  path: Url = if kind is none { "{base}/observations" } else { "{base}/exposures" }
  early_ids = [log_change(operator), log_change(operator)]
  for i, bias in ["b0", "b1"] {
    _ = fill(operator, path, name => {
      json.encode(Frame { name: "{bias}-{name}", kind: copy kind, at, settings: copy setup })
    })

    withdraw_and_check(operator, early_ids[i])
    make_every_other_write(url, bias)
    kill(server)
    server = start_small(data, memory)
  }

  // Nor can changes use up what's left.
  ids = [log_change(operator), log_change(operator)]
  planned = json.encode(Change { at: Clock.now() + 48h, description: "x".repeat(1_000) })
  _ = fill(operator, "{base}/changes", _ => copy planned)
  for i, id in ids {
    do_urgent_work(url, "b{i + 2}", id)
    kill(server)
    server = start_small(data, memory)
  }

  kill(server)
}
