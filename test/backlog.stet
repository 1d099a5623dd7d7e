// Logs a change on the built server that cuts off a huge backlog, and then one that's too large.
import json
import tasks
import time
import ./client {
  call, Change, expect_size, Frame, kill, largest_settings, log_frame, log_in, put_rule, remove,
  Rule, server_url, start,
}

const base: Url = "/instruments/behind"
const frames = 40_000

fn main() {
  server = start()
  (api, now, setup) = (log_in(server_url(), "admin"), Clock.now(), largest_settings())
  _ = call(api, "PUT", base)
  _ = tasks.map_index(40, task => {
    for i in 0..frames / 40 {
      frame = Frame { name: "{task}-{i}", at: now - 2h - 10m * i, settings: copy setup }
      log_frame(api, base, frame)
    }
  })

  rule = Rule { matching: [], count: 1, from_minutes: 0, until_minutes: 31 * 24 * 60 }
  for kind in 0..5 { put_rule(api, base, "{kind}", rule) }

  change = json.encode(Change { at: now - 1h, description: "warm-up" })
  counted = call(api, "POST", "{base}/changes", change)
  expect_size("needs listed", counted.at("cut_off"), 200)
  if counted.at("cut_off_count").int() != 5 * frames { panic("the count is wrong") }
  remove(api, "{base}/changes/{counted.at("id").text()}")

  // This would take several times as long as is allowed.
  widest = Rule { ..rule, matching: setup.keys() }
  for kind in 0..50 { put_rule(api, base, "{kind}", widest) }
  uncounted = call(api, "POST", "{base}/changes", change, timeout: 30s)
  if uncounted.root().json().contains("cut_off") { panic("the backlog wasn't too large") }
  expect_size("changes", call(api, "GET", "{base}/changes").at("changes"), 2)
  page = call(api, "GET", "{base}/nights/{time.date(now - 48h)}/observations?limit=1")
  need = page.at("observations").item(0).at("needs").item(0)
  if need.at("status").text() != "expired" { panic("the change isn't in force") }
  kill(server)
}
