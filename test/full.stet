// Fills the built server's memory, and checks what still works.
import exec
import json
import settings
import tasks
import web
import ./client { call, Change, Frame, log_in, start }

// An operator can undo a wrong change even when nothing more can be logged. This has a server and
// data of its own.
fn try_withdrawal_with_memory_full(url: Url) {
  server = start([
    exec.Variable { name: "DATA", value: "full" },
    exec.Variable { name: "STET_MEMORY", value: "128M" },
  ])
  base: Url = "/instruments/full"
  admin = log_in(url, "admin")
  _ = call(admin, "PUT", base)
  _ = call(
    admin,
    "POST",
    "/members",
    `{"name":"op","password":"a long password","role":"operator"}`,
  )
  (operator, at) = (log_in(url, "op"), Clock.now())
  change = Change { at, description: "x".repeat(1_000) }
  id = call(operator, "POST", "{base}/changes", json.encode(change)).at("id").text()

  setup = Map.of(List.filled_by(32, i => i.zero_pad(100)), name => (name, name))
  _ = tasks.map_index(31, task => {
    for i in 0..2_000 {
      frame = Frame { name: "{task}-{i}", at, settings: copy setup }
      request = web.Request {
        method: "POST",
        body: :bytes("application/json", json.encode(frame).into_bytes()),
      }

      if operator.send("{base}/observations", request).status() == 507 { return }
    }

    panic("the memory never filled")
  })

  _ = operator.request("{base}/changes/{id}", web.Request { method: "DELETE" })
  listed = call(operator, "GET", "{base}/changes")
  if listed.at("changes").item(0).at("withdrawn_by").text() != "op" { panic("it's still in force") }
  _ = exec.stop(server, :kill, 0s)
}

fn main() {
  url = settings.url("URL") else panic("URL isn't set")
  try_withdrawal_with_memory_full(url)
}
