// Fills the built server's memory, and checks what still works. slow/small_frames.stet has more.
import exec
import json
import settings
import ./client { call, Frame, log_in }
import ./filling {
  base, do_urgent_work, fill, largest_settings, log_change, remove, set_up, start_small,
  try_filling_with,
}

// An operator can undo a wrong change even when nothing more can be logged.
fn try_withdrawal_with_memory_full(url: Url) {
  server = start_small("withdrawal", "128M")
  _ = set_up(url)
  (operator, at, setup) = (log_in(url, "op"), Clock.now(), largest_settings())
  id = log_change(operator)
  _ = fill(operator, "{base}/observations", name => json.encode(Frame {
    name,
    at,
    settings: copy setup,
  }))

  remove(operator, "{base}/changes/{id}")
  listed = call(operator, "GET", "{base}/changes")
  if listed.at("changes").item(0).at("withdrawn_by").text() != "op" { panic("it's still in force") }
  _ = exec.stop(server, :kill, 0s)
}

fn try_working_with_logbook_full(url: Url) {
  var server = start_small("working", "256M")
  operator_id = set_up(url)
  at = Clock.now() - 365 * 24h
  setup = Map.of(List.filled_by(12, i => i), i => ("setting{i}", "value{i}"))
  accepted = fill(log_in(url, "op"), "{base}/observations", name => {
    json.encode(Frame { name, at, settings: copy setup })
  })

  if accepted < 60_000 { panic("only {accepted} observations fit") }
  for (bias, next_admin) in [("b0", "admin"), ("b1", "rescuer")] {
    do_urgent_work(url, bias, log_change(log_in(url, "op")))
    _ = exec.stop(server, :term, 10s)
    server = start_small("working", "256M", next_admin)
  }

  remove(log_in(url, "rescuer"), "/members/{operator_id}")
  _ = exec.stop(server, :kill, 0s)
}

fn main() {
  url = settings.url("URL") else panic("URL isn't set")
  try_withdrawal_with_memory_full(url)
  try_filling_with(url, "128M", none, largest_settings())
  try_filling_with(url, "128M", "bias", largest_settings())
  try_working_with_logbook_full(url)
}
