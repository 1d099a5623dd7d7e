// Fills the built server's memory, and checks what still works. slow/small_frames.stet has more.
import exec
import json
import ./client { Frame, kill, largest_settings, log_in, remove, server_url }
import ./filling { base, do_urgent_work, fill, log_change, set_up, start_small, try_filling_with }

fn try_working_with_logbook_full(url: Url) {
  var server = start_small("working", "256M")
  operator_id = set_up(url)
  at = Clock.now() - 365 * 24h
  setup = Map.of(List.filled_by(12, i => i), i => ("setting{i}", "value{i}"))
  accepted = fill(log_in(url, "op"), "{base}/observations", name => {
    json.encode(Frame { name, at, settings: copy setup })
  })

  if accepted < 60_000 { panic("only {accepted} observations fit") }
  for (bias, next_admin) in [("b0", "admin"), ("b1", "rescuer")] {
    do_urgent_work(url, bias, log_change(log_in(url, "op")))
    _ = exec.stop(server, :term, 10s)
    server = start_small("working", "256M", next_admin)
  }

  remove(log_in(url, "rescuer"), "/members/{operator_id}")
  kill(server)
}

fn main() {
  url = server_url()
  try_filling_with(url, "128M", none, largest_settings())
  try_filling_with(url, "128M", "bias", largest_settings())
  try_working_with_logbook_full(url)
}
