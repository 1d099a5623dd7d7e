// What a full logbook refuses. test/full.stet really fills the built server.
import runtime
import server/scenarios
import ../main { with_server }
import ./steps { changes_path, expose, log_change, observe, open_observatory, utc }

with scenarios

test "with memory full, a new frame gets 507, a repeat doesn't, and a change can be withdrawn" {
  with_server(() => {
    operator = open_observatory()
    id = log_change(operator, utc("07:00")).text_at("id")
    careful = operator.with_header("idempotency-key", "once")
    expect observe(careful, "m84", utc("08:00")).status() == 201

    runtime.simulate_memory_shortage(true)
    for refused in [
      observe(operator, "m85", utc("08:00")),
      expose(operator, "more", utc("08:00")),
    ] {
      expect refused.status() == 507 and refused.text_at("error") == "memory"
    }

    // Whoever repeats a frame that was saved is told so.
    expect observe(careful, "m84", utc("08:00")).status() == 201
    expect observe(operator, "m84", utc("08:00")).status() == 409

    expect operator.delete("{changes_path}/{id}").status() == 204
  })
}
