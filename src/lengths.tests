// Examples of how lengths shape the work list. They need the clock to the microsecond, so they
// don't go through the server.
import ./logbooks { exposure_at }
import ./needs { Status }
import ./plan { Job, Session, WorkList }
import ./records { Observation, Rule, Settings }
import ./rejections
import ./samples { moment }
import ./sky
import ./spans
import ./state { Instrument, State }
import ./views { ObservationView }

// Daylight lasts until 23:36, and dusk until 00:32. The next dawn is from 09:06 to 10:01.
const now = jan(7, "14:00")

fn jan(day: Int, clock: Str) -> Moment { moment("2027-01-{day.zero_pad(2)}T{clock}:00Z") }

const plain_rule = Rule { matching: [], count: 1, from_minutes: 0, until_minutes: 720 }

fn with_rule(kind: Str, rule: Rule) -> State {
  var state = State {}
  state.instruments.insert("UVES", Instrument {})
  set_rule(edit state, kind, rule)
  state
}

fn set_rule(edit state: State, kind: Str, rule: Rule) {
  state.calibration_rules.put(("UVES", kind), rule)
}

fn setting(name: Str, value: Str) -> Settings { Map.of_pairs([(name, value)]) }

fn observe(edit state: State, name: Str, at: Moment, settings: Settings = Map()) {
  state.observations.insert(("UVES", name), Observation { at, settings: Frozen.of(settings) })
}

// The exposures are named for their kind and a number, as in bias0.
fn expose(edit state: State, kind: Str, count: Int, at: Moment, settings: Settings) {
  for i in 0..count {
    state.exposures.insert(("UVES", "{kind}{i}"), exposure_at(at, kind, settings))
  }
}

fn list_of(state: State) -> WorkList { plan.work_list(state, sky.paranal, now, 0s) }

fn sessions_of(state: State) -> List<(Moment, Moment, Int)> {
  list_of(state).sessions.map(session => (session.from, session.until, session.seconds))
}

// Returns each job of the first session as its count and its seconds.
fn first_jobs(state: State) -> List<(Int, Int)> {
  list_of(state).sessions[0].jobs.map(job => (job.count, job.seconds))
}

// Returns the observations of each session, as in "a+k b" for two jobs.
fn served(state: State) -> List<Text> {
  list_of(state).sessions.map(session => {
    session.jobs.map(job => job.observations.join("+")).join(" ")
  })
}

fn risks(state: State) -> List<Text> {
  list_of(state).at_risk.map(item => "{item.observation} {item.kind} {item.risk.name}")
}

fn status_of(state: State, name: Str) -> Status {
  observation = state.observations.get(("UVES", name)) else panic("it was logged")
  coverages = state.coverages("UVES", spans.all_time)
  ObservationView.of(name, observation, coverages, now).needs[0].status
}

test "a job takes its setup, and the length of each exposure that's still missing" {
  untimed = Rule { ..plain_rule, matching: ["binning"], count: 5 }
  var state = with_rule("bias", Rule { ..untimed, exposure_seconds: 40, setup_seconds: 60 })
  for (name, binning) in [("a", "2x2"), ("b", "2x2"), ("c", "1x1")] {
    observe(edit state, name, jan(7, "13:00"), setting("binning", binning))
  }

  sunset = jan(7, "23:36")
  expect sessions_of(state) == [(now, sunset, 520)] and first_jobs(state) == [(5, 260), (5, 260)]

  expose(edit state, "bias", 2, now, setting("binning", "2x2"))
  expect sessions_of(state) == [(now, sunset, 440)] and first_jobs(state) == [(3, 180), (5, 260)]

  _ = rejections.reject(edit state, "UVES", "bias0", "noisy", now)
  expect sessions_of(state) == [(now, sunset, 480)] and first_jobs(state) == [(4, 220), (5, 260)]

  set_rule(edit state, "bias", untimed)
  expect sessions_of(state) == [(now, sunset, 0)] and first_jobs(state) == [(4, 0), (5, 0)]
}

const dark_rule = Rule {
  ..plain_rule,
  matching: ["exptime"],
  count: 3,
  exposure_seconds: 30,
  seconds_from: "exptime",
}

test "a dark is as long as its observation says, and isn't planned if that isn't a length" {
  var state = with_rule("dark", dark_rule)
  for i, length in ["600", "0.5", "long", "-5", "1e3", "86401"] {
    observe(edit state, "o{i}", jan(7, "13:00"), setting("exptime", length))
  }

  observe(edit state, "o6", jan(7, "13:00"))
  expect sessions_of(state) == [(now, jan(7, "23:36"), 1_983)] and served(state) == ["o0 o1"]
  expect first_jobs(state) == [(3, 1_890), (3, 93)]
  expect risks(state)
    == List.filled_by(4, i => "o{i + 2} dark unknown_length") + ["o6 dark unknown_setting"]

  expose(edit state, "dark", 3, now, setting("exptime", "long"))
  expect status_of(state, "o2") == :closed and risks(state)[0] == "o3 dark unknown_length"
}

test "an unknown length outranks having no time left, and doesn't cut another's session short" {
  var state = with_rule("dark", dark_rule)
  observe(edit state, "early", jan(7, "03:00"), setting("exptime", "long"))
  observe(edit state, "late", jan(7, "13:00"), setting("exptime", "1"))
  expect sessions_of(state) == [(now, jan(7, "23:36"), 93)]

  set_rule(edit state, "dark", Rule { ..dark_rule, twilight: true })
  expect risks(state) == ["early dark unknown_length"]
}
