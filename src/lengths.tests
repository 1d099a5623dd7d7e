// Examples of how lengths shape the work list. They need the clock to the microsecond, so they
// don't go through the server.
import ./example_logbooks { expose, observe, plain_rule, set_change, set_rule, setting, with_rule }
import ./needs { Status }
import ./plan { WorkList }
import ./records { Rule, Settings }
import ./rejections
import ./samples { jan }
import ./sky
import ./spans
import ./state { State }
import ./views { ObservationView }

const now = jan(7, "14:00")

// The exposures are named for their kind and a number, as in bias0.
fn take_run(edit state: State, kind: Str, count: Int, at: Moment, settings: Frozen<Settings>) {
  for i in 0..count { expose(edit state, "{kind}{i}", kind, at, settings) }
}

fn list_of(state: State) -> WorkList { plan.work_list(state, sky.paranal, now, 0s) }

fn sessions_of(state: State) -> List<(Moment, Moment, Int)> {
  list_of(state).sessions.map(session => (session.from, session.until, session.seconds))
}

// Returns each job of the first session as its count and its seconds.
fn first_jobs(state: State) -> List<(Int, Int)> {
  list_of(state).sessions[0].jobs.map(job => (job.count, job.seconds))
}

// Returns the observations of each session, as in "a+k b" for two jobs.
fn served(state: State) -> List<Text> {
  list_of(state).sessions.map(session => {
    session.jobs.map(job => job.observations.join("+")).join(" ")
  })
}

fn risks(state: State) -> List<Text> {
  list_of(state).at_risk.map(item => "{item.observation} {item.kind} {item.risk.name}")
}

fn status_of(state: State, name: Str) -> Status {
  observation = state.observations.get(("UVES", name)) else panic("it was logged")
  coverages = state.coverages("UVES", spans.all_time)
  ObservationView.of(name, observation, coverages, now).needs[0].status
}

test "a job takes its setup, and the length of each exposure that's still missing" {
  untimed = Rule { ..plain_rule, matching: ["binning"], count: 5 }
  var state = with_rule(["bias"], Rule { ..untimed, exposure_seconds: 40, setup_seconds: 60 })
  for (name, binning) in [("a", "2x2"), ("b", "2x2"), ("c", "1x1")] {
    observe(edit state, name, jan(7, "13:00"), setting("binning", binning))
  }

  sunset = jan(7, "23:36")
  expect sessions_of(state) == [(now, sunset, 520)] and first_jobs(state) == [(5, 260), (5, 260)]

  take_run(edit state, "bias", 2, now, setting("binning", "2x2"))
  expect sessions_of(state) == [(now, sunset, 440)] and first_jobs(state) == [(3, 180), (5, 260)]

  _ = rejections.reject(edit state, "UVES", "bias0", "noisy", now)
  expect sessions_of(state) == [(now, sunset, 480)] and first_jobs(state) == [(4, 220), (5, 260)]

  set_rule(edit state, "bias", untimed)
  expect sessions_of(state) == [(now, sunset, 0)] and first_jobs(state) == [(4, 0), (5, 0)]
}

const dark_rule = Rule {
  ..plain_rule,
  matching: ["exptime"],
  count: 3,
  exposure_seconds: 30,
  seconds_from: "exptime",
}

test "a dark is as long as its observation says, and isn't planned if that isn't a length" {
  var state = with_rule(["dark"], dark_rule)
  for i, length in ["600", "0.5", "long", "-5", "1e3", "86401"] {
    observe(edit state, "o{i}", jan(7, "13:00"), setting("exptime", length))
  }

  observe(edit state, "o6", jan(7, "13:00"))
  expect sessions_of(state) == [(now, jan(7, "23:36"), 1_983)] and served(state) == ["o0 o1"]
  expect first_jobs(state) == [(3, 1_890), (3, 93)]
  expect risks(state)
    == List.filled_by(4, i => "o{i + 2} dark unknown_length") + ["o6 dark unknown_setting"]

  take_run(edit state, "dark", 3, now, setting("exptime", "long"))
  expect status_of(state, "o2") == :closed and risks(state)[0] == "o3 dark unknown_length"
}

test "an unknown length outranks having no time left, and doesn't cut another's session short" {
  var state = with_rule(["dark"], dark_rule)
  observe(edit state, "early", jan(7, "03:00"), setting("exptime", "long"))
  observe(edit state, "late", jan(7, "13:00"), setting("exptime", "1"))
  expect sessions_of(state) == [(now, jan(7, "23:36"), 93)]

  set_rule(edit state, "dark", Rule { ..dark_rule, twilight: true })
  expect risks(state) == ["early dark unknown_length"]
}

// Eleven observations are owed 75 minutes of flats, and have four days for them.
fn with_flats_owed() -> State {
  var state = with_rule(["flat"], Rule {
    ..plain_rule,
    matching: ["filter"],
    count: 5,
    until_minutes: 5_760,
    twilight: true,
    exposure_seconds: 90,
  })

  for i, name in ["a", "b", "c", "d", "e", "f", "g", "h", "i", "j"] {
    observe(edit state, name, jan(7, "04:00") + 1m * i, setting("filter", name))
  }

  observe(edit state, "k", jan(7, "04:10"), setting("filter", "a"))
  state
}

const full_dusk = (jan(7, "23:36"), jan(8, "00:32"), 3_150)

test "flats that don't fit in tonight's dusk go on to the dawn" {
  state = with_flats_owed()
  expect sessions_of(state) == [full_dusk, (jan(8, "09:06"), jan(8, "10:01"), 1_350)]
  expect served(state) == ["a+k b c d e f g", "h i j"]
  expect plan.work_list(state, sky.paranal, now, 24h).at_risk.is_empty()
}

test "flats have no room if a change takes their dawn, and get any that's freed" {
  var state = with_flats_owed()
  set_change(edit state, "c", jan(8, "05:00"))
  expect sessions_of(state) == [full_dusk] and served(state) == ["a+k b c d e f g"]
  expect risks(state) == ["h flat no_room", "i flat no_room", "j flat no_room"]
  for item in list_of(state).at_risk {
    expect item.missing == 5 and item.seconds == 450 and status_of(state, item.observation) == :open
  }

  take_run(edit state, "flat", 5, jan(7, "09:30"), setting("filter", "b"))
  expect served(state) == ["a+k c d e f g h"]
    and risks(state) == ["i flat no_room", "j flat no_room"]

  set_change(edit state, "c", jan(8, "05:00"), is_withdrawn: true)
  expect sessions_of(state) == [full_dusk, (jan(8, "09:06"), jan(8, "10:01"), 900)]
  expect served(state)[1] == "i j" and risks(state).is_empty()
}

fn with_arc_and_bias(bias_minutes: Int, bias_seconds: Int) -> State {
  var state = with_rule(["arc"], Rule { ..plain_rule, until_minutes: 120, exposure_seconds: 2_400 })
  bias = Rule { ..plain_rule, until_minutes: bias_minutes, exposure_seconds: bias_seconds }
  set_rule(edit state, "bias", bias)
  observe(edit state, "o", jan(7, "13:00"))
  state
}

test "an urgent session shrinks for a later one, down to its own seconds" {
  expect sessions_of(with_arc_and_bias(140, 1_800))
    == [(now, jan(7, "14:50"), 2_400), (jan(7, "14:50"), jan(7, "15:20"), 1_800)]
  expect sessions_of(with_arc_and_bias(130, 1_800))
    == [(now, jan(7, "14:40"), 2_400), (jan(7, "14:40"), jan(7, "15:10"), 1_800)]
  expect sessions_of(with_arc_and_bias(129, 1_800)) == [(now, jan(7, "15:00"), 2_400)]
  expect risks(with_arc_and_bias(129, 1_800)) == ["o bias no_room"]
  expect sessions_of(with_arc_and_bias(129, 1_200)) == [(now, jan(7, "15:00"), 3_600)]
}

test "a shared session stops taking needs before it gets too short for its job" {
  rule = Rule { ..plain_rule, from_minutes: 600, until_minutes: 840 }
  var state = with_rule(["dark"], Rule { ..rule, exposure_seconds: 1_800 })
  names = List.filled_by(150, i => "o{i}")
  for i, name in names { observe(edit state, name, jan(7, "04:00") + 2m * i) }
  expect sessions_of(state)
    == [(jan(7, "17:30"), jan(7, "18:00"), 1_800), (jan(7, "18:58"), jan(7, "21:32"), 1_800)]
  expect served(state) == [names[..106].join("+"), names[106..].join("+")]

  set_rule(edit state, "dark", rule)
  expect sessions_of(state)
    == [(jan(7, "17:58"), jan(7, "18:00"), 0), (jan(7, "18:58"), jan(7, "22:00"), 0)]
  expect served(state) == [names[..120].join("+"), names[120..].join("+")]
}

test "darks fill the daylight and then the darkness, on each instrument separately" {
  rule = Rule {
    ..plain_rule,
    matching: ["binning"],
    count: 6,
    until_minutes: 1_200,
    exposure_seconds: 3_600,
  }

  var state = with_rule(["dark"], rule)

  // They have the same deadline, so it's their names that decide.
  for name in ["c", "a", "b"] {
    observe(edit state, name, jan(7, "13:00"), setting("binning", name))
  }

  day = (now, jan(7, "23:36"), 21_600)
  night = (jan(8, "00:32"), jan(8, "09:00"), 21_600)
  expect sessions_of(state) == [day, night] and served(state) == ["a", "b"]
  expect risks(state) == ["c dark no_room"] and list_of(state).at_risk[0].seconds == 21_600

  set_rule(edit state, "dark", rule, "VISIR")
  observe(edit state, "d", jan(7, "13:00"), setting("binning", "d"), "VISIR")
  expect sessions_of(state) == [day, day, night] and served(state) == ["a", "d", "b"]
}

test "when a change gives needs one deadline, room goes by kind and then by name, not by age" {
  rule = Rule { ..plain_rule, matching: ["filter"], exposure_seconds: 1_200 }
  var state = with_rule(["bias", "arc"], rule)
  observe(edit state, "o2", jan(7, "12:00"), setting("filter", "R"))
  observe(edit state, "o10", jan(7, "13:00"), setting("filter", "V"))
  set_change(edit state, "c", jan(7, "15:00"))
  expect risks(state) == ["o2 bias no_room"]
}

test "once any need makes room short, all are planned again, and one may lose to a more urgent one" {
  evening = Rule { ..plain_rule, from_minutes: 626 }  // from 23:26
  var state = with_rule(["a"], Rule { ..evening, until_minutes: 720, exposure_seconds: 600 })
  set_rule(edit state, "b", Rule { ..evening, until_minutes: 1_290, exposure_seconds: 900 })
  morning = Rule { ..plain_rule, from_minutes: 1_261, until_minutes: 1_300 }  // 10:01 to 10:40
  set_rule(edit state, "c", Rule { ..morning, exposure_seconds: 1_800 })
  observe(edit state, "o", jan(7, "13:00"))
  expect sessions_of(state)
    == [(jan(8, "00:32"), jan(8, "01:00"), 1_500), (jan(8, "10:01"), jan(8, "10:40"), 1_800)]

  set_rule(edit state, "d", Rule { ..plain_rule, until_minutes: 2_000, exposure_seconds: 86_400 })
  expect sessions_of(state)
    == [(jan(7, "23:26"), jan(7, "23:36"), 600), (jan(8, "10:01"), jan(8, "10:30"), 900)]
  expect risks(state) == ["o c no_room", "o d no_room"]
}
