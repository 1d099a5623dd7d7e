import ./samples { minute, with_filter }

const two_flats = Rule { matching: ["filter"], count: 2, from_minutes: -60, until_minutes: 60 }

fn observed(at: Int) -> Observation {
  Observation { at: minute(at), settings: Frozen.of(with_filter("R")) }
}

fn flat(at: Int) -> Exposure {
  Exposure {
    kind: "flat",
    at: minute(at),
    settings: Frozen.of(with_filter("R")),
    in_twilight: false,
  }
}

// What an observation at minute 0 still lacks.
fn missing(exposures: [Exposure], changes: [Int] = [], rule: Rule = two_flats) -> Int? {
  Coverage.new("flat", rule, changes.map(minute), exposures).need_of(observed(0))?.missing
}

test "a need closes only at its full count" {
  expect missing([]) == 2
  expect missing([flat(5)]) == 1
  expect missing([flat(5), flat(-5)]) == 0
  expect missing([flat(5), flat(5), flat(7)]) == 0
}

test "a time limit includes its start and not its end" {
  expect missing([flat(59), flat(-60)]) == 0
  expect missing([flat(60), flat(-61)]) == 2
}

test "only an exposure that matches counts" {
  expect missing([Exposure { ..flat(5), kind: "bias" }]) == 2
  expect missing([Exposure { ..flat(5), settings: Frozen.of(with_filter("r")) }]) == 2
  expect missing([Exposure { ..flat(5), rejected_for: "saturated" }]) == 2

  var with_more = flat(5)
  with_more.settings.edit_value(settings => settings["lamp"] = "on")
  expect missing([with_more]) == 1
}

test "a setting that wasn't logged matches nothing, not even its own absence" {
  expect missing([flat(1), flat(2)], rule: Rule { ..two_flats, matching: ["filter", "slit"] }) == 2
}

test "a rule that requires twilight counts only twilight, and any other counts it too" {
  exposures = [flat(5), Exposure { ..flat(6), in_twilight: true }]
  expect missing(exposures, rule: Rule { ..two_flats, twilight: true }) == 1
  expect missing(exposures) == 0
}

test "a rule is set aside only by a setting that was logged with another value" {
  expect missing([], rule: Rule { ..two_flats, only_when: with_filter("R") }) == 2
  expect missing([], rule: Rule { ..two_flats, only_when: with_filter("V") }) is none
  expect missing([], rule: Rule { ..two_flats, only_when: Map.of_pairs([("slit", "1")]) }) == 2
}

test "the nearest change on each side cuts the window, in whatever order they were logged" {
  changes = [30, -40, 20, -10, 100_000_000].map(minute)
  expect Coverage.new("flat", two_flats, changes, []).need_of(observed(0))?.window
    == Span { from: minute(-10), until: minute(20) }
}

test "a change's own instant is on its later side" {
  expect missing([flat(10), flat(11)], changes: [10]) == 2
  expect missing([flat(-10), flat(-11)], changes: [-10]) == 1
  expect missing([flat(-1), flat(0)], changes: [0]) == 1
}

test "a change before the window opens leaves no time at all" {
  later = Rule { ..two_flats, from_minutes: 30 }
  expect missing([flat(30), flat(40)], rule: later) == 0
  expect missing([flat(15), flat(30), flat(40)], changes: [10], rule: later) == 2
}

test "a need that's short expires at its time limit or at the next change, and not before" {
  (changes, deadline) = each((List<Int>(), 60), ([0, 61], 60), ([-5, 40, 20], 20))
  need = Coverage.new("flat", two_flats, changes.map(minute), [flat(1)]).need_of(observed(0))
  expect need?.status(minute(deadline) - 1us) == :open
  expect need?.status(minute(deadline)) == :expired
}
