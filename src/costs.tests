// What's derived from a logbook has to stay cheap as the logbook grows. A request that goes over
// its limits fails again on every retry, since the rows that it reads are still there.
import random
import runtime
import tasks
import ./cutoffs
import ./example_logbooks { expose, observe, plain_rule, set_change, set_rule, setting, with_rule }
import ./names { Name }
import ./plan
import ./records { Rule, Settings }
import ./rejections
import ./samples { between, minute }
import ./sky
import ./spans
import ./state { State }
import ./views { ObservationView }

const frames = 1_000
const kinds = ["arc", "bias"]

// Has a frame each minute up to minute 0. The arcs have been taken, and the biases haven't.
fn logbook(matching: [Name], settings: Frozen<Settings>, seconds: Int) -> State {
  rule = Rule {
    matching: copy matching,
    count: 1,
    from_minutes: -2_000,
    until_minutes: 2_000,
    exposure_seconds: seconds,
  }

  var state = with_rule(kinds, rule)
  for i in 0..frames {
    observe(edit state, "o{i}", minute(-i), settings)
    expose(edit state, "e{i}", "arc", minute(-i), settings)
  }

  state
}

// The reads that go through a whole month of rows.
type Question = night | rejection | change | work_list

fn ask(state: State, question: Question) {
  match question {
    :night => {
      coverages = state.coverages("UVES", spans.all_time)
      for row in state.observations.all() {
        _ = ObservationView.of(row.key().1, row.value(), coverages, minute(0))
      }
    }
    :rejection => {
      var draft = copy state
      _ = rejections.reject(edit draft, "UVES", "e0", "noisy", minute(0))
    }
    :change => _ = cutoffs.find(state, "UVES", minute(0) - 1us, minute(0))
    :work_list => _ = plan.work_list(state, sky.paranal, minute(0), 1h)
  }
}

type SettingCount = Int where 0 <= it <= 32

test "a frame takes under 2 KB to answer for, whatever its settings" (
  logged: SettingCount,
  matched: SettingCount,
) {
  names: List<Name> = List.filled_by(logged, i => i.zero_pad(100))
  settings = Frozen.of<Settings>(Map.of(names, name => (name, name)))
  state = logbook(names.first_items(matched), settings, each(0, 86_400))
  for question in Question.all {
    expect tasks.isolated(
      limits: tasks.Limits { memory: frames * 2_000 },
      () => ask(state, question),
    ) succeeds
  }
}

// What a logbook is like, whatever its size.
data Shape {
  opens_later: Bool,      // Windows are short and still to come, so there are many sessions.
  has_many_setups: Bool,  // Few frames are alike, so there are many jobs.
  changes_cut: Bool,      // The changes are among the frames. Otherwise they're before them all.
}

// Has this many observations, exposures and changes, at random times before minute 0.
fn Shape.logbook(self, rows: Int, edit rng: random.Rng) -> State {
  (from_minutes, until_minutes) = if @opens_later { (1_999, 2_000) } else { (-2_000, 2_000) }
  rule = Rule { matching: ["filter"], count: 1, from_minutes, until_minutes }
  var state = with_rule(kinds, rule)
  for i in 0..rows {
    settings = setting("filter", if @has_many_setups { "{i}" } else { "R" })

    // The rejected exposure is the latest, so that it reaches the same share of any logbook.
    at = if i == 0 { minute(0) } else { minute(0) - 1s * rng.below(60_000) }
    observe(edit state, "o{i}", at, settings)
    expose(edit state, "e{i}", "arc", at, settings)

    changed = minute(if @changes_cut { 0 } else { -1_000 }) - 1s * rng.below(60_000)
    set_change(edit state, "c{i}", changed)
  }

  state
}

// Unlike a time, this is the same on every run.
fn steps_to_ask(state: State, question: Question) -> Int {
  before = steps_so_far()
  ask(state, question)
  steps_so_far() - before
}

fn steps_so_far() -> Int {
  runtime.read(:test_steps) else panic("a test counts its steps")
}

test "eight times the rows take at most twice the work for each" (shape: Shape, seed: u64) {
  var rng = random.new(seed)
  (small, large) = (shape.logbook(200, edit rng), shape.logbook(1_600, edit rng))
  for question in Question.all {
    expect steps_to_ask(large, question) <= 16 * steps_to_ask(small, question)
  }
}

// Adds darks that can't all fit. They're shorter if there are more, so the sessions grow in number.
fn with_backlog(take state: State, rows: Int) -> State {
  rule = Rule { ..plain_rule, matching: ["filter"], until_minutes: 2_000 }
  set_rule(edit state, "dark", Rule { ..rule, exposure_seconds: 160_000 / rows })
  set_rule(edit state, "long", Rule { ..rule, exposure_seconds: 86_400 })
  state
}

test "eight times the needs take at most twice the work for each, even if room is short" (
  shape: Shape,
  seed: u64,
) {
  var rng = random.new(seed)
  small = with_backlog(shape.logbook(400, edit rng), 400)
  large = with_backlog(shape.logbook(3_200, edit rng), 3_200)
  expect steps_to_ask(large, :work_list) <= 16 * steps_to_ask(small, :work_list)
}

fn with_withdrawn_changes(take state: State, instrument: Str) -> State {
  for i in 0..1_000 {
    set_change(edit state, "w{i}", minute(-i), instrument, is_withdrawn: true)
  }

  state
}

// Any row makes the table a little slower to search, so both logbooks have as many.
test "an instrument's withdrawn changes cost it no more than another's do" (
  shape: Shape,
  seed: u64,
) {
  var rng = random.new(seed)
  state = shape.logbook(200, edit rng)
  (own, others) =
    (with_withdrawn_changes(copy state, "UVES"), with_withdrawn_changes(state, "VISIR"))
  for question in Question.all {
    expect steps_to_ask(own, question) <= steps_to_ask(others, question)
  }
}

test "the rows beyond an observation's nearest changes cost it next to nothing" (seed: u64) {
  var rng = random.new(seed)
  shape = Shape { opens_later: false, has_many_setups: false, changes_cut: true }
  [small, large] = [100, 1_600].map(rows => {
    var state = shape.logbook(rows, edit rng)
    for i in 0..2 { set_change(edit state, "near{i}", minute(i - 500)) }

    before = steps_so_far()
    _ = state.coverages("UVES", between(-500, -499))
    steps_so_far() - before
  }) else panic("there are two")

  expect large <= 5 * small
}
