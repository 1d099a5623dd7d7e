// Random logbooks. Each has a grid of times, so that ties are common, and many of its times are a
// microsecond off that grid.
import random { Rng }
import ./example_logbooks { exposure_at }
import ./records { Change, Exposure, Observation, Rule, Settings, Withdrawal }
import ./samples { moment, with_filter }
import ./sky
import ./state { Instrument, State }

// One name begins with the other, so that a range which runs over would find rows.
pub const instruments = ["UVES", "UVES2"]
const kinds = ["arc", "arc2"]

const longest_limit = 31 * 24 * 60  // in minutes

// The times that are a whole number of ticks from `now`.
pub data Grid {
  now: Moment,
  tick_minutes: Int,
  has_lengths: Bool = false,  // Whether its rules' calibrations may take any time.
}

// `now` is around dawn or dusk, in any season. Sixteen of the longest ticks make the longest limit.
pub fn random_grid(edit rng: Rng) -> Grid {
  start = moment(pick(edit rng, ["2027-03-01T08:00:00Z", "2027-03-01T21:00:00Z"]))
    + 24h * rng.below(365)
    + 30m * rng.below(10)
  now = if rng.below(2) == 0 { start } else { beside_twilight(edit rng, start) }
  Grid { now, tick_minutes: [1, 30, 30, 30, 360, 1_440, longest_limit / 16][rng.below(7)] }
}

pub fn Grid.ticks(self, count: Int) -> Duration { 1m * (@tick_minutes * count) }

fn Grid.time(self, edit rng: Rng, ticks_ahead: Int) -> Moment {
  beside(edit rng, @now + @ticks(ticks_ahead))
}

fn beside(edit rng: Rng, at: Moment) -> Moment { at + 1us * [-1, 0, 0, 1][rng.below(4)] }

// At or beside the start or the end of one of that night's twilights.
fn beside_twilight(edit rng: Rng, at: Moment) -> Moment {
  sky.Twilights { dusk, dawn } = sky.paranal.twilights(sky.night_of(at))
  edge = [dusk.from, dusk.until, dawn.from, dawn.until][rng.below(4)]
  beside(edit rng, edge)
}

fn pick(edit rng: Rng, choices: [Str]) -> Text { choices[rng.below(choices.size)] }

fn some_settings(edit rng: Rng) -> Settings {
  var chosen = Map<Text, Text>()
  for (name, usual) in [("filter", "R"), ("grism", "299.5")] {
    if rng.below(10) > 0 { chosen[name] = pick(edit rng, [usual, usual, usual, "V"]) }
  }

  Map.of(chosen.keys(), name => (name, chosen[name]))
}

fn Grid.rule(self, edit rng: Rng) -> Rule {
  from = rng.below(24) - 16
  until = from + 1 + rng.below(if from > 0 { 4 } else { 48 })
  var rule = Rule {
    only_when: match rng.below(10) {
      0..=1 => with_filter("R")
      2 => some_settings(edit rng)
      else => Map()
    },
    matching: match rng.below(6) {
      0 => []
      1 => ["grism", "filter"]
      2 => ["grism", "grism"]
      else => ["filter"]
    },
    count: 1 + rng.below(3),
    from_minutes: @tick_minutes * from,
    until_minutes: min(@tick_minutes * until, longest_limit),
    twilight: rng.below(3) == 0,
  }

  if @has_lengths {
    lengths = [0, 0, 60, 300, 1_200, 3_600, 7_200, 21_600, 86_400]
    choices = 1 + rng.below(if rule.twilight or @tick_minutes == 1 { 6 } else { lengths.size })
    rule.exposure_seconds = lengths[choices - 1]
    rule.setup_seconds = lengths[rng.below(choices)]
    if rule.matching.has("grism") and rng.below(2) == 0 { rule.seconds_from = "grism" }
  }

  rule
}

fn Grid.observation(self, edit rng: Rng) -> Observation {
  age = rng.below(if rng.below(4) == 0 { 32 } else { 10 })
  Observation { at: @time(edit rng, -age), settings: Frozen.of(some_settings(edit rng)) }
}

fn Grid.exposure(self, edit rng: Rng) -> Exposure {
  age = rng.below(16)
  var at = @time(edit rng, -age)
  if rng.below(4) == 0 { at = min(beside_twilight(edit rng, at), @now) }
  kind = pick(edit rng, kinds)
  exposure_at(at, kind, Frozen.of(some_settings(edit rng)))
}

fn Grid.change(self, edit rng: Rng) -> Change {
  ahead = rng.below(if rng.below(4) == 0 { 48 } else { 24 }) - 12
  Change { at: @time(edit rng, ahead), description: "warm-up" }
}

// What one request does to the row with some name.
pub type Action =
  | set_rule(Rule)
  | remove_rule
  | observe(Observation)
  | withdraw_observation
  | expose(Exposure)
  | reject
  | log_change(Change)
  | withdraw_change

pub data Edit { instrument: Text, name: Text, action: Action }

// The names are those of `Grid.state`'s first rows, and so are often in use.
pub fn Grid.random_edit(self, edit rng: Rng) -> Edit {
  (instrument, kind, i) = (pick(edit rng, instruments), pick(edit rng, kinds), rng.below(4))
  match rng.below(12) {
    0..=1 => Edit { instrument, name: kind, action: :set_rule(@rule(edit rng)) }
    2 => Edit { instrument, name: kind, action: :remove_rule }
    3..=4 => Edit { instrument, name: "o{i}", action: :observe(@observation(edit rng)) }
    5 => Edit { instrument, name: "o{i}", action: :withdraw_observation }
    6..=7 => Edit { instrument, name: "e{i}", action: :expose(@exposure(edit rng)) }
    8..=9 => Edit { instrument, name: "e{i}", action: :reject }
    10 => Edit { instrument, name: "c{i % 2}", action: :log_change(@change(edit rng)) }
    else => Edit { instrument, name: "c{i % 2}", action: :withdraw_change }
  }
}

// This replaces a row that has the name, as if that had been withdrawn first.
pub fn Edit.apply_to(self, edit state: State) {
  key = (@instrument, @name)
  match @action {
    :set_rule(rule) => state.calibration_rules.put(key, rule)
    :remove_rule => state.calibration_rules.remove(key)
    :observe(observation) => state.observations.put(key, observation)
    :withdraw_observation => state.observations.remove(key)
    :expose(exposure) => state.exposures.put(key, exposure)
    :reject => _ = state.exposures.update(key, exposure => exposure.rejected_for = "noisy")
    :log_change(change) => state.changes.put(key, change)
    :withdraw_change => {
      withdrawal = Withdrawal { at: Moment.epoch(), member: "admin" }
      _ = state.changes.update(key, change => change.withdrawal = withdrawal)
    }
  }
}

pub fn Grid.state(self, edit rng: Rng) -> State {
  var state = State {}
  for instrument in instruments {
    state.instruments.insert(instrument, Instrument {})
    for kind in kinds {
      state.calibration_rules.insert((instrument, kind), @rule(edit rng))
    }

    for i in 0..rng.below(10) {
      state.observations.insert((instrument, "o{i}"), @observation(edit rng))
    }

    for i in 0..rng.below(16) {
      state.exposures.insert((instrument, "e{i}"), @exposure(edit rng))
    }

    for i in 0..rng.below(3) {
      state.changes.insert((instrument, "c{i}"), @change(edit rng))
    }

    for i in 0..rng.below(3) {
      withdrawal = Withdrawal { at: @time(edit rng, -rng.below(16)), member: "admin" }
      state.changes.insert((instrument, "w{i}"), Change { ..@change(edit rng), withdrawal })
    }
  }

  for _ in 0..rng.below(8) { @random_edit(edit rng).apply_to(edit state) }
  state
}
