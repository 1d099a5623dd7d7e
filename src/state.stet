// The stored data, and the rules that every change to it follows.
part fetching, state_claims

import error
import server/saved_state { Tx }
import server/store
import ./access { Role }
import ./needs { Coverage, Need }
import ./records { Change, Exposure, Observation, Rule }
import ./spans { Span }

const max_rules_per_instrument = 50

pub data Instrument {}

pub data ObservationIndexes { time: store.Index<(Text, Moment)> }

pub ObservationIndexes is store.Indexes<(Text, Text), Observation> {
  fn add_keys(edit self, key: (Text, Text), observation: Observation) {
    @time.add((key.0, observation.at))
  }
}

pub data ExposureIndexes {
  time: store.Index<(Text, Moment)>,
  kind_and_time: store.Index<(Text, Text, Moment)>,
}

pub ExposureIndexes is store.Indexes<(Text, Text), Exposure> {
  fn add_keys(edit self, key: (Text, Text), exposure: Exposure) {
    @time.add((key.0, exposure.at))
    @kind_and_time.add((key.0, exposure.kind, exposure.at))
  }
}

pub data ChangeIndexes {
  time: store.Index<(Text, Moment)>,
  time_in_force: store.Index<(Text, Moment)>,
}

pub ChangeIndexes is store.Indexes<(Text, Text), Change> {
  fn add_keys(edit self, key: (Text, Text), change: Change) {
    @time.add((key.0, change.at))
    if change.withdrawal is none { @time_in_force.add((key.0, change.at)) }
  }
}

// Every other table's key is an instrument's name, and then a kind, a frame's name or an id.
pub type State {
  pub instruments: store.Table<Text, Instrument> = store.Table(),
  pub calibration_rules: store.Table<(Text, Text), Rule> = store.Table.new(max_history: 1),
  pub observations: store.Table<(Text, Text), Observation, store.InMemory, ObservationIndexes> =
    store.Table.new(max_history: 1),
  pub exposures: store.Table<(Text, Text), Exposure, store.InMemory, ExposureIndexes> =
    store.Table.new(max_history: 1),
  pub changes: store.Table<(Text, Text), Change, store.InMemory, ChangeIndexes> =
    store.Table.new(max_history: 1),
}

pub State is store.Tables

pub const database = saved_state.Database<State>.new()

pub fn State.check_instrument(self, instrument: Str) {
  if not @instruments.has(instrument) { fail error.not_found("there's no such instrument") }
}

// Counts the edits to each table that a need depends on, which is why those have a `max_history`.
pub data Version { rules: Int, observations: Int, exposures: Int, changes: Int }

pub fn State.version(self) -> Version {
  Version {
    rules: @calibration_rules.watch_position(),
    observations: @observations.watch_position(),
    exposures: @exposures.watch_position(),
    changes: @changes.watch_position(),
  }
}

pub State is saved_state.Stored {
  keeps_members = true

  // This runs after every change, whichever route made it. If a rule is broken, nothing is saved.
  // Each `proved require` shows that no route can break its rule.
  fn rules(before: State, after: State, edit tx: Tx) {
    // A new table won't compile until it's listed here.
    State { instruments, calibration_rules, observations, exposures, changes } = after

    is_scientist = tx.role >= Role.scientist.level
    by_scientist = instruments.all_changes(before.instruments, (_, _, _) => is_scientist)
      and calibration_rules.all_changes(before.calibration_rules, (_, _, _) => is_scientist)
    kept_by_scientist =
      tx.keeps_rule("only a scientist defines an instrument or a rule", by_scientist)
    proved require kept_by_scientist

    // The work list goes through the instruments, so it would miss a rule that had none.
    has_instrument = instruments.all_changes(before.instruments, (_, _, later) => later is not none)
      and calibration_rules.all_changes(before.calibration_rules, ((instrument, _), _, later) => {
        later is none or instruments.has(instrument)
      })

    kept_has_instrument =
      tx.keeps_rule("a rule has an instrument, which is never removed", has_instrument)
    proved require kept_has_instrument

    is_past = observations.all_new_values(
      before.observations,
      row => row.at,
      at => records.has_happened(at, tx.now),
    )
      and exposures.all_new_values(
        before.exposures,
        row => row.at,
        at => records.has_happened(at, tx.now),
      )
    kept_is_past = tx.keeps_rule("nothing is logged before it has been taken", is_past)
    proved require kept_is_past

    only_rejected = exposures.all_changes(before.exposures, (_, earlier, later) => {
      was = earlier else return true
      later is some(now)
        and was.rejected_for is none
        and Exposure { ..now, rejected_for: none } == was
    })

    kept_only_rejected =
      tx.keeps_rule("an exposure is never removed, and is only edited to reject it", only_rejected)
    proved require kept_only_rejected

    only_withdrawn = changes.all_changes(before.changes, (_, earlier, later) => {
      was = earlier else return true
      later is some(now) and was.withdrawal is none and Change { ..now, withdrawal: none } == was
    })

    kept_only_withdrawn =
      tx.keeps_rule("a change is never removed, and is only edited to withdraw it", only_withdrawn)
    proved require kept_only_withdrawn

    within_quota = calibration_rules.all_changes(
      before.calibration_rules,
      ((instrument, _), _, _) => {
        calibration_rules.count_under(instrument) <= max_rules_per_instrument
      },
    )
    tx.guard_rule(
      "an instrument has at most 50 rules",
      within_quota,
      message: "This instrument has too many rules.",
    )
  }
}
