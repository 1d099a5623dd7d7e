// The stored data, and the rules that every change to it follows.
import error
import server/saved_state { Tx }
import server/store
import ./access { Role }
import ./needs { Coverage }
import ./records { Observation, Rule }

const max_rules_per_instrument = 50

pub data Instrument {}

pub data ObservationIndexes { time: store.Index<(Text, Moment)> }

pub ObservationIndexes is store.Indexes<(Text, Text), Observation> {
  fn add_keys(edit self, key: (Text, Text), observation: Observation) {
    @time.add((key.0, observation.at))
  }
}

// Every other table's key begins with an instrument's name.
pub type State {
  pub instruments: store.Table<Text, Instrument> = store.Table(),
  pub calibration_rules: store.Table<(Text, Text), Rule> = store.Table(),  // by kind
  // by name
  pub observations: store.Table<(Text, Text), Observation, store.InMemory, ObservationIndexes> =
    store.Table(),
}

pub State is store.Tables

pub const database = saved_state.Database<State>.new()

pub fn State.check_instrument(self, instrument: Str) {
  if not @instruments.has(instrument) { fail error.not_found("there's no such instrument") }
}

// Returns an instrument's rules by their kinds, in alphabetical order.
pub fn State.rules_of(self, instrument: Str) -> Map<Text, Rule> {
  Map.of(@calibration_rules.all().under(instrument).to_list(), (((_, kind), rule)) => (kind, rule))
}

// Returns what it takes to derive the needs of an instrument's observations, for each of its rules.
pub fn State.coverages(self, instrument: Str) -> List<Coverage> {
  @rules_of(instrument).map((kind, rule) => Coverage.new(kind, rule, [], []))
}

pub State is saved_state.Stored {
  keeps_members = true

  // This runs after every change, whichever route made it. If a rule is broken, nothing is saved.
  fn rules(before: State, after: State, edit tx: Tx) {
    // A new table won't compile until it's listed here.
    State { instruments, calibration_rules, observations } = after

    is_scientist = tx.role >= Role.scientist.level
    by_scientist = instruments.all_changes(before.instruments, (_, _, _) => is_scientist)
      and calibration_rules.all_changes(before.calibration_rules, (_, _, _) => is_scientist)
    tx.guard_rule("only a scientist defines an instrument or a rule", by_scientist)

    has_happened =
      observations.all_new_values(before.observations, row => row.at, at => at <= tx.now)
    tx.guard_rule("nothing is logged before it has been taken", has_happened)

    within_quota = calibration_rules.all_changes(
      before.calibration_rules,
      ((instrument, _), _, _) => {
        calibration_rules.count_under(instrument) <= max_rules_per_instrument
      },
    )
    tx.guard_rule(
      "an instrument has at most 50 rules",
      within_quota,
      message: "This instrument has too many rules.",
    )
  }
}
