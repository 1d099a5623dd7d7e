// The stored data, and the rules that every change to it follows.
import error
import server/saved_state { Tx }
import server/store
import ./access { Role }
import ./records { Rule }

const max_rules_per_instrument = 50

pub data Instrument {}

// Every other table's key begins with an instrument's name.
pub type State {
  pub instruments: store.Table<Text, Instrument> = store.Table(),
  pub calibration_rules: store.Table<(Text, Text), Rule> = store.Table(),  // by kind
}

pub State is store.Tables

pub const database = saved_state.Database<State>.new()

pub fn State.check_instrument(self, instrument: Str) {
  if not @instruments.has(instrument) { fail error.not_found("there's no such instrument") }
}

// Returns an instrument's rules by their kinds, in alphabetical order.
pub fn State.rules_of(self, instrument: Str) -> Map<Text, Rule> {
  Map.of(@calibration_rules.all().under(instrument).to_list(), (((_, kind), rule)) => (kind, rule))
}

pub State is saved_state.Stored {
  keeps_members = true

  // This runs after every change, whichever route made it. If a rule is broken, nothing is saved.
  fn rules(before: State, after: State, edit tx: Tx) {
    // A new table won't compile until it's listed here.
    State { instruments, calibration_rules } = after

    is_scientist = tx.role >= Role.scientist.level
    by_scientist = instruments.all_changes(before.instruments, (_, _, _) => is_scientist)
      and calibration_rules.all_changes(before.calibration_rules, (_, _, _) => is_scientist)
    tx.guard_rule("only a scientist defines an instrument or a rule", by_scientist)

    within_quota = calibration_rules.all_changes(
      before.calibration_rules,
      ((instrument, _), _, _) => {
        calibration_rules.count_under(instrument) <= max_rules_per_instrument
      },
    )
    tx.guard_rule(
      "an instrument has at most 50 rules",
      within_quota,
      message: "This instrument has too many rules.",
    )
  }
}
