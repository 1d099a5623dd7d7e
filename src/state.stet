// The stored data, and the rules that every change to it follows.
import server/saved_state { Tx }
import server/store
import ./access { Role }

pub data Instrument {}

pub type State { pub instruments: store.Table<Text, Instrument> = store.Table() }
pub State is store.Tables

pub const database = saved_state.Database<State>.new()

pub State is saved_state.Stored {
  keeps_members = true

  // This runs after every change, whichever route made it. If a rule is broken, nothing is saved.
  fn rules(before: State, after: State, edit tx: Tx) {
    // A new table won't compile until it's listed here.
    State { instruments } = after

    by_scientist =
      instruments.all_changes(before.instruments, (_, _, _) => tx.role >= Role.scientist.level)
    tx.guard_rule("only a scientist defines an instrument", by_scientist)
  }
}
