// The stored data, and the rules that every change has to follow.
import server/saved_state { Tx }
import server/store
import ./growth { Growth }

// The contractor's own name for something, which is used in paths.
pub type Code = Text
  where 1 <= it.size <= 40 and it.bytes.all(b => b is 'a'..='z' | '0'..='9' | '-' | '_'),
    "must be 1 to 40 lower-case letters, digits, hyphens or underscores"

pub type State { pub species: store.Table<Code, Growth> = store.Table() }
pub State is store.Tables

pub const database = saved_state.Database<State>.new()

pub State is saved_state.Stored {
  keeps_members = true

  fn rules(_before: State, after: State, edit tx: Tx) {
    State { species } = after  // A new table won't compile until it's listed here.

    tx.guard_rule("species quota", species.size() <= 2_000, message: "There are too many species.")
  }
}
