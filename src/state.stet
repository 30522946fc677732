// The stored data, and the rules that every change has to follow.
import server/saved_state { Tx }
import server/store
import ./access { Role }
import ./growth { Growth }

// The contractor's own name for something, which is used in paths.
pub type Code = Text
  where 1 <= it.size <= 40 and it.bytes.all(b => b is 'a'..='z' | '0'..='9' | '-' | '_'),
    "must be 1 to 40 lower-case letters, digits, hyphens or underscores"

pub type State {
  pub roles: store.Table<Text, Role> = store.Table(),  // by member id
  pub species: store.Table<Code, Growth> = store.Table(),
}

pub State is store.Tables

pub const database = saved_state.Database<State>.new()

pub State is saved_state.Stored {
  keeps_members = true

  fn rules(before: State, after: State, edit tx: Tx) {
    State { roles: _, species: _ } = after  // A new table won't compile until it's listed here.

    kept_permissions =
      tx.keeps_rule("only the right staff change a table", is_permitted(before, after, tx))
    proved require kept_permissions

    tx.guard_rule(
      "species quota",
      after.species.size() <= 2_000,
      message: "There are too many species.",
    )
  }
}

fn is_permitted(before: State, after: State, tx: Tx) -> Bool {
  (access.allows(before, tx, :manage_staff)
      or after.roles.all_changes(before.roles, (_, _, _) => false))
    and (access.allows(before, tx, :set_growth)
      or after.species.all_changes(before.species, (_, _, _) => false))
}
