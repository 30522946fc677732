// Who may change what. Everyone who is signed in may read.
import error
import json { Json }
import server/saved_state { Tx }
import ./state { State }

// An admin has none of these, and may do everything. server/members keeps track of who that is.
pub type Role = crew | forester | planner
pub Role is Json

// This is the first admin's rank. Each one who's added later has a higher one.
pub const admin_rank = 1

pub type Action =
  | set_growth
  | record_trees
  | erase_trees
  | record_refusals
  | manage_network
  | book_work
  | record_notices
  | manage_staff

table may(role: Role, action: Action) -> Bool {
  :crew     | :record_trees or :record_refusals   => true
  :forester | :set_growth or :record_trees        => true
  :planner  | :manage_network or :record_refusals => true
  :planner  | :book_work or :record_notices       => true
  _         | _                                   => false
}

pub fn allows(state: State, tx: Tx, action: Action) -> Bool {
  claim if action is :erase_trees { result == (tx.role >= admin_rank) }

  tx.role >= admin_rank or (state.roles.get(tx.user_id) is some(role) and may(role, action))
}

// Every change begins with this. `State.rules` refuses one that should have, and didn't.
pub fn permit(state: State, tx: Tx, action: Action) {
  if not allows(state, tx, action) {
    fail error.forbidden("your role can't do that", code: "not_allowed")
  }
}
