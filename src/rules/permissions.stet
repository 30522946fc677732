// Who may change each table.
part of state

inline fn only_permitted_staff_change_tables(before: State, after: State, tx: Tx) -> Bool {
  // A new table won't compile until it's listed here. Visits' bookings have a rule of their own.
  State {
    roles,
    species,
    circuits,
    spans,
    trees,
    landowners,
    refusals,
    trim_bookings,
    visit_bookings: _,
    told,
  } = after

  (access.allows(before, tx, :manage_staff) or is_same(roles, before.roles))
    and (access.allows(before, tx, :set_growth) or is_same(species, before.species))
    and (access.allows(before, tx, :manage_network)
      or (is_same(circuits, before.circuits)
        and is_same(spans, before.spans)
        and is_same(landowners, before.landowners)))
    and (access.allows(before, tx, :record_trees) or is_same(trees, before.trees))
    and (access.allows(before, tx, :record_refusals) or is_same(refusals, before.refusals))
    and (access.allows(before, tx, :book_work) or is_same(trim_bookings, before.trim_bookings))
    and (access.allows(before, tx, :record_notices) or is_same(told, before.told))
}

inline fn is_same<K: store.SavedKey, V: Copy + Owned + Equal, By: store.Indexes<K, V>>(
  table_now: store.Table<K, V, store.InMemory, By>,
  before: store.Table<K, V, store.InMemory, By>,
) -> Bool {
  table_now.all_changes(before, (_, _, _) => false)
}
