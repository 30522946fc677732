// No row is saved without the one that it belongs to, or left behind by it.
part of state

// A plan goes through the circuits, so it would miss a span that had none.
inline fn spans_have_circuits(before: State, after: State) -> Bool {
  State { circuits, spans, .. } = after
  spans.all_new_values(before.spans, span => span.circuit, id => circuits.has(id))
    and circuits.all_changes(
      before.circuits,
      (id, _, _) => circuits.has(id) or spans.count_by(it => it.circuit, id) == 0,
    )
}

inline fn trees_and_landowners_have_spans(before: State, after: State) -> Bool {
  State { spans, trees, landowners, .. } = after
  trees.all_changes(before.trees, ((span, _), old_row, _) => old_row is not none or spans.has(span))
    and landowners.all_changes(
      before.landowners,
      ((span, _), old_row, _) => old_row is not none or spans.has(span),
    )
    and spans.all_changes(before.spans, (id, _, _) => {
      spans.has(id) or (trees.count_under(id) == 0 and landowners.count_under(id) == 0)
    })
}

inline fn trees_have_growth_rates(before: State, after: State) -> Bool {
  State { species, trees, .. } = after
  trees.all_new_values(before.trees, stored => stored.species, id => species.has(id))
    and species.all_changes(before.species, (id, _, _) => species.has(id))
}

inline fn refusals_have_landowners(before: State, after: State) -> Bool {
  belongs_to(after.refusals, before.refusals, after.landowners, before.landowners)
}

inline fn letters_have_landowners(before: State, after: State) -> Bool {
  belongs_to(after.told, before.told, after.landowners, before.landowners)
}

// One that was left behind would pass to the next circuit or span with that id.
inline fn bookings_have_circuits_or_spans(before: State, after: State) -> Bool {
  belongs_to(after.trim_bookings, before.trim_bookings, after.circuits, before.circuits)
    and belongs_to(after.visit_bookings, before.visit_bookings, after.spans, before.spans)
}

// Whether the change leaves no row without the parent that has the same key.
inline fn belongs_to<K: store.SavedKey, V: Copy + Owned + Equal, P: Copy + Owned + Equal, By: store.Indexes<K, P>>(
  rows: store.Table<K, V>,
  rows_before: store.Table<K, V>,
  parents: store.Table<K, P, store.InMemory, By>,
  parents_before: store.Table<K, P, store.InMemory, By>,
) -> Bool {
  rows.all_changes(rows_before, (key, _, row) => row is none or parents.has(key))
    and parents.all_changes(parents_before, (key, _, _) => parents.has(key) or not rows.has(key))
}
