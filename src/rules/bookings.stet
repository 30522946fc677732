// When a visit's booking may end, and when it must. These check src/bookings.stet, so they mustn't
// call it.
part of state

inline fn only_planners_cuts_and_fellings_change_visits(
  before: State,
  after: State,
  tx: Tx,
) -> Bool {
  access.allows(before, tx, :book_work)
    or after.visit_bookings.all_changes(before.visit_bookings, (span, old_row, new_row) => {
      new_row is none
        and old_row is some(booking)
        and (records_cut(before, after, span, booking)
          or records_felling(before, after, span, booking))
    })
}

// Whether the change adds a cut to one of the span's trees, and that cut ends the booking.
inline fn records_cut(before: State, after: State, span: Code, booking: Booking) -> Bool {
  any_tree_change(before, after, (on_span, old_row, new_row) => {
    now = new_row else return false
    added = now.readings[now.readings.size - 1]
    is_new = now.readings.size > (old_row?.readings.size else 0)
    on_span == span and is_new and added.kind is :cut and added.on >= booking.made_on
  })
}

// Whether the change fells one of the span's trees, and that felling ends the booking.
inline fn records_felling(before: State, after: State, span: Code, booking: Booking) -> Bool {
  is_bare = not forecast.has_standing_tree(after, span)
  any_tree_change(before, after, (on_span, old_row, new_row) => {
    felled_on = newly_felled_on(old_row, new_row) else return false
    on_span == span and (booking.on <= felled_on or is_bare)
  })
}

// Whether any tree that changed passes the test, which is given its span and its old and new rows.
// The store can only ask about all of the changes, so this asks whether they don't all fail it.
inline fn any_tree_change(
  before: State,
  after: State,
  passes: fn(Code, Tree?, Tree?) -> Bool,
) -> Bool {
  not after.trees.all_changes(
    before.trees,
    ((span, _), old_row, new_row) => not passes(span, old_row, new_row),
  )
}

// Otherwise a crew would be sent out again, for work that's done.
inline fn fellings_end_finished_visits(before: State, after: State) -> Bool {
  after.trees.all_changes(before.trees, ((span, _), old_row, new_row) => {
    felled_on = newly_felled_on(old_row, new_row) else return true
    booking = after.visit_bookings.get(span) else return true
    booking.on > felled_on and forecast.has_standing_tree(after, span)
  })
}

// Returns the day of the felling, if this change marks the tree as felled.
inline fn newly_felled_on(was: Tree?, now: Tree?) -> Date? {
  if was?.felled is none { now?.felled?.on } else { none }
}
