// How a tree's record may change.
part of state

inline fn readings_are_only_removed_on_purpose(before: State, after: State) -> Bool {
  after.trees.all_changes(before.trees, ((span, _), old_row, new_row) => {
    match (old_row, new_row) {
      (none, _) => true
      (some(was), some(now)) => keeps_readings(was, now) or withdraws_one_reading(was, now)
      // A tree can be erased, but not along with its span.
      (some(_), none) => after.spans.has(span) or not before.spans.has(span)
    }
  })
}

fn keeps_readings(was: Tree, now: Tree) -> Bool {
  now.readings.size >= was.readings.size and now.readings[..was.readings.size] == was.readings
}

// A withdrawal does nothing else to the tree, so a correction can't pass for one.
fn withdraws_one_reading(was: Tree, now: Tree) -> Bool {
  now.species == was.species
    and now.label == was.label
    and now.readings.size == was.readings.size - 1
    and any at in 0..was.readings.size {
      now.readings[..at] == was.readings[..at] and now.readings[at..] == was.readings[at + 1..]
    }
}

inline fn felled_trees_stay_as_they_stood(before: State, after: State) -> Bool {
  after.trees.all_changes(before.trees, (_, old_row, new_row) => {
    match (old_row, new_row) {
      (some(was), some(now)) => keeps_felled_record(was, now)
      else => true
    }
  })
}

// Felling or restoring a tree changes nothing else about it, and nothing changes in between.
fn keeps_felled_record(was: Tree, now: Tree) -> Bool {
  match (was.felled, now.felled) {
    (none, none) => true
    (some(_), some(_)) => now == was
    else => now == Tree { ..was, felled: now.felled }
  }
}

inline fn only_admins_erase_and_only_felled_trees(before: State, after: State, tx: Tx) -> Bool {
  may_erase = access.allows(before, tx, :erase_trees)
  after.trees.all_changes(before.trees, (_, old_row, new_row) => {
    match (old_row, new_row) {
      (some(was), none) => may_erase and was.felled is not none
      else => true
    }
  })
}
