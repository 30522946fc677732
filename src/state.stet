// The stored data, and the rules that every change has to follow.
import time { Date }
import server/saved_state { Tx }
import server/store
import ./access { Role }
import ./bookings { Booking }
import ./forecast
import ./growth { Growth }
import ./letters { Letter, Told }
import ./network { Circuit, Code, Landowner, Refusal, Span }
import ./tree { Tree }

pub data SpanIndexes { circuit: store.Index<Text> }

pub SpanIndexes is store.Indexes<Code, Span> {
  fn add_keys(edit self, _id: Code, span: Span) { @circuit.add(span.circuit) }
}

pub type State {
  pub roles: store.Table<Text, Role> = store.Table(),  // by member id
  pub species: store.Table<Code, Growth> = store.Table(),
  pub circuits: store.Table<Code, Circuit> = store.Table(),
  pub spans: store.Table<Code, Span, store.InMemory, SpanIndexes> = store.Table(),
  pub trees: store.Table<(Code, Text), Tree> = store.Table(),            // by span and id
  pub landowners: store.Table<(Code, Code), Landowner> = store.Table(),  // by span and id
  pub refusals: store.Table<(Code, Code), Refusal> = store.Table(),      // by span and landowner
  pub trim_bookings: store.Table<Code, Booking> = store.Table(),         // by circuit
  pub visit_bookings: store.Table<Code, Booking> = store.Table(),        // by span
  pub told: store.Table<(Code, Code), Told> = store.Table(),             // by span and landowner
}

pub State is store.Tables

pub fn State.booked_trim(self, circuit: Code) -> Date? { @trim_bookings.get(circuit)?.on }
pub fn State.booked_visit(self, span: Code) -> Date? { @visit_bookings.get(span)?.on }

pub const database = saved_state.Database<State>.new()

pub State is saved_state.Stored {
  keeps_members = true

  fn rules(before: State, after: State, edit tx: Tx) {
    // A new table won't compile until it's listed here.
    State {
      roles,
      species,
      circuits,
      spans,
      trees,
      landowners,
      refusals,
      trim_bookings,
      visit_bookings,
      told,
    } = after

    is_permitted = (access.allows(before, tx, :manage_staff) or is_same(roles, before.roles))
      and (access.allows(before, tx, :set_growth) or is_same(species, before.species))
      and (access.allows(before, tx, :manage_network)
        or (is_same(circuits, before.circuits)
          and is_same(spans, before.spans)
          and is_same(landowners, before.landowners)))
      and (access.allows(before, tx, :record_trees) or is_same(trees, before.trees))
      and (access.allows(before, tx, :record_refusals) or is_same(refusals, before.refusals))
      and (access.allows(before, tx, :book_work) or is_same(trim_bookings, before.trim_bookings))
      and (access.allows(before, tx, :record_notices) or is_same(told, before.told))
    kept_permissions = tx.keeps_rule("only the right staff change a table", is_permitted)
    proved require kept_permissions

    is_planners = access.allows(before, tx, :book_work)
      or visit_bookings.all_changes(before.visit_bookings, (span, old_row, new_row) => {
        new_row is none
          and old_row is some(booking)
          and (records_cut(before, after, span, booking)
            or records_felling(before, after, span, booking))
      })

    kept_visits =
      tx.keeps_rule("only a planner, a cut or a felling changes a visit's booking", is_planners)
    proved require kept_visits

    // Otherwise a crew would be sent out again, for work that's done.
    has_work_left = trees.all_changes(before.trees, ((span, _), old_row, new_row) => {
      felled_on = newly_felled_on(old_row, new_row) else return true
      booking = visit_bookings.get(span) else return true
      booking.on > felled_on and forecast.has_standing_tree(after, span)
    })

    kept_work =
      tx.keeps_rule("a felling only leaves a later visit booked, to a standing tree", has_work_left)
    proved require kept_work

    // A plan goes through the circuits, so it would miss a span that had none.
    has_circuit = spans.all_new_values(before.spans, span => span.circuit, id => circuits.has(id))
      and circuits.all_changes(
        before.circuits,
        (id, _, _) => circuits.has(id) or spans.count_by(it => it.circuit, id) == 0,
      )
    kept_circuits = tx.keeps_rule("every span is on a circuit", has_circuit)
    proved require kept_circuits

    has_span = trees.all_changes(
      before.trees,
      ((span, _), old_row, _) => old_row is not none or spans.has(span),
    )
      and landowners.all_changes(
        before.landowners,
        ((span, _), old_row, _) => old_row is not none or spans.has(span),
      )
      and spans.all_changes(before.spans, (id, _, _) => {
        spans.has(id) or (trees.count_under(id) == 0 and landowners.count_under(id) == 0)
      })

    kept_spans = tx.keeps_rule("every tree and landowner is on a span", has_span)
    proved require kept_spans

    has_rates = trees.all_new_values(before.trees, stored => stored.species, id => species.has(id))
      and species.all_changes(before.species, (id, _, _) => species.has(id))
    kept_rates = tx.keeps_rule("every tree's species has growth rates", has_rates)
    proved require kept_rates

    has_owner = belongs_to(refusals, before.refusals, landowners, before.landowners)
    kept_owners = tx.keeps_rule("every refusal is a landowner's", has_owner)
    proved require kept_owners

    has_reader = belongs_to(told, before.told, landowners, before.landowners)
    kept_readers = tx.keeps_rule("every letter is a landowner's", has_reader)
    proved require kept_readers

    // A sale can't be told from a corrected spelling, so any new name counts as someone else.
    is_same_reader = landowners.all_changes(before.landowners, (key, old_row, new_row) => {
      old_row?.name == new_row?.name or not told.has(key)
    })

    kept_names = tx.keeps_rule("no letter passes to another name", is_same_reader)
    proved require kept_names

    was_booked = told.all_changes(before.told, ((span, _), old_row, new_row) => {
      now = new_row else return true
      (now.visit == old_row?.visit or is_for(now.visit, visit_bookings.get(span)))
        and (now.circuit_trim == old_row?.circuit_trim
          or spans.get(span) is some(stored)
            and is_for(now.circuit_trim, trim_bookings.get(stored.circuit)))
    })

    kept_letters = tx.keeps_rule("a letter is only recorded for the booked day", was_booked)
    proved require kept_letters

    // One that was left behind would pass to the next circuit or span with that id.
    has_work = belongs_to(trim_bookings, before.trim_bookings, circuits, before.circuits)
      and belongs_to(visit_bookings, before.visit_bookings, spans, before.spans)
    kept_bookings = tx.keeps_rule("every booking is a circuit's or a span's", has_work)
    proved require kept_bookings

    has_history = trees.all_changes(before.trees, ((span, _), old_row, new_row) => {
      match (old_row, new_row) {
        (none, _) => true
        (some(was), some(now)) => keeps_readings(was, now) or withdraws_one_reading(was, now)
        // A tree can be erased, but not along with its span.
        (some(_), none) => spans.has(span) or not before.spans.has(span)
      }
    })

    kept_history = tx.keeps_rule("what a crew recorded is only removed on purpose", has_history)
    proved require kept_history

    is_intact = trees.all_changes(before.trees, (_, old_row, new_row) => {
      match (old_row, new_row) {
        (some(was), some(now)) => keeps_felled_record(was, now)
        else => true
      }
    })

    kept_felled = tx.keeps_rule("a felled tree is kept as it stood", is_intact)
    proved require kept_felled

    may_erase = access.allows(before, tx, :erase_trees)
    is_erased_rightly = trees.all_changes(before.trees, (_, old_row, new_row) => {
      match (old_row, new_row) {
        (some(was), none) => may_erase and was.felled is not none
        else => true
      }
    })

    kept_trees = tx.keeps_rule("only an admin erases a tree, once it's felled", is_erased_rightly)
    proved require kept_trees

    guard_quotas(before, after, edit tx)
  }
}

// Whether the change adds a cut to one of the span's trees, and that cut ends the booking.
inline fn records_cut(before: State, after: State, span: Code, booking: Booking) -> Bool {
  not after.trees.all_changes(before.trees, ((on_span, _), old_row, new_row) => {
    now = new_row else return true
    added = now.readings[now.readings.size - 1]
    is_new = now.readings.size > (old_row?.readings.size else 0)
    not (on_span == span and is_new and added.kind is :cut and added.on >= booking.made_on)
  })
}

// Whether the change fells one of the span's trees, and that felling ends the booking.
inline fn records_felling(before: State, after: State, span: Code, booking: Booking) -> Bool {
  is_bare = not forecast.has_standing_tree(after, span)
  not after.trees.all_changes(before.trees, ((on_span, _), old_row, new_row) => {
    felled_on = newly_felled_on(old_row, new_row) else return true
    not (on_span == span and (booking.on <= felled_on or is_bare))
  })
}

// Returns the day of the felling, if this change marks the tree as felled.
inline fn newly_felled_on(was: Tree?, now: Tree?) -> Date? {
  if was?.felled is none { now?.felled?.on } else { none }
}

fn is_for(letter: Letter?, booking: Booking?) -> Bool {
  booking is some(booked) and letter?.work_on == booked.on
}

fn keeps_readings(was: Tree, now: Tree) -> Bool {
  now.readings.size >= was.readings.size and now.readings[..was.readings.size] == was.readings
}

// A withdrawal does nothing else to the tree, so a correction can't pass for one.
fn withdraws_one_reading(was: Tree, now: Tree) -> Bool {
  now.species == was.species
    and now.label == was.label
    and now.readings.size == was.readings.size - 1
    and any at in 0..was.readings.size {
      now.readings[..at] == was.readings[..at] and now.readings[at..] == was.readings[at + 1..]
    }
}

// Felling or restoring a tree changes nothing else about it, and nothing changes in between.
fn keeps_felled_record(was: Tree, now: Tree) -> Bool {
  match (was.felled, now.felled) {
    (none, none) => true
    (some(_), some(_)) => now == was
    else => now == Tree { ..was, felled: now.felled }
  }
}

// A request may go over one of these, and then gets 409 with its message.
fn guard_quotas(before: State, after: State, edit tx: Tx) {
  State { species, circuits, spans, trees, landowners, .. } = after
  tx.guard_rule("species quota", species.size() <= 2_000, message: "There are too many species.")
  tx.guard_rule("circuit quota", circuits.size() <= 10_000, message: "There are too many circuits.")
  tx.guard_rule("span quota", spans.size() <= 100_000, message: "There are too many spans.")
  tx.guard_rule("tree quota", trees.size() <= 500_000, message: "There are too many trees.")
  tx.guard_rule(
    "landowner quota",
    landowners.size() <= 200_000,
    message: "There are too many landowners.",
  )

  few_owners = landowners.all_changes(
    before.landowners,
    ((span, _), _, _) => landowners.count_under(span) <= 50,
  )
  tx.guard_rule("landowners of a span", few_owners, message: "The span has too many landowners.")

  few_trees = trees.all_changes(before.trees, ((span, _), _, _) => trees.count_under(span) <= 500)
  tx.guard_rule("trees of a span", few_trees, message: "The span has too many trees.")

  few_readings =
    trees.all_new_values(before.trees, stored => stored.readings.size, size => size <= 200)
  tx.guard_rule("readings of a tree", few_readings, message: "The tree has too many readings.")
}

inline fn is_same<K: store.SavedKey, V: Copy + Owned + Equal, By: store.Indexes<K, V>>(
  table_now: store.Table<K, V, store.InMemory, By>,
  before: store.Table<K, V, store.InMemory, By>,
) -> Bool {
  table_now.all_changes(before, (_, _, _) => false)
}

// Whether the change leaves no row without the parent that has the same key.
inline fn belongs_to<K: store.SavedKey, V: Copy + Owned + Equal, P: Copy + Owned + Equal, By: store.Indexes<K, P>>(
  rows: store.Table<K, V>,
  rows_before: store.Table<K, V>,
  parents: store.Table<K, P, store.InMemory, By>,
  parents_before: store.Table<K, P, store.InMemory, By>,
) -> Bool {
  rows.all_changes(rows_before, (key, _, row) => row is none or parents.has(key))
    and parents.all_changes(parents_before, (key, _, _) => parents.has(key) or not rows.has(key))
}
