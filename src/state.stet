// The stored data, and the rules that every change has to follow.
import server/saved_state { Tx }
import server/store
import ./access { Role }
import ./growth { Growth }
import ./network { Circuit, Code, Landowner, Refusal, Span }
import ./tree { Tree }

pub data SpanIndexes { circuit: store.Index<Text> }

pub SpanIndexes is store.Indexes<Code, Span> {
  fn add_keys(edit self, _id: Code, span: Span) { @circuit.add(span.circuit) }
}

pub type State {
  pub roles: store.Table<Text, Role> = store.Table(),  // by member id
  pub species: store.Table<Code, Growth> = store.Table(),
  pub circuits: store.Table<Code, Circuit> = store.Table(),
  pub spans: store.Table<Code, Span, store.InMemory, SpanIndexes> = store.Table(),
  pub trees: store.Table<(Code, Text), Tree> = store.Table(),            // by span and id
  pub landowners: store.Table<(Code, Code), Landowner> = store.Table(),  // by span and id
  pub refusals: store.Table<(Code, Code), Refusal> = store.Table(),      // by span and landowner
}

pub State is store.Tables

pub const database = saved_state.Database<State>.new()

pub State is saved_state.Stored {
  keeps_members = true

  fn rules(before: State, after: State, edit tx: Tx) {
    // A new table won't compile until it's listed here.
    State { roles, species, circuits, spans, trees, landowners, refusals } = after

    is_permitted = (access.allows(before, tx, :manage_staff) or is_same(roles, before.roles))
      and (access.allows(before, tx, :set_growth) or is_same(species, before.species))
      and (access.allows(before, tx, :manage_network)
        or (is_same(circuits, before.circuits)
          and is_same(spans, before.spans)
          and is_same(landowners, before.landowners)))
      and (access.allows(before, tx, :record_trees) or is_same(trees, before.trees))
      and (access.allows(before, tx, :record_refusals) or is_same(refusals, before.refusals))
    kept_permissions = tx.keeps_rule("only the right staff change a table", is_permitted)
    proved require kept_permissions

    // A plan goes through the circuits, so it would miss a span that had none.
    has_circuit = spans.all_new_values(before.spans, span => span.circuit, id => circuits.has(id))
      and circuits.all_changes(
        before.circuits,
        (id, _, _) => circuits.has(id) or spans.count_by(it => it.circuit, id) == 0,
      )
    kept_circuits = tx.keeps_rule("every span is on a circuit", has_circuit)
    proved require kept_circuits

    has_span = trees.all_changes(
      before.trees,
      ((span, _), old_row, _) => old_row is not none or spans.has(span),
    )
      and landowners.all_changes(
        before.landowners,
        ((span, _), old_row, _) => old_row is not none or spans.has(span),
      )
      and spans.all_changes(before.spans, (id, _, _) => {
        spans.has(id) or (trees.count_under(id) == 0 and landowners.count_under(id) == 0)
      })

    kept_spans = tx.keeps_rule("every tree and landowner is on a span", has_span)
    proved require kept_spans

    has_rates = trees.all_new_values(before.trees, stored => stored.species, id => species.has(id))
      and species.all_changes(before.species, (id, _, _) => species.has(id))
    kept_rates = tx.keeps_rule("every tree's species has growth rates", has_rates)
    proved require kept_rates

    has_owner = refusals.all_changes(
      before.refusals,
      (key, _, refusal) => refusal is none or landowners.has(key),
    )
      and landowners.all_changes(
        before.landowners,
        (key, _, _) => landowners.has(key) or not refusals.has(key),
      )
    kept_owners = tx.keeps_rule("every refusal is a landowner's", has_owner)
    proved require kept_owners

    has_history = trees.all_changes(before.trees, ((span, _), old_row, new_row) => {
      match (old_row, new_row) {
        (none, _) => true
        (some(was), some(now)) => keeps_readings(was, now) or withdraws_one_reading(was, now)
        // A tree can be erased, but not along with its span.
        (some(_), none) => spans.has(span) or not before.spans.has(span)
      }
    })

    kept_history = tx.keeps_rule("what a crew recorded is only removed on purpose", has_history)
    proved require kept_history

    is_intact = trees.all_changes(before.trees, (_, old_row, new_row) => {
      match (old_row, new_row) {
        (some(was), some(now)) => keeps_felled_record(was, now)
        else => true
      }
    })

    kept_felled = tx.keeps_rule("a felled tree is kept as it stood", is_intact)
    proved require kept_felled

    may_erase = access.allows(before, tx, :erase_trees)
    is_erased_rightly = trees.all_changes(before.trees, (_, old_row, new_row) => {
      match (old_row, new_row) {
        (some(was), none) => may_erase and was.felled is not none
        else => true
      }
    })

    kept_trees = tx.keeps_rule("only an admin erases a tree, once it's felled", is_erased_rightly)
    proved require kept_trees

    guard_quotas(before, after, edit tx)
  }
}

fn keeps_readings(was: Tree, now: Tree) -> Bool {
  now.readings.size >= was.readings.size and now.readings[..was.readings.size] == was.readings
}

// A withdrawal does nothing else to the tree, so a correction can't pass for one.
fn withdraws_one_reading(was: Tree, now: Tree) -> Bool {
  now.species == was.species
    and now.label == was.label
    and now.readings.size == was.readings.size - 1
    and any at in 0..was.readings.size {
      now.readings[..at] == was.readings[..at] and now.readings[at..] == was.readings[at + 1..]
    }
}

// Felling or restoring a tree changes nothing else about it, and nothing changes in between.
fn keeps_felled_record(was: Tree, now: Tree) -> Bool {
  match (was.felled, now.felled) {
    (none, none) => true
    (some(_), some(_)) => now == was
    else => now == Tree { ..was, felled: now.felled }
  }
}

// A request may go over one of these, and then gets 409 with its message.
fn guard_quotas(before: State, after: State, edit tx: Tx) {
  State { species, circuits, spans, trees, landowners, .. } = after
  tx.guard_rule("species quota", species.size() <= 2_000, message: "There are too many species.")
  tx.guard_rule("circuit quota", circuits.size() <= 10_000, message: "There are too many circuits.")
  tx.guard_rule("span quota", spans.size() <= 100_000, message: "There are too many spans.")
  tx.guard_rule("tree quota", trees.size() <= 500_000, message: "There are too many trees.")
  tx.guard_rule(
    "landowner quota",
    landowners.size() <= 200_000,
    message: "There are too many landowners.",
  )

  few_owners = landowners.all_changes(
    before.landowners,
    ((span, _), _, _) => landowners.count_under(span) <= 50,
  )
  tx.guard_rule("landowners of a span", few_owners, message: "The span has too many landowners.")

  few_trees = trees.all_changes(before.trees, ((span, _), _, _) => trees.count_under(span) <= 500)
  tx.guard_rule("trees of a span", few_trees, message: "The span has too many trees.")

  few_readings =
    trees.all_new_values(before.trees, stored => stored.readings.size, size => size <= 200)
  tx.guard_rule("readings of a tree", few_readings, message: "The tree has too many readings.")
}

inline fn is_same<K: store.SavedKey, V: Copy + Owned + Equal, By: store.Indexes<K, V>>(
  table_now: store.Table<K, V, store.InMemory, By>,
  before: store.Table<K, V, store.InMemory, By>,
) -> Bool {
  table_now.all_changes(before, (_, _, _) => false)
}
