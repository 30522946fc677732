// How much may be stored.
part of state

// A request may go over one of these, and then gets 409 with its message.
fn guard_quotas(before: State, after: State, edit tx: Tx) {
  State { species, circuits, spans, trees, landowners, .. } = after
  tx.guard_rule("species quota", species.size() <= 2_000, message: "There are too many species.")
  tx.guard_rule("circuit quota", circuits.size() <= 10_000, message: "There are too many circuits.")
  tx.guard_rule("span quota", spans.size() <= 100_000, message: "There are too many spans.")
  tx.guard_rule("tree quota", trees.size() <= 500_000, message: "There are too many trees.")
  tx.guard_rule(
    "landowner quota",
    landowners.size() <= 200_000,
    message: "There are too many landowners.",
  )

  few_owners = landowners.all_changes(
    before.landowners,
    ((span, _), _, _) => landowners.count_under(span) <= 50,
  )
  tx.guard_rule("landowners of a span", few_owners, message: "The span has too many landowners.")

  few_trees = trees.all_changes(before.trees, ((span, _), _, _) => trees.count_under(span) <= 500)
  tx.guard_rule("trees of a span", few_trees, message: "The span has too many trees.")

  few_readings =
    trees.all_new_values(before.trees, stored => stored.readings.size, size => size <= 200)
  tx.guard_rule("readings of a tree", few_readings, message: "The tree has too many readings.")
}
