# Notes

## Open questions about the spec

1. **Should a withdrawn reading, or a felling that was undone, stay on record?** Here neither does.
   A crew member can still clear an overdue span by withdrawing the reading that made it so, unless
   it's the tree's only one. And restoring a tree forgets who felled it. Only the log has those.

## Rules that must always hold

1. **A span is due on the day that its first standing tree reaches the limit,** no later and no
   sooner.
2. **A new measurement replaces the prediction.** An older one that's entered late doesn't.
3. **A landowner's refusal never hides an overdue span.**
4. **Every span due within the year appears exactly once in the plan.**
5. **The plan never leaves a span past its due date to save money.** Within that, it takes the
   cheapest choice.
6. **A year's notices have every deadline, up to its end, for a span's next visit and its circuit's
   next trim,** whichever year the work is in, and no other. Each is a full notice period before the
   work.
7. **What a crew recorded isn't lost,** by a crash, or by the removal of its span or circuit, and
   only the right staff can change it.
8. **Felling and then restoring a tree changes no reading and no due date.** Only an admin can erase
   a tree, and only once it's felled.
9. **There's always an admin.** An admin can only be removed by one who was added later.

## Other rules

- One server is for one contractor, whose staff may all read everything but the list of accounts.
- The extra growth after pruning is a percentage on top of the monthly rates, for a number of months
  after a tree's latest cut. Both are set for each species.
- A month's growth is spread evenly over its days, with no rounding. A reading counts from the start
  of its day.
- A span is overdue from its due date on. One that was measured at the limit or inside it is due on
  the day of that reading, so measuring it again makes it look less overdue. One with no standing
  trees, or whose trees never get there, has no due date.
- Of two readings on the same day, the one entered last wins. A reading can't be dated after today
  or before 1900. A wrong one can be withdrawn, unless it's the tree's only one.
- A new growth rate or limit changes every prediction that uses it, at once.
- A tree can't be recorded until its species has growth rates.
- A felled tree keeps its readings, with the day that it was marked as felled and the name of who
  did that. It has no due date, and a span with only felled trees is in `spans_without_trees`.
- A felled tree can be restored or erased, and a standing one gets 409 for those. Any other write to
  a felled tree or its readings gets 409.
- A circuit's trim is scheduled for `cycle_months` after `last_trimmed_on`, or for today if that has
  passed. After a trim, a planner updates `last_trimmed_on`. That doesn't move any tree's due date:
  only a recorded cut or measurement does.
- Bringing a trim forward costs the part of its cycle that's lost: the trim's cost, times the days
  gained, over the days in the cycle. That's `early_cost`, and is rounded down to a cent. The trim may
  move to any day on which a span is due, with visits for the spans due before it. The cheapest day
  wins, and a tie goes to the later one.
- The comparison covers the time up to the scheduled trim, even beyond this year. It counts one
  visit for each span that can't wait, even if the span would regrow and need several.
- A refusal doesn't change the choice between visits and a trim. The span is planned and costed as
  usual, and is marked with who refused.
- Work isn't put off when there's no time left to give notice, and a trim may be brought forward
  into its notice period. The deadline is shown as it falls, even if that's in the past.
- A plan is worked out afresh on each request, so there's none for a past year. It lists each span's
  next work only, and a span comes back once its cuts are recorded. Overdue work is planned for today.
- A plan has only each circuit's next trim, so one on a 12-month cycle that's trimmed in 2027 adds
  nothing to 2028's `cost`.
- A circuit's trim lists all of its spans, due or not, apart from those that need a visit first.
- A later year's plan also lists the work that's still to do before it. Its `cost` is just that
  year's visits and whole-circuit trims, at their full price.
- Notices go by deadline, then day of work, span and landowner. `spans_without_landowners` has each
  span once that would have a notice if it had a landowner, by the day of its first work and then id.
- The service gives deadlines for notices, but doesn't send them or record that they were sent.
- A refusal stands until it's withdrawn or its landowner is removed, even if their name changes.
- A span's id is unique across circuits. A `PUT` that names another circuit moves the span there,
  with its trees and landowners.
- A circuit with spans, or a span with landowners or trees, even felled ones, can't be removed. Nor
  can a species. Erasing a tree erases its readings.
- An admin gets 403 for removing themselves, a later admin, or one who was added together with them,
  as all were who predate this rule. A removed admin's sessions end at once, and no restart brings
  them back. An admin can't be demoted.
- Ids have 1 to 40 lower-case letters, digits, hyphens or underscores, and names and other texts up
  to 200 bytes. A distance is up to 100 m, a month's growth up to 2 m, the extra growth up to 1,000%
  for 120 months, a cycle up to 600 months, a notice period up to 365 days and a cost up to a billion.
- A write gets 409 past 2,000 species, 10,000 circuits, 100,000 spans, 500,000 trees or 200,000
  landowners, or past 500 trees or 50 landowners on a span, or 200 readings of a tree. Felled trees
  count. After 200 readings even a cut is refused, until an old reading is withdrawn.
