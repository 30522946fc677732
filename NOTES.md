# Notes

## Open questions about the spec

1. **What does bringing a circuit forward cost?** The spec doesn't say. The circuit's trim would be
   paid for anyway, so only the part of its cycle that's lost is charged: the trim's cost, times the
   days gained, over the days in the cycle. The trim may move to any day on which a span is due,
   with isolated visits for the spans due before it, and the cheapest day wins.
2. **What form does the extra growth after pruning take?** Here it's a percentage on top of the
   monthly rates, for a number of months after a tree's latest cut. Both are set for each species.
3. **Should a refusal change the choice between visits and a circuit trim?** Here it doesn't. The
   span is planned and costed as usual, and is marked with who refused.
4. **What if there's no time left to give notice?** Here the work isn't put off. The deadline for
   the notice is shown as it falls, even if that's in the past.
5. **Who uses one server?** Here it's one contractor, whose staff may all read everything.

## Rules that must always hold

1. **A span is due on the day that its first tree reaches the limit,** no later and no sooner.
2. **A new measurement replaces the prediction.** An older one that's entered late doesn't.
3. **A landowner's refusal never hides an overdue span.**
4. **Every span due within the year appears exactly once in the plan.**
5. **The plan never leaves a span past its due date to save money.** Within that, it takes the
   cheapest choice.
6. **Every landowner of a span in the plan has a deadline for notice,** a full notice period before
   the work.
7. **What a crew recorded isn't lost,** by a crash, or by the removal of its span or circuit, and
   only the right staff can change it.

## Other rules

- A month's growth is spread evenly over its days, with no rounding. A reading counts from the start
  of its day.
- A span is overdue from its due date on. One that was measured at the limit or inside it is due on
  the day of that reading. One with no trees, or whose trees never get there, has no due date.
- Of two readings on the same day, the one entered last wins. A reading can't be dated after today
  or before 1900. A wrong one can be withdrawn, unless it's the tree's only one.
- A new growth rate or limit changes every prediction that uses it, at once.
- A tree can't be recorded until its species has growth rates.
- A circuit's trim is scheduled for `cycle_months` after `last_trimmed_on`, or for today if that has
  passed. After a trim, a planner updates `last_trimmed_on`. That doesn't move any tree's due date:
  only a recorded cut or measurement does.
- The comparison covers the time up to the scheduled trim, even beyond this year, and counts one
  visit for each span that can't wait. `early_cost` is rounded down to a cent. A tie goes to the
  later day.
- A plan is worked out afresh on each request, so there's none for a past year. It lists each span's
  next work only, and a span comes back once its cuts are recorded. Overdue work is planned for today.
- A circuit's trim lists all of its spans, due or not, apart from those that need a visit first.
- A later year's plan also lists the work that's still to do before it. Its `cost` is just that
  year's visits and whole-circuit trims, at their full price.
- The service gives deadlines for notices, but doesn't send them or record that they were sent.
- A refusal stands until it's withdrawn or its landowner is removed.
- A circuit with spans, or a span with trees or landowners, can't be removed. Nor can a species or
  an admin. Removing a tree removes its readings.
- Ids have 1 to 40 lower-case letters, digits, hyphens or underscores, and names and other texts up
  to 200 bytes. A distance is up to 100 m, a month's growth up to 2 m, the extra growth up to 1,000%
  for 120 months, a cycle up to 600 months, a notice period up to 365 days and a cost up to a billion.
- A write gets 409 past 2,000 species, 10,000 circuits, 100,000 spans, 500,000 trees or 200,000
  landowners, or past 500 trees or 50 landowners on a span, or 200 readings of a tree.
