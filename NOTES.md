# Notes

## Open questions about the spec

1. **What does bringing a circuit forward cost?** The spec doesn't say. The circuit's trim would be
   paid for anyway, so only the part of its cycle that's lost is charged: the trim's cost, times the
   days gained, over the days in the cycle. The trim may move to any day on which a span is due,
   with isolated visits for the spans due before it, and the cheapest day wins. A span counts as
   one visit even if it would regrow and need several, which favours visits. Counting more needs
   the clearance that a cut is expected to leave.
2. **What form does the extra growth after pruning take?** Here it's a percentage on top of the
   monthly rates, for a number of months after a tree's latest cut. Both are set for each species.
3. **Should a refusal change the choice between visits and a circuit trim?** Here it doesn't. The
   span is planned and costed as usual, and is marked with who refused. So a whole circuit can be
   brought forward for the sake of one span that the crew can't enter.
4. **What if there's no time left to give notice?** Here the work isn't put off. The deadline for
   the notice is shown as it falls, even if that's in the past. One overdue span can bring its whole
   circuit forward to today, to save a little, and then no landowner on it can be told in time. The
   alternative is to visit that span, and never bring a trim forward into its notice period.
5. **Who uses one server?** Here it's one contractor, whose staff may all read everything.
6. **Does a notice belong to the year of the work, or of its deadline?** Here it's the year of the
   work. With 60 days' notice, work on 2028-01-11 has a deadline of 2027-11-12, which isn't in 2027's
   notices. A planner who reads only that list misses it. The list could take in every deadline that
   falls by the end of its year.
7. **Should a plan look beyond each span's and circuit's next work?** Here it doesn't. A circuit on
   a 12-month cycle that's trimmed in 2027 adds nothing to 2028's `cost`, so that isn't a budget.
   And if a span is visited shortly before its circuit's trim, its landowners' deadline for that
   trim appears only once the cut is recorded, when it may have passed.
8. **Should a removal be kept on record?** Here any crew member can remove a tree, and its readings
   go for good. If it made its span overdue, the span leaves the overdue list, and only the log says
   who did it. The alternative is to mark the tree as felled.
9. **How does an admin lose access?** Here they can't. Starting with a new `ADMIN_NAME` adds a second
   admin, who can't remove or demote the first, even one who has left or whose password was stolen.
10. **Are 200 readings enough for a tree?** That's 16 years of monthly ones. After that, even a cut
    is refused, and the span stays overdue until an old reading is withdrawn.

## Rules that must always hold

1. **A span is due on the day that its first tree reaches the limit,** no later and no sooner.
2. **A new measurement replaces the prediction.** An older one that's entered late doesn't.
3. **A landowner's refusal never hides an overdue span.**
4. **Every span due within the year appears exactly once in the plan.**
5. **The plan never leaves a span past its due date to save money.** Within that, it takes the
   cheapest choice.
6. **Every landowner of a span in the plan has a deadline for notice,** a full notice period before
   the work.
7. **What a crew recorded isn't lost,** by a crash, or by the removal of its span or circuit, and
   only the right staff can change it.

## Other rules

- A month's growth is spread evenly over its days, with no rounding. A reading counts from the start
  of its day.
- A span is overdue from its due date on. One that was measured at the limit or inside it is due on
  the day of that reading, so measuring it again makes it look less overdue. One with no trees, or
  whose trees never get there, has no due date.
- Of two readings on the same day, the one entered last wins. A reading can't be dated after today
  or before 1900. A wrong one can be withdrawn, unless it's the tree's only one.
- A new growth rate or limit changes every prediction that uses it, at once.
- A tree can't be recorded until its species has growth rates.
- A circuit's trim is scheduled for `cycle_months` after `last_trimmed_on`, or for today if that has
  passed. After a trim, a planner updates `last_trimmed_on`. That doesn't move any tree's due date:
  only a recorded cut or measurement does.
- The comparison covers the time up to the scheduled trim, even beyond this year, and counts one
  visit for each span that can't wait. `early_cost` is rounded down to a cent. A tie goes to the
  later day.
- A plan is worked out afresh on each request, so there's none for a past year. It lists each span's
  next work only, and a span comes back once its cuts are recorded. Overdue work is planned for today.
- A circuit's trim lists all of its spans, due or not, apart from those that need a visit first.
- A later year's plan also lists the work that's still to do before it. Its `cost` is just that
  year's visits and whole-circuit trims, at their full price.
- The service gives deadlines for notices, but doesn't send them or record that they were sent.
- A refusal stands until it's withdrawn or its landowner is removed, even if their name changes.
- A span's id is unique across circuits. A `PUT` that names another circuit moves the span there,
  with its trees and landowners.
- A circuit with spans, or a span with trees or landowners, can't be removed. Nor can a species or
  an admin. Removing a tree removes its readings.
- Ids have 1 to 40 lower-case letters, digits, hyphens or underscores, and names and other texts up
  to 200 bytes. A distance is up to 100 m, a month's growth up to 2 m, the extra growth up to 1,000%
  for 120 months, a cycle up to 600 months, a notice period up to 365 days and a cost up to a billion.
- A write gets 409 past 2,000 species, 10,000 circuits, 100,000 spans, 500,000 trees or 200,000
  landowners, or past 500 trees or 50 landowners on a span, or 200 readings of a tree.
