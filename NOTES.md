# Notes

## Open questions about the spec

There are none.

## Rules that must always hold

1. **A span is due on the day that its first standing tree reaches the limit,** no later and no
   sooner.
2. **A new measurement replaces the prediction.** An older one that's entered late doesn't.
3. **A landowner's refusal never hides an overdue span.**
4. **Every span due within the year appears exactly once in the plan.**
5. **The plan never leaves a span past its due date to save money.** Within that, a trim that
   isn't booked is on the cheapest day that's allowed. It's only brought forward to a day at least
   `notice_days` away.
6. **A year's notices have every deadline, up to its end, for a span's next visit and its circuit's
   next trim,** whichever year the work is in, and no other. Each is a full notice period before the
   work.
7. **What a crew recorded isn't lost,** by a crash, or by the removal of its span or circuit, and
   only the right staff can change it.
8. **Felling and then restoring a tree changes no reading and no due date.** Only an admin can erase
   a tree, and only once it's felled.
9. **There's always an admin.** An admin can only be removed by one who was added later.
10. **A booking never delays a span past its due date, or hides it.** If it's overdue, it's planned
    for today.
11. **A booked trim doesn't move** until a planner changes it or its day has passed.
12. **Nobody is shown as told of work that they weren't told of.**
13. **A visit is on a weekend only if its booking puts it there, or it can't be moved.**
14. **A visit has the same day in the plan and in its landowners' notices.**
15. **The passing of time alone never turns a `short` notice into a `sent` one.**
16. **No restart brings back a removed admin,** however their name is spelled.
17. **Nobody is shown as told by a letter that was recorded under another name.**
18. **Correcting a letter's date never changes who was told, or of what.**
19. **A felling leaves no finished visit booked.** It ends its span's visit booking if the booked day
    is today or has passed, or if no tree is left standing there.

## Other rules

- One server is for one contractor, whose staff may all read everything but the list of accounts.
- The extra growth after pruning is a percentage on top of the monthly rates, for a number of months
  after a tree's latest cut. Both are set for each species.
- A month's growth is spread evenly over its days, with no rounding. A reading counts from the start
  of its day.
- A span is overdue from its due date on. One that was measured at the limit or inside it is due on
  the day of that reading, so measuring it again makes it look less overdue. One with no standing
  trees, or whose trees never get there, has no due date.
- Of two readings on the same day, the one entered last wins. A reading can't be dated after today
  or before 1900. A wrong one can be withdrawn, unless it's the tree's only one.
- A withdrawn reading, or a felling that was undone, stays off the record. Each withdrawal logs one
  line, with the caller's name, the span, the tree's id, and the reading's kind, date and clearance.
- A new growth rate or limit changes every prediction that uses it, at once.
- A tree can't be recorded until its species has growth rates.
- A felled tree keeps its readings, with the day that it was marked as felled and the name of who
  did that. It has no due date, and a span with only felled trees is in `spans_without_trees`.
- A felled tree can be restored or erased, and a standing one gets 409 for those. Any other write to
  a felled tree or its readings gets 409.
- A circuit's trim is scheduled for `cycle_months` after `last_trimmed_on`, or for today if that has
  passed. After a trim, a planner updates `last_trimmed_on`. That doesn't move any tree's due date:
  only a recorded cut or measurement does.
- Bringing a trim forward costs the part of its cycle that's lost: the trim's cost, times the days
  gained, over the days in the cycle. That's `early_cost`, and is rounded down to a cent. The trim may
  move to any day by which a span needs work, if that's at least `notice_days` away, with visits for
  the spans that need it sooner. The cheapest day wins, and a tie goes to the later one. If there's
  no such day before the scheduled trim, `bring_forward` is null.
- The comparison covers the time up to the scheduled trim, even beyond this year. It counts one
  visit for each span that can't wait, even if the span would regrow and need several.
- A refusal doesn't change the choice between visits and a trim. The span is planned and costed as
  usual, and is marked with who refused.
- A visit, or a scheduled or booked trim, isn't put off when there's no time left to give notice. The
  deadline is shown as it falls, even if that's in the past.
- A trim or a visit can be booked for any day from today to the end of 2999, which replaces any
  booking that it had. Once that day has passed, the work is planned for today.
- A booked trim is on its day whatever it costs, even after the cycle ends, and the spans that can't
  wait get visits. The `booked` quote prices it, with an `early_cost` that's never negative. The other
  two quotes ignore the trim's booking.
- A booked span needs work by its booked day or its due date, whichever is sooner, and a trim by then
  takes the visit's place. A work line's `booked_on` is the booking for its own method.
- A visit that would fall on a Saturday or a Sunday moves to the Friday before, even if that leaves
  no time for notice. It stays if that Friday has passed, or if it's booked for its day or an earlier
  one. It never waits until Monday past its due date. There are no holidays, and trims don't move.
- A moved visit's `notify_by`, its place in each list, and the year of its plan and `cost` follow
  from its new day. Whether a span gets a visit, and each comparison, go by the day that it moved from.
- A trim's booking ends when `last_trimmed_on` is changed to a date no earlier than the day when the
  booking was made. A visit's ends when a cut with such a date is recorded on the span, even as a new
  tree's first reading. A felling can end it too, by rule 19. Withdrawing the cut or restoring the tree
  doesn't bring the booking back. Otherwise a booking stays with its circuit or span, and is removed
  with it. A span without standing trees can still be booked.
- A plan is worked out afresh on each request, so there's none for a past year. It lists each span's
  next work only, and a span comes back once its cuts are recorded. Overdue work is planned for today.
- A plan has only each circuit's next trim, so one on a 12-month cycle that's trimmed in 2027 adds
  nothing to 2028's `cost`.
- A circuit's trim lists all of its spans, due or not, apart from those that need a visit first.
- A later year's plan also lists the work that's still to do before it. Its `cost` is just that
  year's visits and whole-circuit trims, at their full price.
- Notices go by deadline, then day of work, span and landowner. `spans_without_landowners` has each
  span once that would have a notice if it had a landowner, by the day of its first work and then id.
- The service doesn't send notices. A planner records that everyone who's now a landowner on a circuit
  or a span was told of its booked work. `work_on` gets 409 unless it's the booked day, and `sent_on`
  is from 1900 to today. Someone who was already told of that method and day keeps their `sent_on`,
  and `recorded` counts the others.
- A correction's `replaces` may be any date, but a null gets 400. `recorded` counts the letters that had
  that date, even if `sent_on` is the same one.
- A landowner keeps their latest record for each method, until it's forgotten, their name changes or
  they're removed.
- A notice's `sent_on` is null unless the landowner's record has its method and day of work. If that
  work's booked day has passed, the booked day counts instead. Its `status` is `sent` if it was sent at
  least `notice_days` before the day that counts, and `short` if later. If it's unsent, it's `missed`
  once `notify_by` is before today, and `unsent` until then. Sent notices stay listed.
- A record names no circuit, so a span that moves to a circuit that's trimmed on the same day keeps
  its landowners as told.
- A refusal stands until it's withdrawn or its landowner is removed, even if their name changes.
- A span's id is unique across circuits. A `PUT` that names another circuit moves the span there,
  with its trees and landowners.
- A circuit with spans, or a span with landowners or trees, even felled ones, can't be removed. Nor
  can a species. Erasing a tree erases its readings.
- An admin gets 403 for removing themselves, a later admin, or one who was added together with them,
  as all were who predate this rule. A removed admin's sessions end at once. An admin can't be
  demoted.
- Ids have 1 to 40 lower-case letters, digits, hyphens or underscores, and names and other texts up
  to 200 bytes. A distance is up to 100 m, a month's growth up to 2 m, the extra growth up to 1,000%
  for 120 months, a cycle up to 600 months, a notice period up to 365 days and a cost up to a billion.
- A write gets 409 past 2,000 species, 10,000 circuits, 100,000 spans, 500,000 trees or 200,000
  landowners, or past 500 trees or 50 landowners on a span, or 200 readings of a tree. Felled trees
  count. After 200 readings even a cut is refused, until an old reading is withdrawn.
