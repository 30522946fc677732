# Notes

## Rules that must always hold

1. **A span is due on the day that its first standing tree reaches the limit,** no later and no
   sooner.
2. **A new measurement replaces the prediction.** An older one that's entered late doesn't.
3. **Every span due within the year appears exactly once in the plan.**
4. **No refusal, booking or saving hides an overdue span, or delays a span past its due date.** If
   it's overdue, it's planned for today.
5. **A trim is on its booked day, or else on the cheapest day that's allowed.** A booked one doesn't
   move until a planner changes it or its day has passed. Any other is only brought forward to a day
   at least `notice_days` away.
6. **A visit is on a weekend only if its booking puts it there, or it can't be moved.**
7. **A year's notices have every deadline, up to its end, for a span's next visit and its circuit's
   next trim,** whichever year the work is in, and no other. Each is a full notice period before the
   work, and a visit has the same day there as in the plan.
8. **Nobody is shown as told of work that they weren't told of.** So no letter passes to another name,
   and correcting a letter's date never changes who was told, or of what.
9. **The passing of time alone never turns a `short` notice into a `sent` one.**
10. **What a crew recorded isn't lost,** by a crash, or by the removal of its span or circuit, and
    only the right staff can change it. Felling and then restoring a tree changes no reading and no
    due date. Only an admin can erase a tree, and only once it's felled.
11. **A felling leaves no finished visit booked.** It ends its span's visit booking if the booked day
    is today or has passed, or if no tree is left standing there.
12. **There's always an admin, and a removed one stays out.** An admin can only be removed by one who
    was added later, and no restart brings them back, however their name is spelled.

## Other rules

These are the ones that neither SPEC.md nor README.md gives.

### Trees

- A month's growth is spread evenly over its days, with no rounding. A reading counts from the start
  of its day. A new growth rate or limit changes every prediction that uses it, at once.
- A span that was measured at the limit or inside it is due on the day of that reading, so measuring
  it again makes it look less overdue. One with no standing trees, or whose trees never get there, has
  no due date.
- A reading can't be dated after today or before 1900, and a tree can't be recorded until its species
  has growth rates.
- A standing tree gets 409 for being restored or erased, and a felled one for any other write to it or
  its readings.

### Plans

- A plan is worked out afresh on each request, so there's none for a past year. A later year's also
  lists the work that's still to do before it, but its `cost` is just that year's visits and trims, at
  their full price.
- A span comes back into the plan once its cuts are recorded. Changing `last_trimmed_on` moves no
  tree's due date.
- A trim may be brought forward to any day by which a span needs work, and a tie goes to the later
  day. If no such day before the scheduled trim leaves time for notice, `bring_forward` is null. The
  comparison covers the time up to the scheduled trim, even beyond this year.
- A span whose landowner has refused is planned and costed as usual, and is marked with who refused.
- A visit, or a scheduled or booked trim, isn't put off when there's no time left to give notice.
- A visit that moves off a weekend is listed and costed by its new day. Whether the span gets a visit,
  and each comparison, go by the day that it moved from.

### Bookings

- Work can be booked for any day from today to the end of 2999, which replaces any booking that it
  had. A trim can be booked for after its cycle ends, and a span without standing trees can be booked.
- The `booked` quote's `early_cost` is never negative, and the other two quotes ignore the trim's
  booking. A work line's `booked_on` is the booking for its own method.
- A cut ends a visit's booking even as a new tree's first reading, and withdrawing the cut doesn't
  bring the booking back.

### Notices and letters

- Notices go by deadline, then day of work, span and landowner, and sent ones stay listed.
  `spans_without_landowners` has each span once, by the day of its first work and then id.
- Letters are recorded for everyone who's a landowner there at the time. `work_on` gets 409 unless it's
  the booked day, and `sent_on` is from 1900 to today. Someone who was already told of that method and
  day keeps their `sent_on`, and `recorded` counts the others.
- A correction's `replaces` may be any date, but a null gets 400. A letter that had that date is
  counted even if `sent_on` is the same one.
- A landowner keeps just their latest letter for each method. It names no circuit, so it still counts
  if the span moves to a circuit that's trimmed on the same day.

### Records and accounts

- One server is for one contractor.
- A refusal stands until it's withdrawn, or its landowner is removed.
- A span's id is unique across circuits. A `PUT` that names another circuit moves the span there, with
  its trees, landowners and booking.
- A circuit with spans, or a span with landowners or trees, even felled ones, can't be removed. Nor can
  a species. A booking is removed with its circuit or span, and letters with their landowner.
- An admin gets 403 for removing themselves, a later admin, or one who was added together with them.
  A removed admin's sessions end at once. An admin can't be demoted.
- Ids have 1 to 40 lower-case letters, digits, hyphens or underscores, and names and other texts up
  to 200 bytes. A distance is up to 100 m, a month's growth up to 2 m, the extra growth up to 1,000%
  for 120 months, a cycle up to 600 months, a notice period up to 365 days and a cost up to a billion.
- A write gets 409 past 2,000 species, 10,000 circuits, 100,000 spans, 500,000 trees or 200,000
  landowners, or past 500 trees or 50 landowners on a span. Felled trees count.
