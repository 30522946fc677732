# Reviews

## 2027-01-07, at 6ca0dd6

**No bug was found.**

### What was tried

- The built server against a separate model that grows each tree a day at a time and prices every
  trim day. On 60 random districts, with cuts, fellings, bookings, letters, ties and leap days, all
  the due dates, plans, costs, notices and their order agreed, before and after a kill and a change of
  time zone.
- The passing of time, in scenes: a missed Friday booking, a visit that's due on Sunday 2028-01-02
  as the year ends, and an early trim whose notice period runs out.
- Odd money, dates, years, cursors and text. 21 routes as crew, a forester, a planner and a stranger.
  README.md's sample.
- One idempotency key from 16 callers at once, from another user and after a kill. 230 readings
  racing for a tree's last 198 places.
- A second server on the same data, and a journal that's damaged or cut short, each of which refuses
  to start. A data folder that's a link.
- The quotas, by slow/largest.py with one reading a tree, nearly every span overdue and all 200,000
  landowners refusing. The slowest reply took 4.6 s.

### For the owner to decide

Each of these follows README.md or NOTES.md, but could hurt a user. All were seen. Unless it says
otherwise, today is 2027-01-07, the notice period is 30 days, the limit is 3000 and trees grow 1 mm a day.

1. **A new landowner inherits the old one's letter.** Record a trim's notices for `x`, named Ola, and
   then `PUT` `x` with Bo's name and contact. Bo's notice is `sent`, though nobody wrote to Bo. That
   sits badly with rule 12. Removing `x` first avoids it, but nothing warns the planner.
2. **A mistyped `sent_on` hides a short notice, and sending it again doesn't mend it.** Book a trim for
   2027-02-01, and record its notices with 2026-01-07 in place of 2027-01-07. They're `sent`, and not
   `short`. The same request with the right date gets 200 and `recorded` 0, and they stay `sent`. The
   wrong date has to be forgotten for one landowner at a time.
3. **Crew can clear an overdue span without a cut.** Withdrawing the reading of 2900 that made a span
   overdue took it off `/overdue`. The log names the caller and the tree, but not the reading or what
   it said.
4. **A cut on the wrong span cancels its visit for good.** A span is due on 2027-02-06, booked for
   2027-01-20, and its notice is `sent`. A cut is entered on another of its trees, and then withdrawn.
   The booking is gone, the visit is on 2027-02-05, and the notice is `missed`.
5. **A tree with 200 readings can't have its cut recorded.** The cut gets 409, and the span stays
   overdue until some of its history is withdrawn.
6. **The comparison undercounts fast trees.** A span that's cut to 3060 is due every 60 days, so it needs
   about 18 visits at 200 before its trim on 2030-01-07. `visit_spans` is quoted at 200, and is chosen
   over an early trim at 709.10. Likewise, a circuit on a 12-month cycle adds nothing to 2028's `cost`.
7. **A deadline can be `missed` with no warning.** An unbooked trim is brought forward to 2027-02-06,
   and its notices are `unsent`, with `notify_by` today. The next day the plan has a visit on
   2027-02-05 in its place, whose notice is already `missed`, with `notify_by` 2027-01-06.
8. **A missed Friday booking becomes weekend work, even if the span can wait.** A span that's due on
   2027-03-06 is booked for Friday 2027-01-08. If no cut is entered, Saturday's plan has it on
   Saturday, and Sunday's on Sunday. Its notice stays `sent`, though the letter named the Friday.
9. **A visit can move onto a holiday.** One that's due on Saturday 2027-12-25 moves to Christmas Eve.
