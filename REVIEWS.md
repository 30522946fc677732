# Reviews

The bug and cases 1, 2 and 10 below have since been fixed, and a withdrawal's log line now has what
cases 3 and 17 missed. The owner chose to leave the rest as they are.

## 2027-01-07, at 6ca0dd6

**No bug was found.**

### What was tried

- The built server against a separate model that grows each tree a day at a time and prices every
  trim day. On 60 random districts, with cuts, fellings, bookings, letters, ties and leap days, all
  the due dates, plans, costs, notices and their order agreed, before and after a kill and a change of
  time zone.
- The passing of time, in scenes: a missed Friday booking, a visit that's due on Sunday 2028-01-02
  as the year ends, and an early trim whose notice period runs out.
- Odd money, dates, years, cursors and text. 21 routes as crew, a forester, a planner and a stranger.
  README.md's sample.
- One idempotency key from 16 callers at once, from another user and after a kill. 230 readings
  racing for a tree's last 198 places.
- A second server on the same data, and a journal that's damaged or cut short, each of which refuses
  to start. A data folder that's a link.
- The quotas, by slow/largest.py with one reading a tree, nearly every span overdue and all 200,000
  landowners refusing. The slowest reply took 4.6 s.

### For the owner to decide

Each of these follows README.md or NOTES.md, but could hurt a user. All were seen. Unless it says
otherwise, today is 2027-01-07, the notice period is 30 days, the limit is 3000 and trees grow 1 mm a day.

1. **A new landowner inherits the old one's letter.** Record a trim's notices for `x`, named Ola, and
   then `PUT` `x` with Bo's name and contact. Bo's notice is `sent`, though nobody wrote to Bo. That
   sits badly with rule 12. Removing `x` first avoids it, but nothing warns the planner.
2. **A mistyped `sent_on` hides a short notice, and sending it again doesn't mend it.** Book a trim for
   2027-02-01, and record its notices with 2026-01-07 in place of 2027-01-07. They're `sent`, and not
   `short`. The same request with the right date gets 200 and `recorded` 0, and they stay `sent`. The
   wrong date has to be forgotten for one landowner at a time.
3. **Crew can clear an overdue span without a cut.** Withdrawing the reading of 2900 that made a span
   overdue took it off `/overdue`. The log names the caller and the tree, but not the reading or what
   it said.
4. **A cut on the wrong span cancels its visit for good.** A span is due on 2027-02-06, booked for
   2027-01-20, and its notice is `sent`. A cut is entered on another of its trees, and then withdrawn.
   The booking is gone, the visit is on 2027-02-05, and the notice is `missed`.
5. **A tree with 200 readings can't have its cut recorded.** The cut gets 409, and the span stays
   overdue until some of its history is withdrawn.
6. **The comparison undercounts fast trees.** A span that's cut to 3060 is due every 60 days, so it needs
   about 18 visits at 200 before its trim on 2030-01-07. `visit_spans` is quoted at 200, and is chosen
   over an early trim at 709.10. Likewise, a circuit on a 12-month cycle adds nothing to 2028's `cost`.
7. **A deadline can be `missed` with no warning.** An unbooked trim is brought forward to 2027-02-06,
   and its notices are `unsent`, with `notify_by` today. The next day the plan has a visit on
   2027-02-05 in its place, whose notice is already `missed`, with `notify_by` 2027-01-06.
8. **A missed Friday booking becomes weekend work, even if the span can wait.** A span that's due on
   2027-03-06 is booked for Friday 2027-01-08. If no cut is entered, Saturday's plan has it on
   Saturday, and Sunday's on Sunday. Its notice stays `sent`, though the letter named the Friday.
9. **A visit can move onto a holiday.** One that's due on Saturday 2027-12-25 moves to Christmas Eve.

## 2027-01-07, at a0501d6

This looked where the review above didn't. **One bug was found,** which takes an operator's slip.

### Bug: a restart can bring back a removed admin whose name isn't ASCII

**Input.**

1. Start with `ADMIN_NAME=Åsa` and `ADMIN_PASSWORD='a long password'`.
2. Restart with `ADMIN_NAME=boss` and another password. As `boss`, remove Åsa by `DELETE /staff/:id`,
   which gets 204.
3. Restart with `ADMIN_NAME=åsa` and `ADMIN_PASSWORD='a long password'`.
4. Log in as `Åsa`, with that password.

**The right answer** is 401. NOTES.md says of a removed admin that "no restart brings them back", and
README.md that only a name "that has never been used" adds an admin. The service treats these two
spellings as one name: either logs in to the account, and `POST /staff` gets 409 for `åse` once it has
`Åse`. The same steps do get 401 with `Asa` and then `asa`, and src/main.tests expects that for
`first` and `First`.

**What it did.** The login got 200. Åsa was an admin again, and now the latest, so she removed `boss`
with 204. It's the same for `José` and then `JOSÉ`, for `Ørjan` and then `ørjan`, and for `Åsa` written
again with a combining ring, which looks identical. The very same spelling gets 401, and her old
tokens stay ended.

### What else was tried

- Data from the releases at f121925 and cde01bf, opened by this one. Trees, readings, refusals, due
  dates, sessions and idempotency keys were kept, as was who may remove which admin. The older
  releases then refused to start, and harmed nothing.
- Accounts: odd names and passwords, over 250 staff, a name that's used again, and logging out or
  changing a password before a kill. Removing or demoting crew while eight of their callers write.
- 30 kills and clean stops while 12 callers wrote and retried by key. Each of 18,505 trees was saved once.
- Running out of file space and of memory. Writes got 507, and every accepted one was there after a
  restart. With memory full, the plan got 503 and `/overdue` got 500.
- 12 to 32 callers at once for each report, on 100,000 overdue spans and 200,000 refusals, while a
  trim's notices were recorded. All got 200, the slowest in 9.4 s.
- Removing spans between pages, malformed JSON, odd tree and staff ids, `TIME_ZONE` and `HOSTS`.

### For the owner to decide

These go on from the nine above, with the same defaults. None breaks a rule in NOTES.md. All were seen.

10. **A visit that fells the tree never ends.** A span is booked for 2027-01-06, and its only tree is
    felled that day. The next day's plan still has the visit, for today, with no `due_on`. It costs
    200, and its notice is `missed`. Only a cut or a planner ends the booking.
11. **Measuring an overdue span makes it look new.** One that's overdue since 2026-06-01 is measured
    again, nearer the wires. Its `due_on` becomes today, so it goes to the end of `/overdue`.
12. **A measurement that's entered after the same day's cut undoes the cut.** Enter a cut to 5000, and
    then that morning's 2700. The span is overdue again, and is planned for today.
13. **Rates of zero hide a span without warning.** An overdue tree was measured at 3001. Once it's
    given a species whose twelve rates are 0, its span is in neither `/overdue`, the year's work nor
    `spans_without_trees`. Crew can do that by correcting the species, if there's such a one.
14. **Shortening the notice period turns `short` into `sent`.** Letters that went 25 days ahead are
    `short`. Once `notice_days` is changed from 30 to 14, those same letters are `sent`.
15. **Letters can be recorded for a day when no crew will come.** A span that's due on 2027-03-08 is
    booked for 2027-03-20. Recording its notices for the 20th gets 200, with `recorded` 1, though the
    visit is on the 8th. The notice stays `unsent`, and recording it for the 8th gets 409.
16. **Removing a stolen admin leaves the accounts that the thief added.** A planner whom the old admin
    added could still log in and change circuits. README.md's steps don't say to check `GET /staff`.
17. **The log can't name someone who has left.** It's the only record of a withdrawn reading, and has
    the caller's id but no name. Once their account is removed, `GET /staff` doesn't have it either.
18. **The notices can outgrow their memory limit.** Names and contacts may hold control characters.
    With 200 of U+0001 in each, a list of 400,000 notices gets 507. No real district would have that,
    but README.md's 420 MB isn't the largest list.
