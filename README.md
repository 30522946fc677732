# Power Line Regrowth Dates

This is an HTTP service for a contractor who keeps trees away from power lines. Crews record how far
each tree is from the wires, and a forester says how fast each species grows. The service predicts
when the trees will be too near, and gives planners a yearly work list, with deadlines for telling
the landowners. Planners can then book the work, and record who has been told.

- A **span** is the stretch of line between two poles, and a **circuit** is a line of many spans.
- A **reading** is a tree's distance from the wires on some day, which is called its clearance. It's
  either a measurement, or a cut with the clearance that the crew left.
- A span is **due** on the day that its first tree reaches the span's limit, and is **overdue** from
  that day on.
- A **trim** is work on a whole circuit, from end to end. It's scheduled once in each cycle of months.
- A **visit** sends a crew to one span that can't wait for the trim. When visits would cost more, the
  plan brings the whole trim forward instead.
- A **notice** says that a landowner has to be told of a visit or a trim, and by when. The service
  sends nothing itself, so a planner records each **letter** that has gone out.

## Running it

    stet build
    ADMIN_NAME=admin ADMIN_PASSWORD='a long password' tmp/main

It listens on `HOST`:`PORT` (127.0.0.1:8080), and keeps its data in the folder `DATA` (data).
`TIME_ZONE` (UTC) decides what today's date is, and takes a name such as America/Chicago. Once it's
deployed, `HOSTS` lists the names that it answers to.

To replace an admin who has left, or whose password was stolen, restart with an `ADMIN_NAME` that has
never been used. That adds another admin, who can remove any earlier one by `DELETE /staff/:id`.
The name has to be ASCII, and the old admin's staff stay, as Limits explains.

## An example

This plans the work on one span. The answers are cut down to the fields that matter, and are the same
on any day from 2027-01-07 to 2029-04-25. In another shell, log in to a new server:

```sh
TOKEN=$(curl -s 127.0.0.1:8080/login --json '{"name":"admin","password":"a long password"}' |
  sed 's/.*"token":"\([^"]*\)".*/\1/')
api() { curl -s -X "$1" "127.0.0.1:8080$2" -H "Authorization: Bearer $TOKEN" ${3:+--json "$3"}; echo; }
```

Add a species, a circuit, a span, its landowner and a tree. These willows grow 850 mm a year, and
half as fast again for 18 months after a cut. The span's trees have to stay 3,000 mm from the wires.

```sh
api PUT /species/willow '{"monthly_mm":[0,0,30,120,200,200,150,100,50,0,0,0],"extra_percent":50,"extra_months":18}'
api PUT /circuits/north '{"name":"North feeder","last_trimmed_on":"2026-03-01","cycle_months":48,"trim_cost":40000,"notice_days":30}'
api PUT /spans/n-17 '{"circuit":"north","from_pole":"P17","to_pole":"P18","limit_mm":3000,"visit_cost":650}'
api PUT /spans/n-17/landowners/berg '{"name":"Ola Berg","contact":"ola@example.com"}'
api POST /spans/n-17/trees '{"species":"willow","label":"By the gate","reading":{"kind":"measurement","on":"2026-11-02","clearance_mm":5000}}'
```

The circuit's answer has `"cycle_ends":"2030-03-01"`, which is the day of its next trim. The tree's
has `"due_on":"2029-05-25"`, which is when it will have grown the 2,000 mm to the limit. So the span
can't wait for the trim. Ask for that year's plan:

```sh
api GET /plans/2029
```
```json
{"year":2029, "cost":650.00,
 "circuits":[{"id":"north", "choice":"visit_spans", "trim_on":"2030-03-01",
   "visit_spans":{"trim_on":"2030-03-01", "visits_cost":650.00, "early_cost":0.00, "total":650.00},
   "bring_forward":{"trim_on":"2029-05-25", "visits_cost":0.00, "early_cost":7665.98, "total":7665.98}}],
 "work":[{"span":"n-17", "method":"visit", "work_on":"2029-05-25", "notify_by":"2029-04-25"}]}
```

`circuits` compares the two options. A visit costs 650. Bringing the trim forward would give up 280 of
its cycle's 1,461 days, which is 7,665.98 of its 40,000. So the `choice` is `visit_spans`, and `work`
has a visit on the due date. The landowner has to be told by `notify_by`, which is 30 days before.

Now book the visit for a day that suits the crew, and record that the landowner was told of that day.
The second answer is `{"recorded":1}`, which counts the landowners.

```sh
api PUT /spans/n-17/booking '{"on":"2029-05-14"}'
api POST /spans/n-17/notices '{"work_on":"2029-05-14","sent_on":"2027-01-07"}'
api GET /plans/2029/notices
```
```json
{"notices":[{"span":"n-17", "name":"Ola Berg", "method":"visit", "work_on":"2029-05-14",
  "notify_by":"2029-04-14", "sent_on":"2027-01-07", "status":"sent"}]}
```

The visit and its deadline have moved with the booking. The `status` is `sent` because the letter went
by that deadline. The trim's own notice isn't listed yet, since its deadline is in 2030.

## Routes

Bodies are JSON, with the example's fields. You choose the ids of species, circuits, spans and
landowners, and `PUT` adds or replaces one. All staff may read, and an admin may do everything.
Send an `idempotency-key` header to make a write safe to retry for a day.

| Route | Who writes | What it's for |
|-|-|-|
| `POST /login`, `POST /logout`, `PUT /password` | anyone | The last takes `old_password` and `password` |
| `GET`, `POST /staff`; `PUT`, `DELETE /staff/:id` | admin | Accounts, with a `name`, a `password` and a `role`: crew, forester or planner. `PUT` takes a `role`. Only an admin may list them |
| `GET /species`; `PUT /species/:id` | forester | Growth from January to December, and the extra after a cut |
| `GET /circuits`; `GET`, `PUT`, `DELETE /circuits/:id` | planner | A circuit, with its `booked_on` and the comparison of its costs |
| `GET /circuits/:id/spans`; `GET`, `PUT`, `DELETE /spans/:id` | planner | A span, with its due date, `booked_on`, `trees`, `felled_trees` and landowners |
| `POST /spans/:span/trees`; `GET`, `PUT`, `DELETE …/trees/:id` | crew, forester | `PUT` corrects a `species` and `label`, and `DELETE` marks the tree as felled, with `felled_on` and `felled_by` |
| `POST …/trees/:id/restore` | crew, forester | Undoes a felling, but doesn't bring back a booking that it ended |
| `DELETE …/trees/:id/record` | admin | Erases a felled tree and its readings for good |
| `POST …/trees/:id/readings`; `DELETE …/readings/:reading` | crew, forester | A `measurement`, or a `cut` with the clearance that it left |
| `PUT`, `DELETE /spans/:span/landowners/:id` | planner | Whom to notify |
| `PUT`, `DELETE …/landowners/:id/refusal` | crew, planner | A refusal, with its `reason` |
| `PUT`, `DELETE /circuits/:id/booking` and `/spans/:id/booking` | planner | Books the next trim or a visit `on` a day, or cancels that |
| `POST /circuits/:id/notices` and `/spans/:id/notices` | planner | Records that its landowners were told of the booked day, with `work_on` and `sent_on`. Each landowner shows that in `told`. With `replaces`, it corrects a date instead |
| `DELETE …/landowners/:id/notices` | planner | Forgets what they were told, for a letter that came back |
| `GET /overdue` | | Every span that has reached its limit, and who has refused |
| `GET /plans/:year` | | The work list, its cost, each circuit's choice, and the spans with no standing trees on record |
| `GET /plans/:year/notices` | | Each landowner's deadlines and whether they were met, and the spans that would have one but have no landowner on record |
| `GET /healthz` | | Needs no login |

The lists of species, circuits and spans come in pages: pass a reply's `next` as `?from=`.

## How the work is planned

NOTES.md has the rules that must always hold, and the finer points that this page leaves out.

**Costs.** A trim is scheduled for `cycle_months` after `last_trimmed_on`, or for today if that has
passed. An option's `total` is one visit for each span that can't wait for its trim, plus `early_cost`
for the part of the cycle that's given up. That's the trim's cost, times the days gained, over the days
in the cycle, rounded down to a cent. A circuit's `choice` is `booked` if its trim is. Otherwise it's
`visit_spans`, `bring_forward`, or `no_early_work` if every span can wait for the scheduled trim.

**Bookings.** A booked trim is on its day, whatever that costs. A booked span needs work by its booked
day or its due date, whichever is sooner, and a trim by then takes the visit's place. Work whose day
has passed is planned for today. A booking ends once its work is recorded:

- A trim's ends when a planner changes `last_trimmed_on` to the day that the booking was made, or
  later.
- A visit's ends when a cut is recorded on the span, with a date no earlier than the day that the
  booking was made.
- A visit's also ends when a tree there is marked as felled, if the booked day is today or has passed,
  or if the span is left with no standing tree.

**Weekends.** A visit that would fall on a Saturday or a Sunday moves to the Friday before, unless that
has passed or the visit is booked for its day or an earlier one. A weekend can still be booked. Trims
don't move.

**Notices.** A year's notices have every deadline up to 31 December, even if the work is in the next
year. The landowners of a visited span get two: one whose `method` is `visit`, and one for the
`circuit_trim`. A letter counts if it's for that method and the day of the work, or for the booked day
once that has passed. It gives the notice its `sent_on`, and a `status` of `sent` if it went at least
`notice_days` before the day that it named, or else `short`. With no such letter, the status is
`unsent`, and then `missed` once `notify_by` has passed.

**A new name.** Any change to a landowner's `name` forgets their letters for both methods, since a
sale can't be told from a corrected spelling. Changing only `contact` keeps them. A refusal stands
either way.

**A wrong date.** To correct a mistyped `sent_on`, record the notices again with the right one, and
give the wrong one as `replaces`. That changes just the landowners of that circuit or span whose
letter has that method, that `work_on` and the wrong date, and `recorded` counts them. It records
nobody else as told.

## Limits

- **Only a server's first admin can have a name that isn't ASCII.** After that, such an `ADMIN_NAME`
  adds nobody, since it may be another spelling of a removed admin's. The log says so, and the server
  starts as usual. Existing admins still log in, and other staff may have such names.
- **Removing a stolen admin leaves the accounts that they added,** so check `GET /staff` afterwards.
- **The comparison favours visits.** It counts one visit for a span that can't wait, even if the span
  would regrow and need several before its circuit's trim.
- **There's no list of holidays.** Every Monday to Friday is a weekday, so a visit may be on a holiday,
  or move to one.
- **Moving a visit brings its deadline forward too,** by a day or two, even if that's then in the past.
- **A trim that's brought forward only holds its day if it's booked.** Once that day is less than
  `notice_days` away, the plan chooses another.
- **A later year's `cost` isn't a budget.** A plan has only each span's and circuit's next work, so a
  circuit on a 12-month cycle that's trimmed in 2027 adds nothing to 2028.
- **A tree holds 200 readings,** which is 16 years of monthly ones. After that even a cut gets 409, and
  an overdue span stays overdue until an old reading is withdrawn to make room.
- **Withdrawn readings and undone fellings stay off the record.** Crew can clear an overdue span by
  withdrawing the reading that made it so, unless it's the tree's only one, and restoring a tree
  forgets who felled it. Only the log shows that either was done, so keep it. A restoring has just the
  caller's id there. A withdrawal has a line such as `withdrew a reading: by=kim span=n-17 tree=…
  kind=measurement on=2027-01-07 clearance_mm=2900`. It's written once the withdrawal is saved, so a
  crash at that moment can lose it.
- **A measurement that's entered after the same day's cut replaces the cut's clearance.** The last
  entry for a day wins, so entering the morning's measurement late can make the span overdue again.
  Withdraw the measurement to undo that.
- **A species whose rates are all zero can leave a span with no due date, and no warning.** The span
  is then in neither `/overdue` nor `spans_without_trees`, and gets no visit unless one is booked or a
  tree is measured at the limit or inside it.
- **Shortening `notice_days` can turn `short` into `sent`,** because a letter is judged by the
  circuit's notice period as it is now.
- **Letters can be recorded for a booked day that the span can't wait for, and then don't count.** The
  plan has the visit by the due date, and its notice has no `sent_on`. Book the plan's day, and record
  letters for that.
- **Names and contacts that are full of control characters can make the largest list of notices get
  507,** because JSON takes six bytes for each one, and the reply outgrows its memory limit.

## Data from earlier releases

It opens as it is, and nothing in it is repaired. The rules only look at each new write, so these
can be left over:

- A letter that once passed to a landowner's new name stays until a planner forgets it, since a letter
  doesn't hold a name.
- A visit's booking that a felling once left in place stays until it's cancelled, or until later work
  ends it.
- Admins who were added before one admin could remove another count as added together, and can't remove
  each other. A new admin can remove any of them.
- A removed admin who once came back under another spelling stays until a later admin removes them.

## What's proved

`stet prove` shows that these hold for every input, and not just for those that a test tries.

- **Due dates.** A span's due date is the first day on which any of the trees standing on it
  reaches the limit. Each grows a day at a time from its latest reading, at its own species' rates,
  and faster for that species' months after its latest cut. A felled tree has no due date.
- **New readings.** A reading that's added to a tree becomes the start of its prediction, unless the
  tree has one with a later date. An older measurement doesn't change the prediction. An older cut can
  still move the end of the extra growth.
- **Refusals.** Landowners and refusals can't change a due date. `GET /overdue` lists every span
  whose due date has come, and no other. Each of those is in the plan too, marked as overdue.
- **The work list.** `GET /plans/:year` lists every span that's due or booked by the end of the
  year, every visit that moves back into it, and every span of a circuit that's trimmed by then. It
  lists none twice, and no work for the past or for a later year.
- **The choice.** A span is trimmed with its circuit, unless it can't wait. Then it's visited on
  its due date or its booked day, whichever is sooner, or today if that has passed, unless it moves
  off a weekend. An unbooked trim in the plan is on the cheapest day that's allowed: its scheduled day,
  or an earlier one that's at least `notice_days` away. A day's cost is one visit for each span that
  can't wait for it, plus the share of the trim's cost for the part of the cycle that's given up.
- **Weekends.** A visit moves from a Saturday or a Sunday to the Friday before. It stays only
  if that Friday has passed, or the visit is booked for its day or an earlier one. With the same data
  on the same date, a visit has the same day in any year's plan and any year's notices.
- **Bookings.** Whatever is booked, the plan has a span's work by its due date, or today if
  that has passed. A booked trim is planned for its day, or today if that has passed.
- **Notices.** `GET /plans/:year/notices` has a notice to every landowner for their span's next
  visit and for its circuit's next trim, if the deadline is by the end of that year. It has no other.
  Each gives their name, their contact, and the method and day of the work. Its deadline is their own
  circuit's notice period before that day, and may already have passed.
- **Who was told.** A notice has a `sent_on` just when its landowner has a letter on record for that
  method and day of work. Once the booked day has passed, the letter has to be for the booked day
  instead. It's `sent` if that letter went a full notice period ahead, and `short` if it went later.
  With no such letter it's `unsent`, or `missed` once its deadline has passed. A letter can only be
  recorded for the day that's booked for its method. That a request records the right landowners is
  only tested.
- **A new name.** A write that changes a landowner's name leaves them with no letter. That a new
  contact alone keeps their letters is only tested.
- **Corrected dates.** A correction leaves everyone told of the same work as before, and changes no
  letter whose date isn't `replaces`. That a request with `replaces` reaches that code, and that every
  letter that should get the new date does, is only tested.
- **Short notices.** With the same data, a notice that's `short` on one date isn't `sent` on any
  other.
- **Records.** A saved reading is never altered or reordered. Unless a tree is erased, a request
  removes at most one of its readings, and none if it corrects the species or label. No tree is removed
  along with its span. A span always has its circuit, a tree its span and growth rates, a landowner
  their span, a refusal or a letter its landowner, and a booking its circuit or span.
- **Permissions.** Nobody changes a record, a booking or a role without the permission for it,
  except that recording a cut or a felling on a span can end its visit's booking. Which roles have each
  permission, such as that only planners and admins may book, is only tested. So is which cuts end a
  booking.
- **Finished visits.** A write that marks a tree as felled only leaves its span's visit booked if
  that's for a later day than the felling, and a tree still stands there. That such a booking does stay
  is only tested.
- **Felled trees.** No route changes a tree's readings, species or label as it's felled, while
  it's felled or as it's restored. So at the same rates and limit, a restored tree is due when it was
  before. No route erases a standing tree, or erases a felled one for anyone but an admin.

The rules on records, permissions, felled trees, finished visits, a letter's day and a new name are
also checked on every write.

The proofs of the plan, the notices and the overdue list start once the data has been read, and end
just before the reply is written as JSON. No proof says that a request succeeds: it could still be
rejected, fail, or run out of time or memory. They all trust the store and Stet's other libraries.

## What's only tested

`stet test` runs the tests. The server is compared with a plain model of the rules (src/model.tests),
over generated writes, waits, crashes and power failures. That and the other tests cover:

- That a valid request is accepted and saves what was sent, that a tree or a reading is only felled,
  restored or removed by its own route, that each path leads to the right handler, and that it reads
  the saved data.
- The dates that a booking or a letter may have, that a trim or a cut ends a booking just when it
  should, the count in `recorded`, each landowner's `told`, and `booked_on` outside a trim's work line.
- The day and the name that are saved for a felling, and the list of `felled_trees`.
- That each withdrawal logs one line, and a refused or repeated one logs none.
- That there's always an admin, who may remove whom, and that a removed admin stays out under any
  spelling. This rests on the ranks and the record of names in server/members, and package.stet
  forbids the calls that go round the ranks.
- That the routes for a span, a tree and a circuit's spans show each due date beside the right one.
- The plan's yearly cost, that a tie goes to the later day, the costs and the `choice` shown in a
  comparison, and the trim day in `GET /circuits/:id`.
- Who is shown as having refused, the spans listed as having no standing trees or no landowners, the
  order of each list, and that no overdue span or notice is listed twice.
- The JSON's text, today's date in the time zone, logging in, and which role may do what.
- That acknowledged readings survive crashes and disk faults, and aren't saved twice on a retry.
- Size. `slow/largest.py tmp/main` fills a server with 100,000 spans and 500,000 trees, each with 20
  readings over ten years. One span's 500 trees have the full 200. A plan then takes about 1.5 s.
  A list of 400,000 notices, at 420 MB, takes about 4 s. Recording a trim's
  notices for all 200,000 landowners takes about 2 s, and other writes wait for it. The server peaks
  at 5 to 6 GB with four planners reading at once.

The quotas, such as 100,000 spans and 500,000 trees, are checked on every write. A server with 200
readings on all 500,000 trees was tried once, by hand, on four cores. It needed about 16 GB, took a
minute to start, and took 4 to 6 seconds for a report. Eight reports at once all got answers, but of
sixteen, six timed out with 504. That was with at most one notice for each landowner, and there can
now be two.
