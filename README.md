# Power Line Regrowth Dates

An HTTP service for a trimming contractor. It predicts when each span's trees will grow too near the
wires, chooses between visiting single spans and bringing a whole circuit's trim forward, and gives
planners a yearly work list with deadlines for notifying landowners. NOTES.md has the rules, and
the choices that were made where SPEC.md is silent.

## Running it

    stet build
    ADMIN_NAME=admin ADMIN_PASSWORD='a long password' tmp/main

It listens on `HOST`:`PORT` (127.0.0.1:8080), and keeps its data in the folder `DATA` (data).
`TIME_ZONE` (UTC) decides what today's date is, and takes a name such as America/Chicago. Once it's
deployed, `HOSTS` lists the names that it answers to. In another shell:

    TOKEN=$(curl -s 127.0.0.1:8080/login --json '{"name":"admin","password":"a long password"}' |
      sed 's/.*"token":"\([^"]*\)".*/\1/')
    api() { curl -s -X "$1" "127.0.0.1:8080$2" -H "Authorization: Bearer $TOKEN" ${3:+--json "$3"}; echo; }

    api PUT /species/willow '{"monthly_mm":[0,0,30,120,200,200,150,100,50,0,0,0],"extra_percent":50,"extra_months":18}'
    api PUT /circuits/north '{"name":"North feeder","last_trimmed_on":"2026-03-01","cycle_months":48,"trim_cost":40000,"notice_days":30}'
    api PUT /spans/n-17 '{"circuit":"north","from_pole":"P17","to_pole":"P18","limit_mm":3000,"visit_cost":650}'
    api PUT /spans/n-17/landowners/berg '{"name":"Ola Berg","contact":"ola@example.com"}'
    api POST /spans/n-17/trees '{"species":"willow","label":"By the gate","reading":{"kind":"measurement","on":"2026-11-02","clearance_mm":3500}}'
    api GET /plans/$(date +%Y)
    api GET /plans/$(date +%Y)/notices

## Routes

Bodies are JSON, with the fields above. You choose the ids of species, circuits, spans and
landowners, and `PUT` adds or replaces one. All staff may read, and the admin may do everything.
Send an `idempotency-key` header to make a write safe to retry.

| Route | Who writes | What it's for |
|-|-|-|
| `POST /login`, `POST /logout`, `PUT /password` | anyone | The last takes `old_password` and `password` |
| `GET`, `POST /staff`; `PUT`, `DELETE /staff/:id` | admin | Accounts, with a `name`, a `password` and a `role`: crew, forester or planner. `PUT` takes a `role`. Only the admin may list them |
| `GET /species`; `PUT /species/:id` | forester | Growth from January to December, and the extra after a cut |
| `GET /circuits`; `GET`, `PUT`, `DELETE /circuits/:id` | planner | A circuit, and the comparison of its costs |
| `GET /circuits/:id/spans`; `GET`, `PUT`, `DELETE /spans/:id` | planner | A span, with its due date, trees and landowners |
| `POST /spans/:span/trees`; `GET`, `PUT`, `DELETE …/trees/:id` | crew, forester | `PUT` corrects a `species` and `label`, and `DELETE` is for a felled tree |
| `POST …/trees/:id/readings`; `DELETE …/readings/:reading` | crew, forester | A `measurement`, or a `cut` with the clearance that it left |
| `PUT`, `DELETE /spans/:span/landowners/:id` | planner | Whom to notify |
| `PUT`, `DELETE …/landowners/:id/refusal` | crew, planner | A refusal, with its `reason` |
| `GET /overdue` | | Every span that has reached its limit, and who has refused |
| `GET /plans/:year` | | The work list, its cost, each circuit's choice, and the spans with no trees on record |
| `GET /plans/:year/notices` | | Each landowner's deadline, and the planned spans with no landowner on record |
| `GET /healthz` | | Needs no login |

The lists of species, circuits and spans come in pages: pass a reply's `next` as `?from=`. A
circuit's `choice` is `visit_spans`, `bring_forward`, or `no_early_work` if every span can wait for
the scheduled trim. Each option's `total` is its isolated visits, plus `early_cost` for the part of
the cycle that's given up.

## What's proved

- A span's due date is the first day on which any of its trees reaches the limit, when each grows a
  day at a time from its latest reading. Finding the span's trees and their rates, and the day on
  which the extra growth ends, is only tested.
- A new reading becomes the start of a tree's prediction, unless the tree has one with a later date.
- Landowners and refusals can't change a due date, and every span whose due date has come is in
  the overdue list.
- Every span that's due by the end of the year is in the work list, by its due date or else by today,
  and no span is in it twice.
- Given a circuit's cycle and its spans' deadlines, no day from today to its scheduled trim costs
  less than the chosen one. Gathering those is only tested.
- No route leaves a span without its circuit, a tree without its span or growth rates, a landowner
  without their span or a refusal without its landowner. None changes a table for someone whom
  src/access.stet doesn't allow to. These are also checked on every write, and the proofs trust the
  store.

## What's only tested

- That every landowner gets a deadline, by their circuit's notice period, and the plan's yearly cost.
- The JSON that's sent, the time zone, logging in, and which role may do what.
- That acknowledged readings survive crashes and disk faults, and aren't saved twice on a retry.
- Size. `slow/largest.py tmp/main` fills a server with 100,000 spans and 500,000 trees. A plan then
  takes about a second, and the server peaks at about 1.5 GB with four planners reading at once.
  The quotas in NOTES.md are checked on every write.
