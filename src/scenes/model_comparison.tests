// Compares all that the server reports with the model, after each of a list of drawn steps.
import json
import time { Date }
import server/scenarios { TestClient, checkpoint, day }
import ../main { with_server }
import ../model { Model }
import ./model_steps { Seen, Step, take_step, tree_path }
import ./requests { lines_at, log_in, withdrawals }

fn or_null(on: Date?) -> Text { "{on else return "null"}" }

fn expect_same_trees(admin: TestClient, plain: Model) {
  for tree in plain.trees {
    reply = admin.get(tree_path(tree))
    expect reply.json_at("due_on") == json.encode(plain.tree_due(tree))
    expect reply.json_at("felled_on") == json.encode(tree.felled_on)
    expect lines_at(reply, "readings", ["id", "kind", "on", "clearance_mm"])
      == tree.readings.map(it => "{it.id} {it.kind} {it.on} {it.clearance_mm}")
  }
}

// Describes each reading that has gone from a tree that's still on record, whatever removed it.
fn lost_readings(before: [model.Tree], after: [model.Tree]) -> List<Text> {
  after.flat_map(tree => {
    before
      .filter(was => was.id == tree.id)
      .flat_map(was => was.readings.filter(it => not tree.readings.has(it)))
      .map(
        it => "by=admin span={tree.span} tree={tree.id} kind={it.kind} on={it.on} clearance_mm={it.clearance_mm}"
      )
  })
}

fn expect_same_reports(admin: TestClient, plain: Model) {
  forecast = plain.forecast()
  for id, trim_on in forecast.trims {
    reply = admin.get("/circuits/{id}")
    expect reply.text_at("comparison.trim_on") == "{trim_on}"
    expect reply.json_at("booked_on") == json.encode(plain.booked_day(:trim(id)))
    expect lines_at(admin.get("/circuits/{id}/spans"), "items", ["id", "due_on", "is_overdue"])
      == forecast.jobs
        .filter(job => job.circuit == id)
        .map(job => "{job.span} {or_null(job.due_on)} {plain.is_overdue(job)}")
        .sorted()
  }

  for job in forecast.jobs {
    reply = admin.get("/spans/{job.span}")
    expect reply.json_at("due_on") == json.encode(job.due_on)
    expect reply.json_at("is_overdue") == "{plain.is_overdue(job)}"
    expect reply.json_at("booked_on") == json.encode(plain.booked_day(:visit(job.span)))

    for at, id in plain.owners_of(job.span) {
      expect lines_at(reply, "landowners.{at}.told", ["method", "work_on", "sent_on"])
        == ["visit", "circuit_trim"]
          .filter_map(method => plain.latest_letter(job.span, id, method))
          .map(it => "{it.method} {it.work_on} {it.sent_on}")
    }

    on_span = plain.trees.filter(tree => tree.span == job.span)
    expect lines_at(reply, "trees", ["id", "due_on"]).sorted()
      == on_span
        .filter(tree => tree.felled_on is none)
        .map(tree => "{tree.id} {or_null(plain.tree_due(tree))}")
        .sorted()
    expect lines_at(reply, "felled_trees", ["id", "due_on", "felled_on", "felled_by"]).sorted()
      == on_span.filter_map(tree => "{tree.id} null {try tree.felled_on} admin").sorted()
  }

  overdue = forecast.jobs
    .filter(job => plain.is_overdue(job))
    .map(job => "{or_null(job.due_on)} {job.span} [{plain.refused_by(job.span).join(",")}]")
  expect lines_at(admin.get("/overdue"), "spans", ["due_on", "span", "refused_by"])
    == overdue.sorted()

  for year in plain.today.year..plain.today.year + 3 {
    jobs = forecast.jobs.filter(job => job.on.year <= year).sorted_by(job => (job.on, job.span[..]))
    reply = admin.get("/plans/{year}")
    expect reply.json_at("cost") == "{plain.cost(forecast, year)}.00"
    expect reply.json_at("spans_without_trees") == json.encode(plain.spans_without_trees())
    expect lines_at(reply, "circuits", ["id", "trim_on"])
      == forecast.trims.map((id, on) => "{id} {on}").sorted()

    fields = [
      "span", "circuit", "method", "work_on", "notify_by", "due_on", "is_overdue", "refused_by",
      "booked_on",
    ]
    expect lines_at(reply, "work", fields) == jobs.map(job => {
      "{job.span} {job.circuit} {job.method()} {job.on} {plain.notify_by(job)}"
        + " {or_null(job.due_on)} {plain.is_overdue(job)} [{plain.refused_by(job.span).join(",")}]"
        + " {or_null(plain.booked_on(job))}"
    })

    expect_same_notices(admin, plain, plain.to_announce(forecast, year), year)
  }
}

fn expect_same_notices(admin: TestClient, plain: Model, jobs: [model.Job], year: Int) {
  lines = jobs.flat_map(job => plain.owners_of(job.span).map(id => {
    "{plain.notify_by(job)} {job.on} {job.span} {id} {job.method()}"
      + " {plain.landowners[(job.span, id)].has_refused} {or_null(plain.sent_on(job, id))} {plain.status(job, id)}"
  }))

  listed = admin.get("/plans/{year}/notices")
  fields = [
    "notify_by", "work_on", "span", "landowner", "method", "has_refused", "sent_on", "status",
  ]
  expect lines_at(listed, "notices", fields) == lines.sorted()

  unowned = plain.spans.keys().filter_map(span => {
    first_work = try jobs.filter(job => job.span == span).map(job => job.on).min()
    if plain.owners_of(span).is_empty() { (first_work, span) } else { none }
  })

  expect listed.json_at("spans_without_landowners") == json.encode(unowned.sorted().map(it => it.1))
}

// s1 is overdue and refused, s10 is due next year and has a felled tree too, and s2 has no trees.
// The south circuit's trim is booked, and so are visits to s1 and s2. Their landowners have been
// told.
const opening: List<Step> = [
  :set_growth(:willow, :steady),
  :set_growth(:poplar, :summer),
  :set_circuit(:north, 200, 36, 5_000, 30),
  :set_circuit(:south, 365, 24, 2_000, 90),
  :set_span(:s1, :north, 3_000, 400),
  :set_span(:s10, :north, 3_000, 900),
  :set_span(:s2, :south, 3_500, 700),
  :add_tree(:s1, :willow, Seen { is_cut: false, days_ago: 60, clearance_mm: 3_100 }),
  :add_tree(:s10, :poplar, Seen { is_cut: true, days_ago: 200, clearance_mm: 5_500 }),
  :add_reading(0, Seen { is_cut: true, days_ago: 120, clearance_mm: 3_500 }),
  :add_reading(1, Seen { is_cut: false, days_ago: 10, clearance_mm: 5_400 }),
  :add_tree(:s10, :willow, Seen { is_cut: false, days_ago: 5, clearance_mm: 3_200 }),
  :fell_tree(2),
  :set_landowner(:s1, :berg, :ola, 0),
  :set_landowner(:s1, :lund, :ola, 0),
  :set_landowner(:s2, :berg, :ola, 0),
  :refuse(:s1, :lund),
  :book_trim(:south, 100),
  :book_visit(:s1, 20),
  :book_visit(:s2, 40),
  :tell_of_trim(:south, true, 0),
  :tell_of_visit(:s1, true, 0),
  :tell_of_visit(:s2, true, 50),
]

type Steps = List<Step> where it.size <= 12

test "every report agrees with a plain model, after each step" (steps: Steps) with scenarios {
  set_time_limit(5m)
  with_server(() => {
    var admin = log_in("admin"), plain = Model { today: Date { year: 2027, month: 3, day: 1 } }
    for step in opening { take_step(edit admin, edit plain, step) }
    for step in steps {
      (since, trees_before) = (checkpoint(), copy plain.trees)
      take_step(edit admin, edit plain, step)
      expect withdrawals(since.log_lines()) == lost_readings(trees_before, plain.trees)
      expect_same_trees(admin, plain)
      expect_same_reports(admin, plain)
    }
  })
}
