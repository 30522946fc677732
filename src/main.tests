// These tests run the real server on a simulated network, disk and clock, from 2027-03-01.
import json
import time { Date }
import server/scenarios { Reply, TestClient, checkpoint, day, kill, power_loss, start, wait }
import ./model { Model }
import ./scenes/requests {
  lines_at, log_in, no_entry, north, reading, try_booking, try_correcting, try_telling, willow,
  withdrawals,
}

const admin_settings: List<Text> = ["ADMIN_NAME=admin", "ADMIN_PASSWORD=admin password"]

pub fn with_server(scene: fn()) { scenarios.run(main, settings: admin_settings, scene) }

// The scene starts the server itself, and so chooses its first admin.
pub fn before_first_start(scene: fn()) { scenarios.run(main, autostart: false, scene) }

// Adds the admins called ann and bo as earlier releases did, at one rank.
fn add_old_admins() {
  with saved_state.Store = database.open() {
    members.add_admin_from_env("ANN", "ANN_PASSWORD", database, 1)
    members.add_admin_from_env("BO", "BO_PASSWORD", database, 1)
    database.close()
  }
}

fn main_on_old_admins() -> u8 {
  add_old_admins() catch e { panic("the old admins weren't added: {e}") }
  main()
}

// `settings` gives ANN and BO their names and passwords.
pub fn with_old_admins(settings: [Str], scene: fn()) {
  scenarios.run(main_on_old_admins, settings: settings, scene)
}

test "today is the date in the contractor's time zone" with scenarios {
  // It's 09:00 UTC on March 1, and still February in Honolulu.
  (time_zone, status) = each(("UTC", 200), ("Pacific/Honolulu", 400))
  scenarios.run(main, settings: admin_settings + ["TIME_ZONE={time_zone}"], () => {
    expect log_in("admin").put("/circuits/north", north.replace("2025", "2027")).status() == status
  })
}

// There are few of each, so that steps often meet. One span's id starts with another's.
type SpeciesId = willow | poplar
type CircuitId = north | south
type SpanId = s1 | s10 | s2
type OwnerId = berg | lund
type OwnerName = ola | bo
type Pick = Int where 0 <= it <= 5

table Rates | monthly_mm: List<Int>                                        | extra_months: Int {
  steady    | [100, 100, 100, 100, 100, 100, 100, 100, 100, 100, 100, 100] | 6
  summer    | [0, 0, 30, 120, 400, 400, 300, 100, 50, 0, 0, 0]             | 18
  dormant   | [0, 0, 0, 0, 0, 0, 0, 0, 0, 0, 0, 0]                         | 0
}

type Days = Int where 0 <= it <= 365
type Ahead = Int where -1 <= it <= 1_200
type Months = Int where 1 <= it <= 36
type Price = Int where 0 <= it <= 5_000
type Clearance = Int where 2_500 <= it <= 5_500
data Seen { is_cut: Bool, days_ago: Days, clearance_mm: Clearance }

type Step =
  | set_growth(SpeciesId, Rates)
  | set_circuit(CircuitId, days_ago: Days, Months, trim_cost: Price, notice_days: Days)
  | set_span(SpanId, CircuitId, limit_mm: Clearance, visit_cost: Price)
  | remove_circuit(CircuitId)
  | remove_span(SpanId)
  | add_tree(SpanId, SpeciesId, Seen)
  | correct_tree(Pick, SpeciesId)
  | fell_tree(Pick)
  | restore_tree(Pick)
  | erase_tree(Pick)
  | add_reading(Pick, Seen)
  | withdraw_reading(tree: Pick, reading: Pick)
  | set_landowner(SpanId, OwnerId, OwnerName, contact: Pick)
  | remove_landowner(SpanId, OwnerId)
  | refuse(SpanId, OwnerId)
  | withdraw_refusal(SpanId, OwnerId)
  | book_trim(CircuitId, days_ahead: Ahead)
  | cancel_trim(CircuitId)
  | book_visit(SpanId, days_ahead: Ahead)
  | cancel_visit(SpanId)
  | tell_of_trim(CircuitId, is_booked_day: Bool, days_ago: Days)
  | tell_of_visit(SpanId, is_booked_day: Bool, days_ago: Days)
  | correct_trim(CircuitId, like_letter: Pick, days_ago: Days)
  | correct_visit(SpanId, like_letter: Pick, days_ago: Days)
  | forget_letters(SpanId, OwnerId)
  | wait(Days)
  | crash(loses_power: Bool)

type Steps = List<Step> where it.size <= 12

fn Seen.reading(self, today: Date) -> model.Reading {
  kind = if @is_cut { "cut" } else { "measurement" }
  model.Reading { id: "", kind, on: model.add_days(today, -@days_ago), clearance_mm: @clearance_mm }
}

fn tree_path(tree: model.Tree) -> Text { "/spans/{tree.span}/trees/{tree.id}" }

// Picks today, or the date of any letter, whoever it was to and whatever it was about.
fn a_sent_date(plain: Model, pick: Pick) -> Date {
  plain.letters.get(pick % (plain.letters.size + 1))?.sent_on else plain.today
}

// Expects the status for a request that's allowed, or else the refusal. Returns `is_allowed`.
fn answers(reply: Reply, is_allowed: Bool, success: Int, refusal: Int) -> Bool {
  expect reply.status() == if is_allowed { success } else { refusal }
  is_allowed
}

// Takes the step on both the server and the model.
fn take_step(edit admin: TestClient, edit plain: Model, step: Step) {
  match step {
    :set_growth(id, rates) => {
      species = model.Species {
        monthly_mm: rates.monthly_mm,
        extra_percent: 70,
        extra_months: rates.extra_months,
      }

      expect admin.put("/species/{id.name}", json.encode(species)).status() == 200
      plain.species[id.name] = species
    }
    :set_circuit(id, days_ago, cycle_months, trim_cost, notice_days) => {
      last_trimmed_on = model.add_days(plain.today, -days_ago)
      circuit = model.Circuit { last_trimmed_on, cycle_months, trim_cost, notice_days }
      expect admin.put("/circuits/{id.name}", json.encode(circuit)).status() == 200
      if plain.trim_bookings.get(id.name) is some(booking)
          and last_trimmed_on != plain.circuits[id.name].last_trimmed_on
          and not (last_trimmed_on < booking.made_on) {
        _ = plain.trim_bookings.swap_remove(id.name)
      }

      plain.circuits[id.name] = circuit
    }
    :set_span(id, circuit, limit_mm, visit_cost) => {
      span = model.Span { circuit: circuit.name, limit_mm, visit_cost }
      reply = admin.put("/spans/{id.name}", json.encode(span))
      if answers(reply, plain.circuits.has(circuit.name), 200, 400) { plain.spans[id.name] = span }
    }
    :remove_circuit(id) => {
      is_used = plain.spans.any((_, span) => span.circuit == id.name)
      status = if is_used { 409 } else if plain.circuits.has(id.name) { 204 } else { 404 }
      expect admin.delete("/circuits/{id.name}").status() == status
      if status == 204 {
        _ = plain.circuits.swap_remove(id.name)
        _ = plain.trim_bookings.swap_remove(id.name)
      }
    }
    :remove_span(id) => {
      is_used =
        plain.trees.any(tree => tree.span == id.name) or not plain.landowners(id.name).is_empty()
      status = if is_used { 409 } else if plain.spans.has(id.name) { 204 } else { 404 }
      expect admin.delete("/spans/{id.name}").status() == status
      if status == 204 {
        _ = plain.spans.swap_remove(id.name)
        _ = plain.visit_bookings.swap_remove(id.name)
      }
    }
    :add_tree(span, species, seen) => {
      sent = seen.reading(plain.today)
      first = reading(sent.kind, "{sent.on}", sent.clearance_mm)
      body = "\{\"species\":\"{species.name}\",\"label\":\"tree\",\"reading\":{first}}"
      reply = admin.post("/spans/{span.name}/trees", body)
      if answers(reply, plain.spans.has(span.name), 201, 404) {
        plain.note_reading(span.name, sent)
        plain.trees.push(model.Tree {
          span: span.name,
          id: reply.text_at("id"),
          species: species.name,
          readings: [model.Reading { ..sent, id: reply.text_at("readings.0.id") }],
        })
      }
    }
    :correct_tree(pick, species) => if not plain.trees.is_empty() {
      edit tree = plain.trees[pick % plain.trees.size]
      body = json.object().put("species", species.name).put("label", "corrected").finish()
      if answers(admin.put(tree_path(tree), body), tree.felled_on is none, 200, 409) {
        tree.species = species.name
      }
    }
    :fell_tree(pick) => if not plain.trees.is_empty() {
      edit tree = plain.trees[pick % plain.trees.size]
      if answers(admin.delete(tree_path(tree)), tree.felled_on is none, 204, 409) {
        tree.felled_on = plain.today
        plain.note_felling(copy tree.span)
      }
    }
    :restore_tree(pick) => if not plain.trees.is_empty() {
      edit tree = plain.trees[pick % plain.trees.size]
      reply = admin.post("{tree_path(tree)}/restore", "")
      if answers(reply, tree.felled_on is not none, 200, 409) { tree.felled_on = none }
    }
    :erase_tree(pick) => if not plain.trees.is_empty() {
      at = pick % plain.trees.size
      reply = admin.delete("{tree_path(plain.trees[at])}/record")
      if answers(reply, plain.trees[at].felled_on is not none, 204, 409) {
        _ = plain.trees.remove(at)
      }
    }
    :add_reading(pick, seen) => if not plain.trees.is_empty() {
      sent = seen.reading(plain.today)
      edit tree = plain.trees[pick % plain.trees.size]
      body = reading(sent.kind, "{sent.on}", sent.clearance_mm)
      reply = admin.post("{tree_path(tree)}/readings", body)
      if answers(reply, tree.felled_on is none, 201, 409) {
        id = reply.text_at("readings.{tree.readings.size}.id")
        tree.readings.push(model.Reading { ..sent, id })
        plain.note_reading(copy tree.span, sent)
      }
    }
    :withdraw_reading(pick, which) => if not plain.trees.is_empty() {
      edit tree = plain.trees[pick % plain.trees.size]
      at = which % tree.readings.size
      reply = admin.delete("{tree_path(tree)}/readings/{tree.readings[at].id}")
      is_allowed = tree.felled_on is none and tree.readings.size > 1
      if answers(reply, is_allowed, 204, 409) { _ = tree.readings.remove(at) }
    }
    :set_landowner(span, id, owner, contact) => {
      body = json.object().put("name", owner.name).put("contact", "box {contact}").finish()
      reply = admin.put("/spans/{span.name}/landowners/{id.name}", body)
      if answers(reply, plain.spans.has(span.name), 200, 404) {
        plain.save_landowner(span.name, id.name, owner.name)
      }
    }
    :remove_landowner(span, id) => {
      _ = plain.forget(span.name, id.name)
      was_there = plain.has_refused.swap_remove((span.name, id.name)) is not none
      _ = answers(admin.delete("/spans/{span.name}/landowners/{id.name}"), was_there, 204, 404)
    }
    :refuse(span, id) => {
      reply = admin.put("/spans/{span.name}/landowners/{id.name}/refusal", no_entry)
      if answers(reply, plain.has_refused.has((span.name, id.name)), 200, 404) {
        plain.has_refused[(span.name, id.name)] = true
      }
    }
    :withdraw_refusal(span, id) => {
      reply = admin.delete("/spans/{span.name}/landowners/{id.name}/refusal")
      if answers(reply, plain.has_refused.get((span.name, id.name)) == true, 204, 404) {
        plain.has_refused[(span.name, id.name)] = false
      }
    }
    :book_trim(id, days_ahead) => {
      on = model.add_days(plain.today, days_ahead)
      reply = try_booking(admin, "/circuits/{id.name}", "{on}")
      refusal = if days_ahead < 0 { 400 } else { 404 }
      if answers(reply, days_ahead >= 0 and plain.circuits.has(id.name), 200, refusal) {
        plain.trim_bookings[id.name] = model.Booking { on, made_on: plain.today }
      }
    }
    :cancel_trim(id) => {
      was_there = plain.trim_bookings.swap_remove(id.name) is not none
      _ = answers(admin.delete("/circuits/{id.name}/booking"), was_there, 204, 404)
    }
    :book_visit(id, days_ahead) => {
      on = model.add_days(plain.today, days_ahead)
      reply = try_booking(admin, "/spans/{id.name}", "{on}")
      refusal = if days_ahead < 0 { 400 } else { 404 }
      if answers(reply, days_ahead >= 0 and plain.spans.has(id.name), 200, refusal) {
        plain.visit_bookings[id.name] = model.Booking { on, made_on: plain.today }
      }
    }
    :cancel_visit(id) => {
      was_there = plain.visit_bookings.swap_remove(id.name) is not none
      _ = answers(admin.delete("/spans/{id.name}/booking"), was_there, 204, 404)
    }
    :tell_of_trim(id, is_booked_day, days_ago) => {
      booked = plain.trim_bookings.get(id.name)?.on
      work_on = if is_booked_day { booked else plain.today } else { plain.today }
      sent_on = model.add_days(plain.today, -days_ago)
      reply = try_telling(admin, "/circuits/{id.name}", "{work_on}", "{sent_on}")
      if answers(
        reply,
        booked == work_on,
        200,
        if plain.circuits.has(id.name) { 409 } else { 404 },
      ) {
        spans = plain.spans.keys().filter(span => plain.spans[span].circuit == id.name)
        expect reply.int_at("recorded") == plain.tell(spans, "circuit_trim", work_on, sent_on)
      }
    }
    :tell_of_visit(id, is_booked_day, days_ago) => {
      booked = plain.visit_bookings.get(id.name)?.on
      work_on = if is_booked_day { booked else plain.today } else { plain.today }
      sent_on = model.add_days(plain.today, -days_ago)
      reply = try_telling(admin, "/spans/{id.name}", "{work_on}", "{sent_on}")
      if answers(reply, booked == work_on, 200, if plain.spans.has(id.name) { 409 } else { 404 }) {
        expect reply.int_at("recorded") == plain.tell([id.name], "visit", work_on, sent_on)
      }
    }
    :correct_trim(id, pick, days_ago) => if plain.trim_bookings.get(id.name)?.on is some(work_on) {
      (wrong, sent_on) = (a_sent_date(plain, pick), model.add_days(plain.today, -days_ago))
      reply = try_correcting(admin, "/circuits/{id.name}", "{work_on}", "{sent_on}", "{wrong}")
      spans = plain.spans.keys().filter(span => plain.spans[span].circuit == id.name)
      expect reply.int_at("recorded")
        == plain.redate(spans, "circuit_trim", work_on, wrong, sent_on)
    }
    :correct_visit(id, pick, days_ago) => if plain.visit_bookings.get(id.name)?.on
        is some(work_on) {
      (wrong, sent_on) = (a_sent_date(plain, pick), model.add_days(plain.today, -days_ago))
      reply = try_correcting(admin, "/spans/{id.name}", "{work_on}", "{sent_on}", "{wrong}")
      expect reply.int_at("recorded") == plain.redate([id.name], "visit", work_on, wrong, sent_on)
    }
    :forget_letters(span, id) => {
      reply = admin.delete("/spans/{span.name}/landowners/{id.name}/notices")
      _ = answers(reply, plain.forget(span.name, id.name), 204, 404)
    }
    :wait(days) => {
      wait(day * days)
      plain.today = model.add_days(plain.today, days)
      admin = log_in("admin")
    }
    :crash(loses_power) => {
      if loses_power { power_loss() } else { kill() }
      start([])
    }
  }
}

fn or_null(on: Date?) -> Text { "{on else return "null"}" }

fn expect_same_trees(admin: TestClient, plain: Model) {
  for tree in plain.trees {
    reply = admin.get(tree_path(tree))
    expect reply.json_at("due_on") == json.encode(plain.tree_due(tree))
    expect reply.json_at("felled_on") == json.encode(tree.felled_on)
    expect lines_at(reply, "readings", ["id", "kind", "on", "clearance_mm"])
      == tree.readings.map(it => "{it.id} {it.kind} {it.on} {it.clearance_mm}")
  }
}

// Describes each reading that has gone from a tree that's still on record, whatever removed it.
fn lost_readings(before: [model.Tree], after: [model.Tree]) -> List<Text> {
  after.flat_map(tree => {
    before
      .filter(was => was.id == tree.id)
      .flat_map(was => was.readings.filter(it => not tree.readings.has(it)))
      .map(
        it => "by=admin span={tree.span} tree={tree.id} kind={it.kind} on={it.on} clearance_mm={it.clearance_mm}"
      )
  })
}

fn expect_same_reports(admin: TestClient, plain: Model) {
  forecast = plain.forecast()
  for id, trim_on in forecast.trims {
    reply = admin.get("/circuits/{id}")
    expect reply.text_at("comparison.trim_on") == "{trim_on}"
    expect reply.json_at("booked_on") == json.encode(plain.trim_bookings.get(id)?.on)
    expect lines_at(admin.get("/circuits/{id}/spans"), "items", ["id", "due_on", "is_overdue"])
      == forecast.jobs
        .filter(job => job.circuit == id)
        .map(job => "{job.span} {or_null(job.due_on)} {plain.is_overdue(job)}")
        .sorted()
  }

  for job in forecast.jobs {
    reply = admin.get("/spans/{job.span}")
    expect reply.json_at("due_on") == json.encode(job.due_on)
    expect reply.json_at("is_overdue") == "{plain.is_overdue(job)}"
    expect reply.json_at("booked_on") == json.encode(plain.visit_bookings.get(job.span)?.on)

    for at, id in plain.landowners(job.span) {
      expect lines_at(reply, "landowners.{at}.told", ["method", "work_on", "sent_on"])
        == ["visit", "circuit_trim"]
          .filter_map(method => plain.latest_letter(job.span, id, method))
          .map(it => "{it.method} {it.work_on} {it.sent_on}")
    }

    on_span = plain.trees.filter(tree => tree.span == job.span)
    expect lines_at(reply, "trees", ["id", "due_on"]).sorted()
      == on_span
        .filter(tree => tree.felled_on is none)
        .map(tree => "{tree.id} {or_null(plain.tree_due(tree))}")
        .sorted()
    expect lines_at(reply, "felled_trees", ["id", "due_on", "felled_on", "felled_by"]).sorted()
      == on_span.filter_map(tree => "{tree.id} null {try tree.felled_on} admin").sorted()
  }

  overdue = forecast.jobs
    .filter(job => plain.is_overdue(job))
    .map(job => "{or_null(job.due_on)} {job.span} [{plain.refused_by(job.span).join(",")}]")
  expect lines_at(admin.get("/overdue"), "spans", ["due_on", "span", "refused_by"])
    == overdue.sorted()

  for year in plain.today.year..plain.today.year + 3 {
    jobs = forecast.jobs.filter(job => job.on.year <= year).sorted_by(job => (job.on, job.span[..]))
    reply = admin.get("/plans/{year}")
    expect reply.json_at("cost") == "{plain.cost(forecast, year)}.00"
    expect reply.json_at("spans_without_trees") == json.encode(plain.spans_without_trees())
    expect lines_at(reply, "circuits", ["id", "trim_on"])
      == forecast.trims.map((id, on) => "{id} {on}").sorted()

    fields = [
      "span", "circuit", "method", "work_on", "notify_by", "due_on", "is_overdue", "refused_by",
      "booked_on",
    ]
    expect lines_at(reply, "work", fields) == jobs.map(job => {
      "{job.span} {job.circuit} {job.method()} {job.on} {plain.notify_by(job)}"
        + " {or_null(job.due_on)} {plain.is_overdue(job)} [{plain.refused_by(job.span).join(",")}]"
        + " {or_null(plain.booked_on(job))}"
    })

    expect_same_notices(admin, plain, plain.to_announce(forecast, year), year)
  }
}

fn expect_same_notices(admin: TestClient, plain: Model, jobs: [model.Job], year: Int) {
  lines = jobs.flat_map(job => plain.landowners(job.span).map(id => {
    "{plain.notify_by(job)} {job.on} {job.span} {id} {job.method()}"
      + " {plain.has_refused[(job.span, id)]} {or_null(plain.sent_on(job, id))} {plain.status(job, id)}"
  }))

  listed = admin.get("/plans/{year}/notices")
  fields = [
    "notify_by", "work_on", "span", "landowner", "method", "has_refused", "sent_on", "status",
  ]
  expect lines_at(listed, "notices", fields) == lines.sorted()

  unowned = plain.spans.keys().filter_map(span => {
    first_work = try jobs.filter(job => job.span == span).map(job => job.on).min()
    if plain.landowners(span).is_empty() { (first_work, span) } else { none }
  })

  expect listed.json_at("spans_without_landowners") == json.encode(unowned.sorted().map(it => it.1))
}

// s1 is overdue and refused, s10 is due next year and has a felled tree too, and s2 has no trees.
// The south circuit's trim is booked, and so are visits to s1 and s2. Their landowners have been
// told.
const opening: List<Step> = [
  :set_growth(:willow, :steady),
  :set_growth(:poplar, :summer),
  :set_circuit(:north, 200, 36, 5_000, 30),
  :set_circuit(:south, 365, 24, 2_000, 90),
  :set_span(:s1, :north, 3_000, 400),
  :set_span(:s10, :north, 3_000, 900),
  :set_span(:s2, :south, 3_500, 700),
  :add_tree(:s1, :willow, Seen { is_cut: false, days_ago: 60, clearance_mm: 3_100 }),
  :add_tree(:s10, :poplar, Seen { is_cut: true, days_ago: 200, clearance_mm: 5_500 }),
  :add_reading(0, Seen { is_cut: true, days_ago: 120, clearance_mm: 3_500 }),
  :add_reading(1, Seen { is_cut: false, days_ago: 10, clearance_mm: 5_400 }),
  :add_tree(:s10, :willow, Seen { is_cut: false, days_ago: 5, clearance_mm: 3_200 }),
  :fell_tree(2),
  :set_landowner(:s1, :berg, :ola, 0),
  :set_landowner(:s1, :lund, :ola, 0),
  :set_landowner(:s2, :berg, :ola, 0),
  :refuse(:s1, :lund),
  :book_trim(:south, 100),
  :book_visit(:s1, 20),
  :book_visit(:s2, 40),
  :tell_of_trim(:south, true, 0),
  :tell_of_visit(:s1, true, 0),
  :tell_of_visit(:s2, true, 50),
]

test "every report agrees with a plain model, after each step" (steps: Steps) with scenarios {
  set_time_limit(5m)
  with_server(() => {
    var admin = log_in("admin"), plain = Model { today: Date { year: 2027, month: 3, day: 1 } }
    for step in opening { take_step(edit admin, edit plain, step) }
    for step in steps {
      (since, trees_before) = (checkpoint(), copy plain.trees)
      take_step(edit admin, edit plain, step)
      expect withdrawals(since.log_lines()) == lost_readings(trees_before, plain.trees)
      expect_same_trees(admin, plain)
      expect_same_reports(admin, plain)
    }
  })
}
