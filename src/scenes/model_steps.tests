// The writes that model_comparison.tests draws, each taken on both the server and the model.
import json
import time { Date }
import server/scenarios { Reply, TestClient, day, kill, power_loss, start, wait }
import ../model { Model }
import ./requests { log_in, no_entry, reading, try_booking, try_telling }

// There are few of each, so that steps often meet. One span's id starts with another's.
pub type SpeciesId = willow | poplar
pub type CircuitId = north | south
pub type SpanId = s1 | s10 | s2
pub type OwnerId = berg | lund
pub type OwnerName = ola | bo
type Pick = Int where 0 <= it <= 5

pub table Rates | monthly_mm: List<Int>                                        | extra_months: Int {
  steady        | [100, 100, 100, 100, 100, 100, 100, 100, 100, 100, 100, 100] | 6
  summer        | [0, 0, 30, 120, 400, 400, 300, 100, 50, 0, 0, 0]             | 18
  dormant       | [0, 0, 0, 0, 0, 0, 0, 0, 0, 0, 0, 0]                         | 0
}

type Days = Int where 0 <= it <= 365
type Ahead = Int where -1 <= it <= 1_200
type Months = Int where 1 <= it <= 36
type Price = Int where 0 <= it <= 5_000
type Clearance = Int where 2_500 <= it <= 5_500
pub data Seen { is_cut: Bool, days_ago: Days, clearance_mm: Clearance }

pub type Step =
  | set_growth(SpeciesId, Rates)
  | set_circuit(CircuitId, days_ago: Days, Months, trim_cost: Price, notice_days: Days)
  | set_span(SpanId, CircuitId, limit_mm: Clearance, visit_cost: Price)
  | remove_circuit(CircuitId)
  | remove_span(SpanId)
  | add_tree(SpanId, SpeciesId, Seen)
  | correct_tree(Pick, SpeciesId)
  | fell_tree(Pick)
  | restore_tree(Pick)
  | erase_tree(Pick)
  | add_reading(Pick, Seen)
  | withdraw_reading(tree: Pick, reading: Pick)
  | set_landowner(SpanId, OwnerId, OwnerName, contact: Pick)
  | remove_landowner(SpanId, OwnerId)
  | refuse(SpanId, OwnerId)
  | withdraw_refusal(SpanId, OwnerId)
  | book_trim(CircuitId, days_ahead: Ahead)
  | cancel_trim(CircuitId)
  | book_visit(SpanId, days_ahead: Ahead)
  | cancel_visit(SpanId)
  | tell_of_trim(CircuitId, is_booked_day: Bool, days_ago: Days)
  | tell_of_visit(SpanId, is_booked_day: Bool, days_ago: Days)
  | correct_trim(CircuitId, like_letter: Pick, days_ago: Days)
  | correct_visit(SpanId, like_letter: Pick, days_ago: Days)
  | forget_letters(SpanId, OwnerId)
  | wait(Days)
  | crash(loses_power: Bool)

// Expects the status for a request that's allowed, or else the refusal. Returns `is_allowed`.
fn answers(reply: Reply, is_allowed: Bool, success: Int, refusal: Int) -> Bool {
  expect reply.status() == if is_allowed { success } else { refusal }
  is_allowed
}

// Takes the step on both the server and the model.
pub fn take_step(edit admin: TestClient, edit plain: Model, step: Step) {
  match step {
    :set_growth(id, rates) => set_growth(admin, edit plain, id, rates)
    :set_circuit(id, days_ago, cycle_months, trim_cost, notice_days) =>
      set_circuit(admin, edit plain, id, days_ago, cycle_months, trim_cost, notice_days)
    :set_span(id, circuit, limit_mm, visit_cost) =>
      set_span(admin, edit plain, id, circuit, limit_mm, visit_cost)
    :remove_circuit(id) => remove_circuit(admin, edit plain, id)
    :remove_span(id) => remove_span(admin, edit plain, id)
    :add_tree(span, species, seen) => add_tree(admin, edit plain, span, species, seen)
    :correct_tree(pick, species) => correct_tree(admin, edit plain, pick, species)
    :fell_tree(pick) => fell_tree(admin, edit plain, pick)
    :restore_tree(pick) => restore_tree(admin, edit plain, pick)
    :erase_tree(pick) => erase_tree(admin, edit plain, pick)
    :add_reading(pick, seen) => add_reading(admin, edit plain, pick, seen)
    :withdraw_reading(pick, which) => withdraw_reading(admin, edit plain, pick, which)
    :set_landowner(span, id, owner, contact) =>
      set_landowner(admin, edit plain, span, id, owner, contact)
    :remove_landowner(span, id) => remove_landowner(admin, edit plain, span, id)
    :refuse(span, id) => refuse(admin, edit plain, span, id)
    :withdraw_refusal(span, id) => withdraw_refusal(admin, edit plain, span, id)
    :book_trim(id, days_ahead) => book_work(admin, edit plain, :trim(id.name), days_ahead)
    :book_visit(id, days_ahead) => book_work(admin, edit plain, :visit(id.name), days_ahead)
    :cancel_trim(id) => cancel(admin, edit plain, :trim(id.name))
    :cancel_visit(id) => cancel(admin, edit plain, :visit(id.name))
    :tell_of_trim(id, is_booked_day, days_ago) =>
      tell(admin, edit plain, :trim(id.name), is_booked_day, days_ago)
    :tell_of_visit(id, is_booked_day, days_ago) =>
      tell(admin, edit plain, :visit(id.name), is_booked_day, days_ago)
    :correct_trim(id, pick, days_ago) => redate(admin, edit plain, :trim(id.name), pick, days_ago)
    :correct_visit(id, pick, days_ago) => redate(admin, edit plain, :visit(id.name), pick, days_ago)
    :forget_letters(span, id) => forget_letters(admin, edit plain, span, id)
    :wait(days) => {
      wait(day * days)
      plain.today = model.add_days(plain.today, days)
      admin = log_in("admin")
    }
    :crash(loses_power) => {
      if loses_power { power_loss() } else { kill() }
      start([])
    }
  }
}

fn set_growth(admin: TestClient, edit plain: Model, id: SpeciesId, rates: Rates) {
  species = model.Species {
    monthly_mm: rates.monthly_mm,
    extra_percent: 70,
    extra_months: rates.extra_months,
  }

  expect admin.put("/species/{id.name}", json.encode(species)).status() == 200
  plain.species[id.name] = species
}

fn set_circuit(
  admin: TestClient,
  edit plain: Model,
  id: CircuitId,
  days_ago: Days,
  cycle_months: Months,
  trim_cost: Price,
  notice_days: Days,
) {
  last_trimmed_on = model.add_days(plain.today, -days_ago)
  circuit = model.Circuit { last_trimmed_on, cycle_months, trim_cost, notice_days }
  expect admin.put("/circuits/{id.name}", json.encode(circuit)).status() == 200
  plain.save_circuit(id.name, circuit)
}

fn set_span(
  admin: TestClient,
  edit plain: Model,
  id: SpanId,
  circuit: CircuitId,
  limit_mm: Clearance,
  visit_cost: Price,
) {
  span = model.Span { circuit: circuit.name, limit_mm, visit_cost }
  reply = admin.put("/spans/{id.name}", json.encode(span))
  if answers(reply, plain.circuits.has(circuit.name), 200, 400) { plain.spans[id.name] = span }
}

fn remove_circuit(admin: TestClient, edit plain: Model, id: CircuitId) {
  is_used = plain.spans.any((_, span) => span.circuit == id.name)
  status = if is_used { 409 } else if plain.circuits.has(id.name) { 204 } else { 404 }
  expect admin.delete("/circuits/{id.name}").status() == status
  if status == 204 {
    _ = plain.circuits.swap_remove(id.name)
    _ = plain.end_booking(:trim(id.name))
  }
}

fn remove_span(admin: TestClient, edit plain: Model, id: SpanId) {
  is_used = plain.trees.any(tree => tree.span == id.name) or not plain.owners_of(id.name).is_empty()
  status = if is_used { 409 } else if plain.spans.has(id.name) { 204 } else { 404 }
  expect admin.delete("/spans/{id.name}").status() == status
  if status == 204 {
    _ = plain.spans.swap_remove(id.name)
    _ = plain.end_booking(:visit(id.name))
  }
}

fn Seen.reading(self, today: Date) -> model.Reading {
  kind = if @is_cut { "cut" } else { "measurement" }
  model.Reading { id: "", kind, on: model.add_days(today, -@days_ago), clearance_mm: @clearance_mm }
}

pub fn tree_path(tree: model.Tree) -> Text { "/spans/{tree.span}/trees/{tree.id}" }

// Returns the position of one of the model's trees, if it has any.
fn a_tree(plain: Model, pick: Pick) -> Int? {
  if plain.trees.is_empty() { none } else { pick % plain.trees.size }
}

fn add_tree(admin: TestClient, edit plain: Model, span: SpanId, species: SpeciesId, seen: Seen) {
  sent = seen.reading(plain.today)
  first = reading(sent.kind, "{sent.on}", sent.clearance_mm)
  body = "\{\"species\":\"{species.name}\",\"label\":\"tree\",\"reading\":{first}}"
  reply = admin.post("/spans/{span.name}/trees", body)
  if answers(reply, plain.spans.has(span.name), 201, 404) {
    plain.note_reading(span.name, sent)
    plain.trees.push(model.Tree {
      span: span.name,
      id: reply.text_at("id"),
      species: species.name,
      readings: [model.Reading { ..sent, id: reply.text_at("readings.0.id") }],
    })
  }
}

fn correct_tree(admin: TestClient, edit plain: Model, pick: Pick, species: SpeciesId) {
  edit tree = plain.trees[a_tree(plain, pick) else return]
  body = json.object().put("species", species.name).put("label", "corrected").finish()
  if answers(admin.put(tree_path(tree), body), tree.felled_on is none, 200, 409) {
    tree.species = species.name
  }
}

fn fell_tree(admin: TestClient, edit plain: Model, pick: Pick) {
  edit tree = plain.trees[a_tree(plain, pick) else return]
  if answers(admin.delete(tree_path(tree)), tree.felled_on is none, 204, 409) {
    tree.felled_on = plain.today
    plain.note_felling(copy tree.span)
  }
}

fn restore_tree(admin: TestClient, edit plain: Model, pick: Pick) {
  edit tree = plain.trees[a_tree(plain, pick) else return]
  reply = admin.post("{tree_path(tree)}/restore", "")
  if answers(reply, tree.felled_on is not none, 200, 409) { tree.felled_on = none }
}

fn erase_tree(admin: TestClient, edit plain: Model, pick: Pick) {
  at = a_tree(plain, pick) else return
  reply = admin.delete("{tree_path(plain.trees[at])}/record")
  if answers(reply, plain.trees[at].felled_on is not none, 204, 409) { _ = plain.trees.remove(at) }
}

fn add_reading(admin: TestClient, edit plain: Model, pick: Pick, seen: Seen) {
  sent = seen.reading(plain.today)
  edit tree = plain.trees[a_tree(plain, pick) else return]
  body = reading(sent.kind, "{sent.on}", sent.clearance_mm)
  reply = admin.post("{tree_path(tree)}/readings", body)
  if answers(reply, tree.felled_on is none, 201, 409) {
    id = reply.text_at("readings.{tree.readings.size}.id")
    tree.readings.push(model.Reading { ..sent, id })
    plain.note_reading(copy tree.span, sent)
  }
}

fn withdraw_reading(admin: TestClient, edit plain: Model, pick: Pick, which: Pick) {
  edit tree = plain.trees[a_tree(plain, pick) else return]
  at = which % tree.readings.size
  reply = admin.delete("{tree_path(tree)}/readings/{tree.readings[at].id}")
  is_allowed = tree.felled_on is none and tree.readings.size > 1
  if answers(reply, is_allowed, 204, 409) { _ = tree.readings.remove(at) }
}

fn owner_path(span: SpanId, id: OwnerId) -> Text { "/spans/{span.name}/landowners/{id.name}" }

fn set_landowner(
  admin: TestClient,
  edit plain: Model,
  span: SpanId,
  id: OwnerId,
  owner: OwnerName,
  contact: Pick,
) {
  body = json.object().put("name", owner.name).put("contact", "box {contact}").finish()
  reply = admin.put(owner_path(span, id), body)
  if answers(reply, plain.spans.has(span.name), 200, 404) {
    plain.save_landowner(span.name, id.name, owner.name)
  }
}

fn remove_landowner(admin: TestClient, edit plain: Model, span: SpanId, id: OwnerId) {
  was_there = plain.remove_landowner(span.name, id.name)
  _ = answers(admin.delete(owner_path(span, id)), was_there, 204, 404)
}

fn refuse(admin: TestClient, edit plain: Model, span: SpanId, id: OwnerId) {
  reply = admin.put("{owner_path(span, id)}/refusal", no_entry)
  if answers(reply, plain.landowners.has((span.name, id.name)), 200, 404) {
    plain.landowners[(span.name, id.name)].has_refused = true
  }
}

fn withdraw_refusal(admin: TestClient, edit plain: Model, span: SpanId, id: OwnerId) {
  reply = admin.delete("{owner_path(span, id)}/refusal")
  if answers(reply, plain.landowners.get((span.name, id.name))?.has_refused == true, 204, 404) {
    plain.landowners[(span.name, id.name)].has_refused = false
  }
}

fn work_path(work: model.Work) -> Text {
  match work {
    :trim(circuit) => "/circuits/{circuit}"
    :visit(span) => "/spans/{span}"
  }
}

fn book_work(admin: TestClient, edit plain: Model, work: model.Work, days_ahead: Ahead) {
  on = model.add_days(plain.today, days_ahead)
  reply = try_booking(admin, work_path(work), "{on}")
  refusal = if days_ahead < 0 { 400 } else { 404 }
  if answers(reply, days_ahead >= 0 and plain.can_book(work), 200, refusal) {
    plain.bookings[work] = model.Booking { on, made_on: plain.today }
  }
}

fn cancel(admin: TestClient, edit plain: Model, work: model.Work) {
  _ = answers(admin.delete("{work_path(work)}/booking"), plain.end_booking(work), 204, 404)
}

fn tell(
  admin: TestClient,
  edit plain: Model,
  work: model.Work,
  is_booked_day: Bool,
  days_ago: Days,
) {
  booked = plain.booked_day(work)
  work_on = if is_booked_day { booked else plain.today } else { plain.today }
  sent_on = model.add_days(plain.today, -days_ago)
  reply = try_telling(admin, work_path(work), "{work_on}", "{sent_on}")
  if answers(reply, booked == work_on, 200, if plain.can_book(work) { 409 } else { 404 }) {
    expect reply.int_at("recorded") == plain.tell(work, work_on, sent_on)
  }
}

// Picks today, or the date of any letter, whoever it was to and whatever it was about.
fn a_sent_date(plain: Model, pick: Pick) -> Date {
  plain.letters.get(pick % (plain.letters.size + 1))?.sent_on else plain.today
}

fn redate(admin: TestClient, edit plain: Model, work: model.Work, pick: Pick, days_ago: Days) {
  work_on = plain.booked_day(work) else return
  (wrong, sent_on) = (a_sent_date(plain, pick), model.add_days(plain.today, -days_ago))
  reply = try_telling(admin, work_path(work), "{work_on}", "{sent_on}", replaces: "{wrong}")
  expect reply.int_at("recorded") == plain.redate(work, work_on, wrong, sent_on)
}

fn forget_letters(admin: TestClient, edit plain: Model, span: SpanId, id: OwnerId) {
  reply = admin.delete("{owner_path(span, id)}/notices")
  _ = answers(reply, plain.forget(span.name, id.name), 204, 404)
}
