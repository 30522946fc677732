// A slow, plain version of the rules in README.md and NOTES.md, which
// scenes/model_comparison.tests compares the server with. It mustn't use any of the server's code,
// or one slip could change both.
import json { Json }
import time { Date }

pub data Species is Json { monthly_mm: List<Int>, extra_percent: Int, extra_months: Int }

// Costs are in whole units of money.
pub data Circuit is Json {
  name: Text = "feeder",
  last_trimmed_on: Date,
  cycle_months: Int,
  trim_cost: Int,
  notice_days: Int,
}

pub data Span is Json {
  circuit: Text,
  from_pole: Text = "P1",
  to_pole: Text = "P2",
  limit_mm: Int,
  visit_cost: Int,
}

pub data Reading { id: Text, kind: Text, on: Date, clearance_mm: Int }

pub data Tree {
  span: Text,
  id: Text,
  species: Text,
  readings: List<Reading>,
  felled_on: Date? = none,
}

pub data Landowner { name: Text, has_refused: Bool }

// What can be booked, and what landowners can be told of.
pub type Work = trim(circuit: Text) | visit(span: Text)

pub fn Work.method(self) -> Text {
  if self is :visit(_) { "visit" } else { "circuit_trim" }
}

pub data Booking { on: Date, made_on: Date }

pub data Letter { span: Text, landowner: Text, method: Text, work_on: Date, sent_on: Date }

pub data Model {
  today: Date,
  species: Map<Text, Species> = Map(),
  circuits: Map<Text, Circuit> = Map(),
  spans: Map<Text, Span> = Map(),
  trees: List<Tree> = [],
  landowners: Map<(Text, Text), Landowner> = Map(),  // by span and id
  bookings: Map<Work, Booking> = Map(),
  letters: List<Letter> = [],  // every one that was recorded and not forgotten, oldest first
}

pub fn add_days(day: Date, days: Int) -> Date { day.plus_days(days) else panic("not a date") }
fn add_months(day: Date, months: Int) -> Date { day.plus_months(months) else panic("not a date") }

// Grows the tree a day at a time, in fractions of a millimetre that every month divides.
pub fn Model.tree_due(self, tree: Tree) -> Date? {
  if tree.felled_on is not none { return none }
  species = @species[tree.species]
  by_date = tree.readings.sorted_by(reading => reading.on)
  latest = by_date[by_date.size - 1]
  cut = by_date.last_where(reading => reading.kind == "cut")
  boost_ends = cut.map(it => add_months(it.on, species.extra_months)) else latest.on

  whole = 28 * 29 * 30 * 31
  var day = latest.on, left = (latest.clearance_mm - @spans[tree.span].limit_mm) * whole * 100
  if left > 0 and species.monthly_mm.sum() == 0 { return none }
  while left > 0 {
    percent = if day < boost_ends { 100 + species.extra_percent } else { 100 }
    left -= species.monthly_mm[day.month - 1] * whole * percent / day.year_month().last_day().day
    day = add_days(day, 1)
  }

  day
}

pub fn Model.can_book(self, work: Work) -> Bool {
  match work {
    :trim(circuit) => @circuits.has(circuit)
    :visit(span) => @spans.has(span)
  }
}

pub fn Model.spans_of(self, work: Work) -> List<Text> {
  match work {
    :trim(circuit) => @spans.keys().filter(id => @spans[id].circuit == circuit)
    :visit(span) => [span]
  }
}

pub fn Model.booked_day(self, work: Work) -> Date? { @bookings.get(work)?.on }

// Returns whether it was booked.
pub fn Model.end_booking(edit self, work: Work) -> Bool { @bookings.swap_remove(work) is not none }

// Work that's dated before its booking was made leaves the booking as it is.
fn Model.note_done(edit self, work: Work, done_on: Date) {
  @bookings.retain((booked, booking) => booked != work or done_on < booking.made_on)
}

pub fn Model.save_circuit(edit self, id: Str, circuit: Circuit) {
  if @circuits.get(id)?.last_trimmed_on != circuit.last_trimmed_on {
    @note_done(:trim(id), circuit.last_trimmed_on)
  }

  @circuits[id] = circuit
}

pub fn Model.note_reading(edit self, span: Str, reading: Reading) {
  if reading.kind == "cut" { @note_done(:visit(span), reading.on) }
}

pub fn Model.note_felling(edit self, span: Str) {
  can_stay =
    @booked_day(:visit(span)) is some(on) and @today < on and not @spans_without_trees().has(span)
  if not can_stay { _ = @end_booking(:visit(span)) }
}

pub data Job { span: Text, circuit: Text, due_on: Date?, is_visit: Bool, on: Date }

fn Job.work(self) -> Work {
  if @is_visit { :visit(@span) } else { :trim(@circuit) }
}

pub fn Job.method(self) -> Text { @work().method() }

// `jobs` has the next work on every span, in whichever year that falls.
pub data Forecast { trims: Map<Text, Date>, jobs: List<Job> }

pub fn Model.forecast(self) -> Forecast {
  due_dates = Map.of(@spans.keys(), id => {
    (id, @trees.filter(tree => tree.span == id).filter_map(tree => @tree_due(tree)).min())
  })

  needed_by = Map.of(@spans.keys(), id => {
    (id, [due_dates[id], @booked_day(:visit(id))].filter_map(day => day).min())
  })

  trims = Map.of(@circuits.keys(), id => {
    (id, max(@booked_day(:trim(id)) else @cheapest_trim(id, needed_by), @today))
  })

  jobs = @spans.map((id, span) => {
    (due_on, trim_on) = (due_dates[id], trims[span.circuit])
    on = min(max(needed_by[id] else trim_on, @today), trim_on)
    job = Job { span: id, circuit: span.circuit, due_on, is_visit: on < trim_on, on }
    if job.is_visit { Job { ..job, on: @nearest_weekday(job) } } else { job }
  })

  Forecast { trims, jobs }
}

// January 4, 2027 is a Monday.
fn is_weekday(day: Date) -> Bool {
  time.days_between(Date { year: 2027, month: 1, day: 4 }, day).floor_mod(7) < 5
}

// Tries the days on both sides of a visit, nearest first, for one that's neither past nor too late.
fn Model.nearest_weekday(self, visit: Job) -> Date {
  if @booked_on(visit) is some(booked) and booked <= visit.on { return visit.on }
  for shift in [0, 1, -1, 2, -2, 3, -3] {
    day = add_days(visit.on, shift)
    if is_weekday(day) and @today <= day <= (visit.due_on else day) { return day }
  }

  visit.on
}

// Prices the scheduled day and each earlier one that leaves time for notice, and returns the last
// of the cheapest.
fn Model.cheapest_trim(self, id: Str, needed_by: Map<Text, Date?>) -> Date {
  circuit = @circuits[id]
  ends = add_months(circuit.last_trimmed_on, circuit.cycle_months)
  length = time.days_between(circuit.last_trimmed_on, ends)
  days_left = max(time.days_between(@today, ends), 0)
  visits = @spans.filter_map((span_id, span) => {
    if span.circuit != id { return none }
    (max(time.days_between(@today, try needed_by[span_id]), 0), span.visit_cost)
  })

  cents = List.filled_by(days_left + 1, wait => {
    circuit.trim_cost * 100 * (days_left - wait) / length
      + visits.sum(((due_in, cost)) => if due_in < wait { cost * 100 } else { 0 })
  })

  cheapest = cents[min(circuit.notice_days, days_left)..].min()
  add_days(@today, cents.find_last_where(it => it == cheapest) else panic("no day is cheapest"))
}

pub fn Model.cost(self, forecast: Forecast, year: Int) -> Int {
  visits = forecast.jobs.filter(job => job.is_visit and job.on.year == year)
  trims = forecast.trims.keys().filter(id => forecast.trims[id].year == year)
  visits.sum(job => @spans[job.span].visit_cost) + trims.sum(id => @circuits[id].trim_cost)
}

pub fn Model.booked_on(self, job: Job) -> Date? { @booked_day(job.work()) }

pub fn Model.notify_by(self, job: Job) -> Date {
  add_days(job.on, -@circuits[job.circuit].notice_days)
}

// Returns the jobs whose landowners have to be told by the end of the year. Every span is in its
// circuit's trim, whether or not it's visited first.
pub fn Model.to_announce(self, forecast: Forecast, year: Int) -> List<Job> {
  visits = forecast.jobs.filter(job => job.is_visit)
  trims = forecast.jobs.map(job => Job { ..job, is_visit: false, on: forecast.trims[job.circuit] })
  (visits + trims).filter(job => @notify_by(job) < Date { year: year + 1, month: 1, day: 1 })
}

pub fn Model.is_overdue(self, job: Job) -> Bool { job.due_on is some(due) and due <= @today }

pub fn Model.spans_without_trees(self) -> List<Text> {
  @spans.keys().filter(id => not @trees.any(it => it.span == id and it.felled_on is none)).sorted()
}

pub fn Model.owners_of(self, span: Str) -> List<Text> {
  @landowners.keys().filter(key => key.0 == span).map(key => key.1).sorted()
}

pub fn Model.refused_by(self, span: Str) -> List<Text> {
  @owners_of(span).filter(id => @landowners[(span, id)].has_refused)
}

pub fn Model.latest_letter(self, span: Str, id: Str, method: Str) -> Letter? {
  @letters.last_where(it => it.span == span and it.landowner == id and it.method == method)
}

// Returns how many landowners hadn't been told.
pub fn Model.tell(edit self, work: Work, work_on: Date, sent_on: Date) -> Int {
  method = work.method()
  new = @spans_of(work).flat_map(span => {
    @owners_of(span)
      .filter(id => @latest_letter(span, id, method)?.work_on != work_on)
      .map(landowner => Letter { span, landowner, method, work_on, sent_on })
  })

  @letters.extend(new)
  new.size
}

// Returns how many landowners' letters had the wrong date.
pub fn Model.redate(edit self, work: Work, work_on: Date, wrong: Date, sent_on: Date) -> Int {
  mended = @spans_of(work)
    .flat_map(span => @owners_of(span).filter_map(id => @latest_letter(span, id, work.method())))
    .filter(it => it.work_on == work_on and it.sent_on == wrong)
    .map(it => Letter { ..it, sent_on })
  @letters.extend(mended)
  mended.size
}

pub fn Model.save_landowner(edit self, span: Str, id: Str, name: Str) {
  was = copy @landowners.get((span, id))
  if was?.name != name { _ = @forget(span, id) }
  @landowners[(span, id)] = Landowner { name, has_refused: was?.has_refused else false }
}

// Returns whether they were there.
pub fn Model.remove_landowner(edit self, span: Str, id: Str) -> Bool {
  _ = @forget(span, id)
  @landowners.swap_remove((span, id)) is not none
}

// Returns whether there was anything to forget.
pub fn Model.forget(edit self, span: Str, id: Str) -> Bool {
  count = @letters.size
  @letters.retain(it => it.span != span or it.landowner != id)
  @letters.size < count
}

pub fn Model.sent_on(self, job: Job, id: Str) -> Date? {
  letter = try @latest_letter(job.span, id, job.method())
  has_passed = (@booked_on(job) else @today) < @today
  is_for_job = if has_passed { @booked_on(job) == letter.work_on } else { job.on == letter.work_on }
  if is_for_job { letter.sent_on } else { none }
}

pub fn Model.status(self, job: Job, id: Str) -> Text {
  days_given = match (@sent_on(job, id), @booked_on(job)) {
    (some(sent_on), some(booked)) if booked < @today => time.days_between(sent_on, booked)
    (sent_on, _) => time.days_between(sent_on else @today, job.on)
  }

  match (@sent_on(job, id) is not none, days_given >= @circuits[job.circuit].notice_days) {
    (true, true) => "sent"
    (true, false) => "short"
    (false, true) => "unsent"
    (false, false) => "missed"
  }
}
