// When each span of a circuit is to be trimmed, and when its landowners have to be told.
import json { Json }
import time { Date }
import ./costs { Comparison, Cycle, Quote, Visit }
import ./network { Circuit, Code, Cost, NoticeDays }

const friday = 5  // as Date.weekday counts

// All that planning knows about a span. It has nothing about landowners, so that a refusal can't
// change a plan.
pub data Outlook { id: Code, circuit: Code, due_on: Date?, booked_on: Date?, visit_cost: Cost }

// A span needs work by its due date or its booked day, whichever is sooner. Work that's late,
// whether on a span or a whole circuit, is planned for today.
fn Outlook.deadline(self, today: Date) -> Date? {
  first = try (@due_on else @booked_on)
  max(min(first, @booked_on else first), today)
}

// Crews are paid overtime at weekends. A visit can't be put off past its deadline, so the only
// weekday that it can move to is the Friday before.
fn Outlook.visit_day(self, deadline: Date, today: Date) -> Date {
  if @booked_on is some(booked) and booked <= deadline { return deadline }
  days_past_friday = max(deadline.weekday() - friday, 0)
  if time.days_between(today, deadline) < days_past_friday { return deadline }
  deadline.plus_days(-days_past_friday) else panic("that Friday is no earlier than today")
}

// `comparison` ignores the trim's booking, which `booked` prices.
pub data Schedule { circuit: Circuit, comparison: Comparison, booked: Quote?, trim_on: Date }

// A span can't wait for a day if it's due or booked before then, unless that day is today.
pub spec fn cannot_wait(due_on: Date?, booked_on: Date?, today: Date, day: Date) -> Bool {
  today < day
    and ((due_on is some(due) and due < day) or (booked_on is some(booked) and booked < day))
}

// A span needs a visit of its own if it can't wait for the trim.
pub spec fn visit_cents(
  due_on: Date?,
  booked_on: Date?,
  visit_cost: Cost,
  today: Date,
  trim_on: Date,
) -> Int {
  if cannot_wait(due_on, booked_on, today, trim_on) { visit_cost.units } else { 0 }
}

// The share of the trim's cost that's lost by doing it before the cycle ends.
pub spec fn lost_cents(circuit: Circuit, trim_on: Date) -> Int {
  ends = time.epoch_day(circuit.cycle_ends())
  length = ends - time.epoch_day(circuit.last_trimmed_on)
  if length < 1 {
    0
  } else {
    circuit.trim_cost.units * max(ends - time.epoch_day(trim_on), 0) / length
  }
}

// A trim is at the end of its cycle, or today if that has passed. It's only brought forward to a
// day that leaves time for notice.
pub spec fn may_trim_on(circuit: Circuit, today: Date, day: Date) -> Bool {
  day == (if circuit.cycle_ends() < today { today } else { circuit.cycle_ends() })
    or (time.epoch_day(day) - time.epoch_day(today) >= circuit.notice_days
      and day <= circuit.cycle_ends())
}

pub spec fn price(circuit: Circuit, outlooks: [Outlook], today: Date, trim_on: Date) -> Int {
  outlooks.sum(span => visit_cents(span.due_on, span.booked_on, span.visit_cost, today, trim_on))
    + lost_cents(circuit, trim_on)
}

// A booked trim is on its day, or today if that has passed. Any other is on the cheapest day.
pub spec fn Schedule.is_best(
  self,
  circuit: Circuit,
  booked_on: Date?,
  outlooks: [Outlook],
  today: Date,
) -> Bool {
  opaque

  if booked_on is some(booked) {
    return @circuit == circuit and @trim_on == if booked < today { today } else { booked }
  }

  @circuit == circuit and may_trim_on(circuit, today, @trim_on) and every day: Date {
    if may_trim_on(circuit, today, day) {
      price(circuit, outlooks, today, @trim_on) <= price(circuit, outlooks, today, day)
    }
  }
}

pub fn for_circuit(
  circuit: Circuit,
  booked_on: Date?,
  outlooks: [Outlook],
  today: Date,
) -> Schedule {
  claim result.is_best(circuit, booked_on, outlooks, today)

  cycle = Cycle {
    today: today.day_number(),
    notice_days: circuit.notice_days,
    scheduled: max(circuit.cycle_ends().day_number(), today.day_number()),
    length_days: time.days_between(circuit.last_trimmed_on, circuit.cycle_ends()),
    trim_cost: circuit.trim_cost,
  }

  visits = possible_visits(outlooks, today)

  prove every day: Date {
    if may_trim_on(circuit, today, day) {
      cycle.today <= time.epoch_day(day) <= cycle.scheduled
        and costs.early_cents(cycle, time.epoch_day(day)) == lost_cents(circuit, day)
    }
  }

  comparison = costs.compare(cycle, visits)
  booked = booked_on.map(day => costs.quote_for(cycle, visits, max(day, today).day_number()))
  trim_day = (booked else comparison.chosen()).trim_day
  Schedule { circuit, comparison, booked, trim_on: Date.from_day_number(trim_day) }
}

fn possible_visits(outlooks: [Outlook], today: Date) -> List<Visit> {
  claim every day: Date {
    costs.visits_cents(result, time.epoch_day(day))
      == outlooks.sum(span => visit_cents(span.due_on, span.booked_on, span.visit_cost, today, day))
  }

  var visits = List<Visit>()
  for outlook in outlooks {
    deadline = outlook.deadline(today) else continue
    visits.push(Visit { deadline: deadline.day_number(), cost: outlook.visit_cost })
  }

  visits
}

pub type Method = visit | circuit_trim
pub Method is Json

pub data Work { span: Outlook, method: Method, on: Date, notify_by: Date }

// A visit is on its booked day if the span can wait for that, and otherwise on the last weekday by
// its due date. If none is left it's on the due date, and no visit is before today.
spec fn Outlook.is_visit_day(self, day: Date, today: Date) -> Bool {
  if @booked_on is some(booked) and not cannot_wait(@due_on, none, today, booked) {
    return day == if booked < today { today } else { booked }
  }

  due = @due_on else return false
  days_early = match due.weekday() {
    6 => 1
    7 => 2
    else => 0
  }

  if time.epoch_day(due) - days_early >= time.epoch_day(today) {
    time.epoch_day(day) == time.epoch_day(due) - days_early
  } else {
    day == if due < today { today } else { due }
  }
}

// A span is trimmed with its circuit, unless it can't wait. Then it's visited.
pub spec fn Work.is_timed_for(self, trim_on: Date, notice_days: Int, today: Date) -> Bool {
  is_right_day = if cannot_wait(@span.due_on, @span.booked_on, today, trim_on) {
    @method is :visit and @span.is_visit_day(@on, today)
  } else {
    @method is :circuit_trim and @on == trim_on
  }

  is_right_day and time.epoch_day(@on) - time.epoch_day(@notify_by) == notice_days
}

// A circuit's trim crosses every span's land, even if the span has a visit first.
pub spec fn Work.is_visit_or_trim(self, trim_on: Date, notice_days: Int, today: Date) -> Bool {
  is_trim = @method is :circuit_trim
    and @on == trim_on
    and time.epoch_day(@on) - time.epoch_day(@notify_by) == notice_days
  is_trim or @is_timed_for(trim_on, notice_days, today)
}

// Returns the next work on this span, in whichever year that falls.
pub fn next_work(span: Outlook, trim_on: Date, notice_days: NoticeDays, today: Date) -> Work {
  claim result.span == span and result.is_timed_for(trim_on, notice_days, today)
  claim if span.due_on is some(due) { result.on <= due or result.on <= today }
  claim if span.booked_on is some(booked) { result.on <= booked or result.on <= today }
  claim match result.method {
    :circuit_trim => result.on == trim_on
    :visit => today <= result.on < trim_on
      and ((span.due_on is some(due) and due <= result.on)
        or (span.booked_on is some(booked) and booked <= result.on)
        or (span.due_on is some(due)
          and result.on.weekday() == 5
          and time.days_between(result.on, due) <= 2))
  }

  claim time.days_between(result.notify_by, result.on) == notice_days

  if span.deadline(today) is some(deadline) and deadline < trim_on {
    work_on(span, :visit, span.visit_day(deadline, today), notice_days)
  } else {
    work_on(span, :circuit_trim, trim_on, notice_days)
  }
}

pub fn work_on(span: Outlook, method: Method, on: Date, notice_days: NoticeDays) -> Work {
  notify_by = on.plus_days(-notice_days) else panic("work isn't planned for the year 0")
  Work { span, method, on, notify_by }
}
