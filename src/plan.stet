// A year's work list, and the day of every circuit's trim. notices.stet has whom to tell of them.
import time { Date }
import ./forecast
import ./network { Circuit, Code, Money }
import ./schedule { Outlook, Schedule, Work }
import ./state { State }

// `work` is in date order. It includes what's still to be done from earlier years, so that nothing
// falls between two plans. `spans` has every span, even those with no work until a later year.
pub data Plan { year: Int, spans: List<Outlook>, schedules: Map<Code, Schedule>, work: List<Work> }

// What it costs to trim this circuit on a day, with visits to its stored spans that can't wait.
pub spec fn price(state: State, id: Code, circuit: Circuit, today: Date, trim_on: Date) -> Int {
  visits = state.spans.entries().sum(((span_id, span)) => {
    due_on = forecast.span_due_date(state, span_id, span)
    if span.circuit == id {
      schedule.visit_cents(
        due_on,
        state.visit_bookings.row(span_id)?.on,
        span.visit_cost,
        today,
        trim_on,
      )
    } else {
      0
    }
  })

  visits + schedule.lost_cents(circuit, trim_on)
}

spec fn is_cheapest(state: State, id: Code, circuit: Circuit, today: Date, trim_on: Date) -> Bool {
  schedule.may_trim_on(circuit, today, trim_on) and every day: Date {
    if schedule.may_trim_on(circuit, today, day) {
      price(state, id, circuit, today, trim_on) <= price(state, id, circuit, today, day)
    }
  }
}

// A booked trim is on its day, or today if that has passed. Any other is on the cheapest day.
pub spec fn is_trim_day(
  state: State,
  id: Code,
  circuit: Circuit,
  today: Date,
  trim_on: Date,
) -> Bool {
  match state.trim_bookings.row(id) {
    some(booking) => trim_on == if booking.on < today { today } else { booking.on }
    none => is_cheapest(state, id, circuit, today, trim_on)
  }
}

spec fn is_stored_span(outlook: Outlook, state: State) -> Bool {
  state.spans.row(outlook.id) is some(span)
    and outlook.circuit == span.circuit
    and outlook.booked_on == state.visit_bookings.row(outlook.id)?.on
    and outlook.visit_cost == span.visit_cost
    and outlook.due_on == forecast.span_due_date(state, outlook.id, span)
}

// The claims speak of work in two ways. A span's `next_work` is its visit, or else its circuit's
// trim, and is what the work list has. `visit_or_trim` also allows the trim that follows a visit,
// since that needs a notice too. Either may be in any year.
//
// Each has two forms. `in_state` judges by the stored span and circuit, and is what a reply is held
// to. `in_plan` judges by the plan's copies of them, for the functions that aren't given the state.
pub spec fn Plan.is_next_work_in_state(self, work: Work, state: State, today: Date) -> Bool {
  is_stored_span(work.span, state)
    and state.circuits.row(work.span.circuit) is some(circuit)
    and @schedules.get(work.span.circuit) is some(planned)
    and work.is_timed_for(planned.trim_on, circuit.notice_days, today)
}

spec fn is_next_work_in_plan(work: Work, schedules: Map<Code, Schedule>, today: Date) -> Bool {
  schedules.get(work.span.circuit) is some(planned)
    and work.is_timed_for(planned.trim_on, planned.circuit.notice_days, today)
}

pub spec fn Plan.is_visit_or_trim_in_state(self, work: Work, state: State, today: Date) -> Bool {
  is_stored_span(work.span, state)
    and state.circuits.row(work.span.circuit) is some(circuit)
    and @schedules.get(work.span.circuit) is some(planned)
    and work.is_visit_or_trim(planned.trim_on, circuit.notice_days, today)
}

pub spec fn Plan.is_visit_or_trim_in_plan(self, work: Work, today: Date) -> Bool {
  @spans.has(work.span)
    and @schedules.get(work.span.circuit) is some(planned)
    and work.is_visit_or_trim(planned.trim_on, planned.circuit.notice_days, today)
}

pub fn for_year(state: State, year: Int, today: Date) -> Plan {
  require year >= today.year

  // Every span that's due by the end of the year is listed, whatever its landowners have said.
  claim every (id, span) in state.spans.entries() {
    if forecast.span_due_date(state, id, span) is some(due) and due.year <= year {
      any work in result.work { work.span.id == id and (work.on <= due or work.on <= today) }
    }
  }

  // So is every span that's booked for a day by then.
  claim every (id, _) in state.spans.entries() {
    if state.visit_bookings.row(id) is some(booking) and booking.on.year <= year {
      any work in result.work {
        work.span.id == id and (work.on <= booking.on or work.on <= today)
      }
    }
  }

  // So is a visit that moves back into the year.
  claim every work: Work {
    if result.is_next_work_in_state(work, state, today) and work.on.year <= year {
      result.work.has(work)
    }
  }

  // No span is listed twice.
  claim every id: Code { result.work.count(work => work.span.id == id) <= 1 }

  // Each circuit is trimmed on its booked day, or else the cheapest for the spans stored on it.
  claim every (id, circuit) in state.circuits.entries() {
    result.schedules.get(id) is some(planned)
      and planned.circuit == circuit
      and is_trim_day(state, id, circuit, today, planned.trim_on)
  }

  claim every work in result.work { result.is_next_work_in_state(work, state, today) }
  claim every work: Work {
    result.is_visit_or_trim_in_plan(work, today)
      == result.is_visit_or_trim_in_state(work, state, today)
  }

  // Nothing is planned for the past, or for a later year.
  claim result.year == year
    and every work in result.work { today <= work.on and work.on.year <= year }

  // A circuit's trim takes in all of its spans, even those that are never due.
  claim every (id, span) in state.spans.entries() {
    if result.schedules.get(span.circuit) is some(planned) and planned.trim_on.year <= year {
      any work in result.work { work.span.id == id }
    }
  }

  outlooks = state.spans.all().to_list().map(((id, span)) => forecast.outlook(state, id, span))
  schedules = schedule_circuits(state, outlooks, today)
  prove every (id, circuit) in state.circuits.entries() {
    every day: Date {
      price(state, id, circuit, today, day)
        == schedule.price(circuit, outlooks.filter(span => span.circuit == id), today, day)
    }
  }

  Plan { year, work: work_list(outlooks, schedules, year, today), spans: outlooks, schedules }
}

fn schedule_circuits(state: State, outlooks: [Outlook], today: Date) -> Map<Code, Schedule> {
  claim every (id, circuit) in state.circuits.entries() {
    result.get(id) is some(planned)
      and planned.is_best(
        circuit,
        state.booked_trim(id),
        outlooks.filter(span => span.circuit == id),
        today,
      )
  }

  claim every id, planned in result {
    state.circuits.row(id) == planned.circuit and today <= planned.trim_on
  }

  by_circuit = outlooks.group_by(span => span.circuit)
  circuits = state.circuits.all().to_list()
  prove circuits.all_distinct(row => row.0)
  var schedules = Map<Code, Schedule>()
  for at, (id, circuit) in circuits {
    invariant every (done, stored) in circuits[..at] {
      schedules.get(done) is some(planned)
        and planned.is_best(
          stored,
          state.booked_trim(done),
          outlooks.filter(span => span.circuit == done),
          today,
        )
    }

    invariant every done, planned in schedules {
      state.circuits.row(done) == planned.circuit and today <= planned.trim_on
    }

    spans = by_circuit.get(id) else []
    prove identical(spans, outlooks.filter(span => span.circuit == id))
    schedules[id] = schedule.for_circuit(circuit, state.booked_trim(id), spans, today)
  }

  schedules
}

fn work_list(
  outlooks: [Outlook],
  schedules: Map<Code, Schedule>,
  year: Int,
  today: Date,
) -> List<Work> {
  require year >= today.year

  claim every span in outlooks {
    if span.due_on is some(due) and due.year <= year {
      any work in result {
        work.span.id == span.id and (work.on <= due or work.on <= today)
      }
    }
  }

  claim every span in outlooks {
    if span.booked_on is some(booked) and booked.year <= year {
      any work in result {
        work.span.id == span.id and (work.on <= booked or work.on <= today)
      }
    }
  }

  claim every id: Code {
    result.count(work => work.span.id == id) <= outlooks.count(span => span.id == id)
  }

  claim every work in result {
    outlooks.has(work.span)
      and work.on.year <= year
      and is_next_work_in_plan(work, schedules, today)
  }

  claim every span in outlooks {
    if schedules.get(span.circuit) is some(planned) and planned.trim_on.year <= year {
      any work in result { work.span.id == span.id }
    }
  }

  claim every work: Work {
    if outlooks.has(work.span)
        and is_next_work_in_plan(work, schedules, today)
        and work.on.year <= year {
      result.has(work)
    }
  }

  var list = List<Work>()
  for at, span in outlooks {
    invariant every work: Work {
      if outlooks[..at].has(work.span)
          and is_next_work_in_plan(work, schedules, today)
          and work.on.year <= year {
        list.has(work)
      }
    }

    planned = schedules.get(span.circuit) else panic("every span is on a circuit")
    work = schedule.next_work(span, planned.trim_on, planned.circuit.notice_days, today)
    if work.on.year <= year { list.push(work) }
  }

  list.sort_by(work => work.on)
  list
}

// Returns the day that's booked for work of this method, which needn't be the day that it's on.
pub fn booked_on(state: State, work: Work) -> Date? {
  match work.method {
    :visit => work.span.booked_on
    :circuit_trim => state.booked_trim(work.span.circuit)
  }
}

// Returns what this year's visits and circuit trims cost. Earlier years' work isn't counted again.
pub fn Plan.cost(self) -> Money {
  visits = @work.filter(work => work.method is :visit and work.on.year == @year)
  trims = @schedules.values().filter(planned => planned.trim_on.year == @year)
  visits.sum(work => Money(work.span.visit_cost))
    + trims.sum(planned => Money(planned.circuit.trim_cost))
}
