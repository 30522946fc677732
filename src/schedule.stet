// When each span of a circuit is to be trimmed, and when its landowners have to be told.
import json { Json }
import time { Date }
import ./costs { Comparison, Cycle, Visit }
import ./network { Circuit, Code, Cost, NoticeDays }

// All that planning knows about a span. It has nothing about landowners, so that a refusal can't
// change a plan.
pub data Outlook { id: Code, circuit: Code, due_on: Date?, visit_cost: Cost }

// Work that's overdue, whether on a span or a whole circuit, is planned for today.
fn Outlook.deadline(self, today: Date) -> Date? { @due_on.map(due => max(due, today)) }

pub data Schedule { circuit: Circuit, comparison: Comparison }

pub fn for_circuit(circuit: Circuit, outlooks: [Outlook], today: Date) -> Schedule {
  cycle = Cycle {
    today: today.day_number(),
    scheduled: max(circuit.cycle_ends().day_number(), today.day_number()),
    length_days: time.days_between(circuit.last_trimmed_on, circuit.cycle_ends()),
    trim_cost: circuit.trim_cost,
  }

  visits = outlooks.filter_map(outlook => {
    Visit { deadline: (try outlook.deadline(today)).day_number(), cost: outlook.visit_cost }
  })

  Schedule { circuit, comparison: costs.compare(cycle, visits) }
}

pub fn Schedule.trim_on(self) -> Date { Date.from_day_number(@comparison.chosen().trim_day) }

pub type Method = visit | circuit_trim
pub Method is Json

pub data Work { span: Outlook, method: Method, on: Date, notify_by: Date }

// Returns the next work on this span, in whichever year that falls.
pub fn next_work(span: Outlook, trim_on: Date, notice_days: NoticeDays, today: Date) -> Work {
  claim result.span == span
  claim if span.due_on is some(due) { result.on <= due or result.on <= today }
  claim match result.method {
    :circuit_trim => result.on == trim_on
    :visit => today <= result.on < trim_on and span.due_on is some(due) and due <= result.on
  }

  claim time.days_between(result.notify_by, result.on) == notice_days

  (method, on) = if span.deadline(today) is some(deadline) and deadline < trim_on {
    (Method.visit, deadline)
  } else {
    (Method.circuit_trim, trim_on)
  }

  notify_by = on.plus_days(-notice_days) else panic("work isn't planned for the year 0")
  Work { span, method, on, notify_by }
}
