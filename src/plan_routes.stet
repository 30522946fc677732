// The route for a year's work list.
import error
import format
import json { Json }
import time { Date }
import server/http { Request, Response, SignedIn }
import server/verbs { Verbs }
import ./calendar
import ./circuit_routes { ChoiceView }
import ./forecast
import ./landowner_routes
import ./network { Code, Money }
import ./plan
import ./schedule { Method, Work }
import ./state { State, database }

// A plan or its notices are sent whole, so that they're all from one moment. At the quotas that's
// over 200 MB, which is why both routes encode their replies inside the read, where it doesn't hold
// up other requests. Even so, handing over the largest list of notices can take more than the usual
// 250 ms of CPU time.
pub const whole_report = http.Options { memory: 1 << 30, cpu: 1s, time_limit: 60s }

pub fn add_routes(edit router: http.Router<Text>) {
  router.with(whole_report, group => group.read("GET /plans/:year", show_plan))
}

// A plan is made from the trees as they are now, so there's none for a year that's over.
pub fn refuse_past(year: time.Year, today: Date) {
  error.check(year >= today.year, "that year is over", code: "past_year")
}

pub data WorkLine {
  span: Text,
  circuit: Text,
  method: Method,
  work_on: Date,
  booked_on: Date?,
  notify_by: Date,
  due_on: Date?,
  is_overdue: Bool,
  refused_by: List<Text>,
}

WorkLine is Json { writes_null = true }

fn work_line(state: State, work: Work, today: Date) -> WorkLine {
  WorkLine {
    span: work.span.id,
    circuit: work.span.circuit,
    method: work.method,
    work_on: work.on,
    booked_on: plan.booked_on(state, work),
    notify_by: work.notify_by,
    due_on: work.span.due_on,
    is_overdue: forecast.is_overdue(work.span.due_on, today),
    refused_by: landowner_routes.refused_by(state, work.span.id),
  }
}

pub data CircuitLine is Json { id: Text, comparison: format.Flat<ChoiceView> }

pub data PlanView is Json {
  year: Int,
  as_of: Date,
  cost: Money,
  circuits: List<CircuitLine>,
  work: List<WorkLine>,
  // These have no due date, which may only mean that nobody has surveyed them.
  spans_without_trees: List<Text>,
}

spec fn WorkLine.shows(self, work: Work, today: Date) -> Bool {
  @span == work.span.id
    and @circuit == work.span.circuit
    and @method == work.method
    and @work_on == work.on
    and @notify_by == work.notify_by
    and @due_on == work.span.due_on
    and @is_overdue == (work.span.due_on is some(due) and due <= today)
}

pub fn plan_view(state: State, year: Int, today: Date) -> PlanView {
  require year >= today.year

  // The reply has the plan's work, line for line, and each circuit's trim.
  claim if plan.for_year(state, year, today) returns planned {
    result.work.size == planned.work.size
      and every at, line in result.work { line.shows(planned.work[at], today) }
  }

  claim every (id, circuit) in state.circuits.entries() {
    any line in result.circuits {
      line.id == id and plan.is_trim_day(state, id, circuit, today, line.comparison.value.trim_on)
    }
  }

  // Whatever its landowners have said, a span that's due by the end of the year is listed in time,
  // and is marked if it's overdue.
  claim every (id, span) in state.spans.entries() {
    if forecast.span_due_date(state, id, span) is some(due) and due.year <= year {
      any line in result.work {
        line.span == id
          and line.is_overdue == (due <= today)
          and today <= line.work_on
          and (line.work_on <= due or line.work_on == today)
      }
    }
  }

  claim every id: Code { result.work.count(line => line.span == id) <= 1 }

  // No span is trimmed with its circuit on another day than the booked one, until that has passed.
  claim every line in result.work {
    every circuit: Code {
      if line.circuit == circuit
          and line.method is :circuit_trim
          and state.trim_bookings.row(circuit) is some(booking) {
        line.booked_on == booking.on and (line.work_on == booking.on or booking.on < today)
      }
    }
  }

  // Nobody is sent on a weekend visit unless it's booked by then, or the span is due before another
  // weekday comes.
  claim every line in result.work {
    if line.method is :visit and line.work_on.weekday() > 5 {
      (line.booked_on is some(booked) and (booked == line.work_on or booked < today))
        or (line.due_on is some(due) and due <= line.work_on and every day: Date {
          if today <= day <= line.work_on { day.weekday() > 5 }
        })
    }
  }

  planned = plan.for_year(state, year, today)
  lines = planned.work.map(work => work_line(state, work, today))
  prove every at, line in lines { line.shows(planned.work[at], today) }
  prove every id: Code {
    lines.count(line => line.span == id) == planned.work.count(work => work.span.id == id)
  }

  circuit_lines = planned.schedules.map((id, it) => CircuitLine {
    id,
    comparison: format.Flat(circuit_routes.choice_view(it)),
  })

  prove every id, it in planned.schedules {
    any line in circuit_lines {
      line.id == id and line.comparison.value.trim_on == it.trim_on
    }
  }

  PlanView {
    year,
    as_of: today,
    cost: planned.cost(),
    circuits: circuit_lines,
    work: lines,
    spans_without_trees: state.spans.all()
      .keys()
      .filter(id => not forecast.has_standing_tree(state, id)),
  }
}

fn show_plan(_: SignedIn<Text>, request: Request, year: time.Year) -> Response {
  // What's sent is the view that the claims above describe, as it was made.
  claim before http.json_of<PlanView>(_, sent) {
    any plan_view(_, asked, as_of) returned view {
      identical(sent, view) and asked == year and calendar.today returned as_of
    }
  }

  claim if succeeds {
    any http.json_of<PlanView>(_, _) returned reply { identical(reply, result) }
  }

  today = calendar.today()
  refuse_past(year, today)
  database.read(request, state => http.json_of(200, plan_view(state, year, today)))
}
