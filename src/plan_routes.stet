// The routes that planners read.
import error
import format
import json { Json }
import time { Date }
import server/http { Request, Response, SignedIn }
import server/verbs { Verbs }
import ./calendar
import ./circuit_routes { ChoiceView }
import ./forecast
import ./landowner_routes
import ./letters { Letter, Status }
import ./network { Code, Landowner, Money }
import ./plan { Notice }
import ./schedule { Method, Work }
import ./state { State, database }

pub fn add_routes(edit router: http.Router<Text>) {
  // A plan is sent whole, so that it's all from one moment. At the quotas that's over 200 MB, which
  // is why these encode their replies inside the read, where it doesn't hold up other requests.
  // Even so, handing over the largest list of notices can take more than the usual 250 ms of CPU
  // time.
  router.with(http.Options { memory: 1 << 30, cpu: 1s, time_limit: 60s }, group => {
    group.read("GET /plans/:year", show_plan)
    group.read("GET /plans/:year/notices", list_notices)
  })
}

// A plan is made from the trees as they are now, so there's none for a year that's over.
fn refuse_past(year: time.Year, today: Date) {
  error.check(year >= today.year, "that year is over", code: "past_year")
}

data WorkLine {
  span: Text,
  circuit: Text,
  method: Method,
  work_on: Date,
  booked_on: Date?,
  notify_by: Date,
  due_on: Date?,
  is_overdue: Bool,
  refused_by: List<Text>,
}

WorkLine is Json { writes_null = true }

fn work_line(state: State, work: Work, today: Date) -> WorkLine {
  WorkLine {
    span: work.span.id,
    circuit: work.span.circuit,
    method: work.method,
    work_on: work.on,
    booked_on: plan.booked_on(state, work),
    notify_by: work.notify_by,
    due_on: work.span.due_on,
    is_overdue: forecast.is_overdue(work.span.due_on, today),
    refused_by: landowner_routes.refused_by(state, work.span.id),
  }
}

data CircuitLine is Json { id: Text, comparison: format.Flat<ChoiceView> }

data PlanView is Json {
  year: Int,
  as_of: Date,
  cost: Money,
  circuits: List<CircuitLine>,
  work: List<WorkLine>,
  // These have no due date, which may only mean that nobody has surveyed them.
  spans_without_trees: List<Text>,
}

spec fn WorkLine.shows(self, work: Work, today: Date) -> Bool {
  @span == work.span.id
    and @circuit == work.span.circuit
    and @method == work.method
    and @work_on == work.on
    and @notify_by == work.notify_by
    and @due_on == work.span.due_on
    and @is_overdue == (work.span.due_on is some(due) and due <= today)
}

fn plan_view(state: State, year: Int, today: Date) -> PlanView {
  require year >= today.year

  // The reply has the plan's work, line for line, and each circuit's trim.
  claim if plan.for_year(state, year, today) returns planned {
    result.work.size == planned.work.size
      and every at, line in result.work { line.shows(planned.work[at], today) }
  }

  claim every (id, circuit) in state.circuits.entries() {
    any line in result.circuits {
      line.id == id and plan.is_trim_day(state, id, circuit, today, line.comparison.value.trim_on)
    }
  }

  // Whatever its landowners have said, a span that's due by the end of the year is listed in time,
  // and is marked if it's overdue.
  claim every (id, span) in state.spans.entries() {
    if forecast.span_due_date(state, id, span) is some(due) and due.year <= year {
      any line in result.work {
        line.span == id
          and line.is_overdue == (due <= today)
          and today <= line.work_on
          and (line.work_on <= due or line.work_on == today)
      }
    }
  }

  claim every id: Code { result.work.count(line => line.span == id) <= 1 }

  // No span is trimmed with its circuit on another day than the booked one, until that has passed.
  claim every line in result.work {
    every circuit: Code {
      if line.circuit == circuit
          and line.method is :circuit_trim
          and state.trim_bookings.row(circuit) is some(booking) {
        line.booked_on == booking.on and (line.work_on == booking.on or booking.on < today)
      }
    }
  }

  // Nobody is sent on a weekend visit unless it's booked by then, or the span is due before another
  // weekday comes.
  claim every line in result.work {
    if line.method is :visit and line.work_on.weekday() > 5 {
      (line.booked_on is some(booked) and (booked == line.work_on or booked < today))
        or (line.due_on is some(due) and due <= line.work_on and every day: Date {
          if today <= day <= line.work_on { day.weekday() > 5 }
        })
    }
  }

  planned = plan.for_year(state, year, today)
  lines = planned.work.map(work => work_line(state, work, today))
  prove every at, line in lines { line.shows(planned.work[at], today) }
  prove every id: Code {
    lines.count(line => line.span == id) == planned.work.count(work => work.span.id == id)
  }

  circuit_lines = planned.schedules.map((id, it) => CircuitLine {
    id,
    comparison: format.Flat(circuit_routes.choice_view(it)),
  })

  prove every id, it in planned.schedules {
    any line in circuit_lines {
      line.id == id and line.comparison.value.trim_on == it.trim_on
    }
  }

  PlanView {
    year,
    as_of: today,
    cost: planned.cost(),
    circuits: circuit_lines,
    work: lines,
    spans_without_trees: state.spans.all()
      .keys()
      .filter(id => not forecast.has_standing_tree(state, id)),
  }
}

fn show_plan(_: SignedIn<Text>, request: Request, year: time.Year) -> Response {
  // What's sent is the view that the claims above describe, as it was made.
  claim before http.json_of<PlanView>(_, sent) {
    any plan_view(_, asked, as_of) returned view {
      identical(sent, view) and asked == year and calendar.today returned as_of
    }
  }

  claim if succeeds {
    any http.json_of<PlanView>(_, _) returned reply { identical(reply, result) }
  }

  today = calendar.today()
  refuse_past(year, today)
  database.read(request, state => http.json_of(200, plan_view(state, year, today)))
}

data NoticeLine {
  notify_by: Date,
  work_on: Date,
  method: Method,
  span: Code,
  landowner: Code,
  name: Text,
  contact: Text,
  has_refused: Bool,
  sent_on: Date?,
  status: Status,
}

NoticeLine is Json { writes_null = true }

data NoticeList is Json {
  year: Int,
  as_of: Date,
  notices: List<NoticeLine>,
  // These would have a notice, but there's nobody on record to tell.
  spans_without_landowners: List<Text>,
}

spec fn NoticeLine.tells(self, landowner_id: Code, landowner: Landowner, work: Work) -> Bool {
  @span == work.span.id
    and @landowner == landowner_id
    and @name == landowner.name
    and @contact == landowner.contact
    and @method == work.method
    and @work_on == work.on
    and @notify_by == work.notify_by
}

// The booking for this line's own method.
spec fn NoticeLine.booked_on(self, state: State) -> Date? {
  match @method {
    :visit => state.visit_bookings.row(@span)?.on
    :circuit_trim => state.trim_bookings.row((try state.spans.row(@span)).circuit)?.on
  }
}

// The landowner's latest letter for this line's own method.
spec fn NoticeLine.letter(self, state: State) -> Letter? {
  known = try state.told.row((@span, @landowner))
  match @method {
    :visit => known.visit
    :circuit_trim => known.circuit_trim
  }
}

spec fn NoticeLine.shows_letter(self, state: State, today: Date) -> Bool {
  day = if @booked_on(state) is some(booked) and booked < today { booked } else { @work_on }
  if @letter(state) is some(letter) and letter.work_on == day {
    deadline = time.epoch_day(day) - (time.epoch_day(@work_on) - time.epoch_day(@notify_by))
    @sent_on == letter.sent_on
      and @status
        == if time.epoch_day(letter.sent_on) > deadline { Status.short } else { Status.sent }
  } else {
    @sent_on is none and @status == if today > @notify_by { Status.missed } else { Status.unsent }
  }
}

fn notice_line(state: State, notice: Notice, today: Date) -> NoticeLine {
  key = (notice.work.span.id, notice.landowner_id)
  letter = state.told.get(key)?.letter_for(notice.work, plan.booked_on(state, notice.work), today)
  NoticeLine {
    notify_by: notice.work.notify_by,
    work_on: notice.work.on,
    method: notice.work.method,
    span: notice.work.span.id,
    landowner: notice.landowner_id,
    name: notice.landowner.name,
    contact: notice.landowner.contact,
    has_refused: state.refusals.has(key),
    sent_on: letter?.sent_on,
    status: letters.status(letter, notice.work, today),
  }
}

fn notice_list(state: State, year: Int, today: Date) -> NoticeList {
  require year >= today.year

  // No landowner's deadline up to the end of the year is missing, for their span's next visit or
  // for its circuit's next trim, whichever year the work is in.
  claim if plan.for_year(state, year, today) returns planned {
    every work: Work {
      if planned.needs_notice(work, state, today) and work.notify_by.year <= year {
        every id: Code {
          if state.landowners.row((work.span.id, id)) is some(landowner) {
            any line in result.notices { line.tells(id, landowner, work) }
          }
        }
      }
    }
  }

  // And nothing else is listed.
  claim if plan.for_year(state, year, today) returns planned {
    every line in result.notices {
      line.notify_by.year <= year and any notice: Notice {
        planned.needs_notice(notice.work, state, today)
          and notice.is_stored(state)
          and line.tells(notice.landowner_id, notice.landowner, notice.work)
      }
    }
  }

  // Every landowner of every span in the plan is listed, with the day of that work.
  claim if plan.for_year(state, year, today) returns planned {
    every work in planned.work {
      every id: Code {
        if state.landowners.row((work.span.id, id)) is some(landowner) {
          any line in result.notices { line.tells(id, landowner, work) }
        }
      }
    }
  }

  // Nobody is given less than their own circuit's notice period.
  claim every line in result.notices {
    state.spans.row(line.span) is some(span)
      and state.circuits.row(span.circuit) is some(circuit)
      and time.days_between(line.notify_by, line.work_on) == circuit.notice_days
  }

  claim every line in result.notices { line.shows_letter(state, today) }

  // Nobody is shown as told unless their own letter named this method and day, or else the work is
  // still booked for the day that it named, and is being caught up today.
  claim every line in result.notices {
    if line.sent_on is not none or line.status is :sent | :short {
      line.letter(state) is some(letter)
        and (letter.work_on == line.work_on
          or (line.booked_on(state) == letter.work_on
            and letter.work_on < today
            and line.work_on == today))
    }
  }

  planned = plan.for_year(state, year, today)
  announced = planned.to_announce(today)
  found = plan.notices(state, announced)
  prove every notice in found {
    if plan.booked_on(state, notice.work) is some(booked) and booked < today {
      notice.work.on == today
    }
  }

  notices = found.map(notice => notice_line(state, notice, today))
  prove every at, notice in found {
    notices[at].tells(notice.landowner_id, notice.landowner, notice.work)
  }

  prove every work in announced {
    every id: Code {
      if state.landowners.row((work.span.id, id)) is some(landowner) {
        any line in notices { line.tells(id, landowner, work) }
      }
    }
  }

  // A Set keeps each span once, at the place of its first work.
  unowned = Set.of(
    announced.map(work => "{work.span.id}").filter(id => state.landowners.count_under(id) == 0)
  )
  NoticeList { year, as_of: today, notices, spans_without_landowners: unowned.keys() }
}

// A visit's notice has the day that the plan has, whichever years the two were asked for.
pub proof fn visit_has_one_day(state: State, plan_year: Int, notice_year: Int, today: Date) {
  require plan_year >= today.year, notice_year >= today.year

  claim if plan_view(state, plan_year, today) returns view
      and notice_list(state, notice_year, today) returns list {
    every work in view.work {
      every notice in list.notices {
        if notice.span == work.span and notice.method is :visit and work.method is :visit {
          notice.work_on == work.work_on
        }
      }
    }
  }
}

// If nothing is written, a notice that's `short` on one day isn't `sent` on any other.
pub proof fn short_never_becomes_sent(
  state: State,
  year: Int,
  today: Date,
  other_year: Int,
  other_day: Date,
) {
  require year >= today.year, other_year >= other_day.year

  claim if notice_list(state, year, today) returns first
      and notice_list(state, other_year, other_day) returns second {
    every one in first.notices {
      every other in second.notices {
        if one.span == other.span
            and one.landowner == other.landowner
            and one.method == other.method {
          not (one.status is :short and other.status is :sent)
        }
      }
    }
  }
}

fn list_notices(_: SignedIn<Text>, request: Request, year: time.Year) -> Response {
  claim before http.json_of<NoticeList>(_, sent) {
    any notice_list(_, asked, as_of) returned list {
      identical(sent, list) and asked == year and calendar.today returned as_of
    }
  }

  claim if succeeds {
    any http.json_of<NoticeList>(_, _) returned reply { identical(reply, result) }
  }

  today = calendar.today()
  refuse_past(year, today)
  database.read(request, state => http.json_of(200, notice_list(state, year, today)))
}
