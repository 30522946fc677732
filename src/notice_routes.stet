// The route for a year's notices.
import json { Json }
import time { Date }
import server/http { Request, Response, SignedIn }
import server/verbs { Verbs }
import ./calendar
import ./letters { Letter, Status }
import ./network { Code, Landowner }
import ./notices { Notice }
import ./plan
import ./plan_routes { plan_view, refuse_past, whole_report }
import ./schedule { Method, Work }
import ./state { State, database }

pub fn add_routes(edit router: http.Router<Text>) {
  router.with(whole_report, group => group.read("GET /plans/:year/notices", list_notices))
}

data NoticeLine {
  notify_by: Date,
  work_on: Date,
  method: Method,
  span: Code,
  landowner: Code,
  name: Text,
  contact: Text,
  has_refused: Bool,
  sent_on: Date?,
  status: Status,
}

NoticeLine is Json { writes_null = true }

data NoticeList is Json {
  year: Int,
  as_of: Date,
  notices: List<NoticeLine>,
  // These would have a notice, but there's nobody on record to tell.
  spans_without_landowners: List<Text>,
}

spec fn NoticeLine.tells(self, landowner_id: Code, landowner: Landowner, work: Work) -> Bool {
  @span == work.span.id
    and @landowner == landowner_id
    and @name == landowner.name
    and @contact == landowner.contact
    and @method == work.method
    and @work_on == work.on
    and @notify_by == work.notify_by
}

// The booking for this line's own method.
spec fn NoticeLine.booked_on(self, state: State) -> Date? {
  match @method {
    :visit => state.visit_bookings.row(@span)?.on
    :circuit_trim => state.trim_bookings.row((try state.spans.row(@span)).circuit)?.on
  }
}

// The landowner's latest letter for this line's own method.
spec fn NoticeLine.letter(self, state: State) -> Letter? {
  known = try state.told.row((@span, @landowner))
  match @method {
    :visit => known.visit
    :circuit_trim => known.circuit_trim
  }
}

spec fn NoticeLine.shows_letter(self, state: State, today: Date) -> Bool {
  day = if @booked_on(state) is some(booked) and booked < today { booked } else { @work_on }
  if @letter(state) is some(letter) and letter.work_on == day {
    deadline = time.epoch_day(day) - (time.epoch_day(@work_on) - time.epoch_day(@notify_by))
    @sent_on == letter.sent_on
      and @status
        == if time.epoch_day(letter.sent_on) > deadline { Status.short } else { Status.sent }
  } else {
    @sent_on is none and @status == if today > @notify_by { Status.missed } else { Status.unsent }
  }
}

fn notice_line(state: State, notice: Notice, today: Date) -> NoticeLine {
  key = (notice.work.span.id, notice.landowner_id)
  letter = state.told.get(key)?.letter_for(notice.work, plan.booked_on(state, notice.work), today)
  NoticeLine {
    notify_by: notice.work.notify_by,
    work_on: notice.work.on,
    method: notice.work.method,
    span: notice.work.span.id,
    landowner: notice.landowner_id,
    name: notice.landowner.name,
    contact: notice.landowner.contact,
    has_refused: state.refusals.has(key),
    sent_on: letter?.sent_on,
    status: letters.status(letter, notice.work, today),
  }
}

fn notice_list(state: State, year: Int, today: Date) -> NoticeList {
  require year >= today.year

  // No landowner's deadline up to the end of the year is missing, for their span's next visit or
  // for its circuit's next trim, whichever year the work is in.
  claim if plan.for_year(state, year, today) returns planned {
    every work: Work {
      if planned.is_visit_or_trim_in_state(work, state, today) and work.notify_by.year <= year {
        every id: Code {
          if state.landowners.row((work.span.id, id)) is some(landowner) {
            any line in result.notices { line.tells(id, landowner, work) }
          }
        }
      }
    }
  }

  // And nothing else is listed.
  claim if plan.for_year(state, year, today) returns planned {
    every line in result.notices {
      line.notify_by.year <= year and any notice: Notice {
        planned.is_visit_or_trim_in_state(notice.work, state, today)
          and notice.is_stored(state)
          and line.tells(notice.landowner_id, notice.landowner, notice.work)
      }
    }
  }

  // Every landowner of every span in the plan is listed, with the day of that work.
  claim if plan.for_year(state, year, today) returns planned {
    every work in planned.work {
      every id: Code {
        if state.landowners.row((work.span.id, id)) is some(landowner) {
          any line in result.notices { line.tells(id, landowner, work) }
        }
      }
    }
  }

  // Nobody is given less than their own circuit's notice period.
  claim every line in result.notices {
    state.spans.row(line.span) is some(span)
      and state.circuits.row(span.circuit) is some(circuit)
      and time.days_between(line.notify_by, line.work_on) == circuit.notice_days
  }

  claim every line in result.notices { line.shows_letter(state, today) }

  // Nobody is shown as told unless their own letter named this method and day, or else the work is
  // still booked for the day that it named, and is being caught up today.
  claim every line in result.notices {
    if line.sent_on is not none or line.status is :sent | :short {
      line.letter(state) is some(letter)
        and (letter.work_on == line.work_on
          or (line.booked_on(state) == letter.work_on
            and letter.work_on < today
            and line.work_on == today))
    }
  }

  planned = plan.for_year(state, year, today)
  announced = notices.to_announce(planned, today)
  found = notices.for_landowners(state, announced)
  prove every notice in found {
    if plan.booked_on(state, notice.work) is some(booked) and booked < today {
      notice.work.on == today
    }
  }

  lines = found.map(notice => notice_line(state, notice, today))
  prove every at, notice in found {
    lines[at].tells(notice.landowner_id, notice.landowner, notice.work)
  }

  prove every work in announced {
    every id: Code {
      if state.landowners.row((work.span.id, id)) is some(landowner) {
        any line in lines { line.tells(id, landowner, work) }
      }
    }
  }

  // A Set keeps each span once, at the place of its first work.
  unowned = Set.of(
    announced.map(work => "{work.span.id}").filter(id => state.landowners.count_under(id) == 0)
  )
  NoticeList { year, as_of: today, notices: lines, spans_without_landowners: unowned.keys() }
}

// A visit's notice has the day that the plan has, whichever years the two were asked for.
pub proof fn visit_has_one_day(state: State, plan_year: Int, notice_year: Int, today: Date) {
  require plan_year >= today.year, notice_year >= today.year

  claim if plan_view(state, plan_year, today) returns view
      and notice_list(state, notice_year, today) returns list {
    every work in view.work {
      every notice in list.notices {
        if notice.span == work.span and notice.method is :visit and work.method is :visit {
          notice.work_on == work.work_on
        }
      }
    }
  }
}

// If nothing is written, a notice that's `short` on one day isn't `sent` on any other.
pub proof fn short_never_becomes_sent(
  state: State,
  year: Int,
  today: Date,
  other_year: Int,
  other_day: Date,
) {
  require year >= today.year, other_year >= other_day.year

  claim if notice_list(state, year, today) returns first
      and notice_list(state, other_year, other_day) returns second {
    every one in first.notices {
      every other in second.notices {
        if one.span == other.span
            and one.landowner == other.landowner
            and one.method == other.method {
          not (one.status is :short and other.status is :sent)
        }
      }
    }
  }
}

fn list_notices(_: SignedIn<Text>, request: Request, year: time.Year) -> Response {
  claim before http.json_of<NoticeList>(_, sent) {
    any notice_list(_, asked, as_of) returned list {
      identical(sent, list) and asked == year and calendar.today returned as_of
    }
  }

  claim if succeeds {
    any http.json_of<NoticeList>(_, _) returned reply { identical(reply, result) }
  }

  today = calendar.today()
  refuse_past(year, today)
  database.read(request, state => http.json_of(200, notice_list(state, year, today)))
}
