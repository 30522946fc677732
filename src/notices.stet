// Whom to tell of a plan's work, and by when.
import time { Date }
import ./network { Code, Landowner }
import ./plan { Plan }
import ./schedule { Work }
import ./state { State }

// Returns the work that landowners have to be told of by the end of the year, in date order. The
// work itself may be in the next year. Unlike the work list, this has a visited span's trim too.
pub fn to_announce(planned: Plan, today: Date) -> List<Work> {
  claim every work in result {
    planned.is_visit_or_trim_in_plan(work, today) and work.notify_by.year <= planned.year
  }

  claim every work: Work {
    if planned.is_visit_or_trim_in_plan(work, today) and work.notify_by.year <= planned.year {
      result.has(work)
    }
  }

  var list = List<Work>()
  for at, span in planned.spans {
    invariant every work: Work {
      if planned.spans[..at].has(work.span)
          and planned.is_visit_or_trim_in_plan(work, today)
          and work.notify_by.year <= planned.year {
        list.has(work)
      }
    }

    scheduled = planned.schedules.get(span.circuit) else panic("every span is on a circuit")
    next = schedule.next_work(span, scheduled.trim_on, scheduled.circuit.notice_days, today)
    trim = schedule.work_on(span, :circuit_trim, scheduled.trim_on, scheduled.circuit.notice_days)
    if next.method is :visit and next.notify_by.year <= planned.year { list.push(next) }
    if trim.notify_by.year <= planned.year { list.push(trim) }
  }

  list.sort_by(work => work.on)
  list
}

pub data Notice { work: Work, landowner_id: Code, landowner: Landowner }

pub spec fn Notice.is_stored(self, state: State) -> Bool {
  state.landowners.row((@work.span.id, @landowner_id)) == @landowner
}

// Every landowner who is stored on the work's span has a notice of it.
pub spec fn tells_everyone(notices: [Notice], state: State, work: Work) -> Bool {
  every landowner_id: Code {
    if state.landowners.row((work.span.id, landowner_id)) is some(landowner) {
      notices.has(Notice { work, landowner_id, landowner })
    }
  }
}

// Returns a notice of each piece of work for each of its landowners, the earliest deadline first.
pub fn for_landowners(state: State, announced: [Work]) -> List<Notice> {
  claim every work in announced { tells_everyone(result, state, work) }
  claim every notice in result { announced.has(notice.work) and notice.is_stored(state) }

  var all_notices = List<Notice>()
  for at, work in announced {
    invariant every done in announced[..at] { tells_everyone(all_notices, state, done) }

    all_notices.append(notices_for(state, work))
  }

  all_notices.sort_by(notice => notice.work.notify_by)
  all_notices
}

fn notices_for(state: State, work: Work) -> List<Notice> {
  claim tells_everyone(result, state, work)
  claim every notice in result { notice.work == work and notice.is_stored(state) }

  state.landowners.all()
    .under(work.span.id)
    .to_list()
    .map((((_, landowner_id), landowner)) => { Notice { work, landowner_id, landowner } })
}
