// A year's work on every circuit.
import time { Date }
import ./forecast
import ./network { Code, Money }
import ./schedule { Outlook, Schedule, Work }
import ./state { State }

// `work` is in date order. It includes what's still to be done from earlier years, so that nothing
// falls between two plans.
pub data Plan { year: Int, schedules: Map<Code, Schedule>, work: List<Work> }

pub fn for_year(state: State, year: Int, today: Date) -> Plan {
  require year >= today.year

  outlooks = state.spans.all().to_list().map(((id, span)) => forecast.outlook(state, id, span))
  schedules = schedule_circuits(state, outlooks, today)
  Plan { year, work: work_list(outlooks, schedules, year, today), schedules }
}

fn schedule_circuits(state: State, outlooks: [Outlook], today: Date) -> Map<Code, Schedule> {
  by_circuit = outlooks.group_by(span => span.circuit)
  Map.of(state.circuits.all().to_list(), ((id, circuit)) => {
    (id, schedule.for_circuit(circuit, by_circuit.get(id) else [], today))
  })
}

fn work_list(
  outlooks: [Outlook],
  schedules: Map<Code, Schedule>,
  year: Int,
  today: Date,
) -> List<Work> {
  var list = List<Work>()
  for span in outlooks {
    planned = schedules.get(span.circuit) else panic("every span is on a circuit")
    work = schedule.next_work(span, planned.trim_on(), planned.circuit.notice_days, today)
    if work.on.year <= year { list.push(work) }
  }

  list.sort_by(work => work.on)
  list
}

// Returns what this year's visits and circuit trims cost. Earlier years' work isn't counted again.
pub fn Plan.cost(self) -> Money {
  visits = @work.filter(work => work.method is :visit and work.on.year == @year)
  trims = @schedules.values().filter(planned => planned.trim_on().year == @year)
  visits.sum(work => Money(work.span.visit_cost))
    + trims.sum(planned => Money(planned.circuit.trim_cost))
}
