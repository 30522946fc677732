// Each day that this is brought forward costs 10.
const cycle = Cycle {
  today: 0,
  notice_days: 0,
  scheduled: 100,
  length_days: 1_000,
  trim_cost: 10_000,
}

fn compared(visits: [(DayNumber, Cost)], notice_days: NoticeDays = 0) -> Comparison {
  compare(Cycle { ..cycle, notice_days }, visits.map(((deadline, cost)) => Visit {
    deadline,
    cost,
  }))
}

test "spans that can wait for the scheduled trim cost nothing" {
  on_time = Comparison {
    scheduled: Quote { trim_day: 100, visits_cost: 0, early_cost: 0 },
    forward: none,
    can_all_wait: true,
  }

  expect compared([]) == on_time
  expect compared([(100, 500), (400, 500)]) == on_time
}

test "the trim comes forward only if that's cheaper than the visits, and not for a tie" {
  expect compared([(40, 300), (40, 299.99)]).chosen().trim_day == 100
  expect compared([(40, 300), (40, 300)]).chosen().trim_day == 100
  expect compared([(40, 300), (40, 300.01)]).chosen()
    == Quote { trim_day: 40, visits_cost: 0, early_cost: 600 }
}

test "one early span is visited, and the trim comes forward for the cluster after it" {
  comparison = compared([(90, 200), (0, 200), (91, 200), (90, 200)])
  expect comparison.scheduled.total() == 800
  expect comparison.chosen() == Quote { trim_day: 90, visits_cost: 200, early_cost: 100 }
}

test "of two earlier days that cost the same, the later wins" {
  expect compared([(70, 100), (80, 900)]).chosen().trim_day == 80
}

test "the trim only comes forward to a day that leaves time for notice" {
  expect compared([(30, 900), (60, 900)], notice_days: 30).chosen().trim_day == 30
  expect compared([(30, 900), (60, 900)], notice_days: 31).chosen().trim_day == 60

  too_soon = compared([(30, 900), (60, 900)], notice_days: each(61, 100, 365))
  expect too_soon.forward is none and not too_soon.can_all_wait
  expect too_soon.chosen() == Quote { trim_day: 100, visits_cost: 1_800, early_cost: 0 }
}

type Day = Int where 0 <= it <= 110
type SmallCost = Cost where it <= 400

test "the choice matches trying every day" (visits: List<(Day, SmallCost)>, notice_days: Day) {
  totals = List.filled_by(101, day => {
    100_000
      - 1_000 * day
      + visits.sum(((deadline, cost)) => if deadline < day { cost.units } else { 0 })
  })

  cheapest = totals[min(notice_days, 100)..].min()
  listed = visits.map(((deadline, cost)) => Visit { deadline, cost })
  chosen = compare(Cycle { ..cycle, notice_days }, listed).chosen()
  expect chosen.total().units == cheapest
  expect chosen.trim_day == totals.find_last_where(total => total == cheapest)
}
