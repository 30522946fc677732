// Each day that this is brought forward costs 10.
const cycle = Cycle { today: 0, scheduled: 100, length_days: 1_000, trim_cost: 10_000 }

fn compared(visits: [(DayNumber, Cost)]) -> Comparison {
  compare(cycle, visits.map(((deadline, cost)) => Visit { deadline, cost }))
}

test "spans that can wait for the scheduled trim cost nothing" {
  on_time = Comparison {
    scheduled: Quote { trim_day: 100, visits_cost: 0, early_cost: 0 },
    forward: none,
  }

  expect compared([]) == on_time
  expect compared([(100, 500), (400, 500)]) == on_time
}

test "the trim comes forward only if that's cheaper than the visits, and not for a tie" {
  expect compared([(40, 300), (40, 299.99)]).chosen().trim_day == 100
  expect compared([(40, 300), (40, 300)]).chosen().trim_day == 100
  expect compared([(40, 300), (40, 300.01)]).chosen()
    == Quote { trim_day: 40, visits_cost: 0, early_cost: 600 }
}

test "one early span is visited, and the trim comes forward for the cluster after it" {
  comparison = compared([(90, 200), (0, 200), (91, 200), (90, 200)])
  expect comparison.scheduled.total() == 800
  expect comparison.chosen() == Quote { trim_day: 90, visits_cost: 200, early_cost: 100 }
}

test "of two earlier days that cost the same, the later wins" {
  expect compared([(70, 100), (80, 900)]).chosen().trim_day == 80
}

type Day = Int where 0 <= it <= 110
type SmallCost = Cost where it <= 400

test "the choice matches trying every day" (visits: List<(Day, SmallCost)>) {
  totals = List.filled_by(101, day => {
    100_000
      - 1_000 * day
      + visits.sum(((deadline, cost)) => if deadline < day { cost.units } else { 0 })
  })

  chosen = compare(cycle, visits.map(((deadline, cost)) => Visit { deadline, cost })).chosen()
  expect chosen.total().units == totals.min()
  expect chosen.trim_day == totals.find_last_where(total => total == totals.min())
}
