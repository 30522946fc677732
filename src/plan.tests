import ./growth { Millimetres }
import ./network { Circuit, Cost, Span }
import ./samples { date, north, steady }
import ./tree { Reading, Tree }

type Clearance = Millimetres where 2_500 <= it <= 8_000
type VisitCost = Cost where it <= 5_000
type YearsAhead = Int where 0 <= it <= 3

data Sample { is_north: Bool, visit_cost: VisitCost, clearances: List<Clearance> }

// The south circuit's cycle ends on the last day of 2027.
fn state_with(samples: [Sample]) -> State {
  var state = State {}
  state.species.put("willow", steady)
  state.circuits.put("north", north)
  state.circuits.put("south", Circuit { ..north, last_trimmed_on: date("2023-12-31") })
  for at, Sample { is_north, visit_cost, clearances } in samples {
    circuit: Code = if is_north { "north" } else { "south" }
    state.spans.put("s{at}", Span {
      circuit,
      from_pole: "a",
      to_pole: "b",
      limit_mm: 3_000,
      visit_cost,
    })

    for number, clearance_mm in clearances {
      reading = Reading {
        id: "",
        kind: :measurement,
        on: date("2026-12-01"),
        clearance_mm,
        recorded_by: "cal",
      }

      state.trees.put(("s{at}", "{number}"), Tree {
        species: "willow",
        label: "tree",
        readings: [reading],
      })
    }
  }

  state
}

fn lines(samples: [Sample], year: Int) -> List<Text> {
  planned = for_year(state_with(samples), year, date("2027-03-01"))
  planned.work.map(work => "{work.span.id} {work.method.name} {work.on}")
    + ["cost {planned.cost()}"]
}

fn on_north(clearance: Clearance) -> Sample {
  Sample { is_north: true, visit_cost: 100, clearances: [clearance] }
}

test "the plan runs to December 31, and takes in what's overdue from last year" {
  // s0 is due on Saturday, January 1, and s3 on the Monday.
  samples = [on_north(4_297), on_north(4_296), on_north(3_000), on_north(4_304)]
  this_year: List<Text> = ["s2 visit 2027-03-01", "s0 visit 2027-12-31", "s1 visit 2027-12-31"]
  expect lines(samples, 2027) == this_year + ["cost 14910.00"]

  // 2027's work is still listed, but isn't paid for twice.
  expect lines(samples, 2028) == this_year + ["s3 visit 2028-01-03", "cost 100.00"]
}

test "a circuit's trim lists its other spans too, but not one that has just had a visit" {
  samples = [
    Sample { ..on_north(3_600), is_north: false },
    Sample { is_north: false, visit_cost: 1, clearances: [] },
  ]
  expect lines(samples, 2027)
    == ["s0 visit 2027-06-01", "s1 circuit_trim 2027-12-31", "cost 14710.00"]
}

test "every span due by the year's end is listed once, and in time" (
  samples: List<Sample>,
  ahead: YearsAhead,
) {
  (state, today, year) = (state_with(samples), date("2027-03-01"), 2027 + ahead)
  planned = for_year(state, year, today)
  expect planned.work.map(work => work.on).is_sorted()
  for at, sample in samples {
    listed = planned.work.filter(work => work.span.id == "s{at}")
    expect listed.size <= 1

    // These trees grow 100 mm a month from December 2026. The last day of a month adds 100 / 31.
    nearest = sample.clearances.min() else continue
    if nearest - 3_000 <= 1_296 + 1_200 * ahead {
      [work] = listed else panic("a due span is missing")
      expect work.on == today or work.span.due_on is some(due) and work.on <= due
    }
  }

  // The visits in the list are the ones that the comparison paid for.
  all_years = for_year(state, 2030, today)
  visits_cents =
    all_years.work.sum(work => if work.method is :visit { work.span.visit_cost.units } else { 0 })
  expect visits_cents
    == all_years.schedules.values().sum(it => it.comparison.chosen().visits_cost.units)
}
