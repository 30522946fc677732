import ./samples { date, steady }

type Entry = (ReadingKind, Str, Millimetres)

fn growing(entries: [Entry]) -> Growing {
  readings = entries.map(((kind, on, clearance_mm)) => Reading {
    id: "",
    kind,
    on: date(on),
    clearance_mm,
    recorded_by: "cal",
  })

  tree = Tree { species: "willow", label: "by the gate", readings }
  Growing { growth: steady, baseline: tree.baseline(steady) }
}

fn due(entries: [Entry]) -> Date? { span_due_date([growing(entries)], 3_000) }

const january: Entry = (:measurement, "2027-01-01", 3_300)

test "a new measurement replaces the prediction, whether it's nearer or farther" {
  expect due([january]) == date("2027-04-01")
  expect due([january, (:measurement, "2027-02-01", 3_100)]) == date("2027-03-01")
  expect due([january, (:measurement, "2027-02-01", 3_900)]) == date("2027-11-01")
}

test "an older measurement that's entered late changes nothing" {
  expect due([january, (:measurement, "2026-12-31", 9_000)]) == date("2027-04-01")
}

test "on the same day, the last entry wins" {
  expect due([january, (:measurement, "2027-01-01", 3_500)]) == date("2027-06-01")
  expect due([january, (:cut, "2027-01-01", 4_000)]) == date("2027-06-01")
}

test "the extra growth runs from the latest cut, and a measurement doesn't end it" {
  // It's doubled until February.
  expect due([(:cut, "2026-08-01", 5_000), january]) == date("2027-03-01")
  expect due([january, (:cut, "2026-08-01", 5_000), (:cut, "2020-01-01", 5_000)])
    == date("2027-03-01")
  expect due([(:cut, "2026-07-01", 5_000), january]) == date("2027-04-01")
}

test "a span is due with its first tree, which needn't be its nearest" {
  near = growing([january])
  fast = Growing {
    ..growing([(:measurement, "2027-01-01", 4_000)]),
    growth: Growth { ..steady, monthly_mm: [1_000; 12] },
  }

  dead = Growing { ..near, growth: Growth { ..steady, monthly_mm: [0; 12] } }
  expect span_due_date([dead, near, fast], 3_000) == date("2027-02-01")
  expect span_due_date([fast, near, dead], 3_000) == date("2027-02-01")
  expect span_due_date([dead], 3_000) is none
  expect span_due_date([], 3_000) is none
}
