import ./samples { date, steady }

fn due(growth: Growth, on: Str, gap_mm: Int, boost_ends: Str = "2000-01-01") -> Text {
  baseline = Baseline { on: date(on), clearance_mm: 3_000 + gap_mm, boost_ends: date(boost_ends) }
  "{growth.due_date(baseline, 3_000) else return "never"}"
}

test "a tree is due on the day that it reaches the limit exactly" {
  expect due(steady, "2027-01-01", 300) == "2027-04-01"
  expect due(steady, "2027-01-01", 301) == "2027-04-02"
  expect due(steady, "2027-04-16", 50) == "2027-05-01"
}

test "a leap day spreads February's growth more thinly" {
  expect due(steady, "2027-02-01", 50) == "2027-02-15"
  expect due(steady, "2028-02-01", 50) == "2028-02-16"
}

test "a tree that's at the limit or inside it is due when it was measured" {
  expect due(steady, "2027-01-10", 0) == "2027-01-10"
  expect due(steady, "2027-01-10", -3_000) == "2027-01-10"
}

test "a tree waits through the winter, and one that doesn't grow is never due" {
  summer = Growth { ..steady, monthly_mm: [0, 0, 0, 0, 310, 300, 0, 0, 0, 0, 0, 0] }
  expect due(summer, "2027-06-01", 300) == "2027-07-01"
  expect due(summer, "2027-06-01", 301) == "2028-05-02"

  dead = Growth { ..steady, monthly_mm: [0; 12] }
  expect due(dead, "2027-01-01", 1) == "never"
  expect due(dead, "2027-01-01", 0) == "2027-01-01"
}

test "the extra growth stops when the boost ends" {
  expect due(steady, "2027-01-01", 600, "2027-07-01") == "2027-04-01"
  expect due(steady, "2027-01-01", 1_300, "2027-07-01") == "2027-08-01"
}

test "the extremes of the ranges fit" {
  fastest = Growth { monthly_mm: [2_000; 12], extra_percent: 1_000, extra_months: 120 }
  expect due(fastest, "0000-01-01", 22_000, "9999-12-31") == "0000-02-01"
  expect due(steady, "9999-12-01", 96) == "9999-12-31"
  expect due(steady, "9999-12-01", 97) == "never"
}

type Gap = Int where -10 <= it <= 20_000
type Days = Int where 0 <= it <= 1_500

// This adds up each day's growth as a fraction over 28 * 29 * 30 * 31 * 100, for ten years.
test "the due date matches growing the tree a day at a time" (
  growth: Growth,
  start: Days,
  boost: Days,
  gap_mm: Gap,
) {
  on = Date.from_day_number(20_000 + start)
  boost_ends = Date.from_day_number(20_000 + boost)
  predicted = growth.due_date(Baseline { on, clearance_mm: 500 + gap_mm, boost_ends }, 500)

  whole = 28 * 29 * 30 * 31
  last = Date.from_day_number(23_650 + start)
  var left = gap_mm * whole * 100
  for day in on.through(last) {
    if left <= 0 {
      expect predicted == day
      return
    }

    percent = if day < boost_ends { 100 + growth.extra_percent } else { 100 }
    left -= growth.monthly_mm[day.month - 1] * whole * percent / day.year_month().last_day().day
  }

  if predicted is some(day) { expect day > last }
}
