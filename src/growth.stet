// How a species grows toward the wires.
import json { Json }
import time { Date }

pub type MonthlyMm = Int where 0 <= it <= 2_000
pub type ExtraPercent = Int where 0 <= it <= 1_000
pub type ExtraMonths = Int where 0 <= it <= 120

// The rates run from January to December. For `extra_months` after a cut, a tree grows
// `extra_percent` faster than they say.
pub data Growth is Json {
  monthly_mm: [MonthlyMm; 12],
  extra_percent: ExtraPercent,
  extra_months: ExtraMonths,
}

// A distance from the wires. It's 0 for a branch that touches them.
pub type Millimetres = Int where 0 <= it <= 100_000

// Where a prediction starts. The tree grows at the higher rate on the days before `boost_ends`.
pub data Baseline { on: Date, clearance_mm: Millimetres, boost_ends: Date }

// A month's growth is spread evenly over its days. Every length of month divides this, so a day's
// growth is a whole number of parts, and nothing is rounded.
const parts_per_mm = 377_580

// Returns the growth at the plain rates from the year 0 to the start of this day, in parts.
fn Growth.parts_until(self, day: Date) -> Int {
  whole_months_mm = day.year * @monthly_mm.sum() + @monthly_mm[..day.month - 1].sum()
  daily_parts =
    @monthly_mm[day.month - 1] * (parts_per_mm / time.days_in_month(day.year, day.month))
  whole_months_mm * parts_per_mm + (day.day - 1) * daily_parts
}

// Returns the first day that begins with the tree at the limit or inside it. That's none if the
// tree doesn't get there before the calendar ends, in the year 9999.
pub fn Growth.due_date(self, baseline: Baseline, limit_mm: Millimetres) -> Date? {
  start = @parts_until(baseline.on)
  boosted_parts = max(@parts_until(baseline.boost_ends) - start, 0)
  gap = (baseline.clearance_mm - limit_mm) * parts_per_mm * 100

  // A tree never shrinks, so this can be a binary search.
  var low: Int = baseline.on.day_number(), high = last_day + 1
  while low < high {
    middle = low + (high - low) / 2
    parts = @parts_until(Date.from_day_number(middle)) - start
    if parts * 100 + min(parts, boosted_parts) * @extra_percent >= gap {
      high = middle
    } else {
      low = middle + 1
    }
  }

  if low > last_day { none } else { Date.from_day_number(low) }
}

const last_day: Int = Date { year: 9999, month: 12, day: 31 }.day_number()
