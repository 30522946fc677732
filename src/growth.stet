// How a species grows toward the wires.
part proofs/growth

import json { Json }
import time { Date }

pub type MonthlyMm = Int where 0 <= it <= 2_000
pub type ExtraPercent = Int where 0 <= it <= 1_000
pub type ExtraMonths = Int where 0 <= it <= 120

// The rates run from January to December. For `extra_months` after a cut, a tree grows
// `extra_percent` faster than they say.
pub data Growth is Json {
  monthly_mm: [MonthlyMm; 12],
  extra_percent: ExtraPercent,
  extra_months: ExtraMonths,
}

// A distance from the wires. It's 0 for a branch that touches them.
pub type Millimetres = Int where 0 <= it <= 100_000

// Where a prediction starts. The tree grows at the higher rate on the days before `boost_ends`.
pub data Baseline { on: Date, clearance_mm: Millimetres, boost_ends: Date }

// A month's growth is spread evenly over its days. Every length of month divides this, so a day's
// growth is a whole number of parts, and nothing is rounded.
const parts_per_mm = 377_580

// The claims say that a tree has reached the limit in these terms. `grows_day_by_day` shows that
// `total_parts` adds up the monthly rates one day at a time.
pub spec fn Growth.has_reached(self, baseline: Baseline, limit_mm: Int, day: Date) -> Bool {
  plain = @total_parts(day) - @total_parts(baseline.on)
  boost_stop = if baseline.boost_ends < baseline.on {
    baseline.on
  } else if day < baseline.boost_ends {
    day
  } else {
    baseline.boost_ends
  }

  boosted = @total_parts(boost_stop) - @total_parts(baseline.on)
  day >= baseline.on
    and plain * 100 + boosted * @extra_percent
      >= (baseline.clearance_mm - limit_mm) * parts_per_mm * 100
}

pub spec fn Growth.total_parts(self, day: Date) -> Int {
  (day.year * @monthly_mm.sum() + @monthly_mm[..day.month - 1].sum()) * parts_per_mm
    + (day.day - 1) * (
      @monthly_mm[day.month - 1] * (parts_per_mm / time.month_length(day.year, day.month))
    )
}

// Each day adds an equal share of its month's rate.
pub proof fn grows_day_by_day(growth: Growth, day: Date, next: Date) {
  require time.epoch_day(next) == time.epoch_day(day) + 1

  claim (growth.total_parts(next) - growth.total_parts(day))
      * time.month_length(day.year, day.month)
    == growth.monthly_mm[day.month - 1] * parts_per_mm

  next_date(day, next)
  same_step(growth, day, next)
}

// Returns the growth at the plain rates from the year 0 to the start of this day, in parts.
fn Growth.parts_until(self, day: Date) -> Int {
  claim result == @total_parts(day)

  whole_months_mm = day.year * @monthly_mm.sum() + @monthly_mm[..day.month - 1].sum()
  daily_parts =
    @monthly_mm[day.month - 1] * (parts_per_mm / time.days_in_month(day.year, day.month))
  whole_months_mm * parts_per_mm + (day.day - 1) * daily_parts
}

// Returns the first day that begins with the tree at the limit or inside it. That's none if the
// tree doesn't get there before the calendar ends, in the year 9999.
pub fn Growth.due_date(self, baseline: Baseline, limit_mm: Millimetres) -> Date? {
  claim every day: Date {
    @has_reached(baseline, limit_mm, day) == (result is some(due) and due <= day)
  }

  // A tree that was measured inside the limit is never given more time.
  claim if baseline.clearance_mm <= limit_mm { result == baseline.on }

  start = @parts_until(baseline.on)
  boosted_parts = max(@parts_until(baseline.boost_ends) - start, 0)
  gap = (baseline.clearance_mm - limit_mm) * parts_per_mm * 100

  // A tree never shrinks, so this can be a binary search.
  var low: Int = baseline.on.day_number(), high = last_day + 1
  while low < high {
    invariant time.epoch_day(baseline.on) <= low <= high <= last_day + 1
    invariant low == time.epoch_day(baseline.on)
      or not @has_reached(baseline, limit_mm, time.date_of_epoch_day(low - 1))
    invariant high > last_day or @has_reached(baseline, limit_mm, time.date_of_epoch_day(high))

    middle = low + (high - low) / 2
    proof reached_by_number(self, baseline, limit_mm, middle)
    parts = @parts_until(Date.from_day_number(middle)) - start
    if parts * 100 + min(parts, boosted_parts) * @extra_percent >= gap {
      high = middle
    } else {
      low = middle + 1
    }
  }

  proof is_first_day(self, baseline, limit_mm, low)
  if low > last_day { none } else { Date.from_day_number(low) }
}

const last_day: Int = Date { year: 9999, month: 12, day: 31 }.day_number()
