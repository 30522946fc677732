// Values that several modules' tests use.
import time { Date }
import ./growth { Growth }
import ./network { Circuit }

pub fn date(text: Str) -> Date { Date.read(text) else panic("not a date") }

// This grows 100 mm a month, and twice that for six months after a cut.
pub const steady = Growth { monthly_mm: [100; 12], extra_percent: 100, extra_months: 6 }

// Its cycle ends on 2029-03-01, after 1,461 days, so each day that it's brought forward costs 10.
pub const north = Circuit {
  name: "North",
  last_trimmed_on: Date { year: 2025, month: 3, day: 1 },
  cycle_months: 48,
  trim_cost: 14_610,
  notice_days: 30,
}
