// How a species grows toward the wires.
import json { Json }

pub type MonthlyMm = Int where 0 <= it <= 2_000
pub type ExtraPercent = Int where 0 <= it <= 1_000
pub type ExtraMonths = Int where 0 <= it <= 120

// The rates run from January to December. For `extra_months` after a cut, a tree grows
// `extra_percent` faster than they say.
pub data Growth is Json {
  monthly_mm: [MonthlyMm; 12],
  extra_percent: ExtraPercent,
  extra_months: ExtraMonths,
}
