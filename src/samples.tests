// Values that several modules' tests use.
import time { Date }
import ./growth { Growth }

pub fn date(text: Str) -> Date { Date.read(text) else panic("not a date") }

// This grows 100 mm a month, and twice that for six months after a cut.
pub const steady = Growth { monthly_mm: [100; 12], extra_percent: 100, extra_months: 6 }
