// The contractor's dates.
import error
import settings
import time { Date }
import zone

// A day on which something was done. The range catches a mistyped year.
pub type RecordDate = Date where 1900 <= it.year <= 2999, "must be in the years 1900 to 2999"

// A day for which work is booked.
pub type WorkDate = Date where it.year <= 2999, "must be by the end of 2999"

pub fn today() -> Date { settings.Given<zone.Zone>.get().to_local(Clock.now()).date }

// A record that was dated ahead would outrank every real one until its day came.
pub fn refuse_future(day: Date, today_: Date) {
  error.check(day <= today_, "that date is in the future", code: "future_date")
}
