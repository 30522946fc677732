part of growth

proof fn never_shrinks(growth: Growth, earlier: Date, later: Date) {
  claim if earlier <= later { growth.total_parts(earlier) <= growth.total_parts(later) }
}

proof fn stays_reached(
  growth: Growth,
  baseline: Baseline,
  limit_mm: Int,
  earlier: Date,
  later: Date,
) {
  claim if earlier <= later and growth.has_reached(baseline, limit_mm, earlier) {
    growth.has_reached(baseline, limit_mm, later)
  }

  never_shrinks(growth, earlier, later)
  never_shrinks(growth, earlier, baseline.boost_ends)
}

// The search's test, which has a `min` in place of the day on which the boost stops.
proof fn reached_by_number(growth: Growth, baseline: Baseline, limit_mm: Int, number: Int) {
  require time.epoch_day(baseline.on) <= number <= last_day

  spec day = time.date_of_epoch_day(number)
  spec start = growth.total_parts(baseline.on)
  spec parts = growth.total_parts(day) - start
  spec boosted = max(growth.total_parts(baseline.boost_ends) - start, 0)
  claim growth.has_reached(baseline, limit_mm, day)
    == (parts * 100 + min(parts, boosted) * growth.extra_percent
      >= (baseline.clearance_mm - limit_mm) * parts_per_mm * 100)

  time.date_round_trip_from_day(number)
  time.epoch_day_is_monotonic(day, baseline.on)
  never_shrinks(growth, baseline.on, day)
  never_shrinks(growth, baseline.on, baseline.boost_ends)
  never_shrinks(growth, baseline.boost_ends, baseline.on)
  never_shrinks(growth, day, baseline.boost_ends)
  never_shrinks(growth, baseline.boost_ends, day)
}

proof fn is_first_day(growth: Growth, baseline: Baseline, limit_mm: Int, number: Int) {
  require time.epoch_day(baseline.on) <= number <= last_day + 1
  require number == time.epoch_day(baseline.on)
    or not growth.has_reached(baseline, limit_mm, time.date_of_epoch_day(number - 1))
  require number > last_day
    or growth.has_reached(baseline, limit_mm, time.date_of_epoch_day(number))

  claim every day: Date {
    growth.has_reached(baseline, limit_mm, day)
      == (number <= last_day and time.date_of_epoch_day(number) <= day)
  } by {
    spec first = time.date_of_epoch_day(number)
    time.epoch_day_round_trip(day)
    stays_reached(growth, baseline, limit_mm, first, day)
  }
}

spec fn follows(day: Date, next: Date) -> Bool {
  if day.day < time.month_length(day.year, day.month) {
    next.year == day.year and next.month == day.month and next.day == day.day + 1
  } else if day.month < 12 {
    next.year == day.year and next.month == day.month + 1 and next.day == 1
  } else {
    next.year == day.year + 1 and next.month == 1 and next.day == 1
  }
}

proof fn next_date(day: Date, next: Date) {
  require time.epoch_day(next) == time.epoch_day(day) + 1

  claim follows(day, next)

  time.epoch_day_is_monotonic(day, next)
}

proof fn same_step(growth: Growth, day: Date, next: Date) {
  require follows(day, next)

  claim (growth.total_parts(next) - growth.total_parts(day))
        * time.month_length(day.year, day.month)
      == growth.monthly_mm[day.month - 1] * parts_per_mm by {
    cases day.month
  }
}
