part of costs

proof fn order_is_ignored(visits: [Visit], in_order: [Visit]) {
  require is_permutation(visits, in_order)

  claim every day: Int { visits_cents(visits, day) == visits_cents(in_order, day) }
}

// `day` comes after the deadlines of the first `at` visits, and no later than any other's.
spec fn splits_at(visits: [Visit], at: Int, day: Int) -> Bool {
  0 <= at <= visits.size
    and (every i in 0..at { visits[i].deadline < day })
    and (every i in at..visits.size { day <= visits[i].deadline })
}

// Between one deadline and the next, the visits stay the same and the last day is cheapest.
proof fn waiting_is_cheaper(cycle: Cycle, visits: [Visit], at: Int, last: Int) {
  require splits_at(visits, at, last), last <= cycle.scheduled

  claim visits_cents(visits, last) == visits[..at].sum(visit => visit.cost.units)
  claim every day in cycle.today..=last {
    if splits_at(visits, at, day) {
      visits_cents(visits, last) + early_cents(cycle, last)
        <= visits_cents(visits, day) + early_cents(cycle, day)
    }
  }
}
