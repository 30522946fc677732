// Chooses between visiting a circuit's spans one at a time and bringing its whole trim forward.
part proofs/costs

import time { DayNumber }
import ./network { Cost, Money, NoticeDays }

// A circuit's next trim, which may be brought forward to any day that's at least `notice_days`
// away.
pub data Cycle {
  today: DayNumber,
  notice_days: NoticeDays,
  scheduled: DayNumber,
  length_days: Int,
  trim_cost: Cost,
} where today <= scheduled and length_days >= 1

// A span that needs a visit of its own, unless the circuit is trimmed by its deadline.
pub data Visit { deadline: DayNumber, cost: Cost }

// The cost of trimming the circuit on one day, with the visits that can't wait for it.
pub data Quote { trim_day: DayNumber, visits_cost: Money, early_cost: Money }

pub fn Quote.total(self) -> Money { @visits_cost + @early_cost }

// `forward` is the cheapest earlier trim that leaves time for notice. It's none if no span needs
// work from the end of the notice period until before the scheduled trim.
pub data Comparison { scheduled: Quote, forward: Quote?, can_all_wait: Bool }

// The schedule only changes if that saves money.
pub fn Comparison.chosen(self) -> Quote {
  if @forward is some(quote) and quote.total() < @scheduled.total() { quote } else { @scheduled }
}

// The trim would be paid for anyway, so this is just the share of the cycle that's given up,
// rounded down to a cent. A late trim earns nothing back.
fn Cycle.early_cost(self, trim_day: DayNumber) -> Money {
  Money.units(@trim_cost.units * max(@scheduled - trim_day, 0) / @length_days)
}

// The claims price a trim on any day in these terms.
pub spec fn visits_cents(visits: [Visit], trim_day: Int) -> Int {
  visits.sum(visit => if visit.deadline < trim_day { visit.cost.units } else { 0 })
}

pub spec fn early_cents(cycle: Cycle, trim_day: Int) -> Int {
  cycle.trim_cost.units * max(cycle.scheduled - trim_day, 0) / cycle.length_days
}

pub spec fn is_right(quote: Quote, cycle: Cycle, visits: [Visit]) -> Bool {
  cycle.today <= quote.trim_day <= cycle.scheduled
    and quote.visits_cost.units == visits_cents(visits, quote.trim_day)
    and quote.early_cost.units == early_cents(cycle, quote.trim_day)
}

pub spec fn beats_days(quote: Quote, cycle: Cycle, visits: [Visit], last: Int) -> Bool {
  every day in cycle.today + cycle.notice_days..=last {
    quote.visits_cost.units + quote.early_cost.units
      <= visits_cents(visits, day) + early_cents(cycle, day)
  }
}

// Prices a trim whose day is already fixed, which may be after the scheduled one.
pub fn quote_for(cycle: Cycle, visits: [Visit], trim_day: DayNumber) -> Quote {
  claim result.trim_day == trim_day and result.visits_cost.units == visits_cents(visits, trim_day)
  claim result.early_cost.units == early_cents(cycle, trim_day) and result.early_cost.units >= 0

  var visits_cost: Money = 0
  for visit in visits {
    if visit.deadline < trim_day { visits_cost += visit.cost }
  }

  Quote { trim_day, visits_cost, early_cost: cycle.early_cost(trim_day) }
}

pub fn compare(cycle: Cycle, visits: [Visit]) -> Comparison {
  require visits.all(visit => visit.deadline >= cycle.today)

  claim result.scheduled.trim_day == cycle.scheduled and is_right(result.scheduled, cycle, visits)
  claim if result.forward is some(quote) {
    is_right(quote, cycle, visits) and quote.trim_day >= cycle.today + cycle.notice_days
  }

  claim (result.forward is none) == every visit in visits {
    visit.deadline < cycle.today + cycle.notice_days or visit.deadline >= cycle.scheduled
  }

  claim result.can_all_wait == every visit in visits { visit.deadline >= cycle.scheduled }

  // No other day that leaves time for notice would cost less.
  claim beats_days(result.chosen(), cycle, visits, cycle.scheduled)

  // Waiting is cheaper until the next deadline, so only the deadlines are worth quoting for.
  in_order = visits.sorted_by(visit => visit.deadline)
  proof order_is_ignored(visits, in_order)
  earliest = Int(cycle.today) + cycle.notice_days
  var forward: Quote? = none, visits_cost: Money = 0, at: Size = 0
  while at < in_order.size and in_order[at].deadline < cycle.scheduled {
    invariant at <= in_order.size
      and visits_cost.units == in_order[..at].sum(visit => visit.cost.units)
    invariant (forward is none) == (at == 0 or in_order[at - 1].deadline < earliest)
    invariant at == 0 or in_order[at - 1].deadline < cycle.scheduled
    invariant if forward is some(best) {
      best.trim_day >= earliest
        and is_right(best, cycle, in_order)
        and beats_days(best, cycle, in_order, in_order[at - 1].deadline)
    }

    Visit { deadline, cost } = in_order[at]
    if deadline >= earliest and (at == 0 or in_order[at - 1].deadline < deadline) {
      proof waiting_is_cheaper(cycle, in_order, at, deadline)
      quote = Quote { trim_day: deadline, visits_cost, early_cost: cycle.early_cost(deadline) }
      if quote.total() <= (forward else quote).total() { forward = quote }
    }

    visits_cost += cost
    at += 1
  }

  proof waiting_is_cheaper(cycle, in_order, at, cycle.scheduled)
  scheduled = Quote { trim_day: cycle.scheduled, visits_cost, early_cost: 0 }
  Comparison { scheduled, forward, can_all_wait: at == 0 }
}
