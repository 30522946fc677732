// Chooses between visiting a circuit's spans one at a time and bringing its whole trim forward.
import time { DayNumber }
import ./network { Cost, Money }

// A circuit's next trim, which may be moved to any day from `today` to `scheduled`.
pub data Cycle { today: DayNumber, scheduled: DayNumber, length_days: Int, trim_cost: Cost }
  where today <= scheduled and length_days >= 1

// A span that needs a visit of its own, unless the circuit is trimmed by its deadline.
pub data Visit { deadline: DayNumber, cost: Cost }

// The cost of trimming the circuit on one day, with the visits that can't wait for it.
pub data Quote { trim_day: DayNumber, visits_cost: Money, early_cost: Money }

pub fn Quote.total(self) -> Money { @visits_cost + @early_cost }

// `forward` is the cheapest earlier trim, and is none if every span can wait for the scheduled one.
pub data Comparison { scheduled: Quote, forward: Quote? }

// The schedule only changes if that saves money.
pub fn Comparison.chosen(self) -> Quote {
  if @forward is some(quote) and quote.total() < @scheduled.total() { quote } else { @scheduled }
}

// The trim would be paid for anyway, so this is just the share of the cycle that's given up,
// rounded down to a cent.
fn Cycle.early_cost(self, trim_day: DayNumber) -> Money {
  Money.units(@trim_cost.units * (@scheduled - trim_day) / @length_days)
}

pub fn compare(cycle: Cycle, visits: [Visit]) -> Comparison {
  require visits.all(visit => visit.deadline >= cycle.today)

  // Waiting is cheaper until the next deadline, so only the deadlines are worth quoting for.
  in_order = visits.sorted_by(visit => visit.deadline)
  var forward: Quote? = none, visits_cost: Money = 0
  for at, visit in in_order {
    if visit.deadline >= cycle.scheduled { break }
    if at == 0 or in_order[at - 1].deadline < visit.deadline {
      quote = Quote {
        trim_day: visit.deadline,
        visits_cost,
        early_cost: cycle.early_cost(visit.deadline),
      }

      if quote.total() <= (forward else quote).total() { forward = quote }
    }

    visits_cost += visit.cost
  }

  Comparison { scheduled: Quote { trim_day: cycle.scheduled, visits_cost, early_cost: 0 }, forward }
}
