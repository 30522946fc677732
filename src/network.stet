// Circuits, the spans that they're made of, and the people whose land those cross.
import json { Json }
import time { Date }
import ./calendar { RecordDate }
import ./growth { Millimetres }

// The contractor's own name for something, which is used in paths. It has no capitals, so that one
// span can't be entered under two spellings.
pub type Code = Text
  where 1 <= it.size <= 40 and it.bytes.all(b => b is 'a'..='z' | '0'..='9' | '-' | '_'),
    "must be 1 to 40 lower-case letters, digits, hyphens or underscores"

pub type Label = Text where not it.is_blank() and it.size <= 200, "must be 1 to 200 bytes of text"

pub type Money = Decimal(2)
pub type Cost = Money where 0 <= it <= 1_000_000_000
pub type CycleMonths = Int where 1 <= it <= 600
pub type NoticeDays = Int where 0 <= it <= 365

// A circuit is trimmed from end to end once in each cycle, for `trim_cost`.
pub data Circuit is Json {
  name: Label,
  last_trimmed_on: RecordDate,
  cycle_months: CycleMonths,
  trim_cost: Cost,
  notice_days: NoticeDays,
}

pub fn Circuit.cycle_ends(self) -> Date {
  claim never panics
  claim @last_trimmed_on.plus_months(@cycle_months) == result and result > @last_trimmed_on

  @last_trimmed_on.plus_months(@cycle_months) else panic("a cycle ends by the year 3050")
}

// `visit_cost` is the cost of sending a crew to this span alone.
pub data Span is Json {
  circuit: Code,
  from_pole: Label,
  to_pole: Label,
  limit_mm: Millimetres,
  visit_cost: Cost,
}

pub data Landowner is Json { name: Label, contact: Label }

// It stands until someone withdraws it.
pub data Refusal { reason: Label, recorded_on: Date }
