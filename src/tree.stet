// What crews have recorded about a tree, and when that makes its span due.
import json { Json }
import time { Date }
import ./calendar { RecordDate }
import ./growth { Baseline, Growth, Millimetres }
import ./network { Code, Label }

pub type ReadingKind = measurement | cut
pub ReadingKind is Json

// A cut's clearance is what the crew left. `recorded_by` is a name, so it outlasts their account.
pub data Reading {
  id: Text,
  kind: ReadingKind,
  on: RecordDate,
  clearance_mm: Millimetres,
  recorded_by: Text,
}

// When a tree was said to be gone, and the name of who said so.
pub data Felling { on: Date, by: Text }

// The readings are in the order that they were entered, which may not be that of their dates.
pub data Tree { species: Code, label: Label, readings: List<Reading>, felled: Felling? = none }
  where readings.size > 0

// Returns the position of the reading with the latest date. On the same day, the last entry wins.
fn Tree.latest_at(self) -> Int {
  claim 0 <= result < @readings.size
  claim every i in 0..result { @readings[i].on <= @readings[result].on }
  claim every i in result + 1..@readings.size { @readings[i].on < @readings[result].on }

  var latest = 0
  for at, reading in @readings {
    if reading.on >= @readings[latest].on { latest = at }
  }

  latest
}

pub fn Tree.latest(self) -> Reading {
  claim any at, reading in @readings {
    reading == result
      and (every other in @readings { other.on <= reading.on })
      and every later in at + 1..@readings.size { @readings[later].on < reading.on }
  }

  @readings[@latest_at()]
}

pub fn Tree.record(edit self, reading: Reading) {
  claim @readings == old @readings + [reading]

  // A new reading replaces the prediction's start, and an older one that's entered late doesn't.
  claim @latest()
    == if reading.on >= (old self).latest().on { reading } else { (old self).latest() }

  // Such a late measurement moves no part of the prediction, not even the end of the extra growth.
  claim if reading.kind is :measurement and reading.on < (old self).latest().on {
    every growth: Growth { @baseline(growth) == (old self).baseline(growth) }
  }

  @readings.push(reading)
}

fn Tree.last_cut_on(self) -> RecordDate? {
  claim every reading in @readings {
    if reading.kind is :cut { result is some(day) and reading.on <= day }
  }

  claim if result is some(day) {
    any reading in @readings { reading.kind is :cut and reading.on == day }
  }

  var last: RecordDate? = none
  for reading in @readings {
    if reading.kind is :cut and (last else reading.on) <= reading.on { last = reading.on }
  }

  last
}

// A measurement doesn't end the extra growth that follows a cut.
pub fn Tree.baseline(self, growth: Growth) -> Baseline {
  claim result.on == @latest().on and result.clearance_mm == @latest().clearance_mm

  // The extra growth lasts for the species' months after the latest cut. An uncut tree has none.
  claim if @readings.all(reading => reading.kind is :measurement) { result.boost_ends <= result.on }
  claim every cut in @readings {
    if cut.kind is :cut and @readings.all(it => it.kind is :measurement or it.on <= cut.on) {
      cut.on.plus_months(growth.extra_months) == result.boost_ends
    }
  }

  latest = @latest()
  boost_ends = match @last_cut_on() {
    some(cut_on) => cut_on.plus_months(growth.extra_months) else panic("that's by the year 3010")
    none => latest.on
  }

  Baseline { on: latest.on, clearance_mm: latest.clearance_mm, boost_ends }
}

// All that a prediction needs to know about one tree.
pub data Growing { growth: Growth, baseline: Baseline }

// Returns the day on which the first of a span's trees reaches its limit, if any ever does.
pub fn span_due_date(trees: [Growing], limit_mm: Millimetres) -> Date? {
  claim every day: Date {
    (result is some(due) and due <= day)
      == any tree in trees { tree.growth.has_reached(tree.baseline, limit_mm, day) }
  }

  var first: Date? = none
  for tree in trees {
    due = tree.growth.due_date(tree.baseline, limit_mm) else continue
    if due <= (first else due) { first = due }
  }

  first
}
