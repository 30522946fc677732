// Predictions for what's stored. None is saved, so each follows the latest readings and rates.
import time { Date }
import ./network { Code, Span }
import ./schedule { Outlook }
import ./state { State }
import ./tree { Growing, Tree }

fn growing(state: State, stored: Tree) -> Growing {
  growth = state.species.get(stored.species) else panic("every tree's species has growth rates")
  Growing { growth, baseline: stored.baseline(growth) }
}

// Whether this tree is standing, and is at the limit as the day begins, at its own species' rates.
pub spec fn has_reached(state: State, stored: Tree, limit_mm: Int, day: Date) -> Bool {
  stored.felled is none
    and state.species.row(stored.species) is some(growth)
    and growth.has_reached(stored.baseline(growth), limit_mm, day)
}

pub fn tree_due_date(state: State, stored: Tree, span: Span) -> Date? {
  claim every day: Date {
    (result is some(due) and due <= day) == has_reached(state, stored, span.limit_mm, day)
  }

  if stored.felled is not none { return none }
  Growing { growth, baseline } = growing(state, stored)
  growth.due_date(baseline, span.limit_mm)
}

pub fn span_due_date(state: State, id: Code, span: Span) -> Date? {
  // No tree that's standing on this span reaches the limit before the due date.
  claim every tree_id: Text {
    if state.trees.row((id, tree_id)) is some(stored) {
      every day: Date {
        if has_reached(state, stored, span.limit_mm, day) { result is some(due) and due <= day }
      }
    }
  }

  // And one of them has reached it by then.
  claim if result is some(due) {
    any (key, stored) in state.trees.entries() {
      key.0 == id and has_reached(state, stored, span.limit_mm, due)
    }
  }

  var rows = state.trees.all().under(id).values()
  prove every tree_id: Text {
    if state.trees.row((id, tree_id)) is some(stored) { rows.has(stored) }
  }

  prove every stored in rows {
    any (key, row) in state.trees.entries() { key.0 == id and row == stored }
  }

  spec all_rows = rows
  rows.retain(stored => stored.felled is none)
  prove every stored in rows { stored.felled is none and all_rows.has(stored) }
  prove every stored in all_rows {
    if stored.felled is none { rows.has(stored) }
  }

  trees = rows.map(stored => growing(state, stored))
  prove every i in 0..rows.size {
    state.species.row(rows[i].species) is some(growth)
      and trees[i].growth == growth
      and trees[i].baseline == rows[i].baseline(growth)
  }

  tree.span_due_date(trees, span.limit_mm)
}

pub fn has_standing_tree(state: State, span: Code) -> Bool {
  claim result
    == any (key, stored) in state.trees.entries() { key.0 == span and stored.felled is none }

  for row in state.trees.all().under(span) {
    if row.value().felled is none { return true }
  }

  false
}

pub fn outlook(state: State, id: Code, span: Span) -> Outlook {
  Outlook {
    id,
    circuit: span.circuit,
    due_on: span_due_date(state, id, span),
    booked_on: state.booked_visit(id),
    visit_cost: span.visit_cost,
  }
}

// A tree is already at the limit as its due date begins.
pub fn is_overdue(due_on: Date?, today: Date) -> Bool { due_on is some(due) and due <= today }

// A span whose trees will reach its limit, or have.
pub data DueSpan { id: Code, circuit: Code, due_on: Date }

// The span that has been overdue longest comes first.
pub fn overdue(state: State, today: Date) -> List<DueSpan> {
  claim every (id, span) in state.spans.entries() {
    if span_due_date(state, id, span) is some(due_on) and due_on <= today {
      result.has(DueSpan { id, circuit: span.circuit, due_on })
    }
  }

  claim every listed in result {
    listed.due_on <= today
      and state.spans.row(listed.id) is some(span)
      and span_due_date(state, listed.id, span) == listed.due_on
  }

  var found = state.spans.all().to_list().filter_map(((id, span)) => {
    due_on = try span_due_date(state, id, span)
    if is_overdue(due_on, today) { DueSpan { id, circuit: span.circuit, due_on } } else { none }
  })

  found.sort_by(it => it.due_on)
  found
}

// Nothing about a landowner, such as a refusal, can move a span's due date.
pub proof fn landowners_are_ignored(one: State, other: State, id: Code, span: Span) {
  require identical(one.trees, other.trees), identical(one.species, other.species)

  claim span_due_date(one, id, span) == span_due_date(other, id, span)
}
