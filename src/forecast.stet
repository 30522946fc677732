// Predictions for what's stored. None is saved, so each follows the latest readings and rates.
import time { Date }
import ./network { Code, Span }
import ./state { State }
import ./tree { Growing, Tree }

fn growing(state: State, stored: Tree) -> Growing {
  growth = state.species.get(stored.species) else panic("every tree's species has growth rates")
  Growing { growth, baseline: stored.baseline(growth) }
}

pub fn tree_due_date(state: State, stored: Tree, span: Span) -> Date? {
  Growing { growth, baseline } = growing(state, stored)
  growth.due_date(baseline, span.limit_mm)
}

pub fn span_due_date(state: State, id: Code, span: Span) -> Date? {
  trees = state.trees.all().under(id).values().map(stored => growing(state, stored))
  tree.span_due_date(trees, span.limit_mm)
}

// A tree is already at the limit as its due date begins.
pub fn is_overdue(due_on: Date?, today: Date) -> Bool { due_on is some(due) and due <= today }
