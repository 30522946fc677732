// Bookings, and the three kinds of work that end one: a trim, a cut and a felling. Otherwise a
// booking lasts until a planner replaces or cancels it, or removes its circuit or span.
import time { Date }
import ./calendar { WorkDate }
import ./forecast
import ./network { Code }
import ./state { State }
import ./tree { ReadingKind }

// The day that a planner has fixed for a circuit's trim or a span's visit.
pub data Booking { on: WorkDate, made_on: Date }

// Work from before the booking was made isn't the work that was booked, even if it's entered later.
fn Booking.is_ended_by(self, done_on: Date) -> Bool { done_on >= @made_on }

// A planner records a trim by changing the circuit's `last_trimmed_on`. An edit that leaves that
// date as it was isn't a trim, so call this before the circuit is saved.
pub fn end_if_trimmed(edit state: State, circuit: Code, last_trimmed_on: Date) {
  booking = state.trim_bookings.get(circuit) else return
  is_new_trim = state.circuits.get(circuit)?.last_trimmed_on != last_trimmed_on
  if is_new_trim and booking.is_ended_by(last_trimmed_on) { state.trim_bookings.remove(circuit) }
}

// A cut on any of a span's trees is the visit that was booked.
pub fn end_if_cut(edit state: State, span: Code, kind: ReadingKind, on: Date) {
  booking = state.visit_bookings.get(span) else return
  if kind is :cut and booking.is_ended_by(on) { state.visit_bookings.remove(span) }
}

// A felling was the visit if its day had come, and a bare span no longer needs one. Call this once
// the tree is saved as felled.
pub fn end_if_felled(edit state: State, span: Code, felled_on: Date) {
  booking = state.visit_bookings.get(span) else return
  if booking.on <= felled_on or not forecast.has_standing_tree(state, span) {
    state.visit_bookings.remove(span)
  }
}
