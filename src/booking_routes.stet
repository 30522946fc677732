// The routes by which planners fix the day of a circuit's trim or a span's visit.
import error
import json { Json }
import time { Date }
import server/http { Request, Response, SignedIn }
import server/verbs { Verbs }
import ./access
import ./bookings { Booking }
import ./calendar { WorkDate }
import ./network { Code }
import ./state { database }

pub fn add_routes(edit router: http.Router<Text>) {
  router.write("PUT /circuits/:id/booking", book_trim)
  router.write("DELETE /circuits/:id/booking", cancel_trim)
  router.write("PUT /spans/:id/booking", book_visit)
  router.write("DELETE /spans/:id/booking", cancel_visit)
}

data NewBooking is Json { on: WorkDate }
data BookingView is Json { booked_on: Date }

// Call this inside the write, so that a retry after midnight still gets the first reply.
fn NewBooking.made(self, today: Date) -> Booking {
  error.check(@on >= today, "that date has passed", code: "past_date")
  Booking { on: @on, made_on: today }
}

fn book_trim(caller: SignedIn<Text>, request: Request, id: Code, sent: NewBooking) -> Response {
  today = calendar.today()
  database.write(request, caller, (state, tx) => {
    access.permit(state, tx, :book_work)
    booking = sent.made(today)
    _ = error.found(state.circuits.get(id))
    state.trim_bookings.put(id, booking)
    http.json_of(200, BookingView { booked_on: sent.on })
  })
}

fn cancel_trim(caller: SignedIn<Text>, request: Request, id: Code) -> Response {
  database.write(request, caller, (state, tx) => {
    access.permit(state, tx, :book_work)
    _ = error.found(state.trim_bookings.get(id))
    state.trim_bookings.remove(id)
    http.empty(204)
  })
}

fn book_visit(caller: SignedIn<Text>, request: Request, id: Code, sent: NewBooking) -> Response {
  today = calendar.today()
  database.write(request, caller, (state, tx) => {
    access.permit(state, tx, :book_work)
    booking = sent.made(today)
    _ = error.found(state.spans.get(id))
    state.visit_bookings.put(id, booking)
    http.json_of(200, BookingView { booked_on: sent.on })
  })
}

fn cancel_visit(caller: SignedIn<Text>, request: Request, id: Code) -> Response {
  database.write(request, caller, (state, tx) => {
    access.permit(state, tx, :book_work)
    _ = error.found(state.visit_bookings.get(id))
    state.visit_bookings.remove(id)
    http.empty(204)
  })
}
