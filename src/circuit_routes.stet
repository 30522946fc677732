// The routes for circuits.
import error
import format
import json { Json }
import time { Date }
import server/http { Request, Response, SignedIn }
import server/verbs { Verbs }
import ./access
import ./bookings
import ./calendar
import ./costs { Quote }
import ./forecast
import ./network { Circuit, Code, Money }
import ./paging { Page }
import ./schedule { Schedule }
import ./state { database }

pub fn add_routes(edit router: http.Router<Text>) {
  router.read("GET /circuits", list_circuits)
  router.read("GET /circuits/:id", show_circuit)

  // allow(mass-assignment): a planner supplies every field of a Circuit.
  router.write("PUT /circuits/:id", put_circuit)
  router.write("DELETE /circuits/:id", delete_circuit)
}

data CircuitView is Json { id: Text, circuit: format.Flat<Circuit>, cycle_ends: Date }

fn view(id: Str, circuit: Circuit) -> CircuitView {
  CircuitView { id, circuit: format.Flat(circuit), cycle_ends: circuit.cycle_ends() }
}

fn list_circuits(_: SignedIn<Text>, request: Request, wanted: paging.Wanted) -> Page<CircuitView> {
  database.read(request, state => {
    paging.reply(
      state.circuits.all().page(wanted.from, wanted.limit, (id, circuit) => view(id, circuit))
    )
  })
}

data QuoteView is Json { trim_on: Date, visits_cost: Money, early_cost: Money, total: Money }

fn quote_view(quote: Quote) -> QuoteView {
  QuoteView {
    trim_on: Date.from_day_number(quote.trim_day),
    visits_cost: quote.visits_cost,
    early_cost: quote.early_cost,
    total: quote.total(),
  }
}

type Choice = no_early_work | visit_spans | bring_forward | booked

pub data ChoiceView {
  choice: Choice,
  trim_on: Date,
  visit_spans: QuoteView,
  bring_forward: QuoteView?,
  booked: QuoteView?,
}

pub ChoiceView is Json { writes_null = true }

pub fn choice_view(planned: Schedule) -> ChoiceView {
  comparison = planned.comparison
  choice: Choice = if planned.booked is not none {
    :booked
  } else if comparison.can_all_wait {
    :no_early_work
  } else if comparison.chosen() == comparison.scheduled {
    :visit_spans
  } else {
    :bring_forward
  }

  ChoiceView {
    choice,
    trim_on: planned.trim_on,
    visit_spans: quote_view(comparison.scheduled),
    bring_forward: comparison.forward.map(quote_view),
    booked: planned.booked.map(quote_view),
  }
}

data CircuitDetail { summary: format.Flat<CircuitView>, booked_on: Date?, comparison: ChoiceView }
CircuitDetail is Json { writes_null = true }

fn show_circuit(_: SignedIn<Text>, request: Request, id: Code) -> CircuitDetail {
  today = calendar.today()
  database.read(request, state => {
    circuit = error.found(state.circuits.get(id))
    spans = state.spans.all_with_key(it => it.circuit, id).to_list()
    outlooks = spans.map(((code, span)) => forecast.outlook(state, code, span))
    booked_on = state.booked_trim(id)
    comparison = choice_view(schedule.for_circuit(circuit, booked_on, outlooks, today))
    CircuitDetail { summary: format.Flat(view(id, circuit)), booked_on, comparison }
  })
}

fn put_circuit(caller: SignedIn<Text>, request: Request, id: Code, circuit: Circuit) -> Response {
  calendar.refuse_future(circuit.last_trimmed_on, calendar.today())
  database.write(request, caller, (state, tx) => {
    access.permit(state, tx, :manage_network)
    bookings.end_if_trimmed(edit state, id, circuit.last_trimmed_on)
    state.circuits.put(id, circuit)
    http.json_of(200, view(id, circuit))
  })
}

fn delete_circuit(caller: SignedIn<Text>, request: Request, id: Code) -> Response {
  database.write(request, caller, (state, tx) => {
    access.permit(state, tx, :manage_network)
    _ = error.found(state.circuits.get(id))
    if state.spans.count_by(it => it.circuit, id) > 0 {
      fail error.conflict("the circuit still has spans", code: "in_use")
    }

    state.trim_bookings.remove(id)
    state.circuits.remove(id)
    http.empty(204)
  })
}
