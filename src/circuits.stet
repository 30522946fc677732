// The routes for circuits.
import error
import format
import json { Json }
import time { Date }
import server/http { Request, Response, SignedIn }
import server/verbs { Verbs }
import ./access
import ./calendar { RecordDate }
import ./network { Circuit, Code, Cost, CycleMonths, Label, NoticeDays }
import ./paging { Page }
import ./state { database }

pub fn add_routes(edit router: http.Router<Text>) {
  router.read("GET /circuits", list_circuits)

  // allow(mass-assignment): a planner supplies every field of a Circuit.
  router.write("PUT /circuits/:id", put_circuit)
  router.write("DELETE /circuits/:id", delete_circuit)
}

data CircuitView is Json { id: Text, circuit: format.Flat<Circuit>, cycle_ends: Date }

fn view(id: Str, circuit: Circuit) -> CircuitView {
  CircuitView { id, circuit: format.Flat(circuit), cycle_ends: circuit.cycle_ends() }
}

fn list_circuits(_: SignedIn<Text>, request: Request, wanted: paging.Wanted) -> Page<CircuitView> {
  database.read(request, state => {
    paging.reply(
      state.circuits.all().page(wanted.from, wanted.limit, (id, circuit) => view(id, circuit))
    )
  })
}

fn put_circuit(caller: SignedIn<Text>, request: Request, id: Code, circuit: Circuit) -> Response {
  calendar.refuse_future(circuit.last_trimmed_on, calendar.today())
  database.write(request, caller, (state, tx) => {
    access.permit(state, tx, :manage_network)
    state.circuits.put(id, circuit)
    http.json_of(200, view(id, circuit))
  })
}

fn delete_circuit(caller: SignedIn<Text>, request: Request, id: Code) -> Response {
  database.write(request, caller, (state, tx) => {
    access.permit(state, tx, :manage_network)
    _ = error.found(state.circuits.get(id))
    if state.spans.count_by(it => it.circuit, id) > 0 {
      fail error.conflict("the circuit still has spans", code: "in_use")
    }

    state.circuits.remove(id)
    http.empty(204)
  })
}
