// The routes by which planners record who has been told of booked work.
import error
import json { Json }
import time { Date }
import server/http { Request, Response, SignedIn }
import server/verbs { Verbs }
import ./access
import ./calendar { RecordDate }
import ./network { Code }
import ./schedule { Method }
import ./state { State, database }
import ./told { Letter, Told }

pub fn add_routes(edit router: http.Router<Text>) {
  // A circuit may have all 200,000 landowners. They're saved in one change, so that the booking and
  // the landowners can't change halfway, and that takes more than the usual CPU time.
  router.with(http.Options { cpu: 10s }, group => {
    group.write("POST /circuits/:id/notices", tell_of_trim)
  })

  router.write("POST /spans/:id/notices", tell_of_visit)
  router.write("DELETE /spans/:span/landowners/:id/notices", forget_letters)
}

data NewLetter is Json { work_on: Date, sent_on: RecordDate }
data Recorded is Json { recorded: Int }

fn NewLetter.checked(self, booked_on: Date?) -> Letter {
  if booked_on != @work_on {
    fail error.conflict("that isn't the booked day", code: "not_booked")
  }

  Letter { work_on: @work_on, sent_on: @sent_on }
}

// Returns how many of the span's landowners hadn't been told of that method and day.
fn tell_landowners(edit state: State, span: Code, method: Method, letter: Letter) -> Int {
  var recorded = 0
  for key in state.landowners.all().under(span).keys() {
    var known = state.told.get(key) else Told {}
    if known.record(method, letter) {
      state.told.put(key, known)
      recorded += 1
    }
  }

  recorded
}

fn tell_of_trim(caller: SignedIn<Text>, request: Request, id: Code, sent: NewLetter) -> Response {
  calendar.refuse_future(sent.sent_on, calendar.today())
  database.write(request, caller, (state, tx) => {
    access.permit(state, tx, :record_notices)
    _ = error.found(state.circuits.get(id))
    letter = sent.checked(state.booked_trim(id))
    var recorded = 0
    for span in state.spans.all_with_key(it => it.circuit, id).keys() {
      recorded += tell_landowners(edit state, span, :circuit_trim, letter)
    }

    http.json_of(200, Recorded { recorded })
  })
}

fn tell_of_visit(caller: SignedIn<Text>, request: Request, id: Code, sent: NewLetter) -> Response {
  calendar.refuse_future(sent.sent_on, calendar.today())
  database.write(request, caller, (state, tx) => {
    access.permit(state, tx, :record_notices)
    _ = error.found(state.spans.get(id))
    letter = sent.checked(state.booked_visit(id))
    http.json_of(200, Recorded { recorded: tell_landowners(edit state, id, :visit, letter) })
  })
}

// This is for a letter that came back.
fn forget_letters(caller: SignedIn<Text>, request: Request, span: Code, id: Code) -> Response {
  database.write(request, caller, (state, tx) => {
    access.permit(state, tx, :record_notices)
    _ = error.found(state.told.get((span, id)))
    state.told.remove((span, id))
    http.empty(204)
  })
}
