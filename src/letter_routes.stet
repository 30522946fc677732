// The routes by which planners record who has been told of booked work.
import error
import json { Json }
import time { Date }
import server/http { Request, Response, SignedIn }
import server/verbs { Verbs }
import ./access
import ./calendar { RecordDate }
import ./letters { Letter, ToldTable }
import ./network { Code }
import ./schedule { Method }
import ./state { State, database }

pub fn add_routes(edit router: http.Router<Text>) {
  // A circuit may have all 200,000 landowners. They're saved in one change, so that the booking and
  // the landowners can't change halfway, and that takes more than the usual CPU time.
  router.with(http.Options { cpu: 10s }, group => {
    group.write("POST /circuits/:id/notices", tell_of_trim)
  })

  router.write("POST /spans/:id/notices", tell_of_visit)
  router.write("DELETE /spans/:span/landowners/:id/notices", forget_letters)
}

// `replaces` is a `sent_on` that was recorded by mistake. A null is refused, since taking it for no
// date would turn a correction into a letter to everyone.
data NewLetter { work_on: Date, sent_on: RecordDate, replaces: Date? }
NewLetter is Json { null_is_none = false }

fn NewLetter.letter(self) -> Letter { Letter { work_on: @work_on, sent_on: @sent_on } }

data Recorded is Json { recorded: Int }

fn owners_of(state: State, spans: [Code]) -> List<(Code, Code)> {
  claim every key in result { spans.has(key.0) and state.landowners.row(key) is not none }

  spans.flat_map(span => state.landowners.all().under(span).keys())
}

// Here and below, `id` is a circuit's for a trim, and a span's for a visit.
fn booked_day(state: State, method: Method, id: Code) -> Date? {
  match method {
    :circuit_trim => {
      _ = error.found(state.circuits.get(id))
      state.booked_trim(id)
    }
    :visit => {
      _ = error.found(state.spans.get(id))
      state.booked_visit(id)
    }
  }
}

fn spans_of(state: State, method: Method, id: Code) -> List<Code> {
  match method {
    :circuit_trim => state.spans.all_with_key(it => it.circuit, id).keys()
    :visit => [id]
  }
}

// Returns the reply's `recorded`.
fn NewLetter.save(self, edit records: ToldTable, owners: [(Code, Code)], method: Method) -> Int {
  claim every key: (Code, Code) {
    records.row(key) == (old records).row(key)
      or (owners.has(key)
        and letters.has_gained(records.row(key), (old records).row(key), method, @letter()))
  }

  // A correction never changes who was told, or of what, and touches no letter with another date.
  claim every key: (Code, Code) {
    if @replaces is some(wrong) {
      letters.is_redated_at_most(records.row(key), (old records).row(key), wrong)
    }
  }

  match @replaces {
    none => letters.record_all(edit records, owners, method, @letter())
    some(wrong) => letters.correct_all(edit records, owners, method, @letter(), wrong)
  }
}

fn post_letters(
  caller: SignedIn<Text>,
  request: Request,
  method: Method,
  id: Code,
  sent: NewLetter,
) -> Response {
  calendar.refuse_future(sent.sent_on, calendar.today())
  database.write(request, caller, (state, tx) => {
    access.permit(state, tx, :record_notices)
    if booked_day(state, method, id) != sent.work_on {
      fail error.conflict("that isn't the booked day", code: "not_booked")
    }

    owners = owners_of(state, spans_of(state, method, id))
    http.json_of(200, Recorded { recorded: sent.save(edit state.told, owners, method) })
  })
}

fn tell_of_trim(caller: SignedIn<Text>, request: Request, id: Code, sent: NewLetter) -> Response {
  post_letters(caller, request, :circuit_trim, id, sent)
}

fn tell_of_visit(caller: SignedIn<Text>, request: Request, id: Code, sent: NewLetter) -> Response {
  post_letters(caller, request, :visit, id, sent)
}

// This is for a letter that came back.
fn forget_letters(caller: SignedIn<Text>, request: Request, span: Code, id: Code) -> Response {
  database.write(request, caller, (state, tx) => {
    access.permit(state, tx, :record_notices)
    _ = error.found(state.told.get((span, id)))
    state.told.remove((span, id))
    http.empty(204)
  })
}
