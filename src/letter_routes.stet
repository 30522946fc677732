// The routes by which planners record who has been told of booked work.
import error
import json { Json }
import time { Date }
import server/http { Request, Response, SignedIn }
import server/store
import server/verbs { Verbs }
import ./access
import ./calendar { RecordDate }
import ./letters { Letter, Told }
import ./network { Code }
import ./schedule { Method }
import ./state { State, database }

pub fn add_routes(edit router: http.Router<Text>) {
  // A circuit may have all 200,000 landowners. They're saved in one change, so that the booking and
  // the landowners can't change halfway, and that takes more than the usual CPU time.
  router.with(http.Options { cpu: 10s }, group => {
    group.write("POST /circuits/:id/notices", tell_of_trim)
  })

  router.write("POST /spans/:id/notices", tell_of_visit)
  router.write("DELETE /spans/:span/landowners/:id/notices", forget_letters)
}

// `replaces` is a `sent_on` that was recorded by mistake. A null is refused, since taking it for no
// date would turn a correction into a letter to everyone.
data NewLetter { work_on: Date, sent_on: RecordDate, replaces: Date? }
NewLetter is Json { null_is_none = false }

data Recorded is Json { recorded: Int }

fn NewLetter.checked(self, booked_on: Date?) -> Letter {
  if booked_on != @work_on {
    fail error.conflict("that isn't the booked day", code: "not_booked")
  }

  Letter { work_on: @work_on, sent_on: @sent_on }
}

// Landowners are keyed by span and id.
type ToldTable = store.Table<(Code, Code), Told>

// Their record has the letter in place of any earlier one for its method, and is otherwise the
// same.
spec fn has_gained(now: Told?, was: Told?, method: Method, letter: Letter) -> Bool {
  now is some(known) and match method {
    :visit => known.visit == letter and known.circuit_trim == was?.circuit_trim
    :circuit_trim => known.circuit_trim == letter and known.visit == was?.visit
  }
}

// They were told of the same work as before, and only a letter with the wrong date has a new one.
spec fn is_redated_at_most(now: Told?, was: Told?, wrong: Date) -> Bool {
  every method: Method {
    match (now?.letter(method), was?.letter(method)) {
      (some(it), some(earlier)) => it.work_on == earlier.work_on
        and (it.sent_on == earlier.sent_on or earlier.sent_on == wrong)
      (it, earlier) => it is none and earlier is none
    }
  }
}

// Returns how many of these landowners hadn't been told of that method and day, or with `replaces`,
// how many had been told of it on that date.
fn tell(
  edit records: ToldTable,
  owners: [(Code, Code)],
  method: Method,
  letter: Letter,
  replaces: Date?,
) -> Int {
  claim every key: (Code, Code) {
    records.row(key) == (old records).row(key)
      or (owners.has(key) and has_gained(records.row(key), (old records).row(key), method, letter))
  }

  // A correction never changes who was told, or of what, and touches no letter with another date.
  claim every key: (Code, Code) {
    if replaces is some(wrong) {
      is_redated_at_most(records.row(key), (old records).row(key), wrong)
    }
  }

  var recorded = 0
  for key in owners {
    var known = records.get(key) else Told {}
    if known.record(method, letter, replaces) {
      records.put(key, known)
      recorded += 1
    }
  }

  recorded
}

fn owners_of(state: State, spans: [Code]) -> List<(Code, Code)> {
  claim every key in result { spans.has(key.0) and state.landowners.row(key) is not none }

  spans.flat_map(span => state.landowners.all().under(span).keys())
}

fn tell_of_trim(caller: SignedIn<Text>, request: Request, id: Code, sent: NewLetter) -> Response {
  calendar.refuse_future(sent.sent_on, calendar.today())
  database.write(request, caller, (state, tx) => {
    access.permit(state, tx, :record_notices)
    _ = error.found(state.circuits.get(id))
    letter = sent.checked(state.booked_trim(id))
    owners = owners_of(state, state.spans.all_with_key(it => it.circuit, id).keys())
    recorded = tell(edit state.told, owners, :circuit_trim, letter, sent.replaces)
    http.json_of(200, Recorded { recorded })
  })
}

fn tell_of_visit(caller: SignedIn<Text>, request: Request, id: Code, sent: NewLetter) -> Response {
  calendar.refuse_future(sent.sent_on, calendar.today())
  database.write(request, caller, (state, tx) => {
    access.permit(state, tx, :record_notices)
    _ = error.found(state.spans.get(id))
    letter = sent.checked(state.booked_visit(id))
    owners = owners_of(state, [id])
    recorded = tell(edit state.told, owners, :visit, letter, sent.replaces)
    http.json_of(200, Recorded { recorded })
  })
}

// This is for a letter that came back.
fn forget_letters(caller: SignedIn<Text>, request: Request, span: Code, id: Code) -> Response {
  database.write(request, caller, (state, tx) => {
    access.permit(state, tx, :record_notices)
    _ = error.found(state.told.get((span, id)))
    state.told.remove((span, id))
    http.empty(204)
  })
}
