// The routes for a span's landowners, and for their refusals to let a crew in.
import error
import json { Json }
import time { Date }
import server/http { Request, Response, SignedIn }
import server/verbs { Verbs }
import ./access
import ./calendar
import ./network { Code, Label, Landowner, Refusal }
import ./schedule { Method }
import ./state { State, database }

pub fn add_routes(edit router: http.Router<Text>) {
  // allow(mass-assignment): a planner supplies every field of a Landowner.
  router.write("PUT /spans/:span/landowners/:id", put_landowner)
  router.write("DELETE /spans/:span/landowners/:id", delete_landowner)
  router.write("PUT /spans/:span/landowners/:id/refusal", put_refusal)
  router.write("DELETE /spans/:span/landowners/:id/refusal", delete_refusal)
}

data RefusalView is Json { reason: Text, recorded_on: Date }
data LetterView is Json { method: Method, work_on: Date, sent_on: Date }

pub data LandownerView {
  id: Text,
  name: Text,
  contact: Text,
  refusal: RefusalView?,
  told: List<LetterView>,
}

pub LandownerView is Json { writes_null = true }

fn view(state: State, key: (Code, Code), owner: Landowner) -> LandownerView {
  refusal = state.refusals.get(key)
    .map(it => RefusalView { reason: it.reason, recorded_on: it.recorded_on })
  known = state.told.get(key)
  told = [Method.visit, Method.circuit_trim].filter_map(method => {
    letter = try known?.letter(method)
    LetterView { method, work_on: letter.work_on, sent_on: letter.sent_on }
  })

  LandownerView { id: key.1, name: owner.name, contact: owner.contact, refusal, told }
}

pub fn of_span(state: State, span: Code) -> List<LandownerView> {
  state.landowners.all().under(span).to_list().map(((key, owner)) => view(state, key, owner))
}

// Returns the ids of the span's landowners who have refused.
pub fn refused_by(state: State, span: Code) -> List<Text> {
  state.refusals.all().under(span).keys().map(((_, id)) => "{id}")
}

fn put_landowner(
  caller: SignedIn<Text>,
  request: Request,
  span: Code,
  id: Code,
  owner: Landowner,
) -> Response {
  database.write(request, caller, (state, tx) => {
    access.permit(state, tx, :manage_network)
    _ = error.found(state.spans.get(span))
    if state.landowners.get((span, id))?.name != owner.name { state.told.remove((span, id)) }
    state.landowners.put((span, id), owner)
    http.json_of(200, view(state, (span, id), owner))
  })
}

fn delete_landowner(caller: SignedIn<Text>, request: Request, span: Code, id: Code) -> Response {
  database.write(request, caller, (state, tx) => {
    access.permit(state, tx, :manage_network)
    _ = error.found(state.landowners.get((span, id)))
    state.refusals.remove((span, id))
    state.told.remove((span, id))
    state.landowners.remove((span, id))
    http.empty(204)
  })
}

data NewRefusal is Json { reason: Label }

fn put_refusal(
  caller: SignedIn<Text>,
  request: Request,
  span: Code,
  id: Code,
  sent: NewRefusal,
) -> Response {
  today = calendar.today()
  database.write(request, caller, (state, tx) => {
    access.permit(state, tx, :record_refusals)
    owner = error.found(state.landowners.get((span, id)))
    state.refusals.put((span, id), Refusal { reason: sent.reason, recorded_on: today })
    http.json_of(200, view(state, (span, id), owner))
  })
}

fn delete_refusal(caller: SignedIn<Text>, request: Request, span: Code, id: Code) -> Response {
  database.write(request, caller, (state, tx) => {
    access.permit(state, tx, :record_refusals)
    _ = error.found(state.refusals.get((span, id)))
    state.refusals.remove((span, id))
    http.empty(204)
  })
}
