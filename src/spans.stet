// The routes for spans.
import error
import format
import json { Json }
import server/http { Request, Response, SignedIn }
import server/verbs { Verbs }
import ./access
import ./network { Code, Span }
import ./paging { Page }
import ./state { database }

pub fn add_routes(edit router: http.Router<Text>) {
  router.read("GET /circuits/:id/spans", list_spans)

  // allow(mass-assignment): a planner supplies every field of a Span.
  router.write("PUT /spans/:id", put_span)
  router.write("DELETE /spans/:id", delete_span)
}

data SpanView is Json { id: Text, span: format.Flat<Span> }

fn list_spans(
  _: SignedIn<Text>,
  request: Request,
  id: Code,
  wanted: paging.Wanted,
) -> Page<SpanView> {
  database.read(request, state => {
    _ = error.found(state.circuits.get(id))
    rows = state.spans.all_with_key(it => it.circuit, id)
    paging.reply(rows.page(wanted.from, wanted.limit, (span_id, span) => SpanView {
      id: span_id,
      span: format.Flat(span),
    }))
  })
}

fn put_span(caller: SignedIn<Text>, request: Request, id: Code, span: Span) -> Response {
  database.write(request, caller, (state, tx) => {
    access.permit(state, tx, :manage_network)
    _ = error.check_field("circuit", state.circuits.get(span.circuit), "isn't a known circuit")
    state.spans.put(id, span)
    http.json_of(200, SpanView { id, span: format.Flat(span) })
  })
}

fn delete_span(caller: SignedIn<Text>, request: Request, id: Code) -> Response {
  database.write(request, caller, (state, tx) => {
    access.permit(state, tx, :manage_network)
    _ = error.found(state.spans.get(id))
    state.spans.remove(id)
    http.empty(204)
  })
}
