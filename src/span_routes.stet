// The routes for spans.
import error
import format
import json { Json }
import time { Date }
import server/http { Request, Response, SignedIn }
import server/verbs { Verbs }
import ./access
import ./calendar
import ./forecast
import ./landowner_routes { LandownerView }
import ./network { Code, Span }
import ./paging { Page }
import ./state { State, database }
import ./tree_routes { ReadingView }

pub fn add_routes(edit router: http.Router<Text>) {
  router.read("GET /circuits/:id/spans", list_spans)
  router.read("GET /spans/:id", show_span)
  router.read("GET /overdue", list_overdue)

  // allow(mass-assignment): a planner supplies every field of a Span.
  router.write("PUT /spans/:id", put_span)
  router.write("DELETE /spans/:id", delete_span)
}

data SpanView { id: Text, span: format.Flat<Span>, due_on: Date?, is_overdue: Bool }
SpanView is Json { writes_null = true }

fn view(state: State, id: Code, span: Span, today: Date) -> SpanView {
  claim result.due_on == forecast.span_due_date(state, id, span)
  claim result.is_overdue == (result.due_on is some(due) and due <= today)

  due_on = forecast.span_due_date(state, id, span)
  SpanView { id, span: format.Flat(span), due_on, is_overdue: forecast.is_overdue(due_on, today) }
}

fn list_spans(
  _: SignedIn<Text>,
  request: Request,
  id: Code,
  wanted: paging.Wanted,
) -> Page<SpanView> {
  today = calendar.today()
  database.read(request, state => {
    _ = error.found(state.circuits.get(id))
    rows = state.spans.all_with_key(it => it.circuit, id)
    paging.reply(
      rows.page(wanted.from, wanted.limit, (code, span) => view(state, code, span, today))
    )
  })
}

data TreeLine { id: Text, species: Text, label: Text, due_on: Date?, latest: ReadingView }
TreeLine is Json { writes_null = true }

data FelledLine is Json { line: format.Flat<TreeLine>, felled_on: Date, felled_by: Text }

data SpanDetail {
  summary: format.Flat<SpanView>,
  booked_on: Date?,
  trees: List<TreeLine>,
  felled_trees: List<FelledLine>,
  landowners: List<LandownerView>,
}

SpanDetail is Json { writes_null = true }

fn show_span(_: SignedIn<Text>, request: Request, id: Code) -> SpanDetail {
  today = calendar.today()
  database.read(request, state => {
    span = error.found(state.spans.get(id))
    var standing = List<TreeLine>(), felled_trees = List<FelledLine>()
    for ((_, tree_id), stored) in state.trees.all().under(id).to_list() {
      line = TreeLine {
        id: tree_id,
        species: stored.species,
        label: stored.label,
        due_on: forecast.tree_due_date(state, stored, span),
        latest: tree_routes.reading_view(stored.latest()),
      }

      if stored.felled is some(felled) {
        felled_trees.push(FelledLine {
          line: format.Flat(line),
          felled_on: felled.on,
          felled_by: felled.by,
        })
      } else {
        standing.push(line)
      }
    }

    SpanDetail {
      summary: format.Flat(view(state, id, span, today)),
      booked_on: state.booked_visit(id),
      trees: standing,
      felled_trees,
      landowners: landowner_routes.of_span(state, id),
    }
  })
}

data OverdueLine is Json { span: Code, circuit: Text, due_on: Date, refused_by: List<Text> }
data OverdueList is Json { as_of: Date, spans: List<OverdueLine> }

fn overdue_list(state: State, today: Date) -> OverdueList {
  // Whatever its landowners have said, a span is listed just when its due date has come.
  claim every (id, span) in state.spans.entries() {
    if forecast.span_due_date(state, id, span) is some(due) and due <= today {
      any line in result.spans { line.span == id and line.due_on == due }
    }
  }

  claim every line in result.spans {
    line.due_on <= today
      and state.spans.row(line.span) is some(span)
      and forecast.span_due_date(state, line.span, span) == line.due_on
  }

  OverdueList {
    as_of: today,
    spans: forecast.overdue(state, today).map(it => OverdueLine {
      span: it.id,
      circuit: it.circuit,
      due_on: it.due_on,
      refused_by: landowner_routes.refused_by(state, it.id),
    }),
  }
}

fn list_overdue(_: SignedIn<Text>, request: Request) -> OverdueList {
  claim if succeeds {
    any overdue_list(_, as_of) returned list {
      identical(result, list) and calendar.today returned as_of
    }
  }

  today = calendar.today()
  database.read(request, state => overdue_list(state, today))
}

fn put_span(caller: SignedIn<Text>, request: Request, id: Code, span: Span) -> Response {
  today = calendar.today()
  database.write(request, caller, (state, tx) => {
    access.permit(state, tx, :manage_network)
    _ = error.check_field("circuit", state.circuits.get(span.circuit), "isn't a known circuit")
    state.spans.put(id, span)
    http.json_of(200, view(state, id, span, today))
  })
}

fn delete_span(caller: SignedIn<Text>, request: Request, id: Code) -> Response {
  database.write(request, caller, (state, tx) => {
    access.permit(state, tx, :manage_network)
    _ = error.found(state.spans.get(id))
    if state.trees.count_under(id) > 0 or state.landowners.count_under(id) > 0 {
      fail error.conflict("the span still has trees or landowners", code: "in_use")
    }

    state.visit_bookings.remove(id)
    state.spans.remove(id)
    http.empty(204)
  })
}
