// The routes by which crews record trees, clearances and cuts.
import error
import json { Json }
import time { Date }
import server/http { Request, Response, SignedIn }
import server/saved_state { Tx }
import server/verbs { Verbs }
import ./access
import ./bookings
import ./calendar { RecordDate }
import ./forecast
import ./growth { Millimetres }
import ./network { Code, Label }
import ./state { State, database }
import ./tree { Felling, Reading, ReadingKind, Tree }

pub fn add_routes(edit router: http.Router<Text>) {
  router.write("POST /spans/:span/trees", add_tree)
  router.read("GET /spans/:span/trees/:id", show_tree)
  router.write("PUT /spans/:span/trees/:id", correct_tree)
  router.write("DELETE /spans/:span/trees/:id", fell_tree)
  router.write("POST /spans/:span/trees/:id/restore", restore_tree)
  router.write("DELETE /spans/:span/trees/:id/record", erase_tree)
  router.write("POST /spans/:span/trees/:id/readings", add_reading)
  router.write("DELETE /spans/:span/trees/:id/readings/:reading", withdraw_reading)
}

pub data ReadingView is Json {
  id: Text,
  kind: ReadingKind,
  on: Date,
  clearance_mm: Int,
  recorded_by: Text,
}

pub fn reading_view(reading: Reading) -> ReadingView {
  Reading { id, kind, on, clearance_mm, recorded_by } = reading
  ReadingView { id, kind, on, clearance_mm, recorded_by }
}

data TreeView {
  id: Text,
  species: Text,
  label: Text,
  due_on: Date?,
  felled_on: Date?,
  felled_by: Text?,
  readings: List<ReadingView>,
}

TreeView is Json { writes_null = true }

fn view(state: State, span: Code, id: Str) -> TreeView {
  stored = error.found(state.trees.get((span, id)))
  TreeView {
    id,
    species: stored.species,
    label: stored.label,
    due_on: forecast.tree_due_date(
      state,
      stored,
      state.spans.get(span) else panic("every tree is on a span"),
    ),
    felled_on: stored.felled?.on,
    felled_by: stored.felled?.by,
    readings: stored.readings.map(reading_view),
  }
}

fn show_tree(_: SignedIn<Text>, request: Request, span: Code, id: Str) -> TreeView {
  database.read(request, state => view(state, span, id))
}

data NewReading is Json { kind: ReadingKind, on: RecordDate, clearance_mm: Millimetres }

fn caller_name(tx: Tx) -> Text {
  member = tx.members.get(tx.user_id) else panic("a removed member's writes are refused")
  member.name
}

fn NewReading.stamped(self, edit tx: Tx) -> Reading {
  Reading {
    id: tx.new_id(),
    kind: @kind,
    on: @on,
    clearance_mm: @clearance_mm,
    recorded_by: caller_name(tx),
  }
}

fn check_species(state: State, species: Code) {
  _ = error.check_field("species", state.species.get(species), "has no growth rates yet")
}

// Returns the tree that a write is about to change. A felled one is kept as it was.
fn standing_tree(state: State, span: Code, id: Str) -> Tree {
  stored = error.found(state.trees.get((span, id)))
  if stored.felled is not none { fail error.conflict("the tree is felled", code: "felled") }
  stored
}

fn felled_tree(state: State, span: Code, id: Str) -> Tree {
  stored = error.found(state.trees.get((span, id)))
  if stored.felled is none {
    fail error.conflict("the tree isn't felled", code: "standing")
  }

  stored
}

data NewTree is Json { species: Code, label: Label, reading: NewReading }

fn add_tree(caller: SignedIn<Text>, request: Request, span: Code, sent: NewTree) -> Response {
  calendar.refuse_future(sent.reading.on, calendar.today())
  database.write(request, caller, (state, tx) => {
    access.permit(state, tx, :record_trees)
    _ = error.found(state.spans.get(span))
    check_species(state, sent.species)
    id = tx.new_id()
    readings: List<Reading> = [sent.reading.stamped(edit tx)]
    state.trees.insert((span, id), Tree { species: sent.species, label: sent.label, readings })
    bookings.end_if_cut(edit state, span, sent.reading.kind, sent.reading.on)
    http.json_of(201, view(state, span, id))
  })
}

data Correction is Json { species: Code, label: Label }

fn correct_tree(
  caller: SignedIn<Text>,
  request: Request,
  span: Code,
  id: Str,
  sent: Correction,
) -> Response {
  database.write(request, caller, (state, tx) => {
    access.permit(state, tx, :record_trees)
    stored = standing_tree(state, span, id)
    check_species(state, sent.species)
    state.trees.put((span, id), Tree { ..stored, species: sent.species, label: sent.label })
    http.json_of(200, view(state, span, id))
  })
}

// The tree's record stays, to show what was measured and who said that it was gone.
fn fell_tree(caller: SignedIn<Text>, request: Request, span: Code, id: Str) -> Response {
  today = calendar.today()
  database.write(request, caller, (state, tx) => {
    access.permit(state, tx, :record_trees)
    stored = standing_tree(state, span, id)
    felled = Felling { on: today, by: caller_name(tx) }
    state.trees.put((span, id), Tree { ..stored, felled })
    bookings.end_if_felled(edit state, span, today)
    http.empty(204)
  })
}

// This is for a tree that was marked as felled by mistake.
fn restore_tree(caller: SignedIn<Text>, request: Request, span: Code, id: Str) -> Response {
  database.write(request, caller, (state, tx) => {
    access.permit(state, tx, :record_trees)
    stored = felled_tree(state, span, id)
    state.trees.put((span, id), Tree { ..stored, felled: none })
    http.json_of(200, view(state, span, id))
  })
}

fn erase_tree(caller: SignedIn<Text>, request: Request, span: Code, id: Str) -> Response {
  database.write(request, caller, (state, tx) => {
    access.permit(state, tx, :erase_trees)
    _ = felled_tree(state, span, id)
    state.trees.remove((span, id))
    http.empty(204)
  })
}

fn add_reading(
  caller: SignedIn<Text>,
  request: Request,
  span: Code,
  id: Str,
  sent: NewReading,
) -> Response {
  calendar.refuse_future(sent.on, calendar.today())
  database.write(request, caller, (state, tx) => {
    access.permit(state, tx, :record_trees)
    var stored = standing_tree(state, span, id)
    stored.record(sent.stamped(edit tx))
    state.trees.put((span, id), stored)
    bookings.end_if_cut(edit state, span, sent.kind, sent.on)
    http.json_of(201, view(state, span, id))
  })
}

// This is for a reading that was entered with the wrong date, or on the wrong tree.
fn withdraw_reading(
  caller: SignedIn<Text>,
  request: Request,
  span: Code,
  id: Str,
  reading: Str,
) -> Response {
  database.write(request, caller, (state, tx) => {
    access.permit(state, tx, :record_trees)
    stored = standing_tree(state, span, id)
    at = error.found(stored.readings.find_where(it => it.id == reading))
    if stored.readings.size == 1 {
      fail error.conflict("a tree needs a reading", code: "last_reading")
    }

    readings = stored.readings[..at] + stored.readings[at + 1..]
    state.trees.put((span, id), Tree { ..stored, readings })

    // This is the reading's only record, so it has a name, which outlasts the caller's account.
    Reading { kind, on, clearance_mm, .. } = stored.readings[at]
    tx.log_after_commit(
      "withdrew a reading: by={caller_name(tx)} span={span} tree={id} kind={kind.name} on={on} clearance_mm={clearance_mm}"
    )
    http.empty(204)
  })
}
