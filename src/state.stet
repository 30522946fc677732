// The stored data, and the rules that every change has to follow.
part rules/permissions, rules/parents, rules/trees, rules/bookings, rules/letters, rules/quotas

import time { Date }
import server/saved_state { Tx }
import server/store
import ./access { Role }
import ./bookings { Booking }
import ./forecast
import ./growth { Growth }
import ./letters { Letter, Told }
import ./network { Circuit, Code, Landowner, Refusal, Span }
import ./tree { Tree }

pub data SpanIndexes { circuit: store.Index<Text> }

pub SpanIndexes is store.Indexes<Code, Span> {
  fn add_keys(edit self, _id: Code, span: Span) { @circuit.add(span.circuit) }
}

pub type State {
  pub roles: store.Table<Text, Role> = store.Table(),  // by member id
  pub species: store.Table<Code, Growth> = store.Table(),
  pub circuits: store.Table<Code, Circuit> = store.Table(),
  pub spans: store.Table<Code, Span, store.InMemory, SpanIndexes> = store.Table(),
  pub trees: store.Table<(Code, Text), Tree> = store.Table(),            // by span and id
  pub landowners: store.Table<(Code, Code), Landowner> = store.Table(),  // by span and id
  pub refusals: store.Table<(Code, Code), Refusal> = store.Table(),      // by span and landowner
  pub trim_bookings: store.Table<Code, Booking> = store.Table(),         // by circuit
  pub visit_bookings: store.Table<Code, Booking> = store.Table(),        // by span
  pub told: store.Table<(Code, Code), Told> = store.Table(),             // by span and landowner
}

pub State is store.Tables

pub fn State.booked_trim(self, circuit: Code) -> Date? { @trim_bookings.get(circuit)?.on }
pub fn State.booked_visit(self, span: Code) -> Date? { @visit_bookings.get(span)?.on }

pub const database = saved_state.Database<State>.new()

pub State is saved_state.Stored {
  keeps_members = true

  // A change that breaks one of these is refused, and each `proved require` shows that no route
  // makes such a change. The prover only takes those lines in this function, and not in a helper.
  fn rules(before: State, after: State, edit tx: Tx) {
    // rules/permissions.stet
    var kept = tx.keeps_rule(
      "only the right staff change a table",
      only_permitted_staff_change_tables(before, after, tx),
    )
    proved require kept

    // rules/parents.stet
    kept = tx.keeps_rule("every span is on a circuit", spans_have_circuits(before, after))
    proved require kept

    kept = tx.keeps_rule(
      "every tree and landowner is on a span",
      trees_and_landowners_have_spans(before, after),
    )
    proved require kept

    kept =
      tx.keeps_rule("every tree's species has growth rates", trees_have_growth_rates(before, after))
    proved require kept

    kept = tx.keeps_rule("every refusal is a landowner's", refusals_have_landowners(before, after))
    proved require kept

    kept = tx.keeps_rule("every letter is a landowner's", letters_have_landowners(before, after))
    proved require kept

    kept = tx.keeps_rule(
      "every booking is a circuit's or a span's",
      bookings_have_circuits_or_spans(before, after),
    )
    proved require kept

    // rules/trees.stet
    kept = tx.keeps_rule(
      "what a crew recorded is only removed on purpose",
      readings_are_only_removed_on_purpose(before, after),
    )
    proved require kept

    kept = tx.keeps_rule(
      "a felled tree is kept as it stood",
      felled_trees_stay_as_they_stood(before, after),
    )
    proved require kept

    kept = tx.keeps_rule(
      "only an admin erases a tree, once it's felled",
      only_admins_erase_and_only_felled_trees(before, after, tx),
    )
    proved require kept

    // rules/bookings.stet
    kept = tx.keeps_rule(
      "only a planner, a cut or a felling changes a visit's booking",
      only_planners_cuts_and_fellings_change_visits(before, after, tx),
    )
    proved require kept

    kept = tx.keeps_rule(
      "a felling only leaves a later visit booked, to a standing tree",
      fellings_end_finished_visits(before, after),
    )
    proved require kept

    // rules/letters.stet
    kept = tx.keeps_rule(
      "no letter passes to another name",
      letters_never_pass_to_another_name(before, after),
    )
    proved require kept

    kept = tx.keeps_rule(
      "a letter is only recorded for the booked day",
      letters_are_for_the_booked_day(before, after),
    )
    proved require kept

    // rules/quotas.stet
    guard_quotas(before, after, edit tx)
  }
}
