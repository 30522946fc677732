// The work list, and the choice between visits and an early trim.
import server/scenarios
import ./fixtures { cheap_main, on_main, unbooked_plan, with_circuit }
import ./requests {
  Circuit, add_span_due_in, choice, farmer, lines_at, no_entry, north, put_circuit, put_span, quote,
  reading, this_year,
}

test "a circuit is brought forward once its visits would cost more" with scenarios {
  with_circuit(admin => {
    expect admin.get("/circuits/north").text_at("comparison.choice") == "no_early_work"

    _ = add_span_due_in(admin, "s1", 3, visit_cost: 4_000)
    one = admin.get("/circuits/north")
    expect one.text_at("comparison.choice") == "visit_spans"
    expect one.text_at("comparison.trim_on") == "2029-03-01"

    _ = add_span_due_in(admin, "s2", 4, visit_cost: 4_000)
    two = admin.get("/circuits/north")
    expect two.text_at("comparison.choice") == "bring_forward"
    expect two.json_at("comparison.visit_spans.total") == "8000.00"
    expect two.json_at("comparison.bring_forward")
      == `{"trim_on":"2027-06-01","visits_cost":0.00,"early_cost":6390.00,"total":6390.00}`
  })
}

test "a trim is only brought forward to a day that leaves time for notice" with scenarios {
  on_main(planner => {
    expect choice(planner) == "bring_forward"
    expect quote(planner, "bring_forward") == "2027-02-06 200 335 535"
    expect quote(planner, "visit_spans") == "2028-01-07 600 0 600"
    expect quote(planner, "booked") == "null"
    expect this_year(planner) == unbooked_plan

    for (notice_days, chosen, forward) in [
      (31, "visit_spans", "2027-03-08 400 305 705"),
      (61, "visit_spans", "null"),
      (0, "bring_forward", "2027-01-07 0 365 365"),
    ] {
      put_circuit(planner, "main", Circuit { ..cheap_main, notice_days })
      expect choice(planner) == chosen and quote(planner, "bring_forward") == forward
    }
  })
}

test "the plan lists a refused span until it's cut" with scenarios {
  with_circuit(admin => {
    path = add_span_due_in(admin, "s1", -1)
    _ = add_span_due_in(admin, "s2", 11)
    _ = put_span(admin, "s3")
    _ = admin.put("/spans/s1/landowners/berg", farmer)
    _ = admin.put("/spans/s1/landowners/berg/refusal", no_entry)

    listed = admin.get("/plans/2027")
    expect listed.json_at("work")
      == `[{"span":"s1","circuit":"north","method":"visit","work_on":"2027-03-01","booked_on":null,"notify_by":"2027-01-30","due_on":"2027-02-01","is_overdue":true,"refused_by":["berg"]}]`
    expect listed.json_at("cost") == "500.00"
    expect listed.text_at("circuits.0.choice") == "visit_spans"
    expect listed.json_at("spans_without_trees") == `["s3"]`
    expect admin.get("/plans/2028").int_at("work.size") == 2
    expect admin.get("/plans/9999").int_at("work.size") == 3
    expect admin.get("/plans/2026").status() == 400

    // Starting a new cycle says nothing about this tree.
    _ = admin.put("/circuits/north", north.replace("2025", "2027"))
    expect admin.get("/plans/2027").text_at("work.0.span") == "s1"

    _ = admin.post("{path}/readings", reading("cut", "2027-03-01", 9_000))
    expect admin.get("/plans/2027").int_at("work.size") == 0
  })
}

test "a refused span stays in its circuit's trim, overdue or not" with scenarios {
  with_circuit(admin => {
    _ = admin.put("/circuits/north", north.replace(":30}", ":0}"))
    _ = add_span_due_in(admin, "s1", -1, visit_cost: 9_000)
    _ = add_span_due_in(admin, "s2", 4)
    _ = put_span(admin, "s3")
    for span in ["s1", "s2", "s3"] {
      _ = admin.put("/spans/{span}/landowners/berg", farmer)
      _ = admin.put("/spans/{span}/landowners/berg/refusal", no_entry)
    }

    fields = ["span", "method", "work_on", "is_overdue", "refused_by"]
    expect lines_at(admin.get("/plans/2027"), "work", fields) == [
      "s1 circuit_trim 2027-03-01 true [berg]",
      "s2 circuit_trim 2027-03-01 false [berg]",
      "s3 circuit_trim 2027-03-01 false [berg]",
    ]
  })
}
