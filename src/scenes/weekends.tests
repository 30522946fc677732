// Work that would fall on a Saturday or a Sunday.
import server/scenarios { TestClient, day, move_clock }
import ./fixtures { costly_main, due_around_weekend }
import ./requests {
  Circuit, book, choice, lines_at, log_in, notices, put_circuit, quote, record, this_year,
  timing_fields, try_telling,
}

fn visits_and_cost(client: TestClient, year: Int = 2027) -> List<Text> {
  reply = client.get("/plans/{year}")
  lines_at(reply, "work", ["span", "work_on", "due_on", "notify_by"]) + [reply.json_at("cost")]
}

test "a visit that's due on a Saturday is on the Friday, in the plan and the notices"
    with scenarios {
  due_around_weekend(planner => {
    expect visits_and_cost(planner) == [
      "a 2027-03-05 2027-03-05 2027-02-03",
      "b 2027-03-05 2027-03-06 2027-02-03",
      "c 2027-03-08 2027-03-08 2027-02-06",
      "600.00",
    ]
    expect notices(planner, timing_fields, method: "visit")
      == ["x 2027-03-05 2027-02-03 unsent null"]
    expect planner.get("/spans/b").text_at("due_on") == "2027-03-06"

    // A moved visit takes its place among that Friday's, by its span's id.
    record("a", "measurement", "2027-01-07", 3_059)
    expect visits_and_cost(planner)[..2]
      == ["a 2027-03-05 2027-03-07 2027-02-03", "b 2027-03-05 2027-03-06 2027-02-03"]
  })
}

test "a visit stays on a weekend that's booked, but not for a later booking" with scenarios {
  due_around_weekend(planner => {
    for (booked, on, notify_by) in [
      ("2027-03-06", "2027-03-06", "2027-02-04"),
      ("2027-02-28", "2027-02-28", "2027-01-29"),
      ("2027-02-06", "2027-02-06", "2027-01-07"),
      ("2027-03-10", "2027-03-05", "2027-02-03"),
    ] {
      book(planner, "/spans/b", booked)
      expect this_year(planner).has("b visit {on} {booked}")
      expect visits_and_cost(planner).has("b {on} 2027-03-06 {notify_by}")
      expect notices(planner, timing_fields, method: "visit") == ["x {on} {notify_by} unsent null"]
    }
  })
}

test "a trim stays on a weekend, and takes in the spans that are due that day" with scenarios {
  due_around_weekend(planner => {
    book(planner, "/circuits/main", "2027-03-06")
    expect this_year(planner)[..3] == [
      "a visit 2027-03-05 null",
      "b circuit_trim 2027-03-06 2027-03-06",
      "c circuit_trim 2027-03-06 2027-03-06",
    ]
    expect planner.get("/circuits/main").json_at("comparison.booked.visits_cost") == "200.00"

    book(planner, "/circuits/main", "2027-03-08")
    expect this_year(planner)[..2] == ["a visit 2027-03-05 null", "b visit 2027-03-05 null"]
    expect planner.get("/circuits/main").json_at("comparison.booked.visits_cost") == "400.00"
  })
}

test "a trim is brought forward to a Saturday, and not to the Friday of its visits" with scenarios {
  due_around_weekend(planner => {
    put_circuit(planner, "main", Circuit { ..costly_main, trim_cost: 146.10 })
    record("a", "measurement", "2027-01-07", 3_058)
    expect choice(planner) == "bring_forward"
    expect quote(planner, "bring_forward") == "2027-03-06 0 103.80 103.80"
    expect this_year(planner)
      == ["a", "b", "c"].map(span => "{span} circuit_trim 2027-03-06 null") + ["146.10"]
  })
}

test "a visit that moves into December is in that year's plan and cost" with scenarios {
  due_around_weekend(planner => {
    record("c", "measurement", "2027-01-07", 3_359)
    for (year, cost) in [(2027, "600.00"), (2028, "0.00")] {
      expect visits_and_cost(planner, year)[2..] == ["c 2027-12-31 2028-01-01 2027-12-01", cost]
    }
  })
}

test "a visit moves even if that leaves no time for notice, but never into the past"
    with scenarios {
  due_around_weekend(planner => {
    record("b", "measurement", "2027-01-07", 3_030)
    expect visits_and_cost(planner)[0] == "b 2027-02-05 2027-02-06 2027-01-06"
    expect notices(planner, timing_fields, method: "visit")
      == ["x 2027-02-05 2027-01-06 missed null"]

    // From Thursday to Monday, for a span that's due on the Saturday.
    record("b", "measurement", "2027-01-07", 3_002)
    for (on, is_overdue) in [
      ("2027-01-08", false),
      ("2027-01-08", false),
      ("2027-01-09", true),
      ("2027-01-10", true),
      ("2027-01-11", true),
    ] {
      reader = log_in("planner")
      expect lines_at(reader.get("/plans/2027"), "work", ["span", "work_on", "is_overdue"])[0]
        == "b {on} {is_overdue}"
      expect reader.get("/plans/2027/notices").text_at("notices.0.work_on") == on
      expect reader.get("/overdue").int_at("spans.size") == if is_overdue { 1 } else { 0 }
      move_clock(day)
    }
  })
}

test "a letter for a Saturday only counts while the booking keeps the visit there" with scenarios {
  due_around_weekend(planner => {
    book(planner, "/spans/b", "2027-03-06")
    _ = try_telling(planner, "/spans/b", "2027-03-06")
    expect notices(planner, timing_fields, method: "visit")
      == ["x 2027-03-06 2027-02-04 sent 2027-01-07"]

    expect planner.delete("/spans/b/booking").status() == 204
    expect notices(planner, timing_fields, method: "visit")
      == ["x 2027-03-05 2027-02-03 unsent null"]
  })
}
