// Booking a trim or a visit, what that does to the plan, and what ends a booking.
import server/scenarios { checkpoint, day, move_clock, start, wait }
import ./fixtures { cheap_main, on_main, on_one_span, unbooked_plan }
import ./requests {
  Circuit, add_tree, book, booked_on, choice, deadline_fields, hire, lines_at, log_in, new_tree,
  north, notices, put_circuit, put_span, quote, record, this_year, try_booking, withdrawals,
}

test "a planner can book any day from today to the end of 2999" with scenarios {
  path = each("/circuits/main", "/spans/b")
  on_main(planner => {
    expect try_booking(log_in("crew"), path, "2027-03-01").status() == 403
    expect try_booking(planner, "{path}-2", "2027-03-01").status() == 404
    for on in ["2027-01-06", "3000-01-01"] { expect try_booking(planner, path, on).status() == 400 }
    expect booked_on(planner, path) == "null"

    for on in ["2027-01-07", "2999-12-31"] {
      book(planner, path, on)
      expect booked_on(planner, path) == on
    }

    expect log_in("crew").delete("{path}/booking").status() == 403
  })
}

test "a booking for today that's retried after midnight gets its first reply" with scenarios {
  on_main(planner => {
    book(planner.with_header("idempotency-key", "k"), "/spans/b", "2027-01-07")
    wait(16h)
    book(log_in("planner").with_header("idempotency-key", "k"), "/spans/b", "2027-01-07")
    expect try_booking(log_in("planner"), "/spans/b", "2027-01-07").status() == 400
  })
}

test "a booked trim stays on its day, and the spans that can't wait get visits" with scenarios {
  on_main(planner => {
    book(planner, "/circuits/main", "2027-03-01")
    start([])
    expect choice(planner) == "booked" and quote(planner, "booked") == "2027-03-01 400 312 712"
    expect quote(planner, "bring_forward") == "2027-02-06 200 335 535"
    expect quote(planner, "visit_spans") == "2028-01-07 600 0 600"

    visits: List<Text> = ["a visit 2027-01-07 null", "b visit 2027-02-05 null"]
    expect this_year(planner) == visits + ["c circuit_trim 2027-03-01 2027-03-01", "1861.00"]

    record("c", "measurement", "2027-01-07", 3_010)
    expect this_year(planner) == [visits[0], "c visit 2027-01-15 null", visits[1], "2061.00"]
    expect planner.get("/plans/2027").text_at("circuits.0.trim_on") == "2027-03-01"
  })
}

test "a trim can be booked for after its cycle or for today, and cancelled" with scenarios {
  on_main(planner => {
    book(planner, "/circuits/main", "2028-02-01")
    expect quote(planner, "booked") == "2028-02-01 600 0 600"
    expect this_year(planner)
      == ["a visit 2027-01-07 null", "b visit 2027-02-05 null", "c visit 2027-03-08 null", "600.00"]

    book(planner, "/circuits/main", "2027-01-07")
    expect this_year(planner)
      == ["a", "b", "c"].map(span => "{span} circuit_trim 2027-01-07 2027-01-07") + ["1461.00"]
    expect planner.get("/plans/2027").json_at("work.0.is_overdue") == "true"

    expect planner.delete("/circuits/main/booking").status() == 204
    expect planner.delete("/circuits/main/booking").status() == 404
    expect this_year(planner) == unbooked_plan
  })
}

test "a booked span is worked by its booked day or its due date, whichever is sooner"
    with scenarios {
  on_main(planner => {
    book(planner, "/circuits/main", "2027-03-01")
    for (span, on) in [("a", "2027-01-20"), ("b", "2027-02-05"), ("c", "2027-03-01")] {
      book(planner, "/spans/{span}", on)
    }

    fields = ["span", "method", "work_on", "booked_on", "due_on", "notify_by", "is_overdue"]
    expect lines_at(planner.get("/plans/2027"), "work", fields) == [
      "a visit 2027-01-07 2027-01-20 2027-01-07 2026-12-08 true",
      "b visit 2027-02-05 2027-02-05 2027-02-06 2027-01-06 false",
      "c circuit_trim 2027-03-01 2027-03-01 2027-03-08 2027-01-30 false",
    ]

    book(planner, "/spans/c", "2027-02-19")
    expect this_year(planner)[2..] == ["c visit 2027-02-19 2027-02-19", "2061.00"]
    expect lines_at(planner.get("/overdue"), "spans", ["span", "due_on"]) == ["a 2027-01-07"]
  })
}

test "a trim can come forward to a span's booked day, and takes the visit's place" with scenarios {
  on_main(planner => {
    book(planner, "/spans/c", "2027-02-07")
    expect this_year(planner) == unbooked_plan

    put_circuit(planner, "main", Circuit { ..cheap_main, notice_days: 31 })
    expect quote(planner, "bring_forward") == "2027-02-07 400 334 734"
    expect planner.delete("/spans/c/booking").status() == 204
    expect planner.delete("/spans/c/booking").status() == 404
    expect quote(planner, "bring_forward") == "2027-03-08 400 305 705"
  })
}

test "a booking stays with its span when that moves, and is removed with its span or circuit"
    with scenarios {
  on_main(planner => {
    _ = planner.put("/circuits/north", north)
    _ = put_span(planner, "d", "main")
    for path in ["/spans/d", "/circuits/north"] { book(planner, path, "2027-02-01") }
    _ = put_span(planner, "d", "north")
    expect booked_on(planner, "/spans/d") == "2027-02-01"

    for path in ["/spans/d", "/circuits/north"] { expect planner.delete(path).status() == 204 }
    _ = planner.put("/circuits/north", north)
    _ = put_span(planner, "d", "north")
    for path in ["/spans/d", "/circuits/north"] { expect booked_on(planner, path) == "null" }
  })
}

test "a trim's booking ends when the last trim is changed to the day it was made, or later"
    with scenarios {
  on_main(planner => {
    book(planner, "/circuits/main", "2027-03-01")
    put_circuit(planner, "main", Circuit { ..cheap_main, last_trimmed_on: "2027-01-06" })
    expect booked_on(planner, "/circuits/main") == "2027-03-01"
    put_circuit(planner, "main", Circuit { ..cheap_main, last_trimmed_on: "2027-01-07" })
    expect booked_on(planner, "/circuits/main") == "null"

    // The next trim is booked on the day of the last, which an edit then leaves as it is.
    book(planner, "/circuits/main", "2031-01-07")
    put_circuit(planner, "main", Circuit {
      ..cheap_main,
      last_trimmed_on: "2027-01-07",
      notice_days: 60,
    })

    expect choice(planner) == "booked"
  })
}

test "a new tree's first reading ends a visit's booking too, if it's a cut" with scenarios {
  on_main(planner => {
    book(planner, "/spans/b", "2027-02-06")
    measured = new_tree("2027-01-07", 5_000, "even")
    for (tree, left) in [
      (measured, "2027-02-06"),
      (measured.replace("measurement", "cut"), "null"),
    ] {
      expect log_in("crew").post("/spans/b/trees", tree).status() == 201
      expect booked_on(planner, "/spans/b") == left
    }
  })
}

test "withdrawing a cut doesn't bring back the booking that it ended, and the log says who did it"
    with scenarios {
  on_one_span((planner, tree) => {
    book(planner, "/spans/a", "2027-02-01")
    record("a", "cut", "2027-01-07", 5_000)
    _ = hire(log_in("admin"), "Kim Lee", "crew")
    (saved, since) = (planner.get(tree), checkpoint())
    expect log_in("Kim Lee").delete("{tree}/readings/{saved.text_at("readings.1.id")}").status()
      == 204

    expect booked_on(planner, "/spans/a") == "null"
    expect this_year(planner) == ["a visit 2027-03-08 null", "200.00"]
    expect withdrawals(since.log_lines()) == [
      "by=\"Kim Lee\" span=a tree={saved.text_at("id")} kind=cut on=2027-01-07 clearance_mm=5000",
    ]
  })
}

test "felling a span's last tree ends its visit's booking, and restoring it doesn't undo that"
    with scenarios {
  (on, days_later) = each(("2027-01-07", 0), ("2027-02-01", 0), ("2027-01-07", 1))
  on_one_span((planner, tree) => {
    book(planner, "/spans/a", on)
    expect log_in("crew").delete(tree).status() == 204
    move_clock(day * days_later)
    expect booked_on(planner, "/spans/a") == "null"
    expect this_year(planner) == ["0.00"] and notices(planner, deadline_fields, 2027) == []

    expect log_in("crew").post("{tree}/restore", "").status() == 200
    expect this_year(planner) == ["a visit 2027-03-08 null", "200.00"]
    expect booked_on(planner, "/spans/a") == "null"
  })
}

test "felling one of two trees only ends a visit's booking once its day has come" with scenarios {
  (on, days_later, visit) = each(
    ("2027-02-01", 0, "2027-02-01 2027-02-01"),
    ("2027-01-08", 0, "2027-01-08 2027-01-08"),
    ("2027-01-07", 0, "2027-05-07 null"),
    ("2027-01-07", 1, "2027-05-07 null"),
  )
  on_one_span((planner, tree) => {
    _ = add_tree(log_in("crew"), "a", "2027-01-07", 3_120)
    book(planner, "/spans/a", on)
    move_clock(day * days_later)
    expect log_in("crew").delete(tree).status() == 204
    expect this_year(planner) == ["a visit {visit}", "200.00"]
  })
}

test "a felling leaves a trim's booking, and the bare span can be booked again" with scenarios {
  on_one_span((planner, tree) => {
    book(planner, "/circuits/main", "2027-01-07")
    expect log_in("crew").delete(tree).status() == 204
    expect booked_on(planner, "/circuits/main") == "2027-01-07"

    // A felling that's refused ends nothing, and nor does erasing the tree.
    book(planner, "/spans/a", "2027-01-07")
    expect log_in("crew").delete(tree).status() == 409
    expect log_in("admin").delete("{tree}/record").status() == 204
    expect booked_on(planner, "/spans/a") == "2027-01-07"
  })
}
