// Recording, correcting and forgetting letters, and the status that they give a notice.
import tasks
import server/scenarios { TestClient, day, move_clock, start }
import ./fixtures { cheap_main, costly_main, due_around_weekend, on_main, on_one_span }
import ./requests {
  Circuit, book, booked_on, farmer, lines_at, log_in, name_fields, no_entry, north, notices,
  put_circuit, put_owner, put_span, record, status_fields, this_year, timing_fields, try_booking,
  try_telling,
}

// Returns what the span's first landowner has been told.
fn told(client: TestClient, span: Str) -> List<Text> {
  lines_at(client.get("/spans/{span}"), "landowners.0.told", ["method", "work_on", "sent_on"])
}

test "a planner can record notices of the booked day, sent from 1900 to today" with scenarios {
  (path, count) = each(("/circuits/main", 2), ("/spans/b", 1))
  on_main(planner => {
    expect try_telling(planner, path, "2027-02-06").status() == 409
    book(planner, path, "2027-03-01")
    expect try_telling(log_in("crew"), path, "2027-03-01").status() == 403
    expect try_telling(planner, "{path}-2", "2027-03-01").status() == 404
    expect try_telling(planner, path, "2027-03-02").status() == 409
    for sent_on in ["2027-01-08", "1899-12-31"] {
      expect try_telling(planner, path, "2027-03-01", sent_on).status() == 400
    }

    expect told(planner, "b") == []
    reply = try_telling(planner, path, "2027-03-01", "1900-01-01")
    expect reply.status() == 200 and reply.int_at("recorded") == count
    expect try_telling(planner, path, "2027-03-01").int_at("recorded") == 0
    expect planner.get("/spans/b").text_at("landowners.0.told.0.sent_on") == "1900-01-01"
  })
}

test "a landowner keeps their latest letter for each method, until it's forgotten or they go"
    with scenarios {
  on_main(planner => {
    for (path, on) in [
      ("/circuits/main", "2027-03-15"),
      ("/circuits/main", "2027-03-01"),
      ("/spans/b", "2027-02-06"),
    ] {
      book(planner, path, on)
      _ = try_telling(planner, path, on)
      _ = planner.delete("{path}/booking")
    }

    x = "/spans/b/landowners/x"
    expect planner.put(x, farmer.replace("ola@", "berg@")).int_at("told.size") == 2
    expect log_in("crew").delete("{x}/notices").status() == 403
    start([])
    expect told(planner, "b")
      == ["visit 2027-02-06 2027-01-07", "circuit_trim 2027-03-01 2027-01-07"]

    expect planner.delete(each("{x}/notices", "{x}")).status() == 204
    expect planner.put(x, farmer).json_at("told") == "[]"
    expect planner.delete("{x}/notices").status() == 404
    expect told(planner, "c") == ["circuit_trim 2027-03-01 2027-01-07"]
  })
}

// Runs a scene in which main's trim is booked for March 1, and x and y were told of that today.
fn after_telling(scene: fn(TestClient)) {
  on_main(planner => {
    book(planner, "/circuits/main", "2027-03-01")
    expect try_telling(planner, "/circuits/main", "2027-03-01").int_at("recorded") == 2
    scene(planner)
  })
}

const told_in_time: List<Text> = [
  "x circuit_trim 2027-01-30 sent 2027-01-07",
  "y circuit_trim 2027-01-30 sent 2027-01-07",
]

test "a landowner who comes after the letters went is missed, and then gets short notice"
    with scenarios {
  after_telling(_ => {
    expect notices(log_in("planner"), status_fields)
      == ["x visit 2027-01-06 missed null"] + told_in_time

    move_clock(day * 25)
    planner = log_in("planner")
    _ = planner.put("/spans/c/landowners/z", farmer)
    others = ["x visit 2027-01-06 missed null"] + told_in_time
    expect notices(planner, status_fields) == others + ["z circuit_trim 2027-01-30 missed null"]

    expect try_telling(planner, "/circuits/main", "2027-03-01", "2027-02-01").int_at("recorded")
      == 1
    expect notices(planner, status_fields)
      == others + ["z circuit_trim 2027-01-30 short 2027-02-01"]
  })
}

test "a letter only counts while the trim is on its day, and until it's forgotten" with scenarios {
  after_telling(planner => {
    book(planner, "/circuits/main", "2027-03-15")
    trims = notices(planner, status_fields).filter(line => line.contains("circuit_trim"))
    expect trims
      == ["x circuit_trim 2027-02-13 unsent null", "y circuit_trim 2027-02-13 unsent null"]
    expect told(planner, "c") == ["circuit_trim 2027-03-01 2027-01-07"]

    book(planner, "/circuits/main", "2027-03-01")
    expect notices(planner, status_fields)[1..] == told_in_time

    expect planner.delete("/spans/c/landowners/y/notices").status() == 204
    expect planner.delete("/spans/c/landowners/y/notices").status() == 404
    expect notices(planner, status_fields)[1..]
      == [told_in_time[0], "y circuit_trim 2027-01-30 unsent null"]
    expect told(planner, "c") == []
  })
}

test "a letter goes with its span to another circuit, and only counts there for the same day"
    with scenarios {
  after_telling(planner => {
    _ = planner.put("/circuits/north", north)
    _ = put_span(planner, "c", "north")
    book(planner, "/circuits/north", "2027-03-02")
    expect notices(planner, status_fields).last() == "y circuit_trim 2027-01-31 unsent null"
    book(planner, "/circuits/north", "2027-03-01")
    expect notices(planner, status_fields).last() == told_in_time[1]
  })
}

test "a trim whose booked day has passed is planned for today, and its letters still count"
    with scenarios {
  after_telling(_ => {
    put_circuit(log_in("planner"), "main", Circuit { ..cheap_main, last_trimmed_on: "2024-01-08" })
    expect booked_on(log_in("planner"), "/circuits/main") == "2027-03-01"

    move_clock(day * 55)
    planner = log_in("planner")
    expect this_year(planner)[..3]
      == ["a", "b", "c"].map(span => "{span} circuit_trim 2027-03-03 2027-03-01")
    expect notices(planner, status_fields)
      == ["x", "y"].map(id => "{id} circuit_trim 2027-02-01 sent 2027-01-07")

    put_circuit(planner, "main", Circuit { ..cheap_main, last_trimmed_on: "2027-03-02" })
    expect booked_on(planner, "/circuits/main") == "null"
    expect lines_at(planner.get("/plans/2027"), "work", ["span", "method", "is_overdue"])
      == ["a visit true", "b visit true", "c visit false"]
    expect told(planner, "c") == ["circuit_trim 2027-03-01 2027-01-07"]
  })
}

test "a visit's letter stops counting if the span can't wait for it, and a cut ends its booking"
    with scenarios {
  on_main(planner => {
    expect try_telling(planner, "/spans/b", "2027-02-06").status() == 409
    book(planner, "/circuits/main", "2027-03-01")
    book(planner, "/spans/b", "2027-02-06")
    expect try_telling(planner, "/spans/b", "2027-02-06").int_at("recorded") == 1
    expect notices(planner, status_fields)[..2]
      == ["x visit 2027-01-07 sent 2027-01-07", "x circuit_trim 2027-01-30 unsent null"]

    record("b", "measurement", "2027-01-07", 3_020)
    expect this_year(planner)[1] == "b visit 2027-01-27 2027-02-06"
    expect notices(planner, status_fields)[0] == "x visit 2026-12-28 missed null"

    record("b", "cut", "2027-01-06", 5_000)
    expect booked_on(planner, "/spans/b") == "2027-02-06"
    record("b", "cut", "2027-01-07", 5_000)
    expect booked_on(planner, "/spans/b") == "null"
    expect this_year(planner)[1] == "b circuit_trim 2027-03-01 2027-03-01"
  })
}

test "a letter for a missed visit counts for that visit, but not for a trim that takes its place"
    with scenarios {
  on_main(planner => {
    book(planner, "/spans/b", "2027-01-08")
    _ = try_telling(planner, "/spans/b", "2027-01-08")
    move_clock(day * 2)
    later = log_in("planner")
    expect this_year(later)[1] == "b visit 2027-01-09 2027-01-08"
    expect notices(later, status_fields)[0] == "x visit 2026-12-10 short 2027-01-07"

    book(later, "/circuits/main", "2027-01-09")
    expect notices(later, status_fields)
      == ["x", "y"].map(id => "{id} circuit_trim 2026-12-10 missed null")
  })
}

test "a short notice stays short once its booked day has passed, and a sent one stays sent"
    with scenarios {
  (path, method) = each(("/circuits/main", "circuit_trim"), ("/spans/b", "visit"))
  (on, notify_by, status) = each(
    ("2027-02-01", "2027-01-02", "short"),
    ("2027-02-05", "2027-01-06", "short"),
    ("2027-02-06", "2027-01-07", "sent"),
    ("2027-02-08", "2027-01-09", "sent"),
  )
  due_around_weekend(planner => {
    book(planner, path, on)
    expect try_telling(planner, path, on).int_at("recorded") == 1
    expect notices(planner, timing_fields, method: method)
      == ["x {on} {notify_by} {status} 2027-01-07"]

    move_clock(day * 34)
    expect notices(log_in("planner"), timing_fields, method: method)
      == ["x 2027-02-10 2027-01-11 {status} 2027-01-07"]
  })
}

test "a letter is judged by the circuit's notice period as it is now" with scenarios {
  on_one_span((planner, _) => {
    book(planner, "/circuits/main", "2027-02-01")
    _ = try_telling(planner, "/circuits/main", "2027-02-01")
    expect notices(planner, status_fields) == ["x circuit_trim 2027-01-02 short 2027-01-07"]

    for (notice_days, notify_by, status) in [
      (25, "2027-01-07", "sent"),
      (26, "2027-01-06", "short"),
    ] {
      put_circuit(planner, "main", Circuit { ..costly_main, notice_days })
      expect notices(planner, status_fields) == ["x circuit_trim {notify_by} {status} 2027-01-07"]
    }
  })
}

test "letters can be recorded for a booked day that the span can't wait for, and don't count"
    with scenarios {
  on_one_span((planner, _) => {
    book(planner, "/spans/a", "2027-03-22")
    expect try_telling(planner, "/spans/a", "2027-03-22").int_at("recorded") == 1
    expect try_telling(planner, "/spans/a", "2027-03-08").status() == 409
    expect this_year(planner) == ["a visit 2027-03-08 2027-03-22", "200.00"]
    expect notices(planner, timing_fields) == ["x 2027-03-08 2027-02-06 unsent null"]
  })
}

test "when two planners record a trim's notices as a third moves it, each is counted once"
    with scenarios {
  set_time_limit(5m)
  on_main(planner => {
    book(planner, "/circuits/main", "2027-03-01")
    replies = simulate(only: [], () => tasks.map_index(3, i => {
      if i == 2 { return try_booking(planner, "/circuits/main", "2027-03-15") }
      try_telling(planner, "/circuits/main", "2027-03-01", "2027-01-0{i + 1}")
    }))

    counts =
      replies[..2].map(reply => if reply.status() == 409 { 0 } else { reply.int_at("recorded") })
    expect counts == [0, 0] or counts == [2, 0] or counts == [0, 2]
    for span in ["b", "c"] {
      expect told(planner, span) == match counts.find(2) {
        some(i) => ["circuit_trim 2027-03-01 2027-01-0{i + 1}"]
        none => []
      }
    }
  })
}

test "a new name forgets a landowner's letters but not their refusal, and a new contact keeps both"
    with scenarios {
  on_one_span((planner, _) => {
    book(planner, "/circuits/main", "2027-03-08")
    _ = try_telling(planner, "/circuits/main", "2027-03-08")
    _ = planner.put("/spans/a/landowners/x/refusal", no_entry)

    _ = put_owner(planner, "a", "x", "Ola", "berg@example.com")
    expect notices(planner, name_fields, 2030) == ["Ola circuit_trim sent 2027-01-07 true"]

    expect put_owner(planner, "a", "x", "Bo", "bo@example.com").json_at("told") == "[]"
    expect notices(planner, name_fields, 2030) == ["Bo circuit_trim unsent null true"]

    expect try_telling(planner, "/circuits/main", "2027-03-08").int_at("recorded") == 1
    expect notices(planner, name_fields, 2030) == ["Bo circuit_trim sent 2027-01-07 true"]
  })
}

test "any change of name forgets both letters, and the old name doesn't bring them back"
    with scenarios {
  changed = each("Ola Berg", "ola", "Ola ")
  on_one_span((planner, _) => {
    for (path, on) in [("/spans/a", "2027-03-01"), ("/circuits/main", "2027-06-01")] {
      book(planner, path, on)
      expect try_telling(planner, path, on).int_at("recorded") == 1
    }

    for name in [changed, "Ola"] {
      _ = put_owner(planner, "a", "x", name)
      expect notices(planner, name_fields, 2030)
        == ["visit", "circuit_trim"].map(method => "{name} {method} unsent null false")
    }
  })
}

test "a mistyped date is corrected for just the landowners whose letters have it" with scenarios {
  (path, method) = each(("/circuits/main", "circuit_trim"), ("/spans/a", "visit"))
  on_one_span((planner, _) => {
    book(planner, path, "2027-02-01")
    _ = try_telling(planner, path, "2027-02-01", "2026-01-07")
    _ = put_owner(planner, "a", "y", "Bo")
    _ = try_telling(planner, path, "2027-02-01", "2027-01-01")
    _ = put_owner(planner, "a", "z", "Cy")

    for count in [1, 0] {
      reply = try_telling(planner, path, "2027-02-01", "2027-01-07", replaces: "2026-01-07")
      expect reply.status() == 200 and reply.int_at("recorded") == count
      expect notices(planner, timing_fields, method: method) == [
        "x 2027-02-01 2027-01-02 short 2027-01-07",
        "y 2027-02-01 2027-01-02 sent 2027-01-01",
        "z 2027-02-01 2027-01-02 missed null",
      ]
    }
  })
}

test "correcting a visit's letter leaves the trim's, and has the usual checks" with scenarios {
  on_one_span((planner, _) => {
    for (path, on) in [("/spans/a", "2027-02-01"), ("/circuits/main", "2027-06-01")] {
      book(planner, path, on)
      _ = try_telling(planner, path, on, "2026-01-07")
    }

    for (name, work_on, sent_on, replaces, status) in [
      ("crew", "2027-02-01", "2027-01-07", "2026-01-07", 403),
      ("planner", "2027-02-02", "2027-01-07", "2026-01-07", 409),
      ("planner", "2027-02-01", "2027-01-08", "2026-01-07", 400),
      ("planner", "2027-02-01", "2027-01-07", "2026-02-30", 400),
      ("planner", "2027-02-01", "2027-01-07", "", 400),
    ] {
      expect try_telling(log_in(name), "/spans/a", work_on, sent_on, replaces).status() == status
    }

    with_null = `{"work_on":"2027-02-01","sent_on":"2027-01-07","replaces":null}`
    expect planner.post("/spans/a/notices", with_null).status() == 400

    reply = try_telling(planner, "/spans/a", "2027-02-01", "2027-01-07", replaces: "2026-01-07")
    expect reply.status() == 200 and reply.int_at("recorded") == 1
    expect notices(planner, name_fields, 2030)
      == ["Ola visit short 2027-01-07 false", "Ola circuit_trim sent 2026-01-07 false"]
  })
}

test "a moved span's letter is corrected on its new circuit, and counted even if its date stays"
    with scenarios {
  on_one_span((planner, _) => {
    put_circuit(planner, "other", costly_main)
    for id in ["main", "other"] { book(planner, "/circuits/{id}", "2027-02-01") }
    _ = try_telling(planner, "/circuits/main", "2027-02-01", "2026-01-07")
    expect put_span(planner, "a", "other", 200).status() == 200

    for (id, replaces, count, shown) in [
      ("main", "2026-01-07", 0, "sent 2026-01-07"),
      ("other", "2026-01-07", 1, "short 2027-01-07"),
      ("other", "2027-01-07", 1, "short 2027-01-07"),
    ] {
      reply = try_telling(planner, "/circuits/{id}", "2027-02-01", "2027-01-07", replaces)
      expect reply.int_at("recorded") == count
      expect notices(planner, timing_fields) == ["x 2027-02-01 2027-01-02 {shown}"]
    }
  })
}

test "when two planners correct a date as a third renames a landowner, no letter comes back"
    with scenarios {
  set_time_limit(5m)
  on_one_span((planner, _) => {
    book(planner, "/spans/a", "2027-02-01")
    _ = put_owner(planner, "a", "y", "Bo")
    _ = try_telling(planner, "/spans/a", "2027-02-01", "2026-01-07")
    replies = simulate(only: [], () => tasks.map_index(3, i => {
      if i == 2 { return put_owner(planner, "a", "x", "Cy") }
      try_telling(planner, "/spans/a", "2027-02-01", "2027-01-0{i + 1}", replaces: "2026-01-07")
    }))

    first = if replies[0].int_at("recorded") > 0 { 0 } else { 1 }
    expect replies[1 - first].int_at("recorded") == 0
    expect notices(planner, timing_fields, method: "visit") == [
      "x 2027-02-01 2027-01-02 missed null",
      "y 2027-02-01 2027-01-02 sent 2027-01-0{first + 1}",
    ]
  })
}
