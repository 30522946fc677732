// Which deadlines a year's notices list, and in what order. letters.tests has whether they were
// met.
import server/scenarios { TestClient }
import ./fixtures { in_january, with_circuit }
import ./requests {
  Circuit, add_span_due_in, add_tree, deadline_fields, farmer, lines_at, no_entry, north, notices,
  put_circuit, put_span,
}

fn nobody_to_tell(client: TestClient, year: Int) -> Text {
  client.get("/plans/{year}/notices").json_at("spans_without_landowners")
}

test "notices cover a span with no due date, and work that's carried from an earlier year"
    with scenarios {
  with_circuit(admin => {
    _ = add_span_due_in(admin, "s1", 3)
    _ = put_span(admin, "s2")
    for span in ["s1", "s2"] { _ = admin.put("/spans/{span}/landowners/berg", farmer) }

    expect lines_at(admin.get("/plans/2029/notices"), "notices", ["notify_by", "work_on", "span"])
      == ["2027-05-02 2027-06-01 s1", "2029-01-30 2029-03-01 s1", "2029-01-30 2029-03-01 s2"]
  })
}

test "each landowner's deadline follows the work, and their own circuit's notice period"
    with scenarios {
  with_circuit(admin => {
    _ = add_span_due_in(admin, "s1", 3, visit_cost: 9_000)
    _ = add_span_due_in(admin, "s10", 30)
    _ = add_span_due_in(admin, "s2", 4)
    _ = add_span_due_in(admin, "t1", 4)
    _ = admin.put("/circuits/south", north.replace(":30}", ":90}"))
    _ = put_span(admin, "t1", "south")
    for path in [
      "s1/landowners/berg", "s1/landowners/lund", "s10/landowners/berg", "t1/landowners/moe",
    ] {
      expect admin.put("/spans/{path}", farmer).status() == 200
    }

    _ = admin.put("/spans/s1/landowners/lund/refusal", no_entry)

    // North comes forward to June 1, which takes in s10, and t1 gets a visit on July 1.
    reply = admin.get("/plans/2027/notices")
    fields = ["notify_by", "work_on", "span", "landowner", "has_refused"]
    expect lines_at(reply, "notices", fields) == [
      "2027-04-02 2027-07-01 t1 moe false",
      "2027-05-02 2027-06-01 s1 berg false",
      "2027-05-02 2027-06-01 s1 lund true",
      "2027-05-02 2027-06-01 s10 berg false",
    ]
    expect reply.json_at("spans_without_landowners") == `["s2"]`
  })
}

test "a deadline in November for a trim in January is in this year's notices" with scenarios {
  in_january(admin => {
    put_circuit(admin, "east", Circuit { last_trimmed_on: "2024-01-11" }, ["e-1", "e-2"])
    _ = admin.put("/spans/e-1/landowners/a", farmer)

    for year in [2027, 2028] {
      expect notices(admin, deadline_fields, year) == ["a e-1 circuit_trim 2028-01-11 2027-11-12"]
      expect nobody_to_tell(admin, year) == `["e-2"]`
    }

    planned = admin.get("/plans/2027")
    expect planned.json_at("work") == "[]" and planned.json_at("cost") == "0.00"
  })
}

test "a year's notices run to December 31, and no further" with scenarios {
  in_january(admin => {
    put_circuit(admin, "east", Circuit { last_trimmed_on: "2024-01-11", notice_days: 11 }, [
      "e-1", "e-2",
    ])
    _ = admin.put("/spans/e-1/landowners/a", farmer)
    expect notices(admin, deadline_fields, 2027) == ["a e-1 circuit_trim 2028-01-11 2027-12-31"]

    put_circuit(admin, "east", Circuit { last_trimmed_on: "2024-01-11", notice_days: 10 })
    expect notices(admin, deadline_fields, 2027) == []
    expect nobody_to_tell(admin, 2027) == "[]"
  })
}

test "a visit doesn't hide the deadline for the trim that follows it" with scenarios {
  in_january(admin => {
    put_circuit(admin, "west", Circuit { last_trimmed_on: "2023-09-01" }, ["w-1"])
    _ = admin.put("/spans/w-1/landowners/b", farmer)
    _ = add_tree(admin, "w-1", "2027-01-01", 3_212)
    expect notices(admin, deadline_fields, 2027)
      == ["b w-1 visit 2027-07-30 2027-05-31", "b w-1 circuit_trim 2027-09-01 2027-07-03"]

    planned = admin.get("/plans/2027")
    expect lines_at(planned, "work", ["span", "method"]) == ["w-1 visit"]
    expect planned.json_at("cost") == "40100.00"

    expect admin.delete("/spans/w-1/landowners/b").status() == 204
    expect notices(admin, deadline_fields, 2027) == []
    expect nobody_to_tell(admin, 2027) == `["w-1"]`
  })
}

test "a visit's deadline can be in one year's notices, and its trim's only in the next"
    with scenarios {
  in_january(admin => {
    put_circuit(admin, "west", Circuit { last_trimmed_on: "2024-09-01" }, ["w-1"])
    _ = admin.put("/spans/w-1/landowners/b", farmer)
    _ = add_tree(admin, "w-1", "2027-01-01", 3_379)

    visit = "b w-1 visit 2028-01-14 2027-11-15"
    expect notices(admin, deadline_fields, 2027) == [visit]
    expect notices(admin, deadline_fields, 2028)
      == [visit, "b w-1 circuit_trim 2028-09-01 2028-07-03"]
  })
}

test "notices with one deadline go by day of work, and unowned spans by their first work"
    with scenarios {
  in_january(admin => {
    put_circuit(admin, "west", Circuit { last_trimmed_on: "2023-09-01" }, ["a", "c", "d"])
    put_circuit(admin, "east", Circuit { last_trimmed_on: "2023-08-31", notice_days: 59 }, [
      "b", "e",
    ])
    _ = add_tree(admin, "d", "2027-01-01", 3_212)
    expect nobody_to_tell(admin, 2027) == `["d","b","e","a","c"]`

    for (span, id) in [("d", "x"), ("a", "y"), ("a", "x"), ("e", "x")] {
      _ = admin.put("/spans/{span}/landowners/{id}", farmer)
    }

    expect notices(admin, deadline_fields, 2027) == [
      "x d visit 2027-07-30 2027-05-31",
      "x e circuit_trim 2027-08-31 2027-07-03",
      "x a circuit_trim 2027-09-01 2027-07-03",
      "y a circuit_trim 2027-09-01 2027-07-03",
      "x d circuit_trim 2027-09-01 2027-07-03",
    ]
  })
}
