// Trees, their readings and due dates, and fellings. bookings.tests has what those do to a booking.
import tasks
import server/scenarios { Reply, TestClient, checkpoint, day, start, wait }
import ./fixtures { in_january, on_one_span, with_circuit }
import ./requests {
  Circuit, add_span_due_in, add_tree, even, farmer, hire, lines_at, log_in, new_tree, no_entry,
  put_circuit, reading, record, this_year, willow, withdrawals,
}

test "a span's due date follows its readings, its trees and the forester's rates" with scenarios {
  with_circuit(admin => {
    path = add_span_due_in(admin, "s1", 2)
    expect admin.get("/spans/s1").text_at("due_on") == "2027-05-01"

    measured = admin.post("{path}/readings", reading("measurement", "2027-03-01", 2_900))
    expect measured.text_at("readings.1.recorded_by") == "admin"
    expect admin.get("/spans/s1").json_at("is_overdue") == "true"

    cut = admin.post("{path}/readings", reading("cut", "2027-03-01", 4_400))
    expect admin.get("/spans/s1").text_at("due_on") == "2027-11-01"
    _ = admin.put("/species/willow", willow.replace(":6}", ":0}"))
    expect admin.get("/spans/s1").text_at("trees.0.due_on") == "2028-05-01"

    expect admin.delete("{path}/readings/{cut.text_at("readings.2.id")}").status() == 204
    expect admin.delete("{path}/readings/{cut.text_at("readings.2.id")}").status() == 404
    expect admin.get("/spans/s1").text_at("due_on") == "2027-03-01"

    expect admin.delete("/spans/s1").status() == 409
    expect admin.delete(path).status() == 204
    expect admin.get("/spans/s1").json_at("due_on") == "null"
  })
}

test "a span becomes overdue on its due date, and a refusal doesn't hide it" with scenarios {
  with_circuit(admin => {
    _ = add_span_due_in(admin, "s1", 1)
    _ = add_span_due_in(admin, "s2", -1)
    expect admin.put("/spans/s1/landowners/berg/refusal", no_entry).status() == 404
    expect admin.put("/spans/s1/landowners/berg", farmer).status() == 200
    expect admin.put("/spans/s1/landowners/berg/refusal", no_entry).status() == 200

    wait(day * 30)
    expect log_in("admin").get("/overdue").int_at("spans.size") == 1
    wait(day)
    overdue = log_in("admin").get("/overdue")
    expect overdue.text_at("spans.0.span") == "s2"
    expect overdue.json_at("spans.1")
      == `{"span":"s1","circuit":"north","due_on":"2027-04-01","refused_by":["berg"]}`
  })
}

test "a measurement that's entered after the same day's cut replaces it, until it's withdrawn"
    with scenarios {
  on_one_span((planner, tree) => {
    record("a", "cut", "2027-01-07", 3_120)
    record("a", "measurement", "2027-01-07", 2_700)
    expect lines_at(planner.get("/overdue"), "spans", ["span"]) == ["a"]
    expect this_year(planner) == ["a visit 2027-01-07 null", "200.00"]

    measurement = planner.get(tree).text_at("readings.2.id")
    expect log_in("crew").delete("{tree}/readings/{measurement}").status() == 204
    expect planner.get("/overdue").json_at("spans") == "[]"
    expect this_year(planner) == ["a visit 2027-05-07 null", "200.00"]
  })
}

test "rates of zero leave a span with no due date and in no list, until it's measured at the limit"
    with scenarios {
  on_one_span((planner, _) => {
    dormant = `{"monthly_mm":[0,0,0,0,0,0,0,0,0,0,0,0],"extra_percent":0,"extra_months":0}`
    expect log_in("admin").put("/species/even", dormant).status() == 200
    expect planner.get("/spans/a").json_at("due_on") == "null"
    expect planner.get("/overdue").json_at("spans") == "[]"
    planned = planner.get("/plans/2027")
    expect planned.json_at("work") == "[]" and planned.json_at("spans_without_trees") == "[]"

    record("a", "measurement", "2027-01-07", 3_000)
    expect lines_at(planner.get("/overdue"), "spans", ["span"]) == ["a"]
    expect this_year(planner) == ["a visit 2027-01-07 null", "200.00"]
  })
}

test "a tree needs a known span and species, and a reading that isn't in the future"
    with scenarios {
  with_circuit(admin => {
    path = add_span_due_in(admin, "s1", 2)
    expect admin.post("/spans/s2/trees", new_tree("2027-03-01", 1)).status() == 404
    expect admin.post("/spans/s1/trees", new_tree("2027-03-02", 1)).status() == 400
    expect admin.post("{path}/readings", reading("cut", "2027-03-02", 9_000)).status() == 400
    expect admin.post("{path}/readings", reading("cut", "0027-03-01", 9_000)).status() == 400
    expect admin.delete("{path}/readings/{admin.get(path).text_at("readings.0.id")}").status()
      == 409

    poplar = `{"species":"poplar","label":"by the gate"}`
    expect admin.put(path, poplar).text_at("field") == "species"
    _ = admin.put("/species/poplar", willow.replace("100,", "200,"))
    expect admin.put(path, poplar).text_at("due_on") == "2027-03-01"
  })
}

test "correcting a tree keeps all of its readings, and the extra growth from its cut"
    with scenarios {
  with_circuit(admin => {
    path = add_span_due_in(admin, "s1", 2)
    _ = admin.post("{path}/readings", reading("cut", "2026-12-01", 5_000))
    before = admin.post("{path}/readings", reading("measurement", "2027-02-01", 3_400))

    expect admin.put(path, `{"species":"willow","label":"by the barn"}`).status() == 200
    after = admin.get(path)
    expect after.text_at("label") == "by the barn"
    expect after.int_at("readings.size") == 3
    expect after.json_at("readings") == before.json_at("readings")
    expect after.text_at("due_on") == "2027-04-01"
  })
}

test "a withdrawal logs once who took which reading, and a refused one logs nothing"
    with scenarios {
  on_one_span((planner, tree) => {
    _ = hire(log_in("admin"), "kim", "crew")
    kim = log_in("kim")
    measured = log_in("crew").post("{tree}/readings", reading("measurement", "2027-01-07", 2_900))
    (first, second) = (measured.text_at("readings.0.id"), measured.text_at("readings.1.id"))

    since = checkpoint()
    expect planner.delete("{tree}/readings/{second}").status() == 403
    for _ in 0..2 {
      expect kim.with_header("idempotency-key", "k").delete("{tree}/readings/{second}").status()
        == 204
    }

    expect kim.delete("{tree}/readings/{second}").status() == 404
    expect kim.delete("{tree}/readings/{first}").status() == 409
    expect withdrawals(since.log_lines()) == [
      "by=kim span=a tree={measured.text_at("id")} kind=measurement on=2027-01-07 clearance_mm=2900",
    ]
    expect lines_at(kim.get(tree), "readings", ["id"]) == [first]
  })
}

fn measure(client: TestClient, path: Str, i: Int) -> Reply {
  client.with_header("idempotency-key", "key-{i}")
    .post("{path}/readings", reading("measurement", "2027-02-01", 7_770 + i))
}

// This runs many times, with a crash, a power loss or a disk fault at each write in turn.
test "whatever fails, readings sent together are kept, and a retry doesn't save one twice"
    with scenarios {
  set_time_limit(5m)
  with_circuit(admin => {
    path = add_span_due_in(admin, "s1", 2)
    replies = simulate(() => tasks.map_index(3, i => measure(admin, path, i)))

    saved = admin.get(path)
    for i, reply in replies {
      if reply.end is :status(201) { expect saved.body.contains("\"clearance_mm\":{7_770 + i}") }
    }

    expect tasks.map_index(3, i => measure(admin, path, i)).all(reply => reply.status() == 201)
    expect admin.get(path).int_at("readings.size") == 4
  })
}

// Runs a scene in which crew1 has felled the only tree of the span w-2, which was overdue. It's
// given the admin, the tree's path and the tree as it stood.
fn after_felling(scene: fn(TestClient, Str, Reply)) {
  in_january(admin => {
    put_circuit(admin, "west", Circuit { last_trimmed_on: "2024-09-01" }, ["w-2"])
    path = add_tree(admin, "w-2", "2027-01-01", 2_900)
    stood = admin.get(path)
    expect admin.get("/overdue").text_at("spans.0.span") == "w-2"

    _ = hire(admin, "crew1", "crew")
    expect log_in("crew1").delete(path).status() == 204
    start([])
    scene(admin, path, stood)
  })
}

test "a felled tree isn't planned for, but keeps its readings and who felled it" with scenarios {
  after_felling((admin, path, stood) => {
    expect admin.get("/overdue").json_at("spans") == "[]"
    expect admin.get("/plans/2027").json_at("spans_without_trees") == `["w-2"]`
    expect stood.json_at("felled_on") == "null" and stood.json_at("felled_by") == "null"

    felled = admin.get(path)
    expect felled.json_at("readings") == stood.json_at("readings")
    expect felled.text_at("felled_on") == "2027-01-06" and felled.text_at("felled_by") == "crew1"
    expect felled.json_at("due_on") == "null"

    span = admin.get("/spans/w-2")
    expect span.json_at("trees") == "[]"
    fields = ["id", "species", "label", "due_on", "latest.clearance_mm", "felled_on", "felled_by"]
    expect lines_at(span, "felled_trees", fields)
      == ["{stood.text_at("id")} even by the gate null 2900 2027-01-06 crew1"]
  })
}

test "a felled tree can't be changed, and keeps its span from being removed" with scenarios {
  after_felling((admin, path, stood) => {
    felled = admin.get(path)
    expect admin.post("{path}/readings", reading("cut", "2027-01-06", 9_000)).status() == 409
    expect admin.put(path, `{"species":"even","label":"by the barn"}`).status() == 409
    expect admin.delete(path).status() == 409
    expect admin.delete("{path}/readings/{stood.text_at("readings.0.id")}").text_at("error")
      == "felled"
    expect admin.delete("/spans/w-2").status() == 409
    expect admin.get(path).body == felled.body
  })
}

test "crew or a forester can restore a felled tree, which then stands as before" with scenarios {
  role = each("crew", "forester")
  after_felling((admin, path, stood) => {
    for name in [role, "planner"] { _ = hire(admin, name, name) }
    expect log_in("planner").post("{path}/restore", "").status() == 403

    restored = log_in(role).post("{path}/restore", "")
    expect restored.status() == 200 and restored.body == stood.body
    expect lines_at(admin.get("/overdue"), "spans", ["span", "due_on"]) == ["w-2 2027-01-01"]
    expect log_in(role).post("{path}/restore", "").status() == 409
    expect admin.delete("{path}/record").status() == 409
    expect admin.post("/spans/w-2/trees/unknown/restore", "").status() == 404
  })
}

test "only an admin can erase a felled tree, which frees its span" with scenarios {
  after_felling((admin, path, _) => {
    for role in ["forester", "planner"] { _ = hire(admin, role, role) }
    for name in ["crew1", "forester", "planner"] {
      expect log_in(name).delete("{path}/record").status() == 403
    }

    expect admin.delete("{path}/record").status() == 204
    expect admin.get(path).status() == 404
    expect admin.delete("{path}/record").status() == 404
    expect admin.delete("/spans/w-2").status() == 204
  })
}

test "when a tree is erased as it's restored, only one succeeds" with scenarios {
  set_time_limit(5m)
  after_felling((admin, path, stood) => {
    statuses = simulate(only: [], () => tasks.map_index(2, i => {
      reply = if i == 0 { admin.delete("{path}/record") } else { admin.post("{path}/restore", "") }
      reply.status()
    }))

    expect statuses == [204, 404] or (statuses == [409, 200] and admin.get(path).body == stood.body)
  })
}
