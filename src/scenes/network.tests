// Species, circuits, spans and landowners.
import tasks
import server/scenarios { anonymous }
import ../main { with_server }
import ./fixtures { with_circuit }
import ./requests {
  add_span_due_in, farmer, lines_at, log_in, new_tree, no_entry, north, put_span, willow,
}

test "a species needs twelve rates, none of them negative" with scenarios {
  with_server(() => {
    admin = log_in("admin")
    expect anonymous().put("/species/willow", willow).status() == 401
    expect admin.put("/species/willow", willow).int_at("monthly_mm.size") == 12
    expect admin.put("/species/willow", willow.replace("[100,", "[")).status() == 400
    expect admin.put("/species/willow", willow.replace("[100,", "[-1,")).status() == 400
  })
}

test "a span is on exactly one circuit, which can't be removed from under it" with scenarios {
  with_server(() => {
    admin = log_in("admin")
    expect put_span(admin, "s1").text_at("field") == "circuit"
    for id in ["north", "south"] { expect admin.put("/circuits/{id}", north).status() == 200 }
    expect admin.get("/circuits").text_at("items.0.cycle_ends") == "2029-03-01"
    expect put_span(admin, "s1").status() == 200
    expect admin.delete("/circuits/north").status() == 409

    expect put_span(admin, "s1", "south").status() == 200
    expect admin.get("/circuits/north/spans").int_at("items.size") == 0
    expect admin.get("/circuits/south/spans").text_at("items.0.id") == "s1"
    expect admin.delete("/circuits/north").status() == 204
    expect admin.delete("/spans/s1").status() == 204
    expect admin.delete("/spans/s1").status() == 404
  })
}

test "the pages of a circuit's spans show each one once, with its own due date" with scenarios {
  with_circuit(admin => {
    _ = add_span_due_in(admin, "s1", 2)
    _ = add_span_due_in(admin, "s10", -1)
    _ = put_span(admin, "s2")
    _ = admin.put("/circuits/south", north)
    _ = put_span(admin, "s11", "south")

    fields = ["id", "due_on", "is_overdue"]
    first = admin.get("/circuits/north/spans?limit=2")
    expect lines_at(first, "items", fields) == ["s1 2027-05-01 false", "s10 2027-02-01 true"]

    second = admin.get("/circuits/north/spans?limit=2&from={first.text_at("next")}")
    expect lines_at(second, "items", fields) == ["s2 null false"]
    expect second.json_at("next") == "null"
  })
}

test "when a span is removed as a tree is added to it, only one succeeds" with scenarios {
  set_time_limit(5m)
  with_circuit(admin => {
    _ = put_span(admin, "s1")
    statuses = simulate(only: [], () => tasks.map_index(2, i => {
      reply = if i == 0 {
        admin.delete("/spans/s1")
      } else {
        admin.post("/spans/s1/trees", new_tree("2027-01-01", 1))
      }

      reply.status()
    }))

    expect statuses == [204, 404] or statuses == [409, 201]
  })
}

test "a refusal outlasts a change of address, and ends when it's withdrawn or its owner goes"
    with scenarios {
  with_circuit(admin => {
    _ = put_span(admin, "s1")
    path = "/spans/s1/landowners/berg"
    _ = admin.put(path, farmer)
    _ = admin.put("{path}/refusal", no_entry)
    expect admin.put(path, farmer.replace("ola@", "berg@")).text_at("refusal.reason")
      == "nesting season"
    expect admin.delete("/spans/s1").status() == 409

    if each(true, false) {
      expect admin.delete("{path}/refusal").status() == 204
    } else {
      expect admin.delete(path).status() == 204
      _ = admin.put(path, farmer)
    }

    expect admin.get("/spans/s1").json_at("landowners.0.refusal") == "null"
  })
}
