// These tests run the real server on a simulated network, disk and clock, from 2027-03-01.
import json
import tasks
import server/access_test { Customer }
import server/request_search
import server/scenarios { Reply, TestClient, anonymous, as_user, day, wait }

const admin_settings: List<Text> = ["ADMIN_NAME=admin", "ADMIN_PASSWORD=admin password"]

fn with_server(scene: fn()) { scenarios.run(main, settings: admin_settings, scene) }

fn log_in(name: Str) -> TestClient {
  as_user(name)
    .with_login(anonymous().post("/login", "name={name}&password={name}+password", :form))
}

// Returns the new member's id.
fn hire(admin: TestClient, name: Str, role: Str) -> Text {
  body = json.object().put("name", name).put("password", "{name} password").put("role", role)
  admin.post("/staff", body.finish()).text_at("id")
}

// This grows 100 mm a month, and twice that for six months after a cut.
const willow = `{"monthly_mm":[100,100,100,100,100,100,100,100,100,100,100,100],"extra_percent":100,"extra_months":6}`

test "a species needs twelve rates, none of them negative" with scenarios {
  with_server(() => {
    admin = log_in("admin")
    expect anonymous().put("/species/willow", willow).status() == 401
    expect admin.put("/species/willow", willow).int_at("monthly_mm.size") == 12
    expect admin.put("/species/willow", willow.replace("[100,", "[")).status() == 400
    expect admin.put("/species/willow", willow.replace("[100,", "[-1,")).status() == 400
  })
}

test "only a forester sets growth rates, and a change of role applies at once" with scenarios {
  with_server(() => {
    admin = log_in("admin")
    id = hire(admin, "fay", "crew")
    fay = log_in("fay")
    expect fay.put("/species/willow", willow).status() == 403
    expect fay.put("/staff/{id}", `{"role":"forester"}`).status() == 403
    expect admin.put("/staff/{id}", `{"role":"forester"}`).status() == 204
    expect fay.put("/species/willow", willow).status() == 200
    expect fay.get("/species").text_at("items.0.id") == "willow"

    expect admin.get("/staff").int_at("staff.size") == 2
    expect admin.delete("/staff/{id}").status() == 204
    expect fay.get("/species").status() == 401
    expect admin.delete("/staff/{admin.get("/staff").text_at("staff.0.id")}").status() == 404
  })
}

test "staff can replace the password that the admin gave them" with scenarios {
  with_server(() => {
    _ = hire(log_in("admin"), "cal", "crew")
    change = `{"old_password":"cal password","password":"only cal knows"}`
    expect log_in("cal").put("/password", change).status() == 200
    expect anonymous().post("/login", "name=cal&password=cal+password", :form).status() == 401
    expect anonymous().post("/login", "name=cal&password=only+cal+knows", :form).status() == 200
  })
}

// Its cycle ends on 2029-03-01, after 1,461 days, so each day that it's brought forward costs 10.
const north = `{"name":"North","last_trimmed_on":"2025-03-01","cycle_months":48,"trim_cost":14610.00,"notice_days":30}`

fn put_span(client: TestClient, id: Str, circuit: Str = "north", visit_cost: Int = 500) -> Reply {
  poles = json.object().put("circuit", circuit).put("from_pole", "P1").put("to_pole", "P2")
  client.put("/spans/{id}", poles.put("limit_mm", 3_000).put("visit_cost", visit_cost).finish())
}

test "a span is on exactly one circuit, which can't be removed from under it" with scenarios {
  with_server(() => {
    admin = log_in("admin")
    expect put_span(admin, "s1").text_at("field") == "circuit"
    for id in ["north", "south"] { expect admin.put("/circuits/{id}", north).status() == 200 }
    expect admin.get("/circuits").text_at("items.0.cycle_ends") == "2029-03-01"
    expect put_span(admin, "s1").status() == 200
    expect admin.delete("/circuits/north").status() == 409

    expect put_span(admin, "s1", "south").status() == 200
    expect admin.get("/circuits/north/spans").int_at("items.size") == 0
    expect admin.get("/circuits/south/spans").text_at("items.0.id") == "s1"
    expect admin.delete("/circuits/north").status() == 204
    expect admin.delete("/spans/s1").status() == 204
    expect admin.delete("/spans/s1").status() == 404
  })
}

test "today is the date in the contractor's time zone" with scenarios {
  // It's 09:00 UTC on March 1, and still February in Honolulu.
  (time_zone, status) = each(("UTC", 200), ("Pacific/Honolulu", 400))
  scenarios.run(main, settings: admin_settings + ["TIME_ZONE={time_zone}"], () => {
    expect log_in("admin").put("/circuits/north", north.replace("2025", "2027")).status() == status
  })
}

// Runs a scene as the admin, on a server that knows willows and the circuit called north.
fn with_circuit(scene: fn(TestClient)) {
  with_server(() => {
    admin = log_in("admin")
    expect admin.put("/species/willow", willow).status() == 200
    expect admin.put("/circuits/north", north).status() == 200
    scene(admin)
  })
}

fn reading(kind: Str, on: Str, clearance_mm: Int) -> Text {
  json.object().put("kind", kind).put("on", on).put("clearance_mm", clearance_mm).finish()
}

fn new_tree(on: Str, clearance_mm: Int) -> Text {
  `{"species":"willow","label":"by the gate","reading":`
    + reading("measurement", on, clearance_mm)
    + "}"
}

// Adds a span with one willow, which is due this many months from 2027-03-01. Returns the tree's
// path.
fn add_span_due_in(admin: TestClient, id: Str, months: Int, visit_cost: Int = 500) -> Text {
  expect put_span(admin, id, visit_cost: visit_cost).status() == 200
  added = admin.post("/spans/{id}/trees", new_tree("2027-01-01", 3_200 + 100 * months))
  "/spans/{id}/trees/{added.text_at("id")}"
}

test "a span's due date follows its readings, its trees and the forester's rates" with scenarios {
  with_circuit(admin => {
    path = add_span_due_in(admin, "s1", 2)
    expect admin.get("/spans/s1").text_at("due_on") == "2027-05-01"

    measured = admin.post("{path}/readings", reading("measurement", "2027-03-01", 2_900))
    expect measured.text_at("readings.1.recorded_by") == "admin"
    expect admin.get("/spans/s1").json_at("is_overdue") == "true"

    cut = admin.post("{path}/readings", reading("cut", "2027-03-01", 4_400))
    expect admin.get("/spans/s1").text_at("due_on") == "2027-11-01"
    _ = admin.put("/species/willow", willow.replace(":6}", ":0}"))
    expect admin.get("/spans/s1").text_at("trees.0.due_on") == "2028-05-01"

    expect admin.delete("{path}/readings/{cut.text_at("readings.2.id")}").status() == 204
    expect admin.get("/spans/s1").text_at("due_on") == "2027-03-01"

    expect admin.delete("/spans/s1").status() == 409
    expect admin.delete(path).status() == 204
    expect admin.get("/spans/s1").json_at("due_on") == "null"
  })
}

test "a tree needs a known span and species, and a reading that isn't in the future"
    with scenarios {
  with_circuit(admin => {
    path = add_span_due_in(admin, "s1", 2)
    expect admin.post("/spans/s2/trees", new_tree("2027-03-01", 1)).status() == 404
    expect admin.post("/spans/s1/trees", new_tree("2027-03-02", 1)).status() == 400
    expect admin.post("{path}/readings", reading("cut", "2027-03-02", 9_000)).status() == 400
    expect admin.post("{path}/readings", reading("cut", "0027-03-01", 9_000)).status() == 400
    expect admin.delete("{path}/readings/{admin.get(path).text_at("readings.0.id")}").status()
      == 409

    poplar = `{"species":"poplar","label":"by the gate"}`
    expect admin.put(path, poplar).text_at("field") == "species"
    _ = admin.put("/species/poplar", willow.replace("100,", "200,"))
    expect admin.put(path, poplar).text_at("due_on") == "2027-03-01"
  })
}

test "correcting a tree keeps all of its readings, and the extra growth from its cut"
    with scenarios {
  with_circuit(admin => {
    path = add_span_due_in(admin, "s1", 2)
    _ = admin.post("{path}/readings", reading("cut", "2026-12-01", 5_000))
    before = admin.post("{path}/readings", reading("measurement", "2027-02-01", 3_400))

    expect admin.put(path, `{"species":"willow","label":"by the barn"}`).status() == 200
    after = admin.get(path)
    expect after.text_at("label") == "by the barn"
    expect after.int_at("readings.size") == 3
    expect after.json_at("readings") == before.json_at("readings")
    expect after.text_at("due_on") == "2027-04-01"
  })
}

const farmer = `{"name":"Ola Berg","contact":"ola@example.com"}`
const no_entry = `{"reason":"nesting season"}`

test "a span becomes overdue on its due date, and a refusal doesn't hide it" with scenarios {
  with_circuit(admin => {
    _ = add_span_due_in(admin, "s1", 1)
    _ = add_span_due_in(admin, "s2", -1)
    expect admin.put("/spans/s1/landowners/berg/refusal", no_entry).status() == 404
    expect admin.put("/spans/s1/landowners/berg", farmer).status() == 200
    expect admin.put("/spans/s1/landowners/berg/refusal", no_entry).status() == 200

    wait(day * 30)
    expect log_in("admin").get("/overdue").int_at("spans.size") == 1
    wait(day)
    overdue = log_in("admin").get("/overdue")
    expect overdue.text_at("spans.0.span") == "s2"
    expect overdue.json_at("spans.1")
      == `{"span":"s1","circuit":"north","due_on":"2027-04-01","refused_by":["berg"]}`
  })
}

test "a refusal outlasts a change of address, and ends when it's withdrawn or its owner goes"
    with scenarios {
  with_circuit(admin => {
    _ = put_span(admin, "s1")
    path = "/spans/s1/landowners/berg"
    _ = admin.put(path, farmer)
    _ = admin.put("{path}/refusal", no_entry)
    expect admin.put(path, farmer.replace("ola@", "berg@")).text_at("refusal.reason")
      == "nesting season"
    expect admin.delete("/spans/s1").status() == 409

    if each(true, false) {
      expect admin.delete("{path}/refusal").status() == 204
    } else {
      expect admin.delete(path).status() == 204
      _ = admin.put(path, farmer)
    }

    expect admin.get("/spans/s1").json_at("landowners.0.refusal") == "null"
  })
}

test "a circuit is brought forward once its visits would cost more" with scenarios {
  with_circuit(admin => {
    expect admin.get("/circuits/north").text_at("comparison.choice") == "no_early_work"

    _ = add_span_due_in(admin, "s1", 3, visit_cost: 4_000)
    one = admin.get("/circuits/north")
    expect one.text_at("comparison.choice") == "visit_spans"
    expect one.text_at("comparison.trim_on") == "2029-03-01"

    _ = add_span_due_in(admin, "s2", 4, visit_cost: 4_000)
    two = admin.get("/circuits/north")
    expect two.text_at("comparison.choice") == "bring_forward"
    expect two.json_at("comparison.visit_spans.total") == "8000.00"
    expect two.json_at("comparison.bring_forward")
      == `{"trim_on":"2027-06-01","visits_cost":0.00,"early_cost":6390.00,"total":6390.00}`
  })
}

test "the plan lists a refused span until it's cut" with scenarios {
  with_circuit(admin => {
    path = add_span_due_in(admin, "s1", -1)
    _ = add_span_due_in(admin, "s2", 10)
    _ = put_span(admin, "s3")
    _ = admin.put("/spans/s1/landowners/berg", farmer)
    _ = admin.put("/spans/s1/landowners/berg/refusal", no_entry)

    listed = admin.get("/plans/2027")
    expect listed.json_at("work")
      == `[{"span":"s1","circuit":"north","method":"visit","work_on":"2027-03-01","notify_by":"2027-01-30","due_on":"2027-02-01","is_overdue":true,"refused_by":["berg"]}]`
    expect listed.json_at("cost") == "500.00"
    expect listed.text_at("circuits.0.choice") == "visit_spans"
    expect listed.json_at("spans_without_trees") == `["s3"]`
    expect admin.get("/plans/2028").int_at("work.size") == 2
    expect admin.get("/plans/9999").int_at("work.size") == 3
    expect admin.get("/plans/2026").status() == 400

    // Starting a new cycle says nothing about this tree.
    _ = admin.put("/circuits/north", north.replace("2025", "2027"))
    expect admin.get("/plans/2027").text_at("work.0.span") == "s1"

    _ = admin.post("{path}/readings", reading("cut", "2027-03-01", 9_000))
    expect admin.get("/plans/2027").int_at("work.size") == 0
  })
}

// Returns these fields of each item in one of the reply's lists, with a line for each item.
fn lines_at(reply: Reply, list: Str, fields: [Str]) -> List<Text> {
  List.filled_by(reply.int_at("{list}.size"), i => {
    fields.map(field => reply.json_at("{list}.{i}.{field}").replace(`"`, "")).join(" ")
  })
}

test "a refused span stays in its circuit's trim, overdue or not" with scenarios {
  with_circuit(admin => {
    _ = add_span_due_in(admin, "s1", -1, visit_cost: 9_000)
    _ = add_span_due_in(admin, "s2", 4)
    _ = put_span(admin, "s3")
    for span in ["s1", "s2", "s3"] {
      _ = admin.put("/spans/{span}/landowners/berg", farmer)
      _ = admin.put("/spans/{span}/landowners/berg/refusal", no_entry)
    }

    fields = ["span", "method", "work_on", "is_overdue", "refused_by"]
    expect lines_at(admin.get("/plans/2027"), "work", fields) == [
      "s1 circuit_trim 2027-03-01 true [berg]",
      "s2 circuit_trim 2027-03-01 false [berg]",
      "s3 circuit_trim 2027-03-01 false [berg]",
    ]
  })
}

test "notices cover a span with no due date, and work that's carried from an earlier year"
    with scenarios {
  with_circuit(admin => {
    _ = add_span_due_in(admin, "s1", 3)
    _ = put_span(admin, "s2")
    for span in ["s1", "s2"] { _ = admin.put("/spans/{span}/landowners/berg", farmer) }

    expect lines_at(admin.get("/plans/2029/notices"), "notices", ["notify_by", "work_on", "span"])
      == ["2027-05-02 2027-06-01 s1", "2029-01-30 2029-03-01 s2"]
  })
}

test "each landowner's deadline follows the work, and their own circuit's notice period"
    with scenarios {
  with_circuit(admin => {
    _ = add_span_due_in(admin, "s1", 3, visit_cost: 9_000)
    _ = add_span_due_in(admin, "s10", 30)
    _ = add_span_due_in(admin, "s2", 4)
    _ = add_span_due_in(admin, "t1", 4)
    _ = admin.put("/circuits/south", north.replace(":30}", ":90}"))
    _ = put_span(admin, "t1", "south")
    for path in [
      "s1/landowners/berg", "s1/landowners/lund", "s10/landowners/berg", "t1/landowners/moe",
    ] {
      expect admin.put("/spans/{path}", farmer).status() == 200
    }

    _ = admin.put("/spans/s1/landowners/lund/refusal", no_entry)

    // North comes forward to June 1, which takes in s10, and t1 gets a visit on July 1.
    reply = admin.get("/plans/2027/notices")
    fields = ["notify_by", "work_on", "span", "landowner", "has_refused"]
    expect lines_at(reply, "notices", fields) == [
      "2027-04-02 2027-07-01 t1 moe false",
      "2027-05-02 2027-06-01 s1 berg false",
      "2027-05-02 2027-06-01 s1 lund true",
      "2027-05-02 2027-06-01 s10 berg false",
    ]
    expect reply.json_at("spans_without_landowners") == `["s2"]`
  })
}

fn measure(client: TestClient, path: Str, i: Int) -> Reply {
  client.with_header("idempotency-key", "key-{i}")
    .post("{path}/readings", reading("measurement", "2027-02-01", 7_770 + i))
}

// This runs many times, with a crash, a power loss or a disk fault at each write in turn.
test "whatever fails, readings sent together are kept, and a retry doesn't save one twice"
    with scenarios {
  set_time_limit(5m)
  with_circuit(admin => {
    path = add_span_due_in(admin, "s1", 2)
    replies = simulate(() => tasks.map_index(3, i => measure(admin, path, i)))

    saved = admin.get(path)
    for i, reply in replies {
      if reply.end is :status(201) { expect saved.body.contains("\"clearance_mm\":{7_770 + i}") }
    }

    expect tasks.map_index(3, i => measure(admin, path, i)).all(reply => reply.status() == 201)
    expect admin.get(path).int_at("readings.size") == 4
  })
}

test "when a span is removed as a tree is added to it, only one succeeds" with scenarios {
  set_time_limit(5m)
  with_circuit(admin => {
    _ = put_span(admin, "s1")
    statuses = simulate(only: [], () => tasks.map_index(2, i => {
      reply = if i == 0 {
        admin.delete("/spans/s1")
      } else {
        admin.post("/spans/s1/trees", new_tree("2027-01-01", 1))
      }

      reply.status()
    }))

    expect statuses == [204, 404] or statuses == [409, 201]
  })
}

// The two tests below find each route by themselves. This sends the requests that they can't guess.
fn set_up_staff(name: Str) -> Customer {
  admin = log_in("admin")
  for role in ["crew", "forester", "planner"] { _ = hire(admin, "{name}-{role}", role) }
  (crew, forester, planner) =
    (log_in("{name}-crew"), log_in("{name}-forester"), log_in("{name}-planner"))
  _ = hire(admin, "{name}-spare", "crew")
  _ = log_in("{name}-spare").put(
    "/password",
    "\{\"old_password\":\"{name}-spare password\",\"password\":\"a new password\"}",
  )
  _ = forester.put("/species/willow", willow)
  _ = planner.put("/circuits/north", north)
  _ = planner.put("/circuits/empty-{name}", north)
  _ = put_span(planner, "bare-{name}")
  path = add_span_due_in(admin, name, -1)
  _ = crew.post("{path}/readings", reading("cut", "2026-02-01", 4_000))
  _ = crew.put(path, `{"species":"willow","label":"by the barn"}`)
  _ = planner.put("/spans/{name}/landowners/berg", farmer)
  _ = crew.put("/spans/{name}/landowners/berg/refusal", no_entry)
  for report in ["/plans/2027", "/plans/2027/notices"] { _ = planner.get(report) }

  Customer {
    people: [admin, planner, forester, crew],
    refused: [
      (
        crew,
        "PUT DELETE /species/:id /circuits/:id /spans/:id /spans/:span/landowners/:id /staff/:id",
      ),
      (forester, "PUT DELETE /circuits/:id /spans/:id /spans/:span/landowners/* /staff/:id"),
      (planner, "POST PUT DELETE /species/:id /spans/:span/trees/* /staff/*"),
    ],
  }
}

test "guests see nothing, and each role is refused what isn't its job" with scenarios {
  set_time_limit(5m)
  access_test.run(with_server, set_up_staff, [:shared("/*")])
}

test "no sequence of requests breaks a rule" (seed: request_search.Seed) with scenarios {
  set_time_limit(5m)
  request_search.run(with_server, seed, set_up_staff)
}
