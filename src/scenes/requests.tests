// The requests that several subjects' scenes send, and how they read the replies.
import json { Json }
import server/scenarios { Reply, TestClient, anonymous, as_user }

pub fn try_login(name: Str) -> Reply {
  anonymous().post("/login", "name={name}&password={name}+password", :form)
}

pub fn log_in(name: Str) -> TestClient { as_user(name).with_login(try_login(name)) }

// Returns the new member's id.
pub fn hire(admin: TestClient, name: Str, role: Str) -> Text {
  body = json.object().put("name", name).put("password", "{name} password").put("role", role)
  admin.post("/staff", body.finish()).text_at("id")
}

// Returns these fields of each item in one of the reply's lists, with a line for each item.
pub fn lines_at(reply: Reply, list: Str, fields: [Str]) -> List<Text> {
  List.filled_by(reply.int_at("{list}.size"), i => {
    fields.map(field => reply.json_at("{list}.{i}.{field}").replace(`"`, "")).join(" ")
  })
}

// This grows 100 mm a month, and twice that for six months after a cut.
pub const willow = `{"monthly_mm":[100,100,100,100,100,100,100,100,100,100,100,100],"extra_percent":100,"extra_months":6}`

// This grows 1 mm a day, apart from a leap year's February.
pub const even =
  `{"monthly_mm":[31,28,31,30,31,30,31,31,30,31,30,31],"extra_percent":0,"extra_months":0}`

// Its cycle ends on 2029-03-01, after 1,461 days, so each day that it's brought forward costs 10.
pub const north = `{"name":"North","last_trimmed_on":"2025-03-01","cycle_months":48,"trim_cost":14610.00,"notice_days":30}`

pub fn put_span(
  client: TestClient,
  id: Str,
  circuit: Str = "north",
  visit_cost: Int = 500,
) -> Reply {
  poles = json.object().put("circuit", circuit).put("from_pole", "P1").put("to_pole", "P2")
  client.put("/spans/{id}", poles.put("limit_mm", 3_000).put("visit_cost", visit_cost).finish())
}

pub type Money = Decimal(2)

pub data Circuit is Json {
  name: Text = "Feeder",
  last_trimmed_on: Text,
  cycle_months: Int = 48,
  trim_cost: Money = 40_000,
  notice_days: Int = 60,
}

// Adds or replaces a circuit, and these spans of it, which each cost 100 to visit.
pub fn put_circuit(client: TestClient, id: Str, circuit: Circuit, spans: [Str] = []) {
  expect client.put("/circuits/{id}", json.encode(circuit)).status() == 200
  for span in spans { expect put_span(client, span, id, 100).status() == 200 }
}

pub fn reading(kind: Str, on: Str, clearance_mm: Int) -> Text {
  json.object().put("kind", kind).put("on", on).put("clearance_mm", clearance_mm).finish()
}

pub fn new_tree(on: Str, clearance_mm: Int, species: Str = "willow") -> Text {
  first = reading("measurement", on, clearance_mm)
  "\{\"species\":\"{species}\",\"label\":\"by the gate\",\"reading\":{first}}"
}

// Adds a tree that was measured on this day, and returns its path.
pub fn add_tree(
  client: TestClient,
  span: Str,
  on: Str,
  clearance_mm: Int,
  species: Str = "even",
) -> Text {
  added = client.post("/spans/{span}/trees", new_tree(on, clearance_mm, species))
  expect added.status() == 201
  "/spans/{span}/trees/{added.text_at("id")}"
}

// Adds a span with one willow, which is due this many months from 2027-03-01. Returns the tree's
// path.
pub fn add_span_due_in(admin: TestClient, id: Str, months: Int, visit_cost: Int = 500) -> Text {
  expect put_span(admin, id, visit_cost: visit_cost).status() == 200
  add_tree(admin, id, "2027-01-01", 3_200 + 100 * months, "willow")
}

// Returns the path of the span's first tree.
pub fn first_tree(client: TestClient, span: Str) -> Text {
  "/spans/{span}/trees/{client.get("/spans/{span}").text_at("trees.0.id")}"
}

// Crew add a reading to the span's first tree.
pub fn record(span: Str, kind: Str, on: Str, clearance_mm: Int) {
  crew = log_in("crew")
  reply = crew.post("{first_tree(crew, span)}/readings", reading(kind, on, clearance_mm))
  expect reply.status() == 201
}

pub const farmer = `{"name":"Ola Berg","contact":"ola@example.com"}`
pub const no_entry = `{"reason":"nesting season"}`

pub fn put_owner(
  client: TestClient,
  span: Str,
  id: Str,
  name: Str = "Ola Berg",
  contact: Str = "ola@example.com",
) -> Reply {
  body = json.object().put("name", name).put("contact", contact)
  reply = client.put("/spans/{span}/landowners/{id}", body.finish())
  expect reply.status() == 200
  reply
}

// `path` is a circuit's or a span's.
pub fn try_booking(client: TestClient, path: Str, on: Str) -> Reply {
  client.put("{path}/booking", json.object().put("on", on).finish())
}

pub fn book(client: TestClient, path: Str, on: Str) {
  reply = try_booking(client, path, on)
  expect reply.status() == 200 and reply.text_at("booked_on") == on
}

pub fn booked_on(client: TestClient, path: Str) -> Text {
  client.get(path).json_at("booked_on").replace(`"`, "")
}

// `path` is a circuit's or a span's. With `replaces`, this corrects that date.
pub fn try_telling(
  client: TestClient,
  path: Str,
  work_on: Str,
  sent_on: Str = "2027-01-07",
  replaces: Str? = none,
) -> Reply {
  var body = json.object().put("work_on", work_on).put("sent_on", sent_on)
  if replaces is some(wrong) { body = body.put("replaces", wrong) }
  client.post("{path}/notices", body.finish())
}

pub fn choice(client: TestClient) -> Text {
  client.get("/circuits/main").text_at("comparison.choice")
}

pub fn quote(client: TestClient, option: Str) -> Text {
  reply = client.get("/circuits/main")
  if reply.json_at("comparison.{option}") == "null" { return "null" }
  ["trim_on", "visits_cost", "early_cost", "total"]
    .map(field => reply.json_at("comparison.{option}.{field}").replace(`"`, "").replace(".00", ""))
    .join(" ")
}

// Returns 2027's work, and then its cost.
pub fn this_year(client: TestClient) -> List<Text> {
  reply = client.get("/plans/2027")
  lines_at(reply, "work", ["span", "method", "work_on", "booked_on"]) + [reply.json_at("cost")]
}

// The fields that `notices` can be asked to show.
pub const deadline_fields: List<Text> = ["landowner", "span", "method", "work_on", "notify_by"]
pub const status_fields: List<Text> = ["landowner", "method", "notify_by", "status", "sent_on"]
pub const timing_fields: List<Text> = ["landowner", "work_on", "notify_by", "status", "sent_on"]
pub const name_fields: List<Text> = ["name", "method", "status", "sent_on", "has_refused"]

// Returns a line for each of the year's notices, or for just those of one method.
pub fn notices(
  client: TestClient,
  fields: [Text],
  year: Int = 2027,
  method: Str? = none,
) -> List<Text> {
  reply = client.get("/plans/{year}/notices")
  var lines = List<Text>()
  for at, line in lines_at(reply, "notices", fields) {
    if method is none or method == reply.text_at("notices.{at}.method") { lines.push(line) }
  }

  lines
}

pub fn withdrawals(log_lines: [Text]) -> List<Text> {
  log_lines.filter_map(line => "{try line.cut_text("withdrew a reading: ").1}")
}
