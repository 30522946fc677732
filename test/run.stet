// Checks the built server, for what a simulation can't show: real sockets and files, and speed.
// It runs in an empty folder, with the program's path in PROGRAM and its address in URL.
import exec
import json { Json }
import settings
import tasks
import time
import web

data Login is Json { name: Text, password: Text }
data Session is Json { token: Text }
data Line is Json { span: Text }
data Overdue is Json { spans: List<Line> }
data Plan is Json { work: List<Line> }
data Notices is Json { notices: List<Line> }

const span_count = 2_000
const password = "a long password"

// Starts the server, and waits until it says that it's ready.
fn start() -> exec.Child {
  program = settings.program("PROGRAM") else panic("PROGRAM isn't set")
  options = exec.Start {
    output: :pipe,
    error: :inherit,
    settings: [
      exec.EnvVar { name: "ADMIN_NAME", value: "admin" },
      exec.EnvVar { name: "ADMIN_PASSWORD", value: password },
    ],
    overrides: exec.any_environment(),
  }

  :started(server) = exec.start(program, options) else panic("the server didn't start")
  if Exec.stream(server, :output)?.next() is none { panic("the server didn't start") }
  server
}

fn put(api: web.Client, path: Url, body: Str) {
  _ = api.request(path, web.Request { method: "PUT", body: :bytes("application/json", body) })
}

fn expect_every_span(lines: [Line]) {
  if lines.size != span_count or Set.of(lines.map(line => line.span)).size != span_count {
    panic("a span is missing or repeated")
  }
}

fn main() {
  url = settings.url("URL") else panic("URL isn't set")
  var api = web.Client { site: web.site(url) }, server = start()
  token = api.post_json<Session>("/login", json.encode(Login { name: "admin", password })).token
  api.auth = web.bearer_from_secret(copy token, url)
  put(
    api,
    "/species/oak",
    `{"monthly_mm":[0,0,0,40,90,90,60,40,20,0,0,0],"extra_percent":50,"extra_months":24}`,
  )

  today = time.date(Clock.now())
  put(
    api,
    "/circuits/north",
    "\{\"name\":\"North\",\"last_trimmed_on\":\"{today}\",\"cycle_months\":48,\"trim_cost\":90000,\"notice_days\":30}",
  )

  // Every span has a tree that touches the wires, and a landowner who has refused.
  tasks.map_index(span_count, max_tasks: 32, i => {
    put(
      api,
      "/spans/s{i}",
      `{"circuit":"north","from_pole":"a","to_pole":"b","limit_mm":3000,"visit_cost":400}`,
    )
    tree = `{"species":"oak","label":"oak","reading":{"kind":"measurement","on":"2020-01-01","clearance_mm":0}}`
    _ = api.post("/spans/s{i}/trees", :bytes("application/json", tree))
    put(api, "/spans/s{i}/landowners/berg", `{"name":"Ola Berg","contact":"ola@example.com"}`)
    put(api, "/spans/s{i}/landowners/berg/refusal", `{"reason":"nesting season"}`)
  })

  // All of that is really on the disk.
  _ = exec.stop(server, :kill, 0s)
  server = start()
  year = today.year + 1
  expect_every_span(api.get_json<Overdue>("/overdue").spans)
  expect_every_span(api.get_json<Plan>("/plans/{year}").work)
  expect_every_span(api.get_json<Notices>("/plans/{year}/notices").notices)

  if exec.stop(server, :term, 10s) is not :exited(0) { panic("the server didn't stop cleanly") }
}
