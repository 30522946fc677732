// Every route, as every kind of caller.
import server/access_test { Customer }
import server/request_search
import server/scenarios
import ../main { with_server }
import ./requests {
  add_span_due_in, book, farmer, hire, log_in, no_entry, north, put_span, reading, try_telling,
  willow,
}

// The two tests below find each route by themselves. This sends the requests that they can't guess.
fn set_up_staff(name: Str) -> Customer {
  admin = log_in("admin")
  for role in ["crew", "forester", "planner"] { _ = hire(admin, "{name}-{role}", role) }
  (crew, forester, planner) =
    (log_in("{name}-crew"), log_in("{name}-forester"), log_in("{name}-planner"))
  _ = hire(admin, "{name}-spare", "crew")
  _ = log_in("{name}-spare").put(
    "/password",
    "\{\"old_password\":\"{name}-spare password\",\"password\":\"a new password\"}",
  )
  _ = forester.put("/species/willow", willow)
  _ = planner.put("/circuits/north", north)
  _ = planner.put("/circuits/empty-{name}", north)
  for id in ["north", "empty-{name}"] { book(planner, "/circuits/{id}", "2027-04-01") }
  _ = put_span(planner, "bare-{name}")
  path = add_span_due_in(admin, name, -1)
  _ = crew.post("{path}/readings", reading("cut", "2026-02-01", 4_000))
  _ = crew.put(path, `{"species":"willow","label":"by the barn"}`)
  _ = crew.delete(path)
  _ = forester.post("{path}/restore", "")
  for id in [name, "bare-{name}"] { book(planner, "/spans/{id}", "2027-03-15") }
  _ = crew.delete(add_span_due_in(admin, "felled-{name}", -1))
  _ = planner.put("/spans/{name}/landowners/berg", farmer)
  _ = crew.put("/spans/{name}/landowners/berg/refusal", no_entry)
  _ = try_telling(planner, "/circuits/north", "2027-04-01")
  _ = try_telling(planner, "/spans/{name}", "2027-03-15")
  for report in ["/plans/2027", "/plans/2027/notices"] { _ = planner.get(report) }

  Customer {
    people: [admin, planner, forester, crew],
    refused: [
      (
        crew,
        "PUT DELETE /species/:id /circuits/:id /spans/:id /spans/:span/landowners/:id /staff/:id",
      ),
      (crew, "PUT DELETE /circuits/:id/booking /spans/:id/booking"),
      (forester, "PUT DELETE /circuits/:id/booking /spans/:id/booking"),
      (
        crew,
        "POST DELETE /circuits/:id/notices /spans/:id/notices /spans/:span/landowners/:id/notices",
      ),
      (forester, "POST /circuits/:id/notices /spans/:id/notices"),
      (crew, "DELETE /spans/:span/trees/:id/record"),
      (forester, "DELETE /spans/:span/trees/:id/record"),
      (forester, "PUT DELETE /circuits/:id /spans/:id /spans/:span/landowners/* /staff/:id"),
      (planner, "POST PUT DELETE /species/:id /spans/:span/trees/* /staff/*"),
    ],
  }
}

test "guests see nothing, and each role is refused what isn't its job" with scenarios {
  set_time_limit(5m)
  access_test.run(with_server, set_up_staff, [:shared("/*")])
}

test "no sequence of requests breaks a rule" (seed: request_search.Seed) with scenarios {
  set_time_limit(5m)
  request_search.run(with_server, seed, set_up_staff)
}
