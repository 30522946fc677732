import ./samples { date, north }

fn outlook(due_on: Str, visit_cost: Cost = 500) -> Outlook {
  Outlook { id: "s1", circuit: "north", due_on: Date.read(due_on), booked_on: none, visit_cost }
}

fn next(due_on: Str, booked_on: Str = "never") -> Text {
  span = Outlook { ..outlook(due_on), booked_on: Date.read(booked_on) }
  work = next_work(span, date("2027-09-01"), 30, date("2027-03-01"))
  "{work.method.name} on {work.on}, notice by {work.notify_by}"
}

test "a span gets a visit only if it can't wait for the circuit's trim" {
  expect next("2027-08-31") == "visit on 2027-08-31, notice by 2027-08-01"
  expect next("2027-09-01") == "circuit_trim on 2027-09-01, notice by 2027-08-02"
  expect next("never") == "circuit_trim on 2027-09-01, notice by 2027-08-02"
}

test "an overdue span is visited today, though it's too late for notice" {
  expect next("2025-06-01") == "visit on 2027-03-01, notice by 2027-01-30"
}

test "a booking can bring a span's work forward, but never puts it off" {
  for due_on in ["never", "2027-06-01", "2027-05-01"] {
    expect next(due_on, booked_on: "2027-05-01") == "visit on 2027-05-01, notice by 2027-04-01"
  }

  expect next("2027-05-01", booked_on: "2999-12-31") == next("2027-05-01")
  expect next("2025-06-01", booked_on: "2027-05-01") == next("2027-03-01")
  expect next("never", booked_on: "2027-02-28") == next("2027-03-01")
  expect next("never", booked_on: "2027-09-01") == next("never")
}

// Returns the day in March 2027 of a visit. The 5th is a Friday.
fn march_visit(today: Int, due: Int, booked: Int? = none) -> Int {
  span = Outlook { ..outlook("never"), due_on: march(due), booked_on: booked.map(march) }
  next_work(span, date("2027-09-01"), 30, march(today)).on.day
}

fn march(day: Int) -> Date { date("2027-03-{day.zero_pad(2)}") }

test "a weekend's visit is on the Friday before, since Monday would be past its due date" {
  expect [4, 5, 6, 7, 8].map(due => march_visit(each(1, 4), due)) == [4, 5, 5, 5, 8]
  expect [5, 6, 7, 8].map(due => march_visit(5, due)) == [5, 5, 5, 8]
}

test "once its Friday has passed, a weekend's visit stays on its day" {
  expect [1, 6, 7, 8, 13].map(due => march_visit(6, due)) == [6, 6, 7, 8, 12]
  expect [1, 6, 7, 8, 14].map(due => march_visit(7, due)) == [7, 7, 7, 8, 12]
}

test "a visit doesn't move if it's booked for its day or an earlier one" {
  expect [6, 7, 8].map(booked => march_visit(1, 7, booked)) == [6, 7, 5]
  expect march_visit(1, 6, 7) == 5
  expect march_visit(6, 20, 3) == 6
}

test "a trim is never brought forward into the past" {
  today = date("2027-03-01")
  at_once = Circuit { ..north, notice_days: 0 }
  expect for_circuit(at_once, none, [outlook("2025-06-01", 7_310.01)], today).trim_on == today
  expect for_circuit(at_once, none, [outlook("2025-06-01", 7_310)], today).trim_on
    == date("2029-03-01")
}

test "an overdue span doesn't pull a trim into its notice period, and a scheduled one stays there" {
  today = date(each("2027-03-01", "2029-02-28"))
  expect for_circuit(north, none, [outlook("2025-06-01", 99_000)], today).trim_on
    == date("2029-03-01")
}

test "a circuit whose cycle has ended is trimmed today, with no visits" {
  today = date("2030-01-01")
  late = for_circuit(north, none, [outlook("2025-06-01")], today)
  expect late.trim_on == today and late.comparison.chosen().total() == 0
}
