// These break each rule in `State.rules` on purpose. The routes never do, so nothing else would
// notice if a rule were weakened.
import ./samples { date, north, steady }
import ./tree { Felling, Reading }

const span = Span { circuit: "north", from_pole: "a", to_pole: "b", limit_mm: 3_000, visit_cost: 1 }
const owner = Landowner { name: "Ola Berg", contact: "ola@example.com" }

fn refusal() -> Refusal { Refusal { reason: "no", recorded_on: date("2027-01-01") } }

fn booking(on: Str = "2027-03-01") -> Booking {
  Booking { on: date(on), made_on: date("2027-01-01") }
}

fn letter(work_on: Str = "2027-03-01") -> Letter {
  Letter { work_on: date(work_on), sent_on: date("2027-01-01") }
}

fn willow(readings: Size = 1) -> Tree {
  reading = Reading {
    id: "",
    kind: :cut,
    on: date("2027-01-01"),
    clearance_mm: 1,
    recorded_by: "cal",
  }

  Tree { species: "willow", label: "tree", readings: List.filled(readings, reading) }
}

// Each letter is the id of a reading.
fn with_readings(ids: Str) -> Tree {
  Tree {
    ..willow(),
    readings: ids.char_list().map(id => Reading { ..willow().latest(), id: "{id}" }),
  }
}

fn felled(tree: Tree, by: Str = "cal") -> Tree {
  Tree { ..tree, felled: Felling { on: date("2027-01-06"), by } }
}

// The spans s1 and s4 each have a standing tree, s5 has a felled one, and s2 has a landowner who
// has refused. The circuit and the span called booked each have a booking, and nothing else. The
// span one has a tree and two has two, and both are booked for March 1. Each role's name is a
// member's id.
fn is_allowed(user_id: Str, make_edit: fn(edit State)) -> Bool {
  var before = State {}
  for role in Role.all { before.roles.put(role.name, role) }
  before.species.put("willow", steady)
  before.circuits.put("north", north)
  before.circuits.put("booked", north)
  before.trim_bookings.put("booked", booking())
  before.spans.put("booked", span)
  before.visit_bookings.put("booked", booking())
  before.spans.put("s1", span)
  before.spans.put("s2", span)
  before.trees.put(("s1", "t"), willow())
  before.spans.put("s4", span)
  before.trees.put(("s4", "t"), with_readings("abc"))
  before.spans.put("s5", span)
  before.trees.put(("s5", "t"), felled(with_readings("abc")))
  booked_spans: List<Code> = ["one", "two"]
  for id in booked_spans {
    before.spans.put(id, span)
    before.visit_bookings.put(id, booking())
    before.trees.put((id, "t"), willow())
  }

  before.trees.put(("two", "other"), willow())
  before.landowners.put(("s2", "berg"), owner)
  before.refusals.put(("s2", "berg"), refusal())
  before.landowners.put(("s2", "lund"), owner)
  before.told.put(("s2", "lund"), Told { visit: letter("2027-01-31") })

  rank = if user_id == "admin" { access.admin_rank } else { 0 }
  var after = copy before, tx = saved_state.fake_tx(user_id, Moment.epoch(), rank)
  make_edit(edit after)
  saved_state.run_rules(before, after, edit tx)
  tx.broken_rule is none
}

fn who_may(make_edit: fn(edit State)) -> Text {
  ["", "crew", "forester", "planner", "admin"].filter(id => is_allowed(id, make_edit)).join(" ")
}

test "only the right staff change each table" {
  expect who_may(state => state.roles.put("new", :planner)) == "admin"
  expect who_may(state => state.species.put("oak", steady)) == "forester admin"
  expect who_may(state => state.circuits.put("south", north)) == "planner admin"
  expect who_may(state => state.spans.put("s3", span)) == "planner admin"
  expect who_may(state => state.landowners.put(("s1", "moe"), owner)) == "planner admin"
  expect who_may(state => state.trees.put(("s1", "t"), felled(willow()))) == "crew forester admin"
  expect who_may(state => state.refusals.remove(("s2", "berg"))) == "crew planner admin"
  expect who_may(state => state.trim_bookings.put("booked", booking("2027-03-02")))
    == "planner admin"
  expect who_may(state => state.trim_bookings.remove("booked")) == "planner admin"
  expect who_may(state => state.visit_bookings.put("s1", booking())) == "planner admin"
  expect who_may(state => state.visit_bookings.remove("booked")) == "planner admin"
  expect who_may(state => state.told.remove(("s2", "lund"))) == "planner admin"
}

test "no row is saved without what it belongs to" {
  expect who_may(state => state.spans.put("s1", Span { ..span, circuit: "east" })) == ""
  expect who_may(state => state.trees.put(("s3", "t"), willow())) == ""
  expect who_may(state => state.trees.put(("s1", "t"), Tree { ..willow(), species: "oak" })) == ""
  expect who_may(state => state.landowners.put(("s3", "moe"), owner)) == ""
  expect who_may(state => state.refusals.put(("s1", "moe"), refusal())) == ""
  expect who_may(state => state.trim_bookings.put("east", booking())) == ""
  expect who_may(state => state.visit_bookings.put("s3", booking())) == ""
  expect who_may(state => state.told.put(("booked", "moe"), Told { visit: letter() })) == ""
}

test "no row is removed while another belongs to it" {
  expect who_may(state => state.species.remove("willow")) == ""
  expect who_may(state => state.circuits.remove("north")) == ""
  expect who_may(state => state.circuits.remove("booked")) == ""
  expect who_may(state => state.spans.remove("booked")) == ""
  expect who_may(state => state.spans.remove("s1")) == ""
  expect who_may(state => state.spans.remove("s2")) == ""
  expect who_may(state => state.spans.remove("s5")) == ""
  expect who_may(state => state.landowners.remove(("s2", "berg"))) == ""
  expect who_may(state => state.landowners.remove(("s2", "lund"))) == ""
}

fn who_may_end_booking(on_span: Code, reading: Reading) -> Text {
  who_may(state => {
    state.trees.put((on_span, "new"), Tree { ..willow(), readings: [reading] })
    state.visit_bookings.remove("booked")
  })
}

test "a reading only lets crew end a booking if it's a cut on its span, from the day that it was made" {
  cut = willow().latest()
  expect who_may_end_booking("booked", cut) == "crew forester admin"
  expect who_may_end_booking("s1", cut) == "admin"
  expect who_may_end_booking("booked", Reading { ..cut, kind: :measurement }) == "admin"
  expect who_may_end_booking("booked", Reading { ..cut, on: date("2026-12-31") }) == "admin"
  expect who_may(state => {
    state.trees.put(("booked", "new"), willow())
    state.visit_bookings.put("booked", booking("2027-03-02"))
  }) == "admin"
}

fn who_may_end_by_felling(booked: Code, felled_span: Code, on: Str) -> Text {
  who_may(state => {
    state.trees.put((felled_span, "t"), Tree {
      ..willow(),
      felled: Felling { on: date(on), by: "cal" },
    })

    state.visit_bookings.remove(booked)
  })
}

test "a felling only lets crew end its own span's booking, from the booked day or by the last tree" {
  expect who_may_end_by_felling("one", "one", "2027-02-28") == "crew forester admin"
  expect who_may_end_by_felling("two", "two", each("2027-03-01", "2027-03-02"))
    == "crew forester admin"
  expect who_may_end_by_felling("two", "two", "2027-02-28") == "admin"
  expect who_may_end_by_felling("booked", "s1", "2027-03-01") == "admin"
}

// Fells the only tree on s1, and leaves that span booked for this day.
fn may_stay_booked(on: Str, has_other_tree: Bool) -> Bool {
  is_allowed("admin", state => {
    if has_other_tree { state.trees.put(("s1", "other"), willow()) }
    state.trees.put(("s1", "t"), felled(willow()))
    state.visit_bookings.put("s1", booking(on))
  })
}

test "a felling can only leave a visit booked for a later day, and with a tree still standing" {
  expect may_stay_booked("2027-01-07", true)
  expect not may_stay_booked(each("2027-01-05", "2027-01-06"), true)
  expect not may_stay_booked("2027-01-07", false)
}

test "a letter is only recorded for the day that's booked for its own method" {
  earlier = letter("2027-01-31")
  (known, fits) = each(
    (Told { visit: letter("2027-02-01") }, true),
    (Told { visit: earlier, circuit_trim: letter("2027-03-01") }, true),
    (Told { circuit_trim: letter("2027-03-01") }, false),
    (Told { visit: letter("2027-03-01") }, false),
    (Told { visit: earlier, circuit_trim: letter("2027-02-01") }, false),
  )

  expect not is_allowed("admin", state => state.told.put(("s2", "lund"), known))
  expect is_allowed("admin", state => {
    state.visit_bookings.put("s2", booking("2027-02-01"))
    state.trim_bookings.put("north", booking("2027-03-01"))
    state.told.put(("s2", "lund"), known)
  }) == fits
}

test "a landowner's name only changes if their letters go" {
  lund: (Code, Code) = ("s2", "lund")
  renamed = Landowner { ..owner, name: "Bo" }
  expect who_may(state => state.landowners.put(lund, renamed)) == ""
  expect who_may(state => state.landowners.put(lund, Landowner { ..owner, contact: "by phone" }))
    == "planner admin"
  expect who_may(state => {
    state.landowners.put(lund, renamed)
    state.told.remove(lund)
  }) == "planner admin"
}

fn may_become(tree: Tree, on_span: Code = "s4") -> Bool {
  is_allowed("admin", state => {
    state.species.put("oak", steady)
    state.trees.put((on_span, "t"), tree)
  })
}

test "readings can be added or withdrawn one at a time, but not replaced or reordered" {
  expect may_become(with_readings(each("abc", "abcd", "ab", "ac", "bc")))
  expect not may_become(with_readings(each("c", "a", "abd", "bcd", "acb", "ca", "ad", "dabc")))

  var altered = with_readings("abc")
  altered.readings[0].clearance_mm = 2
  expect not may_become(altered)
}

test "a correction can't lose a reading" {
  (ids, keeps_all) = each(("abc", true), ("bc", false))
  expect may_become(Tree { ..with_readings(ids), label: "renamed" }) == keeps_all
  expect may_become(Tree { ..with_readings(ids), species: "oak" }) == keeps_all
}

test "a tree can't be changed as it's felled, while it's felled or as it's restored" {
  same = with_readings("abc")
  expect may_become(felled(same)) and may_become(same, "s5")
  expect not may_become(felled(same, by: "someone else"), "s5")

  other = each(
    with_readings("abcd"),
    with_readings("ab"),
    Tree { ..same, label: "renamed" },
    Tree { ..same, species: "oak" },
  )
  expect not may_become(felled(other))
  expect not may_become(felled(other), "s5")
  expect not may_become(other, "s5")
}

test "only an admin can erase a tree, and only a felled one" {
  expect who_may(state => state.trees.remove(("s5", "t"))) == "admin"
  expect who_may(state => state.trees.remove(("s1", "t"))) == ""
}

test "a span can't take its trees with it" {
  id: Code = each("s1", "s5")
  expect who_may(state => {
    state.trees.remove((id, "t"))
    state.spans.remove(id)
  }) == ""
}

test "a span's and a tree's quotas can be reached, but not passed" {
  over = each(0, 1)
  fits = over == 0
  expect is_allowed("admin", state => state.trees.put(("s1", "t"), willow(200 + over))) == fits
  expect is_allowed(
    "admin",
    state => for i in 0..500 + over { state.trees.put(("s2", "{i}"), willow()) },
  ) == fits
  expect is_allowed(
    "admin",
    state => for i in 0..499 + over { state.trees.put(("s5", "{i}"), willow()) },
  ) == fits
  expect is_allowed(
    "admin",
    state => for i in 0..50 + over { state.landowners.put(("s1", "{i}"), owner) },
  ) == fits
}
