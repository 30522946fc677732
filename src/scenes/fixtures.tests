// The data that several subjects' scenes start from.
import server/scenarios { TestClient, day, move_clock }
import ../main { with_server }
import ./requests {
  Circuit, add_tree, even, first_tree, hire, log_in, north, put_circuit, put_owner, put_span,
  willow,
}

// Runs a scene as the admin, on a server that knows willows and the circuit called north.
pub fn with_circuit(scene: fn(TestClient)) {
  with_server(() => {
    admin = log_in("admin")
    expect admin.put("/species/willow", willow).status() == 200
    expect admin.put("/circuits/north", north).status() == 200
    scene(admin)
  })
}

// Runs a scene as the admin on 2027-01-06, on a server that knows the species called even.
pub fn in_january(scene: fn(TestClient)) {
  with_server(() => {
    move_clock(day * -54)
    admin = log_in("admin")
    expect admin.put("/species/even", even).status() == 200
    scene(admin)
  })
}

// It's scheduled for 2028-01-07, and each day that it's brought forward costs 1.
pub const cheap_main = Circuit { last_trimmed_on: "2024-01-07", trim_cost: 1_461, notice_days: 30 }

// It's scheduled for 2030-01-07, and is too costly to bring forward.
pub const costly_main = Circuit {
  last_trimmed_on: "2026-01-07",
  trim_cost: 100_000,
  notice_days: 30,
}

// Runs a scene as a planner on Thursday 2027-01-07. The circuit called main has these spans, which
// each cost 200 to visit, and have one tree that crew measured today at this clearance.
fn on_thursday(circuit: Circuit, spans: [(Str, Int)], scene: fn(TestClient)) {
  in_january(admin => {
    for role in ["planner", "crew"] { _ = hire(admin, role, role) }
    move_clock(day)
    (planner, crew) = (log_in("planner"), log_in("crew"))
    put_circuit(planner, "main", circuit)
    for (span, clearance_mm) in spans {
      expect put_span(planner, span, "main", 200).status() == 200
      _ = add_tree(crew, span, "2027-01-07", clearance_mm)
    }

    scene(planner)
  })
}

// The spans a, b and c are due today, on February 6 and on March 8. The landowner x is on b, and y
// is on c.
pub fn on_main(scene: fn(TestClient)) {
  on_thursday(cheap_main, [("a", 3_000), ("b", 3_030), ("c", 3_060)], planner => {
    for (span, id) in [("b", "x"), ("c", "y")] { _ = put_owner(planner, span, id) }
    scene(planner)
  })
}

// What `this_year` gives as `on_main` begins.
pub const unbooked_plan: List<Text> = [
  "a visit 2027-01-07 null",
  "b circuit_trim 2027-02-06 null",
  "c circuit_trim 2027-02-06 null",
  "1661.00",
]

// The spans a, b and c are due on Friday March 5, Saturday March 6 and Monday March 8. The only
// landowner is x, on b.
pub fn due_around_weekend(scene: fn(TestClient)) {
  on_thursday(costly_main, [("a", 3_057), ("b", 3_058), ("c", 3_060)], planner => {
    _ = put_owner(planner, "b", "x")
    scene(planner)
  })
}

// The only span is a, which is due on March 8, and its landowner is x. The scene is also given the
// path of a's tree.
pub fn on_one_span(scene: fn(TestClient, Str)) {
  on_thursday(costly_main, [("a", 3_060)], planner => {
    _ = put_owner(planner, "a", "x", "Ola")
    scene(planner, first_tree(planner, "a"))
  })
}
