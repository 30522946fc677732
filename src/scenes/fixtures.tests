// The data that several subjects' scenes start from.
import server/scenarios { TestClient, day, move_clock }
import ../main { with_server }
import ./requests {
  add_tree_on_a, even, farmer, hire, log_in, new_tree, north, put_distant_main, put_main, put_owner,
  put_span, record, willow,
}

// Runs a scene as the admin, on a server that knows willows and the circuit called north.
pub fn with_circuit(scene: fn(TestClient)) {
  with_server(() => {
    admin = log_in("admin")
    expect admin.put("/species/willow", willow).status() == 200
    expect admin.put("/circuits/north", north).status() == 200
    scene(admin)
  })
}

// Runs a scene as the admin on 2027-01-06, on a server that knows the species called even.
pub fn in_january(scene: fn(TestClient)) {
  with_server(() => {
    move_clock(day * -54)
    admin = log_in("admin")
    expect admin.put("/species/even", even).status() == 200
    scene(admin)
  })
}

// Runs a scene as a planner on 2027-01-07. The circuit called main is scheduled for 2028-01-07, and
// each day that it's brought forward costs 1. Its spans a, b and c are due today, on February 6 and
// on March 8. The landowner x is on b, and y is on c.
pub fn on_main(scene: fn(TestClient)) {
  in_january(admin => {
    for role in ["planner", "crew"] { _ = hire(admin, role, role) }
    move_clock(day)
    (planner, crew) = (log_in("planner"), log_in("crew"))
    put_main(planner)
    for (span, clearance_mm) in [("a", 3_000), ("b", 3_030), ("c", 3_060)] {
      expect put_span(planner, span, "main", 200).status() == 200
      tree = new_tree("2027-01-07", clearance_mm).replace("willow", "even")
      expect crew.post("/spans/{span}/trees", tree).status() == 201
    }

    for path in ["b/landowners/x", "c/landowners/y"] {
      expect planner.put("/spans/{path}", farmer).status() == 200
    }

    scene(planner)
  })
}

pub const unbooked_plan: List<Text> = [
  "a visit 2027-01-07 null",
  "b circuit_trim 2027-02-06 null",
  "c circuit_trim 2027-02-06 null",
  "1661.00",
]

// Runs a scene as `on_main` does, on Thursday 2027-01-07. Here main's trim is too costly to bring
// forward, and a, b and c are due on Friday March 5, Saturday March 6 and Monday March 8. The only
// landowner is x, on b.
pub fn due_around_weekend(scene: fn(TestClient)) {
  on_main(planner => {
    put_distant_main(planner)
    for (span, clearance_mm) in [("a", 3_057), ("b", 3_058)] {
      record(span, "measurement", "2027-01-07", clearance_mm)
    }

    expect planner.delete("/spans/c/landowners/y").status() == 204
    scene(planner)
  })
}

// Runs a scene as `on_main` does, on Thursday 2027-01-07. Here main's trim is too costly to bring
// forward, and its only span is a, which is due on March 8. The landowner x is on a. The scene is
// also given the path of a's tree.
pub fn on_one_span(scene: fn(TestClient, Str)) {
  in_january(admin => {
    for role in ["planner", "crew"] { _ = hire(admin, role, role) }
    move_clock(day)
    planner = log_in("planner")
    put_distant_main(planner)
    expect put_span(planner, "a", "main", 200).status() == 200
    _ = put_owner(planner, "x", "Ola")
    scene(planner, add_tree_on_a(3_060))
  })
}
