// Staff accounts, and adding and removing admins.
import json
import tasks
import server/scenarios { Reply, anonymous, checkpoint, day, move_clock, power_loss, start }
import ../main { before_first_start, with_old_admins, with_server }
import ./fixtures { costly_main, in_january }
import ./requests { book, hire, lines_at, log_in, put_circuit, try_login, willow }

test "only a forester sets growth rates, and a change of role applies at once" with scenarios {
  with_server(() => {
    admin = log_in("admin")
    id = hire(admin, "fay", "crew")
    fay = log_in("fay")
    expect fay.put("/species/willow", willow).status() == 403
    expect fay.put("/staff/{id}", `{"role":"forester"}`).status() == 403
    expect admin.put("/staff/{id}", `{"role":"forester"}`).status() == 204
    expect fay.put("/species/willow", willow).status() == 200
    expect fay.get("/species").text_at("items.0.id") == "willow"

    expect admin.get("/staff").int_at("staff.size") == 2
    expect admin.delete("/staff/{id}").status() == 204
    expect fay.get("/species").status() == 401
    expect admin.delete("/staff/{admin.get("/staff").text_at("staff.0.id")}").status() == 403
  })
}

fn start_with_admin(name: Str) {
  start(["ADMIN_NAME={name}", "ADMIN_PASSWORD={name} password"])
}

fn staff_path(name: Str) -> Text { "/staff/{try_login(name).text_at("id")}" }

test "an admin can remove an earlier one for good, but not themselves or a later one"
    with scenarios {
  before_first_start(() => {
    // Starting with an earlier admin's name again doesn't make them the latest.
    for name in ["first", "second", "first"] { start_with_admin(name) }
    (first, second) = (log_in("first"), log_in("second"))
    expect first.delete(staff_path("second")).status() == 403
    expect first.delete(staff_path("first")).status() == 403
    expect second.delete(staff_path("second")).status() == 403
    expect second.put(staff_path("first"), `{"role":"crew"}`).status() == 404

    path = staff_path("first")
    expect second.delete(path).status() == 204
    expect second.delete(path).status() == 404
    expect first.get("/species").status() == 401
    expect try_login("first").status() == 401

    power_loss()
    start_with_admin(each("first", "First"))
    expect first.get("/species").status() == 401
    expect try_login("first").status() == 401
    _ = hire(second, "cal", "crew")
    expect lines_at(second.get("/staff"), "staff", ["name", "role"]) == ["second admin", "cal crew"]
  })
}

test "the accounts that a removed admin added still work" with scenarios {
  in_january(admin => {
    move_clock(day)
    put_circuit(admin, "main", costly_main, ["a"])
    _ = hire(admin, "pat", "planner")

    start_with_admin("boss")
    boss = log_in("boss")
    expect boss.delete(staff_path("admin")).status() == 204
    expect lines_at(boss.get("/staff"), "staff", ["name", "role"]) == ["pat planner", "boss admin"]
    book(log_in("pat"), "/spans/a", "2027-02-01")
  })
}

// Tries `name` with the password that `start_with_admin` gives to `started_as`.
fn try_admin_login(name: Str, started_as: Str) -> Reply {
  body = json.object().put("name", name).put("password", "{started_as} password")
  anonymous().post("/login", body.finish())
}

test "a removed admin stays out under another spelling of a name that isn't ASCII" with scenarios {
  (name, other) = each(("Åsa", "åsa"), ("Åsa", "ÅSA"), ("Åsa", "A\u{30a}sa"), ("José", "JOSÉ"))
  before_first_start(() => {
    for admin in [name, "boss", name] { start_with_admin(admin) }
    boss = log_in("boss")
    expect boss.delete(staff_path(name)).status() == 204

    since = checkpoint()
    start_with_admin(other)
    expect since.was_logged("ADMIN_NAME adds nobody, because it isn't ASCII")
    for spelling in [name, other] { expect try_admin_login(spelling, other).status() == 401 }
    expect lines_at(boss.get("/staff"), "staff", ["name"]) == ["boss"]

    start_with_admin("chief")
    expect log_in("chief").delete(staff_path("boss")).status() == 204
  })
}

test "a later admin is shown with the same role as the first" with scenarios {
  with_server(() => {
    _ = hire(log_in("admin"), "cal", "crew")
    start_with_admin("second")
    expect ["cal", "admin", "second"].map(name => try_login(name).int_at("role")) == [0, 1, 1]

    change = `{"old_password":"second password","password":"a new password"}`
    expect log_in("second").put("/password", change).int_at("role") == 1
  })
}

test "admins from an earlier release can't remove each other, and a new one can remove them"
    with scenarios {
  old_admins = ["ANN=ann", "ANN_PASSWORD=ann password", "BO=bo", "BO_PASSWORD=bo password"]
  with_old_admins(old_admins, () => {
    start_with_admin("cy")
    expect log_in("ann").delete(staff_path("bo")).status() == 403
    expect log_in("bo").delete(staff_path("ann")).status() == 403
    for name in ["ann", "bo"] { expect log_in("cy").delete(staff_path(name)).status() == 204 }
  })
}

// Each row has ways of writing a part of a name, which a login may or may not tell apart.
table Part | spellings: List<Text> {
  plain    | ["a", "A", "\u{ff41}"]
  ring     | ["å", "Å", "a\u{30a}", "A\u{30a}", "\u{212b}"]
  stroke   | ["ø", "Ø"]
  kelvin   | ["k", "K", "\u{212a}"]
  sharp    | ["ss", "SS", "ß", "ẞ", "ſs"]
  dotted   | ["i", "I", "İ", "ı"]
  sigma    | ["σ", "ς", "Σ"]
  hangul   | ["한", "\u{1112}\u{1161}\u{11ab}"]
}

table Padding | text: Str {
  bare        | ""
  space       | " "
  tab         | "\t"
  no_break    | "\u{a0}"
}

type Parts = List<Part> where 1 <= it.size <= 3
type Pick = Int where 0 <= it <= 5
type Spelling = [Pick; 3]

fn spell(parts: Parts, picks: Spelling) -> Text {
  List.filled_by(parts.size, i => parts[i].spellings[picks[i] % parts[i].spellings.size]).join("")
}

// The admin is added as by an earlier release, which took any name and kept no record of its own.
test "no restart lets anyone log in as a removed admin" (
  parts: Parts,
  first: Spelling,
  others: [(Spelling, Padding); 4],
) with scenarios {
  set_time_limit(5m)
  name = spell(parts, first)
  old_admin = ["ANN={name}", "ANN_PASSWORD={name} password"]
  with_old_admins(old_admin, () => {
    start_with_admin("boss")
    expect log_in("boss").delete(staff_path(name)).status() == 204
    for (picks, padding) in others {
      other = spell(parts, picks) + padding.text
      start_with_admin(other)
      expect try_admin_login(name, other).status() == 401
    }
  })
}

test "when every admin tries to remove every admin at once, just the latest is left"
    with scenarios {
  set_time_limit(5m)
  with_server(() => {
    names = ["admin", "second", "third"]
    for name in names[1..] { start_with_admin(name) }
    (admins, paths) = (names.map(name => log_in(name)), names.map(name => staff_path(name)))
    _ = simulate(only: [], () => tasks.map_index(9, i => admins[i / 3].delete(paths[i % 3])))
    expect lines_at(admins[2].get("/staff"), "staff", ["name", "role"]) == ["third admin"]
  })
}

test "staff can replace the password that the admin gave them" with scenarios {
  with_server(() => {
    _ = hire(log_in("admin"), "cal", "crew")
    change = `{"old_password":"cal password","password":"only cal knows"}`
    expect log_in("cal").put("/password", change).status() == 200
    expect anonymous().post("/login", "name=cal&password=cal+password", :form).status() == 401
    expect anonymous().post("/login", "name=cal&password=only+cal+knows", :form).status() == 200
  })
}
