// These tests run the real server on a simulated network, disk and clock, from 2027-03-01.
import json
import server/scenarios { TestClient, anonymous, as_user }

fn with_server(scene: fn()) {
  scenarios.run(main, settings: ["ADMIN_NAME=admin", "ADMIN_PASSWORD=admin password"], scene)
}

fn log_in(name: Str) -> TestClient {
  as_user(name)
    .with_login(anonymous().post("/login", "name={name}&password={name}+password", :form))
}

// Returns the new member's id.
fn hire(admin: TestClient, name: Str, role: Str) -> Text {
  body = json.object().put("name", name).put("password", "{name} password").put("role", role)
  admin.post("/staff", body.finish()).text_at("id")
}

// This grows 100 mm a month, and twice that for six months after a cut.
const willow = `{"monthly_mm":[100,100,100,100,100,100,100,100,100,100,100,100],"extra_percent":100,"extra_months":6}`

test "a species needs twelve rates, none of them negative" with scenarios {
  with_server(() => {
    admin = log_in("admin")
    expect anonymous().put("/species/willow", willow).status() == 401
    expect admin.put("/species/willow", willow).int_at("monthly_mm.size") == 12
    expect admin.put("/species/willow", willow.replace("[100,", "[")).status() == 400
    expect admin.put("/species/willow", willow.replace("[100,", "[-1,")).status() == 400
  })
}

test "only a forester sets growth rates, and a change of role applies at once" with scenarios {
  with_server(() => {
    admin = log_in("admin")
    id = hire(admin, "fay", "crew")
    fay = log_in("fay")
    expect fay.put("/species/willow", willow).status() == 403
    expect fay.put("/staff/{id}", `{"role":"forester"}`).status() == 403
    expect admin.put("/staff/{id}", `{"role":"forester"}`).status() == 204
    expect fay.put("/species/willow", willow).status() == 200
    expect fay.get("/species").text_at("items.0.id") == "willow"

    expect admin.get("/staff").int_at("staff.size") == 2
    expect admin.delete("/staff/{id}").status() == 204
    expect fay.get("/species").status() == 401
    expect admin.delete("/staff/{admin.get("/staff").text_at("staff.0.id")}").status() == 404
  })
}

test "staff can replace the password that the admin gave them" with scenarios {
  with_server(() => {
    _ = hire(log_in("admin"), "cal", "crew")
    change = `{"old_password":"cal password","password":"only cal knows"}`
    expect log_in("cal").put("/password", change).status() == 200
    expect anonymous().post("/login", "name=cal&password=cal+password", :form).status() == 401
    expect anonymous().post("/login", "name=cal&password=only+cal+knows", :form).status() == 200
  })
}
