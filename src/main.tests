// These tests run the real server on a simulated network, disk and clock, from 2027-03-01.
import server/scenarios { TestClient, anonymous, as_user }

fn with_server(scene: fn()) {
  scenarios.run(main, settings: ["ADMIN_NAME=admin", "ADMIN_PASSWORD=admin password"], scene)
}

fn log_in(name: Str) -> TestClient {
  as_user(name)
    .with_login(anonymous().post("/login", "name={name}&password={name}+password", :form))
}

// This grows 100 mm a month, and twice that for six months after a cut.
const willow = `{"monthly_mm":[100,100,100,100,100,100,100,100,100,100,100,100],"extra_percent":100,"extra_months":6}`

test "a species needs twelve rates, none of them negative" with scenarios {
  with_server(() => {
    admin = log_in("admin")
    expect anonymous().put("/species/willow", willow).status() == 401
    expect admin.put("/species/willow", willow).int_at("monthly_mm.size") == 12
    expect admin.put("/species/willow", willow.replace("[100,", "[")).status() == 400
    expect admin.put("/species/willow", willow.replace("[100,", "[-1,")).status() == 400
  })
}
