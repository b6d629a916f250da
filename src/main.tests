// Scenes run the real server beside an empty database, on a simulated network and clock. These are
// the steps that each module's scenes share.
import json
import server/db { Schema }
import server/scenarios { Reply, TestClient, anonymous, as_user }
import server/test_db

pub fn with_server(scene: fn()) {
  settings: [Str] = ["ADMIN_NAME=admin", "ADMIN_PASSWORD=admin-password"]
  test_db.run(main, database.Migrations.steps, settings: settings, scene)
}

pub fn try_login(name: Str, password: Str) -> Reply {
  anonymous().post("/api/login", json.object().put("name", name).put("password", password).finish())
}

pub fn logged_in(name: Str) -> TestClient {
  as_user(name).with_login(try_login(name, "{name}-password"))
}

pub fn try_hiring(staff: TestClient, name: Str, role: Str) -> Reply {
  body = json.object().put("name", name).put("password", "{name}-password").put("role", role)
  staff.post("/api/people", body.finish())
}

pub fn hired(name: Str, role: Str = "estimator") -> TestClient {
  expect try_hiring(logged_in("admin"), name, role).status() == 201
  logged_in(name)
}

// Adds a rate to the price list, and returns its id.
pub fn new_rate(name: Str, cents_per_sq_ft: Int) -> Int {
  body = json.object().put("name", name).put("cents_per_sq_ft", cents_per_sq_ft).finish()
  logged_in("admin").post("/api/rates", body).int_at("id")
}
