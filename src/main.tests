// Scenes run the real server beside an empty database, on a simulated network and clock. These are
// the steps that each module's scenes share.
import json
import server/db { Schema }
import server/scenarios { BrowserClient, Reply, TestClient, anonymous, as_user }
import server/test_db

pub fn with_server(scene: fn()) {
  settings: [Str] = [
    "ADMIN_NAME=admin",
    "ADMIN_PASSWORD=admin-password",
    "FIRM_NAME=Spotless & Co",
    "TZ=PST8",
  ]
  test_db.run(main, database.Migrations.steps, settings: settings, scene)
}

pub fn try_login(name: Str, password: Str) -> Reply {
  anonymous().post("/api/login", json.object().put("name", name).put("password", password).finish())
}

pub fn logged_in(name: Str) -> TestClient {
  as_user(name).with_login(try_login(name, "{name}-password"))
}

pub fn try_hiring(staff: TestClient, name: Str, role: Str) -> Reply {
  body = json.object().put("name", name).put("password", "{name}-password").put("role", role)
  staff.post("/api/people", body.finish())
}

pub fn hired(name: Str, role: Str = "estimator") -> TestClient {
  expect try_hiring(logged_in("admin"), name, role).status() == 201
  logged_in(name)
}

// A browser that has signed in on the page.
pub fn browser_of(name: Str) -> BrowserClient {
  var browser = anonymous().with_cookies()
  expect browser.post("/login", "name={name}&password={name}-password").status() == 200
  browser
}

// Adds a rate to the price list, and returns its id.
pub fn new_rate(name: Str, cents_per_sq_ft: Int) -> Int {
  body = json.object().put("name", name).put("cents_per_sq_ft", cents_per_sq_ft).finish()
  logged_in("admin").post("/api/rates", body).int_at("id")
}

// 10 by 12 feet.
pub const bedroom: [(Int, Int)] = [(0, 0), (120, 0), (120, 144), (0, 144)]

// 15 by 20 feet, less a corner of 5 by 8.
pub const l_shape: [(Int, Int)] = [(0, 0), (180, 0), (180, 144), (120, 144), (120, 240), (0, 240)]

pub const bow_tie: [(Int, Int)] = [(0, 0), (120, 144), (120, 0), (0, 144)]

pub fn room_json(name: Str, rate_id: Int, points: [(Int, Int)]) -> Text {
  corners = points.map(((x, y)) => "\{\"x\":{x},\"y\":{y}}").join(",")
  "\{\"name\":{json.quote(name)},\"rate_id\":{rate_id},\"corners\":[{corners}]}"
}

pub fn post_quote(
  estimator: TestClient,
  customer: Str,
  rooms: [Text],
  address: Str = "1 Elm Street",
) -> Reply {
  heading = "\"customer\":{json.quote(customer)},\"address\":{json.quote(address)}"
  estimator.post("/api/quotes", "\{{heading},\"rooms\":[{rooms.join(",")}]}")
}
