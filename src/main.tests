// Scenes run the real server beside an empty database, on a simulated network and clock. These are
// the steps that each module's scenes share.
import json
import server/db { Schema }
import server/scenarios { BrowserClient, Reply, TestClient, anonymous, as_user }
import server/test_db

pub const server_settings: [Str] = [
  "ADMIN_NAME=admin",
  "ADMIN_PASSWORD=admin-password",
  "FIRM_NAME=Spotless & Co",
  "TZ=PST8",
]

pub fn with_server(scene: fn()) {
  test_db.run(main, database.Migrations.steps, settings: server_settings, scene)
}

pub fn try_login(name: Str, password: Str) -> Reply {
  anonymous().post("/api/login", json.object().put("name", name).put("password", password).finish())
}

pub fn logged_in(name: Str) -> TestClient {
  as_user(name).with_login(try_login(name, "{name}-password"))
}

pub fn try_hiring(staff: TestClient, name: Str, role: Str) -> Reply {
  body = json.object().put("name", name).put("password", "{name}-password").put("role", role)
  staff.post("/api/people", body.finish())
}

pub fn hired(name: Str, role: Str = "estimator") -> TestClient {
  expect try_hiring(logged_in("admin"), name, role).status() == 201
  logged_in(name)
}

// A browser that has signed in on the page.
pub fn browser_of(name: Str) -> BrowserClient {
  var browser = anonymous().with_cookies()
  expect browser.post("/login", "name={name}&password={name}-password").status() == 200
  browser
}

fn rate_json(name: Str, cents_per_sq_ft: Int) -> Text {
  json.object().put("name", name).put("cents_per_sq_ft", cents_per_sq_ft).finish()
}

// Adds a rate to the price list, and returns its id.
pub fn new_rate(name: Str, cents_per_sq_ft: Int) -> Int {
  logged_in("admin").post("/api/rates", rate_json(name, cents_per_sq_ft)).int_at("id")
}

pub fn try_setting_rate(staff: TestClient, id: Int, name: Str, cents_per_sq_ft: Int) -> Reply {
  staff.put("/api/rates/{id}", rate_json(name, cents_per_sq_ft))
}

pub fn set_rate(id: Int, name: Str, cents_per_sq_ft: Int) {
  expect try_setting_rate(logged_in("admin"), id, name, cents_per_sq_ft).status() == 200
}

// 10 by 12 feet.
pub const bedroom: [(Int, Int)] = [(0, 0), (120, 0), (120, 144), (0, 144)]

// 15 by 20 feet, less a corner of 5 by 8.
pub const l_shape: [(Int, Int)] = [(0, 0), (180, 0), (180, 144), (120, 144), (120, 240), (0, 240)]

pub const bow_tie: [(Int, Int)] = [(0, 0), (120, 144), (120, 0), (0, 144)]

pub fn room_json(name: Str, rate_id: Int, points: [(Int, Int)]) -> Text {
  corners = points.map(((x, y)) => "\{\"x\":{x},\"y\":{y}}").join(",")
  "\{\"name\":{json.quote(name)},\"rate_id\":{rate_id},\"corners\":[{corners}]}"
}

pub fn measured_json(name: Str, rate_id: Int, measured: Str) -> Text {
  json.object().put("name", name).put("rate_id", rate_id).put("measured", measured).finish()
}

// Measurements, each with its corners, its square inches and its price at 35 cents.
pub const measured_rooms: [(Str, Str, Int, Int)] = [
  (`10'6" x 12'`, "0,0 126,0 126,144 0,144", 18_144, 4410),
  ("126in×12FT", "0,0 126,0 126,144 0,144", 18_144, 4410),
  ("10’ 6 X 12′", "0,0 126,0 126,144 0,144", 18_144, 4410),
  (`right 15', up 10', left 5', up 4'6", left 10', down 14'6"`, l_corners, 28_080, 6825),
  (`right 15', up 10', left 5', up 4'6", left 10', close`, l_corners, 28_080, 6825),
  (`right 15', up 10', left 5', up 4'6", left 10', down 14'6", close`, l_corners, 28_080, 6825),
  ("R12' U10' L2' L2'+U2' L4' D2'+L2' L2' D10'", bay_corners, 19_008, 4620),
]

const l_corners: Str = "0,0 180,0 180,120 120,120 120,174 0,174"
const bay_corners: Str = "0,0 144,0 144,120 120,120 96,144 48,144 24,120 0,120"

// Measurements that are rejected, each with its code and words from the reason.
pub const rejected_measurements: [(Str, Str, Str)] = [
  (
    `right 12', up 10', left 11'9", down 9'`,
    "not_closed",
    "the walls end 3\u{2033} right and 1\u{2032} up from where they began",
  ),
  (
    `right 12', up 10', left 12'3", down 10'`,
    "not_closed",
    "the walls end 3\u{2033} left from where they began",
  ),
  (
    "right 10', up 10', left 5', down 12', left 5', up 2'",
    "edges_cross",
    "wall 1 (right 10') crosses wall 4 (down 12')",
  ),
  ("R10' L5' U5' close", "edges_touch", "wall 1 (R10') touches wall 3 (U5')"),
  ("R10' close", "too_few_corners", "an outline needs at least 3 corners"),
  ("10 x 12", "bad_measurement", `with its unit, such as 10', 126" or 10'6", but found "10"`),
  ("10.5' x 12'", "bad_measurement", `but found "10.5'"`),
  (`10'12" x 12'`, "bad_measurement", `0 to 11 inches after the feet, but found "10'12""`),
  ("0' x 12'", "bad_measurement", `more than zero, but found "0'"`),
  ("9000' x 1'", "bad_measurement", `within 100,000 inches of the start, but found "9000'"`),
  ("R10'+L2' U5' close", "bad_measurement", `but found "R10'+L2'"`),
  ("R10' U5' close L2'", "bad_measurement", `nothing after close, but found "L2'"`),
  ("R10' U5'\0 close", "bad_measurement", "expected a length"),
]

pub fn post_quote(
  estimator: TestClient,
  customer: Str,
  rooms: [Text],
  address: Str = "1 Elm Street",
  discount_json: Str? = none,
) -> Reply {
  var heading = "\"customer\":{json.quote(customer)},\"address\":{json.quote(address)}"
  if discount_json is some(value) { heading.add(",\"discount_percent\":{value}") }
  estimator.post("/api/quotes", "\{{heading},\"rooms\":[{rooms.join(",")}]}")
}

// The dollar amounts that come straight after this tag, in cents, and in order down the page.
pub fn amounts_after(tag: Str, page: Str) -> List<Int> {
  page.split_text("{tag}$").list()[1..].map(rest => {
    rest.cut('<').0.replace(",", "").replace(".", "").to_int() else panic("that's an amount")
  })
}

// A job of rooms that are given by their sizes, at rate 1, and what it costs at 35 cents.
pub data Offer {
  sizes: List<Text>,
  percent: Int,
  full_prices: List<Int>,
  prices: List<Int>,
  total: Int,
  saving: Int,
}

pub const ten_off: Offer = Offer {
  sizes: ["10' x 12'", `10'6" x 12'`],
  percent: 10,
  full_prices: [4200, 4410],
  prices: [3780, 3969],
  total: 7749,
  saving: 861,
}

pub const offers: List<Offer> = [
  ten_off,
  Offer { ..ten_off, percent: 100, prices: [0, 0], total: 0, saving: 8610 },
  Offer { ..ten_off, percent: 0, prices: [4200, 4410], total: 8610, saving: 0 },
  Offer {
    sizes: [`10'6" x 12'`],
    percent: 15,
    full_prices: [4410],
    prices: [3749],
    total: 3749,
    saving: 661,
  },

  // Each of these alone would round up to $37.49.
  Offer {
    sizes: [`10'6" x 12'`, `10'6" x 12'`],
    percent: 15,
    full_prices: [4410, 4410],
    prices: [3749, 3748],
    total: 7497,
    saving: 1323,
  },
]

pub fn Offer.rooms_json(self) -> List<Text> { @sizes.map(size => measured_json("Den", 1, size)) }

pub fn Offer.expect_reply(self, reply: Reply) {
  for at, price in @prices {
    expect reply.int_at("rooms.{at}.price_cents") == price
    expect reply.int_at("rooms.{at}.full_price_cents") == @full_prices[at]
  }

  expect reply.int_at("total_cents") == @total and reply.int_at("saving_cents") == @saving
  expect reply.int_at("discount_percent") == @percent
}
