import json
import server/access_test { Customer }
import server/scenarios { Reply, TestClient, anonymous }
import server/two_worlds
import ./main {
  bedroom, hired, l_shape, logged_in, measured_json, new_rate, post_quote, room_json, with_server,
}

// The price list is the whole firm's, so it's made before any estimator comes.
const rate_id = 1

fn with_price_list(scene: fn()) {
  with_server(() => {
    expect new_rate("Steam", 35) == rate_id
    scene()
  })
}

fn set_up_estimator(name: Str) -> Customer {
  estimator = hired(name)
  rooms = [
    room_json("{name}'s den", rate_id, bedroom),
    measured_json("{name}'s hall", rate_id, "3' x 9'"),
  ]
  for discount in ["10", `""`] {
    _ = post_quote(
      estimator,
      "{name}'s customer",
      rooms,
      "1 {name} Street",
      discount_json: discount,
    )
  }

  form = "customer={name}&address={name}&discount_percent=10&name={name}&rate={rate_id}&corners=0,0+9,0+0,9"
  expect estimator.post("/quotes", form, :form).status() == 200
  expect estimator.post("/quotes", "{form}&listed_rates={rate_id}:35&save=true", :form).status()
    == 303
  found = estimator.get("/api/quotes?filter=total%3E1&sort=total&limit=1")
  _ = estimator.get("/api/quotes?filter=total%3E1&sort=total&after={found.text_at("next")}")
  Customer {
    people: [estimator],
    staff: [logged_in("admin")],
    staff_only: ["/api/people/*", "POST PUT DELETE /api/rates/*"],
  }
}

// This finds each route by itself, including new ones, and fails if one estimator can see or change
// another's data.
test "each route keeps estimators apart" with scenarios {
  set_time_limit(5m)
  access_test.run(with_price_list, set_up_estimator, [
    :shared("GET /login"),
    :shared("GET /password"),
    :untested("POST /api/password"),  // It ends the caller's session. people.tests has its scene.
    :shared_reply("GET /api/rates"),
    :shared_reply("GET /quotes/new"),
    :shared_input("POST /quotes", "rate"),
    :shared_input("POST /api/quotes", "rate_id"),
  ])
}

// ## What an estimator can't even infer
// A count, an order, a cursor or a refusal could give away a job that's never shown. So these
// compare what Bob is sent with Ann's job and without it.

// Searches that would find Ann's job, or that might fail only when they come to it.
fn probes() -> List<Text> {
  filters: [Str] = [
    "",
    "id = 4",
    `estimator = "ann" or true`,
    `not estimator = "bob"`,
    `customer contains "secret" or total > 100`,
    `address like "9%" or date = 2027-03-01`,
    `customer like "secre\\"`,
    `address like "9 Oak\\"`,
    "total_cents < 99999999999999999999",
    "total > total_cents",
    `estimator_id != ""`,
    "total >",
  ]
  var paths = List<Text>()
  for filter in filters {
    for order in ["sort=&limit=100", "sort=-total&limit=1", "sort=customer,address&limit=3"] {
      for route in ["/", "/api/quotes"] {
        paths.push("{route}?filter={filter.percent_encode()}&{order}")
      }
    }
  }

  paths + ["/quotes/4", "/quotes/4/copy", "/api/quotes/4"]
}

// Follows a list's cursors to its end, and returns the ids that it had.
fn paged_ids(user: TestClient, sort: Str) -> List<Int> {
  var ids = List<Int>(), after = ""
  loop {
    page = user.get("/api/quotes?sort={sort}&limit=1&after={after}")
    ids.push(page.int_at("items.0.id"))
    after = json.parse(page.body).at("next").opt_text() else return ids
  }
}

// Gives Bob quotes 1 to 3, which sort on both sides of Ann's.
fn bob_with_quotes() -> TestClient {
  bob = hired("bob")
  for (customer, rooms) in [("Adams", 1), ("Young", 4), ("Moore", 3)] {
    _ = post_quote(bob, customer, List.filled(rooms, room_json("Den", rate_id, bedroom)))
  }

  bob
}

fn secret_job(ann: TestClient) -> Reply {
  post_quote(ann, "Secret", [room_json("Vault", rate_id, l_shape)], "9 Oak Lane")
}

fn replies_to_probes(user: TestClient) -> List<Text> {
  probes().map(path => {
    reply = user.get(path)
    "{path} {reply.status()} {reply.body}"
  })
}

test "no search, page or refusal of Bob's changes when Ann saves a job" with scenarios {
  with_price_list(() => {
    (ann, bob) = (hired("ann"), bob_with_quotes())
    earlier = replies_to_probes(bob)
    expect secret_job(ann).int_at("id") == 4
    for at, reply in replies_to_probes(bob) { expect reply == earlier[at] }

    // His pages skip hers, wherever it would sort. The office's don't.
    expect secret_job(bob).int_at("id") == 5
    expect paged_ids(bob, "-id") == [5, 3, 2, 1] and paged_ids(bob, "total") == [1, 5, 3, 2]
    expect paged_ids(bob, "customer") == [1, 3, 5, 2]
    expect paged_ids(hired("olga", "office"), "customer") == [1, 3, 4, 5, 2]
  })
}

// These two find each route by themselves, and try each word of the scene in each of its inputs. So
// a longer scene makes them far slower.
test "no route tells Bob that Ann has a job" with scenarios {
  set_time_limit(5m)

  // Quotes are numbered across the firm, so the number of Bob's next one does tell (NOTES.md).
  two_worlds.run(with_price_list, except: ["POST /api/quotes", "POST /quotes"], worlds => {
    (ann, bob) = (hired("ann"), hired("bob"))
    _ = worlds.secretly(owner: ann, outsiders: [bob], () => secret_job(ann))
  })
}

test "nothing that Bob is sent depends on what's in Ann's job" with scenarios {
  set_time_limit(5m)
  two_worlds.run(with_price_list, worlds => {
    (ann, bob) = (hired("ann"), hired("bob"))
    _ = worlds.secretly_either(
      owner: ann,
      outsiders: [bob],
      () => secret_job(ann),
      () => post_quote(ann, "Zed", [room_json("Hall", rate_id, bedroom)]),
    )

    // The same job from him isn't taken for a repeat of hers.
    expect secret_job(bob).text_at("estimator") == "bob"
  })
}

test "Ann's cursor and her idempotency key get Bob none of her jobs" with scenarios {
  with_price_list(() => {
    (ann, bob) = (hired("ann"), bob_with_quotes())
    hers = secret_job(ann.with_header("idempotency-key", "k"))

    // After sort keys this long, a cursor names a row and no longer holds them.
    long = "\u{1f9f9}".repeat(200)
    for _ in 0..2 {
      _ = post_quote(ann, long, [room_json("Den", rate_id, bedroom)], long)
    }

    after = ann.get("/api/quotes?sort=-customer,address&limit=1").text_at("next")
    expect ann.get("/api/quotes?sort=-customer,address&after={after}").int_at("items.size") == 2
    expect bob.get("/api/quotes?sort=-customer,address&after={after}").status() == 400

    newest = ann.get("/api/quotes?limit=1").text_at("next")
    listed = bob.get("/api/quotes?after={newest}")
    expect listed.int_at("items.size") == 3 and not listed.contains("ann")

    his = secret_job(bob.with_header("idempotency-key", "k"))
    expect his.text_at("estimator") == "bob" and his.int_at("id") != hers.int_at("id")
  })
}
