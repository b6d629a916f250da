import server/access_test { Customer }
import server/scenarios
import ./main { bedroom, hired, logged_in, new_rate, post_quote, room_json, with_server }

// The price list is the whole firm's, so it's made before any estimator comes.
const rate_id = 1

fn with_price_list(scene: fn()) {
  with_server(() => {
    expect new_rate("Steam", 35) == rate_id
    scene()
  })
}

fn set_up_estimator(name: Str) -> Customer {
  estimator = hired(name)
  rooms = [room_json("{name}'s den", rate_id, bedroom)]
  for _ in 0..2 {
    _ = post_quote(estimator, "{name}'s customer", rooms, "1 {name} Street")
  }

  form = "customer={name}&address={name}&name={name}&rate={rate_id}&corners=0,0+9,0+0,9"
  expect estimator.post("/quotes", form, :form).status() == 200
  expect estimator.post("/quotes", "{form}&save=true", :form).status() == 303
  found = estimator.get("/api/quotes?filter=total%3E1&sort=total&limit=1")
  _ = estimator.get("/api/quotes?filter=total%3E1&sort=total&after={found.text_at("next")}")
  Customer {
    people: [estimator],
    staff: [logged_in("admin")],
    staff_only: ["/api/people/*", "POST PUT DELETE /api/rates/*"],
  }
}

// This finds each route by itself, including new ones, and fails if one estimator can see or change
// another's data.
test "each route keeps estimators apart" with scenarios {
  set_time_limit(5m)
  access_test.run(with_price_list, set_up_estimator, [
    :shared("GET /login"),
    :shared("GET /password"),
    :untested("POST /api/password"),  // It ends the caller's session. people.tests has its scene.
    :shared_reply("GET /api/rates"),
    :shared_reply("GET /quotes/new"),
    :shared_input("POST /quotes", "rate"),
    :shared_input("POST /api/quotes", "rate_id"),
  ])
}
