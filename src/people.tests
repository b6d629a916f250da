import server/scenarios { TestClient, as_user, start }
import ./main {
  bedroom, try_hiring, hired, logged_in, new_rate, post_quote, room_json, try_login, with_server,
}

with scenarios

test "an estimator signs in with their password, and signs out" {
  with_server(() => {
    ann = hired("ann")
    expect try_login("ann", "ann-password").text_at("role") == "estimator"
    expect try_login("ann", "bob-password").status() == 401
    expect ann.post("/api/logout", "").status() == 204
    expect ann.get("/api/rates").status() == 401
  })
}

test "only staff add people, and not above their own rank" {
  with_server(() => {
    (ann, olga) = (hired("ann"), hired("olga", "office"))
    expect try_hiring(ann, "bob", "estimator").status() == 403
    expect try_hiring(olga, "bob", "admin").status() == 403
    expect try_hiring(olga, "bob", "estimator").status() == 201
    expect try_hiring(olga, "Bob", "estimator").status() == 409
    expect olga.get("/api/people").int_at("items.size") == 4
    expect ann.get("/api/people").status() == 403
  })
}

test "a new password needs the old one, and ends the other sessions" {
  with_server(() => {
    (ann, other) = (hired("ann"), logged_in("ann"))
    expect ann.post("/api/password", `{"old_password":"a guess","password":"only ann knows"}`)
        .status()
      == 403
    changed =
      ann.post("/api/password", `{"old_password":"ann-password","password":"only ann knows"}`)
    expect as_user("ann").with_login(changed).get("/api/rates").status() == 200
    expect other.get("/api/rates").status() == 401
    expect try_login("ann", "only ann knows").status() == 200
  })
}

test "the office resets an estimator's password, but not the admin's" {
  with_server(() => {
    (ann, olga) = (hired("ann"), hired("olga", "office"))
    people = olga.get("/api/people")
    (admin_id, ann_id) = (people.text_at("items.0.id"), people.text_at("items.1.id"))
    body = `{"password":"a fresh start"}`
    expect olga.put("/api/people/{admin_id}/password", body).status() == 403
    expect olga.put("/api/people/{ann_id}/password", body).status() == 204
    expect ann.get("/api/rates").status() == 401
    expect try_login("ann", "a fresh start").status() == 200
  })
}

test "someone who is disabled is signed out, and stays out until they're enabled" {
  with_server(() => {
    (ann, admin) = (hired("ann"), logged_in("admin"))
    path = "/api/people/{admin.get("/api/people").text_at("items.1.id")}/disabled"
    expect admin.put(path, `{"disabled":true}`).status() == 204
    expect ann.get("/api/rates").status() == 401
    expect try_login("ann", "ann-password").status() == 403
    expect admin.put(path, `{"disabled":false}`).status() == 204
    expect try_login("ann", "ann-password").status() == 200
  })
}

// ## Shutting out an admin

// The path of someone's account, as a member of staff finds it.
fn path_of(staff: TestClient, name: Str) -> Text {
  people = staff.get("/api/people")
  for at in 0..people.int_at("items.size") {
    if people.text_at("items.{at}.name") == name {
      return "/api/people/{people.text_at("items.{at}.id")}"
    }
  }

  panic("they have an account")
}

fn disable(staff: TestClient, name: Str) -> Int {
  staff.put("{path_of(staff, name)}/disabled", `{"disabled":true}`).status()
}

fn reset(staff: TestClient, name: Str) -> Int {
  staff.put("{path_of(staff, name)}/password", `{"password":"a fresh start"}`).status()
}

test "the admin whom ADMIN_NAME names shuts out other admins, until a restart names another" {
  with_server(() => {
    (admin, olga) = (logged_in("admin"), hired("olga", "office"))
    (bob, cy) = (hired("bob", "admin"), hired("cy", "admin"))
    made = post_quote(admin, "Smith", [room_json("Den", new_rate("Steam", 35), bedroom)])
    for staff in [bob, olga] {
      for name in ["admin", "cy"] {
        expect disable(staff, name) == 403 and reset(staff, name) == 403
      }
    }

    expect disable(admin, "admin") == 403
    expect disable(admin, "bob") == 204
    expect bob.get("/api/quotes").status() == 401
    expect try_login("bob", "bob-password").status() == 403
    expect reset(admin, "cy") == 204 and cy.get("/api/quotes").status() == 401
    expect try_login("cy", "cy-password").status() == 401
    expect try_login("cy", "a fresh start").status() == 200

    start(["ADMIN_NAME=dee", "ADMIN_PASSWORD=dee-password"])
    expect disable(admin, "cy") == 403 and disable(admin, "dee") == 403
    dee = logged_in("dee")
    expect disable(dee, "admin") == 204 and try_login("admin", "admin-password").status() == 403
    expect dee.get("/api/quotes/1").body == made.body
  })
}

// ADMIN_NAME may name the first admin, a later one in another case, someone who isn't an admin, or
// nobody until after the server has started.
test "staff change just those below them, and the named admin everyone but themselves" {
  named = each("admin", "BOB", "olga", "ann", "cy", "")
  with_server(() => {
    ranks: [(Str, Int)] = [("ann", 0), ("olga", 1), ("oz", 1), ("admin", 2), ("bob", 2), ("cy", 2)]
    _ = (hired("ann"), hired("olga", "office"), hired("oz", "office"), hired("bob", "admin"))
    start(["ADMIN_NAME={named}", "ADMIN_PASSWORD="])
    _ = hired("cy", "admin")
    paths = ranks.map(((name, _)) => path_of(logged_in("admin"), name))
    for (name, rank) in ranks {
      caller = logged_in(name)
      is_named = name == named.lower_ascii() and name is "admin" | "bob"
      for at, (other, other_rank) in ranks {
        status = if rank > other_rank or (is_named and other != name) { 204 } else { 403 }
        expect caller.put("{paths[at]}/disabled", `{"disabled":true}`).status() == status
        expect (try_login(other, "{other}-password").status() == 200) == (status == 403)
        expect caller.put("{paths[at]}/disabled", `{"disabled":false}`).status() == status
        same_again = "\{\"password\":\"{other}-password\"}"
        expect caller.put("{paths[at]}/password", same_again).status() == status
      }
    }
  })
}
