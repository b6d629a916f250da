import server/scenarios { anonymous }
import ./main { hired, new_rate, try_setting_rate, with_server }

with scenarios

test "the price list starts empty, and is only for those who are signed in" {
  with_server(() => {
    expect hired("ann").get("/api/rates").int_at("items.size") == 0
    expect anonymous().get("/api/rates").status() == 401
  })
}

test "the office keeps the price list, and estimators only read it" {
  with_server(() => {
    (ann, olga, id) = (hired("ann"), hired("olga", "office"), new_rate("Steam", 35))
    expect ann.post("/api/rates", `{"name":"Steam","cents_per_sq_ft":40}`).status() == 403
    expect try_setting_rate(ann, id, "Steam", 40).status() == 403
    expect ann.delete("/api/rates/{id}").status() == 403

    expect try_setting_rate(olga, id, "Steam", 40).status() == 200
    expect ann.get("/api/rates").int_at("items.0.cents_per_sq_ft") == 40
    expect olga.delete("/api/rates/{id}").status() == 204
    expect try_setting_rate(olga, id, "Steam", 40).status() == 404
  })
}

test "a rate needs a name of its own, and whole cents that aren't negative" {
  with_server(() => {
    (olga, _) = (hired("olga", "office"), new_rate("Steam", 35))
    expect olga.post("/api/rates", `{"name":"STEAM","cents_per_sq_ft":1}`).status() == 409
    expect olga.post("/api/rates", `{"name":" ","cents_per_sq_ft":1}`).status() == 400
    expect olga.post("/api/rates", `{"name":"Dry","cents_per_sq_ft":-1}`).status() == 400
    expect olga.post("/api/rates", `{"name":"Dry","cents_per_sq_ft":0.35}`).status() == 400
  })
}
