// Scenes run the real server beside an empty database, on a simulated network and clock.
import server/db { Schema }
import server/scenarios { anonymous }
import server/test_db

with scenarios

fn with_server(scene: fn()) { test_db.run(main, database.Migrations.steps, scene) }

test "the price list starts empty" {
  with_server(() => {
    expect anonymous().get("/api/rates").int_at("items.size") == 0
  })
}
