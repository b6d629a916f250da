import tasks
import server/db
import server/scenarios { kill, start }
import server/test_db
import ./main { bedroom, hired, l_shape, new_rate, post_quote, room_json, with_server }

with scenarios

fn two_rooms() -> List<Text> {
  steam = new_rate("Steam", 35)
  [room_json("Bedroom", steam, bedroom), room_json("Lounge", steam, l_shape)]
}

fn is_refused(statement: sql.Statement) -> Bool {
  with db.Pool = db.new_pool(), db.Db = test_db.of_scene() {
    db.transaction(tx => tx.execute(statement)) catch e { return e.detail().contains("quote_") }
  }

  false
}

test "the database itself refuses a write that changes a quote or upsets its total" {
  with_server(() => {
    ann = hired("ann")
    made = post_quote(ann, "Smith", two_rooms())
    expect is_refused("update quote set customer = 'Jones'")
    expect is_refused("update quote_line set name = 'Attic'")
    expect is_refused("delete from quote_line where position = 2")
    expect is_refused("""
      insert into quote_line
      select quote_id, 3, name, outline, half_sq_inches, service, cents_per_sq_ft, price_cents
      from quote_line where position = 1
      """)
    expect is_refused("""
      insert into quote (estimator_id, estimator, customer, customer_key, date, total_cents)
      select estimator_id, estimator, customer, customer_key, date, total_cents from quote
      """)
    expect ann.get("/api/quotes/{made.int_at("id")}").body == made.body
  })
}

test "a request that's sent again after a lost reply or a crash makes one whole quote" {
  set_time_limit(120s)
  with_server(() => {
    (ann, rooms) = (hired("ann").with_header("idempotency-key", "k"), two_rooms())
    _ = simulate(() => post_quote(ann, "Smith", rooms))
    kill()
    start([])
    made = post_quote(ann, "Smith", rooms)
    expect made.status() == 201 and made.int_at("total_cents") == 13_300
    expect test_db.rows("select id from quote").size == 1
    expect ann.get("/api/quotes/{made.int_at("id")}").body == made.body
  })
}

test "estimators who quote while a rate changes each get a whole quote at one rate" {
  with_server(() => {
    (people, rooms) = ([hired("ann"), hired("bob"), hired("olga", "office")], two_rooms())
    replies = tasks.map_index(3, i => {
      if i < 2 { return post_quote(people[i], "Customer {i}", rooms) }
      people[i].put("/api/rates/1", `{"name":"Steam","cents_per_sq_ft":50}`)
    })

    expect replies[2].status() == 200
    for i in 0..2 {
      expect replies[i].int_at("total_cents") is 13_300 | 19_000
      expect people[i].get("/api/quotes/{replies[i].int_at("id")}").body == replies[i].body
    }
  })
}
