// No route should be able to break the database's rules, so these send it statements of their own.
import sql
import server/scenarios
import server/test_db
import ./main { bedroom, hired, l_shape, new_rate, post_quote, room_json, with_server }

with scenarios

// Sends the statements in one transaction, and returns the database's complaint, if it has one.
fn complaint(statements: [sql.Statement]) -> Text? {
  with db.Pool = db.new_pool(), db.Db = test_db.of_scene() {
    db.transaction(tx => {
      for statement in statements { tx.execute(statement) }
    }) catch e {
      return e.detail()
    }
  }

  none
}

fn breaks(rule: Str, statements: [sql.Statement]) -> Bool {
  complaint(statements) is some(words) and words.contains(rule)
}

// Saves quote 1, whose third room is free, and expects it to be the same after the scene.
fn with_quote(scene: fn()) {
  with_server(() => {
    (ann, steam, free) = (hired("ann"), new_rate("Steam", 35), new_rate("Free", 0))
    made = post_quote(ann, "Smith", [
      room_json("Bedroom", steam, bedroom),
      room_json("Lounge", steam, l_shape),
      room_json("Spare room", free, bedroom),
    ])
    printed = ann.get("/quotes/1")
    scene()
    expect ann.get("/api/quotes/1").body == made.body and ann.get("/quotes/1").body == printed.body
  })
}

test "a saved quote can't be deleted" {
  with_quote(() => {
    expect breaks("quote_is_kept", ["delete from quote"])

    // The same rules refuse these, but the complaint doesn't name them.
    expect complaint(["truncate quote cascade"]) is not none
    expect complaint(["truncate quote_line"]) is not none
  })
}

test "a quote's lines can't be changed, even if its total stays the same" {
  with_quote(() => {
    expect breaks("quote_line_is_kept", ["delete from quote_line where position = 3"])
    expect breaks("quote_line_comes_with_its_quote", [
      """
        insert into quote_line
        select quote_id, 4, name, outline, half_sq_inches, service, cents_per_sq_ft, price_cents
        from quote_line where position = 3
        """,
    ])

    // This replaces every line with another of the same price.
    expect breaks("quote_line_comes_with_its_quote", [
      """
        with gone as (delete from quote_line returning *)
        insert into quote_line
        select quote_id, position + 3, 'Attic', outline, half_sq_inches, service, cents_per_sq_ft, price_cents
        from gone
        """,
    ])
  })
}
