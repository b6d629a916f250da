// No route should be able to break the database's rules, so these send it statements of their own.
import sql
import server/scenarios { wait }
import server/test_db
import ./main {
  bedroom, hired, l_shape, logged_in, new_rate, post_quote, room_json, server_settings, with_server,
}

with scenarios

// Sends the statements in one transaction, and returns the database's complaint, if it has one.
pub fn complaint(statements: [sql.Statement]) -> Text? {
  with db.Pool = db.new_pool(), db.Db = test_db.of_scene() {
    db.transaction(tx => {
      for statement in statements { tx.execute(statement) }
    }) catch e {
      return e.detail()
    }
  }

  none
}

fn breaks(rule: Str, statements: [sql.Statement]) -> Bool {
  complaint(statements) is some(words) and words.contains(rule)
}

// Saves quote 1, whose third room is free, and expects it to be the same after the scene.
fn with_quote(scene: fn()) {
  with_server(() => {
    (ann, steam, free) = (hired("ann"), new_rate("Steam", 35), new_rate("Free", 0))
    made = post_quote(ann, "Smith", [
      room_json("Bedroom", steam, bedroom),
      room_json("Lounge", steam, l_shape),
      room_json("Spare room", free, bedroom),
    ])
    printed = ann.get("/quotes/1")
    scene()
    expect ann.get("/api/quotes/1").body == made.body and ann.get("/quotes/1").body == printed.body
  })
}

test "the database itself refuses a write that changes a quote or upsets its total" {
  with_quote(() => {
    expect breaks("quote_is_final", ["update quote set customer = 'Jones'"])
    expect breaks("quote_line_is_final", ["update quote_line set name = 'Attic'"])
    expect breaks("quote_line_is_final", ["update quote_line set measured = '1ft x 1ft'"])
    expect breaks("quote_adds_up", ["delete from quote_line where position = 2"])
    expect breaks("quote_line_comes_with_its_quote", [
      """
        insert into quote_line
        select quote_id, 4, name, outline, half_sq_inches, service, cents_per_sq_ft, price_cents
        from quote_line where position = 1
        """,
    ])
    expect breaks("quote_adds_up", [
      """
        insert into quote (estimator_id, estimator, customer, customer_key, date, total_cents)
        select estimator_id, estimator, customer, customer_key, date, total_cents from quote
        """,
    ])
  })
}

test "a saved quote can't be deleted" {
  with_quote(() => {
    expect breaks("quote_is_kept", ["delete from quote"])

    // The same rules refuse these, but the complaint doesn't name them.
    expect complaint(["truncate quote cascade"]) is not none
    expect complaint(["truncate quote_line"]) is not none
  })
}

const adding_a_free_line: Sql = """
  insert into quote_line
  select quote_id, 4, name, outline, half_sq_inches, service, cents_per_sq_ft, price_cents
  from quote_line where position = 3
  """

test "a quote's lines can't be changed, even if its total stays the same" {
  with_quote(() => {
    expect breaks("quote_line_is_kept", ["delete from quote_line where position = 3"])
    expect breaks("quote_line_comes_with_its_quote", ["{adding_a_free_line}"])

    // This replaces every line with another of the same price.
    expect breaks("quote_line_comes_with_its_quote", [
      """
        with gone as (delete from quote_line returning *)
        insert into quote_line
        select quote_id, position + 3, 'Attic', outline, half_sq_inches, service, cents_per_sq_ft, price_cents
        from gone
        """,
    ])
  })
}

test "a quote can't gain a line from a writer who has a table of the same name" {
  with_quote(() => {
    expect breaks("quote_line_comes_with_its_quote", [
      "create temp table quote on commit drop as select * from quote",
      "update quote set saved_in = pg_current_xact_id(), saved_at = now()",
      "{adding_a_free_line}",
    ])
  })
}

test "no trigger on a quote or a line looks for its tables where the writer chooses" {
  with_server(() => {
    expect test_db.rows("""
      select tgname from pg_trigger join pg_proc on pg_proc.oid = tgfoid
      where tgrelid in ('quote'::regclass, 'quote_line'::regclass) and not tgisinternal
        and not exists (select from unnest(proconfig) setting where setting like 'search_path=%, pg_temp')
      """)
      == []
  })
}

// A restored backup has the old server's transaction numbers, and the new one gives them out again.
test "a quote can't gain a line from a later transaction with the same number" {
  with_quote(() => {
    wait(1m)
    expect breaks("quote_line_comes_with_its_quote", [
      "alter table quote disable trigger user",
      "update quote set saved_in = pg_current_xact_id()",
      "alter table quote enable trigger user",
      "{adding_a_free_line}",
    ])
  })
}

// A new quote of one room, which is a right triangle with legs of 12 inches and `leg`. So its area
// is 12 * leg half square inches.
data Triangle {
  leg: Int = 24,
  half_sq_inches: Int = 288,
  rate: Int = 35,
  price: Int = 35,
  off: Int = 0,
}

fn saving(room: Triangle, total: Int, percent: Int = 0) -> List<sql.Statement> {
  outline =
    `{"corners":[{"x":5,"y":5},{"x":5,"y":17},{"x":X,"y":5}]}`.replace("X", "{5 + room.leg}")
  [
    """
      insert into quote (estimator_id, estimator, customer, customer_key, date, total_cents, discount_percent)
      select estimator_id, estimator, customer, customer_key, date, {total}, {percent} from quote where id = 1
      """,
    """
      insert into quote_line
      select max(id), 1, 'Nook', {outline}::text::jsonb, {room.half_sq_inches}, 'Steam', {room.rate}, {room.price}, null, {room.off}
      from quote
      """,
  ]
}

test "a new line's price has to be the nearest cent to its area times its rate" {
  with_quote(() => {
    // Exactly 35 cents, then 17.5 cents, and then 11/24 of a cent.
    for room in [
      Triangle {},
      Triangle { leg: 12, half_sq_inches: 144, price: 18 },
      Triangle { leg: 11, half_sq_inches: 132, rate: 1, price: 0 },
    ] {
      expect complaint(saving(room, room.price)) is none
      for price in [room.price - 1, room.price + 1] {
        expect breaks("quote_line_is_priced_right", saving(Triangle { ..room, price }, price))
      }
    }

    expect breaks("has_a_rate", saving(Triangle { rate: 100_001, price: 100_001 }, 100_001))
  })
}

test "a new line's area has to be its outline's, and a new quote's total its lines'" {
  with_quote(() => {
    expect breaks("quote_line_is_measured_right", saving(Triangle { half_sq_inches: 289 }, 35))
    expect breaks("quote_line_is_measured_right", saving(Triangle { leg: 25 }, 35))
    expect breaks("quote_adds_up", saving(Triangle {}, 36))
    expect breaks("quote_adds_up", saving(Triangle {}, 0)[..1])
  })
}

test "a new quote's total has to be its full price less its discount, to the nearest cent" {
  with_quote(() => {
    // Off 35 cents, these leave exactly 28 cents, then 31.5, and then 4.55 and 30.45.
    for (percent, total) in [(20, 28), (10, 32), (87, 5), (13, 30), (0, 35), (100, 0)] {
      for price in max(total - 1, 0)..=min(total + 1, 35) {
        statements = saving(Triangle { price, off: 35 - price }, price, percent)
        if price == total {
          expect complaint(statements) is none
        } else {
          expect breaks("quote_is_discounted_right", statements)
        }
      }
    }

    expect breaks("quote_line_is_priced_right", saving(Triangle { price: 28, off: 8 }, 28, 23))
    expect breaks("never_marked_up", saving(Triangle { price: 36, off: -1 }, 36))
    expect breaks("quote_line_price_cents_check", saving(Triangle { price: -1, off: 36 }, -1, 100))
    expect breaks("has_a_percentage", saving(Triangle { price: 0, off: 35 }, 0, 101))
    expect breaks("has_a_percentage", saving(Triangle {}, 35, -1))
    expect breaks("quote_is_final", ["update quote set discount_percent = 1 where id = 1"])
  })
}

// ## Older builds

// Each had this many of the migrations. The first release ended with quote_line_is_final, and the
// last build without search keys with quote_is_discounted_right.
pub table OlderBuild | migrations: Size {
  first_release      | 9
  before_search_keys | 19
}

// Starts today's server on that build's database, in which Ann, whose id is m1, saved a quote of
// $0.18 for each customer.
pub fn with_upgrade_from(build: OlderBuild, customers: [Str], scene: fn()) {
  old_rows: [Sql] = [
    "insert into st_member (id, name, login_name, stamp) values ('m1', 'ann', 'ann', '')",
    """
      with heading as (
        insert into quote (estimator_id, estimator, customer, customer_key, date, total_cents)
        select 'm1', 'ann', name, lower(name), '2027-01-04', 18
        from unnest({customers}::text[]) name returning id)
      insert into quote_line
      select id, 1, 'Nook', '\{"corners":[\{"x":0,"y":0},\{"x":12,"y":0},\{"x":0,"y":12}]}', 144, 'Steam', 35, 18
      from heading
      """,
  ]
  steps = Migrations.steps[..build.migrations]
  test_db.run(main.main, steps, settings: server_settings, inserts: old_rows, scene)
}

test "a quote from before these rules is kept, and they cover it" {
  with_upgrade_from(:first_release, ["Smith"], () => {
    expect logged_in("admin").get("/api/quotes/1").int_at("rooms.0.price_cents") == 18
    expect not logged_in("admin").get("/api/quotes/1").contains("measured")
    for (field, value) in [
      ("discount_percent", 0),
      ("saving_cents", 0),
      ("rooms.0.full_price_cents", 18),
    ] {
      expect logged_in("admin").get("/api/quotes/1").int_at(field) == value
    }

    expect logged_in("admin").get("/quotes/1/copy").contains(">0,0 12,0 0,12</textarea>")
    expect breaks("quote_is_kept", ["delete from quote"])
    expect breaks("quote_line_comes_with_its_quote", [
      "insert into quote_line select 1, 2, name, outline, 144, 'Free', 0, 0 from quote_line",
    ])
  })
}
