// The tables, and how accounts work.
import server/db
import server/idempotency_sql
import server/members
import server/members_sql
import server/session_sql

// Sessions are cookies, since quotes are printed from a browser.
pub const accounts: members_sql.Accounts = members_sql.Accounts {
  options: members.Options { token_transport: :cookie },
}

pub type Migrations {}

// At startup the server runs any of these that it hasn't run before. To change a table, add a step
// at the end, and never edit one that has run.
pub Migrations is db.Schema {
  steps = [
    // Another app has another id, so neither starts on the other's database.
    db.app_id("c144b822c85157bb"),
    members_sql.create_table,
    session_sql.create_table,
    idempotency_sql.create_table,
    db.step(
      "create_rate",
      """
        create table rate (
          id bigserial primary key,
          name text not null,
          cents_per_sq_ft integer not null check (cents_per_sq_ft between 0 and 100000));
        create unique index rate_named_once on rate (lower(name))
        """,
    ),
  ]
}
