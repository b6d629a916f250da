// The tables, and how accounts work.
import server/db
import server/db_rules
import server/idempotency_sql
import server/members
import server/members_sql
import server/session_sql

// Sessions are cookies, since quotes are printed from a browser.
pub const accounts: members_sql.Accounts = members_sql.Accounts {
  options: members.Options { token_transport: :cookie },
}

pub type Migrations {}

// At startup the server runs any of these that it hasn't run before. To change a table, add a step
// at the end, and never edit one that has run.
pub Migrations is db.Schema {
  steps = [
    // Another app has another id, so neither starts on the other's database.
    db.app_id("c144b822c85157bb"),
    members_sql.create_table,
    session_sql.create_table,
    idempotency_sql.create_table,
    db.step(
      "create_rate",
      """
        create table rate (
          id bigserial primary key,
          name text not null,
          cents_per_sq_ft integer not null check (cents_per_sq_ft between 0 and 100000));
        create unique index rate_named_once on rate (lower(name))
        """,
    ),
    db.step(
      "create_quote",
      """
        create table quote (
          id bigserial primary key,
          estimator_id text not null references st_member,
          estimator text not null,
          customer text not null,
          customer_key text not null,
          address text,
          date date not null,
          total_cents bigint not null,
          total numeric not null generated always as (total_cents * 0.01) stored);
        create index quote_by_estimator on quote (estimator_id, id);
        create index quote_by_date on quote (date, id);
        create index quote_by_total on quote (total, id);
        create table quote_line (
          quote_id bigint not null references quote on delete cascade,
          position integer not null check (position between 1 and 200),
          name text not null,
          outline jsonb not null,
          half_sq_inches bigint not null check (half_sq_inches > 0),
          service text not null,
          cents_per_sq_ft integer not null,
          price_cents bigint not null check (price_cents >= 0),
          primary key (quote_id, position))
        """,
    ),
    db_rules.always(
      "quote_adds_up",
      "quote",
      "total_cents = (select sum(price_cents) from quote_line where quote_id = quote.id)",
    ),
    db_rules.on_update("quote_is_final", "quote", "false"),
    db_rules.on_update("quote_line_is_final", "quote_line", "false"),
    db_rules.on_delete("quote_is_kept", "quote", "false"),
    db_rules.on_delete("quote_line_is_kept", "quote_line", "false"),

    // Only the transaction that saves a quote may give it lines, so it can't gain one later, even
    // for $0.00. The quotes from before this step have a null here, which matches no transaction.
    // It's a trigger of our own, since db_rules can't ask which transaction is running.
    db.step(
      "quote_line_comes_with_its_quote",
      """
        alter table quote add column saved_in xid8;
        alter table quote alter column saved_in set default pg_current_xact_id();
        create function quote_line_comes_with_its_quote() returns trigger language plpgsql as $$
        begin
          if (select saved_in from quote where id = new.quote_id) is distinct from pg_current_xact_id() then
            raise check_violation using
              message = 'A saved quote cannot gain a line.', constraint = tg_name;
          end if;
          return null;
        end $$;
        create trigger quote_line_comes_with_its_quote after insert on quote_line
          for each row execute function quote_line_comes_with_its_quote()
        """,
    ),

    // A line's price is the nearest cent to its area times its rate, and half a cent goes up. There
    // are 288 half square inches in a square foot.
    db.step(
      "quote_line_is_priced_right",
      """
        alter table quote_line
          add constraint quote_line_has_a_rate check (cents_per_sq_ft between 0 and 100000),
          add constraint quote_line_is_priced_right check (
            288 * price_cents::numeric - half_sq_inches::numeric * cents_per_sq_ft between -143 and 144)
        """,
    ),

    // And its area is the shoelace formula's, for the outline that's saved with it.
    db.step(
      "quote_line_is_measured_right",
      """
        create function half_sq_inches_of(corners jsonb) returns numeric language sql immutable
        return (
          select coalesce(abs(sum(
            (corner -> 'x')::bigint * (corners -> (at::int % jsonb_array_length(corners)) -> 'y')::bigint
            - (corner -> 'y')::bigint * (corners -> (at::int % jsonb_array_length(corners)) -> 'x')::bigint)), 0)
          from jsonb_array_elements(corners) with ordinality as walk (corner, at));
        alter table quote_line add constraint quote_line_is_measured_right
          check (half_sq_inches = half_sq_inches_of(outline -> 'corners'))
        """,
    ),

    // A quote's transaction is known by its start as well as its number, since a server that's
    // restored from a dump gives out the old numbers again. The search path is fixed so that no
    // table of the writer's own can stand in for `quote`.
    db.step(
      "quote_line_comes_at_the_same_time",
      """
        alter table quote add column saved_at timestamptz;
        alter table quote alter column saved_at set default now();
        create or replace function quote_line_comes_with_its_quote() returns trigger language plpgsql as $$
        begin
          if not exists (
            select from quote
            where id = new.quote_id and saved_in = pg_current_xact_id() and saved_at = now()
          ) then
            raise check_violation using
              message = 'A saved quote cannot gain a line.', constraint = tg_name;
          end if;
          return null;
        end $$;
        do $$ begin
          execute format(
            'alter function quote_line_comes_with_its_quote() set search_path = %I, pg_temp',
            current_schema());
        end $$
        """,
    ),

    // The size or the walk that was typed. It's null for a room that was given by its corners.
    db.step(
      "quote_line_keeps_what_was_measured",
      "alter table quote_line add column measured text",
    ),

    // A line's price_cents is still what the customer pays, so an older build prints the right
    // amounts. It's the full price, which is that and the saving, that comes from the area.
    db.step(
      "quote_line_has_a_saving",
      """
        alter table quote_line
          add column saving_cents bigint not null default 0,
          add constraint quote_line_is_never_marked_up check (saving_cents >= 0),
          drop constraint quote_line_is_priced_right,
          add constraint quote_line_is_priced_right check (
            288 * (price_cents::numeric + saving_cents) - half_sq_inches::numeric * cents_per_sq_ft
              between -143 and 144)
        """,
    ),
    db.step(
      "quote_has_a_discount",
      """
        alter table quote
          add column discount_percent integer not null default 0,
          add constraint quote_has_a_percentage check (discount_percent between 0 and 100)
        """,
    ),

    // The total is the full price less the percentage, to the nearest cent. Half a cent goes up.
    db_rules.always(
      "quote_is_discounted_right",
      "quote",
      """
        100 * total_cents::numeric - (100 - discount_percent)
          * (select sum(price_cents + saving_cents) from quote_line where quote_id = quote.id)
          between -49 and 50
        """,
    ),

    // What searches compare. The server fills it in for older quotes whenever it starts.
    db.step(
      "create_quote_key",
      """
        create table quote_key (
          quote_id bigint primary key references quote on delete cascade,
          customer_key text not null,
          address_key text,
          estimator_key text not null)
        """,
    ).ignorable(),
  ]
}
