// Finds past quotes by the conditions that staff type, such as
//
//     customer contains "smith" and date >= 2027-01-01 and total < 250.00
import error
import filters { Comparison, Filter, Operand, Value }
import json { Json }
import sql { Row }
import time { Date }
import server/db { Page, Tx }
import server/db_query { FieldOf }
import server/http { MaybeStaff }
import server/owned
import ./access
import ./search_keys
import ./typed_amounts

pub data Search is http.Query { filter: Text = "", sort: Text = "" }

// Reads a list's `after` and `limit` from the query string.
pub type Paging = owned.Wanted<100>

pub data Summary is Json, Row {
  id: Int,
  customer: Text,
  address: Text?,
  date: Date,
  estimator: Text,
  total_cents: Int,
}

// Returns the matching quotes that this user may see, newest first unless they ask for an order.
pub fn find(user: MaybeStaff<Text>, edit tx: Tx, search: Search, paging: Paging) -> Page<Summary> {
  filter = read_filter(search.filter)
  sort = filters.parse_sort(if search.sort.is_blank() { "-id" } else { search.sort })
  query = db_query.build("quotes", filter, sort, _ => searchable(user))
  query.page_in<Summary>(edit tx, paging.page())
}

fn read_filter(typed: Str) -> Filter {
  if typed.is_blank() { return filters.everything() }
  plain = typed_amounts.make_plain(typed)
  filter = filters.parse(plain)
  if plain != typed and filter.paths() is some(fields) and fields.has(["total_cents"]) {
    fail error.bad_request("total_cents isn't in dollars, so use total in a search that has a $")
  }

  with_keys(filter)
}

// Turns each text that's compared with a keyed field into a key, like the ones that were saved.
fn with_keys(filter: Filter) -> Filter {
  match filter {
    :all_of(parts) => :all_of(parts.map(with_keys))
    :any_of(parts) => :any_of(parts.map(with_keys))
    :none_of(parts) => :none_of(parts.map(with_keys))
    :compare(field, how, :value(typed)) if is_keyed(field) =>
      :compare(field, how, :value(key_for(typed, how)))
    :compare(:value(typed), how, field) if is_keyed(field) =>
      :compare(:value(key_for(typed, how)), how, field)
    :one_of(field, choices) if is_keyed(field) =>
      :one_of(field, choices.map(typed => key_for(typed, :equal)))
    else => filter
  }
}

fn is_keyed(operand: Operand) -> Bool {
  operand is :field(name) and keyed_fields().any(field => field.name == name.text)
}

// Part of a value, such as "jo ", keeps the spaces at its ends. A whole value doesn't.
fn key_for(typed: Value, how: Comparison) -> Value {
  :text(text) = typed else return typed
  match how {
    :contains | :starts_with | :like => :text(search_keys.of_part(text))
    :equal | :less | :at_most | :greater | :at_least => :text(search_keys.of_whole(text))
  }
}

// ## What can be searched

data KeyedQuote is Row {
  id: Int,
  customer: Text,
  customer_key: Text,
  address: Text?,
  address_key: Text?,
  date: Date,
  estimator: Text,
  estimator_key: Text,
  total: Dollars,
  total_cents: Int,
}

type Dollars = Decimal(2)

// A quote that an older build saves beside this one has no keys until the next start. Meanwhile
// it's compared as that build would: by its legacy key, and by its other texts as they were typed.
fn keyed_quotes(user: MaybeStaff<Text>) -> sql.Rows<KeyedQuote> {
  """
    select id, customer, address, date, estimator, total, total_cents,
      coalesce(customer_key, legacy_key) as customer_key,
      coalesce(address_key, address) as address_key,
      coalesce(estimator_key, estimator) as estimator_key
    from (
      select id, customer, address, date, estimator, total, total_cents, customer_key as legacy_key
      from {access.visible_quotes(user)}) quote
    left join {access.visible_keys(user)} on quote_id = id
    """
}

// The texts that are compared and sorted by their keys.
fn keyed_fields() -> List<FieldOf<KeyedQuote>> {
  from constants

  [
    keyed(db_query.column("customer", :text), db_query.column("customer_key", :text)),
    keyed(db_query.column("address", :text), db_query.column("address_key", :text)),
    keyed(db_query.column("estimator", :text), db_query.column("estimator_key", :text)),
  ]
}

// The library could make a filter's values into keys, but it can't tell a whole value from part of
// one. So with_keys does that, and here they're left as they are.
fn keyed(take field: FieldOf<KeyedQuote>, take key: FieldOf<KeyedQuote>) -> FieldOf<KeyedQuote> {
  field.compared_by(key, unchanged)
}

fn unchanged(value: Value) -> Value { value }

fn searchable(user: MaybeStaff<Text>) -> db_query.Table {
  from constants

  other_fields: List<FieldOf<KeyedQuote>> = [
    db_query.column("id", :int),
    db_query.column("date", :date),
    db_query.column("total", :decimal),
    db_query.column("total_cents", :int),
  ]
  db_query.table(keyed_quotes(user), keyed_fields() + other_fields, rule: filters.everything())
}
