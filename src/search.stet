// Finds past quotes by the conditions that staff type, such as
//
//     customer contains "smith" and date >= 2027-01-01 and total < 250.00
import error
import filters { Filter, Operand, Value }
import json { Json }
import sql { Row }
import time { Date }
import unicode
import server/db { Page, Tx }
import server/db_query
import server/http { MaybeStaff }
import server/owned
import ./access
import ./search_keys
import ./typed_amounts

pub data Search is http.Query { filter: Text = "", sort: Text = "" }

// Reads a list's `after` and `limit` from the query string.
pub type Paging = owned.Wanted<100>

pub data Summary is Json, Row {
  id: Int,
  customer: Text,
  address: Text?,
  date: Date,
  estimator: Text,
  total_cents: Int,
}

// Returns the matching quotes that this user may see, newest first unless they ask for an order.
pub fn find(user: MaybeStaff<Text>, edit tx: Tx, search: Search, paging: Paging) -> Page<Summary> {
  filter = read_filter(search.filter)
  sort = filters.parse_sort(if search.sort.is_blank() { "-id" } else { search.sort })
  query = db_query.build("quotes", filter, sort, _ => searchable(user))
  query.page_in<Summary>(edit tx, paging.page())
}

fn read_filter(typed: Str) -> Filter {
  if typed.is_blank() { return filters.everything() }
  plain = typed_amounts.make_plain(typed)
  filter = filters.parse(plain)
  if plain != typed and filter.paths() is some(fields) and fields.has(["total_cents"]) {
    fail error.bad_request("total_cents isn't in dollars, so use total in a search that has a $")
  }

  with_whole_values_trimmed(filter)
}

// A search's text may be part of a value, such as "jo ", so the spaces at its ends are kept.
fn as_key(value: Value) -> Value {
  if value is :text(typed) { :text(search_keys.of_part(typed)) } else { value }
}

// A saved key has no spaces at its ends, so nor may a whole value that's compared with it.
fn with_whole_values_trimmed(filter: Filter) -> Filter {
  match filter {
    :all_of(parts) => :all_of(parts.map(with_whole_values_trimmed))
    :any_of(parts) => :any_of(parts.map(with_whole_values_trimmed))
    :none_of(parts) => :none_of(parts.map(with_whole_values_trimmed))
    :compare(_, :contains | :starts_with | :like, _) => filter
    :compare(left, how, :value(whole)) if has_key(left) =>
      :compare(left, how, :value(trimmed(whole)))
    :compare(:value(whole), how, right) if has_key(right) =>
      :compare(:value(trimmed(whole)), how, right)
    :one_of(field, wholes) if has_key(field) => :one_of(field, wholes.map(trimmed))
    else => filter
  }
}

fn has_key(operand: Operand) -> Bool {
  operand is :field(name) and name.text is "customer" | "address" | "estimator"
}

fn trimmed(value: Value) -> Value {
  if value is :text(whole) { :text(search_keys.of_whole(whole)) } else { value }
}

data KeyedQuote is Row {
  id: Int,
  customer: Text,
  customer_key: Text,
  address: Text?,
  address_key: Text?,
  date: Date,
  estimator: Text,
  estimator_key: Text,
  total: Dollars,
  total_cents: Int,
}

type Dollars = Decimal(2)

// A quote that an older build saves beside this one has no keys until the next start. Meanwhile
// it's compared as that build would.
fn keyed_quotes(user: MaybeStaff<Text>) -> sql.Rows<KeyedQuote> {
  """
    select id, customer, address, date, estimator, total, total_cents,
      coalesce(quote_key.customer_key, quote.customer_key) as customer_key,
      coalesce(address_key, address) as address_key,
      coalesce(estimator_key, estimator) as estimator_key
    from {access.visible_quotes(user)} left join {access.visible_keys(user)} on quote_id = id
    """
}

fn searchable(user: MaybeStaff<Text>) -> db_query.Table {
  from constants

  db_query.table(
    keyed_quotes(user),
    fields: [
      db_query.column("id", :int),
      db_query.column<KeyedQuote>("customer", :text)
        .compared_by(db_query.column("customer_key", :text), as_key),
      db_query.column<KeyedQuote>("address", :text)
        .compared_by(db_query.column("address_key", :text), as_key),
      db_query.column("date", :date),
      db_query.column<KeyedQuote>("estimator", :text)
        .compared_by(db_query.column("estimator_key", :text), as_key),
      db_query.column("total", :decimal),
      db_query.column("total_cents", :int),
    ],
    rule: filters.everything(),
  )
}
