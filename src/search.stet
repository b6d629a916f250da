// Finds past quotes by the conditions that staff type, such as
//
//     customer contains "smith" and date >= 2027-01-01 and total < 250.00
import filters
import json { Json }
import sql { Row }
import time { Date }
import unicode
import server/db { Page, Tx }
import server/db_query
import server/http { MaybeStaff }
import server/owned
import ./access { Quotes }

pub data Search is http.Query { filter: Text = "", sort: Text = "" }

// Reads a list's `after` and `limit` from the query string.
pub type Paging = owned.Wanted<100>

pub data Summary is Json, Row {
  id: Int,
  customer: Text,
  address: Text?,
  date: Date,
  estimator: Text,
  total_cents: Int,
}

// Returns the matching quotes that this user may see, newest first unless they ask for an order.
pub fn find(user: MaybeStaff<Text>, edit tx: Tx, search: Search, paging: Paging) -> Page<Summary> {
  filter = if search.filter.is_blank() {
    filters.everything()
  } else {
    filters.parse(without_dollar_signs(search.filter))
  }

  sort = filters.parse_sort(if search.sort.is_blank() { "-id" } else { search.sort })
  query = db_query.build("quotes", filter, sort, _ => searchable(user))
  query.page_in<Summary>(edit tx, paging.page())
}

// Totals are shown as $250.00, so staff type them that way, but to a filter a $ begins a parameter.
// One that's inside quotes is part of a name, and is kept.
fn without_dollar_signs(filter: Str) -> Text {
  var kept = "", open_quote: Char? = none, is_escaped = false
  for c in filter.chars {
    if is_escaped {
      is_escaped = false
    } else if open_quote is some(quote) {
      is_escaped = c == '\\'
      if c == quote { open_quote = none }
    } else if c is '"' | '\'' {
      open_quote = c
    } else if c == '$' {
      continue
    }

    kept.push_char(c)
  }

  kept
}

// What's saved beside a customer's name, so that "müller" finds "MÜLLER".
pub fn customer_key(customer: Str) -> Text { unicode.name_key(customer) }

fn as_customer_key(value: filters.Value) -> filters.Value {
  if value is :text(customer) { :text(customer_key(customer)) } else { value }
}

fn searchable(user: MaybeStaff<Text>) -> db_query.Table {
  from constants

  db_query.table(
    access.visible_quotes(user),
    fields: [
      db_query.column("id", :int),
      db_query.column<Quotes>("customer", :text)
        .compared_by(db_query.column("customer_key", :text), as_customer_key),
      db_query.column("address", :text),
      db_query.column("date", :date),
      db_query.column("estimator", :text),
      db_query.column("total", :decimal),
      db_query.column("total_cents", :int),
    ],
    rule: filters.everything(),
  )
}
