// The keys that a search compares, in place of a quote's customer, address and estimator as they
// were typed. They have a table of their own, since a saved quote's row never changes.
import sql { Row }
import text_search
import unicode
import server/db { Tx }
import server/http { SignedIn }
import ./access { Searchable }

// Drops case, accents, the shape of an apostrophe, and all but one of a run of spaces. If this
// changes, as it may with a new Stet, add a migration that empties quote_key, to have it refilled.
pub fn of_part(text: Str) -> Text {
  var key = ""
  for c in text_search.fold(unicode.nfc(unicode.fold_full(unicode.nfd(text)))).chars {
    if not c.is_space() { key.push_char(c) } else if not key.ends_with(" ") { key.push(' ') }
  }

  key
}

// A whole value also loses the spaces around it.
pub fn of_whole(text: Str) -> Text { of_part(text).trim() }

data KeyRow is Row { customer_key: Text, address_key: Text?, estimator_key: Text }

fn keys_of(quote: Searchable) -> KeyRow {
  KeyRow {
    customer_key: of_whole(quote.customer),
    address_key: quote.address.map(address => of_whole(address)),
    estimator_key: of_whole(quote.estimator),
  }
}

// Call it in the transaction that saves the quote.
pub fn add(estimator: SignedIn<Text>, edit tx: Tx, quote: Searchable) {
  tx.insert(access.keys_of_own_quote(estimator, quote.id), keys_of(quote))
}

// ## Older builds
// A build from before these keys may have saved quotes, and may still be running beside this one.

// It searches by this key, which ignores case but not accents, and is in the quote's own row. Its
// column there is also named customer_key, and can't be renamed while such a build may run.
pub fn legacy_key(customer: Str) -> Text { unicode.name_key(customer) }

// Gives keys to the quotes that it saved. Another server may be doing the same.
pub fn add_missing() {
  db.each_batch<Searchable>("select * from {access.quotes_without_keys()}", quotes => {
    keys = quotes.map(keys_of)
    db.transaction(tx => tx.execute("""
      insert into {access.keys_of_any_quote()} (quote_id, customer_key, address_key, estimator_key)
      select * from unnest(
        {quotes.map(quote => quote.id)}::bigint[], {keys.map(key => key.customer_key)}::text[],
        {keys.map(key => key.address_key)}::text[], {keys.map(key => key.estimator_key)}::text[])
      on conflict (quote_id) do nothing
      """))
  })
}
