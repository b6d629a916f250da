// Who is calling, and which rows they may reach. A statement takes each table from one of these
// functions, so a handler can't forget whose rows it may have. They give out three kinds of reach:
//
// - An estimator has their own quotes, to which the library adds the owner's condition, and can
//   read the price list.
// - The office can also read every quote, and change the price list.
// - Startup, which has no caller, can give anyone's quote its search keys.
//
// main.stet claims that nothing else reaches other people's rows.

import json { Json }
import sql { Row }
import server/auth
import server/http { MaybeStaff, SignedIn, Staff }
import server/owned
import server/row_ids { Id }
import server/tables
import ./pricing { CentsPerSqFt }

// ## Callers

// In order of rank, since the library knows a role by its number. A handler that takes a Staff is
// for the office and the admin.
pub type Role = estimator | office | admin
pub Role is Json

// ## Rates
// The firm's price list.

pub type Rates {}
pub data Rate is Json, Row { id: Id<Rates>, name: Text, cents_per_sq_ft: CentsPerSqFt }

Rates is tables.Unowned {
  name = "rate"
  Public = Rate
}

pub Rates is row_ids.Table {
  Key = Int
  fn column() -> row_ids.Column { Rates.whole().ids_in("id") }
}

pub fn rates() -> sql.Rows<Rate> { Rates.readable() }

pub fn rates_for_staff(staff: Staff<Text>) -> sql.Writable<Rates, sql.Everyone> {
  Rates.whole().for_staff(staff)
}

// ## Quotes
// Each belongs to the estimator who made it, and its lines go with it.

pub type Quotes {}

Quotes is tables.OfMember {
  name = "quote"
  member_column = "estimator_id"
}

pub Quotes is row_ids.Table {
  Key = Int
  fn column() -> row_ids.Column { Quotes.whole().ids_in("id") }
}

pub type Lines {}

Lines is tables.OfParent {
  Parent = Quotes
  name = "quote_line"
  parent_column = "quote_id"
}

spec fn is_owner(caller: SignedIn<Text>, member: auth.Owner) -> Bool {
  caller.owner() returns owner and owner.id == member.id
}

pub fn own_quotes(estimator: SignedIn<Text>) -> sql.Writable<Quotes> {
  claim if succeeds {
    any tables.OfMember.writable<Quotes>(member, _) returned rows {
      identical(rows, result) and is_owner(estimator, member)
    }
  }

  Quotes.writable(estimator.owner())
}

pub fn lines_of_own_quote(estimator: SignedIn<Text>, quote_id: Int) -> sql.Writable<Lines> {
  Lines.under(own_quotes(estimator).as_parents()).writable().under_parent(quote_id)
}

// The office sees everyone's quotes, and an estimator only their own.
pub fn visible_quotes(user: MaybeStaff<Text>) -> sql.Rows<Quotes> {
  claim if succeeds and user.staff is none {
    any tables.OfMember.readable<Quotes>(member, _) returned rows {
      identical(rows, result) and is_owner(user.caller, member)
    }
  }

  if user.staff is some(staff) { return Quotes.whole().for_staff(staff).read_only() }
  Quotes.readable(user.caller.owner())
}

pub fn visible_lines(user: MaybeStaff<Text>) -> sql.Rows<Lines> {
  claim if user.staff is none { owned.Whole.for_staff never called }
  claim before tables.OfMember.as_parents<Quotes>(member, _) { is_owner(user.caller, member) }

  if user.staff is some(staff) {
    return Lines.whole(Quotes.whole()).for_staff(staff).read_only()
  }

  Lines.under(Quotes.as_parents(user.caller.owner())).readable()
}

// ## Search keys
// Each quote has a row of them, which goes with it as its lines do.

pub type Keys {}

Keys is tables.OfParent {
  Parent = Quotes
  name = "quote_key"
  parent_column = "quote_id"
}

pub fn keys_of_own_quote(estimator: SignedIn<Text>, quote_id: Int) -> sql.Writable<Keys> {
  Keys.under(own_quotes(estimator).as_parents()).writable().under_parent(quote_id)
}

pub fn visible_keys(user: MaybeStaff<Text>) -> sql.Rows<Keys> {
  claim if user.staff is none { owned.Whole.for_staff never called }
  claim before tables.OfMember.as_parents<Quotes>(member, _) { is_owner(user.caller, member) }

  if user.staff is some(staff) {
    return Keys.whole(Quotes.whole()).for_staff(staff).read_only()
  }

  Keys.under(Quotes.as_parents(user.caller.owner())).readable()
}

// ## Everyone's rows, at startup
// These opt out of the owner's condition, to give keys to the quotes that an older build saved.
// They test nobody's rights, so only search_keys.add_missing may call them.

// All that startup can read of a quote, which is what its keys are made from.
pub data Searchable is Row { id: Int, customer: Text, address: Text?, estimator: Text }

data Keyed is Row { quote_id: Int }

pub fn quotes_without_keys() -> sql.Rows<Searchable> {
  keyed = Keys.whole(Quotes.whole()).any_owner_read<Keyed>("true")
  Quotes.whole().any_owner_read<Searchable>(
    "not exists (select from {keyed} keyed where keyed.quote_id = quote.id)"
  )
}

pub fn keys_of_any_quote() -> sql.WriteOnly<Keys, sql.ToAdd> {
  Keys.whole(Quotes.whole()).any_owner_insert()
}
