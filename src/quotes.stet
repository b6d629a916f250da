// Saves quotes, and reads them back. A quote never changes once it's saved.
import error
import json { Json }
import sql { Row }
import time { Date }
import server/db { Tx }
import server/http { MaybeStaff, SignedIn }
import server/members_sql
import server/row
import server/row_ids { Id }
import ./access { Lines, Quotes, Searchable }
import ./area { Corner, HalfSqInches }
import ./discount { Percent }
import ./firm
import ./label { Label }
import ./pricing { Bill, CentsPerSqFt, Line, Room, RoomCents, max_rooms }
import ./search_keys

// For the routes that take a job, which may have 200 rooms of 200 corners or 4,000 characters. A
// form takes 9 bytes to send a character such as a phone's foot mark.
pub const largest_job: http.Options = http.Options { max_body: 8_000_000, cpu: 2s }

// What an estimator asks to have priced.
pub data Job { customer: Label, address: Label?, rooms: List<Room>, discount_percent: Percent }
  where 1 <= rooms.size <= max_rooms

pub data Heading is Row {
  id: Id<Quotes>,
  customer: Text,
  address: Text?,
  date: Date,
  estimator: Text,
  discount_percent: Percent,
}

pub data Quote { heading: Heading, bill: Bill }

data LineRow is Row {
  position: Int,
  name: Text,
  outline: json.AsText<SavedOutline>,
  measured: Text?,
  half_sq_inches: HalfSqInches,
  service: Text,
  cents_per_sq_ft: CentsPerSqFt,
  price_cents: RoomCents,
  saving_cents: RoomCents,
}

data SavedOutline { corners: List<Corner> }
SavedOutline is Json { is_saved = true }

// Prices a job, and saves it as one of the estimator's. Returns the quote's id.
pub fn issue(estimator: SignedIn<Text>, edit tx: Tx, job: Job) -> Int {
  // The job's rooms are sent to the database, each priced, and numbered in order.
  claim if succeeds { Tx.insert_all<Lines, sql.OneOwner, LineRow> called }
  claim before Tx.insert_all<Lines, sql.OneOwner, LineRow>(_, _, saved, _) {
    saved.size == job.rooms.size and every at, room in job.rooms {
      saved[at].position == at + 1 and to_line(saved[at]).is_for(room)
    }
  }

  // And they have the job's discount taken off.
  claim before Tx.insert_all<Lines, sql.OneOwner, LineRow>(_, _, saved, _) {
    pricing.are_discounted_by(saved.map(to_line), job.discount_percent)
  }

  bill = Bill.of_rooms(job.rooms, job.discount_percent)
  name = row.required(
    tx.one<Text>("select name from {members_sql.member_names()} where id = {estimator.id}")
  )

  legacy_key = search_keys.legacy_key(job.customer)
  added = row.required(tx.execute_one<Searchable>("""
    insert into {access.own_quotes(estimator)}
      (customer, customer_key, address, date, estimator, discount_percent, total_cents)
    values ({job.customer}, {legacy_key}, {job.address}, {firm.today()},
      {name}, {bill.discount_percent}, {bill.total_cents})
    returning id, customer, address, estimator
    """))

  rows = List.filled_by(bill.lines.size, at => to_row(at + 1, bill.lines[at]))
  _ = tx.insert_all(access.lines_of_own_quote(estimator, added.id), rows)
  search_keys.add(estimator, edit tx, added)
  added.id
}

// Another estimator's quote gets 404, as if it didn't exist. The prices are the saved ones, and the
// total is their sum. The saved total is only for searches.
pub fn load(user: MaybeStaff<Text>, edit tx: Tx, id: Int) -> Quote {
  heading = error.found(tx.find<Heading>(access.visible_quotes(user), id))
  rows = tx.all<LineRow>(
    "select * from {access.visible_lines(user)} where quote_id = {id} order by position"
  )
  bill = Bill.of_lines(rows.map(to_line), heading.discount_percent)
  Quote { heading, bill }
}

fn to_row(position: Int, line: Line) -> LineRow {
  claim to_line(result) == line

  LineRow {
    position,
    name: line.name,
    outline: json.AsText(SavedOutline { corners: line.corners }),
    measured: line.measured,
    half_sq_inches: line.half_sq_inches,
    service: line.service,
    cents_per_sq_ft: line.cents_per_sq_ft,
    price_cents: line.price_cents,
    saving_cents: line.saving_cents,
  }
}

fn to_line(saved: LineRow) -> Line {
  Line {
    name: saved.name,
    corners: saved.outline.value.corners,
    measured: saved.measured,
    half_sq_inches: saved.half_sq_inches,
    service: saved.service,
    cents_per_sq_ft: saved.cents_per_sq_ft,
    price_cents: saved.price_cents,
    saving_cents: saved.saving_cents,
  }
}
