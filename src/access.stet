// Who is calling, and which rows they may reach. A statement takes each table from one of these
// functions, and the library adds the owner's condition, so a handler can't forget it.

import json { Json }
import sql { Row }
import server/http { Staff }
import server/row_ids { Id }
import server/tables
import ./pricing { CentsPerSqFt }

// ## Callers

// In order of rank, since the library knows a role by its number. A handler that takes a Staff is
// for the office and the admin.
pub type Role = estimator | office | admin
pub Role is Json

// ## Rates
// The firm's price list.

pub type Rates {}
pub data Rate is Json, Row { id: Id<Rates>, name: Text, cents_per_sq_ft: CentsPerSqFt }

Rates is tables.Unowned {
  name = "rate"
  Public = Rate
}

pub Rates is row_ids.Table {
  Key = Int
  fn column() -> row_ids.Column { Rates.whole().ids_in("id") }
}

pub fn rates() -> sql.Rows<Rate> { Rates.readable() }

pub fn rates_for_staff(staff: Staff<Text>) -> sql.Writable<Rates, sql.Everyone> {
  Rates.whole().for_staff(staff)
}
