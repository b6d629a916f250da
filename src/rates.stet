// The price list: the services that an estimator can pick for a room. A quote keeps its own copy of
// each rate, so changing or deleting one here only affects later quotes.
import error
import json { Json }
import server/db { Tx }
import server/http { Created, SignedIn, Staff }
import server/row
import server/verbs { Verbs }
import ./access { Rate }
import ./label { Label }
import ./outline { Outline }
import ./pricing { CentsPerSqFt, Room }

pub fn add_routes(edit router: http.Router<Text>) {
  router.query("GET /api/rates", list_rates)
  router.change("POST /api/rates", add_rate)
  router.change("PUT /api/rates/:id", replace_rate)
  router.change("DELETE /api/rates/:id", delete_rate)
}

pub fn all(edit tx: Tx) -> List<Rate> {
  tx.all<Rate>("select * from {access.rates()} order by lower(name), id")
}

data PriceList is Json { items: List<Rate> }

fn list_rates(_: SignedIn<Text>, edit tx: Tx) -> PriceList { PriceList { items: all(edit tx) } }

data NewRate is Json { name: Label, cents_per_sq_ft: CentsPerSqFt }

// If a unique index refuses the name, the reply is a 409.
fn add_rate(staff: Staff<Text>, edit tx: Tx, new: NewRate) -> Created<Rate> {
  Created(row.required(tx.execute_one<Rate>("""
    insert into {access.rates_for_staff(staff)} (name, cents_per_sq_ft)
    values ({new.name}, {new.cents_per_sq_ft}) returning *
    """)))
}

fn replace_rate(staff: Staff<Text>, edit tx: Tx, id: Int, new: NewRate) -> Rate {
  error.found(tx.execute_one<Rate>("""
    update {access.rates_for_staff(staff)}
    set name = {new.name}, cents_per_sq_ft = {new.cents_per_sq_ft} where id = {id} returning *
    """))
}

fn delete_rate(staff: Staff<Text>, edit tx: Tx, id: Int) {
  tx.must_change("delete from {access.rates_for_staff(staff)} where id = {id}")
}

// ## A room at a rate

pub fn room_at(rate: Rate, name: Str, take outline: Outline, take measured: Text?) -> Room {
  Room { name, outline, measured, service: rate.name, cents_per_sq_ft: rate.cents_per_sq_ft }
}

pub spec fn has_rate(price_list: [Rate], rate_id: Int) -> Bool {
  any rate in price_list { rate.id.value == rate_id }
}

pub spec fn is_at_rate(room: Room, price_list: [Rate], rate_id: Int) -> Bool {
  any rate in price_list {
    rate.id.value == rate_id
      and room.service == rate.name
      and room.cents_per_sq_ft == rate.cents_per_sq_ft
  }
}
