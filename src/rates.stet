// The price list: the services that an estimator can pick for a room.
import json { Json }
import server/db { Tx }
import server/http { SignedIn }
import server/verbs { Verbs }
import ./access { Rate }

pub fn add_routes(edit router: http.Router<Text>) { router.query("GET /api/rates", list_rates) }

pub fn all(edit tx: Tx) -> List<Rate> {
  tx.all<Rate>("select * from {access.rates()} order by lower(name), id")
}

data PriceList is Json { items: List<Rate> }

fn list_rates(_: SignedIn<Text>, edit tx: Tx) -> PriceList { PriceList { items: all(edit tx) } }
