// The quote that's printed for the customer.
import markup
import server/db { Tx }
import server/http { MaybeStaff, Response }
import server/verbs { Verbs }
import ./amounts { dollars }
import ./firm
import ./layout
import ./pricing { Line }
import ./quotes { Quote }
import ./sketch

pub fn add_routes(edit router: http.Router<Text>) {
  router.with(quotes.largest_job, group => group.query("GET /quotes/:id", show))
}

fn show(user: MaybeStaff<Text>, edit tx: Tx, id: Int) -> Response {
  quote = quotes.load(user, edit tx, id)
  layout.signed_in(user, 200, "Quote {id} for {quote.heading.customer}", sheet(firm.name(), quote))
}

// The total is a row of the body, since a table's footer would be printed on every page.
fn sheet(firm_name: Str, quote: Quote) -> Html {
  heading = quote.heading
  address: Html = if heading.address is some(place) {
    "<dt>Address</dt><dd>{place}</dd>"
  } else {
    ""
  }

  """
    <h1>{firm_name}: Quote {heading.id.value}</h1>
    <dl>
    <dt>Customer</dt><dd>{heading.customer}</dd>{address}
    <dt>Date</dt><dd>{heading.date.text()}</dd>
    <dt>Estimator</dt><dd>{heading.estimator}</dd>
    </dl>
    <table>
    <thead><tr><th>Sketch</th><th>Room</th><th class="number">Area</th><th class="number">Price</th></tr></thead>
    <tbody>
    {quote.bill.lines.map(room_row)}
    <tr class="total"><th colspan="3">Total</th><td class="number">{dollars(quote.bill.total_cents)}</td></tr>
    </tbody>
    </table>
    <p><small>Each room is priced from its exact area in square inches, to the nearest cent.</small></p>
    <p class="screen-only">Print this page for the customer. To revise it, <a href="/quotes/{heading.id.value}/copy">copy it to a new quote</a>.</p>
    """
}

fn room_row(line: Line) -> Html {
  floor = line.half_sq_inches
  """
    <tr>
    <td>{sketch.of_room(line.corners)}</td>
    <td><b>{line.name}</b><br>{line.service}<br><small>{dollars(line.cents_per_sq_ft)} per sq ft</small></td>
    <td class="number">{amounts.sq_feet(floor)}<br><small>{amounts.sq_inches(floor)}</small></td>
    <td class="number">{dollars(line.price_cents)}</td>
    </tr>
    """
}
