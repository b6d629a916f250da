// The quote that's printed for the customer.
import markup
import server/db { Tx }
import server/http { MaybeStaff, Response }
import server/page
import server/verbs { Verbs }
import ./amounts { dollars }
import ./area { HalfSqInches }
import ./firm
import ./layout
import ./pricing { Bill, Line }
import ./quotes { Quote }
import ./sketch

pub fn add_routes(edit router: http.Router<Text>) {
  router.with(quotes.largest_job, group => group.query("GET /quotes/:id", show))
}

fn show(user: MaybeStaff<Text>, edit tx: Tx, id: Int) -> Response {
  claim before page.html(_, html) {
    any quotes.load(_, _, asked) returned quote {
      asked == id and html.text().contains(table_body(quote.bill).text())
    }
  }

  quote = quotes.load(user, edit tx, id)
  layout.signed_in(user, 200, "Quote {id} for {quote.heading.customer}", sheet(firm.name(), quote))
}

fn sheet(firm_name: Str, quote: Quote) -> Html {
  claim result.text().contains(table_body(quote.bill).text())

  heading = quote.heading
  address: Html = if heading.address is some(place) {
    "<dt>Address</dt><dd>{place}</dd>"
  } else {
    ""
  }

  """
    <h1>{firm_name}: Quote {heading.id.value}</h1>
    <dl>
    <dt>Customer</dt><dd>{heading.customer}</dd>{address}
    <dt>Date</dt><dd>{heading.date.text()}</dd>
    <dt>Estimator</dt><dd>{heading.estimator}</dd>
    </dl>
    <table>
    <thead><tr><th>Sketch</th><th>Room</th><th class="number">Area</th><th class="number">Price</th></tr></thead>
    {table_body(quote.bill)}
    </table>{saving(quote.bill)}
    <p><small>{footnote(quote.bill)}</small></p>
    <p class="screen-only">Print this page for the customer. To revise it, <a href="/quotes/{heading.id.value}/copy">copy it to a new quote</a>.</p>
    """
}

fn saving(bill: Bill) -> Html {
  if not bill.has_discount() { return "" }
  "<p class='saving'>Includes {bill.discount_percent}% off. You save {dollars(bill.saving_cents)}.</p>"
}

fn footnote(bill: Bill) -> Text {
  if not bill.has_discount() {
    return "Each room is priced from its exact area in square inches, to the nearest cent."
  }

  "Each room is priced from its exact area in square inches. The total is rounded to the nearest cent, and the rooms share the odd cents."
}

fn table_body(bill: Bill) -> Html {
  claim result.text() == "<tbody>" + Html.join(rows(bill)).text() + "</tbody>"

  "<tbody>{Html.join(rows(bill))}</tbody>"
}

// The total is a row of the body, since a table's footer would be printed on every page.
fn rows(bill: Bill) -> List<Html> {
  claim result.size == bill.lines.size + 1
  claim every at, line in bill.lines {
    has_price(result[at], line.price_cents) and has_area(result[at], line.half_sq_inches)
  }

  claim every at, line in bill.lines {
    if bill.discount_percent == 0 {
      has_no_note(result[at])
    } else {
      has_full_price(result[at], line.price_cents + line.saving_cents)
    }
  }

  claim has_price(result[bill.lines.size], bill.total_cents)

  // A customer who adds up the price column gets the total that's printed under it.
  claim cents_in(result[bill.lines.size]) == result[..bill.lines.size].sum(row => cents_in(row))

  room_rows = bill.lines.map(line => room_row(line, bill.was_cents(line)))
  prove every at, line in bill.lines { cents_in(room_rows[at]) == line.price_cents }
  total: Html = "<tr class=\"total\"><th colspan=\"3\">Total</th>"
  total_row = priced_row(total, bill.total_cents, none)
  prove cents_in(total_row) == bill.total_cents
  room_rows + [total_row]
}

fn room_row(line: Line, was: Int?) -> Html {
  require (was else 0) >= 0
  claim has_price(result, line.price_cents) and has_area(result, line.half_sq_inches)
  claim if was is some(full) { has_full_price(result, full) } else { has_no_note(result) }

  start: Html = """
    <tr>
    <td>{sketch.of_room(line.corners)}</td>
    <td><b>{line.name}</b><br>{line.service}<br><small>{dollars(line.cents_per_sq_ft)} per sq ft</small></td>
    {area_cell(line.half_sq_inches)}
    """
  priced_row(start, line.price_cents, was)
}

fn area_cell(floor: HalfSqInches) -> Html {
  claim result.text()
    == `<td class="number">`
      + amounts.sq_feet(floor)
      + "<br><small>"
      + amounts.sq_inches(floor)
      + "</small></td>"

  """
    <td class="number">{amounts.sq_feet(floor)}<br><small>{amounts.sq_inches(floor)}</small></td>
    """
}

// Ends a row with its cell in the price column. `was` is the full price, to go in small print.
fn priced_row(start: Html, cents: Int, was: Int?) -> Html {
  require cents >= 0, (was else 0) >= 0
  claim result.text().starts_with(start.text()) and has_price(result, cents)
  claim if was is some(full) { has_full_price(result, full) } else { has_no_note(result) }

  amount = dollars(cents)
  spec cell = start.text() + `<td class="number"`
  if was is some(full) {
    note = "was {dollars(full)}"
    proof finds_price_and_note(cell, amount, note)
    row: Html = "{start}<td class=\"number\">{amount}<br><small>{note}</small></td></tr>"
    prove row.text() == cell + ">" + amount + "<br><small>" + note + "</small></td></tr>"
    return row
  }

  proof finds_price_alone(cell, amount)
  row: Html = "{start}<td class=\"number\">{amount}</td></tr>"
  prove row.text() == cell + ">" + amount + "</td></tr>"
  row
}

// ## Reading a printed row

spec fn has_price(row: Html, cents: Int) -> Bool {
  amounts.reads_as_cents(price_in(row.text()), cents)
}

spec fn has_full_price(row: Html, cents: Int) -> Bool {
  note = note_in(row.text())
  note.size > 4 and note[..4] == "was " and amounts.reads_as_cents(note[4..], cents)
}

spec fn has_no_note(row: Html) -> Bool { note_in(row.text()).size == 0 }

spec fn cents_in(row: Html) -> Int { amounts.digits_in(price_in(row.text())) }

spec fn has_area(row: Html, floor: HalfSqInches) -> Bool {
  row.text().contains(area_cell(floor).text())
}

// The small print that ends a row's last cell, if there's any.
spec fn note_in(row: [u8]) -> [u8] { words_before(row, "</small></td></tr>") }

// What that cell has ahead of its small print.
spec fn price_in(row: [u8]) -> [u8] {
  note = note_in(row)
  if note.size == 0 { return words_before(row, "</td></tr>") }
  words_before(row[..row.size - note.size - "</small></td></tr>".size], "<br><small>")
}

// The words between these last tags and the one before them, or none if it ends some other way.
spec fn words_before(html: [u8], tags: [u8]) -> [u8] {
  end = html.size - tags.size
  if end < 0 or html[end..] != tags { return [] }
  html[(html[..end].find_last_where(c => c == '>') else -1) + 1..end]
}

proof fn finds_price_alone(before: [u8], price: [u8]) {
  require not price.has('>'), price.size > 0

  spec row = before + ">" + price + "</td></tr>"
  claim price_in(row) == price and note_in(row).size == 0
}

proof fn finds_price_and_note(before: [u8], price: [u8], note: [u8]) {
  require not price.has('>'), not note.has('>'), note.size > 0

  spec start = before + ">" + price + "<br><small>"
  spec row = start + note + "</small></td></tr>"
  claim price_in(row) == price and note_in(row) == note

  prove row == before + ">" + price + "<br><small" + ">" + note + "</small></td></tr>"
}
