// The front page: an estimator's own jobs, or everyone's for the office, with a search box.
import markup
import server/db { Page, Tx }
import server/http { MaybeStaff, Response }
import server/verbs { Verbs }
import ./amounts
import ./failures
import ./layout
import ./search { Paging, Search, Summary }

pub fn add_routes(edit router: http.Router<Text>) { router.query("GET /", show) }

const orders: [(Str, Str)] = [
  ("", "Newest first"),
  ("id", "Oldest first"),
  ("customer", "By customer"),
  ("-total", "Largest total"),
  ("total", "Smallest total"),
]

fn show(user: MaybeStaff<Text>, edit tx: Tx, asked: Search, paging: Paging) -> Response {
  found = search.find(user, edit tx, asked, paging) catch e {
    if e.status != 400 { fail e }
    return respond(user, 400, asked, layout.alert(failures.message(e)))
  }

  respond(user, 200, asked, results(asked, found))
}

fn respond(user: MaybeStaff<Text>, status: u16, asked: Search, outcome: Html) -> Response {
  title = if user.staff is none { "Your jobs" } else { "All quotes" }
  options: List<Html> = orders.map(((sort, words)) => order_option(sort, words, sort == asked.sort))
  layout.signed_in(user, status, title, """
    <h1>{title}</h1>
    <form action="/" class="row">
    <label class="wide">Conditions <input name="filter" type="search" value="{asked.filter}"></label>
    <label>Order <select name="sort">{options}</select></label>
    <button>Search</button>
    </form>
    <p><small>For example: <code>customer contains "smith" and date &gt;= 2027-01-01 and total &lt; 250.00</code></small></p>
    {outcome}
    """)
}

fn order_option(sort: Str, words: Str, is_chosen: Bool) -> Html {
  "<option value='{sort}' selected={is_chosen}>{words}</option>"
}

fn results(asked: Search, found: Page<Summary>) -> Html {
  if found.items.is_empty() { return "<p>No quotes were found.</p>" }
  more: Html = if found.next is some(after) {
    "<p><a href='/?filter={asked.filter}&amp;sort={asked.sort}&amp;after={after}'>Next page</a></p>"
  } else {
    ""
  }

  """
    <table>
    <thead><tr><th>Quote</th><th>Date</th><th>Customer</th><th>Estimator</th><th class="number">Total</th></tr></thead>
    <tbody>{found.items.map(result_row)}</tbody>
    </table>
    {more}
    """
}

fn result_row(quote: Summary) -> Html {
  """
    <tr>
    <td>{quote.id}</td>
    <td>{quote.date.text()}</td>
    <td><a href="/quotes/{quote.id}">{quote.customer}</a><br><small>{quote.address else ""}</small></td>
    <td>{quote.estimator}</td>
    <td class="number">{amounts.dollars(quote.total_cents)}</td>
    </tr>
    """
}
