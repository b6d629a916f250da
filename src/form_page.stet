// The form's HTML.
import markup
import server/http { MaybeStaff, Response }
import ./access { Rate }
import ./amounts { dollars }
import ./draft { Draft, Price, Refusal, TypedRoom, Verdict }
import ./form_alerts
import ./layout
import ./listed_rates
import ./pricing { max_rooms }
import ./sketch

// There's a verdict for each of the form's rooms. The first button is the one that Enter presses,
// so that one doesn't save.
pub fn respond(
  user: MaybeStaff<Text>,
  form: Draft,
  verdicts: [Verdict],
  price_list: [Rate],
  refusal: Refusal?,
) -> Response {
  layout.signed_in(
    user,
    if refusal is none { 200 } else { 422 },
    "New quote",
    """
      <h1>New quote</h1>
      {form_alerts.at_top(refusal, price_list)}
      <form method="post" action="/quotes">
      <input type="hidden" name="listed_rates" value="{listed_rates.write(price_list)}">
      <div class="row">
      <label class="wide">Customer <input name="customer" value="{form.customer}" maxlength="200"></label>
      <label class="wide">Address <input name="address" value="{form.address}" maxlength="200"></label>
      <label>Discount (% off) <input name="discount_percent" value="{form.discount_percent}" size="6"></label>
      </div>
      {form_alerts.for_discount(form)}
      {shape_help}
      {fieldsets(form, verdicts, price_list)}
      <button>Check, and add a room</button>
      <button name="save" value="true">Save the quote</button>
      </form>
      """,
  )
}

const shape_help: Html = """
  <p><small>Give each room in one of three ways. A room that's left blank is ignored.<br>
  <b>Its size,</b> across and then up: <code>10'6" x 12'</code>.<br>
  <b>A walk</b> along its walls: <code>right 12', up 10', left 12', down 10'</code>, or
  <code>R12' U10' L12' D10'</code>. A slanted wall is two moves, as in <code>L2'+U2'</code>, and
  <code>close</code> at the end is a straight wall back to the start.<br>
  <b>Its corners,</b> either way round, as x,y in whole inches: <code>0,0 120,0 120,144 0,144</code>.</small></p>
  """

// One for each room so far, and a blank one for the next, which starts with the last one's service.
fn fieldsets(form: Draft, verdicts: [Verdict], price_list: [Rate]) -> List<Html> {
  (rooms, prices) = (form.rooms(), form.prices(verdicts))
  var all = List.filled_by(rooms.size, at => {
    shown: Html = "{preview(verdicts[at], prices[at])}{form_alerts.for_room(verdicts[at])}"
    fieldset(at + 1, rooms[at], price_list, shown)
  })

  if rooms.size < max_rooms {
    next = TypedRoom { rate: rooms.last()?.rate else "" }
    all.push(fieldset(rooms.size + 1, next, price_list, ""))
  }

  all
}

fn fieldset(number: Int, room: TypedRoom, price_list: [Rate], shown: Html) -> Html {
  options = price_list.map(rate => rate_option(rate, room.rate.to_int() == rate.id.value))
  """
    <fieldset><legend>Room {number}</legend>
    <div>
    <label>Name <input name="name" value="{room.name}" maxlength="200"></label>
    <label>Service <select name="rate"><option value="">Pick one</option>{options}</select></label>
    <label>Size, walk or corners <textarea name="corners" rows="3">{room.shape}</textarea></label>
    </div>
    <div>{shown}</div>
    </fieldset>
    """
}

fn rate_option(rate: Rate, is_chosen: Bool) -> Html {
  "<option value='{rate.id.value}' selected={is_chosen}>{rate.name}, {dollars(rate.cents_per_sq_ft)} per sq ft</option>"
}

fn preview(verdict: Verdict, price: Price?) -> Html {
  match verdict {
    :good(room) => {
      floor = amounts.sq_feet(room.outline.half_sq_inches())
      tag: Html = if price is some(known) { price_tag(known) } else { "" }
      "{sketch.of_room(room.outline.corners)}<p>{floor}{tag}</p>"
    }
    :tangled(tangle) => sketch.of_tangle(tangle.corners, tangle.pair)
    :not_closed(walk) => sketch.of_open_walk(walk.path)
    :bad_shape(_) | :bad_name | :no_service => ""
  }
}

fn price_tag(price: Price) -> Html {
  was: Html = if price.was_cents is some(full) { " <small>was {dollars(full)}</small>" } else { "" }
  ", <b>{dollars(price.cents)}</b>{was}"
}
