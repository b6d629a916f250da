// The form on which an estimator enters a job. It needs no script: each check sends the form back
// with the rooms so far drawn, and a blank one to fill in.
import codec
import json
import markup
import sha256
import server/db { Tx }
import server/http { MaybeStaff, Request, Response }
import server/repeats
import server/verbs { Verbs }
import ./access { Rate }
import ./amounts { dollars }
import ./discount
import ./draft { Draft, Refusal, TypedRoom, Verdict }
import ./form_alerts
import ./layout
import ./listed_rates
import ./pricing { Bill, max_rooms }
import ./quotes { Job }
import ./rates
import ./sketch

pub fn add_routes(edit router: http.Router<Text>) {
  router.query("GET /quotes/new", show_blank)
  router.with(quotes.largest_job, group => {
    group.query("GET /quotes/:id/copy", show_copy)
    group.write("POST /quotes", submit)
  })
}

fn show_blank(user: MaybeStaff<Text>, edit tx: Tx) -> Response {
  form_page(user, Draft {}, [], rates.all(edit tx), none)
}

fn show_copy(user: MaybeStaff<Text>, edit tx: Tx, id: Int) -> Response {
  price_list = rates.all(edit tx)
  form = draft.from_quote(quotes.load(user, edit tx, id), price_list)
  form_page(user, form, form.rooms().map(room => room.judge(price_list)), price_list, none)
}

fn submit(user: MaybeStaff<Text>, request: Request, form: Draft) -> Response {
  // What's saved is the job that was typed, at the rates that it picked.
  claim before quotes.issue(whose, _, job) {
    form.save
      and whose.id == user.caller.id
      and form.gives_details_of(job)
      and job.rooms.size == form.rooms().size
      and any rates.all(_) returned listed {
        every at, typed in form.rooms() { typed.asks_for(job.rooms[at], listed) }
      }
  }

  // Nobody is given a quote at a rate that their form didn't show.
  claim before quotes.issue(_, _, job) {
    every at, typed in form.rooms() { form.showed(typed, job.rooms[at].cents_per_sq_ft) }
  }

  // One crossed outline is enough for nothing to be saved, and a job with no fault isn't refused.
  claim if any typed in form.rooms() { typed.crosses_itself() } { quotes.issue never called }
  claim db.snapshot called
  claim after db.snapshot<List<Rate>>(_, _) returned listed {
    if form.save
        and form.has_valid_details()
        and form.is_up_to_date(listed)
        and form.rooms().size > 0
        and every typed in form.rooms() { typed.is_valid(listed) } {
      issue_once called
    }
  }

  price_list = db.snapshot(tx => rates.all(edit tx))
  verdicts = form.rooms().map(room => room.judge(price_list))
  refusal: Refusal? = match form.outcome(verdicts, price_list) {
    :ready(job) => return http.redirect("/quotes/{issue_once(user, request, job)}")
    :refused(why) => why
    :only_checked => none
  }

  form_page(user, form, verdicts, price_list, refusal)
}

// A double click sends the form twice, and a quote can't be deleted. So the same job at the same
// rates, from the same estimator within a minute, gets the first one's quote. Returns its id.
fn issue_once(user: MaybeStaff<Text>, request: Request, job: Job) -> Int {
  rooms = job.rooms.map(
    room => (room.name, room.outline.corners, room.measured, room.service, room.cents_per_sq_ft)
  )
  whole_job = json.encode((job.customer, job.address, job.discount_percent, rooms))
  digest = codec.hex(sha256.sha256(whole_job))
  key = repeats.key(request, whose: user.caller.id, text: digest, compared: digest, lifetime: 1m)
  db.transaction(tx => {
    match tx.once(key, same => quotes.issue(user.caller, edit same, job)) {
      :first(id) | :repeat(id) => id
      :running => fail repeats.still_running()
      :different => panic("the key is all that's compared")
    }
  })
}

// The first button is the one that Enter presses, so that one doesn't save.
fn form_page(
  user: MaybeStaff<Text>,
  form: Draft,
  verdicts: [Verdict],
  price_list: [Rate],
  refusal: Refusal?,
) -> Response {
  rooms = form.rooms()
  percent = discount.read(form.discount_percent)
  bill = percent.map(off => Bill.of_rooms(draft.good_rooms(verdicts), off))
  var sections = List.filled_by(rooms.size, at => {
    line_at = verdicts[..at].count(verdict => verdict is :good(_))
    shown: Html = "{preview(verdicts[at], bill, line_at)}{form_alerts.for_room(verdicts[at])}"
    room_fields(at + 1, rooms[at], price_list, shown)
  })

  if rooms.size < max_rooms {
    next = TypedRoom { rate: rooms.last()?.rate else "" }
    sections.push(room_fields(rooms.size + 1, next, price_list, ""))
  }

  layout.signed_in(
    user,
    if refusal is none { 200 } else { 422 },
    "New quote",
    """
      <h1>New quote</h1>
      {form_alerts.at_top(refusal, price_list)}
      <form method="post" action="/quotes">
      <input type="hidden" name="listed_rates" value="{listed_rates.write(price_list)}">
      <div class="row">
      <label class="wide">Customer <input name="customer" value="{form.customer}" maxlength="200"></label>
      <label class="wide">Address <input name="address" value="{form.address}" maxlength="200"></label>
      <label>Discount (% off) <input name="discount_percent" value="{form.discount_percent}" size="6"></label>
      </div>
      {form_alerts.for_discount(form)}
      <p><small>Give each room in one of three ways. A room that's left blank is ignored.<br>
      <b>Its size,</b> across and then up: <code>10'6" x 12'</code>.<br>
      <b>A walk</b> along its walls: <code>right 12', up 10', left 12', down 10'</code>, or
      <code>R12' U10' L12' D10'</code>. A slanted wall is two moves, as in <code>L2'+U2'</code>, and
      <code>close</code> at the end is a straight wall back to the start.<br>
      <b>Its corners,</b> either way round, as x,y in whole inches: <code>0,0 120,0 120,144 0,144</code>.</small></p>
      {sections}
      <button>Check, and add a room</button>
      <button name="save" value="true">Save the quote</button>
      </form>
      """,
  )
}

fn room_fields(number: Int, room: TypedRoom, price_list: [Rate], shown: Html) -> Html {
  options = price_list.map(rate => rate_option(rate, room.rate.to_int() == rate.id.value))
  """
    <fieldset><legend>Room {number}</legend>
    <div>
    <label>Name <input name="name" value="{room.name}" maxlength="200"></label>
    <label>Service <select name="rate"><option value="">Pick one</option>{options}</select></label>
    <label>Size, walk or corners <textarea name="corners" rows="3">{room.shape}</textarea></label>
    </div>
    <div>{shown}</div>
    </fieldset>
    """
}

fn rate_option(rate: Rate, is_chosen: Bool) -> Html {
  "<option value='{rate.id.value}' selected={is_chosen}>{rate.name}, {dollars(rate.cents_per_sq_ft)} per sq ft</option>"
}

// The bill has a line for each good room. There's none while the discount can't be read.
fn preview(verdict: Verdict, bill: Bill?, line_at: Int) -> Html {
  match verdict {
    :good(room) => {
      floor = room.outline.half_sq_inches()
      price: Html = if bill is some(priced) { price_tag(priced, line_at) } else { "" }
      "{sketch.of_room(room.outline.corners)}<p>{amounts.sq_feet(floor)}{price}</p>"
    }
    :tangled(tangle) => sketch.of_tangle(tangle.corners, tangle.pair)
    :not_closed(walk) => sketch.of_open_walk(walk.path)
    :bad_shape(_) | :bad_name | :no_service => ""
  }
}

fn price_tag(bill: Bill, at: Int) -> Html {
  line = bill.lines[at]
  was: Html = if bill.was_cents(line) is some(full) {
    " <small>was {dollars(full)}</small>"
  } else {
    ""
  }

  ", <b>{dollars(line.price_cents)}</b>{was}"
}
