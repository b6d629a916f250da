// The routes of the form on which an estimator enters a job. It needs no script: each check sends
// the form back with the rooms so far drawn, and a blank one to fill in.
import codec
import json
import sha256
import server/db { Tx }
import server/http { MaybeStaff, Request, Response }
import server/repeats
import server/verbs { Verbs }
import ./access { Rate }
import ./draft { Draft, Refusal }
import ./form_page
import ./quotes { Job }
import ./rates

pub fn add_routes(edit router: http.Router<Text>) {
  router.query("GET /quotes/new", show_blank)
  router.with(quotes.largest_job, group => {
    group.query("GET /quotes/:id/copy", show_copy)
    group.write("POST /quotes", submit)
  })
}

fn show_blank(user: MaybeStaff<Text>, edit tx: Tx) -> Response {
  form_page.respond(user, Draft {}, [], rates.all(edit tx), none)
}

fn show_copy(user: MaybeStaff<Text>, edit tx: Tx, id: Int) -> Response {
  price_list = rates.all(edit tx)
  form = draft.from_quote(quotes.load(user, edit tx, id), price_list)
  form_page.respond(user, form, form.rooms().map(room => room.judge(price_list)), price_list, none)
}

fn submit(user: MaybeStaff<Text>, request: Request, form: Draft) -> Response {
  // What's saved is the job that was typed, at the rates that it picked.
  claim before quotes.issue(whose, _, job) {
    form.save
      and whose.id == user.caller.id
      and form.gives_details_of(job)
      and job.rooms.size == form.rooms().size
      and any rates.all(_) returned listed {
        every at, typed in form.rooms() { typed.asks_for(job.rooms[at], listed) }
      }
  }

  // Nobody is given a quote at a rate that their form didn't show.
  claim before quotes.issue(_, _, job) {
    every at, typed in form.rooms() { form.showed(typed, job.rooms[at].cents_per_sq_ft) }
  }

  // One crossed outline is enough for nothing to be saved, and a job with no fault isn't refused.
  claim if any typed in form.rooms() { typed.crosses_itself() } { quotes.issue never called }
  claim db.snapshot called
  claim after db.snapshot<List<Rate>>(_, _) returned listed {
    if form.save
        and form.has_valid_details()
        and form.is_up_to_date(listed)
        and form.rooms().size > 0
        and every typed in form.rooms() { typed.is_valid(listed) } {
      issue_once called
    }
  }

  price_list = db.snapshot(tx => rates.all(edit tx))
  verdicts = form.rooms().map(room => room.judge(price_list))
  refusal: Refusal? = match form.outcome(verdicts, price_list) {
    :ready(job) => return http.redirect("/quotes/{issue_once(user, request, job)}")
    :refused(why) => why
    :only_checked => none
  }

  form_page.respond(user, form, verdicts, price_list, refusal)
}

// A double click sends the form twice, and a quote can't be deleted. So the same job at the same
// rates, from the same estimator within a minute, gets the first one's quote. Returns its id.
fn issue_once(user: MaybeStaff<Text>, request: Request, job: Job) -> Int {
  rooms = job.rooms.map(
    room => (room.name, room.outline.corners, room.measured, room.service, room.cents_per_sq_ft)
  )
  whole_job = json.encode((job.customer, job.address, job.discount_percent, rooms))
  digest = codec.hex(sha256.sha256(whole_job))
  key = repeats.key(request, whose: user.caller.id, text: digest, compared: digest, lifetime: 1m)
  db.transaction(tx => {
    match tx.once(key, same => quotes.issue(user.caller, edit same, job)) {
      :first(id) | :repeat(id) => id
      :running => fail repeats.still_running()
      :different => panic("the key is all that's compared")
    }
  })
}
