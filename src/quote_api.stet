// The JSON routes for quotes.
import error
import json { Json }
import time { Date }
import server/db { NoNote, Tx }
import server/http { Created, MaybeStaff, Noted }
import server/row_ids { Id }
import server/verbs { Verbs }
import ./access { Quotes, Rate }
import ./area { Corner }
import ./discount { Percent }
import ./label { Label }
import ./outline { Flaw, Outline }
import ./plan { Plan }
import ./pricing { Line, Room, max_rooms }
import ./quotes { Job, Quote }
import ./rates
import ./search

pub fn add_routes(edit router: http.Router<Text>) {
  // A reply can be too large to keep for a retry, so only the quote's id is kept.
  router.with(quotes.largest_job, group => {
    group.change_then("POST /api/quotes", add_quote, show_added)
  })

  router.query("GET /api/quotes", search.find)
  router.query("GET /api/quotes/:id", show_quote)
}

data NewRoom is Json { name: Label, rate_id: Int, corners: List<Corner>?, measured: Text? }
  where (corners is none) != (measured is none), "must have either corners or measured"

type NewRooms = List<NewRoom> where 1 <= it.size <= max_rooms, "must have 1 to 200 rooms"
type Blank = Text where it.is_blank(), "must be a whole number from 0 to 100"
type NewDiscount = percent(Percent) | blank(Blank)
NewDiscount is Json { tag = :untagged }

data NewQuote is Json {
  customer: Label,
  address: Label?,
  rooms: NewRooms,
  discount_percent: NewDiscount?,
}

fn NewRoom.plan(self) -> Plan {
  claim if @corners is some(sent) { succeeds and result == :corners(sent) }
  claim if @measured is some(text) {
    succeeds == (plan.of_measurement(text) returns _)
      and if succeeds { result.is_measured_by(text) }
  }

  if @corners is some(sent) { return :corners(sent) }
  plan.of_measurement(@measured else panic("a room has one or the other"))
}

spec fn NewRoom.is_valid(self, price_list: [Rate]) -> Bool {
  @plan() returns sent and sent.draws_a_room() and rates.has_rate(price_list, @rate_id)
}

spec fn NewRoom.crosses_itself(self) -> Bool { @plan() returns sent and sent.crosses_itself() }

spec fn NewRoom.asks_for(self, room: Room, price_list: [Rate]) -> Bool {
  room.name == @name
    and @plan() returns sent
    and sent.draws(room)
    and rates.is_at_rate(room, price_list, @rate_id)
}

spec fn NewQuote.asks_for(self, job: Job, price_list: [Rate]) -> Bool {
  job.customer == @customer
    and job.address == @address
    and job.discount_percent == (if @discount_percent is some(:percent(sent)) { sent } else { 0 })
    and job.rooms.size == @rooms.size
    and every at, sent in @rooms { sent.asks_for(job.rooms[at], price_list) }
}

fn add_quote(user: MaybeStaff<Text>, edit tx: Tx, new: NewQuote) -> Noted<NoNote, Int> {
  // What's saved is the job that was sent, at the rates that it picked.
  claim before quotes.issue(whose, _, job) {
    whose.id == user.caller.id and any rates.all(_) returned listed { new.asks_for(job, listed) }
  }

  // One crossed outline is enough for nothing to be saved, and a job with no fault isn't refused.
  claim if any sent in new.rooms { sent.crosses_itself() } { fails and quotes.issue never called }

  claim rates.all called
  claim after rates.all(_) returned listed {
    if every sent in new.rooms { sent.is_valid(listed) } { quotes.issue called }
  }

  // The id that's passed on to show_added is the saved quote's.
  claim if succeeds {
    any quotes.issue(_, _, _) returned id { result.reply == id }
  }

  price_list = rates.all(edit tx)
  rooms = List.filled_by(new.rooms.size, at => checked_room(at + 1, new.rooms[at], price_list))
  prove every at, sent in new.rooms { sent.asks_for(rooms[at], price_list) }
  discount_percent: Percent = if new.discount_percent is some(:percent(sent)) { sent } else { 0 }
  job = Job { customer: new.customer, address: new.address, rooms, discount_percent }
  Noted { note: (), reply: quotes.issue(user.caller, edit tx, job) }
}

fn show_added(user: MaybeStaff<Text>, edit tx: Tx, id: Int) -> Created<QuoteReply>? {
  claim if succeeds {
    result is some(created)
      and any quotes.load(_, _, asked) returned quote { asked == id and created.value.shows(quote) }
  }

  Created(show_quote(user, edit tx, id))
}

fn checked_room(number: Int, new: NewRoom, price_list: [Rate]) -> Room {
  claim succeeds == new.is_valid(price_list)
  claim if succeeds { new.asks_for(result, price_list) }

  // An outline's crossing is found, whatever else is wrong with the room.
  claim if new.plan() returns sent
      and sent.corner_list().size <= area.max_corners
      and sent.crosses_itself() {
    Outline.new failed Flaw.edges_cross(_)
  }

  given = new.plan() catch fault {
    fail refusal(error.new(422, code: "{fault.code()}"), number, new, "{fault}")
  }

  checked = given.outline() catch flaw {
    fail refusal(error.new(422, code: "{flaw.code()}"), number, new, given.explain(flaw))
  }

  rate = price_list.first_where(rate => rate.id.value == new.rate_id) else fail refusal(
    error.new(422, code: "unknown_rate"),
    number,
    new,
    "its rate isn't on the price list",
  )
  rates.room_at(rate, new.name, checked, given.measured_text())
}

fn refusal(take e: error.Error, number: Int, room: NewRoom, why: Text) -> error.Error {
  values: List<(Text, Text)> = [("number", "{number}"), ("name", room.name), ("why", why)]
  error.with_sentence(e, `Room {number} ({name}): {why}.`, values)
}

fn show_quote(user: MaybeStaff<Text>, edit tx: Tx, id: Int) -> QuoteReply {
  claim if succeeds {
    any quotes.load(_, _, asked) returned quote { asked == id and result.shows(quote) }
  }

  reply(quotes.load(user, edit tx, id))
}

data QuoteReply is Json {
  id: Id<Quotes>,
  customer: Text,
  address: Text?,
  date: Date,
  estimator: Text,
  rooms: List<RoomReply>,
  discount_percent: Int,
  saving_cents: Int,
  total_cents: Int,
}

data RoomReply is Json {
  name: Text,
  corners: List<Corner>,
  measured: Text?,
  area_sq_in: area.SqInches,
  service: Text,
  cents_per_sq_ft: Int,
  full_price_cents: Int,
  price_cents: Int,
}

spec fn QuoteReply.shows(self, quote: Quote) -> Bool {
  @rooms.size == quote.bill.lines.size
    and @discount_percent == quote.bill.discount_percent
    and @saving_cents == quote.bill.saving_cents
    and @total_cents == quote.bill.total_cents
    and every at, line in quote.bill.lines { @rooms[at].shows(line) }
}

// The area is in tenths of a square inch, and there are five of those in a half.
spec fn RoomReply.shows(self, line: Line) -> Bool {
  @name == line.name
    and @corners == line.corners
    and @measured == line.measured
    and @area_sq_in.units == 5 * line.half_sq_inches
    and @service == line.service
    and @cents_per_sq_ft == line.cents_per_sq_ft
    and @full_price_cents == line.full_price_cents()
    and @price_cents == line.price_cents
}

fn reply(quote: Quote) -> QuoteReply {
  claim result.shows(quote)
  claim result.total_cents == result.rooms.sum(room => room.price_cents)
  claim result.saving_cents == result.rooms.sum(room => room.full_price_cents) - result.total_cents

  heading = quote.heading
  QuoteReply {
    id: heading.id,
    customer: heading.customer,
    address: heading.address,
    date: heading.date,
    estimator: heading.estimator,
    rooms: quote.bill.lines.map(room_reply),
    discount_percent: quote.bill.discount_percent,
    saving_cents: quote.bill.saving_cents,
    total_cents: quote.bill.total_cents,
  }
}

fn room_reply(line: Line) -> RoomReply {
  RoomReply {
    name: line.name,
    corners: line.corners,
    measured: line.measured,
    area_sq_in: area.in_sq_inches(line.half_sq_inches),
    service: line.service,
    cents_per_sq_ft: line.cents_per_sq_ft,
    full_price_cents: line.full_price_cents(),
    price_cents: line.price_cents,
  }
}
