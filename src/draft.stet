// A job as it's typed into the form, and what's wrong with it so far.
import unicode
import server/http
import ./access { Rate }
import ./area { Corner }
import ./discount
import ./edges
import ./label { Label }
import ./listed_rates
import ./outline { EdgePair }
import ./plan { Fault, Plan }
import ./pricing { Bill, CentsPerSqFt, Room, max_rooms }
import ./quotes { Job, Quote }
import ./rates
import ./typed_corners

// These are the names that a browser posts, so they have to stay. `name`, `rate` and `corners` are
// sent once for each room, and make a TypedRoom.
pub data Draft is http.Form {
  customer: Text = "",
  address: Text = "",
  discount_percent: Text = "",
  name: List<Text> = [],
  rate: List<Text> = [],
  corners: List<Text> = [],
  listed_rates: Text = "",
  save: Bool = false,
} where name.size == rate.size and name.size == corners.size and name.size <= max_rooms

// `shape` is the room's size, walk or corners.
pub data TypedRoom { name: Text = "", rate: Text = "", shape: Text = "" }

spec fn Draft.all_rooms(self) -> [TypedRoom] {
  range_list(0, @name.size)
    .map(at => TypedRoom { name: @name[at], rate: @rate[at], shape: @corners[at] })
}

// Leaves out the rooms that are blank.
pub fn Draft.rooms(self) -> List<TypedRoom> {
  claim result == @all_rooms().filter(room => not (room.name.is_blank() and room.shape.is_blank()))

  typed = List.filled_by(@name.size, at => TypedRoom {
    name: @name[at],
    rate: @rate[at],
    shape: @corners[at],
  })

  prove typed == @all_rooms()
  typed.filter(room => not (room.name.is_blank() and room.shape.is_blank()))
}

// Starts a draft from a saved quote. A service that has left the price list has to be picked again.
pub fn from_quote(quote: Quote, price_list: [Rate]) -> Draft {
  (bill, lines) = (quote.bill, quote.bill.lines)
  Draft {
    customer: quote.heading.customer,
    address: quote.heading.address else "",
    discount_percent: if bill.has_discount() { "{bill.discount_percent}" } else { "" },
    name: lines.map(line => line.name),
    rate: lines.map(line => {
      if price_list.first_where(rate => rate.name == line.service) is some(rate) {
        "{rate.id.value}"
      } else {
        Text()
      }
    }),
    corners: lines.map(line => line.measured else typed_corners.write(line.corners)),
  }
}

pub type Verdict =
  | good(Room)
  | bad_shape(Text)
  | tangled(Tangle)
  | not_closed(OpenWalk)
  | bad_name
  | no_service

// An outline whose edges cross or touch, which the form draws with those edges marked.
pub data Tangle { why: Text, corners: List<Corner>, pair: EdgePair }

// A walk that doesn't end where it began, which the form draws with the gap marked.
pub data OpenWalk { why: Text, path: List<Corner> }

pub fn TypedRoom.plan(self) -> Plan {
  claim if typed_corners.parse(@shape) returns sent {
    succeeds and result == :corners(sent)
  } else {
    succeeds == (not typed_corners.is_meant(@shape) and plan.of_measurement(@shape) returns _)
      and if succeeds { result.is_measured_by(@shape) }
  }

  sent = typed_corners.parse(@shape) catch slip {
    if typed_corners.is_meant(@shape) { fail slip }
    return plan.of_measurement(@shape)
  }

  :corners(sent)
}

pub spec fn TypedRoom.asks_for(self, room: Room, price_list: [Rate]) -> Bool {
  room.name == unicode.trim(@name)
    and @plan() returns sent
    and sent.draws(room)
    and @rate.to_int() is some(rate_id)
    and rates.is_at_rate(room, price_list, rate_id)
}

pub spec fn TypedRoom.is_valid(self, price_list: [Rate]) -> Bool {
  Label.of(unicode.trim(@name)) is not none
    and @plan() returns sent
    and sent.draws_a_room()
    and @rate.to_int() is some(rate_id)
    and rates.has_rate(price_list, rate_id)
}

pub spec fn TypedRoom.crosses_itself(self) -> Bool {
  @plan() returns sent and sent.crosses_itself()
}

pub fn TypedRoom.judge(self, price_list: [Rate]) -> Verdict {
  claim (result is :good(_)) == @is_valid(price_list)
  claim if result is :good(room) { @asks_for(room, price_list) }
  claim if @plan() returns sent
      and sent.corner_list().size <= area.max_corners
      and sent.crosses_itself() {
    result is :tangled(tangle)
      and tangle.corners == outline.without_closing_corner(sent.corner_list())
      and tangle.pair.is_from(tangle.corners)
      and edges.form_an_x(tangle.pair.first.edge, tangle.pair.second.edge)
  }

  given = @plan() catch e {
    if e is Fault(:not_closed(walk)) {
      return :not_closed(OpenWalk { why: "{e}", path: walk.path })
    }

    return :bad_shape("{e}")
  }

  checked = given.outline() catch flaw {
    why = given.explain(flaw)
    if flaw is :edges_cross(pair) | :edges_touch(pair) {
      corners = outline.without_closing_corner(given.corner_list())
      return :tangled(Tangle { why, corners: copy corners, pair })
    }

    return :bad_shape(why)
  }

  name = as_label(@name) else return :bad_name
  rate = price_list.first_where(rate => @rate.to_int() == rate.id.value) else return :no_service
  :good(rates.room_at(rate, name, checked, given.measured_text()))
}

// `was_cents` is the room's full price, if the job has a discount.
pub data Price { cents: Int, was_cents: Int? }

// Returns a price for each verdict that's good, and none at all while the discount can't be read.
// The good rooms are priced together, as they would be saved, since they share the odd cents.
pub fn Draft.prices(self, verdicts: [Verdict]) -> List<Price?> {
  var prices = List<Price?>.filled(verdicts.size, none)
  percent = discount.read(@discount_percent) else return prices

  var good_rooms = List<Room>(), their_places = List<Int>()
  for place, verdict in verdicts {
    :good(room) = verdict else continue
    good_rooms.push(room)
    their_places.push(place)
  }

  bill = Bill.of_rooms(good_rooms, percent)
  for at, line in bill.lines {
    prices[their_places[at]] = Price { cents: line.price_cents, was_cents: bill.was_cents(line) }
  }

  prices
}

// A service that no longer costs what the form listed. `was` is none if the form didn't list it.
pub data RateChange { rate: Rate, was: CentsPerSqFt? }

pub spec fn Draft.showed(self, room: TypedRoom, cents_per_sq_ft: Int) -> Bool {
  room.rate.to_int() is some(rate_id)
    and listed_rates.parse(@listed_rates).get(rate_id) == cents_per_sq_ft
}

// Whether each room's service, if it's on the price list, costs what the form listed.
pub spec fn Draft.is_up_to_date(self, price_list: [Rate]) -> Bool {
  every room in @rooms() {
    every rate in price_list {
      if room.rate.to_int() == rate.id.value { @showed(room, rate.cents_per_sq_ft) }
    }
  }
}

// Returns the changes to the services that its rooms use, including rooms that need mending.
fn Draft.rate_changes(self, price_list: [Rate]) -> List<RateChange> {
  claim result.is_empty() == @is_up_to_date(price_list)

  (picked, listed) = (@rooms().map(room => room.rate.to_int()), listed_rates.parse(@listed_rates))
  price_list
    .filter(rate => picked.has(rate.id.value) and listed.get(rate.id.value) != rate.cents_per_sq_ft)
    .map(rate => RateChange { rate, was: listed.get(rate.id.value) })
}

// Why a draft can't be saved yet.
pub type NotReady = bad_room | no_rooms | bad_customer | bad_discount | bad_address | changed_rates

// A job's details are all that it has besides its rooms.
pub spec fn Draft.has_valid_details(self) -> Bool {
  Label.of(unicode.trim(@customer)) is not none
    and (@address.is_blank() or Label.of(unicode.trim(@address)) is not none)
    and discount.read(@discount_percent) is not none
}

pub spec fn Draft.gives_details_of(self, job: Job) -> Bool {
  job.customer == unicode.trim(@customer)
    and discount.read(@discount_percent) == job.discount_percent
    and if job.address is some(address) {
      address == unicode.trim(@address)
    } else {
      @address.is_blank()
    }
}

// Returns the job, only if every one of its rooms is good.
fn Draft.to_job(self, verdicts: [Verdict]) -> Job {
  claim if succeeds {
    result.rooms.size == verdicts.size
      and every at, verdict in verdicts { verdict is :good(room) and result.rooms[at] == room }
  }

  claim if succeeds { @gives_details_of(result) }
  claim succeeds
    == (@has_valid_details()
      and verdicts.size > 0
      and every verdict in verdicts { verdict is :good(_) })

  var rooms = List<Room>()
  for verdict in verdicts {
    :good(room) = verdict else fail NotReady.bad_room
    rooms.push(room)
  }

  if rooms.is_empty() { fail NotReady.no_rooms }
  customer = as_label(@customer) else fail NotReady.bad_customer
  discount_percent = discount.read(@discount_percent) else fail NotReady.bad_discount
  if @address.is_blank() {
    return Job { customer, address: none, rooms, discount_percent }
  }

  address = as_label(@address) else fail NotReady.bad_address
  Job { customer, address, rooms, discount_percent }
}

// The form that comes back lists the new rates, so a refusal is the only chance to name the
// changes. It has them even if something else needs mending first.
pub data Refusal { why: NotReady, changes: List<RateChange> }

pub type Outcome = only_checked | refused(Refusal) | ready(Job)

// Decides what comes of sending the form.
pub fn Draft.outcome(self, verdicts: [Verdict], price_list: [Rate]) -> Outcome {
  claim (result is :ready(_))
    == (@save and @is_up_to_date(price_list) and @to_job(verdicts) returns _)
  claim if result is :ready(job) { @to_job(verdicts) returns typed and job == typed }

  if not @save { return :only_checked }
  changes = @rate_changes(price_list)
  job = @to_job(verdicts) catch why { return :refused(Refusal { why, changes }) }
  if changes.is_empty() { :ready(job) } else { :refused(Refusal { why: :changed_rates, changes }) }
}

fn as_label(typed: Str) -> Label? { Label.of(unicode.trim(typed)) }
