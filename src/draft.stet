// A job as it's typed into the form, and what's wrong with it so far.
import unicode
import server/http
import ./access { Rate }
import ./area { Corner }
import ./edges
import ./label { Label }
import ./outline { EdgePair, Outline }
import ./pricing { Room, max_rooms }
import ./quotes { Job, Quote }
import ./typed_corners

// `name`, `rate` and `corners` are sent once for each room.
pub data Draft is http.Form {
  customer: Text = "",
  address: Text = "",
  name: List<Text> = [],
  rate: List<Text> = [],
  corners: List<Text> = [],
  save: Bool = false,
} where name.size == rate.size and name.size == corners.size and name.size <= max_rooms

pub data TypedRoom { name: Text = "", rate: Text = "", corners: Text = "" }

spec fn Draft.all_rooms(self) -> [TypedRoom] {
  range_list(0, @name.size)
    .map(at => TypedRoom { name: @name[at], rate: @rate[at], corners: @corners[at] })
}

// Leaves out the rooms that are blank.
pub fn Draft.rooms(self) -> List<TypedRoom> {
  claim result
    == @all_rooms().filter(room => not (room.name.is_blank() and room.corners.is_blank()))

  typed = List.filled_by(@name.size, at => TypedRoom {
    name: @name[at],
    rate: @rate[at],
    corners: @corners[at],
  })

  prove typed == @all_rooms()
  typed.filter(room => not (room.name.is_blank() and room.corners.is_blank()))
}

// Starts a draft from a saved quote. A service that has left the price list has to be picked again.
pub fn from_quote(quote: Quote, price_list: [Rate]) -> Draft {
  lines = quote.bill.lines
  Draft {
    customer: quote.heading.customer,
    address: quote.heading.address else "",
    name: lines.map(line => line.name),
    rate: lines.map(line => {
      if price_list.first_where(rate => rate.name == line.service) is some(rate) {
        "{rate.id.value}"
      } else {
        Text()
      }
    }),
    corners: lines.map(line => typed_corners.write(line.corners)),
  }
}

pub type Verdict = good(Room) | bad(Text) | tangled(Tangle)

// An outline whose edges cross or touch, which the form draws with those edges marked.
pub data Tangle { why: Text, corners: List<Corner>, pair: EdgePair }

pub spec fn TypedRoom.asks_for(self, room: Room, price_list: [Rate]) -> Bool {
  room.name == unicode.trim(@name)
    and typed_corners.parse(@corners) returns sent
    and room.outline.is_drawn_by(sent)
    and @rate.to_int() is some(rate_id)
    and access.is_at_rate(room, price_list, rate_id)
}

pub spec fn TypedRoom.is_valid(self, price_list: [Rate]) -> Bool {
  Label.of(unicode.trim(@name)) is not none
    and typed_corners.parse(@corners) returns sent
    and outline.draws_a_room(sent)
    and @rate.to_int() is some(rate_id)
    and access.has_rate(price_list, rate_id)
}

pub spec fn TypedRoom.crosses_itself(self) -> Bool {
  typed_corners.parse(@corners) returns sent and outline.crosses_itself(sent)
}

pub fn TypedRoom.judge(self, price_list: [Rate]) -> Verdict {
  claim (result is :good(_)) == @is_valid(price_list)
  claim if result is :good(room) { @asks_for(room, price_list) }
  claim if typed_corners.parse(@corners) returns sent
      and sent.size <= area.max_corners
      and outline.crosses_itself(sent) {
    result is :tangled(tangle)
      and tangle.corners == outline.without_closing_corner(sent)
      and tangle.pair.is_from(tangle.corners)
      and edges.form_an_x(tangle.pair.first.edge, tangle.pair.second.edge)
  }

  typed = typed_corners.parse(@corners) catch e { return :bad("{e}") }
  corners = outline.without_closing_corner(typed)
  checked = Outline(corners) catch flaw {
    if flaw is :edges_cross(pair) | :edges_touch(pair) {
      return :tangled(Tangle { why: "{flaw}", corners: copy corners, pair })
    }

    return :bad("{flaw}")
  }

  name = as_label(@name) else return :bad("it needs a name, of up to 200 characters")
  rate = price_list.first_where(rate => @rate.to_int() == rate.id.value)
    else return :bad("it needs a service from the price list")
  :good(rate.applied_to(name, checked, none))
}

pub data NotReady { why: Text }

pub spec fn Draft.has_heading(self) -> Bool {
  Label.of(unicode.trim(@customer)) is not none
    and (@address.is_blank() or Label.of(unicode.trim(@address)) is not none)
}

pub spec fn Draft.heads(self, job: Job) -> Bool {
  job.customer == unicode.trim(@customer)
    and if job.address is some(address) {
      address == unicode.trim(@address)
    } else {
      @address.is_blank()
    }
}

// Returns the job, only if every one of its rooms is good.
pub fn Draft.to_job(self, verdicts: [Verdict]) -> Job {
  claim if succeeds {
    result.rooms.size == verdicts.size
      and every at, verdict in verdicts { verdict is :good(room) and result.rooms[at] == room }
  }

  claim if succeeds { @heads(result) }
  claim succeeds
    == (@has_heading() and verdicts.size > 0 and every verdict in verdicts { verdict is :good(_) })

  var rooms = List<Room>()
  for verdict in verdicts {
    :good(room) = verdict else fail NotReady { why: "A room below needs mending." }
    rooms.push(room)
  }

  if rooms.is_empty() { fail NotReady { why: "A quote needs at least one room." } }
  customer = as_label(@customer)
    else fail NotReady { why: "A quote needs a customer, of up to 200 characters." }
  if @address.is_blank() { return Job { customer, address: none, rooms } }
  address = as_label(@address)
    else fail NotReady { why: "An address is one line, of up to 200 characters." }
  Job { customer, address, rooms }
}

fn as_label(typed: Str) -> Label? { Label.of(unicode.trim(typed)) }
