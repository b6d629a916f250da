// A job as it's typed into the form, and what's wrong with it so far.
import unicode
import server/http
import ./access { Rate }
import ./area { Corner }
import ./label { Label }
import ./outline { EdgePair, Outline }
import ./pricing { Room, max_rooms }
import ./quotes { Job, Quote }
import ./typed_corners

// `name`, `rate` and `corners` are sent once for each room.
pub data Draft is http.Form {
  customer: Text = "",
  address: Text = "",
  name: List<Text> = [],
  rate: List<Text> = [],
  corners: List<Text> = [],
  save: Bool = false,
} where name.size == rate.size and name.size == corners.size and name.size <= max_rooms

pub data TypedRoom { name: Text = "", rate: Text = "", corners: Text = "" }

// Leaves out the rooms that are blank.
pub fn Draft.rooms(self) -> List<TypedRoom> {
  typed = List.filled_by(@name.size, at => TypedRoom {
    name: @name[at],
    rate: @rate[at],
    corners: @corners[at],
  })

  typed.filter(room => not (room.name.is_blank() and room.corners.is_blank()))
}

// Starts a draft from a saved quote. A service that has left the price list has to be picked again.
pub fn from_quote(quote: Quote, price_list: [Rate]) -> Draft {
  lines = quote.bill.lines
  Draft {
    customer: quote.heading.customer,
    address: quote.heading.address else "",
    name: lines.map(line => line.name),
    rate: lines.map(line => {
      if price_list.first_where(rate => rate.name == line.service) is some(rate) {
        "{rate.id.value}"
      } else {
        Text()
      }
    }),
    corners: lines.map(line => typed_corners.write(line.corners)),
  }
}

pub type Verdict = good(Room) | bad(Text) | tangled(Tangle)

// An outline whose edges cross or touch, which the form draws with those edges marked.
pub data Tangle { why: Text, corners: List<Corner>, pair: EdgePair }

pub fn TypedRoom.judge(self, price_list: [Rate]) -> Verdict {
  typed = typed_corners.parse(@corners) catch e { return :bad("{e}") }
  corners = outline.without_closing_corner(typed)
  checked = Outline(corners) catch flaw {
    if flaw is :edges_cross(pair) | :edges_touch(pair) {
      return :tangled(Tangle { why: "{flaw}", corners: copy corners, pair })
    }

    return :bad("{flaw}")
  }

  name = as_label(@name) else return :bad("it needs a name, of up to 200 characters")
  rate = price_list.first_where(rate => @rate.to_int() == rate.id.value)
    else return :bad("it needs a service from the price list")
  :good(rate.applied_to(name, checked))
}

pub data NotReady { why: Text }

// Returns the job, only if every one of its rooms is good.
pub fn Draft.to_job(self, verdicts: [Verdict]) -> Job {
  claim if succeeds {
    result.rooms.size == verdicts.size
      and every at, verdict in verdicts { verdict is :good(room) and result.rooms[at] == room }
  }

  var rooms = List<Room>()
  for verdict in verdicts {
    :good(room) = verdict else fail NotReady { why: "A room below needs mending." }
    rooms.push(room)
  }

  if rooms.is_empty() { fail NotReady { why: "A quote needs at least one room." } }
  customer = as_label(@customer)
    else fail NotReady { why: "A quote needs a customer, of up to 200 characters." }
  if @address.is_blank() { return Job { customer, address: none, rooms } }
  address = as_label(@address)
    else fail NotReady { why: "An address is one line, of up to 200 characters." }
  Job { customer, address, rooms }
}

fn as_label(typed: Str) -> Label? { Label.of(unicode.trim(typed)) }
