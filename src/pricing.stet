// Turns rooms into a bill: a line for each room, and their total.
must not panic

import ./area { Corner, HalfSqInches }
import ./discount { Percent }
import ./outline { Outline }

pub const max_rooms = 200
pub type CentsPerSqFt = Int where 0 <= it <= 100_000

// The most that the largest area can cost at the highest rate, rounded up.
pub type RoomCents = Int where 0 <= it <= 2_000_000_000_000_000

pub const halves_per_sq_ft = 2 * 12 * 12

// Returns the exact area times the rate, to the nearest cent. Half a cent goes up.
pub fn price(floor: HalfSqInches, rate: CentsPerSqFt) -> RoomCents {
  claim is_nearest_cent(result, floor, rate)

  (floor * rate + halves_per_sq_ft / 2) / halves_per_sq_ft
}

// A square foot is 288 half square inches, so 144 here is half a cent.
pub spec fn is_nearest_cent(cents: Int, floor: Int, rate: Int) -> Bool {
  -144 < 288 * cents - floor * rate <= 144
}

pub proof fn less_floor_never_costs_more(
  small: HalfSqInches,
  large: HalfSqInches,
  rate: CentsPerSqFt,
) {
  require small <= large
  claim price(small, rate) <= price(large, rate)
}

// `measured` is the size or the walk that was typed, unless the room was given by its corners.
pub data Room {
  name: Text,
  outline: Outline,
  measured: Text?,
  service: Text,
  cents_per_sq_ft: CentsPerSqFt,
}

fn Room.full_price_cents(self) -> RoomCents { price(@outline.half_sq_inches(), @cents_per_sq_ft) }

// A room as it's saved and printed. It has its own copy of the rate, which may change later. Its
// price is after the discount.
pub data Line {
  name: Text,
  corners: List<Corner>,
  measured: Text?,
  half_sq_inches: HalfSqInches,
  service: Text,
  cents_per_sq_ft: CentsPerSqFt,
  price_cents: RoomCents,
  saving_cents: RoomCents,
}

pub fn Line.full_price_cents(self) -> Int { @price_cents + @saving_cents }

pub spec fn Line.is_for(self, room: Room) -> Bool {
  @name == room.name
    and @corners == room.outline.corners
    and @measured == room.measured
    and outline.is_room(@corners)
    and @half_sq_inches == area.shoelace(@corners).abs()
    and @service == room.service
    and @cents_per_sq_ft == room.cents_per_sq_ft
    and is_nearest_cent(@full_price_cents(), @half_sq_inches, @cents_per_sq_ft)
}

// Whether the percentage is off the lines' total, and each line has its share of that.
pub spec fn are_discounted_by(lines: [Line], percent: Int) -> Bool {
  full = lines.sum(line => line.full_price_cents())
  discount.is_taken_off(percent, full, lines.sum(line => line.price_cents))
    and every line in lines {
      discount.is_fair_share(percent, line.full_price_cents(), line.price_cents)
    }
}

pub type Bill {
  pub readonly lines: List<Line>,
  pub readonly discount_percent: Percent,
  pub readonly total_cents: Int,
  pub readonly saving_cents: Int,
}
  claim @total_cents == @lines.sum(line => line.price_cents)
  claim @saving_cents == @lines.sum(line => line.full_price_cents()) - @total_cents

pub fn Bill.of_lines(take lines: List<Line>, discount_percent: Percent) -> Bill {
  require lines.size <= max_rooms
  claim result.lines == old lines and result.discount_percent == discount_percent

  total_cents = lines.sum(line => line.price_cents)
  saving_cents = lines.sum(line => line.saving_cents)
  Bill { lines, discount_percent, total_cents, saving_cents }
}

pub fn Bill.of_rooms(rooms: [Room], discount_percent: Percent) -> Bill {
  require rooms.size <= max_rooms
  claim result.lines.size == rooms.size
  claim every at, room in rooms { result.lines[at].is_for(room) }
  claim result.discount_percent == discount_percent
  claim are_discounted_by(result.lines, discount_percent)

  // The customer saves what they're told to expect, and with no discount pays each full price.
  spec whole = result.lines.sum(line => line.full_price_cents())
  claim (100 * result.saving_cents - discount_percent * whole).abs() <= 50
  claim if discount_percent == 0 {
    every line in result.lines { line.saving_cents == 0 }
  }

  prices = discount.take_off(discount_percent, rooms.map(room => room.full_price_cents()))
  lines = List.filled_by(rooms.size, at => line_for(rooms[at], prices[at]))
  Bill.of_lines(lines, discount_percent)
}

// It goes by the percentage, so a discount that saves nothing is still shown.
pub fn Bill.has_discount(self) -> Bool { @discount_percent > 0 }

// The full price that's shown beside a line's own, if the bill has a discount.
pub fn Bill.was_cents(self, line: Line) -> Int? {
  if @has_discount() { line.full_price_cents() } else { none }
}

fn line_for(room: Room, price_cents: RoomCents) -> Line {
  require price_cents <= room.full_price_cents()
  claim result.is_for(room)
  claim result.price_cents == price_cents and result.full_price_cents() == room.full_price_cents()

  Line {
    name: room.name,
    corners: room.outline.corners,
    measured: room.measured,
    half_sq_inches: room.outline.half_sq_inches(),
    service: room.service,
    cents_per_sq_ft: room.cents_per_sq_ft,
    price_cents,
    saving_cents: room.full_price_cents() - price_cents,
  }
}
