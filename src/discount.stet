// Takes a percentage off a job, so that its rooms' prices still add up to its total.
must not panic

import unicode
import ./pricing { RoomCents, max_rooms }

pub type Percent = Int where 0 <= it <= 100, "must be a whole number from 0 to 100"

// Reads the form's box, which may end in %. A blank is no discount.
pub fn read(typed: Str) -> Percent? {
  text = unicode.trim(typed)
  if text.is_empty() { return 0 }
  Percent.of(try unicode.trim(text.trim_suffix("%")).to_u64())
}

// Whether the total is the full price less the percentage, to the nearest cent. A half goes up.
pub spec fn is_taken_off(percent: Int, full: Int, total: Int) -> Bool {
  -50 < 100 * total - (100 - percent) * full <= 50
}

// Whether a room's price is less than a cent from its full price less the percentage.
pub spec fn is_fair_share(percent: Int, full: Int, price: Int) -> Bool {
  -100 < 100 * price - (100 - percent) * full < 100
}

// What rounding took from a room's price, or gave it.
type Hundredths = Int where -100 < it < 100

// Returns each room's price after the discount. Rooms that were each rounded to the nearest cent
// could miss the total by many cents. So they're all rounded down, and then those that lost the
// most get a cent back, until they come to the total.
pub fn take_off(percent: Percent, full: [RoomCents]) -> List<RoomCents> {
  require full.size <= max_rooms
  claim result.size == full.size
  claim is_taken_off(percent, full.sum(), result.sum())
  claim every at, price in result { is_fair_share(percent, full[at], price) }

  // No room costs more than its full price, or less than nothing.
  claim every at, price in result { 0 <= price <= full[at] }

  exact = full.map(cents => cents * (100 - percent))  // These are hundredths of a cent.
  var prices: List<RoomCents> = exact.map(hundredths => hundredths / 100)
  var lost: List<Hundredths> = exact.map(hundredths => hundredths % 100)
  while lost.sum() >= 50 and lost.find_max_by(hundredths => hundredths) is some(at) {
    invariant every i, price in prices { 100 * price + lost[i] == exact[i] }
    invariant 100 * prices.sum() + lost.sum() == (100 - percent) * full.sum() and lost.sum() >= -50

    prices[at] += 1
    lost[at] -= 100
  }

  prices
}
