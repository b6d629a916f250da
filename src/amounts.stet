// How money, areas and lengths are printed.
import ./area { HalfSqInches }
import ./edges { Edge }
import ./pricing { halves_per_sq_ft }

part proofs/amounts

// ## Reading a printed amount

// The number that a text's digits make, whatever is between them.
pub spec fn digits_in(text: [u8]) -> Int { value_of_digits(text.filter(c => c.is_digit()), 10) }

// Whether it's a number like 1,234.50, which has this many hundredths.
pub spec fn reads_as_hundredths(text: [u8], hundredths: Int) -> Bool {
  text.size >= 4 and digits_in(text) == hundredths and every at, c in text {
    if at == text.size - 3 { c == '.' } else { c.is_digit() or (c == ',' and at < text.size - 3) }
  }
}

pub spec fn reads_as_cents(text: [u8], cents: Int) -> Bool {
  text.size > 0 and text[0] == '$' and reads_as_hundredths(text[1..], cents)
}

// To the nearest hundredth. A square foot is 288 half square inches.
pub spec fn reads_as_sq_feet(text: [u8], floor: Int) -> Bool {
  text.size > 6
    and text[text.size - 6..] == " sq ft"
    and reads_as_hundredths(text[..text.size - 6], digits_in(text[..text.size - 6]))
    and -144 < 288 * digits_in(text[..text.size - 6]) - 100 * floor <= 144
}

// Exactly, as in 1,234 sq in or 1,234.5 sq in.
pub spec fn reads_as_sq_inches(text: [u8], floor: Int) -> Bool {
  unit = if floor % 2 == 1 { ".5 sq in".bytes } else { " sq in".bytes }
  text.size > unit.size
    and text[text.size - unit.size..] == unit
    and reads_as_whole(text[..text.size - unit.size], floor / 2)
}

pub spec fn reads_as_whole(text: [u8], number: Int) -> Bool {
  digits_in(text) == number and every c in text { c.is_digit() or c == ',' }
}

// ## Printing one

pub fn dollars(cents: Int) -> Text {
  require cents >= 0
  claim reads_as_cents(result, cents)

  "${two_places(cents)}"
}

fn two_places(hundredths: Int) -> Text {
  require hundredths >= 0
  claim reads_as_hundredths(result, hundredths)

  proof two_places_read_back(hundredths / 100, hundredths % 100)
  "{(hundredths / 100).with_commas()}.{(hundredths % 100).zero_pad(2)}"
}

// This is rounded for reading. A price comes from the exact area.
pub fn sq_feet(floor: HalfSqInches) -> Text {
  claim reads_as_sq_feet(result, floor)

  "{two_places((floor * 100 + halves_per_sq_ft / 2) / halves_per_sq_ft)} sq ft"
}

pub fn sq_inches(floor: HalfSqInches) -> Text {
  claim reads_as_sq_inches(result, floor)

  proof whole_reads_back(floor / 2)
  whole = (floor / 2).with_commas()
  if floor % 2 == 1 { "{whole}.5 sq in" } else { "{whole} sq in" }
}

// A slanted wall is seldom a whole number of inches, and is then marked as rounded.
pub fn wall_length(wall: Edge) -> Text {
  claim any inches: Size {
    is_nearest_inch(inches, wall) and result == length_mark(inches, wall) + feet_and_inches(inches)
  }

  (run, rise) = (wall.to.x - wall.from.x, wall.to.y - wall.from.y)
  squared = run * run + rise * rise

  // Count the whole half inches in the length, and round those up to inches.
  inches = ((4 * squared).isqrt() + 1) / 2
  prove is_nearest_inch(inches, wall)  // This is the number that the claim is about.
  about = if inches * inches == squared { "" } else { "≈" }
  "{about}{feet_and_inches(inches)}"
}

spec fn length_squared(wall: Edge) -> Int {
  (wall.to.x - wall.from.x) * (wall.to.x - wall.from.x)
    + (wall.to.y - wall.from.y) * (wall.to.y - wall.from.y)
}

// The length is within half an inch either way, which is compared in squares to keep it exact.
spec fn is_nearest_inch(inches: Int, wall: Edge) -> Bool {
  (inches == 0 or (2 * inches - 1) * (2 * inches - 1) <= 4 * length_squared(wall))
    and 4 * length_squared(wall) < (2 * inches + 1) * (2 * inches + 1)
}

spec fn length_mark(inches: Int, wall: Edge) -> [u8] {
  if inches * inches == length_squared(wall) { "" } else { "≈" }
}

// With prime marks, as on a plan.
pub fn feet_and_inches(inches: Int) -> Text {
  if inches < 12 { return "{inches}\u{2033}" }
  if inches % 12 == 0 {
    "{inches / 12}\u{2032}"
  } else {
    "{inches / 12}\u{2032} {inches % 12}\u{2033}"
  }
}
