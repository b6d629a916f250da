// A room as an estimator measures it, in feet and inches, such as the size `10'6" x 12'`.
import unicode
import ./area { Inches, max_inches }
import ./walk { Move, Walk, Wall }

const max_chars = 4_000

// The first piece of a text that's at fault.
pub data BadMeasurement { piece: Text, expected: Expected }

pub BadMeasurement is Shown {
  fn text(self) -> Text { "expected {@expected.words()}, but found \"{@piece}\"" }
}

pub type Expected =
  | shorter_text
  | size
  | length
  | inches_after_feet
  | more_than_zero
  | nearer_corner

table Expected.words(self) -> Text {
  :shorter_text      => "at most {max_chars.with_commas()} characters"
  :size              => "a size, such as 10' x 12'"
  :length            => "a length in whole feet or inches, with its unit, such as 10', 126\" or 10'6\""
  :inches_after_feet => "0 to 11 inches after the feet"
  :more_than_zero    => "a length of more than zero"
  :nearer_corner     => "every corner to be within {max_inches.with_commas()} inches of the start"
}

pub fn parse(text: Str) -> Walk {
  // A browser sends each line break as CR LF, which mustn't make a copied room too long.
  if text.char_count() - text.count("\r\n") > max_chars {
    fail BadMeasurement { piece: "{unicode.trim(text).first_bytes(20)}…", expected: :shorter_text }
  }

  parse_size(unicode.trim(text))
}

// ## Sizes

fn parse_size(size: Str) -> Walk {
  sides = unicode.split_where(size, c => c is 'x' | 'X' | '×').map(side => unicode.trim(side))
  if sides.size != 2 or sides.has("") { fail BadMeasurement { piece: size, expected: :size } }
  across = parse_side(sides[0])
  up = parse_side(sides[1])
  var walk = Walk()
  for move in [(across, 0), (0, up), (-across, 0), (0, -up)] {
    walk.add(Wall { right: move.0, up: move.1, typed: size }) catch _ {
      panic("each side is within the limit")
    }
  }

  walk
}

fn parse_side(side: Str) -> Inches {
  length = parse_length(side) catch expected { fail BadMeasurement { piece: side, expected } }
  Inches.of(length) else fail BadMeasurement { piece: side, expected: :nearer_corner }
}

// ## Lengths

// Returns inches.
fn parse_length(text: Str) -> Move {
  claim if succeeds { result > 0 }

  marked = with_plain_marks(text)
  length = match marked.cut('\'') {
    (feet, some(rest)) => 12 * parse_whole(feet) + parse_inches_after_feet(unicode.trim(rest))
    (inches, none) => parse_whole(inches.strip_suffix("\"") else fail Expected.length)
  }

  if length == 0 { fail Expected.more_than_zero }
  Move.of(length) else fail Expected.nearer_corner
}

fn with_plain_marks(text: Str) -> Text {
  var marked = unicode.trim(text).lower_ascii()
  for feet in ["ft", "\u{2019}", "\u{2032}"] { marked = marked.replace(feet, "'") }
  for inches in ["in", "\u{201d}", "\u{2033}"] { marked = marked.replace(inches, "\"") }
  marked
}

fn parse_inches_after_feet(text: Str) -> Int {
  if text.is_empty() { return 0 }
  inches = parse_whole(text.trim_suffix("\""))
  if inches > 11 { fail Expected.inches_after_feet }
  inches
}

fn parse_whole(text: Str) -> Move {
  claim if succeeds { result >= 0 }

  digits = unicode.trim(text)
  if digits.is_empty() or not digits.bytes.all(c => c.is_digit()) { fail Expected.length }
  Move.of(digits.to_int() else fail Expected.nearer_corner) else fail Expected.nearer_corner
}
