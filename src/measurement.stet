// A room as an estimator measures it, in feet and inches. That's a size, such as `10'6" x 12'`, or
// a walk along its walls, such as `right 12', up 10', left 12', close`.
import unicode
import ./area { Corner, Inches, max_inches }
import ./walk { Move, Walk, Wall }

const max_chars = 4_000

// The first piece of a text that's at fault.
pub data BadMeasurement { piece: Text, expected: Expected }

pub BadMeasurement is Shown {
  fn text(self) -> Text { "expected {@expected.words()}, but found \"{@piece}\"" }
}

pub type Expected =
  | shorter_text
  | size_or_walk
  | direction
  | across_and_up
  | nothing_after_close
  | length
  | inches_after_feet
  | more_than_zero
  | nearer_corner

table Expected.words(self) -> Text {
  :shorter_text        => "at most {max_chars.with_commas()} characters"
  :size_or_walk        => "a size, such as 10' x 12', or a walk, such as R10' U12' L10' D12'"
  :direction           => "a direction (right, left, up or down) and a length"
  :across_and_up       => "a slanted wall to be one move across and one up or down, such as L2'+U2'"
  :nothing_after_close => "nothing after close"
  :length              => "a length in whole feet or inches, with its unit, such as 10', 126\" or 10'6\""
  :inches_after_feet   => "0 to 11 inches after the feet"
  :more_than_zero      => "a length of more than zero"
  :nearer_corner       => "every corner to be within {max_inches.with_commas()} inches of the start"
}

pub fn parse(text: Str) -> Walk {
  claim if succeeds and is_walk(unicode.trim(text)) {
    has_the_walls(result, split_walls(unicode.trim(text)))
  }

  // A browser sends each line break as CR LF, which mustn't make a copied room too long.
  if text.char_count() - text.count("\r\n") > max_chars {
    fail BadMeasurement { piece: "{unicode.trim(text).first_bytes(20)}…", expected: :shorter_text }
  }

  trimmed = unicode.trim(text)
  if is_walk(trimmed) { parse_walk(split_walls(trimmed)) } else { parse_size(trimmed) }
}

fn is_walk(text: Str) -> Bool { text.starts_with(",") or starts_with_a_word(text) }

// A unit doesn't count, since it's part of a length.
fn starts_with_a_word(text: Str) -> Bool {
  cut_after_letters(text).0.lower_ascii() is not "" | "ft" | "in"
}

fn cut_after_letters(text: Str) -> (Str, Str) {
  unicode.split_prefix_where(text, c => unicode.is_letter(c))
}

// ## Walks

// Each piece is one wall, in order. The only other is a last `close`, which adds one if there's a
// gap.
spec fn has_the_walls(walk: Walk, pieces: [Str]) -> Bool {
  closes = pieces.size > 0 and is_close(pieces[pieces.size - 1])
  typed = if closes { pieces.size - 1 } else { pieces.size }
  walk.walls.size >= typed
    and (every at in 0..typed {
      parse_wall(pieces[at]) returns wall and walk.walls[at] == wall
    })
    and walk.walls.size
      == (if closes and walk.path[typed] != walk.path[0] { typed + 1 } else { typed })
    and (not closes or walk.is_closed())
}

fn parse_walk(pieces: [Str]) -> Walk {
  claim if succeeds { has_the_walls(result, pieces) }

  var walk = Walk()
  for at, piece in pieces {
    if is_close(piece) {
      if pieces.get(at + 1) is some(next) {
        fail BadMeasurement { piece: next, expected: :nothing_after_close }
      }

      walk.close(piece)
    } else {
      wall = parse_wall(piece) catch expected { fail BadMeasurement { piece, expected } }
      walk.add(wall) catch _ { fail BadMeasurement { piece, expected: :nearer_corner } }
    }
  }

  walk
}

fn is_close(piece: Str) -> Bool { piece.equals_no_case_ascii("close") }

// Returns each wall's text. Only the commas and the spaces between walls are left out.
fn split_walls(text: Str) -> List<Str> {
  var pieces = List<Str>()
  for line in unicode.split_where(text, c => c is ',' | '\n' | '\r') {
    var start = 0, is_after_space = false
    for (at, c) in unicode.char_indices(line) {
      if is_after_space and starts_a_wall(line[start..at], line[at..]) {
        pieces.push(unicode.trim(line[start..at]))
        start = at
      }

      is_after_space = c.is_space()
    }

    pieces.push(unicode.trim(line[start..]))
  }

  pieces.filter(piece => not piece.is_empty())
}

// A wall has spaces of its own, so a space only ends one if a new word follows it.
fn starts_a_wall(before: Str, rest: Str) -> Bool {
  starts_with_a_word(rest) and not unicode.trim(before).ends_with("+")
}

fn parse_wall(typed: Str) -> Wall {
  (first, rest) = typed.cut('+')
  (right, up) = parse_move(first)
  second = rest else return Wall { right, up, typed }
  if second.has('+') { fail Expected.across_and_up }
  match ((right, up), parse_move(second)) {
    ((across, 0), (0, rise)) | ((0, rise), (across, 0)) => Wall { right: across, up: rise, typed }
    else => fail Expected.across_and_up
  }
}

// Returns how far it goes to the right, and how far up.
fn parse_move(text: Str) -> (Move, Move) {
  (direction, length) = cut_after_letters(unicode.trim(text))
  match direction.lower_ascii() {
    "right" | "r" => (parse_length(length), 0)
    "left" | "l" => (-parse_length(length), 0)
    "up" | "u" => (0, parse_length(length))
    "down" | "d" => (0, -parse_length(length))
    else => fail Expected.direction
  }
}

// ## Sizes

fn parse_size(size: Str) -> Walk {
  sides = unicode.split_where(size, c => c is 'x' | 'X' | '×').map(side => unicode.trim(side))
  if sides.size != 2 or sides.has("") {
    fail BadMeasurement { piece: size, expected: :size_or_walk }
  }

  rectangle(parse_side(sides[0]), parse_side(sides[1]), size)
}

fn rectangle(across: Inches, up: Inches, typed: Str) -> Walk {
  claim result.path == [
    Corner { x: 0, y: 0 },
    Corner { x: across, y: 0 },
    Corner { x: across, y: up },
    Corner { x: 0, y: up },
    Corner { x: 0, y: 0 },
  ]

  var walk = Walk()
  for move in [(across, 0), (0, up), (-across, 0), (0, -up)] {
    walk.add(Wall { right: move.0, up: move.1, typed }) catch _ {
      panic("each side is within the limit")
    }
  }

  walk
}

fn parse_side(side: Str) -> Inches {
  length = parse_length(side) catch expected { fail BadMeasurement { piece: side, expected } }
  Inches.of(length) else fail BadMeasurement { piece: side, expected: :nearer_corner }
}

// ## Lengths

// Returns inches.
fn parse_length(text: Str) -> Move {
  claim if succeeds { result > 0 }

  marked = with_plain_marks(text)
  length = match marked.cut('\'') {
    (feet, some(rest)) => 12 * parse_whole(feet) + parse_inches_after_feet(unicode.trim(rest))
    (inches, none) => parse_whole(inches.strip_suffix("\"") else fail Expected.length)
  }

  if length == 0 { fail Expected.more_than_zero }
  Move.of(length) else fail Expected.nearer_corner
}

fn with_plain_marks(text: Str) -> Text {
  var marked = unicode.trim(text).lower_ascii()
  for feet in ["ft", "\u{2019}", "\u{2032}"] { marked = marked.replace(feet, "'") }
  for inches in ["in", "\u{201d}", "\u{2033}"] { marked = marked.replace(inches, "\"") }
  marked
}

fn parse_inches_after_feet(text: Str) -> Int {
  if text.is_empty() { return 0 }
  inches = parse_whole(text.trim_suffix("\""))
  if inches > 11 { fail Expected.inches_after_feet }
  inches
}

fn parse_whole(text: Str) -> Move {
  claim if succeeds { result >= 0 }

  digits = unicode.trim(text)
  if digits.is_empty() or not digits.bytes.all(c => c.is_digit()) { fail Expected.length }
  Move.of(digits.to_int() else fail Expected.nearer_corner) else fail Expected.nearer_corner
}
