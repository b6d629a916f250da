import random
import ./area { Corner }
import ./typed_corners

// The corners that a text comes to. The first is listed again at the end, if its walls get there.
fn path_of(text: Str) -> Text { typed_corners.write(parse(text).path) }

fn fault_in(text: Str) -> (Text, Expected)? {
  _ = parse(text) catch e { return (e.piece, e.expected) }
  none
}

// ## Lengths and sizes

test "a size is across and then up, however it's spelled" {
  size = each(
    `10'6" x 12'`,
    "126in×12FT",
    "10’ 6 X 12′",
    "10ft6inx144”",
    " 10 Ft 06 \u{2033}\u{a0}x 12'0\r\n",
  )
  expect path_of(size) == "0,0 126,0 126,144 0,144 0,0"
}

test "every length reads back from its inches, and from its feet and inches" {
  for inches in 1..=200_000 {
    expect parse_length("{inches}\"") == inches
    expect parse_length("{inches / 12}'{inches % 12}") == inches
  }
}

test "a slip is never read as some other length" {
  slip = each(
    "10",
    "10.5'",
    "10'6.5",
    "1,200\"",
    "-10'",
    "+10'",
    "1 0'",
    "10''",
    "10'\"",
    "10'6'",
    "10'6\"\"",
    "10'6 1/2",
    "6\"10'",
    "6\"1",
    "'6",
    "ft",
    "10 feet",
    "10 f t",
    "10 inch",
    "3m",
    "१०'",
    "10'\0",
  )
  expect fault_in("{slip} x 0'") == (copy slip, :length)
  expect fault_in("12' x {slip}") == (copy slip, :length)
}

test "a length is more than zero, and has under 12 inches after its feet" {
  for zero in ["0'", "0\"", "0'0"] {
    expect fault_in("{zero} x 12'") == (copy zero, :more_than_zero)
  }

  expect fault_in(`10'12" x 12'`) == (`10'12"`, :inches_after_feet)
}

test "a size has two sides" {
  size = each("", "0,0 9,0 0,9", "10'", "10' x", "10' by 12'", "10' x 12' x 8'", "10' xx 12'")
  expect fault_in(size) == (copy size, :size_or_walk)
}

test "a size's corners are within the limit" {
  expect path_of(`8333'4 x 100000"`) == "0,0 100000,0 100000,100000 0,100000 0,0"
  side = each("8333'5", "9000'", "200001in", "768614336404564651'", "99999999999999999999'")
  expect fault_in("{side} x 0'") == (copy side, :nearer_corner)
  expect fault_in("1' x {side}") == (copy side, :nearer_corner)
}

test "a text has up to 4,000 characters, and a line break is one" {
  longest = "10′ × 12′" + each(" ", "\u{2003}", "\n", "\r\n").repeat(3_991)
  expect fault_in(longest) is none
  expect fault_in("{longest} ") == ("10′ × 12′…", :shorter_text)
}

expect "{BadMeasurement { piece: "0'", expected: :more_than_zero }}"
  == `expected a length of more than zero, but found "0'"`

test "any text is read or refused" (text: Text) { _ = fault_in(text) }

// ## Walks

test "a walk may end with its last wall, with close, or with both" {
  last = each(`down 14'6"`, "close", `down 14'6", CLOSE`)
  expect path_of(`right 15', up 10', left 5', up 4'6", left 10', ` + last)
    == "0,0 180,0 180,120 120,120 120,174 0,174 0,0"
}

test "a slanted wall is one edge, whichever move comes first" {
  expect path_of("R12' U10' L2' L2'+U2' L4' D2'+L2' L2' D10'")
    == "0,0 144,0 144,120 120,120 96,144 48,144 24,120 0,120 0,0"
}

test "a walk that stops short is left open" {
  expect path_of("R1' R1' U1'") == "0,0 12,0 24,0 24,12"
}

test "a walk's fault is its first wall that's wrong" {
  for (text, piece, expected) in [
    ("R10'+L2' U5' close", "R10'+L2'", Expected.across_and_up),
    ("R1' U1' + D2' close", "U1' + D2'", :across_and_up),
    ("R1'+U1'+R1'", "R1'+U1'+R1'", :across_and_up),
    ("R1'+, U1'", "R1'+", :direction),
    ("R1', +U1'", "+U1'", :direction),
    ("R1'+close", "R1'+close", :direction),
    ("R10' U5' close L2'", "L2'", :nothing_after_close),
    ("R10' U5' close, close", "close", :nothing_after_close),
    ("R10' rigth 5' U0'", "rigth 5'", :direction),
    ("R10', 6\" U5'", "6\"", :direction),
    ("R10'\n6\nU5'", "6", :direction),
    ("right 10, up 0'", "right 10", :length),
    ("right up 5'", "right", :length),
    ("R2'U2' close", "R2'U2'", :length),
    ("R10' 5' U3'", "R10' 5'", :length),
    ("R1' U1'+L0'", "U1'+L0'", :more_than_zero),
    ("R8000' right 400' L400' oops", "right 400'", :nearer_corner),
  ] {
    expect fault_in(text) == (copy piece, expected)
  }
}

// ## Against walls that are made up first, and then spelled in any way that's allowed

fn one_of(edit rng: random.Rng, choices: [Str]) -> Text {
  choice = choices[rng.below(choices.size)]
  if rng.below(3) == 0 { choice.upper_ascii() } else { copy choice }
}

fn spelled_move(edit rng: random.Rng, inches: Int, forward: [Str], back: [Str]) -> Text {
  feet_mark = one_of(edit rng, ["'", "ft", "\u{2019}", "\u{2032}"])
  inch_mark = one_of(edit rng, ["\"", "in", "\u{201d}", "\u{2033}"])
  (feet, rest) = ("{inches.abs() / 12}", "{inches.abs() % 12}")
  length: List<Text> = match rng.below(4) {
    0 => ["{inches.abs()}", inch_mark]
    1 => [feet, feet_mark, rest]
    2 if rest == "0" => [feet, feet_mark]
    else => [feet, feet_mark, rest, inch_mark]
  }

  var text = one_of(edit rng, if inches > 0 { forward } else { back })
  for part in length {
    text.add(one_of(edit rng, ["", "", " ", " \t", "\u{a0}"]) + part)
  }

  text
}

fn spelled_wall(edit rng: random.Rng, right: Int, up: Int) -> Text {
  var moves = List<Text>()
  if right != 0 {
    moves.push(spelled_move(edit rng, right, ["right", "r"], ["left", "l"]))
  }

  if up != 0 {
    moves.push(spelled_move(edit rng, up, ["up", "u"], ["down", "d"]))
  }

  rng.shuffle(edit moves)
  moves.join(one_of(edit rng, ["+", " + ", "+ ", " +"]))
}

test "a walk has exactly the walls that were typed, in order" {
  var rng = random.new(1)
  for _ in 0..3_000 {
    var text = one_of(edit rng, ["", " ", "\n", ", "]), typed = List<Text>()
    var path: List<Corner> = [Corner { x: 0, y: 0 }]
    for _ in 0..1 + rng.below(12) {
      (right, up) = ((rng.below(3) - 1) * rng.below(300), (rng.below(3) - 1) * rng.below(300))
      if right == 0 and up == 0 { continue }
      wall = spelled_wall(edit rng, right, up)
      text.add(wall + one_of(edit rng, [",", ", ", " ", "\n", "\r\n", " ,\n\n", "\u{a0}"]))
      typed.push(wall)
      from = path[path.size - 1]
      path.push(Corner { x: from.x + right, y: from.y + up })
    }

    if typed.is_empty() { continue }
    walk = parse(text)
    expect walk.path == path and walk.walls.map(wall => wall.typed) == typed
  }
}

test "any jumble of a measurement's parts is read, or refused with a piece of itself" {
  parts: [Str] = [
    "R", "left", "u", "D", "close", "0", "7", "12", "9000", "'", "\"", "ft", "in", "’", "x", "×",
    "+", ",", " ", " ", "\n", "é", "R1'", " U2'",
  ]
  var rng = random.new(2)
  for _ in 0..20_000 {
    text = List.filled_by(rng.below(9), _ => one_of(edit rng, parts)).join("")
    if fault_in(text) is some((piece, _)) { expect text.contains(piece) }
  }
}
