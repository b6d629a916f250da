import ./typed_corners

// The corners that a text comes to. The first is listed again at the end, if its walls get there.
fn path_of(text: Str) -> Text { typed_corners.write(parse(text).path) }

fn fault_in(text: Str) -> (Text, Expected)? {
  _ = parse(text) catch e { return (e.piece, e.expected) }
  none
}

// ## Lengths and sizes

test "a size is across and then up, however it's spelled" {
  size = each(
    `10'6" x 12'`,
    "126in×12FT",
    "10’ 6 X 12′",
    "10ft6inx144”",
    " 10 Ft 06 \u{2033}\u{a0}x 12'0\r\n",
  )
  expect path_of(size) == "0,0 126,0 126,144 0,144 0,0"
}

test "every length reads back from its inches, and from its feet and inches" {
  for inches in 1..=200_000 {
    expect parse_length("{inches}\"") == inches
    expect parse_length("{inches / 12}'{inches % 12}") == inches
  }
}

test "a slip is never read as some other length" {
  slip = each(
    "10",
    "10.5'",
    "10'6.5",
    "1,200\"",
    "-10'",
    "+10'",
    "1 0'",
    "10''",
    "10'\"",
    "10'6'",
    "10'6\"\"",
    "10'6 1/2",
    "6\"10'",
    "6\"1",
    "'6",
    "ft",
    "10 feet",
    "10 f t",
    "10 inch",
    "3m",
    "१०'",
    "10'\0",
  )
  expect fault_in("{slip} x 0'") == (copy slip, :length)
  expect fault_in("12' x {slip}") == (copy slip, :length)
}

test "a length is more than zero, and has under 12 inches after its feet" {
  for zero in ["0'", "0\"", "0'0"] {
    expect fault_in("{zero} x 12'") == (copy zero, :more_than_zero)
  }

  expect fault_in(`10'12" x 12'`) == (`10'12"`, :inches_after_feet)
}

test "a size has two sides" {
  size = each("10'", "10' x", "10' by 12'", "10' x 12' x 8'", "10' xx 12'")
  expect fault_in(size) == (copy size, :size)
}

test "a size's corners are within the limit" {
  expect path_of(`8333'4 x 100000"`) == "0,0 100000,0 100000,100000 0,100000 0,0"
  side = each("8333'5", "9000'", "200001in", "768614336404564651'", "99999999999999999999'")
  expect fault_in("{side} x 0'") == (copy side, :nearer_corner)
  expect fault_in("1' x {side}") == (copy side, :nearer_corner)
}

test "a text has up to 4,000 characters, and a line break is one" {
  longest = "10′ × 12′" + each(" ", "\u{2003}", "\n", "\r\n").repeat(3_991)
  expect fault_in(longest) is none
  expect fault_in("{longest} ") == ("10′ × 12′…", :shorter_text)
}

expect "{BadMeasurement { piece: "0'", expected: :more_than_zero }}"
  == `expected a length of more than zero, but found "0'"`

test "any text is read or refused" (text: Text) { _ = fault_in(text) }
