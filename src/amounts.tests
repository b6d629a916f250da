import decimal

expect [0, 5, 4200, 123_456_789].map(dollars) == ["$0.00", "$0.05", "$42.00", "$1,234,567.89"]
expect sq_feet(625) == "2.17 sq ft" and sq_feet(36) == "0.13 sq ft"
expect sq_inches(625) == "312.5 sq in" and sq_inches(34_560) == "17,280 sq in"
expect [7, 24, 125].map(feet_and_inches) == ["7\u{2033}", "2\u{2032}", "10\u{2032} 5\u{2033}"]

test "printed dollars read back as the same cents" (cents: Size) {
  expect dollars(cents).replace("$", "").replace(",", "").replace(".", "").to_int() == cents
}

// The claims read digits and the point, so this checks the commas, against std's own formatting.
test "amounts are spelled as std's decimals are" (floor: HalfSqInches, cents: Size) {
  expect dollars(cents) == "${decimal.text(cents, 2).with_commas()}"
  expect sq_inches(floor)
    == "{decimal.text(5 * floor, 1).without_trailing_zeros().with_commas()} sq in"
}

// The longest wall is the diagonal of the largest square.
test "every length that a wall can have reads back from its feet and inches" {
  for inches in 0..=282_843 {
    var total = 0
    for word in feet_and_inches(inches).words() {
      if word.strip_suffix("\u{2032}")?.to_int() is some(feet) {
        total += 12 * feet
      } else {
        rest = word.strip_suffix("\u{2033}")?.to_int() else panic("it's feet or inches")
        expect rest < 12
        total += rest
      }
    }

    expect total == inches
  }
}
