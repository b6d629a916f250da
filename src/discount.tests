expect read(each("10", "10%", " 10 % ", "010", "10\u{a0}%")) == 10
expect read(each("", " ", "\u{a0}", "0", "0%")) == 0
expect read(each("101", "-5", "12.5", "ten", "%", "10%%", "%10", "1 0", "+10", "-0", "1e1")) is none
expect read(each("18446744073709551615", "18446744073709551626")) is none

test "every percentage reads as itself" {
  for percent in 0..=100 {
    expect read("{percent}") == percent and read("{percent}%") == percent
  }
}

expect take_off(10, [4200, 4410]) == [3780, 3969]
expect take_off(15, [4410]) == [3749]
expect take_off(100, [4200, 4410]) == [0, 0]
expect take_off(0, [4200, 4410]) == [4200, 4410]
expect take_off(10, []) == []

// Each is 3748.5 cents, and the two come to 7497.
expect take_off(15, [4410, 4410]) == [3749, 3748]

// These are 0.3, 4200, 0.4 and 0.3 cents, which would each round down, but come to 4201.
expect take_off(90, [3, 42_000, 4, 3]) == [0, 4200, 1, 0]

// A free room stays free.
expect take_off(50, [0, 1, 0]) == [0, 1, 0]

expect take_off(50, List.filled(200, 1)) == List.filled(100, 1) + List.filled(100, 0)

expect take_off(1, List.filled(200, 2_000_000_000_000_000))
  == List.filled(200, 1_980_000_000_000_000)

type FewPrices = List<u16> where it.size <= 12

test "each room gets its own nearest cent, whenever those add up to the total" (
  percent: Percent,
  full: FewPrices,
) {
  prices = take_off(percent, full.map(cents => RoomCents(cents))).map(cents => Int(cents))
  nearest = full.map(cents => (Int(cents) * (100 - percent) + 50) / 100)
  expect prices.sum() == (full.sum(cents => Int(cents)) * (100 - percent) + 50) / 100
  if nearest.sum() == prices.sum() { expect prices == nearest }
}
