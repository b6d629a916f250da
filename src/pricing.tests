import ./area { Inches, corners_at }

expect price(120 * 288, 35) == 4200
expect price(143, 1) == 0
expect price(144, 1) == 1
expect price(80_000_000_000, 100_000) == 27_777_777_777_778

fn rectangle(width: Inches, length: Inches, cents_per_sq_ft: CentsPerSqFt) -> Room {
  corners = corners_at([(0, 0), (width, 0), (width, length), (0, length)])
  Room {
    name: "Room",
    outline: Outline(corners),
    measured: none,
    service: "Steam",
    cents_per_sq_ft,
  }
}

test "the total adds up the rounded lines, and isn't rounded by itself" {
  closet = rectangle(18, 36, 35)  // 4.5 square feet, or 157.5 cents
  bill = Bill.of_rooms([closet, closet, rectangle(120, 144, 50)], 0)
  expect bill.lines.map(line => line.price_cents) == [158, 158, 6000]
  expect bill.total_cents == 6316
}

test "a discount comes off the total, and the lines still add up to it" {
  closet = rectangle(18, 36, 35)  // A quarter off its 158 cents leaves 118.5.
  bill = Bill.of_rooms([closet, closet, rectangle(120, 144, 50)], 25)
  expect bill.lines.map(line => line.price_cents) == [119, 118, 4500]
  expect bill.lines.map(line => line.full_price_cents()) == [158, 158, 6000]
  expect bill.total_cents == 4737 and bill.saving_cents == 1579
}
