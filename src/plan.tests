import ./typed_corners

// A measurement's corners, or else why it has none.
fn verdict(text: Str) -> Text {
  plan = of_measurement(text) catch fault { return "{fault}" }
  checked = plan.outline() catch flaw { return plan.explain(flaw) }
  typed_corners.write(checked.corners)
}

test "a measured room has one corner for each wall" {
  expect verdict("10' x 12'") == "0,0 120,0 120,144 0,144"
  expect verdict("R1' R1' U1' close") == "0,0 12,0 24,0 24,12"
}

test "a walk that doesn't return gives its gap, leaving out a direction with none" {
  for (text, gap) in [
    (`right 12', up 10', left 11'9", down 9'`, "3\u{2033} right and 1\u{2032} up"),
    (`right 12', up 10', left 12'3", down 10'`, "3\u{2033} left"),
    ("R12' U10' L12' D11'2", "1\u{2032} 2\u{2033} down"),
  ] {
    expect verdict(text) == "the walls end {gap} from where they began"
  }
}

test "a gap is named ahead of any flaw in the outline" {
  text = each("R1'", "R10' U10' L5' D12'", "R1' ".repeat(201))
  expect of_measurement(text) fails :not_closed(_)
}

test "walls that cross or touch are named by number and as typed" {
  expect verdict("right 10', up 10', left 5', down 12', left 5', up 2'")
    == "wall 1 (right 10') crosses wall 4 (down 12')"
  expect verdict("R10'  l10' + U10'\nR 30 ft Close")
    == "wall 2 (l10' + U10') crosses wall 4 (Close)"
  expect verdict("R10' L5' U5' close") == "wall 1 (R10') touches wall 3 (U5')"

  // This one is back at its start after three walls, and goes on.
  expect verdict("R1' U1' L1'+D1' L1' D1' close") == "wall 1 (R1') touches wall 3 (L1'+D1')"
}

test "a walk's corners meet the other rules for an outline" {
  expect verdict(each("close", "R1' close", "R1' L1'")) == "an outline needs at least 3 corners"
  expect verdict("R1' R1' close") == "its corners are all on one line, so it has no area"
  expect verdict("R1' ".repeat(198) + "U1' close").words().count() == 200
  expect verdict("R1' ".repeat(199) + "U1' close") == "an outline can have at most 200 corners"
}
