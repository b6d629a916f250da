import ./area { corners_at }

test "a room is drawn to scale, with y upward" {
  svg = of_room(corners_at([(0, 0), (120, 0), (0, 150)])).into_text()
  expect svg.contains(`points="80.0,170.0 200.0,170.0 80.0,20.0"`)
  expect svg.contains(">10\u{2032}<")
    and svg.contains(">≈16\u{2032}<")
    and svg.contains(">12\u{2032} 6\u{2033}<")
}

test "a wall's length is outside the room, either way round" {
  corners = corners_at([(0, 0), (120, 0), (0, 150)])
  for walk in [copy corners, corners.reversed()] {
    svg = of_room(walk).into_text()
    expect svg.contains(`x="140.0" y="182.5" text-anchor="middle">10`)
    expect svg.contains(`x="75.0" y="98.5" text-anchor="end">12`)
  }
}
