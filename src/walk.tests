import ./area { corners_at }

fn walked(moves: [(Move, Move)]) -> Walk {
  var walk = Walk()
  for (right, up) in moves { walk.add(Wall { right, up, typed: "" }) }
  walk
}

test "each wall starts where the last one ended, even in line with it" {
  walk = walked([(10, 0), (5, 0), (-3, 4)])
  expect walk.path == corners_at([(0, 0), (10, 0), (15, 0), (12, 4)]) and not walk.is_closed()
}

test "closing adds one straight wall, and only if there's a gap" {
  var walk = walked([(10, 0), (0, 4)])
  walk.close("close")
  walk.close("again")
  expect walk.path == corners_at([(0, 0), (10, 0), (10, 4), (0, 0)])
  expect walk.walls[2..] == [Wall { right: -10, up: -4, typed: "close" }]
}

test "the limit is on corners, so a wall may run from one limit to the other" {
  expect walked([(-100_000, 100_000), (200_000, -200_000)]).end()
    == Corner { x: 100_000, y: -100_000 }
  expect walked([(100_000, 0), (1, 0)]) fails TooFar {}
  expect walked([(0, -100_000), (5, -1)]) fails TooFar {}
}
