pub fn corners_at(points: [(Inches, Inches)]) -> List<Corner> {
  points.map(((x, y)) => Corner { x, y })
}

test "a 10 by 12 foot room is 120 square feet, either way round" {
  room = corners_at([(0, 0), (120, 0), (120, 144), (0, 144)])
  expect half_sq_inches(room) == 2 * 144 * 120
  expect half_sq_inches(room.reversed()) == 2 * 144 * 120
}

test "a triangle keeps its half inch" {
  expect half_sq_inches(corners_at([(0, 0), (3, 0), (0, 3)])) == 9
}

test "the largest square fits" {
  (low, high) = (-max_inches, max_inches)
  room = corners_at([(low, low), (high, low), (high, high), (low, high)])
  expect half_sq_inches(room) == 80_000_000_000
}

test "an L is its two rectangles, wherever it is" (x: i16, y: i16, a: u8, b: u8, c: u8, d: u8) {
  steps: List<(Int, Int)> = [
    (0, 0),
    (Int(a) + b, 0),
    (Int(a) + b, c),
    (a, c),
    (a, Int(c) + d),
    (0, Int(c) + d),
  ]
  room = steps.map(((right, up)) => Corner { x: x + right, y: y + up })
  expect half_sq_inches(room) == 2 * ((Int(a) + b) * c + Int(a) * d)
}
