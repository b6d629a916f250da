// The area inside a list of corners, by the shoelace formula. With whole-inch corners an area is
// always a whole number of half square inches, so it's kept in those, and nothing is rounded.
must not panic

import json { Json }

// These limits are far beyond any house, and keep every area and price inside an Int.
pub const max_inches = 100_000
pub const max_corners = 200

pub type Inches = Int where -max_inches <= it <= max_inches
pub data Corner is Json { x: Inches, y: Inches }

const max_cross = 2 * max_inches * max_inches
pub type HalfSqInches = Int where 0 <= it <= max_corners * max_cross

// Returns the area, where the last corner joins the first.
pub fn half_sq_inches(corners: [Corner]) -> HalfSqInches {
  require corners.size <= max_corners
  claim result == shoelace(corners).abs()

  signed_halves(corners).abs()
}

pub fn is_clockwise(corners: [Corner]) -> Bool {
  require corners.size <= max_corners

  signed_halves(corners) < 0
}

fn signed_halves(corners: [Corner]) -> Int {
  require corners.size <= max_corners
  claim result == shoelace(corners)

  var sum = 0
  for at, corner in corners {
    invariant sum == range_list(0, at).sum(i => term(corners, i))
    invariant -at * max_cross <= sum <= at * max_cross  // This is why the area fits its type.

    next = corners[if at + 1 == corners.size { 0 } else { at + 1 }]
    sum += corner.x * next.y - next.x * corner.y
  }

  sum
}

pub type SqInches = Decimal(1)

pub fn in_sq_inches(halves: HalfSqInches) -> SqInches { SqInches.units(halves * 5) }

// The formula as a textbook has it, which is twice the area, and negative for a clockwise walk.
pub spec fn shoelace(corners: [Corner]) -> Int {
  range_list(0, corners.size).sum(i => term(corners, i))
}

pub spec fn term(corners: [Corner], i: Int) -> Int {
  if 0 <= i < corners.size { cross(corners[i], corners[(i + 1) % corners.size]) } else { 0 }
}

pub spec fn cross(a: Corner, b: Corner) -> Int { a.x * b.y - b.x * a.y }

// The same sum along an open path, which suits induction.
spec fn along(path: [Corner]) -> Int {
  if path.size < 2 { return 0 }
  along(path[..path.size - 1]) + cross(path[path.size - 2], path[path.size - 1])
}

proof fn along_is_sum(corners: [Corner], n: Int) {
  require 0 <= n < corners.size
  claim along(corners[..n + 1]) == range_list(0, n).sum(i => term(corners, i))

  if n > 0 { along_is_sum(corners, n - 1) }
}

proof fn closes_the_path(corners: [Corner]) {
  require corners.size > 0
  claim shoelace(corners) == along(corners) + cross(corners[corners.size - 1], corners[0])

  along_is_sum(corners, corners.size - 1)
}

proof fn along_joined(a: [Corner], b: [Corner]) {
  require a.size > 0, b.size > 0
  claim along(a + b) == along(a) + cross(a[a.size - 1], b[0]) + along(b)

  if b.size > 1 { along_joined(a, b[..b.size - 1]) }
}

proof fn along_reversed(path: [Corner]) {
  claim along(path.reversed()) == -along(path)

  if path.size > 1 {
    front = path[..path.size - 1]
    along_reversed(front)

    // The last corner becomes the first, and each step's cross product changes sign.
    prove path.reversed() == [path[path.size - 1]] + front.reversed()
    along_joined([path[path.size - 1]], front.reversed())
  }
}

pub proof fn direction_is_ignored(corners: [Corner]) {
  require corners.size <= max_corners
  claim half_sq_inches(corners.reversed()) == half_sq_inches(corners)

  if corners.size > 0 {
    closes_the_path(corners)
    along_reversed(corners)
  }
}

pub proof fn first_corner_is_ignored(a: [Corner], b: [Corner]) {
  require a.size + b.size <= max_corners
  claim half_sq_inches(a + b) == half_sq_inches(b + a)

  if a.size > 0 and b.size > 0 {
    closes_the_path(a + b)
    along_joined(a, b)
    along_joined(b, a)
  }
}

// This doesn't go by the formula: wherever a rectangle is, nobody pays for more or less than its
// width times its length.
pub proof fn rectangle_is_width_by_length(left: Inches, right: Inches, low: Inches, high: Inches) {
  require left <= right, low <= high
  claim half_sq_inches([
    Corner { x: left, y: low },
    Corner { x: right, y: low },
    Corner { x: right, y: high },
    Corner { x: left, y: high },
  ]) == 2 * (right - left) * (high - low)
}
