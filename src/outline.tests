import random
import ./area { Inches, corners_at }

fn verdict(points: [(Inches, Inches)]) -> Text {
  outline = Outline(without_closing_corner(corners_at(points))) catch flaw { return "{flaw}" }
  "{outline.half_sq_inches()} halves"
}

test "an L, a room with a closet, and a wall with a corner partway along are all rooms" {
  expect verdict([(0, 0), (20, 0), (20, 10), (10, 10), (10, 20), (0, 20)]) == "600 halves"
  expect verdict([(0, 0), (20, 0), (20, 5), (24, 5), (24, 9), (20, 9), (20, 20), (0, 20)])
    == "832 halves"
  expect verdict([(0, 0), (5, 0), (10, 0), (10, 10), (0, 10)]) == "200 halves"
}

test "the first corner may be listed again at the end" {
  expect verdict([(0, 0), (10, 0), (0, 10), (0, 0)]) == "100 halves"
  expect verdict([(0, 0), (10, 0), (0, 0)]) == "an outline needs at least 3 corners"
  expect verdict([]) == "an outline needs at least 3 corners"
}

test "a bow tie's rejection names its two crossing edges" {
  expect verdict([(0, 0), (10, 10), (10, 0), (0, 10)])
    == "edge 1 from (0, 0) to (10, 10) crosses edge 3 from (10, 0) to (0, 10)"
}

test "the closing edge can be one of them" {
  expect verdict([(0, 0), (10, 0), (0, 10), (30, 10)])
    == "edge 2 from (10, 0) to (0, 10) crosses edge 4 from (30, 10) to (0, 0)"
}

test "a crossing is named ahead of a lesser flaw" {
  expect verdict([(0, 0), (0, 0), (10, 10), (10, 0), (0, 10)])
    == "edge 2 from (0, 0) to (10, 10) crosses edge 4 from (10, 0) to (0, 10)"
}

test "a crossing can't hide at a corner" {
  expect verdict([(0, 0), (5, 5), (20, 20), (20, -10), (5, 5), (0, 10)])
    == "edge 1 from (0, 0) to (5, 5) touches edge 4 from (20, -10) to (5, 5)"
}

test "going round twice doesn't double the area" {
  expect verdict([(0, 0), (9, 0), (0, 9), (0, 0), (9, 0), (0, 9)]).contains("touches")
}

test "a wall that doubles back, a repeated corner and a flat outline are rejected" {
  expect verdict([(0, 0), (10, 0), (5, 0), (5, 5)])
    == "edge 1 from (0, 0) to (10, 0) touches edge 3 from (5, 0) to (5, 5)"
  expect verdict([(0, 0), (10, 0), (10, 0), (0, 10)])
    == "the corner (10, 0) is listed twice in a row"
  expect verdict([(0, 0), (10, 0), (5, 0)]) == "its corners are all on one line, so it has no area"
}

// Whether a point that's on no edge is inside, by how many edges a ray to its right goes through.
fn is_inside(corners: [Corner], x: Int, y: Int) -> Bool {
  var is_in = false
  for at, a in corners {
    b = corners[(at + 1) % corners.size]
    (low, high) = if a.y < b.y { (a, b) } else { (b, a) }
    if low.y <= y < high.y and (x - low.x) * (high.y - low.y) < (y - low.y) * (high.x - low.x) {
      is_in = not is_in
    }
  }

  is_in
}

fn is_on_a_wall(corners: [Corner], x: Int, y: Int) -> Bool {
  for at, a in corners {
    b = corners[(at + 1) % corners.size]
    (ux, uy, vx, vy) = (a.x - x, a.y - y, b.x - x, b.y - y)
    if ux * vy == uy * vx and ux * vx + uy * vy <= 0 { return true }
  }

  false
}

// Pick's theorem gives an area by counting grid points, and only holds if the outline doesn't cross
// or touch itself. So this checks the formula and the rejections together, by another route.
test "every outline that's accepted has the area that counting grid points gives" {
  var rng = random.new(1), accepted = 0
  for _ in 0..20_000 {
    corners = List.filled_by(3 + rng.below(6), _ => Corner { x: rng.below(6), y: rng.below(6) })
    outline = Outline(corners) catch _ { continue }
    var halves = -2
    for x in 0..6 {
      for y in 0..6 {
        if is_on_a_wall(corners, x, y) {
          halves += 1
        } else if is_inside(corners, x, y) {
          halves += 2
        }
      }
    }

    expect outline.half_sq_inches() == halves
    accepted += 1
  }

  expect accepted > 3_000
}
