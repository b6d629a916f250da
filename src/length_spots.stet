// Finds a place in a sketch where a wall's length can't be taken for another wall's. It's all in
// the picture's pixels, with y downward.

pub data Point { x: F64, y: F64 }

fn Point.plus(self, step: Point, times: F64) -> Point {
  Point { x: @x + step.x * times, y: @y + step.y * times }
}

fn Point.dot(self, other: Point) -> F64 { @x * other.x + @y * other.y }

// A direction is one pixel long.
fn direction(from: Point, to: Point) -> Point {
  step = to.plus(from, -1.0)
  length = step.dot(step).sqrt()
  Point { x: step.x / length, y: step.y / length }
}

fn Point.turned(self) -> Point { Point { x: -@y, y: @x } }

pub type Wall { ends: [Point; 2], along: Point, pub readonly length: F64 }

pub fn Wall.new(from: Point, to: Point) -> Wall {
  along = direction(from, to)
  Wall { ends: [from, to], along, length: to.plus(from, -1.0).dot(along) }
}

// ## Keeping shapes apart
// Two convex shapes are at least as far apart as their shadows are, on any one axis.

type Shadow { axis: Point, low: F64, high: F64 }

fn Shadow.of(corners: [Point], axis: Point) -> Shadow {
  var low = F64.infinity(), high = -F64.infinity()
  for corner in corners {
    low = min(low, corner.dot(axis))
    high = max(high, corner.dot(axis))
  }

  Shadow { axis, low, high }
}

fn Shadow.gap_to(self, corners: [Point]) -> F64 {
  other = Shadow.of(corners, @axis)
  max(other.low - @high, @low - other.high)
}

// All that's between some corners, with its shadows on the axes that are worth trying.
type Shape { corners: List<Point>, shadows: List<Shadow> }

fn Shape.new(corners: [Point], slants: [Point]) -> Shape {
  upright = [Point { x: 1.0, y: 0.0 }, Point { x: 0.0, y: 1.0 }]
  Shape { corners: copy corners, shadows: (upright + slants).map(axis => Shadow.of(corners, axis)) }
}

fn Shape.clears(self, corners: [Point], by: F64) -> Bool {
  @shadows.any(shadow => shadow.gap_to(corners) > by)
}

// Whether it clears all of the walls but one.
fn Shape.clears_others(self, walls: [Wall], own_at: Int, by: F64) -> Bool {
  for at, wall in walls {
    if at == own_at or @clears(wall.ends, by) { continue }
    if Shadow.of(wall.ends, wall.along.turned()).gap_to(@corners) <= by { return false }
  }

  true
}

// ## Where a length goes

// Which side of a wall, for someone who walks along it.
pub type Side = left | right

pub type Anchor = start | middle | end

// `at` is on the text's baseline, and `box` is what the text covers.
pub type Spot { pub readonly at: Point, pub readonly anchor: Anchor, box: Shape }

// These two are enough for any common font, at the 10 pixels that style.html gives it.
const half_height = 4.0

fn width_of(words: Str) -> F64 {
  words.char_list().sum(c => if c.is_digit() { 6.4 } else if c == '≈' { 8.4 } else { 3.5 })
}

// This share of the way along the wall, and 4 to 5 pixels from it.
pub fn Spot.beside(wall: Wall, share: F64, side: Side, words: Str) -> Spot {
  out = wall.along.turned()
  away = Point { x: 0.0, y: 0.0 }.plus(out, if side == :right { 1.0 } else { -1.0 })
  wide = width_of(words)
  anchor: Anchor = if away.x > 0.3 { :start } else if away.x < -0.3 { :end } else { :middle }

  // Centered words have to stand back from a sloping wall, or one end would dip into it.
  set_back = if anchor == :middle { wide / 2.0 * away.x.abs() } else { 0.0 }
  start = wall.ends[0].plus(wall.along, wall.length * share).plus(away, set_back)
  (x, y) = (start.x + 5.0 * away.x, start.y + 9.0 * away.y)
  left = match anchor {
    :start => x
    :middle => x - wide / 2.0
    :end => x - wide
  }

  corners = [
    Point { x: left, y: y - half_height },
    Point { x: left + wide, y: y - half_height },
    Point { x: left + wide, y: y + half_height },
    Point { x: left, y: y + half_height },
  ]
  Spot { at: Point { x, y: y + 3.5 }, anchor, box: Shape(corners, [out]) }
}

pub fn Spot.is_within(self, width: F64, height: F64) -> Bool {
  @box.corners.all(corner => 0.0 <= corner.x <= width and 0.0 <= corner.y <= height)
}

// Two lengths that were any closer would read as one.
pub fn Spot.is_apart_from(self, other: Spot) -> Bool { @box.clears(other.box.corners, 3.0) }

// Whether no other wall is between the words and this one, or any nearer to them than it is.
pub fn Spot.belongs_to(self, walls: [Wall], own_at: Int) -> Bool {
  own = walls[own_at]

  // The walls that meet it at its corners may be just as near, so this allows for rounding.
  own_gap = Shadow.of(@box.corners, own.along.turned()).gap_to(own.ends) - 0.01
  @box.clears_others(walls, own_at, own_gap)
    and own.space_up_to(@box.corners).clears_others(walls, own_at, 0.0)
}

// The space from the wall out to a box. It stops a pixel short of the corners, where others begin.
fn Wall.space_up_to(self, box: [Point]) -> Shape {
  reach = Shadow.of(box.map(corner => corner.plus(@ends[0], -1.0)), @along)
  feet = [reach.low, reach.high].map(far => @ends[0].plus(@along, far.clamp(1.0, @length - 1.0)))
  slants = feet.flat_map(foot => box.map(corner => direction(foot, corner).turned()))
  Shape(feet + box, [@along.turned()] + slants)
}
