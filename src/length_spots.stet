// Chooses where each wall's length goes in a sketch, so that it can't be taken for another wall's.
// It's all in the picture's pixels, with y downward.

pub data Point { x: F64, y: F64 }
pub data PictureSize { width: F64, height: F64 }

// A wall's length in words, and where those go.
pub data Length { words: Text, spot: Spot }

// A wall that's drawn shorter than this has no room for its length.
const min_labeled = 18.0

// Each length goes at the middle of its wall, or else toward an end, and outside the room, or else
// inside. One that fits in none of those spots is left out. `words_for` gives the length of the
// wall that starts at one of the corners.
pub fn choose(
  corners: [Point],
  is_clockwise: Bool,
  picture: PictureSize,
  words_for: fn(Int) -> Text,
) -> List<Length> {
  walls = List.filled_by(corners.size, at => Segment(corners[at], corners[(at + 1) % corners.size]))

  // The outside is on the left of someone who walks the room clockwise.
  (outside, inside): (Side, Side) = if is_clockwise { (:left, :right) } else { (:right, :left) }
  best_first = [0.5, 0.2, 0.8].flat_map(share => [(share, outside), (share, inside)])

  var chosen = List<Length>()
  for at, wall in walls {
    if wall.length < min_labeled { continue }
    words = words_for(at)
    for (share, side) in best_first {
      spot = Spot.beside(wall, share, side, words)
      if spot.is_within(picture)
          and chosen.all(other => spot.is_apart_from(other.spot))
          and spot.belongs_to(walls, at) {
        chosen.push(Length { words, spot })
        break
      }
    }
  }

  chosen
}

// ## A spot beside a wall

// Which side of a wall, for someone who walks along it.
type Side = left | right

pub type Anchor = start | middle | end

// `at` is on the text's baseline, and `box` is what the text covers.
pub type Spot { pub readonly at: Point, pub readonly anchor: Anchor, box: Shape }

// These sizes are enough for any common font, at the 10 pixels that style.html gives it.
const half_height = 4.0
const middle_to_baseline = 3.5

fn width_of(words: Str) -> F64 {
  words.char_list().sum(c => if c.is_digit() { 6.4 } else if c == '≈' { 8.4 } else { 3.5 })
}

// The gap between the words and a level or upright wall. At a slanted one it's up to a pixel less.
const wall_gap = 5.0

// Words are centered on a wall that's within about 17 degrees of level. This is that angle's sine.
const nearly_level = 0.3

// Returns the spot that's this share of the way along the wall.
fn Spot.beside(wall: Segment, share: F64, side: Side, words: Str) -> Spot {
  out = wall.along.turned()
  away = Point { x: 0.0, y: 0.0 }.plus(out, if side == :right { 1.0 } else { -1.0 })
  wide = width_of(words)
  anchor: Anchor = if away.x > nearly_level {
    :start
  } else if away.x < -nearly_level {
    :end
  } else {
    :middle
  }

  // Centered words have to stand back from a sloping wall, or one end would dip into it.
  set_back = if anchor == :middle { wide / 2.0 * away.x.abs() } else { 0.0 }
  start = wall.ends[0].plus(wall.along, wall.length * share).plus(away, set_back)

  // y is the middle of the words, so it has their half height to clear as well.
  (x, y) = (start.x + wall_gap * away.x, start.y + (wall_gap + half_height) * away.y)
  left = match anchor {
    :start => x
    :middle => x - wide / 2.0
    :end => x - wide
  }

  corners = [
    Point { x: left, y: y - half_height },
    Point { x: left + wide, y: y - half_height },
    Point { x: left + wide, y: y + half_height },
    Point { x: left, y: y + half_height },
  ]
  Spot { at: Point { x, y: y + middle_to_baseline }, anchor, box: Shape(corners, [out]) }
}

fn Spot.is_within(self, size: PictureSize) -> Bool {
  @box.corners.all(corner => 0.0 <= corner.x <= size.width and 0.0 <= corner.y <= size.height)
}

// Two lengths that were any closer would read as one.
fn Spot.is_apart_from(self, other: Spot) -> Bool { @box.clears(other.box.corners, 3.0) }

// Whether no other wall is between the words and this one, or any nearer to them than it is.
fn Spot.belongs_to(self, walls: [Segment], own_at: Int) -> Bool {
  own = walls[own_at]

  // The walls that meet it at its corners may be just as near, so this allows for rounding.
  own_gap = Shadow.of(@box.corners, own.along.turned()).gap_to(own.ends) - 0.01
  @box.clears_others(walls, own_at, own_gap)
    and own.space_up_to(@box.corners).clears_others(walls, own_at, 0.0)
}

// The space from the wall out to a box. It stops a pixel short of the corners, where others begin.
fn Segment.space_up_to(self, box: [Point]) -> Shape {
  reach = Shadow.of(box.map(corner => corner.plus(@ends[0], -1.0)), @along)
  feet = [reach.low, reach.high].map(far => @ends[0].plus(@along, far.clamp(1.0, @length - 1.0)))
  slants = feet.flat_map(foot => box.map(corner => direction(foot, corner).turned()))
  Shape(feet + box, [@along.turned()] + slants)
}

// ## Points and segments

fn Point.plus(self, step: Point, times: F64) -> Point {
  Point { x: @x + step.x * times, y: @y + step.y * times }
}

fn Point.dot(self, other: Point) -> F64 { @x * other.x + @y * other.y }

// A direction is one pixel long.
fn direction(from: Point, to: Point) -> Point {
  step = to.plus(from, -1.0)
  length = step.dot(step).sqrt()
  Point { x: step.x / length, y: step.y / length }
}

fn Point.turned(self) -> Point { Point { x: -@y, y: @x } }

// A wall as it's drawn.
type Segment { ends: [Point; 2], along: Point, length: F64 }

fn Segment.new(from: Point, to: Point) -> Segment {
  along = direction(from, to)
  Segment { ends: [from, to], along, length: to.plus(from, -1.0).dot(along) }
}

// ## Keeping shapes apart
// Two convex shapes are at least as far apart as their shadows are, on any one axis.

type Shadow { axis: Point, low: F64, high: F64 }

fn Shadow.of(corners: [Point], axis: Point) -> Shadow {
  var low = F64.infinity(), high = -F64.infinity()
  for corner in corners {
    low = min(low, corner.dot(axis))
    high = max(high, corner.dot(axis))
  }

  Shadow { axis, low, high }
}

fn Shadow.gap_to(self, corners: [Point]) -> F64 {
  other = Shadow.of(corners, @axis)
  max(other.low - @high, @low - other.high)
}

// All that's between some corners, with its shadows on the axes that are worth trying.
type Shape { corners: List<Point>, shadows: List<Shadow> }

fn Shape.new(corners: [Point], slants: [Point]) -> Shape {
  upright = [Point { x: 1.0, y: 0.0 }, Point { x: 0.0, y: 1.0 }]
  Shape { corners: copy corners, shadows: (upright + slants).map(axis => Shadow.of(corners, axis)) }
}

fn Shape.clears(self, corners: [Point], by: F64) -> Bool {
  @shadows.any(shadow => shadow.gap_to(corners) > by)
}

// Whether it clears all of the walls but one.
fn Shape.clears_others(self, walls: [Segment], own_at: Int, by: F64) -> Bool {
  for at, wall in walls {
    if at == own_at or @clears(wall.ends, by) { continue }
    if Shadow.of(wall.ends, wall.along.turned()).gap_to(@corners) <= by { return false }
  }

  true
}
