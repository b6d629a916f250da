// Draws an outline as SVG, with x to the right and y upward, as on graph paper.
import markup
import ./amounts
import ./area { Corner }
import ./edges { Edge }
import ./length_spots { Point, Side, Spot, Wall }
import ./outline { EdgePair }

// The picture's size, and the room that's left around the outline for the walls' lengths.
const width = 280.0
const height = 190.0
const margin_x = 44.0
const margin_y = 20.0

// A wall that's drawn shorter than this has no room for its length.
const min_labeled = 18.0

// Where corners go in the picture: centered, and at one scale both ways.
type Frame { middle_x: F64, middle_y: F64, scale: F64 }

fn Frame.around(corners: [Corner]) -> Frame {
  require not corners.is_empty()

  var low = corners[0], high = corners[0]
  for corner in corners {
    low = Corner { x: min(low.x, corner.x), y: min(low.y, corner.y) }
    high = Corner { x: max(high.x, corner.x), y: max(high.y, corner.y) }
  }

  Frame {
    middle_x: F64(low.x + high.x) / 2.0,
    middle_y: F64(low.y + high.y) / 2.0,
    scale: min(
      (width - 2.0 * margin_x) / F64(max(high.x - low.x, 1)),
      (height - 2.0 * margin_y) / F64(max(high.y - low.y, 1)),
    ),
  }
}

fn Frame.place(self, corner: Corner) -> Point {
  Point {
    x: width / 2.0 + (F64(corner.x) - @middle_x) * @scale,
    y: height / 2.0 - (F64(corner.y) - @middle_y) * @scale,
  }
}

fn Frame.points(self, corners: [Corner]) -> Text {
  corners
    .map(corner => {
      Point { x, y } = @place(corner)
      "{x.to_fixed(1)},{y.to_fixed(1)}"
    })
    .join(" ")
}

// A room, with each wall's length beside it.
pub fn of_room(corners: [Corner]) -> Html {
  frame = Frame.around(corners)
  picture(frame, corners, lengths(frame, corners))
}

// Each goes at the middle of its wall, or else toward an end, and outside the room, or else inside.
// One that fits in none of those places is left out.
fn lengths(frame: Frame, corners: [Corner]) -> List<Html> {
  real_walls = List.filled_by(corners.size, at => outline.edge_at(corners, at))
  walls = real_walls.map(wall => Wall(frame.place(wall.from), frame.place(wall.to)))

  // The outside is on the left of someone who walks the room clockwise.
  (outside, inside): (Side, Side) = if area.is_clockwise(corners) {
    (:left, :right)
  } else {
    (:right, :left)
  }

  places = [0.5, 0.2, 0.8].flat_map(share => [(share, outside), (share, inside)])
  var taken = List<Spot>(), texts = List<Html>()
  for at, wall in walls {
    if wall.length < min_labeled { continue }
    words = amounts.wall_length(real_walls[at])
    for (share, side) in places {
      spot = Spot.beside(wall, share, side, words)
      if spot.is_within(width, height)
          and taken.all(other => spot.is_apart_from(other))
          and spot.belongs_to(walls, at) {
        texts.push(text(spot, words))
        taken.push(spot)
        break
      }
    }
  }

  texts
}

fn text(spot: Spot, words: Str) -> Html {
  """
    <text x="{spot.at.x.to_fixed(1)}" y="{spot.at.y.to_fixed(1)}" text-anchor="{spot.anchor.name}">{words}</text>
    """
}

// An outline that was rejected, with the two edges that are at fault marked.
pub fn of_tangle(corners: [Corner], pair: EdgePair) -> Html {
  frame = Frame.around(corners)
  picture(frame, corners, [marked(frame, pair.first.edge), marked(frame, pair.second.edge)])
}

// A walk that doesn't end where it began. The gap has a dot at each end, since a few inches may be
// too short to see.
pub fn of_open_walk(path: [Corner]) -> Html {
  frame = Frame.around(path)
  gap = Edge { from: path[path.size - 1], to: path[0] }
  in_svg("""
    <polyline class="walls" points="{frame.points(path)}" />
    <g class="gap">{marked(frame, gap)}{dot(frame, gap.from)}{dot(frame, gap.to)}</g>
    """)
}

fn dot(frame: Frame, corner: Corner) -> Html {
  Point { x, y } = frame.place(corner)
  "<circle cx='{x.to_fixed(1)}' cy='{y.to_fixed(1)}' r='3' />"
}

fn marked(frame: Frame, edge: Edge) -> Html {
  "<polyline points='{frame.points([edge.from, edge.to])}' />"
}

fn picture(frame: Frame, corners: [Corner], marks: [Html]) -> Html {
  in_svg("<polygon points=\"{frame.points(corners)}\" />{marks}")
}

fn in_svg(shapes: Html) -> Html {
  """
    <svg class="sketch" viewBox="0 0 280 190" role="img" aria-label="Sketch of the room">
    {shapes}</svg>
    """
}
