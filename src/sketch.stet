// Draws an outline as SVG, with x to the right and y upward, as on graph paper.
import markup
import ./amounts
import ./area { Corner }
import ./edges { Edge }
import ./length_spots { Length, PictureSize, Point }
import ./outline { EdgePair }

// The picture's size, and the room that's left around the outline for the walls' lengths.
const width = 280.0
const height = 190.0
const margin_x = 44.0
const margin_y = 20.0

// Where corners go in the picture: centered, and at one scale both ways.
type Frame { middle_x: F64, middle_y: F64, scale: F64 }

fn Frame.around(corners: [Corner]) -> Frame {
  require not corners.is_empty()

  var low = corners[0], high = corners[0]
  for corner in corners {
    low = Corner { x: min(low.x, corner.x), y: min(low.y, corner.y) }
    high = Corner { x: max(high.x, corner.x), y: max(high.y, corner.y) }
  }

  Frame {
    middle_x: F64(low.x + high.x) / 2.0,
    middle_y: F64(low.y + high.y) / 2.0,
    scale: min(
      (width - 2.0 * margin_x) / F64(max(high.x - low.x, 1)),
      (height - 2.0 * margin_y) / F64(max(high.y - low.y, 1)),
    ),
  }
}

fn Frame.place(self, corner: Corner) -> Point {
  Point {
    x: width / 2.0 + (F64(corner.x) - @middle_x) * @scale,
    y: height / 2.0 - (F64(corner.y) - @middle_y) * @scale,
  }
}

fn Frame.points(self, corners: [Corner]) -> Text {
  corners
    .map(corner => {
      Point { x, y } = @place(corner)
      "{x.to_fixed(1)},{y.to_fixed(1)}"
    })
    .join(" ")
}

// A room, with each wall's length beside it.
pub fn of_room(corners: [Corner]) -> Html {
  frame = Frame.around(corners)
  lengths = length_spots.choose(
    corners.map(corner => frame.place(corner)),
    area.is_clockwise(corners),
    PictureSize { width, height },
    at => amounts.wall_length(outline.edge_at(corners, at)),
  )

  picture(frame, corners, lengths.map(text))
}

fn text(length: Length) -> Html {
  Point { x, y } = length.spot.at
  """
    <text x="{x.to_fixed(1)}" y="{y.to_fixed(1)}" text-anchor="{length.spot.anchor.name}">{length.words}</text>
    """
}

// An outline that was rejected, with the two edges that are at fault marked.
pub fn of_tangle(corners: [Corner], pair: EdgePair) -> Html {
  frame = Frame.around(corners)
  picture(frame, corners, [marked(frame, pair.first.edge), marked(frame, pair.second.edge)])
}

// A walk that doesn't end where it began. The gap has a dot at each end, since a few inches may be
// too short to see.
pub fn of_open_walk(path: [Corner]) -> Html {
  frame = Frame.around(path)
  gap = Edge { from: path[path.size - 1], to: path[0] }
  in_svg("""
    <polyline class="walls" points="{frame.points(path)}" />
    <g class="gap">{marked(frame, gap)}{dot(frame, gap.from)}{dot(frame, gap.to)}</g>
    """)
}

fn dot(frame: Frame, corner: Corner) -> Html {
  Point { x, y } = frame.place(corner)
  "<circle cx='{x.to_fixed(1)}' cy='{y.to_fixed(1)}' r='3' />"
}

fn marked(frame: Frame, edge: Edge) -> Html {
  "<polyline points='{frame.points([edge.from, edge.to])}' />"
}

fn picture(frame: Frame, corners: [Corner], marks: [Html]) -> Html {
  in_svg("<polygon points=\"{frame.points(corners)}\" />{marks}")
}

fn in_svg(shapes: Html) -> Html {
  """
    <svg class="sketch" viewBox="0 0 {width} {height}" role="img" aria-label="Sketch of the room">
    {shapes}</svg>
    """
}
