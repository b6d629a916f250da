// Draws an outline as SVG, with x to the right and y upward, as on graph paper.
import markup
import ./amounts
import ./area { Corner }
import ./edges { Edge }
import ./outline { EdgePair }

// The picture's size, and the room that's left around the outline for the walls' lengths.
const width = 280.0
const height = 190.0
const margin_x = 44.0
const margin_y = 20.0

// A wall that's drawn shorter than this has no room for its length.
const min_labeled = 18.0

// Where corners go in the picture: centered, and at one scale both ways.
type Frame { middle_x: F64, middle_y: F64, scale: F64 }

fn Frame.around(corners: [Corner]) -> Frame {
  require not corners.is_empty()

  var low = corners[0], high = corners[0]
  for corner in corners {
    low = Corner { x: min(low.x, corner.x), y: min(low.y, corner.y) }
    high = Corner { x: max(high.x, corner.x), y: max(high.y, corner.y) }
  }

  Frame {
    middle_x: F64(low.x + high.x) / 2.0,
    middle_y: F64(low.y + high.y) / 2.0,
    scale: min(
      (width - 2.0 * margin_x) / F64(max(high.x - low.x, 1)),
      (height - 2.0 * margin_y) / F64(max(high.y - low.y, 1)),
    ),
  }
}

fn Frame.place(self, corner: Corner) -> (F64, F64) {
  (
    width / 2.0 + (F64(corner.x) - @middle_x) * @scale,
    height / 2.0 - (F64(corner.y) - @middle_y) * @scale,
  )
}

fn Frame.points(self, corners: [Corner]) -> Text {
  corners
    .map(corner => {
      (x, y) = @place(corner)
      "{x.to_fixed(1)},{y.to_fixed(1)}"
    })
    .join(" ")
}

// A room, with each wall's length beside it.
pub fn of_room(corners: [Corner]) -> Html {
  frame = Frame.around(corners)
  is_clockwise = area.is_clockwise(corners)
  lengths = List.filled_by(
    corners.size,
    at => length_label(frame, outline.edge_at(corners, at), is_clockwise),
  )
  picture(frame, corners, lengths)
}

// An outline that was rejected, with the two edges that are at fault marked.
pub fn of_tangle(corners: [Corner], pair: EdgePair) -> Html {
  frame = Frame.around(corners)
  picture(frame, corners, [marked(frame, pair.first.edge), marked(frame, pair.second.edge)])
}

// A walk that doesn't end where it began. The gap has a dot at each end, since a few inches may be
// too short to see.
pub fn of_open_walk(path: [Corner]) -> Html {
  frame = Frame.around(path)
  gap = Edge { from: path[path.size - 1], to: path[0] }
  in_svg("""
    <polyline class="walls" points="{frame.points(path)}" />
    <g class="gap">{marked(frame, gap)}{dot(frame, gap.from)}{dot(frame, gap.to)}</g>
    """)
}

fn dot(frame: Frame, corner: Corner) -> Html {
  (x, y) = frame.place(corner)
  "<circle cx='{x.to_fixed(1)}' cy='{y.to_fixed(1)}' r='3' />"
}

fn marked(frame: Frame, edge: Edge) -> Html {
  "<polyline points='{frame.points([edge.from, edge.to])}' />"
}

fn picture(frame: Frame, corners: [Corner], marks: [Html]) -> Html {
  in_svg("<polygon points=\"{frame.points(corners)}\" />{marks}")
}

fn in_svg(shapes: Html) -> Html {
  """
    <svg class="sketch" viewBox="0 0 280 190" role="img" aria-label="Sketch of the room">
    {shapes}</svg>
    """
}

fn length_label(frame: Frame, wall: Edge, is_clockwise: Bool) -> Html {
  (run, rise) = (wall.to.x - wall.from.x, wall.to.y - wall.from.y)
  length = F64(run * run + rise * rise).sqrt()
  if length * frame.scale < min_labeled { return "" }

  // The label goes outside the room, which is on the left of someone who walks it clockwise.
  outward = if is_clockwise { -1.0 } else { 1.0 }
  (out_x, out_y) = (outward * F64(rise) / length, outward * F64(run) / length)
  (from_x, from_y) = frame.place(wall.from)
  (to_x, to_y) = frame.place(wall.to)
  x = (from_x + to_x) / 2.0 + 5.0 * out_x
  y = (from_y + to_y) / 2.0 + 9.0 * out_y + 3.5
  anchor = if out_x > 0.3 { "start" } else if out_x < -0.3 { "end" } else { "middle" }
  """
    <text x="{x.to_fixed(1)}" y="{y.to_fixed(1)}" text-anchor="{anchor}">{amounts.wall_length(wall)}</text>
    """
}
