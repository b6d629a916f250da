import random
import ./area { corners_at }

test "a room is drawn to scale, with y upward" {
  svg = of_room(corners_at([(0, 0), (120, 0), (0, 150)])).into_text()
  expect svg.contains(`viewBox="0 0 280 190"`)
  expect svg.contains(`points="80.0,170.0 200.0,170.0 80.0,20.0"`)
  expect svg.contains(">10\u{2032}<")
    and svg.contains(">≈16\u{2032}<")
    and svg.contains(">12\u{2032} 6\u{2033}<")
}

test "a wall's length is outside the room, either way round" {
  corners = corners_at([(0, 0), (120, 0), (0, 150)])
  for walk in [copy corners, corners.reversed()] {
    svg = of_room(walk).into_text()
    expect svg.contains(`x="140.0" y="182.5" text-anchor="middle">10`)
    expect svg.contains(`x="75.0" y="98.5" text-anchor="end">12`)
  }
}

test "an open walk is drawn to its end, and its gap isn't drawn as a wall" {
  drawn = of_open_walk(corners_at([(0, 0), (120, 0), (120, 150)])).into_text()
  expect drawn.contains(`class="walls" points="80.0,170.0 200.0,170.0 200.0,20.0"`)
  expect drawn.contains(`class="gap"><polyline points='200.0,20.0 80.0,170.0'`)
  expect drawn.contains("cx='200.0' cy='20.0'") and drawn.contains("cx='80.0' cy='170.0'")
  expect not drawn.contains("<polygon")
}

type Step = Int where 1 <= it <= 1_000

// Neither side is under a fifth of the other, so each wall is drawn long enough for a label.
test "each wall of a room is labeled with its own length" (
  left: i16,
  low: i16,
  size: Step,
  a: u8,
  b: u8,
) {
  (wide, high) = (size + size * a / 64, size + size * b / 64)
  room =
    corners_at([(left, low), (left + wide, low), (left + wide, low + high), (left, low + high)])
  (_, found) = read_back(of_room(room).into_text())
  lengths = [wide, high, wide, high].map(inches => {
    amounts.wall_length(Edge { from: Corner { x: 0, y: 0 }, to: Corner { x: inches, y: 0 } })
  })

  expect found.map(label => label.words) == lengths
  expect found[3].x < found[0].x < found[1].x
}

// ## Which wall a length is beside

fn with_plain_marks(room: [Corner]) -> Text {
  of_room(room).into_text().replace("\u{2032}", "'").replace("\u{2033}", `"`)
}

// The room R14' U12' L6' D5' L5" U3' L7'7" close. Its partition's faces are at x = 147.3 and 152.5.
test "each face of a thin partition has its length on its own side" {
  room =
    corners_at([(0, 0), (168, 0), (168, 144), (96, 144), (96, 84), (91, 84), (91, 120), (0, 120)])
  for walk in [copy room, room.reversed()] {
    svg = with_plain_marks(walk)
    expect svg.count("<text") == 7
    for label in [
      `x="157.5" y="54.8" text-anchor="start">5'<`,
      `x="142.3" y="67.3" text-anchor="end">3'<`,
      `x="140.0" y="182.5" text-anchor="middle">14'<`,
      `x="232.5" y="98.5" text-anchor="start">12'<`,
      `x="190.0" y="14.5" text-anchor="middle">6'<`,
      `x="99.9" y="39.5" text-anchor="middle">7' 7"<`,
      `x="47.5" y="111.0" text-anchor="end">10'<`,
    ] {
      expect svg.contains(label)
    }
  }
}

test "a plain room has each length outside it" {
  svg = with_plain_marks(corners_at([(0, 0), (120, 0), (120, 144), (0, 144)]))
  expect svg.contains(
    `<polygon points="77.5,170.0 202.5,170.0 202.5,20.0 77.5,20.0" />`
      + `<text x="140.0" y="182.5" text-anchor="middle">10'</text>`
      + `<text x="207.5" y="98.5" text-anchor="start">12'</text>`
      + `<text x="140.0" y="14.5" text-anchor="middle">10'</text>`
      + `<text x="72.5" y="98.5" text-anchor="end">12'</text></svg>`
  )
}

test "a length that's crowded at its wall's middle moves along it, and one with no room is left out" {
  step = corners_at([(0, 0), (180, 0), (180, 100), (150, 100), (150, 144), (0, 144)])
  expect with_plain_marks(step).count("<text") == 6

  // The slot's 8-foot side has a strip of floor behind it that's only 2 inches wide.
  slot = corners_at([(0, 0), (120, 0), (120, 144), (4, 144), (4, 24), (2, 24), (2, 120), (0, 120)])
  expect not with_plain_marks(slot).contains(">8'<") and with_plain_marks(slot).count("<text") == 5
}

// The rest reads a sketch back as it's printed, in hundredths of a pixel, and judges it by the
// exact test for edges that meet.

fn point(x: Int, y: Int) -> Corner { Corner { x, y } }

fn hundredths(number: Str) -> Int {
  10 * (number.replace(".", "").to_int() else panic("that's a number"))
}

fn attribute(tag: Str, name: Str) -> Str {
  (tag.cut_text(" {name}=\"").1 else panic("the tag has it")).cut('"').0
}

fn sides(corners: [Corner]) -> List<Edge> {
  List.filled_by(corners.size, at => outline.edge_at(corners, at))
}

// A length, the x that it's anchored at, and the corners of its ink in a common font.
data Printed { words: Text, x: Int, low: Corner, high: Corner }

fn Printed.corners(self) -> List<Corner> {
  [@low, point(@high.x, @low.y), @high, point(@low.x, @high.y)]
}

fn read_back(svg: Str) -> (List<Edge>, List<Printed>) {
  corners = attribute(svg, "points").words().map(pair => {
    (x, y) = pair.cut(',')
    point(hundredths(x), hundredths(y else panic("that's a pair")))
  })

  lengths = svg.split_text("<text").list()[1..].map(tag => {
    words = (tag.cut('>').1 else panic("the tag ends")).cut('<').0
    wide = words.char_list().sum(c => if c.is_digit() or c == '≈' { 600 } else { 300 })
    (x, y) = (hundredths(attribute(tag, "x")), hundredths(attribute(tag, "y")))
    left = match attribute(tag, "text-anchor") {
      "start" => x
      "middle" => x - wide / 2
      else => x - wide
    }

    Printed { words, x, low: point(left, y - 700), high: point(left + wide, y) }
  })

  (sides(corners), lengths)
}

// The wall's nearest point, but not one of the corners that it shares with its neighbors.
fn nearest_on(wall: Edge, to: Corner) -> Corner {
  (run, rise) = (wall.to.x - wall.from.x, wall.to.y - wall.from.y)
  length = (run * run + rise * rise).isqrt()
  along =
    (((to.x - wall.from.x) * run + (to.y - wall.from.y) * rise) / length).clamp(200, length - 200)
  point(wall.from.x + run * along / length, wall.from.y + rise * along / length)
}

fn Printed.is_beside(self, walls: [Edge], own: Int) -> Bool {
  sight_lines = @corners().map(from => Edge { from, to: nearest_on(walls[own], from) })
  sight_lines.any(line => (line.to.x - line.from.x).abs() + (line.to.y - line.from.y).abs() < 2_500)
    and sight_lines.all(line => {
      walls.all(wall => wall == walls[own] or edges.contact(line, wall) is :apart)
    })
}

// A row of bays, partitions and slots of any width, some with slanted ends, turned any way.
fn drawn_room(edit rng: random.Rng) -> List<Corner> {
  var corners: List<Corner> = [point(0, 0)], x = 0
  for _ in 0..2 + rng.below(6) {
    y = 4 + rng.below(140)
    corners.push(point(x, y))
    x += 1 + rng.below([6, 30, 90][rng.below(3)])
    corners.push(point(x, if rng.below(4) == 0 { 4 + rng.below(140) } else { y }))
  }

  corners.push(point(x, 0))
  corners.dedup()
  (across, up, lean) = (1 - 2 * rng.below(2), 1 - 2 * rng.below(2), rng.below(3) / 2)
  is_turned = rng.below(2) == 0
  corners.map(corner => {
    (a, b) = (across * (corner.x + lean * corner.y), up * corner.y)
    if is_turned { point(b, a) } else { point(a, b) }
  })
}

test "in any room, each length is beside a wall that's that long, and nothing runs through it" {
  var rng = random.new(8), long_walls = 0, printed = 0
  for _ in 0..1_000 {
    room = drawn_room(edit rng)
    (walls, lengths) = read_back(of_room(room).into_text())
    real_lengths = sides(room).map(wall => amounts.wall_length(wall))
    for at, length in lengths {
      walls_of_its_length =
        List.filled_by(room.size, own => own).filter(own => real_lengths[own] == length.words)
      expect walls_of_its_length.any(own => length.is_beside(walls, own))
      for side in sides(length.corners()) {
        expect walls.all(wall => edges.contact(side, wall) is :apart)
      }

      expect 0 <= length.low.x and length.high.x <= 28_000
      expect lengths[..at].all(other => {
        other.high.x < length.low.x
          or length.high.x < other.low.x
          or other.high.y < length.low.y
          or length.high.y < other.low.y
      })
    }

    // Leaving them all out would pass the rest.
    expect lengths.any(length => length.words == real_lengths[room.size - 1])
      or not is_long(walls[room.size - 1])
    long_walls += walls.count(is_long)
    printed += lengths.size
  }

  expect printed > long_walls * 3 / 4
}

fn is_long(wall: Edge) -> Bool {
  (wall.to.x - wall.from.x).pow(2) + (wall.to.y - wall.from.y).pow(2) > 1_820 * 1_820
}
