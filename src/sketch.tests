import ./area { corners_at }

test "a room is drawn to scale, with y upward" {
  svg = of_room(corners_at([(0, 0), (120, 0), (0, 150)])).into_text()
  expect svg.contains(`points="80.0,170.0 200.0,170.0 80.0,20.0"`)
  expect svg.contains(">10\u{2032}<")
    and svg.contains(">≈16\u{2032}<")
    and svg.contains(">12\u{2032} 6\u{2033}<")
}

test "a wall's length is outside the room, either way round" {
  corners = corners_at([(0, 0), (120, 0), (0, 150)])
  for walk in [copy corners, corners.reversed()] {
    svg = of_room(walk).into_text()
    expect svg.contains(`x="140.0" y="182.5" text-anchor="middle">10`)
    expect svg.contains(`x="75.0" y="98.5" text-anchor="end">12`)
  }
}

test "an open walk is drawn to its end, and its gap isn't drawn as a wall" {
  drawn = of_open_walk(corners_at([(0, 0), (120, 0), (120, 150)])).into_text()
  expect drawn.contains(`class="walls" points="80.0,170.0 200.0,170.0 200.0,20.0"`)
  expect drawn.contains(`class="gap"><polyline points='200.0,20.0 80.0,170.0'`)
  expect drawn.contains("cx='200.0' cy='20.0'") and drawn.contains("cx='80.0' cy='170.0'")
  expect not drawn.contains("<polygon")
}

type Step = Int where 1 <= it <= 1_000

// The labels in a sketch, in order, as (x, words).
fn labels(svg: Str) -> List<(F64, Text)> {
  svg.split_text(`<text x="`).list()[1..].map(tag => {
    x = tag.cut('"').0.to_float() else panic("that's a number")
    words = tag.cut('>').1 else panic("the tag ends")
    (x, copy words.cut('<').0)
  })
}

// Neither side is under a fifth of the other, so each wall is drawn long enough for a label.
test "each wall of a room is labeled with its own length" (
  left: i16,
  low: i16,
  size: Step,
  a: u8,
  b: u8,
) {
  (wide, high) = (size + size * a / 64, size + size * b / 64)
  room =
    corners_at([(left, low), (left + wide, low), (left + wide, low + high), (left, low + high)])
  found = labels(of_room(room).into_text())
  lengths = [wide, high, wide, high].map(inches => {
    amounts.wall_length(Edge { from: Corner { x: 0, y: 0 }, to: Corner { x: inches, y: 0 } })
  })

  expect found.map(label => label.1) == lengths
  expect found[3].0 < found[0].0 < found[1].0
}

// ## Which wall a length is beside

fn with_plain_marks(room: [Corner]) -> Text {
  of_room(room).into_text().replace("\u{2032}", "'").replace("\u{2033}", `"`)
}

// The room R14' U12' L6' D5' L5" U3' L7'7" close. Its partition's faces are at x = 147.3 and 152.5.
test "each face of a thin partition has its length on its own side" {
  room =
    corners_at([(0, 0), (168, 0), (168, 144), (96, 144), (96, 84), (91, 84), (91, 120), (0, 120)])
  for walk in [copy room, room.reversed()] {
    svg = with_plain_marks(walk)
    expect svg.count("<text") == 7
    for label in [
      `x="157.5" y="54.8" text-anchor="start">5'<`,
      `x="142.3" y="67.3" text-anchor="end">3'<`,
      `x="140.0" y="182.5" text-anchor="middle">14'<`,
      `x="232.5" y="98.5" text-anchor="start">12'<`,
      `x="190.0" y="14.5" text-anchor="middle">6'<`,
      `x="99.9" y="39.5" text-anchor="middle">7' 7"<`,
      `x="47.5" y="111.0" text-anchor="end">10'<`,
    ] {
      expect svg.contains(label)
    }
  }
}

test "a plain room has each length outside it" {
  svg = with_plain_marks(corners_at([(0, 0), (120, 0), (120, 144), (0, 144)]))
  expect svg.contains(
    `<polygon points="77.5,170.0 202.5,170.0 202.5,20.0 77.5,20.0" />`
      + `<text x="140.0" y="182.5" text-anchor="middle">10'</text>`
      + `<text x="207.5" y="98.5" text-anchor="start">12'</text>`
      + `<text x="140.0" y="14.5" text-anchor="middle">10'</text>`
      + `<text x="72.5" y="98.5" text-anchor="end">12'</text></svg>`
  )
}
