import random
import server/scenarios
import ./area { corners_at }
import ./main { bedroom, hired, l_shape, new_rate, post_quote, room_json, with_server }

with scenarios

// The amounts in the price column, in cents, as a customer would read them down the page.
pub fn printed_amounts(html: Str) -> List<Int> {
  cells = html.split_text(`<td class="number">$`).list()
  cells[1..].map(cell => {
    cell.cut('<').0.replace(",", "").replace(".", "").to_int() else panic("that's an amount")
  })
}

test "the printed quote has a sketch, an area and a price for each room" {
  with_server(() => {
    (ann, steam) = (hired("ann"), new_rate("Steam", 35))
    made = post_quote(ann, "Smith", [
      room_json("Bedroom", steam, bedroom),
      room_json("Lounge", steam, l_shape),
    ])
    printed = ann.get("/quotes/{made.int_at("id")}")
    for words in [
      "Spotless & Co", "Smith", "1 Elm Street", "2027-03-01", "Bedroom", "120.00 sq ft",
      "17,280 sq in", "Lounge", "260.00 sq ft", "Steam", "$0.35 per sq ft",
    ] {
      expect printed.contains(words)
    }

    expect printed.body.count("<polygon") == 2
    expect printed_amounts(printed.body) == [4200, 9100, 13_300]
    expect hired("bob").get("/quotes/{made.int_at("id")}").status() == 404
  })
}

test "each row has its own room's sketch" {
  with_server(() => {
    (ann, steam) = (hired("ann"), new_rate("Steam", 35))
    outlines: List<List<(area.Inches, area.Inches)>> = [
      [(0, 0), (120, 0), (120, 144), (0, 144)],
      [(0, 240), (120, 240), (120, 144), (180, 144), (180, 0), (0, 0)],
      [(-5, -5), (30, 0), (0, 50)],
    ]
    _ = post_quote(ann, "Smith", List.filled_by(3, at => {
      room_json("Room {at}", steam, outlines[at].map(((x, y)) => (Int(x), Int(y))))
    }))

    page = ann.get("/quotes/1").body
    for at, points in outlines {
      drawn = sketch.of_room(corners_at(points)).into_text()
      expect page.contains("<td>{drawn}</td>\n<td><b>Room {at}</b>")
    }
  })
}

test "the printed total is the sum of the printed lines, however they round" {
  with_server(() => {
    (ann, rates) = (hired("ann"), [0, 1, 37, 99_999].map(cents => new_rate("At {cents}", cents)))
    var rng = random.new(7)
    for _ in 0..25 {
      rooms = List.filled_by(1 + rng.below(12), _ => {
        corners = [(0, 0), (1 + rng.below(400), 0), (rng.below(400), 1 + rng.below(400))]
        room_json("Room", rates[rng.below(4)], corners)
      })

      made = post_quote(ann, "Smith", rooms)
      printed = printed_amounts(ann.get("/quotes/{made.int_at("id")}").body)
      expect printed.size == rooms.size + 1
      expect printed[..rooms.size].sum() == printed[rooms.size]
      expect printed[rooms.size] == made.int_at("total_cents")
    }
  })
}

test "what people type can't add markup to the page" {
  with_server(() => {
    (ann, tag) = (hired("ann"), "</title><script>")
    made = post_quote(ann, tag, [room_json(tag, new_rate(tag, 35), bedroom)], tag)
    printed = ann.get("/quotes/{made.int_at("id")}")
    expect printed.contains(tag) and not printed.body.contains("<script")
  })
}
