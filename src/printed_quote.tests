import random
import server/scenarios
import ./area { corners_at }
import ./main {
  Offer, amounts_after, bedroom, hired, l_shape, measured_json, new_rate, offers, post_quote,
  ten_off, room_json, with_server,
}

with scenarios

// The amounts in the price column, in cents, as a customer would read them down the page.
pub fn printed_amounts(html: Str) -> List<Int> { amounts_after(`<td class="number">`, html) }

test "the printed quote has a sketch, an area and a price for each room" {
  with_server(() => {
    (ann, steam) = (hired("ann"), new_rate("Steam", 35))
    made = post_quote(ann, "Smith", [
      room_json("Bedroom", steam, bedroom),
      room_json("Lounge", steam, l_shape),
    ])
    printed = ann.get("/quotes/{made.int_at("id")}")
    for words in [
      "Spotless & Co", "Smith", "1 Elm Street", "2027-03-01", "Bedroom", "120.00 sq ft",
      "17,280 sq in", "Lounge", "260.00 sq ft", "Steam", "$0.35 per sq ft",
    ] {
      expect printed.contains(words)
    }

    expect printed.body.count("<polygon") == 2
    expect printed_amounts(printed.body) == [4200, 9100, 13_300]
    expect hired("bob").get("/quotes/{made.int_at("id")}").status() == 404
  })
}

test "each row has its own room's sketch" {
  with_server(() => {
    (ann, steam) = (hired("ann"), new_rate("Steam", 35))
    outlines: List<List<(area.Inches, area.Inches)>> = [
      [(0, 0), (120, 0), (120, 144), (0, 144)],
      [(0, 240), (120, 240), (120, 144), (180, 144), (180, 0), (0, 0)],
      [(-5, -5), (30, 0), (0, 50)],
    ]
    _ = post_quote(ann, "Smith", List.filled_by(3, at => {
      room_json("Room {at}", steam, outlines[at].map(((x, y)) => (Int(x), Int(y))))
    }))

    page = ann.get("/quotes/1").body
    for at, points in outlines {
      drawn = sketch.of_room(corners_at(points)).into_text()
      expect page.contains("<td>{drawn}</td>\n<td><b>Room {at}</b>")
    }
  })
}

test "the printed total is the sum of the printed lines, however they round" {
  with_server(() => {
    (ann, rates) = (hired("ann"), [0, 1, 37, 99_999].map(cents => new_rate("At {cents}", cents)))
    var rng = random.new(7)
    for _ in 0..25 {
      rooms = List.filled_by(1 + rng.below(12), _ => {
        corners = [(0, 0), (1 + rng.below(400), 0), (rng.below(400), 1 + rng.below(400))]
        room_json("Room", rates[rng.below(4)], corners)
      })

      made = post_quote(ann, "Smith", rooms)
      printed = printed_amounts(ann.get("/quotes/{made.int_at("id")}").body)
      expect printed.size == rooms.size + 1
      expect printed[..rooms.size].sum() == printed[rooms.size]
      expect printed[rooms.size] == made.int_at("total_cents")
    }
  })
}

test "what people type can't add markup to the page" {
  with_server(() => {
    (ann, tag) = (hired("ann"), "</title><script>")
    made = post_quote(ann, tag, [room_json(tag, new_rate(tag, 35), bedroom)], tag)
    printed = ann.get("/quotes/{made.int_at("id")}")
    expect printed.contains(tag) and not printed.body.contains("<script")
  })
}

// ## Discounts

pub fn expect_printed(offer: Offer, page: Str) {
  expect printed_amounts(page) == offer.prices + [offer.total]
  if offer.percent == 0 {
    expect ["was", "Includes", "You save"].all(words => not page.contains(words))
    return
  }

  rows = page.split_text("<tr").list()[2..]
  for at, full in offer.full_prices {
    expect rows[at].contains("$0.35 per sq ft")
    expect rows[at].contains(">{dollars(offer.prices[at])}<br><small>was {dollars(full)}</small>")
  }

  expect page.count("was $") == offer.prices.size and page.count("Includes") == 1
  expect rows[offer.prices.size].contains(
    ">Includes {offer.percent}% off. You save {dollars(offer.saving)}.<"
  )
}

test "a discounted quote has each room's full price, and the saving under the total" {
  with_server(() => {
    (ann, _) = (hired("ann"), new_rate("Steam", 35))
    for offer in offers {
      made = post_quote(ann, "Smith", offer.rooms_json(), discount_json: "{offer.percent}")
      expect_printed(offer, ann.get("/quotes/{made.int_at("id")}").body)
    }

    first = ann.get("/quotes/1")
    for words in [
      "120.00 sq ft",
      "18,144 sq in",
      "was $42.00",
      "Includes 10% off. You save $8.61.",
    ] {
      expect first.contains(words)
    }
  })
}

test "a discount that comes to nothing is still printed" {
  with_server(() => {
    (ann, _) = (hired("ann"), new_rate("Free", 0))
    _ = post_quote(ann, "Smith", ten_off.rooms_json(), discount_json: "10")
    page = ann.get("/quotes/1").body
    expect page.count("was $0.00") == 2 and page.contains("Includes 10% off. You save $0.00.")
  })
}

const plain_footnote: Str =
  "Each room is priced from its exact area in square inches, to the nearest cent."

const discount_footnote: Str = "Each room is priced from its exact area in square inches. The total is rounded to the nearest cent, and the rooms share the odd cents."

fn footnote_of(page: Str) -> Str {
  (page.cut_text("<p><small>").1 else panic("there's a footnote")).cut('<').0
}

test "two like rooms that are a cent apart have a footnote that says why" {
  with_server(() => {
    (ann, steam) = (hired("ann"), new_rate("Steam", 35))
    rooms = List.filled(2, measured_json("Den", steam, `10'6" x 12'`))
    _ = (post_quote(ann, "Smith", rooms, discount_json: "15"), post_quote(ann, "Smith", rooms))
    (discounted, plain) = (ann.get("/quotes/1").body, ann.get("/quotes/2").body)
    expect printed_amounts(discounted) == [3749, 3748, 7497]
    expect footnote_of(discounted) == discount_footnote
    expect printed_amounts(plain) == [4410, 4410, 8820] and footnote_of(plain) == plain_footnote
  })
}

// At $1.44 a square foot, a square inch costs a cent. So a triangle's full price is rounded too.
test "a quote's footnote is true of its own amounts, at any discount" {
  with_server(() => {
    (ann, rate) = (hired("ann"), new_rate("Steam", 144))
    var rng = random.new(9)
    for percent in 0..=100 {
      legs = List.filled_by(1 + rng.below(4), _ => 1 + rng.below(400))
      rooms = legs.map(leg => room_json("Nook", rate, [(0, 0), (leg, 0), (0, 1)]))
      made = post_quote(ann, "Smith", rooms, discount_json: "{percent}")
      page = ann.get("/quotes/{made.int_at("id")}").body
      (printed, full) = (printed_amounts(page), legs.map(leg => (leg + 1) / 2))
      if footnote_of(page) == plain_footnote {
        expect printed[..legs.size] == full
      } else {
        expect footnote_of(page) == discount_footnote and percent > 0
        expect (100 * printed[legs.size] - full.sum() * (100 - percent)).abs() <= 50
      }
    }
  })
}
