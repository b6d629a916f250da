import random
import tasks
import server/scenarios { Reply, TestClient, kill, start }
import server/test_db
import ./main {
  bedroom, hired, l_shape, measured_json, new_rate, post_quote, room_json, set_rate,
  try_setting_rate, with_server,
}
import ./printed_quote { printed_amounts }
import ./quote_form { checked_amounts, listed_in }

with scenarios

fn two_rooms() -> List<Text> {
  steam = new_rate("Steam", 35)
  [room_json("Bedroom", steam, bedroom), room_json("Lounge", steam, l_shape)]
}

test "a request that's sent again after a lost reply or a crash makes one whole quote" {
  set_time_limit(120s)
  with_server(() => {
    (ann, rooms) = (hired("ann").with_header("idempotency-key", "k"), two_rooms())
    _ = simulate(() => post_quote(ann, "Smith", rooms))
    kill()
    start([])
    made = post_quote(ann, "Smith", rooms)
    expect made.status() == 201 and made.int_at("total_cents") == 13_300
    expect test_db.rows("select id from quote").size == 1
    expect ann.get("/api/quotes/{made.int_at("id")}").body == made.body
  })
}

test "estimators who quote while a rate changes each get a whole quote at one rate" {
  with_server(() => {
    (people, rooms) = ([hired("ann"), hired("bob"), hired("olga", "office")], two_rooms())
    replies = tasks.map_index(3, i => {
      if i < 2 { return post_quote(people[i], "Customer {i}", rooms) }
      try_setting_rate(people[i], 1, "Steam", 50)
    })

    expect replies[2].status() == 200
    for i in 0..2 {
      expect replies[i].int_at("total_cents") is 13_300 | 19_000
      expect people[i].get("/api/quotes/{replies[i].int_at("id")}").body == replies[i].body
    }
  })
}

// ## Against a plain model
// The proofs stop at the request's parser and at the database. This goes through both, by the API
// and by the form, and works out what to expect with none of the program's own code.

type Point = (Int, Int)
data ModelRoom { name: Text, rate_id: Int, corners: List<Point>, is_walked: Bool }

// Which side of the line from a to b the point c is on: 1, -1, or 0 if it's on the line.
fn side_of(a: Point, b: Point, c: Point) -> Int {
  ((b.0 - a.0) * (c.1 - a.1) - (b.1 - a.1) * (c.0 - a.0)).sign()
}

fn ModelRoom.wall(self, at: Int) -> (Point, Point) {
  (@corners[at], @corners[(at + 1) % @corners.size])
}

// Twice the area, from the trapezoids under the walls.
fn ModelRoom.halves(self) -> Int {
  List.filled_by(@corners.size, at => @wall(at)).sum(((a, b)) => (b.0 - a.0) * (a.1 + b.1)).abs()
}

// A wall as it's typed in a walk, with its move across in feet and inches, and its other in inches.
fn ModelRoom.typed_wall(self, at: Int) -> Text {
  (a, b) = @wall(at)
  var moves = List<Text>()
  if b.0 > a.0 { moves.push("right {(b.0 - a.0) / 12}'{(b.0 - a.0) % 12}") }
  if b.0 < a.0 { moves.push("left {(a.0 - b.0) / 12}'{(a.0 - b.0) % 12}") }
  if b.1 > a.1 { moves.push("U{b.1 - a.1}in") }
  if b.1 < a.1 { moves.push("D{a.1 - b.1}in") }
  moves.join("+")
}

fn ModelRoom.walk(self) -> Text {
  List.filled_by(@corners.size, at => @typed_wall(at)).join(" ")
}

// The words for the first two walls that cross.
fn ModelRoom.crossing(self) -> Text? {
  for i in 0..@corners.size {
    for j in i + 1..@corners.size {
      ((a, b), (c, d)) = (@wall(i), @wall(j))
      if side_of(a, b, c) * side_of(a, b, d) < 0 and side_of(c, d, a) * side_of(c, d, b) < 0 {
        if @is_walked {
          return "wall {i + 1} ({@typed_wall(i)}) crosses wall {j + 1} ({@typed_wall(j)})"
        }

        return "edge {i + 1} from {a} to {b} crosses edge {j + 1} from {c} to {d}"
      }
    }
  }

  none
}

// No three corners are in line, so walls may cross but never just touch. outline.tests has those.
fn random_room(edit rng: random.Rng, name: Str, is_walked: Bool) -> ModelRoom {
  var corners = List<Point>()
  size = 3 + rng.below(3)
  while corners.size < size {
    next = (rng.below(801) - 400, rng.below(801) - 400)
    if corners.all(a => a != next and corners.all(b => a == b or side_of(a, b, next) != 0)) {
      corners.push(next)
    }
  }

  ModelRoom { name, rate_id: 1 + rng.below(3), corners, is_walked }
}

// The rooms' prices after a discount, and then the total. Each room is rounded down, unless it's
// one of those that lose the most by that, of which there are as many as the total needs.
fn discounted(full: [Int], percent: Int) -> List<Int> {
  total = (2 * full.sum() * (100 - percent) + 100) / 200
  var prices = full.map(cents => cents * (100 - percent) / 100)
  by_loss = List.filled_by(full.size, at => at).sorted_by(at => -(full[at] * (100 - percent) % 100))
  spare = total - prices.sum()
  for at in by_loss[..spare] { prices[at] += 1 }
  prices + [total]
}

// Sends a job both ways, and returns the API's reply, the checked form and the saved form's reply.
// The form repeats each first corner.
fn send_both_ways(
  ann: TestClient,
  customer: Str,
  rooms: [ModelRoom],
  percent: Int?,
) -> (Reply, Reply, Reply) {
  typed = rooms.map(room => {
    corners = (room.corners + [room.corners[0]]).map(((x, y)) => "{x},{y}").join("+")
    text = if room.is_walked { room.walk().percent_encode() } else { corners }
    "name={room.name}&rate={room.rate_id}&corners={text}"
  })

  as_json = rooms.map(room => {
    if room.is_walked { return measured_json(room.name, room.rate_id, room.walk()) }
    room_json(room.name, room.rate_id, room.corners)
  })

  var form = "customer={customer}&{typed.join("&name=&rate=1&corners=&")}"
  if percent is some(off) { form.add("&discount_percent={off}") }
  by_api = if percent is some(off) {
    post_quote(ann, customer, as_json, discount_json: "{off}")
  } else {
    post_quote(ann, customer, as_json)
  }

  checked = ann.post("/quotes", form, :form)
  (by_api, checked, ann.post("/quotes", "{form}&{listed_in(checked.body)}&save=true", :form))
}

test "the API and the form agree with a plain model, and no quote changes afterward" {
  (has_walks, has_discounts) = (each(false, true), each(false, true))
  with_server(() => {
    ann = hired("ann")

    // The price list is in order of name, which isn't the order of the ids.
    services: [Str] = ["Steam", "Dry", "Foam"]
    var rates = [35, 0, 99_999], rng = random.new(5), printed = List<(Text, Text)>(), rejected = 0
    for at, service in services { expect new_rate(service, rates[at]) == at + 1 }
    for job in 0..60 {
      rooms = List.filled_by(
        1 + rng.below(3),
        at => random_room(edit rng, "Room{at}", has_walks and at != 1),
      )
      percent: Int? = if has_discounts { rng.below(101) } else { none }
      (by_api, checked, by_form) = send_both_ways(ann, "Job{job}", rooms, percent)
      if rooms.find_where(room => room.crossing() is not none) is some(first) {
        words = rooms.filter_map(room => room.crossing())
        expect by_api.status() == 422 and by_form.status() == 422
        expect by_api.text_at("error") == "Room {first + 1} (Room{first}): {words[0]}."
        expect words.all(each => by_form.contains(each))
        expect by_form.body.count("<polyline") == 2 * words.size
        expect by_form.body.count("<b>$") == rooms.size - words.size
        rejected += 1
      } else {
        full = rooms.map(room => (2 * room.halves() * rates[room.rate_id - 1] + 288) / 576)
        amounts = if percent is some(off) { discounted(full, off) } else { full + [full.sum()] }
        expect checked_amounts(checked.body) == amounts[..rooms.size]
        expect by_api.int_at("saving_cents") == full.sum() - amounts[rooms.size]
        for path in ["/quotes/{by_api.int_at("id")}", copy by_form.header("location")] {
          page = ann.get(path).body
          expect printed_amounts(page) == amounts
          expect rooms.all(room => page.contains("{room.name}</b><br>{services[room.rate_id - 1]}"))
          printed.push((path, page))
        }
      }

      expect test_db.rows("select id from quote").size == printed.size

      changed = rng.below(3)
      rates[changed] = rng.below(500)
      set_rate(changed + 1, services[changed], rates[changed])
    }

    expect rejected >= 15 and printed.size >= 30
    for (path, page) in printed { expect ann.get(path).body == page }
  })
}
