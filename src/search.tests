import error
import random
import unicode
import server/scenarios { Reply, TestClient, day, wait }
import ./main { bedroom, hired, l_shape, logged_in, new_rate, post_quote, room_json, with_server }
import ./amounts { dollars }
import ./database { complaint, with_upgrade_from }

with scenarios

test "any text is read as a search, or refused" (start: Text, rest: Text) {
  _ = read_filter("{start}${rest}") catch error.Error { status: 400, .. } { return }
}

// Makes a quote on each of three days from 2027-03-01, for $42.00, $91.00 and $133.00.
fn with_quotes(scene: fn(TestClient, TestClient)) {
  with_server(() => {
    (ann, bob, steam) = (hired("ann"), hired("bob"), new_rate("Steam", 35))
    (small, large) = (room_json("Den", steam, bedroom), room_json("Lounge", steam, l_shape))
    _ = post_quote(ann, "Smith", [small])
    wait(day)
    _ = post_quote(bob, "MÜLLER", [large], "9 Oak Lane")
    wait(day)
    _ = post_quote(ann, "Goldsmith", [small, large])
    scene(hired("olga", "office"), ann)
  })
}

fn ask(user: TestClient, filter: Str, more: Str = "") -> Reply {
  user.get("/api/quotes?filter={filter.percent_encode()}{more}")
}

fn customers(reply: Reply) -> Text {
  List.filled_by(reply.int_at("items.size"), i => reply.text_at("items.{i}.customer")).join(" ")
}

test "the office searches by customer, date or total" {
  with_quotes((olga, _) => {
    for (filter, found) in [
      ("", "Goldsmith MÜLLER Smith"),
      (`customer contains "SMITH"`, "Goldsmith Smith"),
      (`customer = "smith"`, "Smith"),
      (`customer starts_with "mül"`, "MÜLLER"),
      (`customer like "s_it%"`, "Smith"),
      (`customer contains "%"`, ""),
      (`customer = "x' or '1'='1"`, ""),
      ("date = 2027-03-02", "MÜLLER"),
      ("date >= 2027-03-02", "Goldsmith MÜLLER"),
      ("total = 91", "MÜLLER"),
      ("total > $100.00", "Goldsmith"),
      ("total > 41.99 and total <= 91.00", "MÜLLER Smith"),
      ("total > 42.00 and total < 91", ""),
      ("total_cents = 13300 or date < 2027-03-02", "Goldsmith Smith"),
      (`estimator = "bob" and address contains "oak"`, "MÜLLER"),
    ] {
      expect customers(ask(olga, filter)) == found
    }
  })
}

// At $1.44 a square foot, a square inch costs a cent.
fn quote_for(estimator: TestClient, customer: Str, rate_id: Int, wide: Int, long: Int) {
  room = room_json("Hall", rate_id, [(0, 0), (wide, 0), (wide, long), (0, long)])
  expect post_quote(estimator, customer, [room]).int_at("total_cents") == wide * long
}

test "a total of over a thousand dollars is found as it's printed" {
  with_server(() => {
    (ann, rate) = (hired("ann"), new_rate("Steam", 144))
    quote_for(ann, "Large", rate, 1200, 100)
    quote_for(ann, "Small", rate, 200, 100)
    expect customers(ask(ann, "total in ($1,200.00)")) == "Large"
    expect customers(ask(ann, "total > $1,000")) == "Large"

    // Other commas still separate a list's values.
    for list in ["$200,$1200", "$200, 1200", "$200,1200", "$1200,200", "1200,200", "$1,200,$200"] {
      expect customers(ask(ann, "total in ({list})")) == "Small Large"
    }

    expect customers(ask(ann, "total in (1,200)")) == "Small"
  })
}

test "dollars aren't taken for cents" {
  with_server(() => {
    (ann, rate) = (hired("ann"), new_rate("Steam", 144))
    quote_for(ann, "Tiny", rate, 2, 100)
    expect ask(ann, "total_cents = $200").status() == 400
    expect customers(ask(ann, `total_cents = 200 and customer != "$5"`)) == "Tiny"
  })
}

test "any total, typed as it's printed, finds the quotes that it should" {
  with_server(() => {
    (ann, rate) = (hired("ann"), new_rate("Steam", 144))

    // From a few cents to millions of dollars. Each customer is named for their total.
    var rng = random.new(3), totals = List<Int>()
    for size in 0..18 {
      (wide, long) = (1 + rng.below(2.pow(size) / 2 + 1), 1 + rng.below(2.pow(size) / 2 + 1))
      quote_for(ann, "{wide * long}", rate, wide, long)
      totals.insert(0, wide * long)
    }

    expect totals[0] > 100_000_000
    for cents in totals {
      (other, typed) = (totals[rng.below(totals.size)], dollars(cents))
      for (filter, found) in [
        ("total = {typed}", totals.filter(total => total == cents)),
        ("{typed} < total", totals.filter(total => total > cents)),
        ("total in ({typed},{dollars(other)})", totals.filter(total => [cents, other].has(total))),
        ("total not in ({typed})", totals.filter(total => total != cents)),
      ] {
        expect customers(ask(ann, filter)) == found.map(total => "{total}").join(" ")
        expect ask(ann, filter.replace("total", "total_cents")).status() == 400
      }
    }
  })
}

test "a space at the end of part of a name counts" {
  with_server(() => {
    (ann, rate) = (hired("ann"), new_rate("Steam", 144))
    for customer in ["Jo Smith", "Joan Goldsmith"] { quote_for(ann, customer, rate, 9, 9) }
    expect customers(ask(ann, `customer starts_with "jo "`)) == "Jo Smith"
    expect customers(ask(ann, `customer not contains " smith"`)) == "Joan Goldsmith"
    expect customers(ask(ann, `customer = "jo smith "`)) == "Jo Smith"
  })
}

test "a name is found however its marks and spaces were typed, in old quotes and in new" {
  names: [Str] = ["O’Brien", "O'Brien", "José Ruiz", "Ann  Lee", "YILMAZ"]
  with_upgrade_from(:before_search_keys, names, () => {
    _ = logged_in("admin").put("/api/people/m1/password", `{"password":"ann-password"}`)
    (ann, bob, rate) = (logged_in("ann"), hired("bob"), new_rate("Steam", 144))
    for name in names { quote_for(ann, name, rate, 9, 9) }
    for (filter, found) in [
      (`customer contains "o'brien"`, names[..2]),
      (`customer contains "o’brien"`, names[..2]),
      (`customer contains "jose"`, names[2..3]),
      (`customer = "ann lee"`, names[3..4]),
      (`customer = "Yılmaz"`, names[4..]),
      (`estimator = "Ann"`, names),
      (`customer != "o'brien"`, names[2..]),
    ] {
      expect customers(ask(ann, filter, "&sort=id")) == "{found.join(" ")} {found.join(" ")}"
      expect customers(ask(bob, filter)) == ""
    }
  })
}

test "names are sorted and found by their plain letters" {
  with_server(() => {
    (ann, rooms) = (hired("ann"), [room_json("Den", new_rate("Steam", 35), bedroom)])
    for customer in ["Zed", "Émile", "Strauß", "bob", "Søren", "Åsa"] {
      _ = post_quote(ann, customer, rooms)
    }

    expect customers(ask(ann, "", "&sort=customer")) == "Åsa bob Émile Søren Strauß Zed"
    expect customers(ask(ann, `customer = "strauss"`)) == "Strauß"
    expect customers(ask(ann, `customer contains "soren"`)) == "Søren"
  })
}

test "an address is found by the same rule as a name" {
  with_server(() => {
    (ann, rooms) = (hired("ann"), [room_json("Den", new_rate("Steam", 35), bedroom)])
    addresses: [Str] = ["ÉLYSÉE 5", "12 ELM STREET", "5 St John’s Road"]
    for address in addresses { _ = post_quote(ann, "Smith", rooms, address) }
    for (filter, at) in [
      (`address contains "élysée"`, 0),
      (`address contains "elysee"`, 0),
      (`address = "12 elm street"`, 1),
      (`address contains "john's"`, 2),
    ] {
      found = ask(ann, filter)
      expect found.int_at("items.size") == 1 and found.text_at("items.0.address") == addresses[at]
    }
  })
}

// Some text as the rule reads it, and as someone might type it.
data Spelled { plain: Text, typed: Text }

// Returns up to five letters, apostrophes or runs of spaces.
fn drawn_text(edit rng: random.Rng) -> Spelled {
  spellings: List<List<Str>> = [
    [" ", "  ", "\u{a0}"],
    ["u", "U", "ü", "Ü", "u\u{308}"],
    ["i", "I", "ı", "İ"],
    ["'", "’", "‘"],
    ["ω", "Ω", "ώ"],
  ]
  var plain = "", typed = ""
  for _ in 0..1 + rng.below(5) {
    ways = spellings[rng.below(spellings.size)]
    if not (ways[0] == " " and plain.ends_with(" ")) { plain.add(ways[0]) }
    typed.add(ways[rng.below(ways.size)])
  }

  Spelled { plain, typed }
}

fn drawn_value(edit rng: random.Rng) -> Spelled {
  loop {
    drawn = drawn_text(edit rng)
    if not drawn.plain.is_blank() {
      return Spelled { plain: drawn.plain.trim(), typed: drawn.typed }
    }
  }
}

// Copies the first quote under another heading, as a build from before this rule would save it.
fn save_as_older_build(customer: Str, address: Str, estimator: Str) {
  expect complaint([
    """
      with heading as (
        insert into quote (estimator_id, estimator, customer, customer_key, address, date, total_cents)
        select estimator_id, {estimator}, {customer}, {unicode.name_key(customer)}, {address}, date, total_cents
        from quote where id = 1 returning id)
      insert into quote_line
      select id, position, name, outline, half_sq_inches, service, cents_per_sq_ft, price_cents
      from heading, quote_line where quote_id = 1
      """,
  ]) is none
}

test "each comparison of each text ignores only how it was typed, whichever build saved it" {
  (field_at, field) = each((0, "customer"), (1, "address"), (2, "estimator"))
  with_server(() => {
    estimator = Spelled { plain: "u'i", typed: "Ü’İ" }
    (author, rooms) = (hired(estimator.typed), [room_json("Den", new_rate("Steam", 35), bedroom)])
    var rng = random.new(4), saved = List<Spelled>()
    for at in 0..20 {
      (customer, address, other) =
        (drawn_value(edit rng), drawn_value(edit rng), drawn_value(edit rng))
      if at % 2 == 0 {
        _ = post_quote(author, customer.typed, rooms, address.typed)
      } else {
        save_as_older_build(customer.typed, address.typed, other.typed)
      }

      saved.insert(0, [customer, address, if at % 2 == 0 { estimator } else { other }][field_at])
    }

    scenarios.start([])
    admin = logged_in("admin")
    for _ in 0..40 {
      Spelled { plain, typed } = drawn_text(edit rng)
      text = "\"{typed}\""
      for (filter, found) in [
        ("{field} contains {text}", saved.filter(value => value.plain.contains(plain))),
        ("{field} starts_with {text}", saved.filter(value => value.plain.starts_with(plain))),
        ("{field} like \"%{typed}\"", saved.filter(value => value.plain.ends_with(plain))),
        ("id > 0 and {field} = {text}", saved.filter(value => value.plain == plain.trim())),
        ("{field} != {text}", saved.filter(value => value.plain != plain.trim())),
        ("{field} <= {text}", saved.filter(value => value.plain[..] <= plain.trim())),
        ("id < 0 or {text} < {field}", saved.filter(value => value.plain[..] > plain.trim())),
        ("{field} not in ({text})", saved.filter(value => value.plain != plain.trim())),
      ] {
        reply = ask(admin, filter)
        listed =
          List.filled_by(reply.int_at("items.size"), at => reply.text_at("items.{at}.{field}"))
        expect listed == found.map(value => value.typed)
      }
    }
  })
}

test "a quote that an older build saves beside this one is listed at once" {
  with_quotes((_, ann) => {
    save_as_older_build("José", "2 Oak Lane", "ann")
    expect customers(ask(ann, "")) == "José Goldsmith Smith"
    expect customers(
      ask(ann, `customer contains "JOS" and address contains "oak" and estimator = "Ann"`)
    ) == "José"
  })
}

test "a quote with no address is unlike every address" {
  with_quotes((olga, ann) => {
    _ = ann.post(
      "/api/quotes",
      "\{\"customer\":\"Nomad\",\"rooms\":[{room_json("Den", 1, bedroom)}]}",
    )
    expect customers(ask(olga, "address = null")) == "Nomad"
    expect customers(ask(olga, `address != "1 elm street"`)) == "Nomad MÜLLER"
    expect customers(ask(olga, `address contains ""`)) == "Goldsmith MÜLLER Smith"
  })
}

test "an estimator's list and searches have only their own jobs" {
  with_quotes((_, ann) => {
    expect customers(ask(ann, "")) == "Goldsmith Smith"
    expect customers(ask(ann, `estimator = "bob" or true`)) == "Goldsmith Smith"
    expect customers(ask(ann, "total = 91")) == ""
  })
}

test "results are sorted as asked, a page at a time" {
  with_quotes((olga, _) => {
    first = ask(olga, "", "&sort=total&limit=2")
    expect customers(first) == "Smith MÜLLER"
    expect customers(ask(olga, "", "&sort=total&limit=2&after={first.text_at("next")}"))
      == "Goldsmith"
  })
}

test "a search that makes no sense is refused" {
  with_quotes((olga, _) => {
    for filter in [
      "total >",
      "colour = 3",
      `total = "lots"`,
      `estimator_id = "m"`,
      "date = 2027-02-30",
    ] {
      expect ask(olga, filter).status() == 400
    }

    expect ask(olga, "", "&sort=colour").status() == 400
  })
}
