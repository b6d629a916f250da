import json
import server/scenarios { anonymous, wait }
import server/test_db
import ./main {
  bedroom, bow_tie, hired, l_shape, logged_in, measured_json, measured_rooms, new_rate, offers,
  post_quote, rejected_measurements, room_json, set_rate, ten_off, with_server,
}
import ./typed_corners

with scenarios

test "a quote has each room's area and price, and their total" {
  with_server(() => {
    (ann, steam, dry) = (hired("ann"), new_rate("Steam", 35), new_rate("Dry", 50))
    made = post_quote(ann, "Smith", [
      room_json("Bedroom", steam, bedroom),
      room_json("Lounge", dry, l_shape.reversed()),
      room_json("Nook", steam, [(0, 0), (25, 0), (0, 25), (0, 0)]),
    ])

    expect made.status() == 201 and made.text_at("estimator") == "ann"
    expect [0, 1, 2].map(i => made.json_at("rooms.{i}.area_sq_in"))
      == ["17280.0", "37440.0", "312.5"]
    expect [0, 1, 2].map(i => made.int_at("rooms.{i}.price_cents")) == [4200, 13_000, 76]
    expect made.int_at("total_cents") == 17_276
    expect ann.get("/api/quotes/{made.int_at("id")}").body == made.body
  })
}

test "a job with a crossed outline is rejected by name, and nothing of it is saved" {
  with_server(() => {
    (ann, steam) = (hired("ann"), new_rate("Steam", 35))
    refused = post_quote(ann, "Smith", [
      room_json("Bedroom", steam, bedroom),
      room_json("Den \{why}", steam, bow_tie),
    ])
    expect refused.status() == 422 and refused.text_at("code") == "edges_cross"
    expect refused.text_at("error")
      == "Room 2 (Den \{why}): edge 1 from (0, 0) to (120, 144) crosses edge 3 from (120, 0) to (0, 144)."
    expect test_db.rows("select id from quote").is_empty()
  })
}

test "a crossed outline is rejected by name even if its rate is unknown too" {
  with_server(() => {
    refused = post_quote(hired("ann"), "Smith", [room_json("Den", 1, bow_tie)])
    expect refused.status() == 422 and refused.text_at("code") == "edges_cross"
    expect refused.contains("edge 1 from (0, 0) to (120, 144) crosses edge 3")
  })
}

test "a job needs rooms, known rates, and corners in whole inches" {
  with_server(() => {
    (ann, steam) = (hired("ann"), new_rate("Steam", 35))
    good = room_json("Den", steam, bedroom)
    expect post_quote(ann, "Smith", []).status() == 400
    expect post_quote(ann, "Smith", List.filled(201, good)).status() == 400
    expect post_quote(ann, "Sm\0ith", [good]).status() == 400
    expect post_quote(ann, "Smith", [good.replace("120", "120.5")]).status() == 400
    expect post_quote(ann, "Smith", [good.replace("120", "100001")]).status() == 400
    expect post_quote(ann, "Smith", [room_json("Den", steam + 1, bedroom)]).text_at("code")
      == "unknown_rate"
    expect post_quote(ann, "Smith", [room_json("Den", steam, [])]).text_at("code")
      == "too_few_corners"
    expect post_quote(anonymous(), "Smith", [good]).status() == 401
  })
}

test "a quote stays the same when its rate is changed or deleted" {
  with_server(() => {
    (ann, admin, steam) = (hired("ann"), logged_in("admin"), new_rate("Steam", 35))
    made = post_quote(ann, "Smith", [room_json("Den", steam, bedroom)])
    set_rate(steam, "Hot", 99)
    expect post_quote(ann, "Smith", [room_json("Den", steam, bedroom)]).int_at("total_cents")
      == 11_880
    expect admin.delete("/api/rates/{steam}").status() == 204
    expect ann.get("/api/quotes/{made.int_at("id")}").body == made.body
  })
}

test "the office can open an estimator's quote, and another estimator can't" {
  with_server(() => {
    made = post_quote(hired("ann"), "Smith", [room_json("Den", new_rate("Steam", 35), bedroom)])
    path = "/api/quotes/{made.int_at("id")}"
    expect hired("olga", "office").get(path).body == made.body
    expect hired("bob").get(path).status() == 404
  })
}

// The clock starts at 09:00 UTC on 2027-03-01, and the firm is eight hours behind that.
test "a quote is dated by the firm's own clock" {
  with_server(() => {
    (ann, rooms) = (hired("ann"), [room_json("Den", new_rate("Steam", 35), bedroom)])
    wait(22h)
    expect post_quote(ann, "Smith", rooms).text_at("date") == "2027-03-01"
    wait(1h)
    expect post_quote(ann, "Smith", rooms).text_at("date") == "2027-03-02"
  })
}

test "a measured room is priced and printed as its corners are, and its text is kept" {
  with_server(() => {
    (ann, steam) = (hired("ann"), new_rate("Steam", 35))
    for (text, corners, sq_inches, cents) in measured_rooms {
      points = typed_corners.parse(corners).map(corner => (Int(corner.x), Int(corner.y)))
      made = post_quote(ann, "Smith", [
        measured_json("Den", steam, " {text}\n"),
        room_json("Den", steam, points),
      ])

      expect made.status() == 201 and made.json_at("rooms.0.area_sq_in") == "{sq_inches}.0"
      expect made.int_at("rooms.0.price_cents") == cents
      expect made.text_at("rooms.0.measured") == " {text}\n" and made.body.count("measured") == 1
      expect made.json_at("rooms.0").replace("\"measured\":{json.quote(" {text}\n")},", "")
        == made.json_at("rooms.1")

      rows = ann.get("/quotes/{made.int_at("id")}").body.split_text("<tr")
      expect rows[2].contains("<polygon") and rows[2] == rows[3]
    }
  })
}

test "a measured room's rejection names it, comes ahead of an unknown rate, and saves nothing" {
  with_server(() => {
    (ann, steam) = (hired("ann"), new_rate("Steam", 35))
    for (text, code, words) in rejected_measurements {
      refused = post_quote(ann, "Smith", [
        measured_json("Hall", steam, "3' x 9'"),
        measured_json("Den", steam + 1, text),
      ])
      expect refused.status() == 422 and refused.text_at("code") == code
      expect refused.text_at("error").starts_with("Room 2 (Den): ")
      expect refused.text_at("error").contains(words)
    }

    crossed = measured_json("Den", steam, "right 10', up 10', left 5', down 12', left 5', up 2'")
    expect post_quote(ann, "Smith", [crossed]).text_at("error")
      == "Room 1 (Den): wall 1 (right 10') crosses wall 4 (down 12')."
    expect post_quote(ann, "Smith", [measured_json("Den", steam + 1, "3' x 9'")]).text_at("code")
      == "unknown_rate"
    expect test_db.rows("select id from quote").is_empty()
  })
}

test "a room has corners or a measurement, and not both" {
  with_server(() => {
    (ann, steam) = (hired("ann"), new_rate("Steam", 35))
    by_corners = room_json("Den", steam, bedroom)
    for room in [
      by_corners.replace("]}", `],"measured":"10' x 12'"}`),
      `{"name":"Den","rate_id":1,"corners":[],"measured":"10' x 12'"}`,
      `{"name":"Den","rate_id":1}`,
      `{"name":"Den","rate_id":1,"measured":null}`,
    ] {
      expect post_quote(ann, "Smith", [room]).status() == 400
    }

    for text in ["", "0,0 120,0 120,144 0,144", "10' x 12'".pad_end(4_001)] {
      expect post_quote(ann, "Smith", [measured_json("Den", steam, text)]).text_at("code")
        == "bad_measurement"
    }

    expect post_quote(ann, "Smith", [by_corners.replace("]}", `],"measured":null}`)]).status()
      == 201
  })
}

// ## Discounts

test "a reply has the prices after the discount, with the full prices and the saving" {
  with_server(() => {
    (ann, _) = (hired("ann"), new_rate("Steam", 35))
    for offer in offers {
      made = post_quote(ann, "Smith", offer.rooms_json(), discount_json: "{offer.percent}")
      offer.expect_reply(made)
      expect made.status() == 201 and ann.get("/api/quotes/{made.int_at("id")}").body == made.body
    }
  })
}

test "a discount that's left out, null or blank is the same as 0" {
  with_server(() => {
    (ann, _, rooms) = (hired("ann"), new_rate("Steam", 35), ten_off.rooms_json())
    zero = post_quote(ann, "Smith", rooms, discount_json: "0").body
    for at, sent in [none, some("null"), some(`""`)] {
      expect post_quote(ann, "Smith", rooms, discount_json: sent).body
        == zero.replace(`"id":1`, "\"id\":{at + 2}")
    }
  })
}

test "any other discount is refused, and nothing is saved" {
  with_server(() => {
    (ann, _, rooms) = (hired("ann"), new_rate("Steam", 35), ten_off.rooms_json())
    for sent in ["101", "-5", "12.5", `"ten"`, `"10"`, `"10%"`, "true", "[10]", "9".repeat(30)] {
      refused = post_quote(ann, "Smith", rooms, discount_json: sent)
      expect refused.status() == 400 and refused.contains("discount_percent")
    }

    expect test_db.rows("select id from quote").is_empty()
  })
}

test "a retry with another discount doesn't get the first one's quote" {
  with_server(() => {
    (ann, _) = (hired("ann").with_header("idempotency-key", "k"), new_rate("Steam", 35))
    for _ in 0..2 {
      ten_off.expect_reply(post_quote(ann, "Smith", ten_off.rooms_json(), discount_json: "10"))
    }

    refused = post_quote(ann, "Smith", ten_off.rooms_json(), discount_json: "20")
    expect refused.status() == 409 and refused.text_at("code") == "key_reused"
    expect test_db.rows("select id from quote").size == 1
  })
}
