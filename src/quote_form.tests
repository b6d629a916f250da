import html
import json
import random
import tasks
import server/scenarios { kill, start, wait }
import server/test_db
import ./main {
  Offer, amounts_after, bedroom, bow_tie, browser_of, hired, logged_in, measured_json,
  measured_rooms, new_rate, offers, post_quote, rejected_measurements, room_json, set_rate, ten_off,
  try_setting_rate, with_server,
}
import ./amounts { dollars }
import ./printed_quote { expect_printed }
import ./typed_corners

with scenarios

// What a form sends for a room that's given by its corners, at rate 1.
fn room_fields(name: Str, points: [(Int, Int)]) -> Text {
  "name={name}&rate=1&corners={points.map(((x, y)) => "{x},{y}").join("+")}"
}

const bedroom_fields: Text = room_fields("Bedroom", bedroom)
const bow_tie_fields: Text = room_fields("Den", bow_tie)
const blank_fields: Str = "name=&rate=&corners="

// Save, on a form that listed the first two services at 35 cents.
const save: Str = "save=true&listed_rates=1:35+2:35"

fn with_ann(scene: fn(edit scenarios.BrowserClient)) {
  with_server(() => {
    _ = hired("ann")
    expect new_rate("Steam", 35) == 1
    var browser = browser_of("ann")
    scene(edit browser)
  })
}

test "an estimator checks their rooms, and then saves the quote" {
  with_ann(ann => {
    expect ann.get("/quotes/new").contains("Steam, $0.35 per sq ft")
    checked = ann.post("/quotes", "customer=Smith&address=&{blank_fields}&{bedroom_fields}")
    expect checked.contains("120.00 sq ft, <b>$42.00") and checked.body.count("<fieldset") == 2
    expect test_db.rows("select id from quote").is_empty()

    saved = ann.post(
      "/quotes",
      "customer=Smith&address=&{bedroom_fields}&{blank_fields}&{bedroom_fields}&{save}",
    )
    expect ann.path == "/quotes/1" and saved.contains("$84.00") and not saved.contains("Address")
  })
}

test "a new form says so if the price list is empty" {
  with_server(() => {
    (ann, words) = (hired("ann"), "The office hasn't added any rates yet.")
    expect ann.get("/quotes/new").contains(words)
    _ = new_rate("Steam", 35)
    expect not ann.get("/quotes/new").contains(words)
  })
}

test "the blank room that a check adds has the last room's service picked" {
  with_ann(ann => {
    expect new_rate("Dry", 50) == 2
    checked = ann.post("/quotes", "{den("10' x 12'")}&{den("10' x 12'", rate_id: 2)}").body
    expect checked_amounts(checked) == [4200, 6000]
    expect values_of("rate", checked) == ["1", "2", "2"] and boxes(checked)[2] == ""
  })
}

test "a form has a blank room until it has 200, and can't have more" {
  with_ann(ann => {
    room = "&{den("10' x 12'")}"
    expect boxes(ann.post("/quotes", "customer=Smith{room.repeat(199)}").body)
      == List<Text>.filled(199, "10' x 12'") + [""]

    full = ann.post("/quotes", "customer=Smith{room.repeat(200)}").body
    expect boxes(full) == List<Text>.filled(200, "10' x 12'")
    expect ann.post("/quotes", "{as_sent(full)}&save=true").contains("$8,400.00")
    expect ann.path == "/quotes/1"

    expect ann.post("/quotes", "customer=Smith{room.repeat(201)}{each("", "&{save}")}").status()
      == 400
  })
}

test "the form drops the spaces around a name or an address, and the API keeps them" {
  with_ann(ann => {
    _ = ann.post(
      "/quotes",
      "customer=+Smith+&address=+1+Elm+&name=+Den+&rate=1&corners=10'+x+12'&{save}",
    )
    _ = post_quote(logged_in("ann"), " Smith ", [measured_json(" Den ", 1, "10' x 12'")], " 1 Elm ")
    (by_form, by_api) = (ann.get("/api/quotes/1"), ann.get("/api/quotes/2"))
    for (field, trimmed) in [("customer", "Smith"), ("address", "1 Elm"), ("rooms.0.name", "Den")] {
      expect by_form.text_at(field) == trimmed and by_api.text_at(field) == " {trimmed} "
    }

    found = ann.get("/api/quotes?filter={`customer = "smith"`.percent_encode()}")
    expect found.int_at("items.size") == 2
  })
}

test "a crossed outline comes back with its two edges named and marked, and no price" {
  with_ann(ann => {
    refused = ann.post("/quotes", "customer=Smith&{bedroom_fields}&{bow_tie_fields}&{save}")
    expect refused.status() == 422
    expect refused.contains(
      "edge 1 from (0, 0) to (120, 144) crosses edge 3 from (120, 0) to (0, 144)"
    )
    expect refused.body.count("<polyline") == 2 and refused.body.count("<b>$") == 1
    expect refused.contains("0,0 120,144 120,0 0,144</textarea>")
    expect test_db.rows("select id from quote").is_empty()
  })
}

test "a form with something missing says what, and saves nothing" {
  with_ann(ann => {
    for (form, words) in [
      ("customer=Smith&name=&rate=&corners=", "at least one room"),
      ("customer=+&name=Den&rate=1&corners=0,0+9,0+0,9", "needs a customer"),
      (
        "customer=Smith&address=a%00b&name=Den&rate=1&corners=0,0+9,0+0,9",
        "An address is one line",
      ),
      ("customer=Smith&name=&rate=1&corners=0,0+9,0+0,9", "needs a name"),
      ("customer=Smith&name=Den&rate=&corners=0,0+9,0+0,9", "needs a service"),
      ("customer=Smith&name=Den&rate=1&corners=", "at least 3 corners"),
      ("customer=Smith&name=Den&rate=1&corners=0,0+9.5,0+0,9", `"9.5,0" isn't a corner`),
    ] {
      refused = ann.post("/quotes", "{form}&{save}")
      expect refused.status() == 422 and refused.contains(words)
    }

    expect ann.post("/quotes", "customer=Smith&name=Den&{bedroom_fields}&{save}").status() == 400
    expect test_db.rows("select id from quote").is_empty()
  })
}

test "a copy starts from a quote's rooms, at today's rates" {
  with_ann(ann => {
    _ = ann.post("/quotes", "customer=Smith&{bedroom_fields}&{save}")
    set_rate(1, "Steam", 50)
    copied = ann.get("/quotes/1/copy")
    expect copied.contains(`value="Smith"`) and copied.contains("<b>$60.00")
    _ = logged_in("admin").delete("/api/rates/1")
    expect ann.get("/quotes/1/copy").contains("needs a service")
  })
}

test "a renamed service keeps its old name on a quote, and has to be picked again in a copy" {
  with_ann(ann => {
    _ = ann.post("/quotes", "customer=Smith&{den("10' x 12'")}&{save}")
    set_rate(1, "Hot water", 35)
    (printed, copied) = (ann.get("/quotes/1"), ann.get("/quotes/1/copy"))
    expect printed.contains("Steam") and not printed.contains("Hot water")
    expect checked_amounts(copied.body) == []
      and copied.contains("needs a service from the price list")
  })
}

test "a double click saves one quote, but a change or a later try saves another" {
  with_server(() => {
    (ann, bob, _) = (hired("ann"), hired("bob"), new_rate("Steam", 35))
    form = "customer=Smith&{bedroom_fields}&{save}"
    places = tasks.map_index(3, _ => ann.post("/quotes", form, :form).header("location"))
    expect places.all(place => place == places[0])
      and test_db.rows("select id from quote").size == 1

    _ = bob.post("/quotes", form, :form)
    _ = ann.post("/quotes", form.replace("144", "145"), :form)
    set_rate(1, "Steam", 50)
    at_new_rate = form.replace("1:35", "1:50")
    _ = ann.post("/quotes", at_new_rate, :form)
    wait(2m)
    _ = ann.post("/quotes", at_new_rate, :form)
    expect test_db.rows("select id from quote").size == 5
  })
}

// Two flats in one block can have the same rooms, and each needs a quote of its own.
test "a form that differs in any one field isn't taken for a double click" {
  with_ann(ann => {
    expect new_rate("Dry", 35) == 2
    form = "customer=Smith&address=Flat+1&{bedroom_fields}&{save}"
    _ = ann.post("/quotes", form)
    for at, (field, changed) in [
      ("Smith", "Jones"),
      ("Flat+1", "Flat+2"),
      ("Flat+1", ""),
      ("Bedroom", "Study"),
      ("&save", "&discount_percent=10&save"),
      ("&save", "&discount_percent=20&save"),
      ("rate=1", "rate=2"),
      ("120,0+120,144+0,144", "144,0+144,120+0,120"),
      ("0,0+120,0+120,144+0,144", "10ft+x+12ft"),
      ("0,0+120,0+120,144+0,144", "120in+x+144in"),
      ("&save", "&name=Nook&rate=1&corners=0,0+9,0+0,9&save"),
    ] {
      _ = ann.post("/quotes", form.replace(field, changed))
      expect ann.path == "/quotes/{at + 2}"
    }
  })
}

// What a browser would send from the page's job form, if nobody touched it.
fn fields_of(page: Str) -> List<(Text, Text)> {
  var fields = List<(Text, Text)>(), is_in_textarea = false
  for token in html.tokens(page) {
    match token {
      :start(tag) => {
        value: Text = tag.get("value") else ""
        if tag.name is "input" | "select" | "textarea" {
          fields.push((tag.get("name") else panic("a field has a name"), value))
        } else if tag.name == "option" and tag.get("selected") is not none {
          fields[fields.size - 1].1 = value
        }

        is_in_textarea = tag.name == "textarea"
      }
      :text(words) if is_in_textarea => fields[fields.size - 1].1.add(words)
      else => is_in_textarea = false
    }
  }

  fields
}

fn values_of(name: Str, page: Str) -> List<Text> {
  fields_of(page).filter(field => field.0 == name).map(field => field.1)
}

fn as_sent(page: Str) -> Text {
  fields_of(page).map(((name, value)) => "{name}={value.percent_encode()}").join("&")
}

// The hidden field that says which rates a page listed, as it's sent.
pub fn listed_in(page: Str) -> Text {
  as_sent(page).split('&').filter(field => field.starts_with("listed_rates=")).join("&")
}

test "a job is the same after it's checked, and after it's copied" {
  with_ann(ann => {
    // The price list is in order of name, so these are listed before and after Steam.
    expect new_rate("Dry", 50) == 2 and new_rate("Wet", 70) == 3
    (heading, hall) = ("customer=O'Hara+%26+%22Co%22&address=Flat+%3C1%3E", "0,0+90,0+90,9+0,40")
    form = "{heading}&{bedroom_fields}&name=Hall&rate=2&corners={hall}&name=Nook&rate=3&corners=0,0+9,0+0,9"
    _ = ann.post("/quotes", "{form}&save=true&listed_rates=1:35+2:50+3:70")
    typed = ann.get("/api/quotes/1").body
    for at, page in [ann.post("/quotes", form), ann.get("/quotes/1/copy")] {
      wait(2m)
      _ = ann.post("/quotes", "{as_sent(page.body)}&save=true")
      expect ann.get("/api/quotes/{at + 2}").body == typed.replace(`"id":1`, "\"id\":{at + 2}")
    }
  })
}

// ## Measured rooms

fn den(text: Str, rate_id: Int = 1) -> Text {
  "name=Den&rate={rate_id}&corners={text.percent_encode()}"
}

// What's in each room's box. The last is the blank room's.
fn boxes(page: Str) -> List<Text> { values_of("corners", page) }

test "a measured room is checked, saved and copied as it was typed" {
  with_ann(ann => {
    for (text, corners, sq_inches, cents) in measured_rooms {
      checked = ann.post("/quotes", "customer=Smith&{den(text)}")
      expect checked.contains("<b>{dollars(cents)}") and boxes(checked.body) == [copy text, ""]

      _ = ann.post("/quotes", "customer=Smith&{den(text)}&{save}")
      saved = ann.get("/api{ann.path}")
      expect saved.json_at("rooms.0.corners") == json.encode(typed_corners.parse(corners))
      expect saved.json_at("rooms.0.area_sq_in") == "{sq_inches}.0"
      expect saved.int_at("total_cents") == cents and saved.text_at("rooms.0.measured") == text
      expect boxes(ann.get("/quotes/{saved.int_at("id")}/copy").body) == [copy text, ""]
    }
  })
}

test "a rejected measurement comes back with its reason, and no price" {
  with_ann(ann => {
    for (text, code, words) in rejected_measurements {
      refused = ann.post("/quotes", "customer=Smith&{den(text)}&{save}")
      expect refused.status() == 422 and refused.contains(words) and not refused.contains("<b>$")
      expect refused.body.contains(`class="gap"`) == (code == "not_closed")
      expect refused.body.contains("<polygon") == (code is "edges_cross" | "edges_touch")
    }

    expect test_db.rows("select id from quote").is_empty()
  })
}

test "the sketch marks the two walls that are named" {
  with_ann(ann => {
    page = ann.post("/quotes", den("right 10', up 10', left 5', down 12', left 5', up 2'")).body
    expect page.count("<polyline") == 2
    expect page.contains("<polyline points='77.5,145.0 202.5,145.0'")
    expect page.contains("<polyline points='140.0,20.0 140.0,170.0'")
  })
}

test "a walk with more walls than a room may have is still drawn with its gap" {
  with_ann(ann => {
    checked = ann.post("/quotes", den("R1' ".repeat(1_000)))
    expect checked.contains("the walls end 1000\u{2032} right") and checked.contains(`class="gap"`)
  })
}

test "the form's help shows a size, a walk and corners, each of which can be priced" {
  with_ann(ann => {
    page = ann.get("/quotes/new")
    for example in [`10'6" x 12'`, "R12' U10' L12' D10'", "0,0 120,0 120,144 0,144"] {
      expect page.contains("<code>{example}</code>")
      expect ann.post("/quotes", den(example)).contains("<b>$")
    }
  })
}

test "a job may mix all three kinds, and its copy has their texts after a restart" {
  with_ann(ann => {
    texts: List<Text> = [
      `10'6" x 12'`,
      `right 15', up 10', left 5', up 4'6", left 10', down 14'6"`,
      "0,0 120,0 120,144 0,144",
    ]
    (api, open) = (logged_in("ann"), `right 12', up 10', left 11'9", down 9'`)
    form = "customer=Smith&{texts.map(text => den(text)).join("&")}&{save}"
    rooms: List<Text> = [
      measured_json("Den", 1, texts[0]),
      measured_json("Den", 1, texts[1]),
      room_json("Den", 1, bedroom),
    ]
    expect ann.post("/quotes", "{form}&{den(open)}").status() == 422
    expect post_quote(api, "Smith", rooms + [measured_json("Den", 1, open)]).status() == 422
    expect test_db.rows("select id from quote").is_empty()

    _ = ann.post("/quotes", form)
    _ = post_quote(api, "Smith", rooms)
    kill()
    start([])
    for id in [1, 2] {
      saved = api.get("/api/quotes/{id}")
      expect saved.int_at("total_cents") == 15_435 and saved.body.count("measured") == 2
      expect [0, 1].map(at => saved.text_at("rooms.{at}.measured")) == texts[..2]
      expect boxes(ann.get("/quotes/{id}/copy").body) == texts + [""]
    }
  })
}

// A browser drops a line break that comes straight after <textarea>.
test "a text that starts with a line break keeps it in the box" {
  with_ann(ann => {
    _ = post_quote(logged_in("ann"), "Smith", [measured_json("Den", 1, "\nR9ft\nU9ft\nclose")])
    expect ann.get("/quotes/1/copy").body.contains(">\n\nR9ft\nU9ft\nclose</textarea>")
  })
}

// ## Discounts

fn form_for(offer: Offer, typed: Str) -> Text {
  rooms = offer.sizes.map(size => den(size)).join("&")
  "customer=Smith&discount_percent={typed.percent_encode()}&{rooms}"
}

fn discount_box(page: Str) -> Text? {
  fields_of(page).first_where(field => field.0 == "discount_percent")?.1
}

// The price beside each room that has one, in cents.
pub fn checked_amounts(page: Str) -> List<Int> { amounts_after("<b>", page) }

test "a discount is checked, saved and printed, with or without its %" {
  with_ann(ann => {
    for offer in offers {
      for typed in ["{offer.percent}", "{offer.percent}%"] {
        checked = ann.post("/quotes", form_for(offer, typed)).body
        expect checked_amounts(checked) == offer.prices and discount_box(checked) == typed
        for full in offer.full_prices {
          expect checked.contains("<small>was {dollars(full)}</small>") == (offer.percent > 0)
        }

        wait(2m)
        expect_printed(offer, ann.post("/quotes", "{form_for(offer, typed)}&{save}").body)
        offer.expect_reply(ann.get("/api{ann.path}"))
      }
    }

    expect test_db.rows("select id from quote").size == 2 * offers.size
  })
}

test "a blank discount is the same job as 0, and its copy's box is blank" {
  with_ann(ann => {
    for typed in ["", "0", " 0% "] {
      expect ann.post("/quotes", "{form_for(ten_off, typed)}&{save}").contains("$86.10")
      expect ann.path == "/quotes/1"
    }

    expect [ann.get("/quotes/1/copy"), ann.get("/quotes/new")].all(
      page => discount_box(page.body) == ""
    )
  })
}

test "a discount that can't be read comes back as it was typed, with no prices" {
  with_ann(ann => {
    for typed in ["101", "-5", "12.5", "ten", `"><script>`] {
      for (button, status) in [("", 200), ("&{save}", 422)] {
        page = ann.post("/quotes", "{form_for(ten_off, typed)}{button}")
        expect page.status() == status and page.contains("a whole number from 0 to 100")
        expect discount_box(page.body) == typed and boxes(page.body) == ten_off.sizes + [""]
        expect page.contains("120.00 sq ft") and not page.contains("<b>$")
      }
    }

    expect test_db.rows("select id from quote").is_empty()
  })
}

test "the rooms after a rejected one still show their own discounted prices" {
  with_ann(ann => {
    form = "discount_percent=10&{bow_tie_fields}&{bedroom_fields}&{bow_tie_fields}&{blank_fields}&{den(`10'6" x 12'`)}"
    expect checked_amounts(ann.post("/quotes", form).body) == [3780, 3969]
  })
}

test "after a restart, a discounted quote is found by its total, and copied with its discount" {
  is_by_form = each(false, true)
  with_ann(ann => {
    if is_by_form {
      _ = ann.post("/quotes", "{form_for(ten_off, "10")}&{save}")
    } else {
      _ = post_quote(logged_in("ann"), "Smith", ten_off.rooms_json(), discount_json: "10")
    }

    kill()
    start([])
    expect ann.get("/api/quotes?filter=total+%3D+77.49").int_at("items.0.total_cents") == 7749
    expect ann.get("/api/quotes?filter=total+%3D+86.10").int_at("items.size") == 0
    expect ann.get("/?filter=total+%3D+77.49").contains("$77.49</td>")
    expect ann.get("/?filter=total+%3D+86.10").contains("No quotes were found.")

    copied = ann.get("/quotes/1/copy").body
    expect discount_box(copied) == "10" and checked_amounts(copied) == ten_off.prices
    changed = as_sent(copied).replace("discount_percent=10", "discount_percent=20")
    twenty_off = Offer { ..ten_off, percent: 20, prices: [3360, 3528], total: 6888, saving: 1722 }
    expect_printed(twenty_off, ann.post("/quotes", "{changed}&save=true").body)
    expect ann.path == "/quotes/2"
    ten_off.expect_reply(ann.get("/api/quotes/1"))
  })
}

// ## Rates that change under an open form

// What a browser would send from a new form, once Smith's job is typed into it.
fn filled_in(page: Str, rooms: Str) -> Text {
  as_sent(page)
    .replace("customer=&address=", "customer=Smith&address=1+Elm")
    .replace(blank_fields, rooms)
}

test "Save brings the form back if a room's rate has changed since it was checked" {
  with_ann(ann => {
    checked = ann.post("/quotes", filled_in(ann.get("/quotes/new").body, den("10' x 12'"))).body
    expect checked_amounts(checked) == [4200]
    set_rate(1, "Steam", 50)

    back = ann.post("/quotes", "{as_sent(checked)}&save=true")
    expect test_db.rows("select id from quote").is_empty()
    expect back.status() == 422 and back.contains("Steam went from $0.35 to $0.50")
    expect checked_amounts(back.body) == [6000] and boxes(back.body) == ["10' x 12'", ""]
    expect back.contains(`value="Smith"`) and back.contains(`value="1 Elm"`)

    _ = ann.post("/quotes", "{as_sent(back.body)}&save=true")
    expect test_db.rows("select id from quote").size == 1
    expect ann.get("/api/quotes/1").int_at("total_cents") == 6000
  })
}

test "a form that's sent again within a minute comes back if its rate has changed in between" {
  with_ann(ann => {
    form = "{filled_in(ann.get("/quotes/new").body, den("10' x 12'"))}&save=true"
    _ = ann.post("/quotes", form)
    set_rate(1, "Steam", 50)

    back = ann.post("/quotes", form)
    expect back.status() == 422 and back.contains("Steam went from $0.35 to $0.50 per sq ft.")
    listed = ann.get("/api/quotes")
    expect listed.int_at("items.size") == 1 and listed.int_at("items.0.total_cents") == 4200
  })
}

test "Save brings the form back as it was typed if a room's service has been deleted" {
  with_ann(ann => {
    expect new_rate("Dry", 50) == 2
    form = filled_in(ann.get("/quotes/new").body, den("10' x 12'", rate_id: 2))
    expect logged_in("admin").delete("/api/rates/2").status() == 204

    back = ann.post("/quotes", "{form.replace("Smith", "Jones")}&save=true")
    expect back.status() == 422 and back.contains("needs a service from the price list")
    expect values_of("customer", back.body) == ["Jones"] and boxes(back.body) == ["10' x 12'", ""]
    expect test_db.rows("select id from quote").is_empty()
  })
}

test "a new form or a copy that was never checked is only stopped by its own rooms' rates" {
  (is_copy, is_own_rate) = (each(false, true), each(false, true))
  with_ann(ann => {
    expect new_rate("Dry", 20) == 2
    _ = post_quote(logged_in("ann"), "Smith", [measured_json("Den", 1, "10' x 12'")])
    form = if is_copy {
      as_sent(ann.get("/quotes/1/copy").body)
    } else {
      filled_in(ann.get("/quotes/new").body, den("10' x 12'"))
    }

    if is_own_rate { set_rate(1, "Steam", 30) } else { set_rate(2, "Dry", 30) }
    page = ann.post("/quotes", "{form}&save=true")
    if is_own_rate {
      expect test_db.rows("select id from quote").size == 1
      expect checked_amounts(page.body) == [3600]
    } else {
      expect ann.path == "/quotes/2" and printed_quote.printed_amounts(page.body) == [4200, 4200]
    }
  })
}

test "a changed rate is named even if its room needs mending, but not for a blank room" {
  with_ann(ann => {
    expect new_rate("Dry", 50) == 2
    set_rate(1, "Steam", 50)
    back = ann.post("/quotes", "customer=Smith&{bow_tie_fields}&name=&rate=2&corners=&{save}")
    expect back.contains("Steam went from $0.35 to $0.50 per sq ft. A room below needs mending.")
    expect not back.contains("Dry went")
  })
}

// One that was opened before forms sent their rates back doesn't say, and nor does a damaged one.
test "a form that doesn't say what it listed comes back before it's saved" {
  with_ann(ann => {
    listed = each("", "&listed_rates=2:35", "&listed_rates=1:-35")
    back = ann.post("/quotes", "customer=Smith&{bedroom_fields}&save=true{listed}")
    expect back.status() == 422 and back.contains("Steam is now $0.35 per sq ft.")
    expect test_db.rows("select id from quote").is_empty()
    expect ann.post("/quotes", "{as_sent(back.body)}&save=true").contains("$42.00")
    expect ann.path == "/quotes/1"
  })
}

// A service's rate as it reads in a form's lists, such as "$0.35".
fn rate_on(page: Str, service: Str) -> Text {
  rest = page.cut_text(">{service}, ").1 else panic("the form lists every service")
  copy rest.cut(' ').0
}

test "however rates change, a quote has the rates that its form showed, or Save names each change" {
  with_ann(ann => {
    services: [Str] = ["Steam", "Dry", "Foam"]
    expect new_rate("Dry", 35) == 2 and new_rate("Foam", 35) == 3
    var rng = random.new(6), rates = [35, 35, 35], saved = 0, stopped = 0
    for job in 0..20 {
      picks = List.filled_by(1 + rng.below(3), _ => rng.below(3))
      rooms = picks.map(pick => "name=Job{job}&rate={pick + 1}&corners=10ft+x+12ft").join("&")
      var page = copy ann.get("/quotes/new").body
      var form = filled_in(page, rooms)
      loop {
        // There are few rates to draw, so some stay the same, and some change back.
        for _ in 0..rng.below(4) {
          changed = rng.below(3)
          rates[changed] = [0, 35, 100_000][rng.below(3)]
          set_rate(changed + 1, services[changed], rates[changed])
        }

        shown = services.map(service => rate_on(page, service))
        is_save = rng.below(3) > 0
        reply = ann.post("/quotes", "{form}&save={is_save}")
        if is_save and picks.all(pick => shown[pick] == dollars(rates[pick])) { break }

        expect test_db.rows("select id from quote").size == saved
        for at, service in services {
          words = "{service} went from {shown[at]} to {dollars(rates[at])}"
          is_named = is_save and picks.has(at) and shown[at] != dollars(rates[at])
          expect reply.body.count(words) == if is_named { 1 } else { 0 }
        }

        expect checked_amounts(reply.body) == picks.map(pick => 120 * rates[pick])
        if is_save { stopped += 1 }
        page = reply.body
        form = as_sent(page)
      }

      saved += 1
      quote = ann.get("/api/quotes/{saved}")
      for at, pick in picks {
        expect dollars(quote.int_at("rooms.{at}.cents_per_sq_ft")) == rate_on(page, services[pick])
      }
    }

    expect stopped >= 5
  })
}

test "a Save that races a change of rate is at the rate that was shown, or isn't saved" {
  with_server(() => {
    (ann, admin, _) = (hired("ann"), logged_in("admin"), new_rate("Steam", 35))
    statuses = tasks.map_index(5, i => {
      if i == 2 { return try_setting_rate(admin, 1, "Steam", 50).status() }
      ann.post("/quotes", "customer=Job{i}&{bedroom_fields}&{save}", :form).status()
    })

    saved = statuses.count(status => status == 303)
    expect statuses[2] == 200 and statuses.count(status => status == 422) == 4 - saved
    expect test_db.rows("select total_cents from quote") == List.filled(saved, [some("4200")])
  })
}
