import server/scenarios
import ./main { bedroom, hired, new_rate, post_quote, room_json, with_server }

with scenarios

test "the front page lists an estimator's own jobs, and the office searches everyone's" {
  with_server(() => {
    (ann, olga) = (hired("ann"), hired("olga", "office"))
    rooms = [room_json("Den", new_rate("Steam", 35), bedroom)]
    _ = post_quote(ann, "Smith", rooms)
    _ = post_quote(hired("bob"), "Jones", rooms)
    own = ann.get("/")
    expect own.contains("Smith") and own.contains("$42.00") and not own.contains("Jones")

    found = olga.get("/?filter={`customer = "jones"`.percent_encode()}")
    expect found.contains("Jones") and not found.contains("Smith")
    expect olga.get("/?filter=total%3E42").contains("No quotes were found")
  })
}

test "the link to the next page keeps the search" {
  with_server(() => {
    (ann, rooms) = (hired("ann"), [room_json("Den", new_rate("Steam", 35), bedroom)])
    for customer in ["A & B 1", "A & B 2", "Jones"] { _ = post_quote(ann, customer, rooms) }
    first = ann.get("/?filter={`customer contains "a & b"`.percent_encode()}&sort=id&limit=1")
    link = first.body.cut_text("'>Next page").0.cut_last('\'').1 else panic("there's a link")
    second = ann.get(link.replace("&amp;", "&"))
    expect second.contains("A & B 2")
      and not second.contains("A & B 1")
      and not second.contains("Jones")
  })
}

test "a mistyped search is shown again, with what's wrong" {
  with_server(() => {
    refused = hired("olga", "office").get("/?filter=colour%3D3")
    expect refused.status() == 400 and refused.contains(`value="colour=3"`)
    expect refused.contains("role='alert'")
  })
}
