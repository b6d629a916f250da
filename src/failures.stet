// Turns a failure into a response: JSON under /api, and a page anywhere else.
import error
import json
import server/http { Request, Response }
import ./layout

pub fn respond(request: Request, e: error.Error) -> Response {
  if request.path.starts_with("/api/") { return as_json(request, e) }
  if e.status == 401 { return http.redirect("/login") }
  layout.bare(
    e.status,
    "Sorry",
    "<h1>Sorry</h1>{layout.alert(message(e))}<a href='/'>Back to the quotes</a>",
  )
}

fn as_json(request: Request, e: error.Error) -> Response {
  if e.sentence() is none { return http.json_errors(request, e) }
  http.json(e.status, json.object().put("error", message(e)).put("code", e.client_code()).finish())
}

// A sentence's values are what people typed, so they're sent back but aren't logged.
pub fn message(e: error.Error) -> Text {
  (sentence, values) = e.sentence() else return e.public_message()
  var text = "", rest = sentence[..]
  while rest.cut('{') is (before, some(after)) {
    (name, tail) = after.cut('}')
    value = values.first_where(((key, _)) => key == name) else panic("a sentence has its values")
    text.add("{before}{value.1}")
    rest = tail else panic("a sentence closes its braces")
  }

  text + rest
}
