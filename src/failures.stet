// Turns a failure into a response.
import error
import json
import server/http { Request, Response }

pub fn respond(request: Request, e: error.Error) -> Response {
  if e.sentence() is none { return http.json_errors(request, e) }
  http.json(e.status, json.object().put("error", message(e)).put("code", e.client_code()).finish())
}

// A sentence's values are what people typed, so they're sent back but aren't logged.
pub fn message(e: error.Error) -> Text {
  (sentence, values) = e.sentence() else return e.public_message()
  var text = "", rest = sentence[..]
  while rest.cut('{') is (before, some(after)) {
    (name, tail) = after.cut('}')
    value = values.first_where(((key, _)) => key == name) else panic("a sentence has its values")
    text.add("{before}{value.1}")
    rest = tail else panic("a sentence closes its braces")
  }

  text + rest
}
