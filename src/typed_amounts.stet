// Dollar amounts in a search. Totals are shown as $1,250.00, so staff type them that way, but to a
// filter a $ begins a parameter, and a comma ends a number.
import unicode

// Drops each amount's $ and commas. What's inside quotes is part of a name, and is kept.
pub fn make_plain(filter: Str) -> Text {
  var kept = "", open_quote: Char? = none, is_escaped = false, amount_end = 0
  for (at, c) in unicode.char_indices(filter) {
    if is_escaped {
      is_escaped = false
    } else if open_quote is some(quote) {
      is_escaped = c == '\\'
      if c == quote { open_quote = none }
    } else if c is '"' | '\'' {
      open_quote = c
    } else if c == '$' {
      amount_end = end_of_thousands(filter, filter.skip(at + 1, " "))
      continue
    } else if c == ',' and at < amount_end {
      continue
    }

    kept.push_char(c)
  }

  kept
}

const digits = ascii_set("0123456789")

// Returns where a number like 12,345,678 ends, or `start` if there's no such number there.
fn end_of_thousands(text: [u8], start: Int) -> Int {
  var end = text.skip(start, digits)
  if not 1 <= end - start <= 3 { return start }
  while text.get(end) == ',' and text.skip(end + 1, digits) == end + 4 { end += 4 }
  end
}

expect make_plain(`total > $5 and customer in ("A\"$", '$"') or total < $9`)
  == `total > 5 and customer in ("A\"$", '$"') or total < 9`
