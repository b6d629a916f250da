// The rates that a form listed. It sends them back in a hidden field, such as "1:35 2:50", so that
// Save can tell whether they still hold. No price ever comes from that field.
import ./access { Rate }
import ./pricing { CentsPerSqFt }

pub fn write(price_list: [Rate]) -> Text {
  price_list.map(rate => "{rate.id.value}:{rate.cents_per_sq_ft}").join(" ")
}

// Returns each rate by its id. One that can't be read wasn't listed, so no room is saved at it.
pub fn parse(field: Str) -> Map<Int, CentsPerSqFt> {
  Map.of_pairs(field.words().filter_map(word => {
    (id, cents) = word.cut(':')
    (try id.to_int(), try CentsPerSqFt.of(try (try cents).to_int()))
  }))
}

expect parse("1:35 2:0") == Map.of_pairs([(1, 35), (2, 0)])
expect parse(each("", "1", "1:", ":35", "1:-1", "1:100001", "1:35:2")).is_empty()
