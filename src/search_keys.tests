expect of_part("  Ann \u{a0}O’NEÍLL ") == " ann o'neill "
expect of_whole("  Ann \u{a0}O’NEÍLL ") == "ann o'neill"
expect of_whole("Müller") != of_whole("Mueller")

// So a name that's typed in its plainest form always finds itself.
test "any character's key is its own key, and is the same in either case and either normal form" {
  for code in 0..0x2_0000 {
    c = Char.of(u32(code)) else continue
    text = "a{c}a"
    key = of_whole(text)
    for same in [key, unicode.upper(text), unicode.lower(text), unicode.nfd(text)] {
      expect of_part(same) == key
    }
  }
}

test "any text's key is its own key" (text: Text) {
  expect of_part(of_whole(text)) == of_whole(text)
}
