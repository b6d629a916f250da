test "corners may be spaced, bracketed or on lines of their own" {
  typed =
    each("0,0 12,-3", " 0, 0\r\n12 , -3\r\n", "(0, 0), (12, -3)", "(0,0)(12,-3)", "0,0; 12,-3;")
  expect write(parse(typed)) == "0,0 12,-3"
}

test "a slip is never read as some other corner" {
  word = each("12", "12,", "1.5,2", "1,200,300", "10',12'", "100001,0", "99999999999999999999,0")
  expect parse("0,0 {word}") fails NotACorner { .. }
}

expect parse("0,0 120, 120,144") fails NotACorner { word: "120,120,144" }

test "what's written reads back" (corners: List<Corner>) { expect parse(write(corners)) == corners }

test "any text is read or refused" (text: Text) {
  _ = parse(text) catch _ {}
}

test "corners with a slip are still meant as corners, and a measurement with one isn't" {
  expect is_meant(each("", "12", "0 0 9 0", "(1.5, 2)", "0,0 10',12'", "(0, 0), (12o, 0)"))
  expect not is_meant(each("10 x 12", "10*12", "10'", `1,200" x 9'`, "right 10, up 5", "close"))
}
