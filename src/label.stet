// A line of text that people type, such as a customer's name or a room's.
import unicode

pub type Label = Text where is_label(it), "must be one line of 1 to 200 characters"

fn is_label(text: Str) -> Bool {
  text.char_count() <= 200
    and not unicode.trim(text).is_empty()
    and text.chars.all(c => not c is '\0'..='\x1f' | '\x7f'..='\u{9f}' | '\u{2028}' | '\u{2029}')
}

expect Label.of("Müller & Sons") is not none
expect Label.of(each("", " ", "\u{a0}", "a\0b", "a\nb", "a".repeat(201))) is none
expect Label.of(each("a\u{85}b", "a\u{2028}b", "a\u{2029}b")) is none

test "a label may hold any character but a control or a line break" {
  for code in 0..=0x10_ffff {
    c = Char.of(u32(code)) else continue
    is_refused = unicode.category(c) is :control | :line_separator | :paragraph_separator
    expect (Label.of("a{c}b") is none) == is_refused
  }
}
