// Corners as an estimator types them: `0,0 120,0 120,144`, or `(0, 0), (120, 0), (120, 144)`.

import ./area { Corner, Inches, max_inches }

pub data NotACorner { word: Text }

pub NotACorner is Shown {
  fn text(self) -> Text {
    "\"{@word}\" isn't a corner, which is x,y in whole inches within {max_inches.with_commas()} of 0"
  }
}

pub fn parse(text: Str) -> List<Corner> {
  as_pairs(text).words().map(word => parse_corner(word) else fail NotACorner { word })
}

// Whether a text is meant as corners, even if it has a slip in it.
pub fn is_meant(text: Str) -> Bool {
  text.chars.all(c => c.is_space() or c is '0'..='9' | '+' | '-' | '.' | ',' | ';' | '(' | ')')
    or (as_pairs(text).words().first() is some(word) and parse_corner(word) is not none)
}

// Leaves spaces only between corners.
fn as_pairs(text: Str) -> Text {
  spaced = text.replace("),", " ").replace(")", " ").replace("(", " ").replace(";", " ")
  spaced.split(',').map(piece => copy piece.trim()).join(",")
}

fn parse_corner(word: Str) -> Corner? {
  (x, y) = word.cut(',')
  Corner { x: try Inches.of(try x.to_int()), y: try Inches.of(try (try y).to_int()) }
}

pub fn write(corners: [Corner]) -> Text { corners.map(corner => "{corner.x},{corner.y}").join(" ") }
