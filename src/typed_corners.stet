// Corners as an estimator types them: `0,0 120,0 120,144`, or `(0, 0), (120, 0), (120, 144)`.

import ./area { Corner, Inches, max_inches }

pub data NotACorner { word: Text }

pub NotACorner is Shown {
  fn text(self) -> Text {
    "\"{@word}\" isn't a corner, which is x,y in whole inches within {max_inches.with_commas()} of 0"
  }
}

pub fn parse(text: Str) -> List<Corner> {
  spaced = text.replace("),", " ").replace(")", " ").replace("(", " ").replace(";", " ")
  pairs = spaced.split(',').map(piece => copy piece.trim()).join(",")
  pairs.words().map(word => parse_corner(word) else fail NotACorner { word })
}

fn parse_corner(word: Str) -> Corner? {
  (x, y) = word.cut(',')
  Corner { x: try Inches.of(try x.to_int()), y: try Inches.of(try (try y).to_int()) }
}

pub fn write(corners: [Corner]) -> Text { corners.map(corner => "{corner.x},{corner.y}").join(" ") }
