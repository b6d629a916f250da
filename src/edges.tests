import ./area { Inches }

fn edge(x0: Inches, y0: Inches, x1: Inches, y1: Inches) -> Edge {
  Edge { from: Corner { x: x0, y: y0 }, to: Corner { x: x1, y: y1 } }
}

expect contact(edge(0, 0, 10, 10), edge(0, 10, 10, 0)) == :cross
expect contact(edge(0, 0, 1, 1), edge(0, 1, 1, 0)) == :cross    // between whole inches
expect contact(edge(0, 0, 10, 0), edge(5, 0, 5, 5)) == :touch   // a T
expect contact(edge(0, 0, 10, 0), edge(5, 0, 15, 0)) == :touch  // an overlap
expect contact(edge(0, 0, 10, 0), edge(3, 0, 3, 0)) == :touch   // an edge of no length
expect contact(edge(0, 0, 10, 0), edge(11, 0, 15, 0)) == :apart
expect contact(edge(0, 0, 10, 0), edge(0, 1, 10, 1)) == :apart

// The second ends a few millionths of an inch from the first.
expect contact(edge(-100_000, -100_000, 100_000, 99_999), edge(99_999, 99_998, 99_999, 0)) == :apart
