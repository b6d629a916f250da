// The algebra behind edges.stet's claims.
part of edges

proof fn is_shared(a: Edge, b: Edge, at: Places) {
  claim if are_one_point(a, b, at) { share_a_point(a, b) }
}

// ## Edges at an angle

spec fn is_same_place(at: Places, other: Places) -> Bool {
  at.first * other.whole == at.whole * other.first
    and at.second * other.whole == at.whole * other.second
}

proof fn cramer_for_edges(a: Edge, b: Edge, at: Places) {
  require are_one_point(a, b, at)
  claim at.first * cross_product(a, b)
    == at.whole * cross_product(Edge { from: a.from, to: b.from }, b)
  claim at.second * cross_product(a, b)
    == at.whole * cross_product(Edge { from: a.from, to: b.from }, a)
}

// ## Parallel edges

proof fn an_end_is_shared(a: Edge, b: Edge) {
  claim if a.has(b.from) or a.has(b.to) { share_a_point(a, b) }

  if a.has(b.from) {
    at = place_on(a, b.from)
    is_shared(a, b, at)
  } else if a.has(b.to) {
    at = place_on(a, b.to)
    is_shared(a, b, Places { first: at.first, second: at.whole, whole: at.whole })
  }
}

spec fn place_on(a: Edge, point: Corner) -> Places {
  if a.from.x != a.to.x {
    Places { first: (point.x - a.from.x).abs(), second: 0, whole: (a.to.x - a.from.x).abs() }
  } else if a.from.y != a.to.y {
    Places { first: (point.y - a.from.y).abs(), second: 0, whole: (a.to.y - a.from.y).abs() }
  } else {
    Places { first: 0, second: 0, whole: 1 }
  }
}

proof fn overlap_has_an_end(a: Edge, b: Edge, at: Places) {
  require are_parallel(a, b), are_one_point(a, b, at)
  claim a.has(b.from) or a.has(b.to) or b.has(a.from) or b.has(a.to)

  cramer_for_edges(a, b, at)
  prove cross_product(Edge { from: a.from, to: b.from }, a) == 0
  extents_overlap(at, a.from.x, a.to.x, b.from.x, b.to.x)
  extents_overlap(at, a.from.y, a.to.y, b.from.y, b.to.y)
  x_decides(a, b.from)
  x_decides(a, b.to)
  x_decides(b, a.from)
}

spec fn is_in_line(a: Edge, point: Corner) -> Bool {
  cross_product(a, Edge { from: a.from, to: point }) == 0
}

// On an edge that isn't upright, a point's x says whether it's between the ends.
proof fn x_decides(a: Edge, point: Corner) {
  require is_in_line(a, point)
  claim if a.from.x != a.to.x and min(a.from.x, a.to.x) <= point.x <= max(a.from.x, a.to.x) {
    a.has(point)
  }
}

proof fn extents_overlap(at: Places, a0: Int, a1: Int, b0: Int, b1: Int) {
  require at.whole > 0, 0 <= at.first <= at.whole, 0 <= at.second <= at.whole
  require at.first * (a1 - a0) - at.second * (b1 - b0) == at.whole * (b0 - a0)
  claim min(a0, a1) <= max(b0, b1) and min(b0, b1) <= max(a0, a1)
}
