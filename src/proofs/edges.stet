// The algebra behind edges.stet's claims.
part of edges

proof fn is_shared(a: Edge, b: Edge, at: Places) {
  claim if are_one_point(a, b, at) { share_a_point(a, b) }
}

// ## Edges at an angle

spec fn is_same_place(at: Places, other: Places) -> Bool {
  at.first * other.whole == at.whole * other.first
    and at.second * other.whole == at.whole * other.second
}

proof fn cramer_for_edges(a: Edge, b: Edge, at: Places) {
  require are_one_point(a, b, at)
  claim at.first * cross_product(a, b)
    == at.whole * cross_product(Edge { from: a.from, to: b.from }, b)
  claim at.second * cross_product(a, b)
    == at.whole * cross_product(Edge { from: a.from, to: b.from }, a)
}

pub proof fn neighbors_form_no_x(a: Edge, b: Edge) {
  claim if b.to == a.from { not form_an_x(a, b) }

  prove every at: Places {
    if b.to == a.from and are_one_point(a, b, at) { are_parallel(a, b) or at.first == 0 }
  } by {
    cramer_for_edges(a, b, at)
  }
}

// ## Parallel edges

proof fn an_end_is_shared(a: Edge, b: Edge) {
  claim if a.has(b.from) or a.has(b.to) { share_a_point(a, b) }

  if a.has(b.from) {
    at = place_on(a, b.from)
    is_shared(a, b, at)
  } else if a.has(b.to) {
    at = place_on(a, b.to)
    is_shared(a, b, Places { first: at.first, second: at.whole, whole: at.whole })
  }
}

spec fn place_on(a: Edge, point: Corner) -> Places {
  if a.from.x != a.to.x {
    Places { first: (point.x - a.from.x).abs(), second: 0, whole: (a.to.x - a.from.x).abs() }
  } else if a.from.y != a.to.y {
    Places { first: (point.y - a.from.y).abs(), second: 0, whole: (a.to.y - a.from.y).abs() }
  } else {
    Places { first: 0, second: 0, whole: 1 }
  }
}

proof fn overlap_has_an_end(a: Edge, b: Edge, at: Places) {
  require are_parallel(a, b), are_one_point(a, b, at)
  claim a.has(b.from) or a.has(b.to) or b.has(a.from) or b.has(a.to)

  cramer_for_edges(a, b, at)
  prove cross_product(Edge { from: a.from, to: b.from }, a) == 0
  extents_overlap(at, a.from.x, a.to.x, b.from.x, b.to.x)
  extents_overlap(at, a.from.y, a.to.y, b.from.y, b.to.y)
  x_decides(a, b.from)
  x_decides(a, b.to)
  x_decides(b, a.from)
}

spec fn is_in_line(a: Edge, point: Corner) -> Bool {
  cross_product(a, Edge { from: a.from, to: point }) == 0
}

// On an edge that isn't upright, a point's x says whether it's between the ends.
proof fn x_decides(a: Edge, point: Corner) {
  require is_in_line(a, point)
  claim if a.from.x != a.to.x and min(a.from.x, a.to.x) <= point.x <= max(a.from.x, a.to.x) {
    a.has(point)
  }
}

proof fn extents_overlap(at: Places, a0: Int, a1: Int, b0: Int, b1: Int) {
  require at.whole > 0, 0 <= at.first <= at.whole, 0 <= at.second <= at.whole
  require at.first * (a1 - a0) - at.second * (b1 - b0) == at.whole * (b0 - a0)
  claim min(a0, a1) <= max(b0, b1) and min(b0, b1) <= max(a0, a1)
}

// ## Edges that double back

// This checks the definition against another: a walk that turns right round doubles back.
pub proof fn turning_round_doubles_back(a: Edge, b: Edge) {
  require a.to == b.from, are_parallel(a, b), dot_product(a, b) < 0
  claim doubles_back(a, b)

  part_way = dot_product(a, a)
  at = Places { first: part_way, second: part_way, whole: part_way - dot_product(a, b) }
  prove are_one_point(a, b, at) and at.first < at.whole
}

spec fn dot_product(a: Edge, b: Edge) -> Int {
  (a.to.x - a.from.x) * (b.to.x - b.from.x) + (a.to.y - a.from.y) * (b.to.y - b.from.y)
}

// The shorter of the two ends on the longer, and so does the edge on its other side.
pub proof fn doubling_back_hits_another(before: Edge, a: Edge, b: Edge, after: Edge) {
  require before.to == a.from, b.to == after.from, doubles_back(a, b)
  claim are_parallel(a, b)
  claim share_a_point(before, b) and share_a_point(b, before)
    or share_a_point(a, after) and share_a_point(after, a)

  prove every at: Places {
    if are_one_point(a, b, at) and at.first < at.whole {
      are_parallel(a, b)
        and (share_a_point(before, b) and share_a_point(b, before)
          or share_a_point(a, after) and share_a_point(after, a))
    }
  } by {
    shorter_ends_on_longer(before, a, b, after, at)
  }
}

proof fn shorter_ends_on_longer(before: Edge, a: Edge, b: Edge, after: Edge, at: Places) {
  require before.to == a.from, a.to == b.from, b.to == after.from
  require are_one_point(a, b, at), at.first < at.whole
  claim are_parallel(a, b)
  claim share_a_point(before, b) and share_a_point(b, before)
    or share_a_point(a, after) and share_a_point(after, a)

  back = at.whole - at.first
  if at.second <= back {
    is_shared(before, b, Places { first: back, second: at.second, whole: back })
    is_shared(b, before, Places { first: at.second, second: back, whole: back })
  } else {
    is_shared(a, after, Places { first: at.second - back, second: 0, whole: at.second })
    is_shared(after, a, Places { first: 0, second: at.second - back, whole: at.second })
  }
}
