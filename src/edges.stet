// Whether two straight edges cross or touch. It's all in whole numbers, so a near miss is never
// taken for a hit.
must not panic

import ./area { Corner }

part proofs/edges

pub data Edge { from: Corner, to: Corner }

// ## What it means for edges to meet
// These use no cross products, so they don't share the code's reasoning.

// A place on each of two edges: first / whole of the way along one, and second / whole along the
// other. Edges with whole-inch ends that meet at all, meet at such a place.
pub spec data Places { first: Int, second: Int, whole: Int }

pub spec fn are_one_point(a: Edge, b: Edge, at: Places) -> Bool {
  at.whole > 0
    and 0 <= at.first <= at.whole
    and 0 <= at.second <= at.whole
    and at.first * (a.to.x - a.from.x) - at.second * (b.to.x - b.from.x)
      == at.whole * (b.from.x - a.from.x)
    and at.first * (a.to.y - a.from.y) - at.second * (b.to.y - b.from.y)
      == at.whole * (b.from.y - a.from.y)
}

pub spec fn share_a_point(a: Edge, b: Edge) -> Bool {
  any at: Places { are_one_point(a, b, at) }
}

pub spec fn are_parallel(a: Edge, b: Edge) -> Bool {
  (a.to.x - a.from.x) * (b.to.y - b.from.y) == (a.to.y - a.from.y) * (b.to.x - b.from.x)
}

pub spec fn is_inside_both(at: Places) -> Bool {
  0 < at.first < at.whole and 0 < at.second < at.whole
}

// Each passes through the other, away from their ends.
pub spec fn form_an_x(a: Edge, b: Edge) -> Bool {
  not are_parallel(a, b) and any at: Places { are_one_point(a, b, at) and is_inside_both(at) }
}

// `b` starts where `a` ends, and they also meet somewhere before that end.
pub spec fn doubles_back(a: Edge, b: Edge) -> Bool {
  a.to == b.from and any at: Places { are_one_point(a, b, at) and at.first < at.whole }
}

// ## The test

// Edges `touch` if one ends on the other, or they overlap.
pub type Contact = apart | touch | cross

pub fn contact(a: Edge, b: Edge) -> Contact {
  claim (result is not :apart) == share_a_point(a, b)
  claim (result is :cross) == form_an_x(a, b)

  if cross_product(a, b) != 0 { return contact_at_an_angle(a, b) }
  if parallels_overlap(a, b) { :touch } else { :apart }
}

fn cross_product(a: Edge, b: Edge) -> Int {
  (a.to.x - a.from.x) * (b.to.y - b.from.y) - (a.to.y - a.from.y) * (b.to.x - b.from.x)
}

// Finds where the two lines meet by Cramer's rule, and sees whether that's on both edges.
fn contact_at_an_angle(a: Edge, b: Edge) -> Contact {
  proved require not are_parallel(a, b)
  claim (result is not :apart) == share_a_point(a, b)
  claim (result is :cross) == form_an_x(a, b)

  gap = Edge { from: a.from, to: b.from }
  turn = cross_product(a, b)
  (first, second, whole) = if turn > 0 {
    (cross_product(gap, b), cross_product(gap, a), turn)
  } else {
    (-cross_product(gap, b), -cross_product(gap, a), -turn)
  }

  spec found = Places { first, second, whole }
  prove if 0 <= first <= whole and 0 <= second <= whole { are_one_point(a, b, found) }
  prove every at: Places {
    if are_one_point(a, b, at) { is_same_place(at, found) }
  } by {
    cramer_for_edges(a, b, at)
  }

  if 0 < first < whole and 0 < second < whole { return :cross }
  if 0 <= first <= whole and 0 <= second <= whole { :touch } else { :apart }
}

// Parallel edges can only meet if one has an end of the other.
fn parallels_overlap(a: Edge, b: Edge) -> Bool {
  proved require are_parallel(a, b)
  claim result == share_a_point(a, b)

  proof an_end_is_shared(a, b)
  proof an_end_is_shared(b, a)
  prove every at: Places {
    if are_one_point(a, b, at) { a.has(b.from) or a.has(b.to) or b.has(a.from) or b.has(a.to) }
  } by {
    overlap_has_an_end(a, b, at)
  }

  prove every at: Places {
    if are_one_point(b, a, at) { share_a_point(a, b) }
  } by {
    is_shared(a, b, Places { first: at.second, second: at.first, whole: at.whole })
  }

  a.has(b.from) or a.has(b.to) or b.has(a.from) or b.has(a.to)
}

fn Edge.has(self, point: Corner) -> Bool {
  cross_product(self, Edge { from: @from, to: point }) == 0
    and min(@from.x, @to.x) <= point.x <= max(@from.x, @to.x)
    and min(@from.y, @to.y) <= point.y <= max(@from.y, @to.y)
}
