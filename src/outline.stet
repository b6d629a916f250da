// A room's outline, which can only be made from corners that go once around a floor. Pricing takes
// an Outline, so corners that cross themselves can't be priced.
must not panic

import ./area { Corner, HalfSqInches, max_corners }
import ./edges { Contact, Edge }

part proofs/outline

pub type Outline { pub readonly corners: List<Corner> }
  claim is_room(@corners)

pub spec fn is_room(corners: [Corner]) -> Bool {
  3 <= corners.size <= max_corners
    and area.shoelace(corners) != 0
    and not repeats_a_corner(corners)
    and every i in 0..corners.size {
      every j in 0..corners.size {
        if are_distant(corners, i, j) {
          not edges.share_a_point(side(corners, i), side(corners, j))
        }
      }
    }
}

pub spec fn repeats_a_corner(corners: [Corner]) -> Bool {
  any i in 0..corners.size { side(corners, i).from == side(corners, i).to }
}

pub spec fn crosses_itself(corners: [Corner]) -> Bool {
  any i in 0..corners.size {
    any j in 0..corners.size {
      are_distant(corners, i, j) and edges.form_an_x(side(corners, i), side(corners, j))
    }
  }
}

// Some wall runs back along the one before it.
pub spec fn doubles_back(corners: [Corner]) -> Bool {
  any i in 0..corners.size {
    edges.doubles_back(side(corners, i), side(corners, (i + 1) % corners.size))
  }
}

// Edge i comes before edge j, and they aren't neighbors, which always share a corner.
pub spec fn are_distant(corners: [Corner], i: Int, j: Int) -> Bool {
  0 <= i and i + 1 < j < corners.size and not (i == 0 and j == corners.size - 1)
}

pub spec fn side(corners: [Corner], i: Int) -> Edge {
  require 0 <= i < corners.size

  Edge { from: corners[i], to: corners[(i + 1) % corners.size] }
}

// Edge 1 runs from the first corner to the second, and the last edge runs back to the first.
pub data NumberedEdge { number: Int, edge: Edge }
pub data EdgePair { first: NumberedEdge, second: NumberedEdge }

pub spec fn EdgePair.is_from(self, corners: [Corner]) -> Bool {
  are_distant(corners, @first.number - 1, @second.number - 1)
    and @first.edge == side(corners, @first.number - 1)
    and @second.edge == side(corners, @second.number - 1)
}

// Why some corners aren't a room.
pub type Flaw =
  | too_few_corners
  | too_many_corners
  | edges_cross(EdgePair)
  | edges_touch(EdgePair)
  | repeated_corner(Corner)
  | no_area

// People often close an outline by listing its first corner again, which adds no edge.
pub fn without_closing_corner(corners: [Corner]) -> [Corner] {
  claim if is_closed(corners) { result + [corners[0]] == corners } else { result == corners }

  // So leaving it out can't change the area, or hide a crossing.
  claim area.shoelace(result) == area.shoelace(corners)
  claim if crosses_itself(corners) { crosses_itself(result) and not is_room(result) }

  proof closing_corner_changes_nothing(corners)
  last = corners.size - 1
  if last > 0 and corners[last] == corners[0] { corners[..last] } else { corners }
}

pub spec fn is_closed(corners: [Corner]) -> Bool {
  corners.size > 1 and corners[corners.size - 1] == corners[0]
}

// What holds of an outline that's made from the corners that someone sent.
pub spec fn Outline.is_drawn_by(self, sent: [Corner]) -> Bool {
  (if is_closed(sent) { @corners + [sent[0]] == sent } else { @corners == sent })
    and area.shoelace(@corners) == area.shoelace(sent)
    and not crosses_itself(sent)
}

pub spec fn draws_a_room(sent: [Corner]) -> Bool {
  is_room(if is_closed(sent) { sent[..sent.size - 1] } else { sent })
}

pub fn Outline.new(corners: [Corner]) -> Outline {
  claim succeeds == is_room(corners)
  claim if succeeds { result.corners == corners }
  claim if doubles_back(corners) { fails }
  claim if corners.size <= max_corners and crosses_itself(corners) { fails Flaw.edges_cross(_) }
  claim if fails Flaw.edges_cross(pair) {
    pair.is_from(corners) and edges.form_an_x(pair.first.edge, pair.second.edge)
  }

  claim if fails Flaw.edges_touch(pair) {
    pair.is_from(corners) and edges.share_a_point(pair.first.edge, pair.second.edge)
  }

  proof rooms_never_double_back(corners)
  if corners.size < 3 { fail Flaw.too_few_corners }
  if corners.size > max_corners { fail Flaw.too_many_corners }
  if find_pair(corners, :cross) is some(pair) { fail Flaw.edges_cross(pair) }

  // This comes before touching, since the edges on either side of a repeated corner touch.
  for at in 0..corners.size {
    edge = edge_at(corners, at)
    if edge.from == edge.to { fail Flaw.repeated_corner(edge.from) }
  }

  if find_pair(corners, :touch) is some(pair) { fail Flaw.edges_touch(pair) }
  if area.half_sq_inches(corners) == 0 { fail Flaw.no_area }
  Outline { corners: copy corners }
}

pub fn Outline.half_sq_inches(self) -> HalfSqInches {
  claim result == area.shoelace(@corners).abs() and result > 0

  area.half_sq_inches(@corners)
}

pub fn edge_at(corners: [Corner], at: Int) -> Edge {
  require 0 <= at < corners.size
  claim result == side(corners, at)

  Edge { from: corners[at], to: corners[if at + 1 == corners.size { 0 } else { at + 1 }] }
}

// Returns the first two edges that aren't neighbors and have this kind of contact.
fn find_pair(corners: [Corner], wanted: Contact) -> EdgePair? {
  claim if result is some(pair) {
    pair.is_from(corners) and edges.contact(pair.first.edge, pair.second.edge) == wanted
  }

  claim if result is none {
    every i in 0..corners.size {
      every j in 0..corners.size {
        if are_distant(corners, i, j) {
          edges.contact(side(corners, i), side(corners, j)) != wanted
        }
      }
    }
  }

  for i in 0..corners.size {
    first = edge_at(corners, i)
    end = if i == 0 { corners.size - 1 } else { corners.size }
    for j in i + 2..end {
      second = edge_at(corners, j)
      if edges.contact(first, second) == wanted {
        return EdgePair {
          first: NumberedEdge { number: i + 1, edge: first },
          second: NumberedEdge { number: j + 1, edge: second },
        }
      }
    }
  }

  none
}

pub table Flaw.code(self) -> Literal {
  :too_few_corners    => "too_few_corners"
  :too_many_corners   => "too_many_corners"
  :edges_cross(_)     => "edges_cross"
  :edges_touch(_)     => "edges_touch"
  :repeated_corner(_) => "repeated_corner"
  :no_area            => "no_area"
}

pub Flaw is Shown {
  fn text(self) -> Text {
    match self {
      :too_few_corners => "an outline needs at least 3 corners"
      :too_many_corners => "an outline can have at most {max_corners} corners"
      :edges_cross(pair) => "{pair.first.words()} crosses {pair.second.words()}"
      :edges_touch(pair) => "{pair.first.words()} touches {pair.second.words()}"
      :repeated_corner(corner) => "the corner {point(corner)} is listed twice in a row"
      :no_area => "its corners are all on one line, so it has no area"
    }
  }
}

fn NumberedEdge.words(self) -> Text {
  "edge {@number} from {point(@edge.from)} to {point(@edge.to)}"
}

fn point(corner: Corner) -> Text { "({corner.x}, {corner.y})" }
