// The reasoning behind outline.stet's claims.
part of outline

// ## Walls that double back
// Nothing compares a wall with its neighbor, because the other checks leave no way to double back.

proof fn rooms_never_double_back(corners: [Corner]) {
  claim if is_room(corners) { not doubles_back(corners) }

  if is_room(corners) {
    prove every i in 0..corners.size {
      not edges.doubles_back(side(corners, i), side(corners, (i + 1) % corners.size))
    } by {
      wall_never_doubles_back(corners, i)
    }
  }
}

proof fn wall_never_doubles_back(corners: [Corner], i: Int) {
  require is_room(corners), 0 <= i < corners.size
  claim not edges.doubles_back(side(corners, i), side(corners, (i + 1) % corners.size))

  last = corners.size - 1
  before = if i == 0 { last } else { i - 1 }
  next = if i == last { 0 } else { i + 1 }
  after = if next == last { 0 } else { next + 1 }
  if edges.doubles_back(side(corners, i), side(corners, next)) {
    edges.doubling_back_hits_another(
      side(corners, before),
      side(corners, i),
      side(corners, next),
      side(corners, after),
    )

    if corners.size == 3 {
      // A triangle has no other edge to hit, but it's flat.
      prove area.shoelace(corners)
        == area.cross(corners[0], corners[1])
          + area.cross(corners[1], corners[2])
          + area.cross(corners[2], corners[0])
      prove area.shoelace(corners) == 0 by { cases i }
    } else {
      prove are_distant(corners, min(before, next), max(before, next))
      prove are_distant(corners, min(i, after), max(i, after))
    }
  }
}

// ## The closing corner

proof fn closing_corner_changes_nothing(corners: [Corner]) {
  claim if is_closed(corners) {
    area.shoelace(corners[..corners.size - 1]) == area.shoelace(corners)
      and if crosses_itself(corners) { crosses_itself(corners[..corners.size - 1]) }
  }

  if is_closed(corners) {
    open = corners[..corners.size - 1]
    prove every i in 0..open.size { side(open, i) == side(corners, i) }
    prove every i in 0..open.size { area.term(open, i) == area.term(corners, i) }
    prove area.term(corners, open.size) == 0
    prove every i in 0..corners.size {
      every j in 0..corners.size {
        if are_distant(corners, i, j) and edges.form_an_x(side(corners, i), side(corners, j)) {
          are_distant(open, i, j)
        }
      }
    } by {
      if are_distant(corners, i, j) {
        edges.neighbors_form_no_x(side(corners, i), side(corners, j))
      }
    }
  }
}
