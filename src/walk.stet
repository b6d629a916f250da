// A walk around a room, which turns walls into corners. It starts at 0,0.
must not panic

import ./area { Corner, Inches, max_inches }

// No move is longer than the way from one limit on corners to the other.
pub const max_move = 2 * max_inches
pub type Move = Int where -max_move <= it <= max_move

// A move to the left or down is negative. `typed` is the estimator's words for the wall.
pub data Wall { right: Move, up: Move, typed: Text }

pub spec fn Wall.joins(self, from: Corner, to: Corner) -> Bool {
  to.x - from.x == @right and to.y - from.y == @up
}

// `path` is the start, and then where each wall ends.
pub type Walk { pub readonly walls: List<Wall>, pub readonly path: List<Corner> }
  claim @path.size == @walls.size + 1 and @path[0] == Corner { x: 0, y: 0 }
  claim every at, wall in @walls { wall.joins(@path[at], @path[at + 1]) }
  claim @path[@walls.size].x == @walls.sum(wall => wall.right)
  claim @path[@walls.size].y == @walls.sum(wall => wall.up)

pub fn Walk.new() -> Walk { Walk { walls: [], path: [Corner { x: 0, y: 0 }] } }

pub fn Walk.end(self) -> Corner { @path[@walls.size] }

pub fn Walk.is_closed(self) -> Bool { @end() == @path[0] }

// An outline has one edge for each wall, in order, and each goes just where its wall does.
pub spec fn Walk.is_outlined_by(self, corners: [Corner]) -> Bool {
  corners.size == @walls.size
    and every at, wall in @walls { wall.joins(corners[at], corners[(at + 1) % corners.size]) }
}

// The wall would end beyond the limit on corners.
pub data TooFar {}

pub fn Walk.add(edit self, wall: Wall) {
  claim if succeeds { @walls == old @walls + [wall] }

  x = Inches.of(@end().x + wall.right) else fail TooFar {}
  y = Inches.of(@end().y + wall.up) else fail TooFar {}
  @walls.push(wall)
  @path.push(Corner { x, y })
}

// Adds a straight wall back to the start, unless the walk is there already.
pub fn Walk.close(edit self, typed: Str) {
  claim @is_closed()
  claim if (old self).is_closed() {
    self == old self
  } else {
    @walls.size == (old @walls).size + 1 and @walls[..@walls.size - 1] == old @walls
  }

  if @is_closed() { return }
  @walls.push(Wall { right: -@end().x, up: -@end().y, typed })
  @path.push(Corner { x: 0, y: 0 })
}
