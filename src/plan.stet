// A room's shape as the estimator gave it, by its corners or by a measurement. Either way it comes
// to corners, which are checked and priced by the same code.
import ./amounts { feet_and_inches }
import ./area { Corner }
import ./measurement { BadMeasurement }
import ./outline { Flaw, NumberedEdge, Outline }
import ./pricing { Room }
import ./walk { Walk, Wall }

pub type Plan = corners(List<Corner>) | measured(Measured)

// Only a walk that returns to its start can be part of a plan, so no other can be priced.
pub type Measured { pub readonly text: Text, pub readonly walk: Walk }
  claim @walk.is_closed()

// Why a measurement doesn't come to corners.
pub type Fault = bad_measurement(BadMeasurement) | not_closed(Walk)

spec fn comes_back(walls: [Wall]) -> Bool {
  walls.sum(wall => wall.right) == 0 and walls.sum(wall => wall.up) == 0
}

pub spec fn Plan.is_measured_by(self, text: Str) -> Bool {
  self is :measured(room)
    and room.text == text
    and measurement.parse(text) returns typed
    and room.walk == typed
    and comes_back(typed.walls)
}

pub fn of_measurement(text: Str) -> Plan {
  claim if succeeds { result.is_measured_by(text) }

  // It's refused just if it can't be read, or its moves don't cancel out.
  claim succeeds == (measurement.parse(text) returns typed and comes_back(typed.walls))
  claim if measurement.parse(text) returns typed and not comes_back(typed.walls) {
    fails Fault.not_closed(open) and open == typed
  }

  walk = measurement.parse(text) catch e { fail Fault.bad_measurement(e) }
  if not walk.is_closed() { fail Fault.not_closed(walk) }
  :measured(Measured { text, walk })
}

// A measured room's first corner is listed again at the end, as a typed one may be.
pub fn Plan.corner_list(self) -> [Corner] {
  // The claims about which rooms are accepted go by this list.
  claim if self is :corners(sent) { result == sent }
  claim if self is :measured(room) { result == room.walk.path }

  match self {
    :corners(sent) => sent
    :measured(room) => room.walk.path
  }
}

pub fn Plan.measured_text(self) -> Text? {
  if self is :measured(room) { room.text } else { none }
}

pub spec fn Plan.draws_a_room(self) -> Bool { outline.draws_a_room(@corner_list()) }

pub spec fn Plan.crosses_itself(self) -> Bool { outline.crosses_itself(@corner_list()) }

pub spec fn Plan.draws(self, room: Room) -> Bool {
  match self {
    :corners(sent) => room.outline.is_drawn_by(sent) and room.measured is none
    :measured(typed) => room.outline.is_drawn_by(typed.walk.path)
      and typed.walk.is_outlined_by(room.outline.corners)
      and room.measured == typed.text
  }
}

pub fn Plan.outline(self) -> Outline {
  claim if succeeds and self is :measured(room) { room.walk.is_outlined_by(result.corners) }

  Outline(outline.without_closing_corner(@corner_list()))
}

// Whoever measured a room never saw its corners, so its walls are named as they were typed.
pub fn Plan.explain(self, flaw: Flaw) -> Text {
  :measured(room) = self else return "{flaw}"
  match flaw {
    :edges_cross(pair) => "{room.wall_words(pair.first)} crosses {room.wall_words(pair.second)}"
    :edges_touch(pair) => "{room.wall_words(pair.first)} touches {room.wall_words(pair.second)}"
    :too_few_corners | :too_many_corners | :repeated_corner(_) | :no_area => "{flaw}"
  }
}

fn Measured.wall_words(self, edge: NumberedEdge) -> Text {
  "wall {edge.number} ({@walk.walls[edge.number - 1].typed})"
}

pub table Fault.code(self) -> Literal {
  :bad_measurement(_) => "bad_measurement"
  :not_closed(_)      => "not_closed"
}

pub Fault is Shown {
  fn text(self) -> Text {
    match self {
      :bad_measurement(bad) => "{bad}"
      :not_closed(walk) => "the walls end {gap_words(walk.end())} from where they began"
    }
  }
}

fn gap_words(end: Corner) -> Text {
  var parts = List<Text>()
  if end.x != 0 {
    parts.push("{feet_and_inches(end.x.abs())} {if end.x > 0 { "right" } else { "left" }}")
  }

  if end.y != 0 {
    parts.push("{feet_and_inches(end.y.abs())} {if end.y > 0 { "up" } else { "down" }}")
  }

  parts.join(" and ")
}
