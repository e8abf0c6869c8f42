// Places on and around a site. Lengths are whole centimeters, so whether a wall is in the way is
// decided exactly.
import json { Json }

// This covers the Hong Kong 1980 Grid, as well as a site's own.
pub type Meters = Decimal(2)
pub type Coordinate = Meters where -1_000_000 <= it <= 1_000_000

// A place on the map.
pub data Spot is Json { x: Coordinate, y: Coordinate }

// A place in the air. z is its height, above any datum that the whole site uses.
pub data Point is Json { x: Coordinate, y: Coordinate, z: Coordinate }

// A straight, upright wall that reaches from the ground to the height `top`.
pub data Wall is Json { from: Spot, to: Spot, top: Coordinate }
  where from != to, "must have two different ends"

// In meters.
pub fn distance(a: Point, b: Point) -> F64 {
  (dx, dy, dz) = ((b.x - a.x).units, (b.y - a.y).units, (b.z - a.z).units)
  F64(dx * dx + dy * dy + dz * dz).sqrt() / 100.0
}

// A place that's `line / whole` of the way along a line, and `wall / whole` along a wall.
pub spec data Meeting { line: Int, wall: Int, whole: Int }

// Whether those are the same place on the map, between the ends of both, with the line below the
// wall's top.
pub spec fn goes_through(wall: Wall, a: Point, b: Point, at: Meeting) -> Bool {
  0 < at.line < at.whole
    and 0 < at.wall < at.whole
    and between(a.x, b.x, at.line, at.whole) == between(wall.from.x, wall.to.x, at.wall, at.whole)
    and between(a.y, b.y, at.line, at.whole) == between(wall.from.y, wall.to.y, at.wall, at.whole)
    and between(a.z, b.z, at.line, at.whole) < wall.top.units * at.whole
}

// `whole` times the coordinate that's `part / whole` of the way from `start` to `end`.
pub spec fn between(start: Coordinate, end: Coordinate, part: Int, whole: Int) -> Int {
  start.units * whole + (end.units - start.units) * part
}

pub spec fn is_parallel(wall: Wall, a: Point, b: Point) -> Bool {
  (b.x.units - a.x.units) * (wall.to.y.units - wall.from.y.units)
    == (b.y.units - a.y.units) * (wall.to.x.units - wall.from.x.units)
}

// Whether the line from a to b goes through the wall. One that only touches its end or its top, or
// that runs along it, doesn't.
pub fn Wall.crosses(self, a: Point, b: Point) -> Bool {
  claim if result {
    any at: Meeting { goes_through(self, a, b, at) }
  }

  claim every at: Meeting {
    if goes_through(self, a, b, at) and not is_parallel(self, a, b) { result }
  }

  (line_x, line_y) = ((b.x - a.x).units, (b.y - a.y).units)
  (wall_x, wall_y) = ((@to.x - @from.x).units, (@to.y - @from.y).units)
  (gap_x, gap_y) = ((@from.x - a.x).units, (@from.y - a.y).units)

  // Cramer's rule finds where they meet on the map.
  var whole = line_x * wall_y - line_y * wall_x
  var line = gap_x * wall_y - gap_y * wall_x
  var wall = gap_x * line_y - gap_y * line_x
  if whole < 0 { (whole, line, wall) = (-whole, -line, -wall) }

  is_through = 0 < line < whole
    and 0 < wall < whole
    and i128((b.z - a.z).units) * line < i128((@top - a.z).units) * whole
  prove if is_through { goes_through(self, a, b, Meeting { line, wall, whole }) }

  // Lines that aren't parallel meet only once, so any meeting has the fractions found above.
  prove every at: Meeting {
    if goes_through(self, a, b, at) and whole != 0 { is_through }
  } by {
    prove at.line * whole == line * at.whole and at.wall * whole == wall * at.whole

    // Equal fractions are both between the ends, and both below the top.
    same_fraction(at.line, at.whole, line, whole, (b.z - a.z).units, (@top - a.z).units)
  }

  is_through
}

proof fn same_fraction(a: Int, b: Int, c: Int, d: Int, rise: Int, top: Int) {
  require 0 < a < b and d > 0 and a * d == c * b

  claim 0 < c < d
  claim if rise * a < top * b { rise * c < top * d }
}

// How many meters longer than the straight line the shortest way past the wall is, for a wall that
// crosses that line. It goes over the top, or around either end.
pub fn Wall.detour(self, a: Point, b: Point) -> F64 {
  over = squared_way(@from_top(a), @from_top(b))
  around_from = squared_way(from_end(@from, a), from_end(@from, b))
  around_to = squared_way(from_end(@to, a), from_end(@to, b))
  max(min(over, min(around_from, around_to)).sqrt() / 100.0 - distance(a, b), 0.0)
}

// How many centimeters a point is along the line of a wall's edge, and how many away from it.
data Offset { along: F64, away: F64 }

// The square of the shortest way between two points that touches an edge's line. Unfolded about
// that line, the way is straight.
fn squared_way(a: Offset, b: Offset) -> F64 {
  (across, along) = (a.away + b.away, b.along - a.along)
  across * across + along * along
}

fn from_end(end: Spot, point: Point) -> Offset {
  (x, y) = ((point.x - end.x).units, (point.y - end.y).units)
  Offset { along: F64(point.z.units), away: F64(x * x + y * y).sqrt() }
}

fn Wall.from_top(self, point: Point) -> Offset {
  (wall_x, wall_y) = (F64((@to.x - @from.x).units), F64((@to.y - @from.y).units))
  (x, y) = (F64((point.x - @from.x).units), F64((point.y - @from.y).units))
  rise = F64((@top - point.z).units)
  per_length = 1.0 / (wall_x * wall_x + wall_y * wall_y).sqrt()
  across = (x * wall_y - y * wall_x) * per_length
  along = (x * wall_x + y * wall_y) * per_length
  Offset { along, away: (across * across + rise * rise).sqrt() }
}
