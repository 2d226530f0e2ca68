// Convex polygons, and cutting them with straight lines.
import vectors { vec2 }
import ./rink { Vector }

// A length or an area that's smaller than this is only a rounding error.
pub const sliver = 1e-6

// The corners run clockwise on the screen.
pub data Polygon { corners: List<Vector> }

pub fn rectangle(width: F64, height: F64) -> Polygon {
  Polygon { corners: [vec2(0.0, 0.0), vec2(width, 0.0), vec2(width, height), vec2(0.0, height)] }
}

pub fn Polygon.edges(self) -> List<(Vector, Vector)> {
  List.filled_by(@corners.size, i => (@corners[i], @corners[(i + 1) % @corners.size]))
}

pub fn Polygon.area(self) -> F64 { @edges().sum(((from, to)) => from.cross(to)) / 2.0 }

pub fn Polygon.is_empty(self) -> Bool { @corners.size < 3 or @area() < sliver }

// Cuts along a line through `origin`, square to `direction`, and keeps the side that it points to.
pub fn Polygon.part_facing(self, direction: Vector, origin: Vector) -> Polygon {
  var corners = List<Vector>()
  for i, from in @corners {
    to = @corners[(i + 1) % @corners.size]
    (start, end) = ((from - origin).dot(direction), (to - origin).dot(direction))
    if start >= 0.0 { corners.push(from) }
    if start * end < 0.0 { corners.push(from.mix(to, start / (start - end))) }
  }

  Polygon { corners }
}

// Its least and greatest x at this y, or none if it has no width there.
pub fn Polygon.extent_at(self, y: F64) -> (F64, F64)? {
  crossings = @edges()
    .filter(((from, to)) => (from.y <= y) != (to.y <= y))
    .map(((from, to)) => from.mix(to, (y - from.y) / (to.y - from.y)).x)
  (left, right) = (try crossings.min(), try crossings.max())
  if right - left < sliver { none } else { (left, right) }
}

pub fn Polygon.edge_with(self, neighbor: Polygon) -> (Vector, Vector)? {
  @edges().first_where(((from, to)) => {
    not is_same(from, to) and neighbor.has_corner(from) and neighbor.has_corner(to)
  })
}

fn Polygon.has_corner(self, at: Vector) -> Bool { @corners.any(corner => is_same(corner, at)) }

fn is_same(a: Vector, b: Vector) -> Bool { (a - b).length() < sliver }

test "a cut across a square leaves a triangle" {
  triangle = rectangle(4.0, 4.0).part_facing(vec2(1.0, -1.0), vec2(2.0, 0.0))
  expect triangle.corners == [vec2(2.0, 0.0), vec2(4.0, 0.0), vec2(4.0, 2.0)]
  expect triangle.area() == 2.0
  expect triangle.extent_at(1.0) == (3.0, 4.0)
  expect triangle.extent_at(3.0) is none
}
