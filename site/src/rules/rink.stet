// Places on the ice. x runs from left to right, and y from the backdrop toward the audience.
import vectors { Vec2, vec2 }

// Sizes and speeds are in units, each of which is drawn about a pixel wide.
pub const width = 960
pub const depth = 540

// A position is a whole number of grains, so that which side of a tree she passed is worked out
// exactly, and comes out the same on the way back.
pub const grains_per_unit = 100

pub type Vector = Vec2<F64>
pub type Across = Int where 0 <= it <= width * grains_per_unit
pub type Down = Int where 0 <= it <= depth * grains_per_unit
pub type Radius = Int where 0 <= it <= depth

pub data Point { x: Across, y: Down }

// The point on the ice that's nearest to these units.
pub fn point(x: F64, y: F64) -> Point {
  claim if 0.0 <= x <= 960.0 { (F64(result.x) - x * 100.0).abs() <= 0.51 }
  claim if 0.0 <= y <= 540.0 { (F64(result.y) - y * 100.0).abs() <= 0.51 }

  Point {
    x: (x * grains_per_unit).round().to_int_clamped(0, width * grains_per_unit),
    y: (y * grains_per_unit).round().to_int_clamped(0, depth * grains_per_unit),
  }
}

pub fn Point.units(self) -> Vector { vec2(F64(@x), F64(@y)) / F64(grains_per_unit) }

pub fn Point.is_within(self, reach: Radius, other: Point) -> Bool {
  spec grains = reach * grains_per_unit
  claim if result {
    (@x - other.x).abs() < grains and (@y - other.y).abs() < grains
  }

  claim if (@x - other.x).abs() + (@y - other.y).abs() < grains { result }

  (across, down) = (@x - other.x, @y - other.y)
  limit = reach * grains_per_unit
  prove if across.abs() + down.abs() < limit {
    (across.abs() + down.abs()) * (across.abs() + down.abs()) < limit * limit
  }

  prove across.abs() * down.abs() >= 0
  across * across + down * down < limit * limit
}

// The straight distance, rounded down.
pub fn Point.grains_to(self, other: Point) -> Int {
  spec squared = (@x - other.x) * (@x - other.x) + (@y - other.y) * (@y - other.y)
  claim result >= 0 and result * result <= squared < (result + 1) * (result + 1)

  (across, down) = (@x - other.x, @y - other.y)
  (across * across + down * down).isqrt()
}

expect point(3.0, 0.0).grains_to(point(0.0, 4.0)) == 500
expect point(1.234, -5.0) == Point { x: 123, y: 0 }
expect point(3.0, 3.99).is_within(5, point(0.0, 0.0))
expect not point(3.0, 4.0).is_within(5, point(0.0, 0.0))
