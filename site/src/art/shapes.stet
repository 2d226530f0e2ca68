// Outlines for the scissors. They all run clockwise, so that overlapping ones merge.
import math { tau }
import random

// The size of a backdrop.
pub const width: F64 = 960.0
pub const horizon: F64 = 300.0

pub fn oval(x: F64, y: F64, across: F64, down: F64) -> Text {
  half = "a{across} {down} 0 1 1"
  "M{x - across} {y}{half} {across * 2.0} 0{half} {across * -2.0} 0Z"
}

pub fn disc(x: F64, y: F64, radius: F64) -> Text { oval(x, y, radius, radius) }

pub fn block(left: F64, top: F64, across: F64, down: F64) -> Text {
  "M{left} {top}h{across}v{down}h{-across}Z"
}

pub fn polygon(corners: [(F64, F64)]) -> Text {
  "M" + corners.map(((x, y)) => "{x.round_to(1)} {y.round_to(1)}").join("L") + "Z"
}

// A polygon whose corners are given as multiples of `size`, from the point (x, y).
pub fn stencil(x: F64, y: F64, size: F64, corners: [(F64, F64)]) -> Text {
  polygon(corners.map(((across, down)) => (x + across * size, y + down * size)))
}

// A triangle that stands on the point (x, y).
pub fn peak(x: F64, y: F64, half_base: F64, height: F64) -> Text {
  polygon([(x - half_base, y), (x, y - height), (x + half_base, y)])
}

pub fn star(x: F64, y: F64, radius: F64, points: Size = 5, waist: F64 = 0.45) -> Text {
  polygon(List.filled_by(points * 2, i => {
    angle = tau * F64(i) / F64(points * 2)
    reach = if i % 2 == 0 { radius } else { radius * waist }
    (x + reach * angle.sin(), y - reach * angle.cos())
  }))
}

pub fn stick(x: F64, y: F64, to_x: F64, to_y: F64, thickness: F64) -> Text {
  scale = thickness / 2.0 / (to_x - x).hypot(to_y - y)
  (dx, dy) = ((to_y - y) * scale, (x - to_x) * scale)
  polygon([(x + dx, y + dy), (to_x + dx, to_y + dy), (to_x - dx, to_y - dy), (x - dx, y - dy)])
}

// A pointed leaf that grows from (x, y), at an angle in radians from straight up.
pub fn leaf(x: F64, y: F64, length: F64, angle: F64) -> Text {
  (dx, dy) = ((length * angle.sin()).round_to(1), (-length * angle.cos()).round_to(1))
  curve = "a{length * 0.75} {length * 0.75} 0 0 1"
  "M{x} {y}{curve} {dx} {dy}{curve} {-dx} {-dy}Z"
}

pub fn flower(x: F64, y: F64, radius: F64) -> Text {
  around(5, x, y, radius * 0.6, (petal_x, petal_y) => disc(petal_x, petal_y, radius * 0.45))
}

// The top half of a ring.
pub fn arch(x: F64, y: F64, outer: F64, inner: F64) -> Text {
  "M{x - outer} {y}A{outer} {outer} 0 0 1 {x + outer} {y}"
    + "H{x + inner}A{inner} {inner} 0 0 0 {x - inner} {y}Z"
}

pub fn cloud(x: F64, y: F64, size: F64) -> Text {
  (small, large) = (size * 0.5, size * 0.75)
  "M{x - size * 1.3} {y}a{small} {small} 0 0 1 {size * 0.4} {size * -0.8}"
    + "a{large} {large} 0 0 1 {size * 1.4} {size * -0.1}"
    + "a{small} {small} 0 0 1 {size * 0.7} {size * 0.9}Z"
}

pub fn bird(x: F64, y: F64) -> Text { "M{x} {y}q9 -7 14 2q7 -9 16 -4q-10 0 -16 9q-5 -8 -14 -7Z" }

// Rolling ground that fills the backdrop below `y`, give or take `rise`.
pub fn hills(y: F64, rise: F64, wavelength: F64, phase: F64) -> Text {
  ridge = List.filled_by(97, i => {
    x = F64(i) * 10.0
    angle = x * tau / wavelength + phase
    (x, y + rise * (0.7 * angle.sin() + 0.3 * (angle * 1.7 + phase).sin()))
  })

  polygon(ridge + [(width, horizon), (0.0, horizon)])
}

// Shapes that are evenly spaced round a circle.
pub fn around(count: Size, x: F64, y: F64, radius: F64, shape: fn(F64, F64) -> Text) -> Text {
  List
    .filled_by(count, i => {
      angle = tau * F64(i) / F64(count)
      shape((x + radius * angle.sin()).round_to(1), (y - radius * angle.cos()).round_to(1))
    })
    .join("")
}

// A shape at each step from `first` to `last`.
pub fn row(first: F64, last: F64, step: F64, shape: fn(F64) -> Text) -> Text {
  count = ((last - first) / step).to_int_clamped(0, 1000) + 1
  List.filled_by(count, i => shape(first + F64(i) * step)).join("")
}

// Shapes that are strewn right across the stage. Each is given its x, its y and a number from 0 to
// 1 to vary it by. The same arguments always strew them in the same way.
pub fn strew(count: Size, top: F64, bottom: F64, shape: fn(F64, F64, F64) -> Text) -> Text {
  var rng = random.new((top * 31.0 + bottom).to_int_clamped(-100_000, 100_000) + count)
  List
    .filled_by(count, i => {
      x = (F64(i) + rng.float()) * width / F64(count)
      y = top + rng.float() * (bottom - top)
      shape(x.round(), y.round(), F64(rng.below(9)) / 8.0)
    })
    .join("")
}

expect peak(10, 20, 3, 5) == "M7 20L10 15L13 20Z"
expect row(0, 20, 10, x => "[{x}]") == "[0][10][20]"
