// Outlines for the scissors. They all run clockwise, so that overlapping ones merge.

pub fn oval(x: F64, y: F64, across: F64, down: F64) -> Text {
  half = "a{across} {down} 0 1 1"
  "M{x - across} {y}{half} {across * 2.0} 0{half} {across * -2.0} 0Z"
}

pub fn disc(x: F64, y: F64, radius: F64) -> Text { oval(x, y, radius, radius) }

pub fn block(left: F64, top: F64, width: F64, height: F64) -> Text {
  "M{left} {top}h{width}v{height}h{-width}Z"
}
