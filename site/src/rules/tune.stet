// The nearest tree is the drum of a music box, and she's its crank. Each circle plays the tune
// once, so circling backward plays it backward. A note is in semitones above middle C.
import math { tau }
import ./grove { Grove }
import ./rink { Point }
import ./scenes { Scene }

const major_tune: List<Int> = [0, 4, 7, 12, 9, 7, 16, 14, 12, 9, 7, 2]
const minor_tune: List<Int> = [0, 3, 7, 12, 10, 7, 15, 14, 12, 10, 7, 2]

// Which of the drum's pins she's at, counting clockwise from the seam.
pub fn pin_at(grove: Grove, point: Point) -> Int? {
  offset =
    try grove.trunks.map(trunk => point.units() - trunk.foot.units()).min_by(it => it.length())
  share = (offset.x.atan2(-offset.y) / tau).floor_mod(1.0)
  (share * F64(major_tune.size)).to_int_clamped(0, major_tune.size - 1)
}

pub fn note(scene: Scene, pin: Int) -> Int {
  is_minor = scene is :autumn | :winter | :deep | :moon | :desert | :volcano
  keynote(scene) + if is_minor { minor_tune[pin] } else { major_tune[pin] }
}

table keynote(scene: Scene) -> Int {
  :deep or :volcano  => -3
  :summer or :harbor => 0
  :autumn or :desert => 2
  :reef or :fair     => 5
  :spring or :clouds => 7
  :winter or :moon   => 9
}
