// The backdrops on the sea and under it.
import ./paper { Piece, cut, ink }
import ./shapes {
  arch, bird, block, cloud, disc, hills, leaf, oval, peak, polygon, row, stencil, stick, strew,
}

pub fn harbor() -> List<Piece> {
  [
    ink("#fbd6b4", [hills(125, 12, 800, 1)]),
    cut("#fff3d1", [disc(480, 205, 66)]),
    cut("#ffffff", [bird(400, 100), bird(440, 76), bird(540, 112), cloud(110, 120, 26)]),
    cut("#6fb2c2", [waves(212, 40)]),
    ink("#fff3d188", [polygon([(850, 108), (960, 80), (960, 140)])]),
    cut("#fffaf0", ["M828 236l9 -114h26l9 114Z"]),
    cut("#ffd24d", [block(840, 100, 20, 20)]),
    cut("#d9433b", [
      peak(850, 101, 17, 20),
      block(832, 119, 36, 6),
      "M835 146h30l2 22h-34ZM832 190h36l2 22h-40Z",
    ]),
    cut("#5d5666", [cloud(850, 262, 34), cloud(900, 262, 28)]),
    cut("#fffaf0", [sails(120, 232, 34), sails(570, 236, 22)]),
    cut("#a8402f", [hull(120, 232, 34), hull(570, 236, 22)]),
    cut("#4692ac", [waves(244, 60)]),
    cut("#2b7393", [waves(270, 80)]),
  ]
}

pub fn reef() -> List<Piece> {
  [
    ink("#2aa7bd", [hills(150, 14, 300, 0)]),
    ink("#ffffff22", [row(40, 900, 170, x => "M{x} 0h46l-10 300h-110Z")]),
    cut("#1d86a6", [hills(232, 26, 330, 4), strew(11, 130, 190, (x, y, _) => kelp(x, y))]),
    cut("#ffd24d", [strew(9, 90, 220, (x, y, t) => fish(x, y, 10.0 + t * 6.0))]),
    cut("#ff7f50", [strew(5, 130, 230, (x, y, _) => fish(x, y, 22))]),
    ink("#ffffff", [
      strew(5, 130, 230, (x, y, _) => oval(x, y, 3, 12) + disc(x + 13.0, y - 2.0, 2)),
    ]),
    cut("#3fae79", [strew(14, 200, 250, (x, y, _) => kelp(x, y))]),
    cut("#e8647c", [
      strew(7, 280, 286, (x, y, _) => row(-1, 1, 0.5, angle => leaf(x, y, 44, angle))),
    ]),
    cut("#f6dfa4", [hills(282, 7, 210, 2)]),
  ]
}

pub fn deep() -> List<Piece> {
  [
    ink("#0f2b57", [hills(120, 18, 420, 3)]),
    cut("#3769a3", [
      "M380 150q10 -46 80 -42t100 30q18 0 22 -32q12 10 10 24q16 -6 30 2q-26 8 -32 22q-40 44 -130 40q-78 -4 -80 -44Z",
    ]),
    ink("#9cc4e6", ["M382 160q60 14 140 29q-30 7 -62 5q-68 -4 -78 -34Z", disc(418, 146, 3)]),
    cut("#0a1d40", [hills(250, 26, 380, 1), strew(12, 150, 230, (x, y, _) => kelp(x, y))]),
    cut("#4c3f5c", [
      "M770 224l160 26 -26 46h-110Z",
      stick(842, 240, 864, 120, 6),
      stick(826, 146, 894, 160, 4),
    ]),
    ink("#ffd95e", [row(812, 884, 24, x => disc(x, 120.0 + x * 0.16, 4))]),
    cut("#f39ad0", [jellyfish(100, 150), jellyfish(150, 205), jellyfish(640, 215)]),
    ink("#8ff5e0", [strew(50, 40, 270, (x, y, t) => disc(x, y, 1.0 + t))]),
    cut("#1a4672", [hills(284, 7, 170, 0)]),
  ]
}

fn waves(y: F64, length: F64) -> Text {
  crests = row(length, 960, length, _ => "q{length / 2.0} {length / 3.0} {length} 0")
  "M0 {y}{crests}V300H0Z"
}

fn hull(x: F64, y: F64, size: F64) -> Text {
  stencil(x, y, size, [(-1.3, 0), (1.4, 0), (0.9, 0.7), (-0.9, 0.7)])
}

fn sails(x: F64, y: F64, size: F64) -> Text {
  stencil(x, y, size, [(0, -2.6), (1.2, -0.15), (0, -0.15)])
    + stencil(x, y, size, [(-0.15, -2.1), (-0.15, -0.15), (-1.1, -0.15)])
}

fn kelp(x: F64, top: F64) -> Text {
  half = (300.0 - top) / 2.0
  "M{x} 300q-16 {-half / 2.0} -2 {-half}t4 {-half}q20 {half / 2.0} 8 {half}t0 {half}Z"
}

fn fish(x: F64, y: F64, size: F64) -> Text {
  oval(x, y, size, size * 0.55) + stencil(x, y, size, [(-0.7, 0), (-1.6, 0.6), (-1.6, -0.6)])
}

fn jellyfish(x: F64, y: F64) -> Text {
  arch(x, y, 20, 0) + row(x - 13.0, x + 11.0, 8, left => "M{left} {y}h3q5 16 -2 36q2 -18 -1 -36Z")
}
