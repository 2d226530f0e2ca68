// The backdrops above the ground.
import ./paper { Piece, cut, ink }
import ./shapes { block, cloud, disc, hills, oval, peak, row, star, stencil, strew }

pub fn clouds() -> List<Piece> {
  [
    ink("#c3c6f5", [hills(110, 14, 640, 0)]),
    ink("#f3d3ea", [hills(180, 14, 560, 3)]),
    cut("#fffaf0", [
      block(430, 170, 100, 80), block(416, 146, 26, 100), block(518, 146, 26, 100),
      block(465, 112, 30, 70),
    ]),
    cut("#8a6fd0", [
      peak(429, 147, 19, 36), peak(531, 147, 19, 36), peak(480, 113, 22, 46),
      oval(480, 226, 13, 26), oval(480, 140, 4, 8),
    ]),
    cut("#dcc9f2", [
      strew(13, 258, 280, (x, y, t) => cloud(x, y, 36.0 + t * 12.0)),
      block(0, 255, 960, 45),
    ]),
    cut("#ef7b45", [balloon(115, 130, 36), balloon(855, 150, 28)]),
    ink("#ffe9b0", [oval(115, 130, 13, 36), oval(855, 150, 10, 28)]),
    cut("#ffffff", [row(0, 960, 64, x => cloud(x, 300, 28.0 + x.sin() * 5.0))]),
  ]
}

pub fn moon() -> List<Piece> {
  [
    ink("#272259", [hills(140, 40, 1100, 0)]),
    ink("#fdf6d8", [strew(70, 20, 230, (x, y, t) => star(x, y, 2.0 + t * t * 5.0, points: 4))]),
    cut("#4a9be0", [disc(480, 125, 52)]),
    ink("#74c67a", [
      "M446 92q22 -18 36 -6t-8 26 6 24 -10 32q-16 -14 -14 -32t-10 -44ZM504 100q24 4 25 30t-14 26q-2 -18 -14 -24t3 -32Z",
    ]),
    cut("#eaa96b", [disc(120, 130, 22), oval(120, 130, 44, 5)]),
    cut("#5d5a8c", [hills(244, 24, 170, 2)]),
    cut("#e8452f", ["M826 268q0 -26 14 -34h28q14 8 14 34l-16 -10h-24Z"]),
    cut("#fffaf0", ["M842 258q-16 -62 12 -104q28 42 12 104Z"]),
    ink("#4a9be0", [disc(854, 202, 8)]),
    cut("#8a87ad", [hills(274, 8, 260, 0)]),
    ink("#6d6a96", [strew(14, 284, 292, (x, y, t) => oval(x, y, 10.0 + t * 10.0, 3))]),
  ]
}

fn balloon(x: F64, y: F64, size: F64) -> Text {
  disc(x, y, size)
    + stencil(x, y, size, [(-0.8, 0.6), (0.8, 0.6), (0.2, 1.35), (-0.2, 1.35)])
    + stencil(x, y, size, [(-0.25, 1.5), (0.25, 1.5), (0.2, 1.85), (-0.2, 1.85)])
}
