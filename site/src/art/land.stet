// The backdrops of the lands beyond the farm.
import ./paper { Piece, cut, ink }
import ./shapes { arch, around, block, cloud, disc, hills, leaf, oval, peak, row, star, stick }

pub fn desert() -> List<Piece> {
  [
    ink("#fce3a4", [arch(480, 300, 250, 0)]),
    cut("#f2703d", [disc(560, 135, 44)]),
    cut("#e5a656", [peak(450, 260, 130, 150), peak(585, 260, 84, 92)]),
    ink("#bd7a3e", ["M450 110l89 103 -40 47h-14ZM585 168l84 92h-62Z"]),
    cut("#d98d4a", [hills(242, 16, 460, 1)]),
    cut("#7a4a2b", [stick(100, 290, 118, 170, 8), stick(868, 290, 850, 185, 8)]),
    cut("#4f8a4b", [
      row(-2, 2, 0.8, angle => leaf(118, 170, 52, angle) + leaf(850, 185, 46, angle)),
    ]),
    cut("#ebb36a", [hills(278, 11, 330, 4)]),
  ]
}

pub fn volcano() -> List<Piece> {
  [
    ink("#7d2433", [hills(110, 22, 500, 2)]),
    ink("#bd3f30", [hills(190, 18, 380, 0)]),
    cut("#5c4552", [cloud(440, 82, 36), cloud(540, 66, 30), cloud(120, 130, 24)]),
    cut("#ffb12e", [row(-1, 1, 0.5, angle => leaf(480, 140, 66, angle))]),
    cut("#3f2333", [peak(110, 300, 170, 130), peak(850, 300, 190, 160)]),
    cut("#2b1826", ["M270 300q130 -60 176 -170h68q46 110 176 170Z"]),
    cut("#f2622b", [
      "M446 130h68l22 46q-14 6 -22 -16q-8 30 4 78q-20 8 -26 -66q-12 36 -24 -6q-10 60 -34 56q20 -40 4 -74Z",
    ]),
    cut("#ff8f2e", [hills(280, 6, 150, 1)]),
    cut("#33202b", [hills(290, 7, 70, 0)]),
  ]
}

pub fn fair() -> List<Piece> {
  [
    ink("#553088", [hills(160, 18, 600, 1)]),
    ink("#ffd24d", [
      star(110, 130, 40, points: 14, waist: 0.15),
      around(14, 110, 130, 48, (x, y) => disc(x, y, 2)),
    ]),
    cut("#e9d5f5", [
      around(10, 845, 180, 78, (x, y) => stick(845, 180, x, y, 3)),
      around(50, 845, 180, 78, (x, y) => disc(x, y, 2.5)),
      stick(845, 180, 805, 295, 6),
      stick(845, 180, 885, 295, 6),
    ]),
    cut("#f2708a", [around(10, 845, 186, 78, (x, y) => oval(x, y, 11, 8)), disc(845, 180, 9)]),
    cut("#fff1d6", [block(380, 200, 200, 95), peak(480, 204, 116, 90), block(70, 245, 90, 50)]),
    ink("#d9364a", [
      row(380, 560, 45, x => block(x, 204, 20, 91)),
      row(364, 564, 66, x => "M480 114L{x + 34.0} 204H{x}Z"),
      peak(115, 247, 56, 42),
    ]),
    cut("#ffc233", [peak(480, 295, 26, 72), "M479 116v-34l28 9 -26 9v16Z"]),
    cut("#2a1a52", [hills(288, 5, 220, 0)]),
    cut("#ffe28a", [row(10, 950, 20, x => disc(x, 42.0 + 34.0 * (x / 76.4).sin().abs(), 4))]),
  ]
}
