// Each scene's obstacle, drawn from the middle of its footprint.
import ../rules/scenes { Scene }
import ./paper { Piece, cut, ink }
import ./shapes { arch, block, cloud, disc, leaf, oval, peak, row, star, stick }

pub table of(scene: Scene) -> List<Piece> {
  :spring  => tulips
  :summer  => beehive
  :autumn  => pumpkin
  :winter  => snowman
  :harbor  => buoy
  :reef    => coral
  :deep    => urchin
  :clouds  => thundercloud
  :moon    => moon_rock
  :desert  => cactus
  :volcano => lava_spout
  :fair    => drum
}

const tulips: List<Piece> = [
  cut("#3f9457", [
    row(-1, 1, 0.5, t => leaf(t * 14.0, -18, 30, t * 0.7)),
    row(-18, 18, 18, x => block(x - 1.0, -52, 2.5, 34)),
  ]),
  cut("#e23e68", [
    row(-18, 18, 18, x => "M{x - 8.0} {x.abs() * 0.4 - 68.0}l5 5 3 -6 3 6 5 -5q2 19 -8 19t-8 -19Z"),
  ]),
  cut("#c4703f", ["M-28 -20H28L23 5Q0 13 -23 5Z"]),
  cut("#db8a55", [block(-31, -25, 62, 9)]),
]

const beehive: List<Piece> = [
  cut("#84542f", [oval(0, 2, 31, 9)]),
  cut("#d1841f", [oval(0, -8, 29, 12)]),
  cut("#e39a28", [oval(0, -22, 27, 11)]),
  cut("#d1841f", [oval(0, -35, 22, 10)]),
  cut("#e39a28", [oval(0, -46, 14, 9)]),
  ink("#ffffff", [oval(-25, -57, 2.5, 4), oval(23, -65, 2.5, 4)]),
  ink("#4a2a1a", [arch(0, 2, 9, 0), oval(-25, -52, 4.5, 3), oval(23, -60, 4.5, 3)]),
]

const pumpkin: List<Piece> = [
  cut("#4f6630", [stick(0, -36, 5, -54, 7), leaf(2, -42, 22, -1.1)]),
  cut("#cc5417", [oval(0, -16, 33, 25)]),
  cut("#e86f1c", [oval(0, -16, 23, 26)]),
  cut("#f68b2c", [oval(0, -16, 10, 26)]),
]

const snowman: List<Piece> = [
  cut("#6b4426", [stick(-12, -36, -36, -50, 3), stick(12, -36, 36, -52, 3)]),
  cut("#ffffff", [oval(0, -11, 28, 21), disc(0, -35, 18), disc(0, -58, 13)]),
  cut("#2f8577", [block(-13, -49, 26, 6), block(4, -47, 7, 18)]),
  ink("#2d2a3e", [
    block(-15, -70, 30, 4), block(-9, -84, 18, 15), disc(-5, -61, 1.7), disc(4, -61, 1.7),
    disc(0, -30, 2), disc(0, -18, 2),
  ]),
  ink("#f07f24", ["M-1 -58v5l-15 -1Z"]),
]

const buoy: List<Piece> = [
  cut("#ffd24d", [disc(0, -62, 8)]),
  cut("#a52c2c", [oval(0, 0, 31, 12)]),
  cut("#d9433b", ["M-22 -2L-9 -57H9L22 -2Q0 8 -22 -2Z"]),
  ink("#fffaf0", ["M-13.5 -38h27l4 17h-35Z"]),
]

const coral: List<Piece> = [
  cut("#c9386b", [
    row(
      -1,
      1,
      0.5,
      t => stick(t * 12.0, 0, t * 28.0, t.abs() * 22.0 - 58.0, 8)
        + disc(t * 28.0, t.abs() * 22.0 - 58.0, 7),
    ),
  ]),
  cut("#ff8a70", [
    row(-1, 1, 1, t => stick(t * 6.0, 0, t * 16.0, -26, 7) + disc(t * 16.0, -26, 6)),
  ]),
  cut("#56739c", [cloud(1, 9, 22)]),
]

const urchin: List<Piece> = [
  cut("#a869d9", [star(0, -22, 38, points: 18, waist: 0.55)]),
  cut("#5e2f96", [disc(0, -22, 20)]),
  ink("#ffe9a0", [disc(-7, -24, 3.5), disc(7, -24, 3.5)]),
]

const thundercloud: List<Piece> = [
  cut("#ffc233", ["M-8 -34H12L4 -18H14L-8 8L-3 -11H-13Z"]),
  cut("#4f4a78", [cloud(2, -34, 26)]),
  cut("#6f6a9c", [cloud(-6, -26, 20)]),
]

const moon_rock: List<Piece> = [
  cut("#66638f", ["M-32 2L-27 -26L-9 -48L15 -42L31 -18L32 3L4 12Z"]),
  ink("#4c4975", ["M15 -42L31 -18L32 3L4 12L12 -14Z", disc(-12, -24, 6), disc(-4, -5, 4)]),
]

const cactus: List<Piece> = [
  cut("#3c8456", [
    "M-11 8V-62a11 11 0 0 1 22 0V8Z",
    "M-10 -16Q-32 -16 -32 -34V-46a6 6 0 0 1 12 0v10q0 7 10 7Z",
    "M10 -38q10 0 10 -7v-10a6 6 0 0 1 12 0V-43Q32 -25 10 -25Z",
  ]),
  ink("#77b577", [block(-5, -62, 2, 66), block(3, -62, 2, 66)]),
  cut("#f2708a", [star(2, -73, 8, points: 7)]),
]

const lava_spout: List<Piece> = [
  cut("#f2622b", [row(-1, 1, 1, t => leaf(0, -22, 48.0 - t.abs() * 14.0, t * 0.6))]),
  ink("#ffcf4a", [leaf(0, -22, 30, 0)]),
  cut("#2b1826", ["M-32 3L-13 -30H13L32 3Q0 17 -32 3Z"]),
  ink("#f2622b", ["M-13 -30H13l4 14 -8 -6 -5 20 -6 -19 -12 9Z"]),
]

const drum: List<Piece> = [
  cut("#d9364a", [block(-29, -36, 58, 36), oval(0, 0, 29, 12)]),
  ink("#ffd24d", [row(-19, 19, 19, x => peak(x, 2, 8, 24))]),
  cut("#fff1d6", [oval(0, -36, 29, 11)]),
  cut("#6b4426", [stick(-4, -37, 22, -58, 3), stick(4, -37, -22, -58, 3)]),
]
