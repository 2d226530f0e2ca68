// Each scene's prop, which is drawn from its middle and fits in a square of 50 units.
import ../rules/scenes { Scene }
import ./paper { Piece, cut, ink }
import ./shapes { arch, block, disc, oval, peak, row, star, stick }

pub table of(scene: Scene) -> List<Piece> {
  :spring  => kite
  :summer  => sun_hat
  :autumn  => umbrella
  :winter  => mitten
  :harbor  => anchor
  :reef    => seashell
  :deep    => crown
  :clouds  => feather
  :moon    => gold_star
  :desert  => hourglass
  :volcano => ruby
  :fair    => balloon
}

const kite: List<Piece> = [
  ink("#3a2338", ["M-1 10q2 8 -14 13q18 -2 16 -13Z"]),
  cut("#e23e68", ["M0 -23L16 -9L0 13L-16 -9Z"]),
  ink("#ffd24d", ["M0 -23L16 -9H0ZM0 13L-16 -9H0Z"]),
]

const sun_hat: List<Piece> = [
  cut("#e0a63c", [oval(0, 6, 24, 9)]),
  cut("#f0c05a", [arch(0, -1, 13, 0)]),
  ink("#e8452f", ["M-13 -2H13v5q-13 6 -26 0Z"]),
]

const umbrella: List<Piece> = [
  cut("#5f391f", ["M-1.5 -23h3V16a6 6 0 0 1 -12 0h3a3 3 0 0 0 6 0Z"]),
  cut("#1f8a8a", ["M-22 2a22 21 0 0 1 44 0q-7 -7 -14 0q-8 -7 -16 0q-7 -7 -14 0Z"]),
  ink("#8fd6c8", ["M0 -19q8 8 8 21q-8 -7 -16 0q0 -13 8 -21Z"]),
]

const mitten: List<Piece> = [
  cut("#c92f45", ["M-9 13V-10a12 12 0 0 1 24 0V13Z", stick(-6, 5, -15, -4, 10), disc(-15, -4, 5)]),
  cut("#8fb4e0", [block(-11, 11, 28, 9)]),
  ink("#ffffff", [star(3, -5, 8, points: 6, waist: 0.35)]),
]

const anchor: List<Piece> = [
  cut("#2c4a6e", [
    disc(0, -17, 6),
    block(-2.5, -14, 5, 33),
    block(-10, -8, 20, 4),
    "M-21 2l11 5 -4 2q14 14 28 0l-4 -2 11 -5q0 17 -21 21q-21 -4 -21 -21Z",
  ]),
  ink("#fffaf0", [disc(0, -17, 2.5)]),
]

const seashell: List<Piece> = [
  cut("#e8647c", [block(-9, 11, 18, 7), "M0 17L-21 -1a21 19 0 0 1 42 0Z"]),
  ink("#ffc9bd", [row(-1, 1, 0.5, t => stick(0, 14, t * 17.0, t * t * 11.0 - 17.0, 2))]),
]

const crown: List<Piece> = [
  cut("#eeb01f", ["M-17 15L-21 -12L-9 -1L0 -18L9 -1L21 -12L17 15Z"]),
  ink("#c92f45", [row(-10, 10, 10, x => disc(x, 8, 3))]),
]

const feather: List<Piece> = [
  cut("#3f7fd9", ["M-12 13Q-16 -14 17 -21Q19 -10 13 -2l-7 1 4 4Q2 13 -12 13Z"]),
  ink("#22386b", [stick(-18, 21, 9, -13, 2)]),
]

const gold_star: List<Piece> = [cut("#f2a81d", [star(0, 2, 24)]), ink("#ffe27a", [star(0, 2, 13)])]

const hourglass: List<Piece> = [
  cut("#9fd8dc", ["M-12 -17H12Q12 -6 3 0Q12 6 12 17H-12Q-12 6 -3 0Q-12 -6 -12 -17Z"]),
  ink("#d9822b", [peak(0, 17, 11, 11), "M-8 -9H8L0 0Z"]),
  cut("#7a4a2b", [block(-15, -21, 30, 5), block(-15, 16, 30, 5)]),
]

const ruby: List<Piece> = [
  cut("#c2183c", ["M-12 -15H12L22 -4L0 20L-22 -4Z"]),
  ink("#ff7d8f", ["M-12 -15L-8 -4H-22ZM12 -15L22 -4H8ZM0 -15L8 -4L0 20L-8 -4Z"]),
]

const balloon: List<Piece> = [
  ink("#3a2338", ["M-1 9h2q4 8 -3 15q4 -8 1 -15Z"]),
  cut("#e5304a", [oval(0, -8, 14, 16), peak(0, 12, 4, 7)]),
  ink("#ffffffa0", [oval(-5, -14, 3, 5)]),
]
