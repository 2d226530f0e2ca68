// The theater's front. Its opening runs from (0, 0) to (960, 635).
import ./paper { Piece, cut, ink }
import ./shapes { arch, block, disc, flower, leaf, oval, row, star, stick }

const gold: Literal = "#e2b655"
const dark_gold: Literal = "#b3822f"
const cream: Literal = "#f8efd9"
const teal: Literal = "#1f5560"
const red: Literal = "#a82639"
const dark_red: Literal = "#7d1a2e"

// The left curtain, tied back. The right one is its mirror image, as are the others below.
pub const drape: List<Piece> = [
  cut(red, ["M-2 0H84Q74 150 14 236Q30 300 24 372Q10 380 -2 374Z"]),
  ink(dark_red, [
    row(20, 64, 22, x => "M{x} 0h8Q{x} 150 6 234Q{x - 6.0} 130 {x} 0Z"),
    "M6 240q12 70 8 136h-6Z",
  ]),
  cut(gold, [stick(-4, 226, 19, 238, 7), leaf(17, 238, 30, 3.1)]),
]

pub const closed_curtain: List<Piece> = [
  cut(red, [block(0, 0, 481, 636)]),
  ink(dark_red, [row(20, 460, 44, x => oval(x, 318, 7, 318))]),
  ink(gold, [block(0, 608, 481, 8)]),
]

pub const column: List<Piece> = [
  cut(teal, [block(-50, -10, 50, 650)]),
  cut(cream, [block(-40, 30, 30, 560)]),
  ink("#d9c9a3", [row(-35, -17, 9, x => block(x, 40, 2.5, 540))]),
  cut(gold, [
    block(-3, 0, 4, 636),
    block(-46, 2, 42, 10),
    row(-1, 1, 0.5, t => leaf(-25, 46, 34, t * 0.7)),
    block(-44, 584, 38, 9),
    block(-47, 597, 44, 38),
  ]),
  ink(dark_gold, [flower(-25, 616, 12)]),
]

pub const pediment: List<Piece> = [
  cut(gold, [row(40, 920, 80, x => oval(x, 0, 42, 23))]),
  ink(red, [row(40, 920, 80, x => oval(x, -3, 41, 21))]),
  ink(dark_red, [row(40, 920, 80, x => oval(x, -6, 31, 14))]),
  cut(teal, [block(-50, -44, 1060, 44)]),
  cut(gold, [block(-50, -48, 1060, 6), block(-50, -4, 1060, 5), ornaments(-23, 240)]),
  cut(gold, ["M246 -6q-22 -20 4 -42Q480 -90 710 -48q26 22 4 42Q480 22 246 -6Z"]),
  ink(cream, ["M254 -12q-14 -14 2 -30Q480 -82 704 -42q16 16 2 30Q480 14 254 -12Z"]),
]

pub const apron: List<Piece> = [
  ink("#fff3c45c", [row(60, 900, 120, x => arch(x, 636, 22, 0))]),
  cut(dark_gold, [row(60, 900, 120, x => arch(x, 636, 11, 0))]),
  cut(teal, [block(-50, 634, 1060, 66)]),
  cut(gold, [
    block(-50, 634, 1060, 6), block(-50, 695, 1060, 5), ornaments(668, 300),
    block(326, 646, 308, 43),
  ]),
  ink(cream, [block(330, 650, 300, 35)]),
]

// Stars between pairs of leaves, from each end as far in as `reach`.
fn ornaments(y: F64, reach: F64) -> Text {
  row(-14, reach - 20.0, 72, x => ornament(x, y) + ornament(960.0 - x, y))
}

fn ornament(x: F64, y: F64) -> Text {
  star(x, y, 9, points: 4) + leaf(x + 11.0, y, 18, 1.57) + leaf(x - 11.0, y, 18, -1.57)
}
