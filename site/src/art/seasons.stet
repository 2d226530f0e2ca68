// The four seasons' backdrops, which show the same farm through the year.
import ./paper { Piece, cut, ink }
import ./shapes {
  arch, bird, block, cloud, disc, flower, hills, leaf, peak, row, star, stick, strew,
}

pub fn spring() -> List<Piece> {
  distance = [
    ink("#dcf2e6", [hills(140, 16, 700, 2)]),
    cut("#f29aa5", [arch(800, 250, 160, 146)]),
    cut("#f9e08c", [arch(800, 250, 146, 132)]),
    cut("#9cc9ee", [arch(800, 250, 132, 118)]),
    cut("#ffffff", [cloud(150, 105, 36), cloud(670, 170, 28), cloud(880, 90, 22)]),
    cut("#aedb9f", [far_hills()]),
  ]
  foreground = [
    cut("#86c680", [near_hills()]),
    cut("#7a5238", [orchard((x, y) => block(x - 2.0, y, 4, 38))]),
    cut("#fbcfdb", [orchard((x, y) => flower(x, y, 22))]),
    cut("#5fae6e", [bank()]),
    cut("#ffffff", [strew(26, 276, 294, (x, y, _) => flower(x, y, 5))]),
    cut("#ffe066", [strew(19, 278, 294, (x, y, _) => flower(x, y, 5))]),
  ]
  distance + farm("#e2778a", "#6aa3c4") + foreground
}

pub fn summer() -> List<Piece> {
  distance = [
    ink("#7cc6ec", [hills(140, 16, 700, 2)]),
    cut("#ffb833", [star(830, 105, 68, points: 16, waist: 0.72)]),
    cut("#ffe066", [disc(830, 105, 41)]),
    cut("#ffffff", [cloud(130, 115, 28), bird(215, 70), bird(255, 95)]),
    cut("#62ad58", [far_hills()]),
  ]
  foreground = [
    cut("#edbb45", [near_hills()]),
    cut("#7a5238", [orchard((x, y) => block(x - 2.0, y, 4, 38))]),
    cut("#2c7a45", [orchard((x, y) => flower(x, y, 24) + disc(x, y, 9))]),
    cut("#d4962c", [bank(), strew(90, 280, 292, (x, y, t) => leaf(x, y, 20, t - 0.5))]),
    cut("#3f8a43", [
      strew(13, 246, 270, (x, y, _) => stick(x, y, x, 300, 3) + leaf(x, 292, 18, 1)),
    ]),
    cut("#ffd21f", [strew(13, 246, 270, (x, y, _) => star(x, y, 15, points: 12, waist: 0.62))]),
    ink("#6b3d1e", [strew(13, 246, 270, (x, y, _) => disc(x, y, 6))]),
  ]
  distance + farm("#d6452f", "#2f6f9e") + foreground
}

pub fn autumn() -> List<Piece> {
  distance = [
    ink("#f8c886", [hills(120, 16, 700, 2)]),
    cut("#fdeab8", [disc(820, 185, 62)]),
    ink("#6e2c4f", [row(90, 210, 30, x => bird(x, 125.0 - (x - 150.0).abs() * 0.7))]),
    cut("#e58a5c", [cloud(730, 120, 28), cloud(890, 150, 22)]),
    cut("#b8674a", [far_hills()]),
  ]
  foreground = [
    cut("#96452f", [near_hills()]),
    cut("#4d2a26", [orchard((x, y) => block(x - 2.0, y, 4, 38))]),
    cut("#f0a22e", [orchard((x, y) => leaf(x, y + 20.0, 56, 0))]),
    cut("#6b3030", [bank()]),
    cut("#e57c2b", [strew(44, 282, 294, (x, y, t) => leaf(x, y, 13, t * 4.0 - 2.0))]),
  ]
  distance + farm("#6e2c4f", "#ffd24d") + foreground
}

pub fn winter() -> List<Piece> {
  distance = [
    ink("#7186b8", [hills(130, 16, 700, 2)]),
    ink("#fdf6d8", [strew(26, 30, 160, (x, y, t) => star(x, y, 3.0 + t * 3.0, points: 4))]),
    cut("#fdf6d8", ["M826 138a38 38 0 1 1 14 -72a38 38 0 0 0 -14 72Z"]),
    cut("#a9bde0", [far_hills()]),
  ]
  foreground = [
    cut("#d3e0f4", [near_hills()]),
    cut("#27555e", [orchard(fir)]),
    ink("#ffffff", [orchard((x, y) => peak(x, y - 18.0, 9, 16))]),
    cut("#ffffff", [bank()]),
  ]
  distance + farm("#ffffff", "#ffc233") + foreground
}

fn far_hills() -> Text { hills(208, 26, 520, 2.6) }

fn near_hills() -> Text { hills(250, 14, 400, 0.5) }

fn bank() -> Text { hills(280, 6, 190, 1) }

fn orchard(tree: fn(F64, F64) -> Text) -> Text {
  [
    tree(50, 228), tree(290, 222), tree(345, 232), tree(590, 224), tree(850, 230), tree(905, 224),
  ].join("")
}

fn fir(x: F64, y: F64) -> Text {
  peak(x, y - 4.0, 17, 30) + peak(x, y + 18.0, 23, 36) + peak(x, y + 40.0, 29, 40)
}

// A windmill on the left, and a cottage on the right.
fn farm(roof: Literal, window: Literal) -> List<Piece> {
  [
    cut("#f6e7cb", ["M148 250l9 -82h26l9 82Z", block(680, 204, 66, 50), block(726, 174, 9, 24)]),
    cut(roof, [peak(170, 170, 19, 22), "M672 208l16 -26h50l16 26Z"]),
    ink(window, [block(165, 212, 10, 15), row(690, 726, 18, x => block(x, 216, 10, 12))]),
    cut("#8a6248", [stick(134, 136, 206, 208, 9), stick(206, 136, 134, 208, 9)]),
    ink("#f6e7cb", [disc(170, 172, 4)]),
  ]
}
