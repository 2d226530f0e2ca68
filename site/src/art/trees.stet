// The trees. A trunk is drawn from its foot, and is tall and wide enough to hide its whole seam.
import math
import ../rules/turns { Tree }
import ./colors { Colors }
import ./paper { Piece, cut, ink }
import ./shapes { disc, flower, leaf, oval, row }

pub fn trunk(tree: Tree, height: F64) -> List<Piece> {
  (bark, marks) = match tree {
    :oak => (cut("#84542f", bole(height)), ink("#5f391f", furrows(height)))
    :birch => (cut("#f6f1e4", bole(height)), ink("#3d3843", dashes(height)))
    :willow => (cut("#5d6b45", bole(height)), ink("#3f4c30", twists(height)))
  }

  shading = ink("#1e0e2826", ["M7 {-height}H15L18 -46Q19 -14 31 4Q22 11 11 12Q9 -20 9 -46Z"])
  [ink("#1e0e2830", [oval(4, 4, 37, 16)]), bark, marks, shading]
}

fn bole(height: F64) -> List<Text> {
  fork = 190.0 - height
  [
    "M-15 {-height}H15L18 -46Q19 -14 31 4Q18 13 0 13T-31 4Q-19 -14 -18 -46Z",
    "M-10 {fork}q-48 -26 -60 -72l-32 -22 3 -5 27 16 -4 -47h7q4 74 59 104Z",
    "M10 {fork - 46.0}q46 -24 54 -92h7l-5 44 30 -20 3 5 -36 27q-14 38 -53 62Z",
  ]
}

// One mark at each step up the trunk, which is given its y and a side that alternates.
fn up_the_trunk(height: F64, step: F64, mark: fn(F64, F64) -> Text) -> List<Text> {
  count = (height / step).to_int_clamped(0, 100)
  List.filled_by(count, i => mark(-12.0 - F64(i) * step, if i % 2 == 0 { -1.0 } else { 1.0 }))
}

fn furrows(height: F64) -> List<Text> {
  up_the_trunk(height, 34, (y, side) => "M{side * 6.0 + y.sin() * 3.0} {y}q-4 -24 0 -50q1 26 0 50Z")
}

fn dashes(height: F64) -> List<Text> {
  up_the_trunk(height, 24, (y, side) => oval(side * 7.0, y, 6.0 + y.sin() * 2.0, 1.8))
}

fn twists(height: F64) -> List<Text> {
  up_the_trunk(height, 38, (y, _) => "M-15 {y}q6 -30 29 -44q-18 18 -29 44Z")
}

// A crown is drawn from the top of its trunk.
pub fn crown(tree: Tree, papers: Colors) -> List<Piece> {
  match tree {
    :oak => [
      cut(papers.shade, [billow(116, 104)]),
      cut(papers.leaf, [billow(88, 70)]),
      cut(papers.accent, [garland(12, 122, 118, blossom), garland(8, 76, 72, blossom)]),
    ]
    :birch => [
      cut(papers.shade, [oval(0, 20, 92, 104), garland(17, 86, 100, outward_leaf)]),
      cut(papers.leaf, [garland(12, 60, 68, outward_leaf), garland(8, 28, 30, outward_leaf)]),
      cut(papers.accent, [garland(8, 84, 108, (x, y) => oval(x, y, 3, 7))]),
    ]
    :willow => [
      cut(papers.shade, [oval(0, 24, 108, 56), row(-99, 99, 18, x => frond(x, 160))]),
      cut(papers.leaf, [oval(0, 14, 96, 40), row(-90, 90, 20, x => frond(x, 112))]),
    ]
  }
}

// Shapes along the lower half of an oval.
fn garland(count: Size, across: F64, down: F64, shape: fn(F64, F64) -> Text) -> Text {
  row(0, F64(count - 1), 1, i => {
    angle = math.pi * i / F64(count - 1)
    shape((across * angle.cos()).round(), (14.0 + down * angle.sin()).round())
  })
}

fn billow(across: F64, down: F64) -> Text {
  oval(0, 14, across, down) + garland(9, across, down, (x, y) => disc(x, y, across / 3.6))
}

fn blossom(x: F64, y: F64) -> Text { flower(x, y, 6) }

fn outward_leaf(x: F64, y: F64) -> Text { leaf(x, y, 36, x.atan2(-y - 40.0)) }

fn frond(x: F64, length: F64) -> Text {
  bottom = length - x.abs() * 0.4 + x.sin() * 14.0
  row(30, bottom, 17, y => leaf(x, y, 26, math.pi + (y + x).sin() * 0.25))
}
