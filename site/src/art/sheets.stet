// Each scene's backdrop, and the pattern that's printed on its ice.
import ../rules/scenes { Scene }
import ./land
import ./paper { Piece, ink }
import ./sea
import ./seasons
import ./shapes { arch, cloud, disc, flower, leaf, oval, row, star, strew }
import ./sky

pub table backdrop(scene: Scene) -> List<Piece> {
  :spring  => seasons.spring()
  :summer  => seasons.summer()
  :autumn  => seasons.autumn()
  :winter  => seasons.winter()
  :harbor  => sea.harbor()
  :reef    => sea.reef()
  :deep    => sea.deep()
  :clouds  => sky.clouds()
  :moon    => sky.moon()
  :desert  => land.desert()
  :volcano => land.volcano()
  :fair    => land.fair()
}

pub fn ice_pattern(scene: Scene) -> List<Piece> {
  motifs = strew(44, 322, 625, (x, y, variety) => motif(scene, x, y, variety))
  [ink(motif_color(scene), [motifs]), ink("#ffffff30", [gleams(scene)])]
}

// The more slippery the ice, the more it gleams.
fn gleams(scene: Scene) -> Text {
  count = Int(scene.ice) * 4
  strew(count, 380, 630, (x, y, _) => "M{x} {y}l70 -60h22l-70 60ZM{x + 32.0} {y}l70 -60h6l-70 60Z")
}

fn motif(scene: Scene, x: F64, y: F64, variety: F64) -> Text {
  size = 6.0 + variety * 5.0
  match scene {
    :spring => flower(x, y, size)
    :summer => leaf(x, y, size, -0.7) + leaf(x, y, size + 4.0, 0) + leaf(x, y, size, 0.7)
    :autumn => leaf(x, y, size + 8.0, x)
    :winter => star(x, y, size + 2.0, points: 6, waist: 0.3)
    :harbor | :desert => "M{x} {y}q12 -8 24 0t24 0q-12 12 -24 3t-24 -3Z"
    :reef | :fair => star(x, y, size)
    :deep => arch(x, y, size, size - 2.5)
    :clouds => cloud(x, y, size + 2.0)
    :moon => oval(x, y, size * 1.6, size * 0.6)
    :volcano => "M{x} {y}l12 -7 9 5 18 -8 -17 12 -10 -5Z"
  }
}

table motif_color(scene: Scene) -> Literal {
  :spring or :winter or :harbor => "#ffffffa0"
  :summer or :desert            => "#c98a2c55"
  :autumn                       => "#b8402a50"
  :volcano                      => "#ff7a2e90"
  :clouds or :moon              => "#5d4a9c24"
  :reef or :deep or :fair       => "#ffffff40"
}

// What drifts through the air.
pub fn weather(scene: Scene) -> List<Piece> {
  match scene {
    :spring => [flurry("#f59ab5", (x, y, _) => leaf(x, y, 10, x))]
    :autumn => [flurry("#c7442a", (x, y, _) => leaf(x, y, 15, x))]
    :winter => [flurry("#ffffff", (x, y, size) => disc(x, y, 2.5 + size * 2.0))]
    :reef | :deep => [flurry("#ffffff50", (x, y, size) => disc(x, y, 3.0 + size * 4.0))]
    :volcano => [flurry("#ffb12e", (x, y, size) => disc(x, y, 1.5 + size))]
    else => []
  }
}

// It repeats every 320 units, which is how far the style sheet slides it before starting over.
fn flurry(color: Literal, flake: fn(F64, F64, F64) -> Text) -> Piece {
  ink(color, [
    strew(16, 0, 320, (x, y, size) => row(-320, 640, 320, drop => flake(x, y + drop, size))),
  ])
}
