// The twelve scenes. Each is the same place in whichever act it appears.
import ./rink { Point, point }

// Grip is how quickly the ice lets her change speed or direction, as a rate per second.
pub table Ice | grip: F64 {
  rough       | 7.0
  smooth      | 3.6
  slick       | 2.0
  glassy      | 1.1
}

pub table Scene | title: Str | whereabouts: Str | ice: Ice | prop: Str   | obstacle: Str {
  spring        | "Spring"   | "in Spring"      | :smooth  | "kite"      | "tub of tulips"
  summer        | "Summer"   | "in Summer"      | :rough   | "sun hat"   | "beehive"
  autumn        | "Autumn"   | "in Autumn"      | :slick   | "umbrella"  | "pumpkin"
  winter        | "Winter"   | "in Winter"      | :glassy  | "mitten"    | "snowman"
  harbor        | "Harbor"   | "in the Harbor"  | :smooth  | "anchor"    | "buoy"
  reef          | "Reef"     | "on the Reef"    | :slick   | "seashell"  | "clump of coral"
  deep          | "Deep"     | "in the Deep"    | :slick   | "crown"     | "sea urchin"
  clouds        | "Clouds"   | "in the Clouds"  | :slick   | "feather"   | "thundercloud"
  moon          | "Moon"     | "on the Moon"    | :glassy  | "star"      | "moon rock"
  desert        | "Desert"   | "in the Desert"  | :rough   | "hourglass" | "cactus"
  volcano       | "Volcano"  | "at the Volcano" | :rough   | "ruby"      | "lava spout"
  fair          | "Fair"     | "at the Fair"    | :smooth  | "balloon"   | "drum"
}

// Where the scene's prop waits.
pub fn Scene.prop_spot(self) -> Point {
  (x, y) = prop_units(self)
  point(x, y)
}

pub fn Scene.obstacle_spots(self) -> List<Point> {
  obstacle_units(self).map(((x, y)) => point(x, y))
}

table prop_units(scene: Scene) -> (F64, F64) {
  :spring  => (120, 190)
  :summer  => (810, 110)
  :autumn  => (130, 400)
  :winter  => (850, 400)
  :harbor  => (600, 80)
  :reef    => (850, 190)
  :deep    => (110, 420)
  :clouds  => (850, 420)
  :moon    => (370, 80)
  :desert  => (590, 470)
  :volcano => (110, 110)
  :fair    => (850, 100)
}

// Trees stand at x = 250, 480 or 710, and these keep well clear of their seams.
table obstacle_units(scene: Scene) -> List<(F64, F64)> {
  :spring  => [(150, 60), (130, 440), (820, 400)]
  :summer  => [(620, 50), (870, 290), (110, 260), (640, 470)]
  :autumn  => [(150, 240), (290, 440), (340, 70), (810, 150), (740, 440)]
  :winter  => [(800, 250), (690, 440), (620, 70), (150, 130), (230, 440)]
  :harbor  => [(110, 130), (860, 150), (140, 460), (830, 450), (380, 50)]
  :reef    => [(370, 60), (600, 70), (860, 340), (90, 300), (400, 480)]
  :deep    => [(110, 250), (290, 470), (380, 60), (620, 470), (860, 140)]
  :clouds  => [(860, 240), (660, 470), (590, 60), (100, 150), (260, 470)]
  :moon    => [(570, 60), (110, 110), (860, 150), (800, 460), (420, 470), (100, 420)]
  :desert  => [(370, 60), (430, 460), (750, 460), (860, 130), (90, 230)]
  :volcano => [(90, 280), (370, 50), (600, 60), (870, 300), (590, 470), (240, 470)]
  :fair    => [(870, 270), (600, 50), (110, 110), (150, 450), (790, 470)]
}
