import test_tabs { BrowserTab, css }
import ../audience { attribute, drawn_y, numbers_in, open_theater, skate, theater }

with test_tabs

// The stretches of the backdrop that a scene's sheet is clipped to, to the nearest ten units.
fn backdrop_of(tab: BrowserTab, scene: Scene) -> List<(F64, F64)> {
  sheet = ".sheet[data-scene={scene.name}]"
  if tab.count(css(sheet)) == 0 { return [] }
  clip = attribute(tab, sheet, "clip-path").replace("url(", "").replace(")", "")
  bands = attribute(tab, "{clip} path", "d")
    .split('M')
    .list()
    .filter(shape => shape.has('h'))
    .map(shape => numbers_in(shape))
  bands.map(band => (nearest_ten(band[0]), nearest_ten(band[0] + band[2])))
}

fn nearest_ten(x: F64) -> F64 { (x / 10.0).round() * 10.0 }

test "spring wipes into summer along the bark, and circling backward undoes it" {
  set_time_limit(120s)
  tab = open_theater()
  skate(tab, [(380, 360)])
  expect backdrop_of(tab, :summer) == [(480, 740)]
  expect backdrop_of(tab, :spring) == [(0, 480), (740, 960)]
  expect numbers_in(attribute(tab, "#theater > .wipe", "d")).map(nearest_ten)
    == [480, 460, 740, 300, 0]

  skate(tab, [(380, 160), (580, 160), (580, 360)])
  expect backdrop_of(tab, :summer) == [(0, 220), (480, 960)]
  expect backdrop_of(tab, :spring) == [(220, 480)]

  skate(tab, [(580, 160), (380, 160), (380, 360)])
  expect backdrop_of(tab, :summer) == [(480, 740)]
  expect backdrop_of(tab, :autumn) == []
}

test "her tracks are left in the scene where she made them" {
  tab = open_theater()
  skate(tab, [(380, 160), (580, 160)])
  in_spring = numbers_in(attribute(tab, "[data-scene=spring] .tracks", "d")).map(nearest_ten)
  in_summer = numbers_in(attribute(tab, "[data-scene=summer] .tracks", "d")).map(nearest_ten)
  expect (in_spring[0], in_spring[in_spring.size - 2]) == (300, 480)
  expect in_summer[0] == 480 and in_summer[in_summer.size - 2] >= 570.0
}

test "summer's ice is the wedge that she sees behind the trunk, with its own footprints" {
  tab = open_theater()

  // From (300, 280), her line past the trunk at (480, 260) meets the boards at y = 206.7.
  wedge = attribute(tab, "#window-{Int(Scene.summer)} path", "d").cut('Z').0
  corners = wedge[1..].split('L').list().sorted()
  expect corners == ["480 300", "480 461.2", "960 300", "960 428.1"]
  expect tab.count(css("[data-scene=summer] ellipse")) == 4
  expect tab.count(css("[data-scene=summer] ellipse[transform='translate(620 331)']")) == 1
}

// The browser finds what's under the pointer by the same clipping that it paints with, so this goes
// by the style sheets too.
fn sheets_under(tab: BrowserTab, x: F64, y: F64) -> List<Scene> {
  tab.point_at(theater, x, y)
  Scene.all.filter(scene => tab.count(css(".sheet[data-scene={scene.name}]:hover")) == 1)
}

test "the browser cuts each sheet, so she sees Spring in front of the oak and Summer behind it" {
  tab = open_theater()
  expect sheets_under(tab, 300, drawn_y(450)) == [:spring]
  expect sheets_under(tab, 680, drawn_y(450)) == [:spring]
  expect sheets_under(tab, 700, drawn_y(150)) == [:summer]

  // These are on the backdrop.
  expect sheets_under(tab, 200, 250) == [:spring]
  expect sheets_under(tab, 750, 250) == [:summer]
}
