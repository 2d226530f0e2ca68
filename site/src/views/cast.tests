import test_tabs { css, wait }
import ../audience {
  attribute, is_near, numbers_in, open_theater, press_ice, scene_on_placard, skate, theater,
}
import ../paths { to_the_sun_hat }

with test_tabs

const beehives = css("[data-thing=beehive]")

test "a beehive that she sees past the trunk stops her when she gets there" {
  tab = open_theater()
  skate(tab, [(300, 160)])
  expect tab.count(beehives) == 2
  skate(tab, [(520, 160), (870, 290)])
  expect not is_near(tab, 870, 290, within: 45.5)
}

test "from in front of the trunk the same spot is empty, and she skates onto it" {
  tab = open_theater()
  skate(tab, [(480, 400)])
  expect tab.count(beehives) == 0
  skate(tab, [(870, 290)])
  expect is_near(tab, 870, 290, within: 8.0)
}

test "the wipe cuts through a thing where it crosses the ice that the thing stands on" {
  tab = open_theater()

  // From here the trunk is in line with the middle of the beehive at (620, 50).
  skate(tab, [(380, 410)])
  band = numbers_in(attribute(tab, "[data-thing=beehive] clipPath path", "d"))
  expect band[0] == 575.0 and (band[0] + band[2]).is_near(620.0, 3.0)
}

test "the tub of tulips that's cut at the start of Act IV has the wipe's paper edge" {
  tab = open_theater()
  tab.click("Act IV")

  // From her entrance, the birch is in line with x = 146.5 on the tub at (150, 60).
  edge = css("[data-cut='tub of tulips'] .wipe")
  expect tab.count(edge) == 1
  expect numbers_in(tab.attribute(edge, "d") else "")[0] == 146.5
}

test "a prop leaves the ice when it's fetched" {
  tab = open_theater()
  expect tab.count(css("[data-thing='sun hat'] .next")) == 1
  expect tab.texts(css("[data-thing=kite] text")) == ["4"]
  skate(tab, to_the_sun_hat)
  expect tab.count(css("[data-thing='sun hat']")) == 0
}

test "pressing a prop fetches it, though it floats above its spot" {
  tab = open_theater()
  skate(tab, [(380, 160), (700, 130), (710, 30)])

  // This is the ice that's drawn behind the sun hat, and is out of arm's length from it.
  skate(tab, [(810, 40)])
  expect tab.texts(css("#props .fetched")) == ["Summer"]
}

test "pressing where a prop would float, while it's out of sight, sends her to the ice there" {
  tab = open_theater()

  // From here she sees a sliver of Summer, but not its sun hat.
  skate(tab, [(380, 410)])
  expect tab.count(beehives) == 1 and tab.count(css("[data-thing='sun hat']")) == 0
  skate(tab, [(810, 40)])
  expect is_near(tab, 810, 40, within: 8.0)
}

test "pressing a prop fetches it, though only its edge shows past the trunk" {
  tab = open_theater()

  // From here the wipe cuts the sun hat at x = 796, short of its middle.
  skate(tab, [(315, 338), (787, 50)])
  wait(2s)
  expect tab.texts(css("#props .fetched")) == ["Summer"]
}

test "a click goes by what's drawn as it's let go, though it began on a prop" {
  tab = open_theater()
  skate(tab, [(315, 310)])

  // She slides down until the sun hat is wiped away, and Summer's ice is under the pointer.
  tab.key_down("down")
  press_ice(tab, 810, 45)
  wait(300ms)
  tab.key_up("down")
  tab.pointer_up()
  wait(6s)
  expect scene_on_placard(tab) == "Summer" and is_near(tab, 810, 45, within: 25.0)
}

test "pressing the backdrop sends her to the ice at its foot, in the scene that it shows" {
  tab = open_theater()

  // From here the backdrop shows Summer as far as x = 740, and then Spring.
  skate(tab, [(380, 360)])
  tab.point_at(theater, 850, 150)
  tab.pointer_down()
  wait(4s)
  expect scene_on_placard(tab) == "Spring" and is_near(tab, 850, 20, within: 8.0)
}
