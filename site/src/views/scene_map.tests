import test_tabs { css, role }
import ../audience { attribute, numbers_in, open_theater, skate }

with test_tabs

test "the map marks where she is and where the next prop is" {
  tab = open_theater()
  expect tab.texts(css("#map .here")) == ["Spring"] and tab.texts(css("#map .goal")) == ["Summer"]
  skate(tab, [(380, 160), (810, 110)])
  expect tab.texts(css("#map .here")) == ["Summer"] and tab.texts(css("#map .goal")) == ["Winter"]
}

test "an arrow starts at her scene, and points to where a clockwise turn leads" {
  tab = open_theater()
  shaft = numbers_in(attribute(tab, "[aria-label='Oak: Spring to Summer'] .shaft", "d"))
  spring = numbers_in(attribute(tab, "#map .here", "transform"))
  summer = numbers_in(attribute(tab, "#map .goal", "transform"))
  expect (shaft[0] - spring[0]).hypot(shaft[1] - spring[1]) < 36.0
  expect (shaft[4] - summer[0]).hypot(shaft[5] - summer[1]) < 36.0

  // Summer is twice as far to the right of Spring as it is below it.
  tip = numbers_in(attribute(tab, "[aria-label='Oak: Spring to Summer'] .tip", "transform"))
  expect tip[..2] == shaft[4..] and tip[2].is_near(26.6, 0.1)
}

test "each act has its own map" {
  tab = open_theater()
  for (act, scenes, arrows) in [("IV", 12, 18), ("I", 4, 4), ("II", 5, 6), ("III", 6, 12)] {
    tab.click("Act {act}")
    expect (tab.count(css("#map .label")), tab.count(css("#map .arrow"))) == (scenes, arrows)
  }

  expect tab.count(role(:img, "Oak: Winter to Moon")) == 1
}
