import test_tabs { css, role }
import ../audience { arrows_found, arrows_on_map, attribute, numbers_in, open_theater, skate }
import ../paths { to_the_sun_hat }
import ../rules/turns { Tree, Turn }
import ../saved_as
import ../walkthrough { keep_par_run }

with test_tabs

test "the map marks where she is and where the next prop is" {
  tab = open_theater()
  expect tab.texts(css("#map .here")) == ["Spring"] and tab.texts(css("#map .goal")) == ["Summer"]
  skate(tab, to_the_sun_hat)
  expect tab.texts(css("#map .here")) == ["Summer"] and tab.texts(css("#map .goal")) == ["Winter"]
}

test "an arrow starts at her scene, and points to where a clockwise turn leads" {
  tab = open_theater()
  shaft = numbers_in(attribute(tab, "[aria-label='Oak: Spring to Summer'] .shaft", "d"))
  spring = numbers_in(attribute(tab, "#map .here", "transform"))
  summer = numbers_in(attribute(tab, "#map .goal", "transform"))
  expect (shaft[0] - spring[0]).hypot(shaft[1] - spring[1]) < 36.0
  expect (shaft[4] - summer[0]).hypot(shaft[5] - summer[1]) < 36.0

  // Summer is twice as far to the right of Spring as it is below it.
  tip = numbers_in(attribute(tab, "[aria-label='Oak: Spring to Summer'] .tip", "transform"))
  expect tip[..2] == shaft[4..] and tip[2].is_near(26.6, 0.1)
}

test "each act has its own map" {
  tab = open_theater()
  for (act, scenes, arrows) in [("IV", 12, 18), ("I", 4, 4), ("II", 5, 6), ("III", 6, 12)] {
    tab.click("Act {act}")
    expect (tab.count(css("#map .label")), tab.count(css("#map .arrow"))) == (scenes, arrows)
  }

  expect tab.count(role(:img, "Oak: Winter to Moon")) == 1
}

// Points along an arrow as it's drawn, under five units apart.
fn course(rows: [List<Scene?>], arrow: Arrow) -> List<Vector> {
  (start, bend, end) = curve(position(rows, arrow.from), position(rows, arrow.to))
  steps = ((end - start).length() / 4.0).to_int_clamped(1, 100)
  List.filled_by(steps + 1, i => {
    along = F64(i) / F64(steps)
    start.mix(bend, along).mix(bend.mix(end, along), along)
  })
}

fn is_within_label(offset: Vector, margin: Vector) -> Bool {
  offset.x.abs() < 27.0 + margin.x and offset.y.abs() < 10.5 + margin.y
}

test "on every encore's full map, names and arrows keep clear of each other" {
  set_time_limit(180s)
  for encore in 1..=999 {
    made = encores.setting(encore)
    labels = made.grid.flat_map(row => row.filter_map(it => it)).map(it => position(made.grid, it))
    for i, label in labels {
      expect 36.0 <= label.x <= 284.0 and 14.5 <= label.y <= 145.5
      expect not labels[..i].any(other => is_within_label(other - label, vec2(27.0, 10.5)))
    }

    // A tip reaches three units past its arrow's end, and is nine wide.
    drawn = ink.every_arrow(made.script.stage).map(it => (it, course(made.grid, it)))
    for i, (arrow, points) in drawn {
      expect not points.any(at => labels.any(it => is_within_label(at - it, vec2(3.0, 3.0))))
      for (other, theirs) in drawn[..i] {
        if other == (Arrow { tree: arrow.tree, from: arrow.to, to: arrow.from }) { continue }
        is_clear = points.all(at => theirs.all(it => (at - it).length() > 12.0))
        expect (encore, is_clear) == (encore, true)
      }
    }
  }
}

test "of two arrows that share a line, the first to be inked draws it, and then just one does" {
  tab = open_theater("/#encore-1")
  tab.store(:local, saved_as.encore_ink(1), `{"arrows":[["oak","fair","winter"]]}`)
  expect (tab.count(css("#map .arrow")), tab.count(css("#map .second"))) == (1, 0)
  tab.store(
    :local,
    saved_as.encore_ink(1),
    `{"arrows":[["oak","fair","winter"],["oak","winter","fair"]]}`,
  )
  expect (tab.count(css("#map .arrow")), tab.count(css("#map .second"))) == (2, 1)
}

test "a fully inked map has all of its encore's arrows, and can be read on a laptop and a phone" {
  set_time_limit(120s)
  (encore, count) = each((16, 17), (999, 12))
  stage = encores.setting(encore).script.stage
  tab = open_theater("/#encore-{encore}")

  // These make the playbill as tall as it gets.
  for act in Act.all { keep_par_run(tab, act) }
  tab.store(:local, saved_as.scrapbook, `{"roses":{"year":3}}`)
  tab.store(:local, saved_as.encore_ink(encore), ink.to_text(Set.of(ink.every_arrow(stage))))

  var expected = List<Text>()
  for tree in Tree.all {
    for from in Scene.all {
      to = stage.leads(from, Turn { tree, way: :clockwise })
      if to != from { expected.push("{tree.title}: {from.title} to {to.title}") }
    }
  }

  expect arrows_on_map(tab) == expected.sorted()
  expect arrows_found(tab) == "{count} of {count} arrows found"

  playbill = tab.bounding_box(css("aside"))
  expect playbill.y >= 0.0 and playbill.y + playbill.height <= 800.0 - 12.0
  for (width, height) in [(1280, 800), (390, 844)] {
    tab.resize(width, height)
    expect not tab.overflows_horizontally(css("html"))
    (names, tips) = (tab.bounding_boxes(css("#map text")), tab.bounding_boxes(css("#map .tip")))
    for i, name in names {
      expect name.height >= 12.0 and not (names[..i] + tips).any(it => it.overlaps(name))
    }
  }
}
