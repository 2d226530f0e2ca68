fn one_turn_each(panels: Size) -> List<Size> { List.filled(panels, 1) }

test "the panels grow until another row or column wouldn't fit" {
  // Four columns of 300 and two bends of 23 fill the width.
  expect fit(one_turn_each(8), 1246, 540) == Rows { columns: 4, panel_width: 300 }
  expect fit(one_turn_each(43), 1246, 540) == Rows { columns: 11, panel_width: 110 }

  // Here it's the height that stops them, at 160 for a picture and three lines of 18.
  expect fit(one_turn_each(2), 1246, 214) == Rows { columns: 2, panel_width: 240 }
}

test "a long list of turns takes room from the pictures" {
  expect fit([1, 12], 1246, 214).panel_width == 186
}

test "if they can't all fit, they share the width and stay at least 80 pixels wide" {
  expect fit(one_turn_each(43), 382, 540) == Rows { columns: 4, panel_width: 88 }
  expect fit(one_turn_each(400), 1246, 540) == Rows { columns: 15, panel_width: 81 }
  expect fit(one_turn_each(43), 0, 0) == Rows { columns: 1, panel_width: 80 }
}

test "the rows wind back and forth" {
  rows = Rows { columns: 3, panel_width: 80 }
  expect List.filled_by(7, i => (rows.cell(i).row, rows.cell(i).column))
    == [(0, 0), (0, 1), (0, 2), (1, 2), (1, 1), (1, 0), (2, 0)]
}
