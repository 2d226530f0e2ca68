// How the strip winds back and forth to fill a box, when it's seen end to end. Sizes are in pixels.

const narrowest_panel = 80

// A caption has a line for the scene, and then one for every three turns.
const turns_per_line = 3

pub data Rows { columns: Int, panel_width: Int } where columns >= 1

// `turns` has the number that each panel lists.
pub fn fit(turns: [Size], width: Size, height: Size) -> Rows {
  claim result.panel_width >= 80

  // It never has to scroll sideways, unless the box is too narrow for even one panel.
  claim if width >= 110 { result.width() <= width }

  // The panels are as large as fit, and it only scrolls down if no size does.
  claim every size in 80..=width {
    if at_size(size, turns.size, width).fits(turns, width, height) {
      result.fits(turns, width, height) and size <= result.panel_width
    }
  }

  for size in reverse narrowest_panel..=width {
    rows = at_size(size, turns.size, width)
    if rows.fits(turns, width, height) { return rows }
  }

  // It has to scroll, so the most columns that there's room for share the width.
  var rows = at_size(narrowest_panel, turns.size, width)
  while Rows { ..rows, panel_width: rows.panel_width + 1 }.width() <= width {
    rows.panel_width += 1
  }

  rows
}

fn at_size(panel_width: Int, panels: Size, width: Size) -> Rows {
  room = (width - 2 * line_for(panel_width)) / panel_width
  Rows { columns: max(min(room, panels), 1), panel_width }
}

// The height of a line of a caption. The style sheet makes the other sizes from it.
pub fn Rows.line(self) -> Int { line_for(@panel_width) }

fn line_for(panel_width: Int) -> Int { max(panel_width / 13, 15) }

// The paper bends round at each side, in the width of a line.
fn Rows.width(self) -> Int { @columns * @panel_width + 2 * @line() }

// A row's margins and the gap below it come to one more line.
fn Rows.height(self, turns: [Size]) -> Int {
  picture = (@panel_width * 2).ceil_div(3)
  turns.chunks(@columns)
    .list()
    .sum(row => picture + @line() * (2 + (row.max() else 0).ceil_div(turns_per_line)))
}

fn Rows.fits(self, turns: [Size], width: Size, height: Size) -> Bool {
  @width() <= width and @height(turns) <= height
}

// Every other row runs from right to left.
pub data Cell { row: Int, column: Int, is_backward: Bool }

pub fn Rows.cell(self, panel: Size) -> Cell {
  claim 0 <= result.column < @columns and result.row == panel / @columns

  (row, along) = (panel / @columns, panel % @columns)
  is_backward = row % 2 == 1
  Cell { row, column: if is_backward { @columns - 1 - along } else { along }, is_backward }
}

// Each panel is beside the one before it, the way that its row runs, or else right below it.
pub proof fn is_unbroken(rows: Rows, panel: Size, next: Size) {
  require next == panel + 1

  spec (here, there) = (rows.cell(panel), rows.cell(next))
  claim if there.row == here.row {
    there.column == here.column + if here.is_backward { -1 } else { 1 }
  } else {
    there.row == here.row + 1
      and there.column == here.column
      and there.is_backward != here.is_backward
  }
}
