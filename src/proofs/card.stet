// Why the blocks are in the right places. Each banner and each table is a band across the card
// that keeps the rules by itself, and two bands, one above the other, make a band.
part of card

spec fn is_band(steps: [Step], blocks: [Block], top: Int, bottom: Int) -> Bool {
  top <= bottom
    and are_between(blocks, top, bottom)
    and are_apart(blocks)
    and spans_are_exact(steps, blocks)
}

spec fn are_between(blocks: [Block], top: Int, bottom: Int) -> Bool {
  every block in blocks {
    top <= block.area.y and block.area.y + block.area.height <= bottom
  }
}

proof fn bands_stack(steps: [Step], upper: [Block], lower: [Block], middle: Int, bottom: Int) {
  require is_band(steps, upper, 0, middle), is_band(steps, lower, middle, bottom)
  claim is_band(steps, upper + lower, 0, bottom)

  prove every block in upper { spans_exactly(steps, upper + lower, block) }
}

// Says that the blocks are a grid's cells, with these edges.
spec fn are_placed(blocks: [Block], cells: Grid, xs: [Int], ys: [Int], top: Int) -> Bool {
  blocks.size == cells.cells.size
    and cells.has_widths(xs)
    and ys.size == cells.row_count + 1
    and every at, cell in cells.cells {
      area = blocks[at].area
      area.x == margin + xs[cell.first_column]
        and area.x + area.width == margin + xs[cell.end_column]
        and area.y == top + ys[cell.first_row]
        and area.y + area.height == top + ys[cell.end_row]
    }
}

spec fn is_rising(ys: [Int]) -> Bool {
  every lower in 0..ys.size {
    every upper in 0..lower { ys[upper] < ys[lower] }
  }
}

proof fn cells_are_apart(blocks: [Block], cells: Grid, xs: [Int], ys: [Int], top: Int) {
  require are_placed(blocks, cells, xs, ys, top), is_rising(ys)
  claim every later in 0..blocks.size {
    every earlier in 0..later {
      not blocks[earlier].area.is_level_with(blocks[later].area)
        or blocks[earlier].area.is_left_of(blocks[later].area)
    }
  } by {
    if cells.cells[earlier].shares_a_row(cells.cells[later]) {
      grid.earlier_is_left(cells, xs, earlier, later)
    }
  }
}

proof fn a_run_is_beside(blocks: [Block], rows: [Input], span: Span, area: Area, end: Int) {
  require span.first_row <= span.end_row <= rows.size, 0 <= end <= blocks.size
  require every at, block in blocks {
    if span.first_row <= at < span.end_row {
      block.subject == Subject.row(rows[at]) and block.area.is_level_with(area)
    } else {
      not (block.subject is some(:row(_)) and block.area.is_level_with(area))
    }
  }

  claim rows_beside(blocks[..end], area) == rows[min(span.first_row, end)..min(span.end_row, end)]

  if end > 0 { a_run_is_beside(blocks, rows, span, area, end - 1) }
}

// Says that the blocks are about the panel's rows, and then its steps.
spec fn are_about(blocks: [Block], panel: Panel) -> Bool {
  blocks.size == panel.rows.size + panel.spans.size
    and every at, block in blocks { block.subject == panel.subject(at) }
}

proof fn a_step_is_exact(
  steps: [Step],
  panel: Panel,
  blocks: [Block],
  cells: Grid,
  xs: [Int],
  ys: [Int],
  top: Int,
  at: Int,
) {
  require are_placed(blocks, cells, xs, ys, top), is_rising(ys), are_about(blocks, panel)
  require is_grid_of(cells, steps, panel), panel.rows.size <= at < blocks.size
  claim spans_exactly(steps, blocks, blocks[at])

  span = panel.spans[at - panel.rows.size]

  cells_are_apart(blocks, cells, xs, ys, top)
  a_run_is_beside(blocks, panel.rows, span, blocks[at].area, blocks.size)
}

proof fn a_table_is_a_band(
  steps: [Step],
  panel: Panel,
  blocks: [Block],
  cells: Grid,
  xs: [Int],
  ys: [Int],
  top: Int,
) {
  require are_placed(blocks, cells, xs, ys, top),
    are_about(blocks, panel),
    is_grid_of(cells, steps, panel)
  require ys[0] == 0, every cell in cells.cells { ys[cell.first_row] < ys[cell.end_row] }
  claim is_band(steps, blocks, top, top + ys[cells.row_count])

  cells_are_apart(blocks, cells, xs, ys, top)
  prove every at in panel.rows.size..blocks.size { spans_exactly(steps, blocks, blocks[at]) } by {
    a_step_is_exact(steps, panel, blocks, cells, xs, ys, top, at)
  }
}

proof fn a_table_has_each_cell(panel: Panel, blocks: [Block], subject: Subject, end: Int) {
  require are_about(blocks, panel), 0 <= end <= blocks.size
  claim blocks_for(blocks[..end], subject) == cells_for(
    panel.rows[..min(end, panel.rows.size)],
    panel.spans[..max(end - panel.rows.size, 0)],
    subject,
  )

  if end > 0 { a_table_has_each_cell(panel, blocks, subject, end - 1) }
}
