// Gives each of a panel's cells its columns, and each row its height.
import ./panels { Span, are_nested }

// A cell reaches right as far as `parent`, the cell of the step that it goes into.
pub data Cell {
  first_row: Int,
  end_row: Int,
  first_column: Int,
  end_column: Int,
  parent: Int? = none,
}

// There's a cell for each row, and then one for each span, so every cell comes before its parent.
pub type Grid {
  pub readonly cells: List<Cell>,
  pub readonly row_count: Size,
  pub readonly column_count: Size,
}
  claim begins_with_rows(@cells, @row_count)
  claim is_tree(@cells)

spec fn begins_with_rows(cells: [Cell], row_count: Int) -> Bool {
  row_count <= cells.size and every at, cell in cells {
    0 <= cell.first_row < cell.end_row <= row_count
      and (at >= row_count or (cell.first_row == at and cell.end_row == at + 1))
  }
}

pub spec fn Cell.shares_a_row(self, other: Cell) -> Bool {
  @first_row < other.end_row and other.first_row < @end_row
}

spec fn Cell.is_within(self, other: Cell) -> Bool {
  other.first_row <= @first_row and @end_row <= other.end_row
}

// Says that each cell ends where its parent begins, and that no later cell in its rows comes before
// that parent.
spec fn is_tree(cells: [Cell]) -> Bool {
  every at, cell in cells {
    next = cell.parent else cells.size
    at < next <= cells.size
      and (cell.parent is none
        or (next < cells.size
          and cell.is_within(cells[next])
          and cell.end_column == cells[next].first_column))
      and every later in at + 1..cells.size {
        not cell.shares_a_row(cells[later]) or (next <= later and cell.is_within(cells[later]))
      }
  }
}

// Says that the cells after the rows have the rows of these spans.
pub spec fn has_spans(cells: [Cell], row_count: Size, spans: [Span]) -> Bool {
  cells.size == row_count + spans.size and every at in row_count..cells.size {
    cells[at].first_row == spans[at - row_count].first_row
      and cells[at].end_row == spans[at - row_count].end_row
  }
}

// Puts each step in the first column after everything that goes into it.
pub fn Grid.new(row_count: Size, spans: [Span]) -> Grid {
  proved require are_nested(spans, row_count)
  claim result.row_count == row_count and has_spans(result.cells, row_count, spans)

  var cells = List.filled_by(row_count, row => Cell {
    first_row: row,
    end_row: row + 1,
    first_column: 0,
    end_column: 1,
  })

  // For a row that begins a cell, the rightmost such cell so far.
  var rightmost = List.filled_by(row_count, row => row)
  for at, span in spans {
    invariant begins_with_rows(cells, row_count) and has_spans(cells, row_count, spans[..at])

    // The cells so far are already trees, whose roots in this span become its children.
    invariant is_tree(cells) and are_rightmost(rightmost, cells) and rightmost.size == row_count

    children = children_of(span, cells, rightmost)
    rightmost[span.first_row] = cells.size
    add_parent(edit cells, span, children)
  }

  column_count = cells[cells.size - 1].end_column
  Grid { cells, row_count, column_count }
}

spec fn are_rightmost(rightmost: [Int], cells: [Cell]) -> Bool {
  (every row, at in rightmost { 0 <= at < cells.size and cells[at].first_row == row })
    and every at, cell in cells {
      0 <= cell.first_row < cell.end_row <= rightmost.size and at <= rightmost[cell.first_row]
    }
}

spec fn is_between_cells(row: Int, cells: [Cell]) -> Bool {
  every cell in cells { not cell.first_row < row < cell.end_row }
}

// Says that `children` has just the cells in these rows that have no parent yet.
spec fn are_children(children: [Int], cells: [Cell], first_row: Int, end_row: Int) -> Bool {
  (every at in children { 0 <= at < cells.size }) and every at, cell in cells {
    children.has(at) == (cell.parent is none and first_row <= cell.first_row < end_row)
  }
}

fn children_of(span: Span, cells: [Cell], rightmost: [Int]) -> List<Int> {
  proved require is_tree(cells) and are_rightmost(rightmost, cells)
  proved require span.first_row < span.end_row
  proved require is_between_cells(span.first_row, cells) and is_between_cells(span.end_row, cells)
  claim are_children(result, cells, span.first_row, span.end_row)

  var children = List<Int>(), row: Int = span.first_row
  while row < span.end_row {
    // No cell crosses the top of this row, so the rightmost that begins there has no parent.
    invariant span.first_row <= row <= span.end_row and is_between_cells(row, cells)

    child = rightmost[row]
    children.push(child)
    row = cells[child].end_row
  }

  children
}

spec fn has_same_rows(cells: [Cell], before: [Cell]) -> Bool {
  before.size <= cells.size and every at, cell in before {
    cells[at].first_row == cell.first_row and cells[at].end_row == cell.end_row
  }
}

fn add_parent(edit cells: List<Cell>, span: Span, children: [Int]) {
  proved require is_tree(cells) and are_children(children, cells, span.first_row, span.end_row)
  proved require every cell in cells { cell.first_row < cell.end_row }
  proved require is_between_cells(span.first_row, cells) and is_between_cells(span.end_row, cells)
  claim is_tree(cells) and cells.size == (old cells).size + 1 and has_same_rows(cells, old cells)
  claim cells.last() is some(last)
    and last.first_row == span.first_row
    and last.end_row == span.end_row

  index = cells.size
  column = children.map(child => cells[child].end_column).max() else panic("a span has some rows")
  for done, child in children {
    invariant cells.size == index and every at, cell in old cells {
      cells[at]
        == if children[..done].has(at) {
          Cell { ..cell, end_column: column, parent: index }
        } else {
          cell
        }
    }

    cells[child].end_column = column
    cells[child].parent = index
  }

  cells.push(Cell {
    first_row: span.first_row,
    end_row: span.end_row,
    first_column: column,
    end_column: column + 1,
  })
}

// Says that each cell has some width, if the columns have these edges.
pub spec fn Grid.has_widths(self, xs: [Int]) -> Bool {
  every cell in @cells {
    0 <= cell.first_column < xs.size
      and 0 <= cell.end_column < xs.size
      and xs[cell.first_column] < xs[cell.end_column]
  }
}

// No cell covers another: of two that share a row, the earlier is wholly to the left.
pub proof fn earlier_is_left(grid: Grid, xs: [Int], earlier: Int, later: Int) {
  require grid.has_widths(xs), 0 <= earlier < later < grid.cells.size
  require grid.cells[earlier].shares_a_row(grid.cells[later])
  decreases later - earlier
  claim xs[grid.cells[earlier].end_column] <= xs[grid.cells[later].first_column]

  if grid.cells[earlier].parent is some(parent) and parent < later {
    earlier_is_left(grid, xs, parent, later)
  }
}

// Returns the least height of the table, given the height that each cell's text needs.
pub fn Grid.height(self, needs: [Int]) -> Int { @heights(needs)[@cells.size - 1] }

// Returns the least height of each cell, which has to reach past all that goes into it.
pub fn Grid.heights(self, needs: [Int]) -> List<Int> {
  var heights = List.filled(@cells.size, 0)
  for at, cell in @cells {
    heights[at] = max(heights[at], needs[at])
    if cell.parent is some(parent) { heights[parent] += heights[at] }
  }

  heights
}

// Returns the top of each row, and then the bottom of the last. A cell that needs more than its
// rows give it shares the difference among them.
pub fn Grid.row_edges(self, needs: [Int]) -> List<Int> {
  require needs.size == @cells.size
  claim result.size == @row_count + 1 and result[0] == 0
  claim every at, cell in @cells { result[cell.end_row] - result[cell.first_row] >= needs[at] }

  var heights = List.filled(@row_count, 0)
  for at, cell in @cells {
    invariant every done in 0..at {
      heights[@cells[done].first_row..@cells[done].end_row].sum() >= needs[done]
    }

    stretch(edit heights, cell, needs[at])
  }

  var edges: List<Int> = [0]
  for row, height in heights {
    invariant edges.size == row + 1 and every at, edge in edges { edge == heights[..at].sum() }

    edges.push(edges[row] + height)
  }

  edges
}

fn stretch(edit heights: List<Int>, cell: Cell, need: Int) {
  proved require 0 <= cell.first_row < cell.end_row <= heights.size
  claim has_grown(heights, old heights) and heights[cell.first_row..cell.end_row].sum() >= need

  var missing = need - heights[cell.first_row..cell.end_row].sum()
  if missing <= 0 { return }
  for row in cell.first_row..cell.end_row {
    invariant has_grown(heights, old heights)
      and missing >= 0
      and (row < cell.end_row or missing == 0)
    invariant heights[cell.first_row..cell.end_row].sum() + missing == need

    extra = missing / (cell.end_row - row)
    heights[row] += extra
    missing -= extra
  }
}

// Says that no run of rows is shorter than it was.
spec fn has_grown(heights: [Int], before: [Int]) -> Bool {
  heights.size == before.size and every end in 0..=before.size {
    every first in 0..end { heights[first..end].sum() >= before[first..end].sum() }
  }
}
