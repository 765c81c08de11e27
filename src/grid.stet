// Gives each of a panel's cells its columns, and each row its height.
import ./panels { Span }

// A cell reaches right as far as `parent`, the cell of the step that it goes into.
pub data Cell {
  first_row: Int,
  end_row: Int,
  first_column: Int,
  end_column: Int,
  parent: Int? = none,
}

// There's a cell for each row, and then one for each span, so every cell comes before its parent.
pub data Grid { cells: List<Cell>, row_count: Size, column_count: Size }

// Puts each step in the first column after everything that goes into it.
pub fn Grid.new(row_count: Size, spans: [Span]) -> Grid {
  var cells = List.filled_by(row_count, row => Cell {
    first_row: row,
    end_row: row + 1,
    first_column: 0,
    end_column: 1,
  })

  // For a row that begins a cell, the rightmost such cell so far.
  var rightmost = List.filled_by(row_count, row => row)
  for span in spans {
    var children = List<Int>(), column = 0, row: Int = span.first_row
    while row < span.end_row {
      child = rightmost[row]
      children.push(child)
      column = max(column, cells[child].end_column)
      row = cells[child].end_row
    }

    index = cells.size
    for child in children {
      cells[child].end_column = column
      cells[child].parent = index
    }

    rightmost[span.first_row] = index
    cells.push(Cell {
      first_row: span.first_row,
      end_row: span.end_row,
      first_column: column,
      end_column: column + 1,
    })
  }

  column_count = cells[cells.size - 1].end_column
  Grid { cells, row_count, column_count }
}

// Returns the least height of the table, given the height that each cell's text needs.
pub fn Grid.height(self, needs: [Int]) -> Int { @heights(needs)[@cells.size - 1] }

// Returns the least height of each cell, which has to reach past all that goes into it.
pub fn Grid.heights(self, needs: [Int]) -> List<Int> {
  var heights = List.filled(@cells.size, 0)
  for at, cell in @cells {
    heights[at] = max(heights[at], needs[at])
    if cell.parent is some(parent) { heights[parent] += heights[at] }
  }

  heights
}

// Returns the top of each row, and then the bottom of the last. A cell that needs more than its
// rows give it shares the difference among them.
pub fn Grid.row_edges(self, needs: [Int]) -> List<Int> {
  var heights = List.filled(@row_count, 0)
  for at, cell in @cells {
    var missing = needs[at] - heights[cell.first_row..cell.end_row].sum()
    if missing <= 0 { continue }
    for row in cell.first_row..cell.end_row {
      extra = missing / (cell.end_row - row)
      heights[row] += extra
      missing -= extra
    }
  }

  var edges: List<Int> = [0]
  for row, height in heights { edges.push(edges[row] + height) }
  edges
}
