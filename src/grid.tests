import random
import ./random_grids { random_grid }

type Count = Int where 1 <= it <= 12

// Two rows are mixed and then baked, and a third joins them at the end.
fn tart() -> Grid {
  Grid(3, [
    Span { step: 0, first_row: 0, end_row: 2 },
    Span { step: 1, first_row: 0, end_row: 2 },
    Span { step: 2, first_row: 0, end_row: 3 },
  ])
}

test "a row reaches the step that takes it" {
  expect tart().cells.map(cell => (cell.first_column, cell.end_column))
    == [(0, 1), (0, 1), (0, 3), (1, 2), (2, 3), (3, 4)]
}

test "a tall cell stretches only its own rows" {
  expect tart().row_edges([10, 10, 10, 5, 41, 5]) == [0, 20, 41, 51]
}

test "the cells cover the table once over" (seed: u32, rows: Count, steps: Count) {
  var rng = random.new(seed)
  grid = random_grid(edit rng, rows, steps)
  for row in 0..rows {
    for column in 0..grid.column_count {
      expect grid.cells.count(
        cell => cell.first_row <= row < cell.end_row
          and cell.first_column <= column < cell.end_column
      ) == 1
    }
  }
}

test "every cell is tall enough, and the table is no taller" (
  seed: u32,
  rows: Count,
  steps: Count,
) {
  var rng = random.new(seed)
  grid = random_grid(edit rng, rows, steps)
  needs = grid.cells.map(_ => 1 + rng.below(100))
  edges = grid.row_edges(needs)
  for at, cell in grid.cells {
    expect edges[cell.end_row] - edges[cell.first_row] >= needs[at]
  }

  expect edges[rows] == grid.height(needs)
}
