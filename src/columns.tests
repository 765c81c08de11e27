import random
import ./panels { Span }
import ./random_grids { random_grid }

type Few = Int where 1 <= it <= 5
type Count = Int where 1 <= it <= 10

// Gives each cell up to four shapes, whose widths are multiples of `unit`.
fn random_table(seed: u32, rows: Size, steps: Size, unit: Int) -> Table {
  var rng = random.new(seed)
  grid = random_grid(edit rng, rows, steps)
  shapes = grid.cells.map(_ => {
    var width = 0, height = 10 + rng.below(60)
    List.filled_by(1 + rng.below(4), _ => {
      width += unit * (1 + rng.below(3))
      height -= rng.below(height)
      Shape { width, height }
    })
  })

  Table(grid, shapes)
}

fn height_at(panel: Table, edges: [Int]) -> Int? { panel.grid.height(try panel.needs(edges)) }

fn edges_for(panel: Table, width: Int) -> List<Int> {
  var budget = Budget {}
  panel.choose_edges(width, edit budget)
}

// One row, then a step with few words, and then one with many.
fn lopsided() -> Table {
  Table(
    Grid(1, [
      Span { step: 0, first_row: 0, end_row: 1 },
      Span { step: 1, first_row: 0, end_row: 1 },
    ]),
    [
      [Shape { width: 50, height: 20 }],
      [Shape { width: 50, height: 20 }],
      [
        Shape { width: 50, height: 80 },
        Shape { width: 100, height: 40 },
        Shape { width: 200, height: 20 },
      ],
    ],
  )
}

test "the wordy step gets the width" {
  expect lopsided().least_width() == 150
  expect edges_for(lopsided(), 300) == [0, 50, 100, 300]
}

test "width that nothing needs is shared evenly" {
  expect edges_for(lopsided(), 900) == [0, 300, 600, 900]
}

test "the columns fill the width, and every cell fits" (
  seed: u32,
  rows: Count,
  steps: Count,
  spare: u8,
) {
  panel = random_table(seed, rows, steps, 17)
  width = panel.least_width() + spare
  edges = edges_for(panel, width)
  expect edges.first() == 0 and edges.last() == width and edges.is_sorted()
  expect height_at(panel, edges) is not none
}

// Tries every way to place the edges that are left.
fn shortest_by_trying_all(panel: Table, chosen: [Int], width: Int) -> Int? {
  if chosen.size == panel.grid.column_count { return height_at(panel, chosen + [width]) }
  var heights = List<Int>()
  for edge in chosen[chosen.size - 1] + 1..width {
    if shortest_by_trying_all(panel, chosen + [edge], width) is some(height) {
      heights.push(height)
    }
  }

  heights.min()
}

test "no other widths give a shorter table" (seed: u32, rows: Few, steps: Few, spare: Count) {
  // The real search gets a table 100 times as wide, where small moves don't help it.
  small = random_table(seed, rows, steps, 1)
  large = random_table(seed, rows, steps, 100)
  width = small.least_width() + spare - 1
  shortest = shortest_by_trying_all(small, [0], width)
  expect height_at(large, edges_for(large, width * 100)) == shortest
  var budget = Budget {}
  expect large.least_height(width * 100, edit budget) == shortest
}
