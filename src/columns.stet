// Chooses a panel's column widths, to keep it short.
import ./grid { Grid }

// A size in which a cell's text fits.
pub data Shape { width: Int, height: Int } where width > 0 and height > 0

// `shapes` lists each cell's shapes, narrowest first. A wider one is never taller.
pub type Table {
  pub readonly grid: Grid,
  shapes: List<List<Shape>>,
  ending_at: List<List<Int>>,  // For each edge, the cells that end there.
}

// How many cells a search may measure. This is a count and not a time, so that a recipe always
// gives the same card.
const work_limit = 20_000_000

pub data Budget { left: Int = work_limit }

// Returns false if the search has to stop.
pub fn Budget.spend(edit self, work: Int) -> Bool {
  @left -= work
  not @has_run_out()
}

pub fn Budget.has_run_out(self) -> Bool { @left < 0 }

// Less is better: the table's height, then the height of all its text, then how uneven its
// columns are.
type Cost = (Int, Int, Int)

pub fn Table.new(take grid: Grid, take shapes: List<List<Shape>>) -> Table {
  require shapes.size == grid.cells.size

  var ending_at = List.filled(grid.column_count + 1, List<Int>())
  for at, cell in grid.cells { ending_at[cell.end_column].push(at) }
  Table { grid, shapes, ending_at }
}

// Returns the left edge of each column, and then the right edge of the last, which is `width`.
// They give the least height there is, unless the budget runs out.
pub fn Table.choose_edges(self, width: Int, edit budget: Budget) -> List<Int> {
  require width >= @least_width()

  guess = @improve(@spread_edges(width))
  (height, _, _) = @cost(guess) else panic("the guess fits")
  var search = Search { rightmost: @rightmost_edges(width), best: guess, height }
  @explore([0], edit search, edit budget)
  if search.height < height { @improve(search.best) } else { guess }
}

// Returns the height that `choose_edges` would give, without the work of making the columns even.
pub fn Table.least_height(self, width: Int, edit budget: Budget) -> Int {
  require width >= @least_width()

  guess = @spread_edges(width)
  (height, _, _) = @cost(guess) else panic("the guess fits")
  var search = Search { rightmost: @rightmost_edges(width), best: guess, height }
  @explore([0], edit search, edit budget)
  search.height
}

pub fn Table.least_width(self) -> Int { @leftmost_edges([0])[@grid.column_count] }

// Returns the height that each cell needs between these edges, or none if a word doesn't fit.
pub fn Table.needs(self, edges: [Int]) -> List<Int>? {
  claim if result is some(heights) {
    @grid.has_widths(edges)
      and heights.size == @grid.cells.size
      and every height in heights { height > 0 }
  }

  var needs = List<Int>()
  for at, cell in @grid.cells {
    needs.push(try @need(at, edges[cell.end_column] - edges[cell.first_column]))
  }

  needs
}

fn Table.need(self, cell: Int, width: Int) -> Int? {
  @shapes[cell].last_where(shape => shape.width <= width)?.height
}

// Completes the `chosen` edges, with every later cell as narrow as its words allow.
fn Table.leftmost_edges(self, chosen: [Int]) -> List<Int> {
  var edges = copy chosen
  for cells in @ending_at[chosen.size..] {
    var edge = 0
    for at in cells {
      edge = max(edge, edges[@grid.cells[at].first_column] + @shapes[at][0].width)
    }

    edges.push(edge)
  }

  edges
}

// Returns how far right each edge can go, and still leave room for the words after it.
fn Table.rightmost_edges(self, width: Int) -> List<Int> {
  var edges = List.filled(@ending_at.size, width)
  for end, cells in reverse @ending_at {
    for at in cells {
      first = @grid.cells[at].first_column
      edges[first] = min(edges[first], edges[end] - @shapes[at][0].width)
    }
  }

  edges
}

// Shares the spare width evenly among the columns.
fn Table.spread_edges(self, width: Int) -> List<Int> {
  leftmost = @leftmost_edges([0])
  spare = width - leftmost[@grid.column_count]
  List.filled_by(leftmost.size, at => leftmost[at] + spare * at / @grid.column_count)
}

fn Table.cost(self, edges: [Int]) -> Cost? {
  needs = try @needs(edges)
  var unevenness = 0
  for at in 1..edges.size { unevenness += (edges[at] - edges[at - 1]).pow(2) }
  (@grid.height(needs), needs.sum(), unevenness)
}

// Moves width from one column to another for as long as that lowers the cost.
fn Table.improve(self, start: [Int]) -> List<Int> {
  var edges = copy start, work = 0, is_improving = true
  var cost = @cost(edges) else panic("the search starts from edges that fit")
  while is_improving {
    is_improving = false
    for first in 1..@grid.column_count {
      for last in first..@grid.column_count {
        for distance in [96, -96, 64, -64, 40, -40, 24, -24, 12, -12, 4, -4, 1, -1] {
          work += @grid.cells.size
          if work > work_limit { return edges }
          var moved = copy edges
          for at in first..=last { moved[at] += distance }
          if @cost(moved) is some(lower) and lower < cost {
            edges = moved
            cost = lower
            is_improving = true
          }
        }
      }
    }
  }

  edges
}

data Search { rightmost: List<Int>, best: List<Int>, height: Int }

// Tries the edges that could follow the `chosen` ones, by branch and bound. This finds what
// `improve` can't: a table that only gets shorter if several columns change together.
fn Table.explore(self, chosen: [Int], edit search: Search, edit budget: Budget) {
  next = chosen.size
  if next == @grid.column_count { return }
  var narrower_heights: Int? = none
  for edge in @useful_edges(chosen, search.rightmost[next]) {
    if not budget.spend(@grid.cells.size) { return }
    edges = chosen + [edge]
    heights = @lowest_heights(edges, search.rightmost)

    // An edge that's further right takes room from later columns, so it has to gain something.
    ended_heights = @ending_at[next].sum(at => heights[at])
    if narrower_heights == ended_heights { continue }
    narrower_heights = ended_heights

    height = heights[heights.size - 1]
    if height >= search.height { continue }
    if edges.size == @grid.column_count {
      search.best = edges + [search.rightmost[edges.size]]
      search.height = height
    }

    @explore(edges, edit search, edit budget)
  }
}

// The next edge is only worth putting where some cell that ends at it just fits a shape.
fn Table.useful_edges(self, chosen: [Int], rightmost: Int) -> List<Int> {
  leftmost = @leftmost_edges(chosen)[chosen.size]
  var edges = List<Int>()
  for at in @ending_at[chosen.size] {
    for shape in @shapes[at] {
      edge = chosen[@grid.cells[at].first_column] + shape.width
      if leftmost <= edge <= rightmost { edges.push(edge) }
    }
  }

  edges.sort()
  edges.dedup()
  edges
}

// Gives each undecided cell all the width that it could have, so no later choice can be lower.
// Once just the last edge is left, these are the true heights.
fn Table.lowest_heights(self, chosen: [Int], rightmost: [Int]) -> List<Int> {
  leftmost = @leftmost_edges(chosen)
  var needs = List<Int>()
  for at, cell in @grid.cells {
    right = chosen.get(cell.end_column) else rightmost[cell.end_column]
    needs.push(@need(at, right - leftmost[cell.first_column]) else panic("the edges leave room"))
  }

  @grid.heights(needs)
}
