// Chooses the width of the strip in which the amounts line up, down the whole card. A wider strip
// wraps fewer amounts, and a narrower one leaves more room for the words.
import ./columns { Budget, Shape, Table }
import ./grid { Grid }
import ./passage { Fit, Passage }
import ./wording { Content, Wording }

pub const padding = 8  // This is at each side of a cell's text.
pub const leading = 4  // This is above and below it.
pub const line_height = 20

// An amount wraps if it's longer than this, unless another strip makes the card shorter.
const usual_amount_width = 84

// `width` includes the gap after the amounts, if there are any. `tables` has the sizes that this
// leaves for each panel's cells.
pub data Strip { width: Int, tables: List<Table> }

// The ways to set the words of each panel's cells. They're the same for every strip.
type Fits = List<List<List<Fit>>>

fn fits_of(wordings: [Wording], room: Int) -> Fits {
  wordings.map(panel => panel.cells.map(cell => cell.words.fits(room)))
}

pub spec fn Strip.is_for(self, grids: [Grid]) -> Bool {
  @tables.size == grids.size and every at, each in @tables { each.grid == grids[at] }
}

// Returns the least room in which the tables fit, which is with the narrowest strip.
pub fn least_room(grids: [Grid], wordings: [Wording]) -> Int {
  Strip(grids, wordings, fits_of(wordings, 0), width_for(wordings, 0)).least_width()
}

// Returns the strip that makes the tables shortest in `room`, which is at least `least_room`.
pub fn choose(grids: [Grid], wordings: [Wording], room: Int, edit budget: Budget) -> Strip {
  claim result.is_for(grids)

  amounts = count_amounts(wordings)
  fits = fits_of(wordings, room)
  usual = width_for(wordings, usual_amount_width)
  narrowest = width_for(wordings, 0)
  var best = Strip(grids, wordings, fits, usual)
  if best.least_width() > room { best = Strip(grids, wordings, fits, narrowest) }
  var height = best.least_height(room, edit budget)
  others = useful_widths(amounts, room).filter(width => width >= narrowest and width != best.width)
  for width in others {
    // Of two strips that are equally good, the one that's nearer to the usual wins.
    to_beat = if (width - usual).abs() < (best.width - usual).abs() { height + 1 } else { height }
    if height_of_amounts(amounts, width) >= to_beat { continue }
    if not budget.spend(work_per_cell * grids.sum(each => each.cells.size)) { break }
    tried = Strip(grids, wordings, fits, width)
    if tried.least_width() > room { break }
    tried_height = tried.least_height(room, edit budget)
    if tried_height < to_beat { (best, height) = (tried, tried_height) }
  }

  best
}

// Working out a cell's shapes takes about as long as measuring this many cells in a search.
const work_per_cell = 30

fn Strip.new(grids: [Grid], wordings: [Wording], fits: Fits, width: Int) -> Strip {
  claim result.is_for(grids)

  tables = List.filled_by(grids.size, at => {
    cells = wordings[at].cells
    Table(
      grids[at],
      List.filled_by(cells.size, cell => shapes_of(cells[cell], fits[at][cell], width)),
    )
  })

  Strip { width, tables }
}

fn Strip.least_width(self) -> Int {
  @tables.map(each => each.least_width()).max() else panic("a card has a panel")
}

fn Strip.least_height(self, room: Int, edit budget: Budget) -> Int {
  var height = 0

  // allow(slow-guard): the search goes over the same cells many times.
  for each in @tables { height += each.least_height(room, edit budget) }
  height
}

pub fn indent_of(cell: Content, strip_width: Int) -> Int {
  match cell.role {
    :ingredient | :drawn_from(_) => strip_width
    :step => 0
  }
}

fn shapes_of(cell: Content, fits: [Fit], strip_width: Int) -> List<Shape> {
  amount_lines = cell.amount.measure(strip_width - padding).line_count
  fits.map(fit => Shape {
    width: indent_of(cell, strip_width) + fit.width + 2 * padding,
    height: height_of(max(fit.line_count, amount_lines)),
  })
}

fn height_of(line_count: Int) -> Int { line_count * line_height + 2 * leading }

// Returns each different amount, with the number of rows that have it.
fn count_amounts(wordings: [Wording]) -> Map<Passage, Int> {
  var amounts = Map<Passage, Int>()
  for panel in wordings {
    for cell in panel.cells {
      if not cell.amount.words.is_empty() { amounts.increment(cell.amount) }
    }
  }

  amounts
}

// Returns the strip that the amounts fill when they wrap at `limit`.
fn width_for(wordings: [Wording], limit: Int) -> Int {
  widths = wordings.flat_map(panel => panel.cells.map(cell => cell.amount.measure(limit).width))
  if widths.max() is some(widest) and widest > 0 { widest + padding } else { 0 }
}

// A strip is only worth trying if some amount just fits it. The narrowest is first.
fn useful_widths(amounts: Map<Passage, Int>, room: Int) -> List<Int> {
  var widths = Set<Int>()
  for amount, _ in amounts {
    for fit in amount.fits(room) { widths.add(fit.width + padding) }
  }

  widths.keys().sorted()
}

// The tables can't be shorter than their amounts are, one above another.
fn height_of_amounts(amounts: Map<Passage, Int>, strip_width: Int) -> Int {
  var height = 0
  for amount, rows in amounts {
    height += rows * height_of(amount.measure(strip_width - padding).line_count)
  }

  height
}
