// Lays out the whole card, as boxes and lines of text. Every size is in pixels.
part proofs/card

import ./adjustment { Adjustment }
import ./columns { Budget, Table }
import ./grid { Grid }
import ./no_break
import ./panels { Panel, Span, Subject, cells_due, cells_for, gone_in }
import ./passage { Passage, Word }
import ./recipe { Heading, Input, Recipe, Step }
import ./request
import ./strip { indent_of, leading, line_height, padding }
import ./wording { Content, Role }

const margin = 12
const title_line_height = 30

pub type Anchor = start | middle | end

pub data Line { x: Int, baseline: Int, anchor: Anchor, words: List<Word> }

pub type Kind = title | notes | heading | cell(Role)

// `panel` is the place of the shared panel that the block is in, if it's in one. `subject` is the
// row or the step from which a cell's lines were worded.
pub data Block {
  subject: ProofOnly<Subject?> = proof_only(none),
  kind: Kind,
  panel: Int? = none,
  area: Area,
  lines: List<Line>,
}

pub data Area { x: Int, y: Int, width: Int, height: Int }

// `may_be_too_tall` says that a search for the best widths stopped early.
pub data Card { title: Text, width: Int, height: Int, blocks: List<Block>, may_be_too_tall: Bool }

spec fn Area.is_level_with(self, other: Area) -> Bool {
  @y < other.y + other.height and other.y < @y + @height
}

spec fn Area.is_left_of(self, other: Area) -> Bool { @x + @width <= other.x }

spec fn Area.leads_into(self, other: Area) -> Bool {
  @is_left_of(other) and other.y <= @y and @y + @height <= other.y + other.height
}

spec fn Area.covers(self, other: Area) -> Bool {
  @is_level_with(other) and not @is_left_of(other) and not other.is_left_of(self)
}

spec fn are_apart(blocks: [Block]) -> Bool {
  every at, block in blocks {
    block.area.width > 0
      and block.area.height > 0
      and every earlier in 0..at { not blocks[earlier].area.covers(block.area) }
  }
}

spec fn rows_beside(blocks: [Block], area: Area) -> [Input] {
  blocks.flat_map(block => if block.subject is some(:row(row)) and block.area.is_level_with(area) {
    [row]
  } else {
    []
  })
}

spec fn spans_exactly(steps: [Step], blocks: [Block], cell: Block) -> Bool {
  some(:step(step)) = cell.subject else return true
  step < steps.size
    and rows_beside(blocks, cell.area) == gone_in(steps, step, steps[step].inputs.size)
    and every row in blocks {
      not (row.subject is some(:row(_)) and row.area.is_level_with(cell.area))
        or row.area.leads_into(cell.area)
    }
}

spec fn spans_are_exact(steps: [Step], blocks: [Block]) -> Bool {
  every cell in blocks { spans_exactly(steps, blocks, cell) }
}

spec fn blocks_for(blocks: [Block], subject: Subject) -> Int {
  blocks.count(block => block.subject == subject)
}

// The card is wider than `wanted_width` only if its words can't fit otherwise. The strip of
// amounts and each panel's columns get a search, and each search gets the `allowance`. The
// `adjustment` only changes what the boxes say, and not which there are or how they merge.
pub fn lay_out(
  dish: Recipe,
  wanted_width: Int,
  allowance: Budget = Budget {},
  adjustment: Adjustment = Adjustment {},
) -> Card {
  // The rows that are level with a step's box are just what has gone into it, and each is wholly
  // beside it, on its left.
  claim if succeeds { spans_are_exact(dish.steps, result.blocks) }

  // Each step, each portion and each draw on a shared preparation has one box.
  claim if succeeds {
    every subject: Subject {
      blocks_for(result.blocks, subject) == cells_due(dish.steps, subject)
    }
  }

  // Every box has some room, and none covers another.
  claim if succeeds { are_apart(result.blocks) }

  // A recipe with a rate never gets a scaled card.
  claim if succeeds {
    adjustment.factor.is_one() or dish.ingredients.all(each => each.rate is none)
  }

  request.check_rates(dish, adjustment.factor)
  arranged = panels.arrange(dish.steps)
  wordings = wording.describe(dish, arranged, adjustment)
  heading = wording.heading_of(dish.heading, adjustment)
  title = title_of(heading)
  notes = notes_of(heading)

  var width = wanted_width - 2 * margin
  for at, banner in [title, notes] + wordings.map(panel => panel.heading) {
    invariant at == 0 or width > 0

    width = max(width, banner.least_width() + 2 * padding)
  }

  grids = arranged.map(panel => Grid(panel.rows.size, panel.spans))
  width = max(width, strip.least_room(grids, wordings))
  var budget = allowance
  amounts = strip.choose(grids, wordings, width, edit budget)

  var card = Card {
    title: dish.heading.title,
    width: width + 2 * margin,
    height: margin,
    blocks: [],
    may_be_too_tall: budget.has_run_out(),
  }

  card.add_banner(:title, none, title, proof_only(dish.steps))
  card.add_banner(:notes, none, notes, proof_only(dish.steps))
  for at, words in wordings {
    // All that's above `card.height` keeps the rules, and each panel goes below it.
    invariant is_band(dish.steps, card.blocks, 0, card.height)
    invariant every subject: Subject {
      blocks_for(card.blocks, subject)
        == arranged[..at].sum(done => cells_for(done.rows, done.spans, subject))
    }

    panel: Int? = if at < wordings.size - 1 { at } else { none }
    card.height += margin
    card.add_banner(:heading, panel, words.heading, proof_only(dish.steps))
    card.add_table(
      panel,
      amounts.tables[at],
      words.cells,
      amounts.width,
      allowance,
      proof_only(dish.steps),
      proof_only(arranged[at]),
    )
  }

  card.height += margin
  card
}

// Extra room between the title and "makes". A passage would collapse plain spaces into one.
const title_gap = no_break.space.repeat(2)

fn title_of(heading: Heading) -> Passage {
  var title = Passage.of(:title, heading.title)
  if heading.makes is some(makes) { title.add(:plain, "{title_gap}makes {makes}") }
  title
}

fn notes_of(heading: Heading) -> Passage {
  var notes = Passage {}
  for note in heading.notes { notes.add(:plain, note, :new_line) }
  notes
}

// Adds text across the whole card, unless there's none.
fn Card.add_banner(
  edit self,
  kind: Kind,
  panel: Int?,
  text: Passage,
  steps: ProofOnly<List<Step>>,
) {
  proved require is_band(steps, @blocks, 0, @height) and @width > 2 * margin
  claim is_band(steps, @blocks, 0, @height)
  claim every subject: Subject {
    blocks_for(@blocks, subject) == blocks_for(old @blocks, subject)
  }

  width = @width - 2 * margin
  wrapped = text.wrap(width - 2 * padding)
  if wrapped.is_empty() { return }
  (pitch, around) = if kind is :title {
    (title_line_height, padding)
  } else {
    (line_height, leading)
  }

  area = Area { x: margin, y: @height, width, height: wrapped.size * pitch + 2 * around }
  lines = set_lines(wrapped, area, margin + padding, :start, pitch)
  banner = Block { kind, panel, area, lines }
  @blocks.push(banner)
  @height += area.height
}

spec fn is_grid_of(cells: Grid, steps: [Step], panel: Panel) -> Bool {
  cells.row_count == panel.rows.size
    and grid.has_spans(cells.cells, cells.row_count, panel.spans)
    and every span in panel.spans { panels.is_exact(steps, panel.rows, span) }
}

fn Card.add_table(
  edit self,
  panel: Int?,
  sizes: Table,
  cells: [Content],
  amount_width: Int,
  allowance: Budget,
  steps: ProofOnly<List<Step>>,
  arranged: ProofOnly<Panel>,
) {
  proved require is_band(steps, @blocks, 0, @height)
  proved require is_grid_of(sizes.grid, steps, arranged) and wording.describes(cells, arranged)
  claim is_band(steps, @blocks, 0, @height)
  claim every subject: Subject {
    blocks_for(@blocks, subject)
      == blocks_for(old @blocks, subject) + cells_for(arranged.rows, arranged.spans, subject)
  }

  var budget = allowance

  // allow(slow-guard): the search goes over the same cells many times.
  xs = sizes.choose_edges(@width - 2 * margin, edit budget)
  if budget.has_run_out() { @may_be_too_tall = true }
  ys = sizes.grid.row_edges(sizes.needs(xs) else panic("the chosen edges fit"))
  blocks = List.filled_by(cells.size, at => {
    cell = sizes.grid.cells[at]
    area = Area {
      x: margin + xs[cell.first_column],
      y: @height + ys[cell.first_row],
      width: xs[cell.end_column] - xs[cell.first_column],
      height: ys[cell.end_row] - ys[cell.first_row],
    }

    block_of(cells[at], panel, area, amount_width)
  })

  proof a_table_is_a_band(steps, arranged, blocks, sizes.grid, xs, ys, @height)
  proof bands_stack(steps, @blocks, blocks, @height, @height + ys[sizes.grid.row_count])
  prove every subject: Subject {
    blocks_for(blocks, subject) == cells_for(arranged.rows, arranged.spans, subject)
  } by {
    a_table_has_each_cell(arranged, blocks, subject, blocks.size)
  }

  @blocks.append(blocks)
  @height += ys[sizes.grid.row_count]
}

fn block_of(cell: Content, panel: Int?, area: Area, amount_width: Int) -> Block {
  lines = set_cell(cell, area, amount_width)
  Block { subject: proof_only(some(cell.subject)), kind: :cell(cell.role), panel, area, lines }
}

fn set_cell(cell: Content, area: Area, amount_width: Int) -> List<Line> {
  indent = indent_of(cell, amount_width)
  wrapped = cell.words.wrap(area.width - indent - 2 * padding)
  match cell.role {
    :step => set_lines(wrapped, area, area.x + area.width / 2, :middle, line_height)
    :ingredient | :drawn_from(_) => set_lines(
      cell.amount.wrap(indent - padding),
      area,
      area.x + indent,
      :end,
      line_height,
    ) + set_lines(wrapped, area, area.x + indent + padding, :start, line_height)
  }
}

// Centers the lines between the top and the bottom of `area`.
fn set_lines(wrapped: [List<Word>], area: Area, x: Int, anchor: Anchor, pitch: Int) -> List<Line> {
  top = area.y + (area.height - wrapped.size * pitch) / 2
  List.filled_by(wrapped.size, at => Line {
    x,
    baseline: top + at * pitch + pitch * 4 / 5,
    anchor,
    words: wrapped[at],
  })
}
