// Lays out the whole card, as boxes and lines of text. Every size is in pixels.
import ./columns { Budget, Table }
import ./grid { Grid }
import ./panels
import ./passage { Passage, Word }
import ./recipe { Heading, Recipe }
import ./strip { Strip, indent_of, leading, line_height, padding }
import ./wording { Content, Role }

const margin = 12
const title_line_height = 30

pub type Anchor = start | middle | end

pub data Line { x: Int, baseline: Int, anchor: Anchor, words: List<Word> }

pub type Kind = title | notes | heading | cell(Role)

// `panel` is the place of the shared panel that the block is in, if it's in one.
pub data Block { kind: Kind, panel: Int? = none, area: Area, lines: List<Line> }

pub data Area { x: Int, y: Int, width: Int, height: Int }

// `may_be_too_tall` says that a search for the best widths stopped early.
pub data Card { title: Text, width: Int, height: Int, blocks: List<Block>, may_be_too_tall: Bool }

// The card is wider than `wanted_width` only if its words can't fit otherwise. The strip of
// amounts and each panel's columns get a search, and each search gets the `allowance`.
pub fn lay_out(dish: Recipe, wanted_width: Int, allowance: Budget = Budget {}) -> Card {
  arranged = panels.arrange(dish.steps)
  wordings = wording.describe(dish, arranged)
  title = title_of(dish.heading)
  notes = notes_of(dish.heading)

  var width = wanted_width - 2 * margin
  for banner in [title, notes] + wordings.map(panel => panel.heading) {
    width = max(width, banner.least_width() + 2 * padding)
  }

  grids = arranged.map(panel => Grid(panel.rows.size, panel.spans))
  usual = Strip.usual(grids, wordings)
  width = max(width, usual.least_width())
  var budget = allowance
  amounts = strip.choose(usual, grids, wordings, width, edit budget)

  var card = Card {
    title: dish.heading.title,
    width: width + 2 * margin,
    height: margin,
    blocks: [],
    may_be_too_tall: budget.has_run_out(),
  }

  card.add_banner(:title, none, title)
  card.add_banner(:notes, none, notes)
  for at, words in wordings {
    panel: Int? = if at < wordings.size - 1 { at } else { none }
    card.height += margin
    card.add_banner(:heading, panel, words.heading)
    card.add_table(panel, amounts.tables[at], words.cells, amounts.width, allowance)
  }

  card.height += margin
  card
}

fn title_of(heading: Heading) -> Passage {
  var title = Passage.of(:title, heading.title)
  if heading.makes is some(makes) { title.add(:plain, "\u{a0}\u{a0}makes {makes}") }
  title
}

fn notes_of(heading: Heading) -> Passage {
  var notes = Passage {}
  for note in heading.notes { notes.add(:plain, note, :new_line) }
  notes
}

// Adds text across the whole card, unless there's none.
fn Card.add_banner(edit self, kind: Kind, panel: Int?, text: Passage) {
  width = @width - 2 * margin
  wrapped = text.wrap(width - 2 * padding)
  if wrapped.is_empty() { return }
  (pitch, around) = if kind is :title {
    (title_line_height, padding)
  } else {
    (line_height, leading)
  }

  area = Area { x: margin, y: @height, width, height: wrapped.size * pitch + 2 * around }
  lines = set_lines(wrapped, area, margin + padding, :start, pitch)
  @blocks.push(Block { kind, panel, area, lines })
  @height += area.height
}

fn Card.add_table(
  edit self,
  panel: Int?,
  sizes: Table,
  cells: [Content],
  amount_width: Int,
  allowance: Budget,
) {
  var budget = allowance

  // allow(slow-guard): the search goes over the same cells many times.
  xs = sizes.choose_edges(@width - 2 * margin, edit budget)
  if budget.has_run_out() { @may_be_too_tall = true }
  ys = sizes.grid.row_edges(sizes.needs(xs) else panic("the chosen edges fit"))
  for at, cell in sizes.grid.cells {
    area = Area {
      x: margin + xs[cell.first_column],
      y: @height + ys[cell.first_row],
      width: xs[cell.end_column] - xs[cell.first_column],
      height: ys[cell.end_row] - ys[cell.first_row],
    }

    lines = set_cell(cells[at], area, amount_width)
    @blocks.push(Block { kind: :cell(cells[at].role), panel, area, lines })
  }

  @height += ys[sizes.grid.row_count]
}

fn set_cell(cell: Content, area: Area, amount_width: Int) -> List<Line> {
  indent = indent_of(cell, amount_width)
  wrapped = cell.words.wrap(area.width - indent - 2 * padding)
  match cell.role {
    :step => set_lines(wrapped, area, area.x + area.width / 2, :middle, line_height)
    :ingredient | :drawn_from(_) => set_lines(
      cell.amount.wrap(indent - padding),
      area,
      area.x + indent,
      :end,
      line_height,
    ) + set_lines(wrapped, area, area.x + indent + padding, :start, line_height)
  }
}

// Centers the lines between the top and the bottom of `area`.
fn set_lines(wrapped: [List<Word>], area: Area, x: Int, anchor: Anchor, pitch: Int) -> List<Line> {
  top = area.y + (area.height - wrapped.size * pitch) / 2
  List.filled_by(wrapped.size, at => Line {
    x,
    baseline: top + at * pitch + pitch * 4 / 5,
    anchor,
    words: wrapped[at],
  })
}
