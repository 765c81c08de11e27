import ./card
import ./panels
import ./random_recipes { random_recipe }
import ./resolve

type StepCount = Int where 1 <= it <= 6

fn every_strip(wordings: [Wording]) -> List<Int> {
  longest_word =
    wordings.flat_map(panel => panel.cells.map(cell => cell.amount.least_width())).max()
  narrowest = if longest_word is some(width) and width > 0 { width + padding } else { 0 }
  List.filled_by(250 - narrowest, at => narrowest + at)  // No random amount is as long as this.
}

// Unlike the program's strips, this has the shapes that are wider than the card too.
fn any_strip(grids: [Grid], wordings: [Wording], width: Int) -> Strip {
  Strip(grids, wordings, fits_of(wordings, 1_000_000), width)
}

test "no other strip gives a shorter card, and the usual one wins a tie" (
  seed: u32,
  steps: StepCount,
  extra: u8,
) {
  dish = resolve.read_recipe(random_recipe(seed, steps).text)
  page = card.lay_out(dish, 200 + 3 * Int(extra))
  room = page.blocks[0].area.width
  rows = page.blocks.filter(block => block.kind is :cell(:ingredient | :drawn_from(_)))

  arranged = panels.arrange(dish.steps)
  wordings = wording.describe(dish, arranged)
  grids = arranged.map(panel => Grid(panel.rows.size, panel.spans))
  var heights = List<Int>(), budget = Budget {}
  for width in every_strip(wordings) {
    tried = any_strip(grids, wordings, width)
    if tried.least_width() <= room { heights.push(tried.least_height(room, edit budget)) }
  }

  expect heights.min() == rows.sum(row => row.area.height)
  usual = any_strip(grids, wordings, width_for(wordings, usual_amount_width))
  if usual.least_width() <= room and usual.least_height(room, edit budget) == heights.min() {
    expect choose(grids, wordings, room, edit budget).width == usual.width
  }
}

test "a card is only widened as far as the best strip needs" (
  seed: u32,
  steps: StepCount,
  extra: u8,
) {
  dish = resolve.read_recipe(random_recipe(seed, steps).text)
  wanted = 200 + 2 * Int(extra)  // The title and the headings fit in this.
  page = card.lay_out(dish, wanted)
  margins = page.width - page.blocks[0].area.width

  arranged = panels.arrange(dish.steps)
  wordings = wording.describe(dish, arranged)
  grids = arranged.map(panel => Grid(panel.rows.size, panel.spans))
  least = every_strip(wordings).map(width => any_strip(grids, wordings, width).least_width()).min()
  expect page.width == max(wanted, margins + (least else panic("there's a strip")))
}
