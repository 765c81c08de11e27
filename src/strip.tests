import ./card
import ./panels
import ./random_recipes { random_recipe }
import ./resolve

type StepCount = Int where 1 <= it <= 6

test "no other strip gives a shorter card, and the usual one wins a tie" (
  seed: u32,
  steps: StepCount,
  extra: u8,
) {
  dish = resolve.read_recipe(random_recipe(seed, steps).text)
  page = card.lay_out(dish, 200 + 3 * Int(extra))
  room = page.blocks[0].area.width
  rows = page.blocks.filter(block => block.kind is :cell(:ingredient | :drawn_from(_)))

  arranged = panels.arrange(dish.steps)
  wordings = wording.describe(dish, arranged)
  grids = arranged.map(panel => Grid(panel.rows.size, panel.spans))
  longest_word =
    wordings.flat_map(panel => panel.cells.map(cell => cell.amount.least_width())).max()
  narrowest = if longest_word is some(width) and width > 0 { width + padding } else { 0 }
  var heights = List<Int>(), budget = Budget {}
  for width in narrowest..250 {  // No random amount is as long as this.
    tried = Strip(grids, wordings, width)
    if tried.least_width() <= room { heights.push(tried.least_height(room, edit budget)) }
  }

  expect heights.min() == rows.sum(row => row.area.height)
  usual = Strip.usual(grids, wordings)
  if usual.least_height(room, edit budget) == heights.min() {
    expect choose(usual, grids, wordings, room, edit budget).width == usual.width
  }
}
