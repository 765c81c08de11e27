import ./random_recipes { random_recipe }
import ./resolve
import ./samples { recipe_text }
import ./svg

const toast = """
  recipe: Toast
  ingredients:
  butter: 20 g
  bread: 2 slices
  steps:
  toast = bread: grill on both sides until it is deep golden brown
  plate = toast + butter: spread
  """

fn toast_card(width: Int) -> Card { lay_out(resolve.read_recipe(toast), width) }

test "a wide card has one line in each row" {
  card = toast_card(800)
  expect card.width == 800 and card.height == 12 + 46 + 12 + 2 * 28 + 12
  expect card.blocks.map(block => block.kind)
    == [:title, :cell(:ingredient), :cell(:ingredient), :cell(:step), :cell(:step)]
  expect card.blocks[1..].map(block => (block.area.y, block.area.height))
    == [(70, 28), (98, 28), (70, 28), (70, 56)]
}

test "a narrow card wraps its text" {
  card = toast_card(400)
  expect card.width == 400 and card.blocks[3].lines.size > 1
}

test "a card grows no wider than its words need" {
  least = toast_card(1).width
  expect toast_card(least - 1).width == least and toast_card(least + 1).width == least + 1
}

fn one_row_card(amount: Str, width: Int) -> Card {
  lay_out(resolve.read_recipe(recipe_text("dill: {amount}", ["x = dill: chop"])), width)
}

test "a long amount doesn't wrap while there's room to spare" {
  expect one_row_card("a good handful", 800).height == one_row_card("5 g", 800).height
}

test "a short amount wraps if that gives the other rows the room that they need" {
  dish = resolve.read_recipe("""
    recipe: x
    ingredients:
    pasta: 18 sheets
    eggs: 2, at room heat
    limes: 2, at room heat
    steps:
    x = pasta + eggs + limes: mix
    """)
  heights = lay_out(dish, 280).blocks[1..4].map(block => block.area.height)
  expect heights == [48, 28, 28]
}

test "an amount wraps if that lets the card fit its width" {
  expect one_row_card("18 sheets", 190).width == 190
}

test "a card that's too tall, because its search stopped early, says so" {
  var too_tall = 0
  for seed in 0..40 {
    dish = resolve.read_recipe(random_recipe(u32(seed), 6).text)
    best = lay_out(dish, 600)
    expect not best.may_be_too_tall
    for left in [0, 30, 300, 3_000] {
      hurried = lay_out(dish, 600, Budget { left })
      expect hurried.width == best.width
        and (hurried.may_be_too_tall or svg.draw(hurried) == svg.draw(best))
      if hurried.height > best.height { too_tall += 1 }
    }
  }

  expect too_tall > 0
}

test "the search for the columns can stop early too, where there's no strip to choose" {
  dish = resolve.read_recipe(toast.replace(": 20 g", "").replace(": 2 slices", ""))
  expect lay_out(dish, 400, Budget { left: 0 }).may_be_too_tall
}
