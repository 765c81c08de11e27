import server/scenarios
import ./command { card_texts, with_tool }
import ./resolve
import ./samples { recipe_text }

// Writes each panel as its rows, and then each step with the rows that it spans.
fn outline(ingredients: Str, steps: [Str]) -> List<Text> {
  recipe = resolve.read_recipe(recipe_text(ingredients.replace(" ", "\n"), steps))
  arrange(recipe.steps).map(panel => {
    rows = panel.rows.map(row => match row {
      :portion(portion) => recipe.ingredients[portion.ingredient].name
      :draw(draw) => "{draw.share.mixed_text()}{recipe.steps[draw.step].name}"
    })

    spans =
      panel.spans.map(span => "{recipe.steps[span.step].name} {span.first_row}..{span.end_row}")
    "{rows.join(" ")} | {spans.join(", ")}"
  })
}

test "rows that are combined end up next to each other" {
  expect outline("a b c d e", ["x = a + d: mix", "y = e + b: mix", "z = x + c + y: mix"])
    == ["a d c e b | x 0..2, y 3..5, z 0..5"]
}

test "a divided ingredient has a row for each part" {
  expect outline("a:3 b", ["x = 1 a + b: mix", "y = x + 2 a: mix"]) == ["a b a | x 0..2, y 0..3"]
}

test "a preparation that's used twice has its own panel, even inside another" {
  steps = [
    "w = a: mix",
    "x = w + b: mix",
    "y = 1/3 of x + c: mix",
    "p = 1/2 of y: mix",
    "z = p + rest of x + rest of y: mix",
  ]
  expect outline("a b c", steps)
    == ["a b | w 0..1, x 0..2", "⅓x c | y 0..2", "½y ⅔x ½y | p 0..1, z 0..3"]
}

test "a held part only needs a panel if a step uses it" {
  expect outline("a b", ["x = a: mix", "hold back 1/4", "y = x + b: mix"])
    == ["a b | x 0..1, y 0..2"]
  expect outline("a b", ["x = a: mix", "hold back 1/4", "y = x + b: mix", "z = y + held x: top"])
    == ["a | x 0..1", "¾x b ¼x | y 0..2, z 0..3"]
}

const chicken_pie = """
  recipe: Chicken pie
  ingredients:
  bones: 2 kg
  roux: 120 g
  chicken: 1 kg
  pastry: 2 sheets
  steps:
  stock = bones: simmer 3 h
  hold back 1/4 for the pass
  sauce = roux + 1/2 of stock: whisk
  filling = chicken + rest of stock + 2/3 of sauce: poach
  pie = filling + pastry + rest of sauce: bake 40 min at 190 °C
  """

test "a shared preparation may go into another, and have a part set aside" with scenarios {
  with_tool(() => {
    expect card_texts("", chicken_pie) == [
      "Chicken pie",
      "[A] stock — make once: ½ for step 2, ¼ for step 3",
      "2 kg bones",
      "1. simmer 3 h hold back ¼ for the pass",
      "[B] sauce — make once: ⅔ for step 3, ⅓ for step 4",
      "120 g roux",
      "½ batch [A] stock",
      "2. whisk",
      "pie",
      "1 kg chicken",
      "¼ batch [A] stock",
      "⅔ batch [B] sauce",
      "2 sheets pastry",
      "⅓ batch [B] sauce",
      "3. poach",
      "4. bake 40 min at 190 °C",
    ]
  })
}
