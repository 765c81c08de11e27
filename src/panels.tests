import ./resolve
import ./samples { recipe_text }

// Writes each panel as its rows, and then each step with the rows that it spans.
fn outline(ingredients: Str, steps: [Str]) -> List<Text> {
  recipe = resolve.read_recipe(recipe_text(ingredients.replace(" ", "\n"), steps))
  arrange(recipe.steps).map(panel => {
    rows = panel.rows.map(row => match row {
      :portion(portion) => recipe.ingredients[portion.ingredient].name
      :draw(draw) => "{draw.share.mixed_text()}{recipe.steps[draw.step].name}"
    })

    spans =
      panel.spans.map(span => "{recipe.steps[span.step].name} {span.first_row}..{span.end_row}")
    "{rows.join(" ")} | {spans.join(", ")}"
  })
}

test "rows that are combined end up next to each other" {
  expect outline("a b c d e", ["x = a + d: mix", "y = e + b: mix", "z = x + c + y: mix"])
    == ["a d c e b | x 0..2, y 3..5, z 0..5"]
}

test "a divided ingredient has a row for each part" {
  expect outline("a:3 b", ["x = 1 a + b: mix", "y = x + 2 a: mix"]) == ["a b a | x 0..2, y 0..3"]
}

test "a preparation that's used twice has its own panel, even inside another" {
  steps = [
    "w = a: mix",
    "x = w + b: mix",
    "y = 1/3 of x + c: mix",
    "p = 1/2 of y: mix",
    "z = p + rest of x + rest of y: mix",
  ]
  expect outline("a b c", steps)
    == ["a b | w 0..1, x 0..2", "⅓x c | y 0..2", "½y ⅔x ½y | p 0..1, z 0..3"]
}

test "a held part only needs a panel if a step uses it" {
  expect outline("a b", ["x = a: mix", "hold back 1/4", "y = x + b: mix"])
    == ["a b | x 0..1, y 0..2"]
  expect outline("a b", ["x = a: mix", "hold back 1/4", "y = x + b: mix", "z = y + held x: top"])
    == ["a | x 0..1", "¾x b ¼x | y 0..2, z 0..3"]
}
