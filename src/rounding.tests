import server/scenarios { run_command }
import ./command { card_texts, refusal, with_tool }
import ./samples { measure }

fn nearest(text: Str) -> Text? { to_nearest(measure(text))?.text() }

test "an amount goes to its nearest gram, and a half goes up" {
  expect nearest(each("61½ g", "62 g", "62.4999 g")) == "62 g"
  expect nearest(each("62.5 g", "1/16 kg", "63⅓ g")) == "63 g"
}

test "a rounded amount follows the metric rule, in the listed spelling" {
  (exact, shown) = each(
    ("7291⅔ g", "7.292 kg"),
    ("1093.75 ml", "1.094 l"),
    ("999.4 g", "999 g"),
    ("999.5 g", "1 kg"),
    ("3/4 l", "750 ml"),
    ("3/4 L", "750 ml"),
    ("33.4 mL", "33 mL"),
    ("999.6 mL", "1 l"),
    ("0.9996 L", "1 L"),
  )
  expect nearest(exact) == shown
}

test "only a metric amount from 10 g or 10 ml up is rounded" {
  expect applies_to(measure(each("10 g", "0.01 kg", "10 mL", "1/100 l")))
  expect not applies_to(measure(each("9.999 g", "0.0099 L", "12.5 grams", "12.5 Kg", "12.5")))
}

test "a rounded amount is only refused if it doesn't fit in the unit that it's shown in" {
  expect nearest("9223372036854775807 kg") == "9223372036854775807 kg"
  expect nearest("9223372036854775807/2 g") == "4611686018427387.904 kg"
  expect nearest("9223372036854775807/9223372036854775803 kg") == "1 kg"
  expect nearest("9223372036854775807/3 kg") is none
}

fn divided(total: Str, parts: Str) -> Text? {
  shown = try parts_of(measure(total), parts.split_text(", ").map(part => measure(part)))
  shown.map(part => part.text()).join(", ")
}

test "each part goes to its nearest gram if those add back" {
  expect divided("100 g", "33⅓ g, 66⅔ g") == "33 g, 67 g"
  expect divided("1.0625 L", "0.0625 L, 1 L") == "63 ml, 1 L"
}

test "otherwise the parts that are closest to a half go the other way" {
  expect divided("61 g", "10.3 g, 20.4 g, 30.3 g") == "10 g, 21 g, 30 g"
  expect divided("62 g", "10.7 g, 20.6 g, 30.7 g") == "11 g, 20 g, 31 g"
  expect divided("30.5 g", "10.2 g, 20.3 g") == "10 g, 21 g"
}

test "in a tie, the earlier part has the extra gram" {
  expect divided("100 g", "33⅓ g, 33⅓ g, 33⅓ g") == "34 g, 33 g, 33 g"
  expect divided("50 g", "12½ g, 12½ g, 12½ g, 12½ g") == "13 g, 13 g, 12 g, 12 g"
}

test "a part that's already whole never moves" {
  expect divided("300 g", "200 g, 33⅓ g, 33⅓ g, 33⅓ g") == "200 g, 34 g, 33 g, 33 g"
  expect divided("325 g", "62½ g, 62½ g, 200 g") == "63 g, 62 g, 200 g"
}

const puree = """
  recipe: Pommes purée
  makes: 24 portions
  ingredients:
  potatoes: 5 kg, peeled
  butter: 1 kg, cold
  cream: 750 ml
  yolks: 6
  salt: to taste
  steps:
  riced = potatoes + salt: boil 25 min, and rice
  puree = riced + 400 g butter + cream + yolks: beat smooth
  finished = puree + rest of butter: mount
  """

test "--round shows rows and totals in whole grams, after scaling" with scenarios {
  with_tool(() => {
    expect card_texts("--makes 35 --round", puree) == [
      "Pommes purée makes 35 portions",
      "Scaled × 1 11/24. Numbers in notes and steps are not scaled.",
      "7.292 kg potatoes, peeled",
      "to taste salt",
      "583 g butter (of 1.458 kg, cold)",
      "1.094 l cream",
      "8¾ yolks",
      "875 g butter (of 1.458 kg, cold)",
      "1. boil 25 min, and rice",
      "2. beat smooth",
      "3. mount",
    ]
  })
}

test "nothing is rounded without --round" with scenarios {
  with_tool(() => {
    expect card_texts("--makes 35", puree) == [
      "Pommes purée makes 35 portions",
      "Scaled × 1 11/24. Numbers in notes and steps are not scaled.",
      "7291⅔ g potatoes, peeled",
      "to taste salt",
      "583⅓ g butter (of 1458⅓ g, cold)",
      "1093.75 ml cream",
      "8¾ yolks",
      "875 g butter (of 1458⅓ g, cold)",
      "1. boil 25 min, and rice",
      "2. beat smooth",
      "3. mount",
    ]
  })
}

test "a recipe that only adds up once it's rounded is refused in the same words" with scenarios {
  with_tool(() => {
    recipe = puree.replace("1 kg", "1000 g").replace("rest of", "599 2/3 g")
    expect run_command("--round", input: recipe)
      == refusal(1, "line 5: no step uses the last ⅓ g of 'butter'")
  })
}

const loaves = """
  recipe: Saffron loaves
  makes: 6
  ingredients:
  milk: 0.9996 L
  saffron: 0.0005 kg
  flour: 2500 g
  water: 3/4 l
  starter: 999.5 g
  yeast: 9.6 g
  honey: 62.5 g
  oil: 33.4 mL
  salt: 10.4 g
  seeds: 12.5 grams
  steps:
  infused = milk + saffron: warm, and steep 20 min
  dough = infused + flour + water + starter + yeast + honey + oil + salt: knead
  loaves = dough + seeds: shape, and bake 35 min
  """

test "--round works on a card that isn't scaled" with scenarios {
  with_tool(() => {
    expect card_texts("--round", loaves) == [
      "Saffron loaves makes 6",
      "1 L milk",
      "0.0005 kg saffron",
      "2.5 kg flour",
      "750 ml water",
      "1 kg starter",
      "9.6 g yeast",
      "63 g honey",
      "33 mL oil",
      "10 g salt",
      "12.5 grams seeds",
      "1. warm, and steep 20 min",
      "2. knead",
      "3. shape, and bake 35 min",
    ]
  })
}

const buns = """
  recipe: Bun dough
  makes: 1.7 kg
  ingredients:
  milk: 500 ml
  yeast: 25 g
  sugar: 100 g
  flour: 1 kg, plus 12.5 g to dust
  salt: 31 g
  steps:
  sponge = milk + yeast + 10 g sugar: leave 15 min
  dough = sponge + flour + rest of sugar + salt: knead, and cut into 62.5 g pieces
  """

test "an ingredient with any amount under 10 g isn't rounded" with scenarios {
  with_tool(() => {
    expect card_texts("--round --times 1/3", buns) == [
      "Bun dough makes 567 g",
      "Scaled × ⅓. Numbers in notes and steps are not scaled.",
      "167 ml milk",
      "8⅓ g yeast",
      "3⅓ g sugar (of 33⅓ g)",
      "333 g flour, plus 12.5 g to dust [not scaled]",
      "30 g sugar (of 33⅓ g)",
      "10 g salt",
      "1. leave 15 min",
      "2. knead, and cut into 62.5 g pieces",
    ]
  })
}

const trifle = """
  recipe: Trifle
  makes: 2 large bowls
  ingredients:
  cream: 250 mL
  yolks: 6
  sugar: 1/3 cup
  sponge: 9 inch round
  berries: 250-300 g
  steps:
  custard = cream + yolks + sugar: cook to 82 °C
  hold back 1/3 for the top
  layers = sponge + custard: layer
  trifle = layers + berries + held custard: finish, and chill
  """

test "--round leaves counts, other units, words and batches alone" with scenarios {
  with_tool(() => {
    expect card_texts("--round --times 1¼", trifle) == [
      "Trifle makes 1¼ × 2 large bowls",
      "Scaled × 1¼. Numbers in notes and steps are not scaled.",
      "[A] custard — make once: ⅔ for step 2, ⅓ for step 3",
      "313 mL cream",
      "7½ yolks",
      "5/12 cup sugar",
      "1. cook to 82 °C hold back ⅓ for the top",
      "trifle",
      "1¼ × 9 inch round sponge",
      "⅔ batch [A] custard",
      "1¼ × 250-300 g berries",
      "⅓ batch [A] custard held back",
      "2. layer",
      "3. finish, and chill",
    ]
  })
}

const kouign_amann = """
  recipe: Kouign-amann
  ingredients:
  sugar: 100 g
  butter: 125 g
  steps:
  first = 1/3 of sugar + 1/2 of butter: fold
  second = first + 1/3 of sugar + rest of butter: fold again
  cake = second + rest of sugar: bake
  """

test "equal parts add back, whether their nearest grams are too few or too many" with scenarios {
  with_tool(() => {
    expect card_texts("--round", kouign_amann) == [
      "Kouign-amann",
      "34 g sugar (of 100 g)",
      "63 g butter (of 125 g)",
      "33 g sugar (of 100 g)",
      "62 g butter (of 125 g)",
      "33 g sugar (of 100 g)",
      "1. fold",
      "2. fold again",
      "3. bake",
    ]
  })
}
