import ./draft { Mistake }
import ./panels as arranging
import ./resolve
import ./samples { recipe_text }

fn plain_text(words: Passage) -> Text {
  words.words.map(word => word.text).join(" ").replace("\u{a0}", " ")
}

// Lists each panel's heading, and then its cells.
fn said(text: Str, factor: Fraction = fraction.one, rounds: Bool = false) -> List<List<Text>> {
  dish = resolve.read_recipe(text)
  describe(dish, arranging.arrange(dish.steps), Adjustment { factor, rounds }).map(panel => {
    cells = panel.cells.map(cell => "{plain_text(cell.amount)}|{plain_text(cell.words)}")
    [plain_text(panel.heading)] + cells
  })
}

test "a part names its total, and a part that's set aside is called out" {
  text = recipe_text("butter: 250 g, cold", [
    "base = 1/3 of butter: melt",
    "hold back 1/4 for the pass",
    "sauce = base + rest of butter: whisk",
  ])
  expect said(text) == [
    [
      "",
      "83⅓ g|butter (of 250 g, cold)",
      "166⅔ g|butter (of 250 g, cold)",
      "|1. melt hold back ¼ for the pass",
      "|2. whisk",
    ],
  ]
}

test "a quantity in a note isn't given again with each part" {
  text = recipe_text("sugar: 1 cup, 200 g", [
    "base = 1/4 of sugar: melt",
    "sauce = base + rest of sugar: whisk",
  ])
  expect said(text)[0][1..3] == ["¼ cup|sugar (of 1 cup, 200 g)", "¾ cup|sugar (of 1 cup, 200 g)"]
}

test "a step's decimal is shown as one, and so is the rest" {
  expect said("""
    recipe: Puff pastry
    ingredients:
    flour: 1 kg
    butter: 1 kg
    steps:
    dough = flour + 0.35 kg butter: rub in
    pastry = dough + rest of butter: laminate
    """)[0][1..4]
    == ["1 kg|flour", "0.35 kg|butter (of 1 kg)", "0.65 kg|butter (of 1 kg)"]
}

test "a part that no decimal gives exactly is a fraction, and a decimal share doesn't count" {
  expect said("""
    recipe: Brioche
    ingredients:
    yeast: 10 g
    milk: 1 l
    steps:
    sponge = 2.4 g yeast + 0.5 of milk: whisk
    dough = sponge + 1/3 of yeast + rest of milk: knead
    enriched = dough + 1/4 of yeast: fold
    brioche = enriched + rest of yeast: prove and bake
    """)[0][1..7]
    == [
      "2.4 g|yeast (of 10 g)",
      "½ l|milk (of 1 l)",
      "3⅓ g|yeast (of 10 g)",
      "½ l|milk (of 1 l)",
      "2.5 g|yeast (of 10 g)",
      "1 23/30 g|yeast (of 10 g)",
    ]
}

test "one decimal amount, wherever it's written, makes every part a decimal" {
  (stated, shown) = each(("1 1/2", "1½"), ("1.50", "1.5"))
  taken = each("3/8", "⅜", "0.375", ".3750")
  asks = ["{taken} cup{each("", " of")}", "{each("1/2", "0.5")} of", "rest of"]
  parts = if stated.has('.') or taken.has('.') {
    ["0.375", "0.75", "0.375"]
  } else {
    ["⅜", "¾", "⅜"]
  }

  first = each(0..3)
  order = List.filled_by(3, at => (first + at) % 3)
  text = recipe_text("oil: {stated} cups", [
    "a = {asks[order[0]]} oil: x",
    "b = a + {asks[order[1]]} oil: x",
    "c = b + {asks[order[2]]} oil: x",
  ])
  expect said(text)[0][1..4] == order.map(at => "{parts[at]} cup|oil (of {shown} cups)")
}

test "a decimal counts if it's a count, a whole number or all that there is" {
  eggs = recipe_text("eggs: 4", ["a = 1.5 {each("", "of ")}eggs: x", "b = a + rest of eggs: x"])
  expect said(eggs)[0][1..3] == ["1.5|eggs (of 4)", "2.5|eggs (of 4)"]
  oil = recipe_text("oil: 1½ l", ["a = 1.0 l oil: x", "b = a + rest of oil: x"])
  expect said(oil)[0][1..3] == ["1 l|oil (of 1½ l)", "0.5 l|oil (of 1½ l)"]
  expect said(recipe_text("oil: 1½ l", ["a = 1.5 l oil: x"]))[0][1] == "1.5 l|oil"
}

test "only an ingredient that a step takes in another unit follows the metric rule" {
  expect said("""
    recipe: Puff pastry
    ingredients:
    flour: 1500 g
    water: 3/4 l
    butter: 1 kg
    steps:
    dough = flour + water + 200 g butter: rub in
    pastry = dough + rest of butter: laminate
    """)[0][1..5]
    == ["1500 g|flour", "¾ l|water", "200 g|butter (of 1 kg)", "800 g|butter (of 1 kg)"]
}

test "the metric rule covers every part and the total, in the listed spelling" {
  (stated, ask, part, rest, total) = each(
    ("2500 g", "1¼ kg", "1.25 kg", "1.25 kg", "2.5 kg"),
    ("1½ L", "250 mL", "250 ml", "1.25 L", "1.5 L"),
    ("1½ L", "½ l", "500 ml", "1 L", "1.5 L"),
    ("1200 mL", "62½ ml", "62.5 mL", "1137.5 mL", "1.2 l"),
  )
  text = recipe_text("oil: {stated}", ["a = {ask} oil: x", "b = a + rest of oil: x"])
  expect said(text)[0][1..3] == ["{part}|oil (of {total})", "{rest}|oil (of {total})"]
}

test "a step may take all of an ingredient in another unit" {
  expect said(recipe_text("oil: 1/2 l", ["a = 500 ml oil: x"]))[0][1] == "500 ml|oil"
}

test "the note on an ingredient that's used as needed is in each of its rows" {
  expect said("""
    recipe: Omelette
    ingredients:
    two eggs
    butter: as needed, about 20 g
    steps:
    beaten = two eggs + butter: beat
    omelette = beaten + butter: fry
    """)[0][1..4]
    == ["|two eggs", "as needed|butter, about 20 g", "as needed|butter, about 20 g"]
}

test "a shared panel says where it goes, and its rows say where they're from" {
  text = recipe_text("flour: 1 kg", [
    "dough = flour: knead",
    "hold back 1/3",
    "base = dough: roll",
    "pie = base + held dough: cover",
  ])
  expect said(text) == [
    ["[A] dough — make once: ⅔ for step 2, ⅓ for step 3", "1 kg|flour", "|1. knead hold back ⅓"],
    ["pie", "⅔ batch|[A] dough", "⅓ batch|[A] dough held back", "|2. roll", "|3. cover"],
  ]
}

const gratin = """
  recipe: Macaroni gratin
  ingredients:
  butter: 500 g, cold
  flour: 125 g
  milk: 3 L
  macaroni: 2 kg
  crumbs: 1 cup, 60 g
  salt: to taste
  steps:
  sauce = 1/4 of butter + flour + milk + salt: simmer 10 min
  hold back 1/4 for the top
  base = macaroni + rest of butter + sauce: toss
  gratin = base + held sauce + crumbs: bake 25 min
  """

test "amounts and totals are scaled, and batches, notes and actions aren't" {
  expect said(gratin, Fraction(5, 2)) == [
    [
      "[A] sauce — make once: ¾ for step 2, ¼ for step 3",
      "312.5 g|butter (of 1.25 kg, cold)",
      "312.5 g|flour",
      "7.5 L|milk",
      "to taste|salt",
      "|1. simmer 10 min hold back ¼ for the top",
    ],
    [
      "gratin",
      "5 kg|macaroni",
      "937.5 g|butter (of 1.25 kg, cold)",
      "¾ batch|[A] sauce",
      "¼ batch|[A] sauce held back",
      "2½ cups|crumbs, 60 g [not scaled]",
      "|2. toss",
      "|3. bake 25 min",
    ],
  ]
}

test "nothing is rounded when a recipe is scaled down" {
  expect said(
    """
      recipe: Pommes purée
      ingredients:
      potatoes: 5 kg, peeled
      butter: 2.4 kg
      cream: 1.5 L
      yolks: 6
      steps:
      riced = potatoes: boil 25 min, and rice
      puree = riced + 600 g butter + cream + yolks: beat smooth
      finished = puree + rest of butter: mount
      """,
    Fraction(5, 12),
  )[0][1..6]
    == [
      "2083⅓ g|potatoes, peeled",
      "250 g|butter (of 1 kg)",
      "625 ml|cream",
      "2½|yolks",
      "750 g|butter (of 1 kg)",
    ]
}

test "an amount in words, or none, goes behind its share times the factor" {
  expect said(
    """
      recipe: Trifle
      ingredients:
      sponge: 9 inch round
      sherry: 4 fl oz
      two eggs
      cream: 600 mL
      sugar: as needed, about 20 g
      steps:
      base = 1/2 of sponge + sherry: soak
      custard = two eggs + cream + sugar: cook to 82 °C
      layers = base + custard + 1/3 of sponge: layer
      trifle = layers + rest of sponge: crumble on top
      """,
    Fraction(3, 1),
  )[0][1..8]
    == [
      "1½ × 9 inch round|sponge",
      "12 fl oz|sherry",
      "3 ×|two eggs",
      "1.8 l|cream",
      "as needed|sugar, about 20 g [not scaled]",
      "9 inch round|sponge",
      "½ of 9 inch round|sponge",
    ]
}

test "a part's note comes with the scaled total" {
  (stated, factor, row) = each(
    ("1 cup, 200 g", Fraction(3, 1), "1½ cups|oil (of 3 cups, 200 g [not scaled])"),
    ("a jug, warm", Fraction(2, 1), "a jug|oil (of 2 × a jug, warm)"),
    ("a jug, warm", Fraction(1, 2), "¼ of a jug|oil (of ½ of a jug, warm)"),
  )
  text = recipe_text("oil: {stated}", ["a = 1/2 of oil: x", "b = a + rest of oil: x"])
  expect said(text, factor)[0][1..3] == [row, row]
}

test "rounded parts add back across panels, and the earliest step has the extra gram" {
  text = recipe_text("butter: 100 g", [
    "base = 1/3 of butter: melt",
    "sauce = 1/3 of butter: brown",
    "layers = 1/2 of sauce + rest of butter + base: layer",
    "dish = layers + rest of sauce: pour",
  ])
  shown = said(text, rounds: true)
  expect shown[0][1] == "33 g|butter (of 100 g)"
  expect shown[1][2..4] == ["33 g|butter (of 100 g)", "34 g|butter (of 100 g)"]
}

test "the letters don't run out" {
  expect [0, 25, 26, 27, 701, 702].map(at => letter(at)) == ["A", "Z", "AA", "AB", "ZZ", "AAA"]
}

fn making(makes: Text?) -> Heading { Heading { title: "Test", makes, notes: ["Heat to 190 °C."] } }

test "'makes:' is scaled like an ingredient's amount" {
  (makes, factor, shown) = each(
    ("24 portions", Fraction(5, 2), "60 portions"),
    ("24", Fraction(5, 12), "10"),
    ("24/2", Fraction(5, 12), "5"),
    ("1 sheet", Fraction(5, 2), "2½ sheets"),
    ("0.5 cup", Fraction(5, 1), "2.5 cups"),
    ("750 mL", Fraction(3, 1), "2.25 l"),
    ("2 large bowls", Fraction(3, 1), "3 × 2 large bowls"),
    ("24 portions, small", Fraction(1, 2), "½ of 24 portions, small"),
    ("as needed", Fraction(3, 1), "as needed"),
  )
  expect heading_of(making(makes), Adjustment { factor }).makes == shown
}

test "'makes:' is refused if it has too many digits once it's scaled" {
  expect heading_of(making("9223372036854775807"), Adjustment {
    factor: Fraction(2, 1),
  }) fails Mistake { message: "an amount of 'makes:' has too many digits to work out exactly", .. }
}

test "a metric 'makes:' is rounded from 10 g or 10 ml up, and any other is as it was" {
  (makes, factor, shown) = each(
    ("999.5 g", fraction.one, "1 kg"),
    ("3/4 l", fraction.one, "750 ml"),
    ("5.25 mL", Fraction(2, 1), "11 mL"),
    ("0.00960 kg", fraction.one, "0.00960 kg"),
    ("29 g", Fraction(1, 3), "9⅔ g"),
    ("25/2 cup", fraction.one, "25/2 cup"),
    ("62.5 g each", fraction.one, "62.5 g each"),
  )
  expect heading_of(making(makes), Adjustment { factor, rounds: true }).makes == shown
}

test "a note that gives the factor comes before the chef's own" {
  expect heading_of(making(none), Adjustment { factor: Fraction(5, 12) }) == Heading {
    title: "Test",
    makes: none,
    notes: ["Scaled × 5/12. Numbers in notes and steps are not scaled.", "Heat to 190 °C."],
  }
}

test "only a note with a numeral is marked, and only on a scaled card" {
  note = each("200 g", "in ½ cm dice", "⅕ of a bag", "２ bags", "٢")
  expect note_of(note, Fraction(2, 1)) == "{note} [not scaled]"
    and note_of(note, fraction.one) == note
  plain = each("", "cold", "plus one yolk")
  expect note_of(plain, Fraction(2, 1)) == plain
}
