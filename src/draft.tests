import ./fraction { Fraction }

fn mistake_in(text: Str) -> Text {
  _ = parse(text) catch e { return "{e.line else 0}: {e.message}" }
  "none"
}

test "reads every kind of line" {
  draft = parse("""
    # From the blue folder
    Recipe: Garlic butter
    makes: 1 log
    note: Keeps 5 days: date it.

    Ingredients:
      butter:   250 g, soft, unsalted
      salt

    steps:
      mix = butter +\tsalt: beat at speed = 2: no faster
        Hold back 1/4 for the pass
    """)
  expect draft.heading
    == Heading { title: "Garlic butter", makes: "1 log", notes: ["Keeps 5 days: date it."] }
  expect draft.ingredients == [
    ListedIngredient {
      line: 7,
      name: "butter",
      amount: amount.parse("250 g"),
      note: "soft, unsalted",
    },
    ListedIngredient { line: 8, name: "salt", amount: :unstated, note: "" },
  ]
  expect draft.steps == [
    ListedStep {
      line: 11,
      name: "mix",
      uses: ["butter", "salt"],
      action: "beat at speed = 2: no faster",
      hold_back: HoldBack { share: Fraction(1, 4), purpose: "for the pass" },
    },
  ]
}

test "reads a file saved on Windows" {
  expect parse("\u{feff}recipe: Tea\r\nsteps:\r\ntea = leaves: steep\r\n").heading.title == "Tea"
}

test "says what's wrong with the heading or an ingredient" {
  expect mistake_in("") == "0: there's no title; begin with 'recipe: NAME'"
  expect mistake_in("recipe: x") == "0: there are no steps; list them after a line 'steps:'"
  expect mistake_in("recipe:") == "1: there's nothing after 'recipe:'"
  expect mistake_in("recipe: x\nrecipe: y") == "2: there's already a line 'recipe:'"
  expect mistake_in("flour: 1 kg").starts_with("1: expected 'recipe:'")
  expect mistake_in("ingredients:\n: 1 kg") == "2: the name is missing"
  expect mistake_in("ingredients:\nx = a: stir").starts_with("2: a name can't have + or =")
}

test "says what's wrong with a step" {
  step = each("heat the oven", "x: stir", "x = a", "x = a:", "x = a + : stir", "x = : stir")
  expect mistake_in("steps:\n{step}").starts_with("2: expected a step")
}

test "says what's wrong with holding back" {
  expect mistake_in("steps:\nhold back 1/2").starts_with("2: 'hold back' goes below")
  expect mistake_in("steps:\nx = a: stir\nhold back 1/2\nhold back 1/4")
    == "4: part of 'x' is already held back"
  share = each("", "0", "1", "3/2", "1/2 cup", "some")
  expect mistake_in("steps:\nx = a: stir\nhold back {share}")
    .starts_with("3: expected a share below 1")
}
