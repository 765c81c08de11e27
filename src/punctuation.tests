// Tests how the commas and dots in an amount are read.
import server/scenarios
import ./adjustment { Adjustment }
import ./amount
import ./command { card_texts, with_tool }
import ./draft { ListedIngredient, parse }
import ./samples { recipe_text, tea_for }
import ./wording

const cream_sauce = """
  recipe: Cream sauce
  makes: 1.2 kg.
  ingredients:
  butter: 250 g,cold
  flour: 48 g,
  bones: 1,5 kg,roasted
  cream: 750 ml.
  mustard: 3 tbsp.
  salt: to taste,fine
  steps:
  base = 100 g. butter + flour + bones + salt: brown
  sauce = base + cream + mustard + rest of butter + salt: simmer, and strain
  """

test "a comma or a dot doesn't spoil a metric unit" with scenarios {
  with_tool(() => {
    expect card_texts("--times 35/24 --round", cream_sauce) == [
      "Cream sauce makes 1.75 kg",
      "Scaled × 1 11/24. Numbers in notes and steps are not scaled.",
      "146 g butter (of 365 g, cold)",
      "70 g flour",
      "1 11/24 × 1,5 kg bones, roasted",
      "to taste salt, fine",
      "1.094 l cream",
      "4⅜ tbsp. mustard",
      "219 g butter (of 365 g, cold)",
      "to taste salt, fine",
      "1. brown",
      "2. simmer, and strain",
    ]
  })
}

test "a decimal comma doesn't begin a note" {
  draft = parse(recipe_text("beef: 1,5 kg", ["x = beef: sear"]))
  expect draft.ingredients[0]
    == ListedIngredient { line: 3, name: "beef", amount: :worded("1,5 kg"), note: "" }
}

test "an amount ends at its first comma that has no digit straight after it" {
  stated = each("250 g", "1,5 kg", "1,000,000", "١,٥ kg", "to taste", "")
  for next in List.filled_by(95, at => "{Char(u8(32 + at))}") + ["", "é", "½", " 2"] {
    draft = parse(recipe_text("beef: {stated},{next}", ["x = beef: sear"]))
    (quantity, note) = if next.parse_digits(10) is none {
      (Text(stated), next.trim())
    } else {
      ("{stated},{next}", "")
    }

    expect draft.ingredients[0]
      == ListedIngredient { line: 3, name: "beef", amount: amount.parse(quantity), note }
  }
}

fn shown_makes(makes: Str) -> Text? {
  wording.heading_of(parse(tea_for(makes)).heading, Adjustment {}).makes
}

test "an unscaled 'makes:' is as it's written, but for a metric unit's dot" {
  metric_amount = each("3/2 l", "1500g", "0.50 kg")
  expect shown_makes("{metric_amount}.") == metric_amount
  other = each("3 tbsp.", "3 g..", "2-3 kg.", "about 2 l.", "24.")
  expect shown_makes(other) == other
}
