// Tests that a rate, such as 18 g/kg, is found and is never scaled.
import server/scenarios { run_command }
import ./adjustment { Adjustment }
import ./card
import ./command { card_texts, refusal, with_tool }
import ./draft { Mistake }
import ./fraction { Fraction }
import ./resolve
import ./samples { tea, tea_for }

const sausages = """
  recipe: Sausages
  makes: 10
  ingredients:
  pork: 1 kg, 100 g/portion
  salt: 18 g/kg
  pepper: 2 g per kg
  steps:
  farce = pork + salt + pepper: grind, and stuff
  """

test "the first rate is refused on a scaled card, and shown on any other" with scenarios {
  with_tool(() => {
    expect run_command("--makes 30", input: sausages) == refusal(
      1,
      "line 5: can't scale the rate '18 g/kg'; give the whole amount, or 'as needed, 18 g/kg'",
    )
    expect card_texts("--makes 10", sausages) == [
      "Sausages makes 10",
      "1 kg pork, 100 g/portion",
      "18 g/kg salt",
      "2 g per kg pepper",
      "1. grind, and stuff",
    ]
  })
}

// Gives the refusal, or none if there's a card.
fn mistake_in(recipe: Str, factor: Fraction, rounds: Bool = false) -> Mistake? {
  adjustment = Adjustment { factor, rounds }
  _ = card.lay_out(resolve.read_recipe(recipe), 800, adjustment: adjustment) catch Mistake(e) {
    return e
  }

  none
}

fn rate_mistake(line: Int, rate: Str) -> Mistake {
  Mistake {
    line,
    message: "can't scale the rate '{rate}'; give the whole amount, or 'as needed, {rate}'",
  }
}

test "no rate is scaled, however it's written, and the advice that's given works" {
  rate = each("18g", "0.50 kg", "1 1/2 fl oz", "2-3 T", "a pinch", "5 г", "2 ग्रा")
    + each("/kg", "/L of stock", "/œuf", "/人", " per kg", " PER 100 g", " (Per head)", "-per-lb")
  recipe = tea.replace("5 g", "{rate}, dry")
  for (factor, rounds) in [(Fraction(3, 1), false), (Fraction(1, 2), true)] {
    expect mistake_in(recipe, factor, rounds) == rate_mistake(3, rate)
    expect mistake_in(recipe, fraction.one, rounds) is none
    expect mistake_in(tea.replace("5 g", "as needed, {rate}"), factor, rounds) is none
  }
}

test "no other amount is a rate" {
  stated = each(
    "1/2 cup",
    "2 peppers",
    "3 perch",
    "1 caper",
    "2 éper",
    "2 e\u{301}per",
    "1 cup/240 ml",
    "18 g/100 g",
    "18 g / kg",
    "1 tsp./lb",
    "2/head",
    "5 g/",
    "2%",
  )
  expect mistake_in(tea.replace("5 g", stated), Fraction(3, 1)) is none
}

test "a rate in a name, a note or 'makes:' doesn't count" {
  rate = each("2 g/cup", "2 g per cup")
  recipe =
    each(tea.replace("leaves", "leaves {rate}"), tea.replace("5 g", "5 g, {rate}"), tea_for(rate))
  expect mistake_in(recipe, Fraction(3, 1)) is none
}

test "the rate that's refused is the first listed, and not the first used" {
  recipe = sausages.replace("salt + pepper", "pepper + salt")
  expect mistake_in(recipe, Fraction(3, 1)) == rate_mistake(5, "18 g/kg")
}

test "a recipe that doesn't add up is refused for that, and not for its rate" {
  expect mistake_in(sausages.replace("+ pepper", "+ 1/2 of pepper"), Fraction(3, 1))
    == Mistake { line: 6, message: "no step uses the last ½ of 2 g per kg of 'pepper'" }
}

const bacon = """
  recipe: Bacon
  ingredients:
  belly: 2 kg
  salt: 25 g/kg
  sugar: 20 g
  steps:
  bacon = belly + salt + sugar: rub
  """

test "an unused ingredient or a missing 'makes:' is refused before a rate" with scenarios {
  with_tool(() => {
    expect run_command("--times 2", input: bacon.replace(" + sugar", ""))
      == refusal(1, "line 5: no step uses 'sugar'")
    expect run_command("--makes 2", input: bacon)
      == refusal(1, "--makes needs a line 'makes:'; use --times instead")
  })
}
