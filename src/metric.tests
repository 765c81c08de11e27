import server/scenarios
import ./command { card_texts, with_tool }
import ./samples { measure }

fn weighed(text: Str) -> Text? { as_weighed(measure(text))?.text() }

test "from 1 kg up, a whole number of grams is in kg, as a decimal" {
  expect weighed(each("1000 g", "1 kg")) == "1 kg"
  expect weighed(each("1001 g", "1.001 kg")) == "1.001 kg"
  expect weighed(each("1250 g", "1¼ kg")) == "1.25 kg"
  expect weighed("18000 g") == "18 kg"
}

test "any other weight is in g, as a decimal where four places are exact" {
  expect weighed(each("999 g", "0.999 kg")) == "999 g"
  expect weighed(each("62½ g", "1/16 kg")) == "62.5 g"
  expect weighed(each("1000½ g", "1.0005 kg")) == "1000.5 g"
  expect weighed(each("6250/3 g", "2 1/12 kg")) == "2083⅓ g"
  expect weighed("1/16 g") == "0.0625 g"
  expect weighed("0.03125 g") == "1/32 g"
}

test "a volume keeps its spelling, unless its unit changes" {
  (small, large) = (each("ml", "mL"), each("l", "L"))
  expect weighed("600 {small}") == "600 {small}" and weighed("1800 {small}") == "1.8 l"
  expect weighed("7½ {large}") == "7.5 {large}" and weighed("⅝ {large}") == "625 ml"
}

test "no other unit or spelling is rewritten" {
  unit = each("G", "KG", "Kg", "ML", "Ml", "mg", "cl", "dl", "grams", "litres", "kgs", "g..", "oz")
  expect weighed("1500½ {unit}") == "1500½ {unit}"
}

test "an amount is only refused if it doesn't fit in the unit that it's shown in" {
  expect weighed("9223372036854775807 kg") == "9223372036854775807 kg"
  expect weighed("9223372036854775807 g") == "9223372036854775.807 kg"
  expect weighed("9223372036854775807/3 kg") is none
}

const custard = """
  recipe: Custard
  makes: 3/2 l.
  ingredients:
  milk: 1¼ L
  cream: 1½ cups
  sugar: 3/4 kg
  steps:
  slurry = 250 mL milk + 0.25 cup cream + 1/3 of sugar: whisk
  custard = slurry + rest of milk + rest of cream + rest of sugar: cook
  """

test "a step's other unit or decimal only changes its own ingredient" with scenarios {
  with_tool(() => {
    expect card_texts("", custard) == [
      "Custard makes 3/2 l",
      "250 ml milk (of 1.25 L)",
      "0.25 cup cream (of 1½ cups)",
      "¼ kg sugar (of ¾ kg)",
      "1 L milk (of 1.25 L)",
      "1.25 cups cream (of 1½ cups)",
      "½ kg sugar (of ¾ kg)",
      "1. whisk",
      "2. cook",
    ]
  })
}
