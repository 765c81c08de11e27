import ./draft { Mistake }
import ./fraction { Fraction }
import ./random_recipes { random_recipe }
import ./samples { outcome, recipe_text }

test "divides an ingredient by shares, amounts and the rest" {
  expect outcome("oil: 1 1/2 cups", [
    "a = rest of oil: x",
    "b = 1/3 of oil + a: x",
    "c = b + 1/4 cup oil: x",
  ]) == "¾ cup; ½ cup + 1 a; 1 b + ¼ cup"
  expect outcome("eggs: 5", ["a = 2 eggs: x", "b = a + 3 eggs: x"]) == "2; 1 a + 3"
  expect outcome("dill: a handful", ["a = 1/3 of dill: x", "b = a + rest of dill: x"])
    == "⅓ of a handful; 1 a + ⅔ of a handful"
}

test "a size isn't halved" {
  expect outcome("sponge: 9 inch round\nsherry: 4 fl oz", [
    "base = 1/2 of sponge + 1 fl oz sherry: soak",
    "trifle = base + rest of sponge + rest of sherry: layer",
  ]) == "½ of 9 inch round + 1 fl oz; 1 base + ½ of 9 inch round + 3 fl oz"
  expect outcome("salmon: 6 oz each", ["a = 1/2 of salmon: x", "b = a + rest of salmon: x"])
    == "½ of 6 oz each; 1 a + ½ of 6 oz each"
  expect outcome("salmon: 6 oz each", ["a = 3 oz each salmon: x", "b = a + rest of salmon: x"])
    .starts_with("5: can't take 3 oz each from 6 oz each of 'salmon', as that isn't one number")
}

test "any number of steps may season to taste" {
  expect outcome("salt: to taste", ["a = salt: x", "b = a + salt: x"]) == "to taste; 1 a + to taste"
  expect outcome("salt", ["a = 1/2 of salt: x"])
    == "5: 'salt' has no amount to divide; use just its name"
}

test "eggs that are listed without a colon aren't given in full to two steps" {
  eggs = each("2 eggs", "two eggs", "eggs x2")
  expect outcome(eggs, ["a = {eggs}: x", "b = a + {eggs}: x"])
    == "3: each step would get all of '{eggs}'; put its amount, or 'as needed', after a colon"
}

test "oil whose quantity is only in its note isn't given in full to two steps" {
  expect outcome("potatoes: 2 kg\noil: , 200 ml", [
    "blanched = potatoes + oil: fry gently",
    "chips = blanched + oil: fry hard",
  ]) == "4: each step would get all of 'oil'; put its amount, or 'as needed', after a colon"
}

test "however a quantity is listed, one step may take all of it, and two may not" {
  quantity =
    each("2", "200 g", "1/2 cup", "½ cup", "0.5 l", "2-3", "２", "two", "x2", "a dozen", "deux")
  line = each(
    "oil: {quantity}",
    "{quantity} oil",
    "{quantity} oil:",
    "oil {quantity}",
    "oil, {quantity}",
    "oil ({quantity})",
    "oil：{quantity}",
    "oil: , {quantity}",
  )
  (name, _) = line.cut(':')
  expect read_recipe(recipe_text(line, ["a = {name}: x"])).ingredients[0].name == name
  expect read_recipe(recipe_text(line, ["a = {name}: x", "b = a + {name}: x"])) fails Mistake {
    line: some(3),
    ..,
  }
}

test "only 'to taste' or 'as needed' in the amount's place lets several steps have all of it" {
  name = each("salt", "T55 flour", "two eggs", "salt to taste", "oil, as needed")
  note = each("", ", fine", ", 200 ml", ", to taste", ", as needed")
  steps: List<Str> = ["a = {name}: x", "b = a + {name}: x", "c = b + {name}: x"]
  count = each(1..=3)
  mark = each("to taste", "as needed", "To Taste", "AS NEEDED")
  expect outcome("{name}: {mark}{note}", steps[..count]).count(mark) == count
  unmarked = if note.is_empty() { name + each("", ":") } else { "{name}: {note}" }
  expect outcome(unmarked, steps[..count])
    == if count == 1 {
      ""
    } else {
      "3: each step would get all of '{name}'; put its amount, or 'as needed', after a colon"
    }
}

test "a name with a number in it may still be used as needed" {
  expect outcome("00 flour: as needed", ["a = 00 flour: x", "b = a + 00 flour: x"])
    == "as needed; 1 a + as needed"
}

test "refuses an ingredient that doesn't add up" {
  expect outcome("oil: 100 ml", ["a = 33 ml oil: x", "b = a + 2/3 of oil: x"])
    == "3: no step uses the last ⅓ ml of 'oil'"
  expect outcome("oil: 100 ml", ["a = {each("oil", "1 ml oil")}: x", "b = a + oil: x"])
    == "3: the steps use more than 100 ml of 'oil'; give each a share, or one 'rest of oil'"
  expect outcome("oil: 100 ml", ["a = oil: x", "b = a + rest of oil: x"])
    == "3: nothing is left for 'rest of oil'"
  expect outcome("oil: 100 ml", ["a = rest of oil: x", "b = a + rest of oil: x"])
    == "3: only one step can take 'rest of oil'"
  expect outcome("oil: 1 l", ["a = 100 cl oil: x"])
    .starts_with("5: can't take 100 cl from 1 l of 'oil'")
  expect outcome("oil: 1 l", ["a = 1 l olive oil: x"])
    .starts_with("5: can't take 1 l olive from 1 l of 'oil'")
  expect outcome("oil: 1,000 ml", ["a = 50 ml oil: x"]).contains("isn't one number and a unit")
  expect outcome("oil: 1 l", ["a = held oil: x"]).starts_with("5: only a step's result can be held")
  expect outcome("oil: 9223372036854775807 l", ["a = 2/3 of oil: x", "b = a + rest of oil: x"])
    == "3: the parts of 'oil' have too many digits to work out exactly"
}

test "a tablespoon isn't taken for a cup" {
  expect outcome("whites: 8\nsugar: 2 cups", [
    "foam = whites + 1 tablespoon sugar: whisk",
    "meringue = foam + rest of sugar: whisk stiff",
  ]).starts_with("6: can't take 1 tablespoon from 2 cups of 'sugar'; use the same unit")
}

// No two of these units match, though a few convert. A slash separates a singular from its plural.
// The list is kept apart from the program's own, so that a slip there shows up here.
const kitchen_units = """
  bunch/bunches can/cans clove/cloves cup/cups gallon/gallons gram/grams head/heads leaf/leaves
  liter/liters litre/litres ounce/ounces pinch/pinches pint/pints pound/pounds quart/quarts
  sheet/sheets slice/slices sprig/sprigs stalk/stalks stick/sticks tablespoon/tablespoons
  teaspoon/teaspoons mg g kg ml cl dl l L oz lb lbs t T tsp tbsp Tbsp c pt qt gal mm cm inch
  mL G KG Kg ML kilogram milligram milliliter millilitre dash drop jar fl_oz fl._oz fluid_ounce fl_dr
  """

// Each spelling, with a number for its unit. A plain count comes first.
fn unit_spellings() -> List<(Int, Text)> {
  var spellings: List<(Int, Text)> = [(0, "")]
  for at, forms in kitchen_units.words().list() {
    for form in forms.split('/') {
      spellings.push((at + 1, form.replace("_", " ")))
      if forms.has('/') { spellings.push((at + 1, form.upper_ascii())) }
    }
  }

  spellings
}

// What a step gets for one of `asked` from two of `listed`, where those convert.
table converted(asked: Str, listed: Str) -> Str? {
  "g"          | "kg"         => "1/1000 kg;"
  "ml" or "mL" | "l" or "L"   => "1/1000 "
  "ml" or "mL" | "ml" or "mL" => "1 m"
  "l" or "L"   | "l" or "L"   => "1 "
  "kg"         | "g"          => "3: the steps use more than 2 g"
  "l" or "L"   | "ml" or "mL" => "3: the steps use more than 2 m"
  _            | _            => none
}

test "a step may take an amount in the listed unit or one that converts, and in no other" {
  spellings = unit_spellings()
  for (listed_unit, listed) in spellings {
    for (asked_unit, asked) in spellings {
      answer = outcome("oil: 2 {listed}", ["a = 1 {asked} oil: x", "b = a + rest of oil: x"])
      start = if asked_unit == listed_unit {
        "1"
      } else {
        converted(asked, listed) else "5: can't take"
      }

      expect (listed, asked, answer.starts_with(start)) == (listed, asked, true)
    }
  }
}

test "a weight is never taken for a volume, or a volume for a weight" {
  (weight, volume) = (each("g", "kg"), each("ml", "mL", "l", "L"))
  (listed, asked) = each((weight, volume), (volume, weight))
  expect outcome("oil: 5000 {listed}", ["a = 1 {asked} oil: x", "b = a + rest of oil: x"])
    == "5: can't take 1 {asked} from 5000 {listed} of 'oil'; use the same unit, or a share, as in '1/2 of oil'"
}

test "a refusal stays in the listed unit when a step asks in another" {
  expect outcome("oil: 1 kg", ["a = 250 g oil: x"]) == "3: no step uses the last ¾ kg of 'oil'"
  expect outcome("oil: 2500 mL", ["a = 1 l oil: x"]) == "3: no step uses the last 1500 mL of 'oil'"
  expect outcome("oil: 1500 g", ["a = 2 kg oil: x"])
    .starts_with("3: the steps use more than 1500 g")
  expect outcome("oil: 1 g", ["a = 9223372036854775807 kg oil: x"])
    == "5: the parts of 'oil' have too many digits to work out exactly"
}

test "an amount is only ever shown in its own unit" {
  spellings = unit_spellings()
  (unit, listed) = each(spellings)
  shown = outcome("oil: {each(1, 2)} {listed}", ["a = oil: x"])
  expect spellings.has((unit, shown[1..].trim()))
}

test "refuses shares that are too fine to work out, wherever that turns up" {
  (line, stated, first, second) = each(
    (3, "1 l", "1/4000000007 of oil", "1/4000000009 of oil"),
    (5, "4000000007 l", "1/4000000009 l oil", "rest of oil"),
    (3, "9223372036854775807 l", "1/5 of oil", "1/5 of oil"),
  )
  expect outcome("oil: {stated}", ["a = {first}: x", "b = a + {second}: x"])
    == "{line}: the parts of 'oil' have too many digits to work out exactly"
}

test "a refusal gives the total and what's left in the form of the ingredient's line" {
  expect outcome("oil: 1½ l", ["a = 1.25 l oil: x"]) == "3: no step uses the last ¼ l of 'oil'"
  expect outcome("oil: 1½ l", ["a = 1.75 l oil: x"]).starts_with("3: the steps use more than 1½ l")
}

test "a long decimal is divided if its parts can be written" {
  expect outcome("oil: 1.3333333333 l", ["a = 1 l oil: x", "b = a + rest of oil: x"])
    == "1 l; 1 a + 3333333333/10000000000 l"
  expect outcome("oil: 0.6666666667 l", ["a = 0.6666666667 l oil: x"]) == "6666666667/10000000000 l"
}

test "a plain name takes all that isn't held back" {
  made = "a = oil: x\nhold back 1/4"
  expect outcome("oil", [made, "b = a: x"]) == "; ¾ a"
  expect outcome("oil", [made, "b = a: x", "c = b + held a: x"]) == "; ¾ a; 1 b + ¼ a"
  expect outcome("oil", [made, "b = 1/2 of a: x", "c = b + rest of a: x"]) == "; ½ a; 1 b + ¼ a"
}

test "refuses a preparation that doesn't add up" {
  made = "a = oil: x\nhold back 1/2"
  expect outcome("oil", ["a = oil: x", "b = a: x", "c = b + a: x"])
    .starts_with("5: the steps use more than the batch of 'a'")
  expect outcome("oil", [made, "b = 2/3 of a: x"])
    .starts_with("5: the steps use more than the batch")
  expect outcome("oil", ["a = oil: x", "b = 2/3 of a: x"])
    == "5: no step uses the last ⅓ of the batch of 'a'"
  expect outcome("oil", [made, "b = held a: x", "c = b + held a: x"])
    == "8: the held 'a' has already been used"
  expect outcome("oil", ["a = oil: x", "b = held a: x"]) == "6: none of 'a' was held back"
  expect outcome("oil", ["a = oil: x", "b = 1/2 cup a: x"])
    .starts_with("6: 'a' has no stated amount")
}

test "refuses names that are unknown, repeated or never used" {
  expect outcome("oil", ["a = oil + {each("a", "b", "salt")}: x", "b = a: x"])
    .ends_with("' isn't an ingredient or an earlier step")
  expect outcome("oil", ["Oil = oil: x"]) == "5: the name 'Oil' is already taken"
  expect outcome("oil\noil", ["a = oil: x"]) == "4: the name 'oil' is already taken"
  expect outcome("oil", ["a = oil + oil: x"])
    == "5: 'oil' repeats something that this step already uses"
  expect outcome("oil\nsalt", ["a = oil: x"]) == "4: no step uses 'salt'"
  expect outcome("oil: as needed", ["a = oil: x", "b = oil: x"]) == "5: no later step uses 'a'"
}

test "a ratio in a name isn't read as an amount" {
  expect outcome("syrup 2:1: 100 ml", ["a = syrup 2:1: shake"])
    .starts_with("3: a name can't have : in it")
}

test "a name with any sign in it is read whole, or else refused" {
  sign = Char(u8(each(33..127)))
  (ingredient, step) = each(("syrup 2{sign}1", "a"), ("syrup", "mix 2{sign}1"))
  colon = each(": ", ":")
  stated = each("", "100 ml")
  text = recipe_text(if stated.is_empty() { ingredient } else { ingredient + colon + stated }, [
    "{step} = {ingredient}{colon}shake",
  ])
  recipe = read_recipe(text) catch _ {
    expect sign is ':' | '+' | '='
    return
  }

  expect recipe.ingredients.map(each => (each.name, each.amount.text())) == [(ingredient, stated)]
  expect recipe.steps.map(each => (each.name, each.action)) == [(step, "shake")]
}

fn shares_in(text: Str) -> List<(Source, Fraction)> {
  read_recipe(text).steps.flat_map(step => step.inputs).map(input => match input {
    :portion(portion) => (Source.ingredient(portion.ingredient), portion.share)
    :draw(draw) => (Source.step(draw.step), draw.share)
  })
}

test "a recipe in capitals is divided in the same way" (seed: u32) {
  text = random_recipe(seed, 6).text.replace(" g i", " g of i")
  expect shares_in(text.upper_ascii()) == shares_in(text)
}
