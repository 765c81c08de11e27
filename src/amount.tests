import ./samples { measure }

fn part_of(text: Str, top: Int, bottom: Int) -> Text? {
  parse(text).times(Fraction(top, bottom))?.text()
}

test "a part of a measured amount is exact" {
  expect part_of("250g", 1, 3) == "83⅓ g"
  expect part_of("3", 1, 2) == "1½"
  expect part_of("4 fl oz", 1, 5) == "4/5 fl oz"
  expect part_of("9223372036854775807 g", 2, 3) is none
}

test "a decimal stays a decimal only while that's exact" {
  expect part_of("0.7 l", 1, 2) == "0.35 l"
  expect part_of("2.5 g", 1, 3) == "5/6 g"
}

test "a common unit agrees with its number" {
  expect part_of("1 1/2 cups", 1, 3) == "½ cup"
  expect part_of("1 1/2 cups", 2, 3) == "1 cup"
  expect part_of("1 1/2 cup", 1, 1) == "1½ cups"
}

test "no sums are done on an amount that isn't one number and a unit" {
  text = each(
    "2-3 cloves",
    "2 to 3",
    "1 lb 4 oz",
    "1 cup + ½",
    "1 and a half",
    "1 and half",
    "1 cup+splash",
    "1,5 kg",
    "a pinch",
    "0 g",
  )
  expect part_of(text, 1, 1) == text
  expect part_of(text, 1, 2) == "½ of {text}"
}

test "sums are done on a number alone, or with one word, or with a fluid measure" {
  (number, half) = each(("6", "3"), ("1 1/2", "¾"), ("2½", "1¼"), ("0.7", "0.35"))
  expect part_of(number, 1, 2) == half
  unit = each("", "fl ", "fl. ", "fluid ", "FL ", "Fl. ", "FLUID ")
    + each("oz", "oz.", "drams", "inch", "T", "fl", "œufs")
  expect part_of(number + each(" ", "") + unit, 1, 2) == "{half} {unit}"
}

test "any other words after a number are shown as written, and divided by naming the share" {
  words = each("inch", "oz", "cups", "large", "flat", "fluids", "fl.oz", "fl oz", "fluid ounces")
  text = each("9 ", "9", "1 1/2 ", "0.50 ")
    + "{words} {each("round", "each", "(packed)", "oz", "fl", "fluid")}"
  expect part_of(text, 1, 1) == text
  expect part_of(text, 1, 2) == "½ of {text}"
}

test "an amount that's joined to a second one is only divided by naming the share" {
  first = each("1", "2 1/2", "1 cup", "0.5 lb")
  space = each(" ", "-")
  joint = each("and", "or", "to", "plus", "AND", "Or", "&", "+")
  second = each("half", "a half", "three", "3", "½")
  text = first + space + "{joint} {second}".replace(" ", space)
  expect part_of(text, 1, 2) == "½ of {text}"
}

test "a joining word counts whatever sign is beside it, and a joining sign needs none" {
  sign = Char(u8(each(32..127)))
  if sign is 'a'..='z' | 'A'..='Z' { return }
  joint = each("{sign}plus ", " or{sign}", "{sign}and{sign}", "+", "&")
  text = "1 cup{joint}more"
  expect part_of(text, 1, 2) == "½ of {text}"
}

test "a unit may begin or end like a joining word" {
  unit = each("oranges", "tomatoes", "sandwiches", "fl-oz", "oréganos")
  expect part_of("4 {unit}", 1, 2) == "2 {unit}"
}

test "other units, and amounts in words, keep their dots" {
  text = each(
    "3 tbsp.",
    "3 Kg.",
    "3 mg.",
    "3 g..",
    "3 fl. ml.",
    "3 g .",
    "2-3 kg.",
    "1,5 l.",
    "3 g. each",
  )
  expect part_of(text, 1, 1) == text
}

test "an open amount has no parts" {
  expect parse(each("To taste", "as needed")) is :open(_)
  expect parse("") is :unstated
  expect part_of("to taste", 1, 2) == "to taste"
}

test "units match in the singular or the plural, and their case counts" {
  cups = measure("2 cups")
  expect cups.has_unit("cup") and not cups.has_unit("ml") and not cups.has_unit("")
  spoons = measure("2 T")
  expect spoons.has_unit("T") and not spoons.has_unit("t")
}

test "a multiple of an amount in words, or of none, is a prefix" {
  (words, space) = each(("9 inch round", " "), ("", ""))
  expect part_of(words, 3, 2) == "1½ ×{space}{words}"
  expect part_of(words, 1, 1) == words
  expect part_of(words, 1, 10) == "1/10 of{space}{words}"
}
