type Small = Int where 1 <= it <= 400
type Factor = Int where 1 <= it <= 3_000_000_000  // Any two of these multiply to an Int.

test "reads numbers as cooks write them" {
  expect parse("3") == Fraction(3, 1)
  expect parse("6/8") == Fraction { top: 3, bottom: 4 }
  expect parse(each("1 1/2", "1½", "1 ½", "1.5", "1.50", "3/2")) == Fraction(3, 2)
  expect parse(each(".25", "0.25", "¼")) == Fraction(1, 4)
}

test "refuses what isn't a positive number" {
  expect parse(each("", "0", "0.0", "0/2", "1/0", "-1", "1.", "1,5", "2-3", "1 2", "1/2/3", "x½"))
    is none
  expect parse(each("9223372036854775808", "0.00000000000000000001")) is none
}

test "writes mixed numbers and decimals" {
  expect Fraction(6, 2).mixed_text() == "3"
  expect Fraction(2, 3).mixed_text() == "⅔"
  expect Fraction(11, 8).mixed_text() == "1⅜"
  expect Fraction(29, 12).mixed_text() == "2\u{a0}5/12"
  expect Fraction(7, 20).decimal_text() == "0.35"
  expect Fraction(1, 16).decimal_text() == "0.0625"
  expect Fraction(201, 20).decimal_text() == "10.05"
  expect Fraction(100, 1).decimal_text() == "100"
  expect Fraction(1, 3).decimal_text() is none
}

test "what's written reads back as the same number" (top: Small, bottom: Small) {
  number = Fraction(top, bottom)
  expect parse(number.mixed_text().replace("\u{a0}", " ")) == number
  if number.decimal_text() is some(text) { expect parse(text) == number }
}

test "multiplies and divides, and gives up rather than round" {
  expect Fraction(3, 2).times(Fraction(1, 3)) == Fraction(1, 2)
  expect Fraction(50, 1).over(Fraction(250, 1)) == Fraction(1, 5)
  expect Fraction(Int.max_value(), 1).times(Fraction(2, 1)) is none
}

test "an answer that fits is found, however much cancels on the way" (
  a: Factor,
  b: Factor,
  c: Factor,
  d: Factor,
  common: Factor,
  other: Factor,
) {
  (first, second) = (Fraction(a * common, b * other), Fraction(c * other, d * common))
  product = Fraction(a * c, b * d)
  expect first.times(second) == product and product.over(second) == first
}
