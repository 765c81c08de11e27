import ./samples { measure }

fn nearest(text: Str) -> Text? { to_nearest(measure(text))?.text() }

test "an amount goes to its nearest gram, and a half goes up" {
  expect nearest(each("61½ g", "62 g", "62.4999 g")) == "62 g"
  expect nearest(each("62.5 g", "1/16 kg", "63⅓ g")) == "63 g"
}

test "a rounded amount follows the metric rule, in the listed spelling" {
  (exact, shown) = each(
    ("7291⅔ g", "7.292 kg"),
    ("1093.75 ml", "1.094 l"),
    ("999.4 g", "999 g"),
    ("999.5 g", "1 kg"),
    ("3/4 l", "750 ml"),
    ("3/4 L", "750 ml"),
    ("33.4 mL", "33 mL"),
    ("999.6 mL", "1 l"),
    ("0.9996 L", "1 L"),
  )
  expect nearest(exact) == shown
}

test "only a metric amount from 10 g or 10 ml up is rounded" {
  expect applies_to(measure(each("10 g", "0.01 kg", "10 mL", "1/100 l")))
  expect not applies_to(measure(each("9.999 g", "0.0099 L", "12.5 grams", "12.5 Kg", "12.5")))
}

test "a rounded amount is only refused if it doesn't fit in the unit that it's shown in" {
  expect nearest("9223372036854775807 kg") == "9223372036854775807 kg"
  expect nearest("9223372036854775807/2 g") == "4611686018427387.904 kg"
  expect nearest("9223372036854775807/9223372036854775803 kg") == "1 kg"
  expect nearest("9223372036854775807/3 kg") is none
}

fn divided(total: Str, parts: Str) -> Text? {
  shown = try parts_of(measure(total), parts.split_text(", ").map(part => measure(part)))
  shown.map(part => part.text()).join(", ")
}

test "each part goes to its nearest gram if those add back" {
  expect divided("100 g", "33⅓ g, 66⅔ g") == "33 g, 67 g"
  expect divided("1.0625 L", "0.0625 L, 1 L") == "63 ml, 1 L"
}

test "otherwise the parts that are closest to a half go the other way" {
  expect divided("61 g", "10.3 g, 20.4 g, 30.3 g") == "10 g, 21 g, 30 g"
  expect divided("62 g", "10.7 g, 20.6 g, 30.7 g") == "11 g, 20 g, 31 g"
  expect divided("30.5 g", "10.2 g, 20.3 g") == "10 g, 21 g"
}

test "in a tie, the earlier part has the extra gram" {
  expect divided("100 g", "33⅓ g, 33⅓ g, 33⅓ g") == "34 g, 33 g, 33 g"
  expect divided("50 g", "12½ g, 12½ g, 12½ g, 12½ g") == "13 g, 13 g, 12 g, 12 g"
}

test "a part that's already whole never moves" {
  expect divided("300 g", "200 g, 33⅓ g, 33⅓ g, 33⅓ g") == "200 g, 34 g, 33 g, 33 g"
  expect divided("325 g", "62½ g, 62½ g, 200 g") == "63 g, 62 g, 200 g"
}
