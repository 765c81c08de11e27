import server/scenarios { run_command }
import ./command { refusal, with_tool }
import ./samples { tea, tea_for }

fn making(makes: Text?) -> Heading { Heading { title: "Test", makes, notes: ["Heat to 190 °C."] } }

test "'makes:' is scaled like an ingredient's amount" {
  (makes, factor, shown) = each(
    ("24 portions", Fraction(5, 2), "60 portions"),
    ("24", Fraction(5, 12), "10"),
    ("24/2", Fraction(5, 12), "5"),
    ("1 sheet", Fraction(5, 2), "2½ sheets"),
    ("0.5 cup", Fraction(5, 1), "2.5 cups"),
    ("750 mL", Fraction(3, 1), "2.25 l"),
    ("2 large bowls", Fraction(3, 1), "3 × 2 large bowls"),
    ("24 portions, small", Fraction(1, 2), "½ of 24 portions, small"),
    ("as needed", Fraction(3, 1), "as needed"),
  )
  expect heading_of(making(makes), Adjustment { factor }).makes == shown
}

test "an unscaled 'makes:' is as it's written, but for a metric unit's dot" {
  metric_amount = each("3/2 l", "1500g", "0.50 kg")
  expect heading_of(making("{metric_amount}."), Adjustment {}).makes == metric_amount
  other = each("3 tbsp.", "3 g..", "2-3 kg.", "about 2 l.", "24.")
  expect heading_of(making(other), Adjustment {}).makes == other
}

test "'makes:' is refused if it has too many digits once it's scaled" {
  expect heading_of(making("9223372036854775807"), Adjustment {
    factor: Fraction(2, 1),
  }) fails Mistake { message: "an amount of 'makes:' has too many digits to work out exactly", .. }
}

test "a metric 'makes:' is rounded from 10 g or 10 ml up, and any other is as it was" {
  (makes, factor, shown) = each(
    ("999.5 g", fraction.one, "1 kg"),
    ("3/4 l", fraction.one, "750 ml"),
    ("5.25 mL", Fraction(2, 1), "11 mL"),
    ("0.00960 kg", fraction.one, "0.00960 kg"),
    ("29 g", Fraction(1, 3), "9⅔ g"),
    ("25/2 cup", fraction.one, "25/2 cup"),
    ("62.5 g each", fraction.one, "62.5 g each"),
  )
  expect heading_of(making(makes), Adjustment { factor, rounds: true }).makes == shown
}

test "a note that gives the factor comes before the chef's own" {
  expect heading_of(making(none), Adjustment { factor: Fraction(5, 12) }) == Heading {
    title: "Test",
    makes: none,
    notes: ["Scaled × 5/12. Numbers in notes and steps are not scaled.", "Heat to 190 °C."],
  }
}

fn noted(note: Text, factor: Fraction) -> Text {
  note_of(Ingredient { name: "00 flour", amount: amount.parse("1 kg"), note }, factor)
}

test "only a note with a numeral is marked, and only on a scaled card" {
  note = each("200 g", "in ½ cm dice", "⅕ of a bag", "２ bags", "٢")
  expect noted(note, Fraction(2, 1)) == "{note} [not scaled]" and noted(note, fraction.one) == note
  plain = each("", "cold", "plus one yolk")
  expect noted(plain, Fraction(2, 1)) == plain
}

test "a factor of one gives the same card as no option" with scenarios {
  with_tool(() => {
    recipe = tea_for("3/2 l").replace("5 g", "1500 g, 3 cups")
    plain = run_command("", input: recipe)
    expect plain.exit_code == 0
    for number in ["1", "1.0", "3/3"] {
      expect run_command("--times {number}", input: recipe) == plain
    }

    expect run_command("--makes 1.5", input: recipe) == plain
  })
}

test "a recipe that doesn't add up gets the same message when it's scaled" with scenarios {
  with_tool(() => {
    recipe = tea.replace("5 g", "1500 g").replace("= leaves", "= 1200 g leaves")
    for option in ["--times 2", "--times 1/3", "--times 9223372036854775807", "--makes 2"] {
      expect run_command(option, input: recipe)
        == refusal(1, "line 3: no step uses the last 300 g of 'leaves'")
    }
  })
}

test "a scaled amount with too many digits is refused" with scenarios {
  with_tool(() => {
    expect run_command("tea --times 9223372036854775807")
      == refusal(1, "an amount of 'leaves' has too many digits to work out exactly")
    expect run_command("--makes 9223372036854775807", input: tea_for("1/2"))
      == refusal(1, "an amount of 'makes:' has too many digits to work out exactly")
  })
}
