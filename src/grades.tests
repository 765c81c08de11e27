// Tests that a grade, such as the 80/20 of beef, is told from a number.
import server/scenarios
import ./command { card_texts, with_tool }
import ./random_recipes { mixed_number }
import ./samples { outcome }

const surf_and_turf = """
  recipe: Surf and turf
  ingredients:
  beef: 80/20, 2 lb
  salt: as needed, 18 g/kg
  shrimp: 16/20, 2 lb
  lemons: 3/2
  oil: 11/16 cup
  steps:
  patties = beef + salt + 10/11 of oil: shape, and sear
  plate = patties + shrimp + lemons + rest of oil: grill, and stack
  """

test "a grade isn't taken for a count" with scenarios {
  with_tool(() => {
    plain = card_texts("", surf_and_turf)
    expect (plain[1], plain[4]) == ("80/20 beef, 2 lb", "16/20 shrimp, 2 lb")
    expect card_texts("--times 24/12", surf_and_turf) == [
      "Surf and turf",
      "Scaled × 2. Numbers in notes and steps are not scaled.",
      "2 × 80/20 beef, 2 lb [not scaled]",
      "as needed salt, 18 g/kg [not scaled]",
      "1¼ cups oil (of 1⅜ cups)",
      "2 × 16/20 shrimp, 2 lb [not scaled]",
      "3 lemons",
      "⅛ cup oil (of 1⅜ cups)",
      "1. shape, and sear",
      "2. grill, and stack",
    ]
  })
}

test "a fraction alone is in words from a top of 10 up, and any other is a number" (
  drawn_top: u16,
  drawn_bottom: u8,
) {
  (top, bottom) = (each(9, 10, 1 + Int(drawn_top)), 1 + Int(drawn_bottom))
  written = "{top}/{bottom}"
  half = mixed_number(top, 2 * bottom)
  (stated, part) = each(
    (written, if top >= 10 { "½ of {written}" } else { half }),
    ("{written} oz", "{half} oz"),
    ("{written}oz", "{half} oz"),
    ("10 {written}", mixed_number(10 * bottom + top, 2 * bottom)),
    ("{top}", mixed_number(top, 2)),
  )
  halves = outcome("beef: {stated}", ["a = 1/2 of beef: x", "b = a + rest of beef: x"])
  expect halves.replace("\u{a0}", " ") == "{part}; 1 a + {part}"
}

test "what a step takes or holds back is never a grade" {
  expect outcome("eggs: 8", ["a = 10/2 eggs: x\nhold back 10/40", "b = a + 15/40 of eggs: x"])
    == "5; ¾ a + 3"
}
