// Decides whether each amount on a card is rounded, or only scaled.
import ./amount { Amount }
import ./fraction { Fraction }
import ./recipe { Ingredient, Portion, Recipe }
import ./rounding { Rounded }
import ./scale { Amounts }

// What's done to a recipe's amounts. They're scaled first, and then perhaps rounded.
pub data Adjustment { factor: Fraction = fraction.one, rounds: Bool = false }

// Returns none if the amount in 'makes:' is neither scaled nor rounded.
pub fn Adjustment.apply_to_makes(self, stated: Amount) -> Amount? {
  if @rounds and rounding.round("makes:", stated, [fraction.one], @factor) is some(rounded) {
    return :measured(rounded.total)
  }

  if @factor.is_one() { return none }
  scale.scaled(stated, @factor, is_weighed: true) else fail scale.too_many_digits("makes:")
}

// Gives the amounts for one recipe's rows. An ingredient's parts have to be rounded together, so
// that's done in advance.
pub type RowAmounts { pub readonly factor: Fraction, rounded: Map<Size, Rounded> }

pub fn RowAmounts.new(dish: Recipe, adjustment: Adjustment) -> RowAmounts {
  factor = adjustment.factor
  RowAmounts {
    factor,
    rounded: if adjustment.rounds { rounding.round_ingredients(dish, factor) } else { Map() },
  }
}

pub fn RowAmounts.for_portion(self, ingredient: Ingredient, portion: Portion) -> Amounts {
  rounded =
    @rounded.get(portion.ingredient) else return scale.amounts_of(ingredient, portion, @factor)
  Amounts { part: :measured(rounded.parts[portion.place]), total: :measured(rounded.total) }
}
