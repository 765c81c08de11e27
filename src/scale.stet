// Works out the amounts that a card shows.
import ./amount { Amount }
import ./metric
import ./recipe { Ingredient, Portion }

// An exact amount of this ingredient needs more than 64 bits.
pub data TooManyDigits { name: Text }

// What a row shows: its own amount, and that of all of its ingredient.
pub data Amounts { part: Amount, total: Amount }

pub fn amounts_of(ingredient: Ingredient, portion: Portion) -> Amounts {
  amounts = Amounts { part: portion.amount, total: ingredient.amount }
  if not portion.has_mixed_units { return amounts }
  Amounts {
    part: as_weighed(amounts.part) else fail TooManyDigits { name: ingredient.name },
    total: as_weighed(amounts.total) else fail TooManyDigits { name: ingredient.name },
  }
}

fn as_weighed(exact: Amount) -> Amount? {
  if exact is :measured(measure) { :measured(try metric.as_weighed(measure)) } else { exact }
}
