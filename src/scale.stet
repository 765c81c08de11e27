// Multiplies amounts by a factor, exactly. A factor of one leaves them unscaled.
part proofs/scale

import ./amount { Amount, Measure }
import ./draft { Mistake }
import ./fraction { Fraction }
import ./metric
import ./ratio { Ratio }
import ./recipe { Ingredient, Notation, Portion, Recipe, taken_from }

pub fn too_many_digits(name: Str) -> Mistake {
  Mistake { line: none, message: "an amount of '{name}' has too many digits to work out exactly" }
}

// What a row shows: its own amount, and that of all of its ingredient.
pub data Amounts { part: Amount, total: Amount }

// Says that `shown` is exactly `exact` times that number, in its own unit or in one that converts.
spec fn is_scaled(shown: Amount, exact: Amount, multiple: Ratio) -> Bool {
  :measured(all) = exact else return shown.is_multiple_of(exact, multiple)
  shown is :measured(measure)
    and (measure.unit == all.unit or metric.are_convertible(measure.unit, all.unit))
    and metric.quantity(measure).equals(metric.quantity(all).times(multiple))
}

spec fn Amounts.are_scaled(self, stated: Amount, portion: Portion, factor: Ratio) -> Bool {
  is_scaled(@total, stated, factor)
    and if stated is :measured(_) {
      is_scaled(@part, portion.amount, factor)
    } else {
      @part.is_multiple_of(stated, portion.share.value().times(factor))
    }
}

pub fn amounts_of(ingredient: Ingredient, portion: Portion, factor: Fraction) -> Amounts {
  claim if succeeds {
    result.are_scaled(ingredient.amount, portion, factor.value())
  }

  exact_amounts(ingredient.amount, ingredient.notation, portion, factor)
    else fail too_many_digits(ingredient.name)
}

fn exact_amounts(
  stated: Amount,
  notation: Notation,
  portion: Portion,
  factor: Fraction,
) -> Amounts? {
  claim if result is some(amounts) { amounts.are_scaled(stated, portion, factor.value()) }

  is_weighed = not factor.is_one() or notation.has_mixed_units

  // An amount in words has one prefix, for its share and the factor together.
  part = if stated is :measured(_) {
    exact = try scaled(portion.amount, factor, is_weighed)
    if notation.has_decimal { exact.in_decimals() } else { exact }
  } else {
    multiple = try portion.share.times(factor)
    prefixed = try stated.times(multiple)
    proof amount.same_prefix(
      prefixed,
      stated,
      multiple.value(),
      portion.share.value().times(factor.value()),
    )
    prefixed
  }

  Amounts { part, total: try scaled(stated, factor, is_weighed) }
}

// `is_weighed` says that a metric amount goes into the unit that suits its size.
pub fn scaled(exact: Amount, factor: Fraction, is_weighed: Bool) -> Amount? {
  claim if result is some(shown) { is_scaled(shown, exact, factor.value()) }

  product = try exact.times(factor)
  if is_weighed and product is :measured(measure) {
    :measured(try metric.as_weighed(measure))
  } else {
    product
  }
}
