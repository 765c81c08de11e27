// Rounds metric amounts to whole grams. All that's said of grams here goes for milliliters too.
import ./amount { Measure }
import ./fraction { Fraction, Positive }
import ./metric

// Anything under this many grams goes on the fine scale.
const least_rounded = 10

// It's wider than a Fraction, since kilograms that fit in 64 bits may not fit as grams.
data Grams { top: i128, bottom: Positive } where top > 0

fn Grams.of(measure: Measure) -> Grams {
  Grams { top: i128(measure.number.top) * grams_in(measure.unit), bottom: measure.number.bottom }
}

fn grams_in(unit: Str) -> Positive {
  metric.unit_size(unit) else panic("only metric units are rounded")
}

fn Grams.floor(self) -> i128 { @top / @bottom }

fn Grams.nearest(self) -> i128 {
  @floor() + if 2 * (@top % @bottom) >= @bottom { 1 } else { 0 }
}

pub fn applies_to(exact: Measure) -> Bool {
  metric.unit_size(exact.unit) is not none and Grams.of(exact).floor() >= least_rounded
}

// Returns none if the answer needs more than 64 bits.
pub fn to_nearest(exact: Measure) -> Measure? { weighed(Grams.of(exact).nearest(), exact.unit) }

// Writes whole grams by the metric rule, for an ingredient that's listed in `unit`.
fn weighed(grams: i128, unit: Str) -> Measure? {
  size = grams_in(unit)
  common = size.gcd(Int(grams % size))
  number = Fraction { top: try Int.of(grams / common), bottom: size / common }
  metric.as_weighed(Measure { number, unit, is_decimal: true })
}
