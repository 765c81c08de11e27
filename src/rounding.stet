// Rounds metric amounts to whole grams. All that's said of grams here goes for milliliters too.
import ./amount { Measure }
import ./fraction { Fraction, Positive }
import ./metric

// Anything under this many grams goes on the fine scale.
const least_rounded = 10

// It's wider than a Fraction, since kilograms that fit in 64 bits may not fit as grams.
data Grams { top: i128, bottom: Positive } where top > 0

fn Grams.of(measure: Measure) -> Grams {
  Grams { top: i128(measure.number.top) * grams_in(measure.unit), bottom: measure.number.bottom }
}

fn grams_in(unit: Str) -> Positive {
  metric.unit_size(unit) else panic("only metric units are rounded")
}

fn Grams.floor(self) -> i128 { @top / @bottom }

fn Grams.ceiling(self) -> i128 {
  @floor() + if @top % @bottom > 0 { 1 } else { 0 }
}

fn Grams.nearest(self) -> i128 {
  @floor() + if 2 * (@top % @bottom) >= @bottom { 1 } else { 0 }
}

fn Grams.has_larger_fraction(self, other: Grams) -> Bool {
  (@top % @bottom) * other.bottom > (other.top % other.bottom) * @bottom
}

pub fn applies_to(exact: Measure) -> Bool {
  metric.unit_size(exact.unit) is not none and Grams.of(exact).floor() >= least_rounded
}

// Returns none if the answer needs more than 64 bits.
pub fn to_nearest(exact: Measure) -> Measure? { weighed(Grams.of(exact).nearest(), exact.unit) }

// Rounds the parts of `total` so that they add back to what `to_nearest` gives for it. Returns none
// if an answer needs more than 64 bits.
pub fn parts_of(total: Measure, parts: [Measure]) -> List<Measure>? {
  wholes = share_out(Grams.of(total).nearest(), parts.map(part => Grams.of(part)))
  var shown = List<Measure>()
  for grams in wholes { shown.push(try weighed(grams, total.unit)) }
  shown
}

// Each part gets its nearest gram. If those don't come to `total`, the parts that are closest to a
// half are rounded the other way, and in a tie the earlier part has the extra gram.
fn share_out(total: i128, parts: [Grams]) -> List<i128> {
  var wholes = parts.map(part => part.nearest())
  var missing = total - wholes.sum()
  if missing == 0 { return wholes }

  is_short = missing > 0
  var order = List.filled_by(parts.size, at => at)
  order.sort_with((first, second) => parts[first].has_larger_fraction(parts[second]))
  if not is_short { order.reverse() }
  for at in order {
    if missing == 0 { break }
    moved = if is_short { parts[at].ceiling() } else { parts[at].floor() }
    missing -= moved - wholes[at]
    wholes[at] = moved
  }

  wholes
}

// Writes whole grams by the metric rule, for an ingredient that's listed in `unit`.
fn weighed(grams: i128, unit: Str) -> Measure? {
  size = grams_in(unit)
  common = size.gcd(Int(grams % size))
  number = Fraction { top: try Int.of(grams / common), bottom: size / common }
  metric.as_weighed(Measure { number, unit, is_decimal: true })
}
