// Rounds metric amounts to whole grams. All that's said of grams here goes for milliliters too.
import ./amount { Measure }
import ./fraction { Fraction, Positive }
import ./metric
import ./ratio { Ratio }

// Anything under this many grams goes on the fine scale.
const least_rounded = 10

// It's wider than a Fraction, since kilograms that fit in 64 bits may not fit as grams.
data Grams { top: i128, bottom: Positive } where top > 0

spec fn Grams.value(self) -> Ratio { Ratio { top: @top, bottom: @bottom } }

fn Grams.of(measure: Measure) -> Grams {
  claim result.value() == metric.quantity(measure)

  Grams { top: i128(measure.number.top) * grams_in(measure.unit), bottom: measure.number.bottom }
}

fn grams_in(unit: Str) -> Positive {
  claim metric.convert(unit, unit) and result == metric.size_of(unit).top

  metric.unit_size(unit) else panic("only metric units are rounded")
}

fn Grams.floor(self) -> i128 {
  claim @value().is_near(result) and result * @bottom <= @top

  @top / @bottom
}

fn Grams.ceiling(self) -> i128 {
  claim @value().is_near(result) and result * @bottom >= @top

  @floor() + if @top % @bottom > 0 { 1 } else { 0 }
}

fn Grams.nearest(self) -> i128 {
  claim @value().rounds_to(result) and @value().is_near(result)

  @floor() + if 2 * (@top % @bottom) >= @bottom { 1 } else { 0 }
}

fn Grams.has_larger_fraction(self, other: Grams) -> Bool {
  (@top % @bottom) * other.bottom > (other.top % other.bottom) * @bottom
}

pub spec fn is_due(unit: Str, grams: Ratio) -> Bool {
  (metric.is_weight(unit) or metric.is_volume(unit)) and grams.top >= 10 * grams.bottom
}

pub spec fn whole_grams(shown: Measure) -> Int {
  metric.quantity(shown).top / metric.quantity(shown).bottom
}

// Says that `shown` is a whole number of grams, in a unit that converts to the listed one.
pub spec fn is_whole(shown: Measure, listed: Str) -> Bool {
  metric.convert(shown.unit, listed)
    and metric.quantity(shown).equals(Ratio { top: whole_grams(shown), bottom: 1 })
}

pub fn applies_to(exact: Measure) -> Bool {
  claim result == is_due(exact.unit, metric.quantity(exact))

  metric.unit_size(exact.unit) is not none and Grams.of(exact).floor() >= least_rounded
}

// Returns none if the answer needs more than 64 bits.
pub fn to_nearest(exact: Measure) -> Measure? {
  claim if result is some(shown) {
    is_whole(shown, exact.unit) and metric.quantity(exact).rounds_to(whole_grams(shown))
  }

  weighed(Grams.of(exact).nearest(), exact.unit)
}

// Rounds the parts of `total` so that they add back to what `to_nearest` gives for it. Returns none
// if an answer needs more than 64 bits.
pub fn parts_of(total: Measure, parts: [Measure]) -> List<Measure>? {
  proved require ratio.total(parts.map(part => metric.quantity(part)))
    .equals(metric.quantity(total))
  claim if result is some(shown) {
    shown.size == parts.size and every at, part in shown {
      is_whole(part, total.unit) and metric.quantity(parts[at]).is_near(whole_grams(part))
    }
  }

  claim if result is some(shown) {
    metric.quantity(total).rounds_to(shown.sum(part => whole_grams(part)))
  }

  exact = parts.map(part => Grams.of(part))
  all = Grams.of(total).nearest()
  prove exact.map(part => part.value()) == parts.map(part => metric.quantity(part))
  proof ratio.rounds_alike(
    ratio.total(exact.map(part => part.value())),
    metric.quantity(total),
    all,
  )
  wholes = share_out(all, exact)
  var shown = List<Measure>()
  for at, grams in wholes {
    invariant shown.size == at and shown.sum(part => whole_grams(part)) == wholes[..at].sum()
    invariant every done, part in shown {
      is_whole(part, total.unit) and whole_grams(part) == wholes[done]
    }

    shown.push(try weighed(grams, total.unit))
  }

  shown
}

// Each part gets its nearest gram. If those don't come to `total`, the parts that are closest to a
// half are rounded the other way, and in a tie the earlier part has the extra gram.
fn share_out(total: i128, parts: [Grams]) -> List<i128> {
  proved require ratio.total(parts.map(part => part.value())).rounds_to(total)
  claim result.size == parts.size and result.sum() == total
  claim every at, part in parts { part.value().is_near(result[at]) }

  var wholes = parts.map(part => part.nearest())
  var missing = total - wholes.sum()
  if missing == 0 { return wholes }

  is_short = missing > 0
  var order = List.filled_by(parts.size, at => at)
  order.sort_with((first, second) => parts[first].has_larger_fraction(parts[second]))
  if not is_short { order.reverse() }
  prove every at in 0..parts.size { order.has(at) }
  for turn, at in order {
    invariant wholes.size == parts.size and wholes.sum() + missing == total
    invariant if is_short { missing >= 0 } else { missing <= 0 }
    invariant every place, part in parts { part.value().is_near(wholes[place]) }
    invariant every place, part in parts {
      if order[..turn].has(place) { part.value().is_bounded_by(wholes[place], is_short) }
    }

    if missing == 0 { return wholes }
    moved = if is_short { parts[at].ceiling() } else { parts[at].floor() }
    missing -= moved - wholes[at]
    wholes[at] = moved
  }

  // Every part has now been rounded the same way, which is always enough.
  proof ratio.total_of_rounded(parts.map(part => part.value()), wholes, is_short)
  wholes
}

// Writes whole grams by the metric rule, for an ingredient that's listed in `unit`.
fn weighed(grams: i128, unit: Str) -> Measure? {
  claim if result is some(shown) { is_whole(shown, unit) and whole_grams(shown) == grams }

  size = grams_in(unit)
  common = size.gcd(Int(grams % size))
  number = Fraction { top: try Int.of(grams / common), bottom: size / common }
  listed = Measure { number, unit, is_decimal: true }
  prove size == common * number.bottom
  prove grams == common * (grams / size * number.bottom + grams % size / common)
  prove grams == common * number.top
  shown = try metric.as_weighed(listed)
  proof ratio.same_whole(metric.quantity(shown), metric.quantity(listed), grams)
  shown
}
