// Rounds metric amounts to whole grams. All that's said of grams here goes for milliliters too.
import ./amount { Amount, Measure }
import ./fraction { Fraction, Positive }
import ./metric
import ./ratio { Ratio }
import ./recipe { Recipe, taken_from }
import ./scale { too_many_digits }

// Anything under this many grams goes on the fine scale.
const least_rounded = 10

// It's wider than a Fraction, since kilograms that fit in 64 bits may not fit as grams.
data Grams { top: i128, bottom: Positive } where top > 0

spec fn Grams.value(self) -> Ratio { Ratio { top: @top, bottom: @bottom } }

fn Grams.of(measure: Measure) -> Grams {
  claim result.value() == metric.quantity(measure)

  Grams { top: i128(measure.number.top) * grams_in(measure.unit), bottom: measure.number.bottom }
}

fn grams_in(unit: Str) -> Positive {
  claim metric.are_convertible(unit, unit) and result == metric.size_of(unit).top

  metric.unit_size(unit) else panic("only metric units are rounded")
}

fn Grams.floor(self) -> i128 {
  claim @value().is_near(result) and result * @bottom <= @top

  @top / @bottom
}

fn Grams.ceiling(self) -> i128 {
  claim @value().is_near(result) and result * @bottom >= @top

  @floor() + if @top % @bottom > 0 { 1 } else { 0 }
}

fn Grams.nearest(self) -> i128 {
  claim @value().rounds_to(result) and @value().is_near(result)

  @floor() + if 2 * (@top % @bottom) >= @bottom { 1 } else { 0 }
}

fn Grams.has_larger_fraction(self, other: Grams) -> Bool {
  (@top % @bottom) * other.bottom > (other.top % other.bottom) * @bottom
}

spec fn is_due(unit: Str, grams: Ratio) -> Bool {
  (metric.is_weight(unit) or metric.is_volume(unit)) and grams.top >= 10 * grams.bottom
}

spec fn whole_grams(shown: Measure) -> Int {
  metric.quantity(shown).top / metric.quantity(shown).bottom
}

// Says that `shown` is a whole number of grams, in a unit that converts to the listed one.
spec fn is_whole(shown: Measure, listed: Str) -> Bool {
  metric.are_convertible(shown.unit, listed)
    and metric.quantity(shown).equals(Ratio { top: whole_grams(shown), bottom: 1 })
}

fn applies_to(exact: Measure) -> Bool {
  claim result == is_due(exact.unit, metric.quantity(exact))

  metric.is_metric(exact.unit) and Grams.of(exact).floor() >= least_rounded
}

// Returns none if the answer needs more than 64 bits.
fn to_nearest(exact: Measure) -> Measure? {
  claim if result is some(shown) {
    is_whole(shown, exact.unit) and metric.quantity(exact).rounds_to(whole_grams(shown))
  }

  weighed(Grams.of(exact).nearest(), exact.unit)
}

// Rounds the parts of `total` so that they add back to what `to_nearest` gives for it. Returns none
// if an answer needs more than 64 bits.
fn parts_of(total: Measure, parts: [Measure]) -> List<Measure>? {
  proved require ratio.total(parts.map(part => metric.quantity(part)))
    .equals(metric.quantity(total))
  claim if result is some(shown) {
    shown.size == parts.size and every at, part in shown {
      is_whole(part, total.unit) and metric.quantity(parts[at]).is_near(whole_grams(part))
    }
  }

  claim if result is some(shown) {
    metric.quantity(total).rounds_to(shown.sum(part => whole_grams(part)))
  }

  exact = parts.map(part => Grams.of(part))
  all = Grams.of(total).nearest()
  prove exact.map(part => part.value()) == parts.map(part => metric.quantity(part))
  proof ratio.rounds_alike(
    ratio.total(exact.map(part => part.value())),
    metric.quantity(total),
    all,
  )
  wholes = share_out(all, exact)
  var shown = List<Measure>()
  for at, grams in wholes {
    invariant shown.size == at and shown.sum(part => whole_grams(part)) == wholes[..at].sum()
    invariant every done, part in shown {
      is_whole(part, total.unit) and whole_grams(part) == wholes[done]
    }

    shown.push(try weighed(grams, total.unit))
  }

  shown
}

// Each part gets its nearest gram. If those don't come to `total`, the parts that are closest to a
// half are rounded the other way, and in a tie the earlier part has the extra gram.
fn share_out(total: i128, parts: [Grams]) -> List<i128> {
  proved require ratio.total(parts.map(part => part.value())).rounds_to(total)
  claim result.size == parts.size and result.sum() == total
  claim every at, part in parts { part.value().is_near(result[at]) }

  var wholes = parts.map(part => part.nearest())
  var missing = total - wholes.sum()
  if missing == 0 { return wholes }

  is_short = missing > 0
  var order = List.filled_by(parts.size, at => at)
  order.sort_with((first, second) => parts[first].has_larger_fraction(parts[second]))
  if not is_short { order.reverse() }
  prove every at in 0..parts.size { order.has(at) }
  for turn, at in order {
    invariant wholes.size == parts.size and wholes.sum() + missing == total
    invariant if is_short { missing >= 0 } else { missing <= 0 }
    invariant every place, part in parts { part.value().is_near(wholes[place]) }
    invariant every place, part in parts {
      if order[..turn].has(place) { part.value().is_bounded_by(wholes[place], is_short) }
    }

    if missing == 0 { return wholes }
    moved = if is_short { parts[at].ceiling() } else { parts[at].floor() }
    missing -= moved - wholes[at]
    wholes[at] = moved
  }

  // Every part has now been rounded the same way, which is always enough.
  proof ratio.total_of_rounded(parts.map(part => part.value()), wholes, is_short)
  wholes
}

// Writes whole grams by the metric rule, for an ingredient that's listed in `unit`.
fn weighed(grams: i128, unit: Str) -> Measure? {
  claim if result is some(shown) { is_whole(shown, unit) and whole_grams(shown) == grams }

  size = grams_in(unit)
  common = size.gcd(Int(grams % size))
  number = Fraction { top: try Int.of(grams / common), bottom: size / common }
  listed = Measure { number, unit, is_decimal: true }
  prove size == common * number.bottom
  prove grams == common * (grams / size * number.bottom + grams % size / common)
  prove grams == common * number.top
  shown = try metric.as_weighed(listed)
  proof ratio.same_whole(metric.quantity(shown), metric.quantity(listed), grams)
  shown
}

// All of one ingredient's amounts, in whole grams or milliliters. A portion's is at its `place`.
pub data Rounded { total: Measure, parts: List<Measure> }

// Says that the total is the nearest gram, that each part is less than a gram from its exact share,
// and that the parts add back to the total.
spec fn Rounded.is_true_to(self, stated: Amount, shares: [Ratio], factor: Ratio) -> Bool {
  :measured(all) = stated else return false
  exact = metric.quantity(all).times(factor)
  is_whole(@total, all.unit)
    and exact.rounds_to(whole_grams(@total))
    and @parts.sum(part => whole_grams(part)) == whole_grams(@total)
    and @parts.size == shares.size
    and every at, part in @parts {
      is_whole(part, all.unit) and exact.times(shares[at]).is_near(whole_grams(part))
    }
}

spec fn is_to_be_rounded(stated: Amount, shares: [Ratio], factor: Ratio) -> Bool {
  stated is :measured(all) and every share in shares {
    is_due(all.unit, metric.quantity(all).times(factor).times(share))
  }
}

spec fn is_rounded_right(shown: Rounded?, stated: Amount, shares: [Ratio], factor: Ratio) -> Bool {
  rounded = shown else return not is_to_be_rounded(stated, shares, factor)
  is_to_be_rounded(stated, shares, factor) and rounded.is_true_to(stated, shares, factor)
}

spec fn shares_of(dish: Recipe, ingredient: Size) -> [Ratio] {
  taken_from(dish.steps, :ingredient(ingredient)).map(input => input.share())
}

// Leaves out the ingredients that aren't rounded.
pub fn round_ingredients(dish: Recipe, factor: Fraction) -> Map<Size, Rounded> {
  claim if succeeds {
    every at, ingredient in dish.ingredients {
      is_rounded_right(result.get(at), ingredient.amount, shares_of(dish, at), factor.value())
    }
  }

  shares = shares_by_ingredient(dish)
  var rounded = Map<Size, Rounded>()
  for at, ingredient in dish.ingredients {
    invariant every done, _ in rounded { done < at }

    if round(ingredient.name, ingredient.amount, shares[at], factor) is some(amounts) {
      rounded[at] = amounts
    }
  }

  rounded
}

fn shares_by_ingredient(dish: Recipe) -> List<List<Fraction>> {
  claim result.size == dish.ingredients.size
  claim every at, own in result { own.map(share => share.value()) == shares_of(dish, at) }

  inputs = dish.steps.flat_map(step => step.inputs)
  var shares = List.filled(dish.ingredients.size, List<Fraction>())
  for done, input in inputs {
    invariant shares.size == dish.ingredients.size
    invariant every at, own in shares {
      own.map(share => share.value())
        == inputs[..done].filter(each => each.source() == :ingredient(at)).map(each => each.share())
    }

    if input is :portion(portion) { shares[portion.ingredient].push(portion.share) }
  }

  shares
}

// Scales an amount, divides it and rounds it. Returns none unless it's metric, and none of its
// parts is for the fine scale.
pub fn round(name: Str, stated: Amount, shares: [Fraction], factor: Fraction) -> Rounded? {
  proved require stated is not :measured(_)
    or ratio.total(shares.map(share => share.value())).is_one()
  claim if succeeds {
    is_rounded_right(result, stated, shares.map(share => share.value()), factor.value())
  }

  :measured(all) = stated else return none
  total = multiply(name, all, factor)
  parts = shares.map(share => multiply(name, total, share))
  spec exact = metric.quantity(all).times(factor.value())
  prove every at, part in parts {
    metric.quantity(part).equals(exact.times(shares[at].value()))
      and is_due(part.unit, metric.quantity(part))
        == is_due(all.unit, exact.times(shares[at].value()))
  } by {
    ratio.same_all(metric.quantity(total), exact, shares[at].value(), metric.quantity(part))
    ratio.rounds_alike(metric.quantity(part), exact.times(shares[at].value()), 10)
  }

  if not parts.all(applies_to) { return none }
  proof ratio.total_of_parts(
    parts.map(part => metric.quantity(part)),
    shares.map(share => share.value()),
    metric.quantity(total),
  )
  rounded = Rounded {
    total: to_nearest(total) else fail too_many_digits(name),
    parts: parts_of(total, parts) else fail too_many_digits(name),
  }

  proof ratio.rounds_alike(metric.quantity(total), exact, whole_grams(rounded.total))
  prove every at, part in rounded.parts {
    exact.times(shares[at].value()).is_near(whole_grams(part))
  } by {
    ratio.rounds_alike(
      metric.quantity(parts[at]),
      exact.times(shares[at].value()),
      whole_grams(part),
    )
  }

  rounded
}

fn multiply(name: Str, all: Measure, multiple: Fraction) -> Measure {
  claim if succeeds {
    result.unit == all.unit
      and metric.quantity(result).equals(metric.quantity(all).times(multiple.value()))
  }

  Measure { ..all, number: all.number.times(multiple) else fail too_many_digits(name) }
}
