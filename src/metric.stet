// The only units that convert, and which of them an amount is shown in.
import ./amount { Measure }
import ./fraction { Fraction, Positive }
import ./ratio { Ratio }

table Kind | small_unit: Str | large_unit: Str {
  weight   | "g"             | "kg"
  volume   | "ml"            | "l"
}

// `size` is in grams or in milliliters.
data Unit { kind: Kind, size: Positive }

table unit_of(spelling: Str) -> Unit? {
  "g"          => Unit { kind: :weight, size: 1 }
  "kg"         => Unit { kind: :weight, size: 1000 }
  "ml" or "mL" => Unit { kind: :volume, size: 1 }
  "l" or "L"   => Unit { kind: :volume, size: 1000 }
  _            => none
}

// Claims go by these, and not by `unit_of`, so that a slip there shows up.
pub spec fn is_weight(unit: Str) -> Bool { unit == "g" or unit == "kg" }

pub spec fn is_volume(unit: Str) -> Bool {
  unit == "ml" or unit == "mL" or unit == "l" or unit == "L"
}

pub spec fn are_convertible(first: Str, second: Str) -> Bool {
  (is_weight(first) and is_weight(second)) or (is_volume(first) and is_volume(second))
}

pub spec fn size_of(unit: Str) -> Ratio {
  Ratio { top: if unit == "kg" or unit == "l" or unit == "L" { 1000 } else { 1 }, bottom: 1 }
}

// How much there is, in grams, in milliliters or else in the measure's own unit.
pub spec fn quantity(measure: Measure) -> Ratio {
  measure.number.value().times(size_of(measure.unit))
}

pub fn is_metric(spelling: Str) -> Bool { unit_of(spelling) is not none }

// Says how many grams or milliliters make one of a unit. Returns none unless it's metric.
pub fn unit_size(unit: Str) -> Positive? { unit_of(unit)?.size }

// Says how many of `to` make one of `from`. Returns none unless both are weights or both are
// volumes.
pub fn conversion_factor(from: Str, to: Str) -> Fraction? {
  claim (result is not none) == are_convertible(from, to)
  claim if result is some(found) { size_of(to).times(found.value()).equals(size_of(from)) }

  (given, wanted) = (try unit_of(from), try unit_of(to))
  if given.kind == wanted.kind { Fraction(given.size, wanted.size) } else { none }
}

// Writes a metric amount as a scale or a jug shows it, and leaves any other alone. Returns none if
// the exact answer needs more than 64 bits.
pub fn as_weighed(measure: Measure) -> Measure? {
  claim if result is some(shown) {
    (shown.unit == measure.unit or are_convertible(shown.unit, measure.unit))
      and quantity(shown).equals(quantity(measure))
  }

  listed = unit_of(measure.unit) else return measure
  (unit, size) = if suits_large_unit(measure.number, listed) {
    (listed.kind.large_unit, 1000)
  } else {
    (listed.kind.small_unit, 1)
  }

  Measure {
    number: try measure.number.times(Fraction(listed.size, size)),
    unit: if size == listed.size { measure.unit } else { unit },
    is_decimal: true,
  }
}

// Says whether this is a whole number of grams or milliliters, from 1,000 up. It divides, since the
// number of grams may not fit in 64 bits when the number of kilograms does.
fn suits_large_unit(number: Fraction, unit: Unit) -> Bool {
  unit.size % number.bottom == 0 and number.top / number.bottom >= 1000 / unit.size
}
