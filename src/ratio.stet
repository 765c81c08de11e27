// Fractions of any size, and how a cook reads one. Only claims use these, and they share nothing
// with the program's own fractions.

pub spec data Ratio { top: Int, bottom: Int }

pub spec fn Ratio.equals(self, other: Ratio) -> Bool {
  @bottom > 0 and other.bottom > 0 and @top * other.bottom == other.top * @bottom
}

pub spec fn Ratio.is_one(self) -> Bool { @bottom > 0 and @top == @bottom }

pub spec fn Ratio.plus(self, other: Ratio) -> Ratio {
  Ratio { top: @top * other.bottom + other.top * @bottom, bottom: @bottom * other.bottom }
}

pub spec fn Ratio.times(self, other: Ratio) -> Ratio {
  Ratio { top: @top * other.top, bottom: @bottom * other.bottom }
}

// Says that this is less than one from a whole number.
pub spec fn Ratio.is_near(self, whole: Int) -> Bool {
  (whole - 1) * @bottom < @top < (whole + 1) * @bottom
}

// Says that no whole number is nearer, and that a half has gone up.
pub spec fn Ratio.rounds_to(self, whole: Int) -> Bool {
  (2 * whole - 1) * @bottom <= 2 * @top < (2 * whole + 1) * @bottom
}

pub spec fn total(terms: [Ratio]) -> Ratio {
  last = terms.last() else return Ratio { top: 0, bottom: 1 }
  total(terms[..terms.size - 1]).plus(last)
}

// Fractions with a common denominator add up as their numerators do.
pub proof fn total_of_pieces(terms: [Ratio], pieces: [Int], whole: Int) {
  require whole > 0, terms.size == pieces.size
  require every at in 0..terms.size { terms[at].equals(Ratio { top: pieces[at], bottom: whole }) }
  claim total(terms).equals(Ratio { top: pieces.sum(), bottom: whole })

  if terms.size > 0 {
    last = terms.size - 1
    total_of_pieces(terms[..last], pieces[..last], whole)
  }
}

// If every term is rounded up, so is their total, and the same goes for rounding down.
pub proof fn total_of_rounded(terms: [Ratio], wholes: [i128], is_up: Bool) {
  require terms.size == wholes.size
  require every at in 0..terms.size { terms[at].is_bounded_by(wholes[at], is_up) }
  claim total(terms).is_bounded_by(wholes.sum(), is_up)

  if terms.size > 0 {
    last = terms.size - 1
    total_of_rounded(terms[..last], wholes[..last], is_up)
  }
}

pub spec fn Ratio.is_bounded_by(self, whole: Int, is_above: Bool) -> Bool {
  @bottom > 0 and if is_above { @top <= whole * @bottom } else { @top >= whole * @bottom }
}

// How a number is rounded doesn't depend on how it's written.
pub proof fn rounds_alike(first: Ratio, second: Ratio, whole: Int) {
  require first.equals(second)
  claim first.is_near(whole) == second.is_near(whole)
  claim first.rounds_to(whole) == second.rounds_to(whole)
  claim (first.top >= whole * first.bottom) == (second.top >= whole * second.bottom)
}

pub proof fn same_whole(first: Ratio, second: Ratio, whole: Int) {
  require first.equals(second), second.equals(Ratio { top: whole, bottom: 1 })
  claim first.equals(Ratio { top: whole, bottom: 1 }) and first.top / first.bottom == whole
}

// A share is the same however all of it is written.
pub proof fn same_all(all: Ratio, other: Ratio, share: Ratio, part: Ratio) {
  require all.equals(other), share.bottom > 0, part.equals(all.times(share))
  claim part.equals(other.times(share))
}

// The parts of something add up to what their shares do, times all of it.
pub proof fn total_of_parts(parts: [Ratio], shares: [Ratio], all: Ratio) {
  require all.bottom > 0, parts.size == shares.size
  require every at in 0..parts.size {
    shares[at].bottom > 0 and parts[at].equals(all.times(shares[at]))
  }

  claim total(shares).bottom > 0 and total(parts).equals(all.times(total(shares)))
  claim if total(shares).is_one() { total(parts).equals(all) }

  if parts.size > 0 {
    last = parts.size - 1
    total_of_parts(parts[..last], shares[..last], all)
    distributes(all, total(parts[..last]), total(shares[..last]), parts[last], shares[last])
  }
}

// A total doesn't depend on how its last term is written.
pub proof fn same_last(terms: [Ratio], last: Ratio, other: Ratio) {
  require last.equals(other)
  claim if total(terms + [last]).is_one() { total(terms + [other]).is_one() }

  rest = total(terms)
  prove total(terms + [last]) == rest.plus(last) and total(terms + [other]) == rest.plus(other)
  prove (rest.plus(other).top - rest.plus(other).bottom) * last.bottom
    == (rest.plus(last).top - rest.plus(last).bottom) * other.bottom
}

// Equal shares of something are equal parts of it.
pub proof fn same_share_of(
  all: Ratio,
  share: Ratio,
  part: Ratio,
  other_share: Ratio,
  other_part: Ratio,
) {
  require all.bottom > 0, other_share.equals(share)
  require part.equals(all.times(share)), other_part.equals(all.times(other_share))
  claim other_part.equals(part)

  prove all.times(other_share).equals(all.times(share))
}

// A share of a share is one share of all of it.
pub proof fn times_in_turn(all: Ratio, first: Ratio, part: Ratio, second: Ratio, both: Ratio) {
  require all.bottom > 0, first.bottom > 0, second.bottom > 0
  require part.equals(all.times(first)), both.equals(first.times(second))
  claim part.times(second).equals(all.times(both))
}

// A share is the same whatever the size of the unit.
pub proof fn in_any_unit(all: Ratio, share: Ratio, part: Ratio, size: Ratio) {
  require size.bottom > 0, part.equals(all.times(share))
  claim part.times(size).equals(all.times(size).times(share))
}

proof fn distributes(all: Ratio, part: Ratio, share: Ratio, other_part: Ratio, other_share: Ratio) {
  require all.bottom > 0, share.bottom > 0, other_share.bottom > 0
  require part.equals(all.times(share)), other_part.equals(all.times(other_share))
  claim part.plus(other_part).equals(all.times(share.plus(other_share)))
}

// Says that `text`, up to its first ordinary space, is this number.
pub spec fn reads_as(text: [u8], number: Ratio) -> Bool {
  number_in(text[..text.find_where(c => c == ' ') else text.size]) is some(found)
    and found.equals(number)
}

// Reads 3, 0.35, 1½, 5/12 or 2 5/12, where that space is a no-break space.
pub spec fn number_in(text: [u8]) -> Ratio? {
  end = end_of_digits(text)
  whole = value_of_digits(text[..end], 10)
  rest = text[end..]
  if sign_value(rest) is some(part) { return mixed(whole, part) }
  if end == 0 { return none }
  if rest.size == 0 { return Ratio { top: whole, bottom: 1 } }
  if rest[0] == '.' and is_digits(rest[1..]) {
    return mixed(whole, Ratio {
      top: value_of_digits(rest[1..], 10),
      bottom: 10.power(rest.size - 1),
    })
  }

  if appears_at(rest, "\u{a0}", 0) { mixed(whole, try slashed(rest[2..])) } else { slashed(text) }
}

spec fn slashed(text: [u8]) -> Ratio? {
  end = end_of_digits(text)
  if not (0 < end < text.size and text[end] == '/' and is_digits(text[end + 1..])) { return none }
  Ratio { top: value_of_digits(text[..end], 10), bottom: value_of_digits(text[end + 1..], 10) }
}

// The signs go by their code points, so that this can be checked against Unicode's charts.
pub spec fn sign_value(sign: [u8]) -> Ratio? {
  if sign == "\u{bc}" { return Ratio { top: 1, bottom: 4 } }
  if sign == "\u{bd}" { return Ratio { top: 1, bottom: 2 } }
  if sign == "\u{be}" { return Ratio { top: 3, bottom: 4 } }
  if sign == "\u{2153}" { return Ratio { top: 1, bottom: 3 } }
  if sign == "\u{2154}" { return Ratio { top: 2, bottom: 3 } }
  if sign == "\u{215b}" { return Ratio { top: 1, bottom: 8 } }
  if sign == "\u{215c}" { return Ratio { top: 3, bottom: 8 } }
  if sign == "\u{215d}" { return Ratio { top: 5, bottom: 8 } }
  if sign == "\u{215e}" { return Ratio { top: 7, bottom: 8 } }
  none
}

pub spec fn mixed(whole: Int, part: Ratio) -> Ratio {
  Ratio { top: whole * part.bottom + part.top, bottom: part.bottom }
}

pub spec fn is_digits(text: [u8]) -> Bool {
  text.size > 0 and every c in text { '0' <= c <= '9' }
}

spec fn end_of_digits(text: [u8]) -> Int {
  text.find_where(c => not '0' <= c <= '9') else text.size
}

// How each way of writing a number reads, whatever its digits are.

pub proof fn reads_whole(whole: [u8]) {
  require is_digits(whole)
  claim number_in(whole) == Ratio { top: value_of_digits(whole, 10), bottom: 1 }
}

pub proof fn reads_sign(whole: [u8], sign: [u8]) {
  require whole.size == 0 or is_digits(whole)
  claim if sign_value(sign) is some(part) {
    number_in(whole + sign) == mixed(value_of_digits(whole, 10), part)
  }
}

pub proof fn reads_slashed(top: [u8], bottom: [u8]) {
  require is_digits(top), is_digits(bottom)
  claim slashed(top + "/" + bottom)
    == Ratio { top: value_of_digits(top, 10), bottom: value_of_digits(bottom, 10) }
  claim number_in(top + "/" + bottom) == slashed(top + "/" + bottom)
}

pub proof fn reads_mixed(whole: [u8], rest: [u8]) {
  require is_digits(whole)
  claim if slashed(rest) is some(part) {
    number_in(whole + "\u{a0}" + rest) == mixed(value_of_digits(whole, 10), part)
  }
}

pub proof fn reads_decimal(whole: [u8], places: [u8]) {
  require is_digits(whole), is_digits(places)
  claim number_in(whole + "." + places) == mixed(value_of_digits(whole, 10), Ratio {
    top: value_of_digits(places, 10),
    bottom: 10.power(places.size),
  })
}
