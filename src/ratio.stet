// Fractions of any size, and how a cook reads one. Only claims use these, and they share nothing
// with the program's own fractions.

pub spec data Ratio { top: Int, bottom: Int }

pub spec fn Ratio.equals(self, other: Ratio) -> Bool {
  @bottom > 0 and other.bottom > 0 and @top * other.bottom == other.top * @bottom
}

// Says that `text`, up to its first ordinary space, is this number.
pub spec fn reads_as(text: [u8], number: Ratio) -> Bool {
  number_in(text[..text.find_where(c => c == ' ') else text.size]) is some(found)
    and found.equals(number)
}

// Reads 3, 0.35, 1½, 5/12 or 2 5/12, where that space is a no-break space.
pub spec fn number_in(text: [u8]) -> Ratio? {
  end = end_of_digits(text)
  whole = value_of_digits(text[..end], 10)
  rest = text[end..]
  if sign_value(rest) is some(part) { return mixed(whole, part) }
  if end == 0 { return none }
  if rest.size == 0 { return Ratio { top: whole, bottom: 1 } }
  if rest[0] == '.' and is_digits(rest[1..]) {
    return mixed(whole, Ratio {
      top: value_of_digits(rest[1..], 10),
      bottom: 10.power(rest.size - 1),
    })
  }

  if appears_at(rest, "\u{a0}", 0) { mixed(whole, try slashed(rest[2..])) } else { slashed(text) }
}

spec fn slashed(text: [u8]) -> Ratio? {
  end = end_of_digits(text)
  if not (0 < end < text.size and text[end] == '/' and is_digits(text[end + 1..])) { return none }
  Ratio { top: value_of_digits(text[..end], 10), bottom: value_of_digits(text[end + 1..], 10) }
}

// The signs go by their code points, so that this can be checked against Unicode's charts.
pub spec fn sign_value(sign: [u8]) -> Ratio? {
  if sign == "\u{bc}" { return Ratio { top: 1, bottom: 4 } }
  if sign == "\u{bd}" { return Ratio { top: 1, bottom: 2 } }
  if sign == "\u{be}" { return Ratio { top: 3, bottom: 4 } }
  if sign == "\u{2153}" { return Ratio { top: 1, bottom: 3 } }
  if sign == "\u{2154}" { return Ratio { top: 2, bottom: 3 } }
  if sign == "\u{215b}" { return Ratio { top: 1, bottom: 8 } }
  if sign == "\u{215c}" { return Ratio { top: 3, bottom: 8 } }
  if sign == "\u{215d}" { return Ratio { top: 5, bottom: 8 } }
  if sign == "\u{215e}" { return Ratio { top: 7, bottom: 8 } }
  none
}

pub spec fn mixed(whole: Int, part: Ratio) -> Ratio {
  Ratio { top: whole * part.bottom + part.top, bottom: part.bottom }
}

pub spec fn is_digits(text: [u8]) -> Bool {
  text.size > 0 and every c in text { '0' <= c <= '9' }
}

spec fn end_of_digits(text: [u8]) -> Int {
  text.find_where(c => not '0' <= c <= '9') else text.size
}

// How each way of writing a number reads, whatever its digits are.

proof fn digits_end(digits: [u8], rest: [u8]) {
  require every c in digits { '0' <= c <= '9' }
  require rest.size == 0 or not '0' <= rest[0] <= '9'
  claim end_of_digits(digits + rest) == digits.size
  claim (digits + rest)[..digits.size] == digits and (digits + rest)[digits.size..] == rest
}

pub proof fn reads_whole(whole: [u8]) {
  require is_digits(whole)
  claim number_in(whole) == Ratio { top: value_of_digits(whole, 10), bottom: 1 }

  digits_end(whole, [])
}

pub proof fn reads_sign(whole: [u8], sign: [u8]) {
  require whole.size == 0 or is_digits(whole)
  claim if sign_value(sign) is some(part) {
    number_in(whole + sign) == mixed(value_of_digits(whole, 10), part)
  }

  if sign_value(sign) is not none { digits_end(whole, sign) }
}

pub proof fn reads_slashed(top: [u8], bottom: [u8]) {
  require is_digits(top), is_digits(bottom)
  claim slashed(top + "/" + bottom)
    == Ratio { top: value_of_digits(top, 10), bottom: value_of_digits(bottom, 10) }
  claim number_in(top + "/" + bottom) == slashed(top + "/" + bottom)

  digits_end(top, "/" + bottom)
}

pub proof fn reads_mixed(whole: [u8], rest: [u8]) {
  require is_digits(whole)
  claim if slashed(rest) is some(part) {
    number_in(whole + "\u{a0}" + rest) == mixed(value_of_digits(whole, 10), part)
  }

  digits_end(whole, "\u{a0}" + rest)
}

pub proof fn reads_decimal(whole: [u8], places: [u8]) {
  require is_digits(whole), is_digits(places)
  claim number_in(whole + "." + places) == mixed(value_of_digits(whole, 10), Ratio {
    top: value_of_digits(places, 10),
    bottom: 10.power(places.size),
  })

  digits_end(whole, "." + places)
}
