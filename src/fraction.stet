// Exact positive fractions, as cooks write them.

pub type Positive = Int where it > 0

// `new` and the arithmetic below return lowest terms.
pub data Fraction { top: Positive, bottom: Positive }

pub const one = Fraction { top: 1, bottom: 1 }

table glyph(top: Int, bottom: Int) -> Str? {
  1 | 2 => "½"
  1 | 3 => "⅓"
  2 | 3 => "⅔"
  1 | 4 => "¼"
  3 | 4 => "¾"
  1 | 8 => "⅛"
  3 | 8 => "⅜"
  5 | 8 => "⅝"
  7 | 8 => "⅞"
  _ | _ => none
}

pub fn Fraction.new(top: Positive, bottom: Positive) -> Fraction {
  claim result.top * bottom == top * result.bottom

  common = top.gcd(bottom)
  Fraction { top: top / common, bottom: bottom / common }
}

pub fn Fraction.is_one(self) -> Bool { @top == @bottom }

// Returns none if the answer needs more than 64 bits. It's never rounded.
pub fn Fraction.times(self, other: Fraction) -> Fraction? {
  claim if result is some(product) {
    product.top * (@bottom * other.bottom) == (@top * other.top) * product.bottom
  }

  Fraction(try @top.checked_mul(other.top), try @bottom.checked_mul(other.bottom))
}

// Returns none if the answer needs more than 64 bits. It's never rounded.
pub fn Fraction.over(self, other: Fraction) -> Fraction? {
  claim if result is some(quotient) {
    quotient.top * (@bottom * other.top) == (@top * other.bottom) * quotient.bottom
  }

  @times(Fraction { top: other.bottom, bottom: other.top })
}

// Writes a mixed number, such as 3, 1½ or 2 5/12.
pub fn Fraction.mixed_text(self) -> Text {
  whole = @top / @bottom
  left = @top % @bottom
  if left == 0 { return "{whole}" }
  if glyph(left, @bottom) is some(sign) {
    return if whole == 0 { sign } else { "{whole}{sign}" }
  }

  // The space is a no-break space, so that a line never ends inside a number.
  if whole == 0 { "{left}/{@bottom}" } else { "{whole}\u{a0}{left}/{@bottom}" }
}

// Returns none unless four decimal places give the number exactly.
pub fn Fraction.decimal_text(self) -> Text? {
  if 10_000 % @bottom != 0 { return none }
  places = @top % @bottom * (10_000 / @bottom)
  "{@top / @bottom}.{places.zero_pad(4)}".without_trailing_zeros()
}

// Reads 3, 0.25, 3/4, 1 1/2, 1½ or 1 ½. Returns none for anything else, and for zero.
pub fn parse(text: Str) -> Fraction? {
  if text.cut('.') is (whole, some(places)) {
    scale = try 10.checked_pow(places.size)
    return mixed(try digits_or_zero(whole), try digits(places), scale)
  }

  for bottom in 2..=8 {
    for top in 1..bottom {
      if glyph(top, bottom) is some(sign) and text.strip_suffix(sign) is some(whole) {
        return mixed(try digits_or_zero(whole.trim_end()), top, bottom)
      }
    }
  }

  (before, some(bottom)) = text.cut('/') else return mixed(try digits(text), 0, 1)
  (whole, some(top)) = before.cut(' ') else return mixed(0, try digits(before), try digits(bottom))
  mixed(try digits(whole), try digits(top), try digits(bottom))
}

fn digits(text: Str) -> Int? { Int.of(try text.parse_digits(10)) }

fn digits_or_zero(text: Str) -> Int? {
  if text.is_empty() { 0 } else { digits(text) }
}

fn mixed(whole: Int, top: Int, bottom: Int) -> Fraction? {
  total = try (try whole.checked_mul(bottom)).checked_add(top)
  Fraction(try Positive.of(total), try Positive.of(bottom))
}
