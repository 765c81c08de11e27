// Exact positive fractions, as cooks write them.
import ./ratio { Ratio, number_in }

pub type Positive = Int where it > 0

// `new` and the arithmetic below return lowest terms.
pub data Fraction { top: Positive, bottom: Positive }

pub const one = Fraction { top: 1, bottom: 1 }

table glyph(top: Int, bottom: Int) -> Str? {
  1 | 2 => "½"
  1 | 3 => "⅓"
  2 | 3 => "⅔"
  1 | 4 => "¼"
  3 | 4 => "¾"
  1 | 8 => "⅛"
  3 | 8 => "⅜"
  5 | 8 => "⅝"
  7 | 8 => "⅞"
  _ | _ => none
}

pub fn Fraction.new(top: Positive, bottom: Positive) -> Fraction {
  claim result.top * bottom == top * result.bottom

  common = top.gcd(bottom)
  Fraction { top: top / common, bottom: bottom / common }
}

pub spec fn Fraction.value(self) -> Ratio { Ratio { top: @top, bottom: @bottom } }

pub fn Fraction.is_one(self) -> Bool { @top == @bottom }

// Returns none if the answer needs more than 64 bits. It's never rounded.
pub fn Fraction.times(self, other: Fraction) -> Fraction? {
  claim if result is some(product) {
    product.top * (@bottom * other.bottom) == (@top * other.top) * product.bottom
  }

  // Cancelling first keeps the products no larger than the answer's own numbers.
  left = Fraction(@top, other.bottom)
  right = Fraction(other.top, @bottom)
  Fraction(try left.top.checked_mul(right.top), try left.bottom.checked_mul(right.bottom))
}

// Returns none if the answer needs more than 64 bits. It's never rounded.
pub fn Fraction.over(self, other: Fraction) -> Fraction? {
  claim if result is some(quotient) {
    quotient.top * (@bottom * other.top) == (@top * other.bottom) * quotient.bottom
  }

  @times(Fraction { top: other.bottom, bottom: other.top })
}

// Says that `text` is one word, which reads as exactly this number.
pub spec fn Fraction.is_written_as(self, text: [u8]) -> Bool {
  number_in(text) is some(found) and found.equals(@value()) and every c in text { c != ' ' }
}

// Writes a mixed number, such as 3, 1½ or 2 5/12.
pub fn Fraction.mixed_text(self) -> Text {
  claim @is_written_as(result)

  whole = @top / @bottom
  left = @top % @bottom
  proof decimal_back(whole)
  proof ratio.reads_whole(decimal(whole))
  if left == 0 { return "{whole}" }
  if glyph(left, @bottom) is some(sign) {
    prove ratio.sign_value(sign) == Ratio { top: left, bottom: @bottom }
    proof ratio.reads_sign([], sign)
    proof ratio.reads_sign(decimal(whole), sign)
    return if whole == 0 { sign } else { "{whole}{sign}" }
  }

  proof decimal_back(left)
  proof decimal_back(@bottom)
  proof ratio.reads_slashed(decimal(left), decimal(@bottom))
  proof ratio.reads_mixed(decimal(whole), decimal(left) + "/" + decimal(@bottom))

  // The space is a no-break space, so that a line never ends inside a number.
  if whole == 0 { "{left}/{@bottom}" } else { "{whole}\u{a0}{left}/{@bottom}" }
}

// Returns none unless four decimal places give the number exactly.
pub fn Fraction.decimal_text(self) -> Text? {
  claim (result is not none) == (10_000 % @bottom == 0)
  claim if result is some(text) { @is_written_as(text) }

  if 10_000 % @bottom != 0 { return none }
  whole = @top / @bottom
  left = @top % @bottom
  if left == 0 { return @mixed_text() }
  var places = left * (10_000 / @bottom), count = 4
  while count > 1 and places % 10 == 0 {
    invariant 1 <= count <= 4 and 0 <= places < 10.power(count)
    invariant places * @bottom == left * 10.power(count)

    places /= 10
    count -= 1
  }

  proof decimal_back(whole)
  proof int_reads_back(places, count)
  prove zero_padded(places, count).size == count
  proof ratio.reads_decimal(decimal(whole), zero_padded(places, count))
  "{whole}.{places.zero_pad(count)}"
}

// Reads 3, 0.25, 3/4, 1 1/2, 1½ or 1 ½. Returns none for anything else, and for zero.
pub fn parse(text: Str) -> Fraction? {
  if text.cut('.') is (whole, some(places)) {
    scale = try 10.checked_pow(places.size)
    return mixed(try digits_or_zero(whole), try digits(places), scale)
  }

  for bottom in 2..=8 {
    for top in 1..bottom {
      if glyph(top, bottom) is some(sign) and text.strip_suffix(sign) is some(whole) {
        return mixed(try digits_or_zero(whole.trim_end()), top, bottom)
      }
    }
  }

  (before, some(bottom)) = text.cut('/') else return mixed(try digits(text), 0, 1)
  (whole, some(top)) = before.cut(' ') else return mixed(0, try digits(before), try digits(bottom))
  mixed(try digits(whole), try digits(top), try digits(bottom))
}

fn digits(text: Str) -> Int? { Int.of(try text.parse_digits(10)) }

fn digits_or_zero(text: Str) -> Int? {
  if text.is_empty() { 0 } else { digits(text) }
}

fn mixed(whole: Int, top: Int, bottom: Int) -> Fraction? {
  total = try (try whole.checked_mul(bottom)).checked_add(top)
  Fraction(try Positive.of(total), try Positive.of(bottom))
}
