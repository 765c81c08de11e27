// How much of an ingredient there is: how it's read, and how a part or a multiple of it is written.
import unicode
import ./fraction { Fraction }
import ./metric
import ./ratio { Ratio, reads_as }

// `is_decimal` keeps the chef's way of writing, so that half of 0.7 l is 0.35 l and not 7/20 l.
pub data Measure { number: Fraction, unit: Text, is_decimal: Bool }

pub type Amount =
  | measured(Measure)
  | worded(Text)      // Such as "2-3 cloves". It's shown as written, and no sums are done on it.
  | open(OpenPhrase)  // There's no total, so any number of steps may use it.
  | unstated          // The name or the note may hold a quantity, so just one step may use it.

pub type OpenPhrase = Text where open_phrases.has(it.lower_ascii())

const open_phrases: List<Text> = ["to taste", "as needed"]

// Units that change with their number. Any other is shown as the chef wrote it.
const counted_units: List<(Text, Text)> = [
  ("bunch", "bunches"),
  ("can", "cans"),
  ("clove", "cloves"),
  ("cup", "cups"),
  ("gallon", "gallons"),
  ("gram", "grams"),
  ("head", "heads"),
  ("leaf", "leaves"),
  ("liter", "liters"),
  ("litre", "litres"),
  ("ounce", "ounces"),
  ("pinch", "pinches"),
  ("pint", "pints"),
  ("pound", "pounds"),
  ("quart", "quarts"),
  ("sheet", "sheets"),
  ("slice", "slices"),
  ("sprig", "sprigs"),
  ("stalk", "stalks"),
  ("stick", "sticks"),
  ("tablespoon", "tablespoons"),
  ("teaspoon", "teaspoons"),
]

pub fn parse(text: Str) -> Amount {
  if text.is_empty() { return :unstated }
  if open_phrases.has(text.lower_ascii()) { return :open(text) }
  measure = parse_measure(text) else return :worded(text)
  if allows_sums(measure.unit) { :measured(measure) } else { :worded(text) }
}

// What follows an ingredient's name. `rate` has the amount as it's written, if that's a rate.
pub data Listing { amount: Amount, note: Text, rate: Text? = none }

// Only an ingredient's amount can be a grade, as in 80/20 beef, or a rate.
pub fn parse_listed(details: Str) -> Listing {
  (text, note) = amount_and_note(details)
  Listing {
    amount: if is_grade(text) { :worded(text) } else { parse(text) },
    note,
    rate: if is_rate(text) { text } else { none },
  }
}

// A comma before a digit doesn't count, so that "1,5 kg" isn't read as 1 with the note "5 kg".
fn amount_and_note(details: Str) -> (Str, Str) {
  for at, byte in details.bytes {
    if byte != ',' { continue }
    after = details[at + 1..]
    if after.chars.first() is some(next) and unicode.is_digit(next) { continue }
    return (details[..at].trim(), after.trim())
  }

  (details, "")
}

fn is_grade(text: Str) -> Bool {
  (top, some(bottom)) = text.cut('/') else return false
  top.parse_digits(10) is some(number) and number >= 10 and bottom.parse_digits(10) is not none
}

// Says whether an amount is so much for each of something else, as in "18 g/kg" or "2 per head".
fn is_rate(text: Str) -> Bool {
  chars = text.char_list()
  for at in 1..chars.size - 1 {
    if chars[at] == '/' and is_in_word(chars[at - 1]) and is_in_word(chars[at + 1]) { return true }
  }

  unicode.split_where(text, c => not is_in_word(c)).any(word => word.equals_no_case_ascii("per"))
}

// An accent or a vowel sign counts as part of its letter.
fn is_in_word(c: Char) -> Bool { unicode.category(c).label[0] is 'L' | 'M' }

const fluid_words: List<Text> = ["fl", "fl.", "fluid"]

// A second word may make the number a size, as in "9 inch round" or "6 oz each".
fn allows_sums(unit: Str) -> Bool {
  match unit.words().list() {
    [] | [_] => true
    [first, _] => fluid_words.has(first.lower_ascii())
    else => false
  }
}

// Reads one number and its unit, if it has one.
pub fn parse_measure(text: Str) -> Measure? {
  (number, unit) = number_and_unit(text)
  if not could_be_unit(unit) { return none }
  Measure { number: try fraction.parse(number.trim()), unit, is_decimal: number.has('.') }
}

// Gives "750 ml" for "750 ml.", and changes nothing else. An amount in words keeps its dot.
pub fn without_metric_dot(text: Str) -> Text {
  if parse_measure(text) is none { return text }
  (number, unit) = number_and_unit(text)
  number + unit
}

// Splits at the first letter, and drops one dot after a metric unit.
fn number_and_unit(text: Str) -> (Str, Str) {
  (number, unit) = unicode.split_prefix_where(text, c => not unicode.is_letter(c))
  if unit.strip_suffix(".") is some(bare) and metric.is_metric(bare) { return (number, bare) }
  (number, unit)
}

const joining_words: List<Text> = ["and", "or", "to", "plus"]
const joining_signs = ascii_set("&+")
const non_letters = ascii_set_where(c => c is not 'a'..='z' | 'A'..='Z')

// A unit has at most two words, and no sign of a second amount. Otherwise half of "1 lb 4 oz" would
// be "½ lb 4 oz", and half of "1 or two" would be "½ or two".
fn could_be_unit(text: Str) -> Bool {
  text.words().count() <= 2
    and not text.chars.any(is_numeral)
    and text.find_in(joining_signs) is none
    and not text.lower_ascii().split_in(non_letters).any(word => joining_words.has(word))
}

pub fn is_numeral(c: Char) -> Bool { unicode.category(c).label.starts_with("N") }

fn forms_of(unit: Str) -> (Text, Text)? {
  lower = unit.lower_ascii()
  try counted_units.first_where(((singular, plural)) => lower == singular or lower == plural)
}

// Says that two units are one word, in the singular or the plural. It goes by their spelling, and
// not by `counted_units`. Case counts in a symbol of one or two letters.
pub spec fn are_one_unit(first: Str, second: Str) -> Bool {
  (one, other) = (first.lower_ascii(), second.lower_ascii())
  first == second
    or (one.size > 2
      and other.size > 2
      and (one == other or is_plural_of(one, other) or is_plural_of(other, one)))
}

spec fn is_plural_of(plural: [u8], singular: [u8]) -> Bool {
  plural == singular + "s"
    or plural == singular + "es"
    or (singular == "leaf" and plural == "leaves")
}

// Case counts in other units, since 1 T is three times 1 t.
pub fn Measure.has_unit(self, unit: Str) -> Bool {
  claim if result { are_one_unit(@unit, unit) }

  @unit == unit or (forms_of(unit) is some(forms) and forms_of(@unit) == forms)
}

pub fn Measure.text(self) -> Text {
  claim reads_as(result, @number.value())

  number = if @is_decimal and @number.decimal_text() is some(decimal) {
    decimal
  } else {
    @number.mixed_text()
  }

  if @unit.is_empty() { return number }
  (singular, plural) = forms_of(@unit) else return "{number} {@unit}"
  "{number} {if @number.top > @number.bottom { plural } else { singular }}"
}

pub fn Amount.text(self) -> Text {
  // The number that's printed is the one that was worked out.
  claim if self is :measured(measure) { reads_as(result, measure.number.value()) }

  match self {
    :measured(measure) => measure.text()
    :worded(words) => words
    :open(phrase) => phrase
    :unstated => ""
  }
}

// The same amount, to be written as a decimal where that's exact.
pub fn Amount.in_decimals(self) -> Amount {
  if self is :measured(measure) { :measured(Measure { ..measure, is_decimal: true }) } else { self }
}

// Says that the chef has marked this as something that several steps may each have all of.
pub spec fn Amount.may_be_repeated(self) -> Bool {
  self is :open(words) and (words.lower_ascii() == "to taste" or words.lower_ascii() == "as needed")
}

// Says that this is exactly `all` times that number. If no sums are done on `all`, the number goes
// in front of it.
pub spec fn Amount.is_multiple_of(self, all: Amount, multiple: Ratio) -> Bool {
  sign = if multiple.top > multiple.bottom { " ×" } else { " of" }
  match all {
    :measured(whole) => self is :measured(part)
      and part.unit == whole.unit
      and part.number.value().equals(whole.number.value().times(multiple))
    :worded(words) if not multiple.is_one() =>
      self is :worded(text) and reads_as(text, multiple) and text.ends_with(sign + " " + words)
    :unstated if not multiple.is_one() =>
      self is :worded(text) and reads_as(text, multiple) and text.ends_with(sign)
    :worded(_) | :open(_) | :unstated => self == all
  }
}

// A prefix stands for its number, whether or not that's in lowest terms.
pub proof fn same_prefix(shown: Amount, all: Amount, multiple: Ratio, other: Ratio) {
  require all is not :measured(_), shown.is_multiple_of(all, multiple), multiple.equals(other)
  claim shown.is_multiple_of(all, other)
}

// Returns none if the exact answer needs more than 64 bits.
pub fn Amount.times(self, multiple: Fraction) -> Amount? {
  claim if result is some(product) { product.is_multiple_of(self, multiple.value()) }

  match self {
    :measured(all) => :measured(Measure { ..all, number: try all.number.times(multiple) })
    :worded(words) if not multiple.is_one() => :worded("{prefix(multiple)} {words}")
    :unstated if not multiple.is_one() => :worded(prefix(multiple))
    :worded(_) | :open(_) | :unstated => self
  }
}

fn prefix(multiple: Fraction) -> Text {
  "{multiple.mixed_text()} {if multiple.top > multiple.bottom { "×" } else { "of" }}"
}
