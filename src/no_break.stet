// Keeps words on one line, by putting no-break spaces between them.
import unicode
import ./amount { is_numeral }

// It's drawn like a plain space, but a passage counts it as part of a word.
pub const space = "\u{a0}"

// Keeps all of `text` on one line.
pub fn phrase(text: Str) -> Text { text.replace(" ", space) }

// Keeps a line from ending inside "1 1/2".
pub fn join_mixed_numbers(text: Str) -> Text {
  join_where(text, (before, after) => ends_in_whole_number(before) and begins_with_fraction(after))
}

// Keeps a line from ending between a number and its unit, as in "2 h".
pub fn join_units(text: Str) -> Text {
  join_where(text, (before, after) => ends_in_digit(before) and is_short_unit(after))
}

// Puts a no-break space between neighboring words that belong together, and a plain one elsewhere.
fn join_where(text: Str, belong_together: fn(Str, Str) -> Bool) -> Text {
  var joined = "", previous: Str? = none
  for word in text.words() {
    if previous is some(before) {
      joined.add(if belong_together(before, word) { space } else { " " })
    }

    joined.add(word)
    previous = word
  }

  joined
}

// True of "(2" and "9x1", but not of "1.5" or "1/2".
fn ends_in_whole_number(word: Str) -> Bool {
  (before, digits) = unicode.split_suffix_where(word, unicode.is_digit)
  not digits.is_empty() and match before.char_list() {
    ['.'] => false
    [.., last, sign] if sign == '.' or is_slash(sign) => not unicode.is_digit(last)
    else => true
  }
}

fn begins_with_fraction(word: Str) -> Bool {
  if word.chars.first() is some('¼'..='¾' | '⅐'..='⅟') { return true }
  (top, rest) = unicode.split_prefix_where(word, is_numeral)
  not top.is_empty()
    and rest.char_list() is [sign, next, ..]
    and is_slash(sign)
    and is_numeral(next)
}

// The others are the fraction slash, the division slash and the full-width one.
fn is_slash(c: Char) -> Bool { c is '/' | '\u{2044}' | '\u{2215}' | '\u{ff0f}' }

fn ends_in_digit(word: Str) -> Bool { word.bytes.last() is some(last) and last.is_digit() }

const short_units: List<Text> = ["s", "sec", "min", "h", "hr", "°c", "°f", "mm", "cm", "g", "ml"]

fn is_short_unit(word: Str) -> Bool {
  short_units.has(word.trim_chars(ascii_set(",.;)")).lower_ascii())
}
