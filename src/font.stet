// The card's styles of type, and how wide text is in them.
import unicode

// Helvetica, Arial and Liberation Sans have the same widths.
pub const family = "Helvetica, Arial, 'Liberation Sans', sans-serif"

pub table Style | size: Int | is_bold: Bool {
  title         | 24        | true
  plain         | 16        | false
  strong        | 16        | true
  marker        | 16        | true  // A step's number, or a panel's letter.
  aside         | 14        | false
  alert         | 16        | true
}

// The widths of the ASCII characters from the space on, in thousandths of the font's size.
const regular_widths = [
  278, 278, 355, 556, 556, 889, 667, 191, 333, 333, 389, 584, 278, 333, 278, 278, 556, 556, 556,
  556, 556, 556, 556, 556, 556, 556, 278, 278, 584, 584, 584, 556, 1015, 667, 667, 722, 722, 667,
  611, 778, 722, 278, 500, 667, 556, 833, 722, 778, 667, 778, 722, 667, 611, 722, 667, 944, 667,
  667, 611, 278, 278, 278, 469, 556, 333, 556, 556, 500, 556, 556, 278, 556, 556, 222, 222, 500,
  222, 833, 556, 556, 556, 556, 333, 500, 278, 556, 500, 722, 500, 500, 500, 334, 260, 334, 584,
]

const bold_widths = [
  278, 333, 474, 556, 556, 889, 722, 238, 333, 333, 389, 584, 278, 333, 278, 278, 556, 556, 556,
  556, 556, 556, 556, 556, 556, 556, 333, 333, 584, 584, 584, 611, 975, 722, 722, 722, 722, 667,
  611, 778, 722, 278, 556, 722, 611, 833, 722, 778, 667, 778, 722, 667, 611, 722, 667, 944, 667,
  667, 611, 333, 278, 333, 584, 556, 333, 556, 611, 556, 611, 556, 333, 611, 611, 278, 278, 556,
  278, 889, 611, 611, 611, 611, 389, 556, 333, 611, 556, 778, 556, 556, 500, 389, 280, 389, 584,
]

// Returns thousandths of a pixel. An accented letter counts as its plain one and its accents.
pub fn Style.width(self, text: Str) -> Int {
  var total = 0
  for c in unicode.nfd(text).chars { total += char_width(c, @is_bold) }
  total * @size
}

// Past ASCII these are estimates, which err on the wide side.
fn char_width(c: Char, is_bold: Bool) -> Int {
  match c {
    ' '..='~' => if is_bold { bold_widths[Int(c) - 32] } else { regular_widths[Int(c) - 32] }
    '\u{a0}' | '·' | '‘' | '’' => 278
    '°' => 400
    '–' | '×' | '“' | '”' | 'ß' | 'ø' | 'ł' | 'ı' => 611
    '¼' | '½' | '¾' | 'α'..='ω' | 'а'..='я' => 880
    _ if unicode.category(c) is :nonspacing_mark => 150  // An accent can widen its letter, as in ť.
    _ if unicode.category(c) is :control => 1100         // It may be drawn as U+FFFD.
    else => match unicode.char_width(c) {
      0 => 0
      1 => 1100
      else => 1250
    }
  }
}
