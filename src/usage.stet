// Reads one of the things that a step combines, such as "1/3 of sugar".
import unicode
import ./amount { Measure }
import ./fraction { Fraction }
import ./recipe { Source }

pub type Ask =
  | all                // sauce: all that isn't held back
  | held               // held sauce
  | rest               // rest of sugar
  | share(Fraction)    // 1/3 of sugar
  | measured(Measure)  // 50 g sugar, or 2 eggs

pub data Usage { source: Source, ask: Ask }

// The ingredients and the steps so far, whatever the case in which they're typed.
pub type Names { sources: Map<Text, Source> }

pub fn Names.new() -> Names { Names { sources: Map() } }

pub spec fn Names.are_before(self, step: Int) -> Bool {
  every _, source in @sources { source.is_before(step) }
}

// Returns false if the name is taken.
pub fn Names.add(edit self, name: Str, source: Source) -> Bool {
  key = unicode.name_key(name)
  if @sources.has(key) { return false }
  @sources[key] = source
  true
}

// The longest name wins, so that "50 g brown sugar" is never 50 "g brown" of plain sugar while
// there's brown sugar on the list.
pub fn Names.read(self, text: Str) -> Usage? {
  claim every step: Int {
    if @are_before(step) and result is some(used) { used.source.is_before(step) }
  }

  words = text.words().list()
  for start in 0..min(words.size, longest_ask + 1) {
    source = @sources.get(unicode.name_key(words[start..].join(" "))) else continue
    if parse_ask(words[..start].join(" ")) is some(ask) { return Usage { source, ask } }
  }

  none
}

// The most words that come before a name, as in "1 1/2 fl oz of".
const longest_ask = 5

fn parse_ask(text: Str) -> Ask? {
  lower = text.lower_ascii()
  match lower {
    "" => return :all
    "held" => return :held
    "rest of" => return :rest
    else => {}
  }

  quantity = lower.strip_suffix(" of") else return :measured(try amount.parse_measure(text))
  measure = try amount.parse_measure(text[..quantity.size])  // A unit's case counts.

  // "1 of eggs" means one egg, and not all of them.
  is_share = measure.unit.is_empty() and measure.number.top < measure.number.bottom
  if is_share { :share(measure.number) } else { :measured(measure) }
}
