// Reads the lines of a recipe file. The names in its steps aren't looked up yet.
import unicode
import ./amount { Amount }
import ./fraction
import ./recipe { Heading, HoldBack, Rate }

// Something for the chef to mend. It has no line if it's about the whole file.
pub data Mistake { line: Int?, message: Text }

pub data ListedIngredient { line: Int, name: Text, amount: Amount, note: Text, rate: Rate? = none }

pub data ListedStep {
  line: Int,
  name: Text,
  uses: List<Text>,
  action: Text,
  hold_back: HoldBack? = none,
}

pub data Draft { heading: Heading, ingredients: List<ListedIngredient>, steps: List<ListedStep> }

type Section = heading | ingredients | steps

pub fn parse(text: Str) -> Draft {
  claim if succeeds {
    every step in result.steps { step.uses.size > 0 }
  }

  var draft = Draft {
    heading: Heading { title: "", makes: none, notes: [] },
    ingredients: [],
    steps: [],
  }

  var section = Section.heading
  for index, raw in text.lines() {
    line = index + 1
    content = unicode.words(raw).join(" ")
    if content.is_empty() or content.starts_with("#") { continue }
    match content.lower_ascii() {
      "ingredients:" => section = :ingredients
      "steps:" => section = :steps
      else => match section {
        :heading => draft.add_heading(line, content)
        :ingredients => draft.add_ingredient(line, content)
        :steps => draft.add_step(line, content)
      }
    }
  }

  if draft.heading.title.is_empty() {
    fail Mistake { line: none, message: "there's no title; begin with 'recipe: NAME'" }
  }

  if draft.steps.is_empty() {
    fail Mistake { line: none, message: "there are no steps; list them after a line 'steps:'" }
  }

  draft
}

// Returns the trimmed text on each side of the first `separator`, which may be in capitals there.
fn halves(text: Str, separator: Str) -> (Str, Str) {
  at = text.lower_ascii().find_bytes(separator) else return (text.trim(), "")
  (text[..at].trim(), text[at + separator.size..].trim())
}

fn Draft.add_heading(edit self, line: Int, content: Str) {
  (key, value) = halves(content, ":")
  match key.lower_ascii() {
    "recipe" | "makes" | "note" if value.is_empty() => fail Mistake {
      line,
      message: "there's nothing after '{key}:'",
    }
    "recipe" if @heading.title.is_empty() => @heading.title = value
    "makes" if @heading.makes is none => @heading.makes = amount.without_metric_dot(value)
    "recipe" | "makes" => fail Mistake { line, message: "there's already a line '{key}:'" }
    "note" => @heading.notes.push(value)
    else => fail Mistake {
      line,
      message: "expected 'recipe:', 'makes:', 'note:', 'ingredients:' or 'steps:'",
    }
  }
}

fn check_name(line: Int, name: Str) {
  if name.is_empty() { fail Mistake { line, message: "the name is missing" } }
  if name.has('+') or name.has('=') {
    fail Mistake {
      line,
      message: "a name can't have + or = in it, and a step belongs after the line 'steps:'",
    }
  }
}

// A line is cut at its first colon, which mustn't be the one in a name such as "syrup 2:1".
fn check_colons(line: Int, content: Str) {
  if content.cut(':') is (_, some(after)) and not after.starts_with(" ") and after.has(':') {
    fail Mistake {
      line,
      message: "a name can't have : in it; if the first : ends the name, put a space after it",
    }
  }
}

fn Draft.add_ingredient(edit self, line: Int, content: Str) {
  check_colons(line, content)
  (name, details) = halves(content, ":")
  check_name(line, name)
  listing = amount.parse_listed(details)
  rate = listing.rate.map(text => Rate { line, text })
  @ingredients.push(ListedIngredient {
    line,
    name,
    amount: listing.amount,
    note: listing.note,
    rate,
  })
}

fn Draft.add_step(edit self, line: Int, content: Str) {
  (formula, action) = halves(content, ":")
  if not formula.has('=') and content.lower_ascii().starts_with(hold_back_words) {
    return @add_hold_back(line, content[hold_back_words.size..])
  }

  check_colons(line, content)
  (name, sum) = halves(formula, "=")
  uses = sum.split('+').map(use => Text(use.trim()))
  if action.is_empty() or uses.any(use => use.is_empty()) {
    fail Mistake { line, message: "expected a step, as in 'dough = flour + water: knead'" }
  }

  check_name(line, name)
  @steps.push(ListedStep { line, name, uses, action })
}

const hold_back_words = "hold back"

// Only "for" may follow the share, so that "hold back 1/2 cup" isn't read as half of the batch.
fn Draft.add_hold_back(edit self, line: Int, details: Str) {
  edit step = @steps.last()
    else fail Mistake { line, message: "'hold back' goes below the step whose result it divides" }
  if step.hold_back is not none {
    fail Mistake { line, message: "part of '{step.name}' is already held back" }
  }

  (number, reason) = halves(details, " for ")
  if fraction.parse(number) is some(share) and share.top < share.bottom {
    step.hold_back = HoldBack {
      share,
      purpose: if reason.is_empty() { "" } else { "for {reason}" },
    }
  } else {
    fail Mistake { line, message: "expected a share below 1, as in 'hold back 1/4 for the top'" }
  }
}
