// Works out what a card shows when its recipe is scaled by a factor. One leaves it unscaled.
import ./amount { Amount }
import ./draft { Mistake }
import ./fraction { Fraction }
import ./metric
import ./recipe { Heading, Ingredient, Portion }

// The chef asks for a factor, or for how many the recipe should make.
pub type Request = times(Fraction) | makes(Fraction)

pub fn factor_of(request: Request, heading: Heading) -> Fraction {
  match request {
    :times(factor) => factor
    :makes(wanted) => wanted.over(number_made(heading)) else fail too_many_digits("makes:")
  }
}

fn number_made(heading: Heading) -> Fraction {
  makes = heading.makes
    else fail Mistake { line: none, message: "--makes needs a line 'makes:'; use --times instead" }
  :measured(made) = amount.parse(makes) else fail Mistake {
    line: none,
    message: "--makes can't scale '{makes}', as that isn't one number and a unit; use --times instead",
  }

  made.number
}

fn too_many_digits(name: Str) -> Mistake {
  Mistake { line: none, message: "an amount of '{name}' has too many digits to work out exactly" }
}

// What a row shows: its own amount, and that of all of its ingredient.
pub data Amounts { part: Amount, total: Amount }

pub fn amounts_of(ingredient: Ingredient, portion: Portion, factor: Fraction) -> Amounts {
  exact_amounts(ingredient.amount, portion, factor) else fail too_many_digits(ingredient.name)
}

fn exact_amounts(stated: Amount, portion: Portion, factor: Fraction) -> Amounts? {
  // An amount in words has one prefix, for its share and the factor together.
  part = if stated is :measured(_) {
    try portion.amount.times(factor)
  } else {
    try stated.times(try portion.share.times(factor))
  }

  total = try stated.times(factor)
  if factor.is_one() and not portion.has_mixed_units { return Amounts { part, total } }
  Amounts { part: try as_weighed(part), total: try as_weighed(total) }
}

fn as_weighed(exact: Amount) -> Amount? {
  if exact is :measured(measure) { :measured(try metric.as_weighed(measure)) } else { exact }
}

pub fn note_of(ingredient: Ingredient, factor: Fraction) -> Text {
  may_mislead = not factor.is_one() and ingredient.note.chars.any(amount.is_numeral)
  if may_mislead { "{ingredient.note} [not scaled]" } else { ingredient.note }
}

pub fn heading_of(heading: Heading, factor: Fraction) -> Heading {
  if factor.is_one() { return heading }
  var scaled = heading
  if heading.makes is some(makes) {
    scaled.makes = (makes_of(makes, factor) else fail too_many_digits("makes:")).text()
  }

  scaled.notes.insert(
    0,
    "Scaled × {factor.mixed_text()}. Numbers in notes and steps are not scaled.",
  )
  scaled
}

fn makes_of(makes: Str, factor: Fraction) -> Amount? {
  as_weighed(try amount.parse(makes).times(factor))
}
