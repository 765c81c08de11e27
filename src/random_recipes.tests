// Makes valid recipes at random, and knows what their cards should show. It calls none of the
// program.
import random

// A step takes `weight` parts in `of` from a source. Ingredient 3 is named i3, and step 3 is s3.
pub data Use { source: Int, step: Int, weight: Int, of: Int, is_held: Bool = false }

// `top / bottom` of a unit, which is empty for a count.
pub data Quantity { top: Int, bottom: Int, unit: Text, is_decimal: Bool = false }

pub type Stated = measured(Quantity) | worded(Text) | open(Text) | unstated

pub data Model {
  stated: List<Stated>,
  notes: List<Text>,
  portions: List<Use>,
  asked_in_decimals: Set<Int>,  // The ingredients of which some step takes a decimal amount.
  mixes_units: Bool,
  asked_in_other_units: Set<Int>,
  draws: List<Use>,
  held_back: Map<Int, (Int, Int)>,  // The share that a step holds back, whether or not it's used.
  actions: List<Text>,
  text: Text,
}

const verbs: List<Text> = ["stir", "until", "WWWWW", "caramelize", "a", "sauté", "well"]
const worded: List<Text> = ["2-3 cloves", "1 lb 4 oz", "1,5 kg", "80/20", "a good handful or two"]
const open: List<Text> = ["to taste", "as needed"]
const notes: List<Text> = ["", "", "cold", "200 g", "plus one yolk", "soft, in 2 cm dice"]
const weight_units: List<Text> = ["g", "kg"]
const volume_units: List<Text> = ["ml", "mL", "l", "L"]

fn units_like(unit: Str) -> List<Text> {
  if weight_units.has(unit) {
    weight_units
  } else if volume_units.has(unit) {
    volume_units
  } else {
    []
  }
}

fn size_of(unit: Str) -> Int {
  if unit is "kg" | "l" | "L" { 1000 } else { 1 }
}

fn pick(edit rng: random.Rng, texts: [Text]) -> Text { texts[rng.below(texts.size)] }

// An ingredient may only be left without an amount if one step takes it.
fn random_amount(edit rng: random.Rng, taker_count: Int) -> Stated {
  top = rng.between(1, if rng.chance(0.5) { 12 } else { 500 })
  match rng.below(6) {
    0 => :measured(Quantity { top, bottom: 1, unit: "g" })
    1 => :measured(Quantity { top, bottom: 1, unit: "" })
    2 => :measured(Quantity { top, bottom: rng.between(2, 8), unit: "cup" })
    3 => :measured(Quantity { top, bottom: 10.pow(rng.between(1, 3)), unit: "l", is_decimal: true })
    4 => :worded(pick(edit rng, worded))
    _ if taker_count == 1 and rng.chance(0.5) => :unstated
    else => :open(pick(edit rng, open))
  }
}

fn random_metric(edit rng: random.Rng) -> Stated {
  :measured(Quantity {
    top: rng.between(1, 30) * if rng.chance(0.5) { 125 } else { 1 },
    bottom: rng.between(1, 4),
    unit: pick(edit rng, weight_units + volume_units),
  })
}

// Shares `source` among up to three of the steps from `first` up to `end`. `first` always gets some
// if `is_needed` is true.
fn share_out(
  edit rng: random.Rng,
  source: Int,
  first: Int,
  end: Int,
  is_needed: Bool,
) -> List<Use> {
  var steps: List<Int> = [if is_needed { first } else { rng.between(first, end - 1) }]
  for _ in 0..2 {
    if rng.chance(0.2) { steps.push_unique(rng.between(first, end - 1)) }
  }

  weights = steps.map(_ => rng.between(1, 5))
  List.filled_by(steps.size, at => Use {
    source,
    step: steps[at],
    weight: weights[at],
    of: weights.sum(),
  })
}

// Shares out a step's result. It may hold a part back, for its last taker or to be set aside.
fn Model.add_draws(edit self, edit rng: random.Rng, step: Int, step_count: Int) {
  var draws = share_out(edit rng, step, step + 1, step_count, false)
  if draws.size > 1 and rng.chance(0.4) {
    edit held = draws[draws.size - 1]
    held.is_held = true
    @held_back[step] = (held.weight, held.of)
  } else if rng.chance(0.3) {
    aside = rng.between(1, 3)
    for edit draw in draws { draw.of += aside }
    @held_back[step] = (aside, draws[0].of)
  }

  @draws.append(draws)
}

// With `mixes_units`, ingredients are listed in every metric unit, and steps ask in any other.
pub fn random_recipe(seed: u32, step_count: Size, mixes_units: Bool = false) -> Model {
  var rng = random.new(seed)
  var model = Model {
    stated: [],
    notes: [],
    portions: [],
    asked_in_decimals: Set(),
    mixes_units,
    asked_in_other_units: Set(),
    draws: [],
    held_back: Map(),
    actions: [],
    text: "",
  }

  for step in 0..step_count {
    if step < step_count - 1 { model.add_draws(edit rng, step, step_count) }
    least = if model.draws.any(draw => draw.step == step) { 0 } else { 1 }
    for _ in 0..rng.between(least, 3) {
      uses = share_out(edit rng, model.stated.size, step, step_count, true)
      is_metric = mixes_units and rng.chance(0.4)
      model.stated.push(
        if is_metric { random_metric(edit rng) } else { random_amount(edit rng, uses.size) }
      )
      model.portions.append(uses)
    }

    model.actions.push(List.filled_by(rng.between(1, 12), _ => pick(edit rng, verbs)).join(" "))
  }

  model.notes = model.stated.map(_ => pick(edit rng, notes))
  var ingredients = List.filled_by(model.stated.size, at => match model.stated[at] {
    :measured(all) => "i{at}: {write_stated(edit rng, all)}{model.note_of(at)}"
    :worded(words) | :open(words) => "i{at}: {words}{model.note_of(at)}"
    :unstated => "i{at}: {model.note_of(at)}"
  })

  rng.shuffle(edit ingredients)
  steps = List.filled_by(step_count, step => model.write_step(edit rng, step))
  model.text = "recipe: Random\ningredients:\n{ingredients.join("\n")}\nsteps:\n{steps.join("\n")}"
  model
}

fn Model.note_of(self, ingredient: Int) -> Text {
  if @notes[ingredient].is_empty() { "" } else { ", {@notes[ingredient]}" }
}

fn Model.write_step(edit self, edit rng: random.Rng, step: Int) -> Text {
  var uses = List<Text>()
  for use in @portions.filter(each => each.step == step) {
    uses.push(@write_portion(edit rng, use))
  }

  for use in @draws {
    if use.step == step { uses.push(@write_draw(edit rng, use)) }
  }

  rng.shuffle(edit uses)
  line = "s{step} = {uses.join(" + ")}: {@actions[step]}"
  (weight, of) = @held_back.get(step) else return line
  "{line}\nhold back {write_fraction(edit rng, weight, of)} for later"
}

fn Model.write_portion(edit self, edit rng: random.Rng, use: Use) -> Text {
  name = "i{use.source}"
  if use.weight == use.of or @stated[use.source] is :open(_) { return name }
  if is_first(use, @portions) and rng.chance(0.5) { return "rest of {name}" }
  if @stated[use.source] is :measured(all) and rng.chance(0.5) {
    var part = Quantity { ..all.part(use), is_decimal: rng.chance(0.5) }
    if @mixes_units and rng.choice(units_like(all.unit)) is some(unit) and unit != all.unit {
      part = part.in_unit(unit)
      @asked_in_other_units.add(use.source)
    }

    if part.decimal() is not none { @asked_in_decimals.add(use.source) }
    "{write_quantity(edit rng, part)} {name}"
  } else {
    share = Quantity { top: use.weight, bottom: use.of, unit: "", is_decimal: rng.chance(0.5) }
    "{write_quantity(edit rng, share).trim()} of {name}"
  }
}

fn Model.write_draw(self, edit rng: random.Rng, use: Use) -> Text {
  name = "s{use.source}"
  if use.is_held { return "held {name}" }
  if is_first(use, @draws) and rng.chance(0.4) { return "rest of {name}" }
  if @draws.count(other => other.source == use.source and not other.is_held) == 1 { return name }
  "{write_fraction(edit rng, use.weight, use.of)} of {name}"
}

// Only one use of each source may ask for the rest.
fn is_first(use: Use, uses: [Use]) -> Bool {
  uses.first_where(other => other.source == use.source) == use
}

// A count from 10 up would be a grade if it were listed as a fraction, such as 12/1.
fn write_stated(edit rng: random.Rng, all: Quantity) -> Text {
  if all.unit.is_empty() and all.top >= 10 { return mixed_number(all.top, all.bottom) }
  write_quantity(edit rng, all)
}

fn write_quantity(edit rng: random.Rng, quantity: Quantity) -> Text {
  number = quantity.decimal() else write_fraction(edit rng, quantity.top, quantity.bottom)
  "{number} {quantity.counted_unit()}"
}

fn write_fraction(edit rng: random.Rng, top: Int, bottom: Int) -> Text {
  if rng.chance(0.5) { "{top}/{bottom}" } else { mixed_number(top, bottom) }
}

pub const signs: List<(Text, Text)> = [
  ("1/2", "½"),
  ("1/3", "⅓"),
  ("2/3", "⅔"),
  ("1/4", "¼"),
  ("3/4", "¾"),
  ("1/8", "⅛"),
  ("3/8", "⅜"),
  ("5/8", "⅝"),
  ("7/8", "⅞"),
]

pub fn mixed_number(top: Int, bottom: Int) -> Text {
  if top % bottom == 0 { return "{top / bottom}" }
  whole = if top > bottom { "{top / bottom}" } else { "" }
  part = "{top % bottom / top.gcd(bottom)}/{bottom / top.gcd(bottom)}"
  (_, sign) = signs.first_where(each => each.0 == part) else return "{whole} {part}".trim()
  whole + sign
}

fn Quantity.part(self, use: Use) -> Quantity {
  Quantity { ..self, top: @top * use.weight, bottom: @bottom * use.of }
}

// Writes a decimal amount to four places, if those are exact.
fn Quantity.decimal(self) -> Text? {
  if not @is_decimal or @top * 10_000 % @bottom != 0 { return none }
  "{@top / @bottom}.{(@top * 10_000 / @bottom % 10_000).zero_pad(4)}"
}

fn Quantity.counted_unit(self) -> Text {
  if @unit == "cup" and @top > @bottom { "cups" } else { @unit }
}

fn Quantity.shown(self) -> Text {
  number = @decimal()?.without_trailing_zeros() else mixed_number(@top, @bottom)
  "{number} {@counted_unit()}".trim()
}

fn Quantity.in_unit(self, unit: Str) -> Quantity {
  Quantity { ..self, top: @top * size_of(@unit), bottom: @bottom * size_of(unit), unit }
}

// The metric rule, as README.md gives it.
fn Quantity.as_weighed(self) -> Quantity {
  if units_like(@unit).is_empty() { return self }
  (small, large) = if weight_units.has(@unit) { ("g", "kg") } else { ("ml", "l") }
  grams = @in_unit(small)
  unit = if grams.top % grams.bottom == 0 and grams.top / grams.bottom >= 1000 {
    large
  } else {
    small
  }

  Quantity {
    ..@in_unit(if size_of(unit) == size_of(@unit) { @unit } else { unit }),
    is_decimal: true,
  }
}

pub data Factor { top: Int = 1, bottom: Int = 1 }

fn Factor.in_front_of(self, words: Str) -> Text {
  if @top == @bottom { return words }
  "{mixed_number(@top, @bottom)} {if @top > @bottom { "×" } else { "of" }} {words}".trim()
}

fn Model.scaled(self, ingredient: Int, quantity: Quantity, factor: Factor) -> Text {
  exact = Quantity {
    ..quantity,
    top: quantity.top * factor.top,
    bottom: quantity.bottom * factor.bottom,
  }

  is_weighed = factor.top != factor.bottom or @asked_in_other_units.has(ingredient)
  if is_weighed { exact.as_weighed().shown() } else { exact.shown() }
}

// A part and its total in whole grams or milliliters, or none if --round leaves them alone. This
// hands out the rounded total a gram at a time, each to the earliest part that lacks the most.
fn Model.rounded(self, use: Use, factor: Factor) -> (Text, Text)? {
  :measured(all) = @stated[use.source] else return none
  if units_like(all.unit).is_empty() { return none }
  uses = @portions.filter(other => other.source == use.source).sorted_by(other => other.step)

  // Amounts are counted in pieces, of which this many make a gram.
  gram = all.bottom * factor.bottom * use.of
  exact = uses.map(other => all.top * size_of(all.unit) * factor.top * other.weight)
  if exact.any(pieces => pieces < 10 * gram) { return none }
  total = (2 * exact.sum() + gram) / (2 * gram)
  places = List.filled_by(uses.size, at => at)
  var grams = exact.map(pieces => pieces / gram)
  while grams.sum() < total {
    neediest = places.min_by(at => (grams[at] * gram - exact[at], at)) else panic("it's used")
    grams[neediest] += 1
  }

  own = grams[uses.find(use) else panic("it's one of them")]
  (shown_in_grams(own, all.unit), shown_in_grams(total, all.unit))
}

fn shown_in_grams(grams: Int, listed: Str) -> Text {
  Quantity { top: grams, bottom: size_of(listed), unit: listed }.as_weighed().shown()
}

// The amount and the words that a portion's row should show. A note is about all of an ingredient,
// so it only ever comes with the stated amount.
pub fn Model.portion_row(self, use: Use, factor: Factor, rounds: Bool) -> (Text, Text) {
  name = "i{use.source}"
  var note = @note_of(use.source)
  if factor.top != factor.bottom and note.has('2') { note.add(" [not scaled]") }
  is_divided = use.weight < use.of
  if rounds and @rounded(use, factor) is some((part, total)) {
    return (part, if is_divided { "{name} (of {total}{note})" } else { name + note })
  }

  match @stated[use.source] {
    :measured(all) if is_divided => {
      is_decimal = all.is_decimal or @asked_in_decimals.has(use.source)
      part = @scaled(use.source, Quantity { ..all.part(use), is_decimal }, factor)
      (part, "{name} (of {@scaled(use.source, all, factor)}{note})")
    }
    :measured(all) => (@scaled(use.source, all, factor), name + note)
    :worded(words) if is_divided => (
      Factor { top: use.weight * factor.top, bottom: use.of * factor.bottom }.in_front_of(words),
      if note.is_empty() { name } else { "{name} (of {factor.in_front_of(words)}{note})" },
    )
    :worded(words) => (factor.in_front_of(words), name + note)
    :open(words) => (words, name + note)
    :unstated => (factor.in_front_of(""), name + note)
  }
}

pub fn Model.is_shared(self, step: Int) -> Bool { @draws.count(draw => draw.source == step) > 1 }

// Says whether `step` is `last`, or goes into it through steps that aren't shared.
pub fn Model.merges_into(self, step: Int, last: Int) -> Bool {
  step == last
    or (not @is_shared(step)
      and @draws.any(draw => draw.source == step and @merges_into(draw.step, last)))
}
