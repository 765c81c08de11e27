// Decides what the card's heading says, and each panel's heading and cells.
import ./adjustment { Adjustment, RowAmounts }
import ./amount { Amount }
import ./fraction { Fraction }
import ./no_break
import ./panels { Panel, Subject }
import ./passage { Passage }
import ./recipe { Draw, Heading, Ingredient, Portion, Recipe }

// A shared panel is known by its place on the card, which gives it a letter and a color.
pub type Role = ingredient | drawn_from(panel: Int) | step

pub data Content {
  subject: ProofOnly<Subject>,
  role: Role,
  amount: Passage = Passage {},
  words: Passage,
}

// `cells` has the rows and then the steps, as a Grid does. A card's only panel has no heading.
pub data Wording { heading: Passage, cells: List<Content> }

pub fn heading_of(heading: Heading, adjustment: Adjustment) -> Heading {
  var shown = heading
  if heading.makes is some(makes) and adjustment.apply_to_makes(amount.parse(makes)) is some(made) {
    shown.makes = made.text()
  }

  if adjustment.factor.is_one() { return shown }
  note = "Scaled × {adjustment.factor.mixed_text()}. Numbers in notes and steps are not scaled."
  shown.notes.insert(0, note)
  shown
}

pub spec fn describes(cells: [Content], panel: Panel) -> Bool {
  cells.size == panel.rows.size + panel.spans.size
    and every at, cell in cells { panel.subject(at) == cell.subject }
}

pub fn describe(
  recipe: Recipe,
  panels: [Panel],
  adjustment: Adjustment = Adjustment {},
) -> List<Wording> {
  claim if succeeds {
    result.size == panels.size and every at, panel in panels { describes(result[at].cells, panel) }
  }

  panel_of = Map.of(List.filled_by(panels.size, at => at), at => (panels[at].step, at))
  uses = describe_uses(recipe)
  amounts = RowAmounts(recipe, adjustment)
  List.filled_by(panels.size, at => {
    panel = panels[at]
    var heading = Passage {}
    if at < panels.size - 1 {
      heading.add(:marker, label(at))
      heading.add(:strong, recipe.steps[panel.step].name)
      heading.add(:plain, "— make once: {uses[panel.step].join(", ")}")
    } else if at > 0 {
      heading.add(:strong, recipe.steps[panel.step].name)
    }

    Wording { heading, cells: describe_cells(recipe, panel, panel_of, amounts) }
  })
}

fn describe_cells(
  recipe: Recipe,
  panel: Panel,
  panel_of: Map<Size, Int>,
  amounts: RowAmounts,
) -> List<Content> {
  claim if succeeds { describes(result, panel) }

  rows = panel.rows.map(row => match row {
    :portion(portion) => describe_portion(recipe, portion, amounts)
    :draw(draw) => describe_draw(recipe, draw, panel_of[draw.step])
  })

  rows + panel.spans.map(span => describe_step(recipe, span.step))
}

// Without its brackets, "A béchamel" would read as a phrase.
fn label(panel: Int) -> Text { "[{letter(panel)}]" }

// A to Z, then AA, AB and so on.
fn letter(panel: Int) -> Text {
  last = Char(u8('A' + u8(panel % 26)))
  if panel < 26 { "{last}" } else { "{letter(panel / 26 - 1)}{last}" }
}

// Says, for each step, where its result goes.
fn describe_uses(recipe: Recipe) -> List<List<Text>> {
  var uses = List.filled(recipe.steps.size, List<Text>())
  for at, step in recipe.steps {
    for input in step.inputs {
      :draw(draw) = input else continue
      uses[draw.step].push("{draw.share.mixed_text()} for step{no_break.space}{at + 1}")
    }
  }

  uses
}

fn describe_portion(recipe: Recipe, portion: Portion, amounts: RowAmounts) -> Content {
  ingredient = recipe.ingredients[portion.ingredient]
  shown = amounts.for_portion(ingredient, portion)
  note = note_of(ingredient.note, amounts.factor)
  Content {
    subject: proof_only(:row(:portion(portion))),
    role: :ingredient,
    amount: Passage.of(:strong, shown.part.text()),
    words: if portion.share.is_one() {
      name_whole(ingredient.name, note)
    } else {
      name_part(ingredient.name, shown.total, note)
    },
  }
}

fn note_of(note: Str, factor: Fraction) -> Text {
  may_mislead = not factor.is_one() and note.chars.any(amount.is_numeral)
  if may_mislead { "{note} [not scaled]" } else { note }
}

fn name_whole(name: Str, note: Str) -> Passage {
  var words = Passage.of(:plain, name + if note.is_empty() { "" } else { "," })
  words.add(:aside, note)
  words
}

// A note such as "200 g" or "plus one yolk" is about the whole amount, so it stays with that.
fn name_part(name: Str, total: Amount, note: Str) -> Passage {
  var words = Passage.of(:plain, name)
  ending = if note.is_empty() { "" } else { ", {note}" }
  whole = match total {
    :measured(measure) => no_break.phrase(measure.text())
    _ if note.is_empty() => return words  // A part of a worded amount already names the whole.
    else => total.text()
  }

  words.add(:aside, "(of{no_break.space}{whole}{ending})")
  words
}

fn describe_draw(recipe: Recipe, draw: Draw, panel: Int) -> Content {
  var words = Passage.of(:marker, label(panel))
  words.add(:plain, recipe.steps[draw.step].name)
  if draw.is_held { words.add(:alert, no_break.phrase("held back")) }
  amount = Passage.of(:strong, "{draw.share.mixed_text()} batch")
  Content { subject: proof_only(:row(:draw(draw))), role: :drawn_from(panel), amount, words }
}

fn describe_step(recipe: Recipe, at: Size) -> Content {
  step = recipe.steps[at]
  var words = Passage.of(:marker, "{at + 1}.")
  words.add(:plain, no_break.join_units(step.action))
  if step.hold_back is some(held) {
    words.add(
      :alert,
      "hold back{no_break.space}{held.share.mixed_text()} {held.purpose}",
      :new_line,
    )
  }

  Content { subject: proof_only(:step(at)), role: :step, words }
}
