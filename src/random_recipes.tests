// Makes valid recipes at random, and knows what their cards should show. It calls none of the
// program.
import random

// A step takes `weight` parts in `of` from a source. Ingredient 3 is named i3, and step 3 is s3.
pub data Use { source: Int, step: Int, weight: Int, of: Int }

pub data Model {
  grams: List<Int>,
  portions: List<Use>,
  draws: List<Use>,
  actions: List<Text>,
  text: Text,
}

const verbs: List<Text> = ["stir", "until", "WWWWW", "caramelize", "a", "sauté", "well"]

// Shares `source` among up to three of the steps from `first` up to `end`. `first` always gets some
// if `is_needed` is true.
fn share_out(
  edit rng: random.Rng,
  source: Int,
  first: Int,
  end: Int,
  is_needed: Bool,
) -> List<Use> {
  var steps: List<Int> = [if is_needed { first } else { rng.between(first, end - 1) }]
  for _ in 0..2 {
    if rng.chance(0.2) { steps.push_unique(rng.between(first, end - 1)) }
  }

  weights = steps.map(_ => rng.between(1, 5))
  List.filled_by(steps.size, at => Use {
    source,
    step: steps[at],
    weight: weights[at],
    of: weights.sum(),
  })
}

pub fn random_recipe(seed: u32, step_count: Size) -> Model {
  var rng = random.new(seed), portions = List<Use>(), draws = List<Use>(), grams = List<Int>()
  for step in 0..step_count {
    if step < step_count - 1 {
      draws.append(share_out(edit rng, step, step + 1, step_count, false))
    }

    least = if draws.any(draw => draw.step == step) { 0 } else { 1 }
    for _ in 0..rng.between(least, 3) {
      portions.append(share_out(edit rng, grams.size, step, step_count, true))
      grams.push(rng.between(1, 500))
    }
  }

  var ingredients = List.filled_by(grams.size, at => "i{at}: {grams[at]} g"), steps = List<Text>()
  var actions = List<Text>()
  for step in 0..step_count {
    var uses = List<Text>()
    for use in portions {
      if use.step == step {
        uses.push(write_portion(edit rng, use, portions, grams[use.source]))
      }
    }

    for use in draws {
      if use.step == step { uses.push(write_draw(use, draws)) }
    }

    rng.shuffle(edit uses)
    action = List.filled_by(rng.between(1, 12), _ => Text(verbs[rng.below(verbs.size)])).join(" ")
    steps.push("s{step} = {uses.join(" + ")}: {action}")
    if held_part(step, draws) is some(held) { steps.push("hold back {held.weight}/{held.of}") }

    actions.push(action)
  }

  rng.shuffle(edit ingredients)
  text = "recipe: Random\ningredients:\n{ingredients.join("\n")}\nsteps:\n{steps.join("\n")}"
  Model { grams, portions, draws, actions, text }
}

fn write_portion(edit rng: random.Rng, use: Use, portions: [Use], grams: Int) -> Text {
  name = "i{use.source}"
  if use.weight == use.of { return name }
  if portions.first_where(other => other.source == use.source) == use and rng.chance(0.5) {
    return "rest of {name}"
  }

  if rng.chance(0.5) {
    "{use.weight}/{use.of} of {name}"
  } else {
    "{grams * use.weight}/{use.of} g {name}"
  }
}

// A step that's used just twice holds back the second part.
fn held_part(step: Int, draws: [Use]) -> Use? {
  [_, second] = draws.filter(draw => draw.source == step) else return none
  second
}

fn write_draw(use: Use, draws: [Use]) -> Text {
  name = "s{use.source}"
  if held_part(use.source, draws) is some(held) {
    return if held == use { "held {name}" } else { name }
  }

  if use.weight == use.of { name } else { "{use.weight}/{use.of} of {name}" }
}

pub fn Model.is_shared(self, step: Int) -> Bool { @draws.count(draw => draw.source == step) > 1 }

// Says whether `step` is `last`, or goes into it through steps that aren't shared.
pub fn Model.merges_into(self, step: Int, last: Int) -> Bool {
  step == last
    or (not @is_shared(step)
      and @draws.any(draw => draw.source == step and @merges_into(draw.step, last)))
}
