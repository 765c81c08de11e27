// Turns a draft into a recipe: looks up its names, and checks that everything is used up exactly.
import ./amount { Amount, Measure }
import ./division
import ./draft { Draft, ListedIngredient, ListedStep, Mistake }
import ./fraction { Fraction }
import ./ratio
import ./recipe { Draw, Input, Portion, Recipe, Step, adds_back, make_one_batch }
import ./usage { Ask, Names, Source }

// One step's request for an ingredient or a preparation. `slot` is its place among the step's uses.
data Taker { step: Size, slot: Size, line: Int, ask: Ask }

pub fn read_recipe(text: Str) -> Recipe {
  listed = draft.parse(text)
  takers = find_takers(listed)
  var inputs = Map<(Size, Size), Input>()
  for at, ingredient in listed.ingredients {
    own = takers.get(:ingredient(at)) else fail Mistake {
      line: ingredient.line,
      message: "no step uses '{ingredient.ingredient.name}'",
    }

    for index, portion in divide_ingredient(at, ingredient, own) {
      inputs[(own[index].step, own[index].slot)] = portion
    }
  }

  for at, step in listed.steps[..listed.steps.size - 1] {
    own = takers.get(:step(at))
      else fail Mistake { line: step.line, message: "no later step uses '{step.name}'" }
    for index, draw in divide_preparation(at, step, own) {
      inputs[(own[index].step, own[index].slot)] = draw
    }
  }

  var steps = List<Step>()
  for at, step in listed.steps {
    steps.push(Step {
      name: step.name,
      inputs: List.filled_by(step.uses.size, slot => inputs[(at, slot)]),
      action: step.action,
      hold_back: step.hold_back,
    })
  }

  Recipe {
    heading: listed.heading,
    ingredients: listed.ingredients.map(each => each.ingredient),
    steps,
  }
}

// A step's name is only added once its uses have been read, so no recipe can go round in a circle.
fn find_takers(listed: Draft) -> Map<Source, List<Taker>> {
  var names = Names(), takers = Map<Source, List<Taker>>()
  for at, each in listed.ingredients {
    add_name(edit names, each.line, each.ingredient.name, :ingredient(at))
  }

  for at, step in listed.steps {
    line = step.line
    for slot, text in step.uses {
      used = names.read(text)
        else fail Mistake { line, message: "'{text}' isn't an ingredient or an earlier step" }
      edit others = takers.get_or_insert(used.source, [])
      if others.last()?.step == at {
        fail Mistake { line, message: "'{text}' repeats something that this step already uses" }
      }

      others.push(Taker { step: at, slot, line, ask: used.ask })
    }

    add_name(edit names, line, step.name, :step(at))
  }

  takers
}

fn add_name(edit names: Names, line: Int, name: Str, source: Source) {
  if not names.add(name, source) {
    fail Mistake { line, message: "the name '{name}' is already taken" }
  }
}

fn divide_ingredient(at: Size, listed: ListedIngredient, takers: [Taker]) -> List<Input> {
  claim if succeeds { result.size == takers.size }
  claim if succeeds and takers.size > 0 { adds_back(result, listed.ingredient.amount) }

  name = listed.ingredient.name
  total = listed.ingredient.amount
  if total is :open(_) {
    if takers.first_where(taker => taker.ask is not :all) is some(taker) {
      fail Mistake {
        line: taker.line,
        message: "'{name}' has no amount to divide; use just its name",
      }
    }

    return takers.map(_ => Input.portion(Portion {
      ingredient: at,
      share: fraction.one,
      amount: total,
    }))
  }

  asked = takers.map(taker => share_of_ingredient(name, total, taker))
  portions = divide(listed.line, name, total, asked).map(share => Input.portion(Portion {
    ingredient: at,
    share,
    amount: total.part(share) else fail too_fine(listed.line, name),
  }))

  prove adds_back(portions, total) by {
    if total is :measured(all) {
      ratio.total_of_parts(
        portions.map(input => input.number()),
        portions.map(input => input.share()),
        all.number.value(),
      )
    }
  }

  portions
}

// Returns none for the rest.
fn share_of_ingredient(name: Str, total: Amount, taker: Taker) -> Fraction? {
  line = taker.line
  match taker.ask {
    :all => fraction.one
    :rest => none
    :share(share) => share
    :held => fail Mistake {
      line,
      message: "only a step's result can be held; write 'rest of {name}'",
    }
    :measured(wanted) => {
      refusal = "can't take {wanted.text()} from {total.text()} of '{name}'"
      :measured(all) = total else fail Mistake {
        line,
        message: "{refusal}, as that isn't one number and a unit; take a share, as in '1/2 of {name}'",
      }

      if not all.has_unit(wanted.unit) {
        fail Mistake {
          line,
          message: "{refusal}; use the same unit, or a share, as in '1/2 of {name}'",
        }
      }

      wanted.number.over(all.number) else fail too_fine(line, name)
    }
  }
}

fn divide_preparation(at: Size, step: ListedStep, takers: [Taker]) -> List<Input> {
  claim if succeeds { result.size == takers.size }
  claim if succeeds { make_one_batch(result, step.hold_back) }

  var asked = takers.map(taker => share_of_preparation(step, taker))
  holders = takers.filter(taker => taker.ask is :held)
  if holders.get(1) is some(second) {
    fail Mistake { line: second.line, message: "the held '{step.name}' has already been used" }
  }

  // A held part that no step takes is set aside, so the others can't have it.
  if holders.is_empty() and step.hold_back is some(held) { asked.push(held.share) }
  shares = divide(step.line, step.name, :worded("the batch"), asked)
  draws = List.filled_by(takers.size, taker => Input.draw(Draw {
    step: at,
    share: shares[taker],
    is_held: takers[taker].ask is :held,
  }))

  prove every n in 0..=takers.size {
    draws[..n].count(input => input.is_held()) == takers[..n].count(taker => taker.ask is :held)
  }

  prove draws.count(input => input.is_held()) == holders.size
  prove every index, taker in takers {
    if taker.ask is :held { step.hold_back is some(held) and asked[index] == held.share }
  }

  prove make_one_batch(draws, step.hold_back) by {
    taken = draws.map(input => input.share())
    if holders.is_empty() and step.hold_back is some(held) {
      prove shares.map(share => share.value()) == taken + [shares[takers.size].value()]
      ratio.same_last(taken, shares[takers.size].value(), held.share.value())
    } else {
      prove shares.map(share => share.value()) == taken
    }
  }

  draws
}

// Returns none for the rest.
fn share_of_preparation(step: ListedStep, taker: Taker) -> Fraction? {
  line = taker.line
  match taker.ask {
    :all => {
      held = step.hold_back else return fraction.one
      Fraction(held.share.bottom - held.share.top, held.share.bottom)
    }
    :rest => none
    :share(share) => share
    :held => step.hold_back?.share
      else fail Mistake { line, message: "none of '{step.name}' was held back" }
    :measured(_) => fail Mistake {
      line,
      message: "'{step.name}' has no stated amount; take a share, as in '1/2 of {step.name}'",
    }
  }
}

fn divide(line: Int, name: Str, total: Amount, asked: [Fraction?]) -> List<Fraction> {
  claim if succeeds { result.size == asked.size }
  claim if succeeds { ratio.total(result.map(share => share.value())).is_one() }
  claim if succeeds {
    every at, wanted in asked {
      if wanted is some(share) { result[at].value().equals(share.value()) }
    }
  }

  division.divide(asked).shares() catch mismatch {
    message = match mismatch {
      :too_much => "the steps use more than {total.text()} of '{name}'; give each a share, or one 'rest of {name}'"
      :left_over(share) => {
        left = total.part(share) else fail too_fine(line, name)
        "no step uses the last {left.text()} of '{name}'"
      }
      :no_rest => "nothing is left for 'rest of {name}'"
      :two_rests => "only one step can take 'rest of {name}'"
      :too_fine => fail too_fine(line, name)
    }

    fail Mistake { line, message }
  }
}

fn too_fine(line: Int, name: Str) -> Mistake {
  Mistake { line, message: "the parts of '{name}' have too many digits to work out exactly" }
}
