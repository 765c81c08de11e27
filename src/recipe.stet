// A recipe whose names have been looked up and whose amounts add up.
import ./amount { Amount }
import ./fraction { Fraction }
import ./ratio { Ratio, total }

pub data Heading { title: Text, makes: Text?, notes: List<Text> }

pub data Ingredient { name: Text, amount: Amount, note: Text, rate: Rate?, notation: Notation }

// How the steps write the amounts that they take of an ingredient, which its rows then follow.
pub data Notation {
  has_decimal: Bool = false,      // Some step takes a decimal amount.
  has_mixed_units: Bool = false,  // Some step takes an amount in a unit other than the listed one.
}

// An amount such as "18 g/kg", as the chef wrote it. It may be divided, but not scaled.
pub data Rate { line: Int, text: Text }

// `share` is less than one. `purpose` is empty, or words such as "for the pass".
pub data HoldBack { share: Fraction, purpose: Text }

// What one step takes of an ingredient. Each taker of an open amount has a `share` of one. `amount`
// is in the listed unit, and `place` counts the earlier steps that take the same ingredient.
pub data Portion { ingredient: Size, place: Size, share: Fraction, amount: Amount }

// What one step takes of an earlier step's result. `share` is a share of the whole batch.
pub data Draw { step: Size, share: Fraction, is_held: Bool }

pub type Source = ingredient(Size) | step(Size)

pub type Input = portion(Portion) | draw(Draw)

pub data Step { name: Text, inputs: List<Input>, action: Text, hold_back: HoldBack? }

// The last step makes the dish.
pub type Recipe {
  pub readonly heading: Heading,
  pub readonly ingredients: List<Ingredient>,
  pub readonly steps: List<Step>,
}
  claim is_in_order(@steps)
  // Each ingredient's portions add back to its stated amount. Unless that's "to taste" or
  // "as needed", their shares come to one, so two steps can't both have all of it.
  claim ingredients_add_up(@ingredients, @steps)
  // Each preparation's shares come to one batch, with the part that's held back.
  claim preparations_add_up(@steps)

pub fn Recipe.new(
  take heading: Heading,
  take ingredients: List<Ingredient>,
  take steps: List<Step>,
) -> Recipe {
  proved require is_in_order(steps)
  proved require ingredients_add_up(ingredients, steps)
  proved require preparations_add_up(steps)

  Recipe { heading, ingredients, steps }
}

// Says that each step takes something, and only draws on earlier ones.
pub spec fn is_in_order(steps: [Step]) -> Bool {
  every at, step in steps {
    step.inputs.size > 0 and every input in step.inputs { input.source().is_before(at) }
  }
}

pub spec fn ingredients_add_up(ingredients: [Ingredient], steps: [Step]) -> Bool {
  every at: Size {
    at >= ingredients.size or adds_back(taken_from(steps, :ingredient(at)), ingredients[at].amount)
  }
}

pub spec fn preparations_add_up(steps: [Step]) -> Bool {
  every at: Size {
    at >= steps.size - 1 or make_one_batch(taken_from(steps, :step(at)), steps[at].hold_back)
  }
}

pub spec fn taken_from(steps: [Step], source: Source) -> [Input] {
  steps.flat_map(step => step.inputs).filter(input => input.source() == source)
}

pub spec fn Source.is_before(self, step: Int) -> Bool {
  if self is :step(made) { made < step } else { true }
}

pub spec fn Input.source(self) -> Source {
  match self {
    :portion(portion) => :ingredient(portion.ingredient)
    :draw(draw) => :step(draw.step)
  }
}

pub spec fn Input.share(self) -> Ratio {
  match self {
    :portion(portion) => portion.share.value()
    :draw(draw) => draw.share.value()
  }
}

// The number in a measured portion's amount.
pub spec fn Input.number(self) -> Ratio {
  if self is :portion(portion) and portion.amount is :measured(measure) {
    measure.number.value()
  } else {
    Ratio { top: 0, bottom: 1 }
  }
}

// Says that these portions of an ingredient add back to its stated amount. With no amount, a row
// shows no share and reads as all of it, so there can only be one. Each knows its place among them.
pub spec fn adds_back(taken: [Input], stated: Amount) -> Bool {
  taken.size > 0
    and (every input in taken {
      input is :portion(portion) and portion.amount.is_multiple_of(stated, portion.share.value())
    })
    and (every at, input in taken { input is :portion(portion) and portion.place == at })
    and (stated.may_be_repeated() or total(taken.map(input => input.share())).is_one())
    and (stated is not :unstated or taken.size == 1)
    and if stated is :measured(all) {
      total(taken.map(input => input.number())).equals(all.number.value())
    } else {
      true
    }
}

pub spec fn Input.is_held(self) -> Bool { self is :draw(draw) and draw.is_held }

// Says that these draws on a preparation come to one batch, with its held part. Either one of them
// is that part, or it's set aside.
pub spec fn make_one_batch(taken: [Input], hold_back: HoldBack?) -> Bool {
  shares = taken.map(input => input.share())
  holders = taken.count(input => input.is_held())
  held = hold_back else return holders == 0 and total(shares).is_one()
  if holders == 0 { return total(shares + [held.share.value()]).is_one() }
  holders == 1 and total(shares).is_one() and every input in taken {
    not input.is_held() or input.share().equals(held.share.value())
  }
}
