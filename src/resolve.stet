// Turns a draft into a recipe, by handing each step the parts that were worked out for it.
import ./draft { ListedIngredient, ListedStep }
import ./lookup { Taker, times_named }
import ./portioning { are_by_source }
import ./recipe { Ingredient, Input, Notation, Recipe, Source, Step, taken_from }

pub fn read_recipe(text: Str) -> Recipe {
  listed = draft.parse(text)
  requests = lookup.find_requests(listed)
  parts = portioning.divide_all(listed, requests.takers)
  steps = hand_out(listed.steps, requests.sources, parts)
  ingredients = List.filled_by(
    listed.ingredients.size,
    at => ingredient_of(listed.ingredients[at], requests.takers[:ingredient(at)]),
  )
  Recipe(listed.heading, ingredients, steps)
}

fn ingredient_of(listed: ListedIngredient, takers: [Taker]) -> Ingredient {
  notation = Notation {
    has_decimal: takers.any(taker => taker.ask is :measured(wanted) and wanted.is_decimal),
    has_mixed_units: listed.amount is :measured(stated)
      and takers.any(taker => taker.ask is :measured(wanted) and not stated.has_unit(wanted.unit)),
  }

  Ingredient {
    name: listed.name,
    amount: listed.amount,
    note: listed.note,
    rate: listed.rate,
    notation,
  }
}

// Gives each step the next part of every source that it names.
fn hand_out(
  listed: [ListedStep],
  sources: [List<Source>],
  parts: Map<Source, List<Input>>,
) -> List<Step> {
  proved require sources.size == listed.size and are_by_source(parts)
  claim result.size == listed.size
  claim every at, step in result {
    step.hold_back == listed[at].hold_back
      and step.inputs.map(input => input.source()) == sources[at]
  }

  claim every source, own in parts {
    own.size != times_named(sources, source) or taken_from(result, source) == own
  }

  var steps = List<Step>(), given = Map<Source, Int>()
  for at, step in listed {
    invariant steps.size == at
    invariant every source: Source {
      (given.get(source) else 0) == times_named(sources[..at], source)
    }

    invariant is_handed_out(steps.flat_map(each => each.inputs), parts, given)

    inputs =
      take_next(sources[at], parts, edit given, proof_only(steps.flat_map(each => each.inputs)))
    steps.push(Step { name: step.name, inputs, action: step.action, hold_back: step.hold_back })
  }

  steps
}

// Says that `inputs` has the first parts of each source, as many as `given` counts.
spec fn is_handed_out(
  inputs: [Input],
  parts: Map<Source, List<Input>>,
  given: Map<Source, Int>,
) -> Bool {
  every source, own in parts {
    0 <= (given.get(source) else 0) <= own.size
      and inputs.filter(input => input.source() == source) == own[..(given.get(source) else 0)]
  }
}

fn take_next(
  named: [Source],
  parts: Map<Source, List<Input>>,
  edit given: Map<Source, Int>,
  earlier: ProofOnly<List<Input>>,
) -> List<Input> {
  proved require are_by_source(parts) and is_handed_out(earlier, parts, given)
  claim result.map(input => input.source()) == named
  claim is_handed_out(earlier + result, parts, given)
  claim every source: Source {
    (given.get(source) else 0)
      == ((old given).get(source) else 0) + named.count(each => each == source)
  }

  var inputs = List<Input>()
  for slot, wanted in named {
    invariant inputs.map(input => input.source()) == named[..slot]
    invariant is_handed_out(earlier + inputs, parts, given)
    invariant every source: Source {
      (given.get(source) else 0)
        == ((old given).get(source) else 0) + named[..slot].count(each => each == source)
    }

    inputs.push(parts[wanted][given.get(wanted) else 0])
    given.increment(wanted)
  }

  inputs
}
