// Works out the parts of each ingredient and preparation, and checks that they use it up exactly.
part proofs/portioning

import ./amount { Amount, Measure }
import ./division
import ./draft { Draft, ListedIngredient, ListedStep, Mistake }
import ./fraction { Fraction }
import ./lookup { Taker }
import ./metric
import ./ratio { Ratio }
import ./recipe { Draw, Input, Portion, Source, adds_back, make_one_batch }
import ./usage { Ask }

pub spec fn are_by_source(parts: Map<Source, List<Input>>) -> Bool {
  every source, own in parts {
    every input in own { input.source() == source }
  }
}

// Returns each source's parts, in the order of its takers.
pub fn divide_all(listed: Draft, takers: Map<Source, List<Taker>>) -> Map<Source, List<Input>> {
  proved require every _, own in takers { own.size > 0 }
  claim if succeeds { are_by_source(result) }
  claim if succeeds {
    every source, own in result { takers.get(source)?.size == own.size }
  }

  claim if succeeds {
    every at, each in listed.ingredients {
      result.get(:ingredient(at)) is some(own) and adds_back(own, each.amount)
    }
  }

  claim if succeeds {
    every at in 0..listed.steps.size - 1 {
      result.get(:step(at)) is some(own) and make_one_batch(own, listed.steps[at].hold_back)
    }
  }

  var parts = Map<Source, List<Input>>()
  for at, ingredient in listed.ingredients {
    own = takers.get(:ingredient(at))
      else fail Mistake { line: ingredient.line, message: "no step uses '{ingredient.name}'" }

    parts[:ingredient(at)] = divide_ingredient(at, ingredient, own)
  }

  for at, step in listed.steps[..listed.steps.size - 1] {
    own = takers.get(:step(at))
      else fail Mistake { line: step.line, message: "no later step uses '{step.name}'" }
    parts[:step(at)] = divide_preparation(at, step, own)
  }

  parts
}

// Parts could add up and still go to the wrong steps.
spec fn is_as_asked(input: Input, ask: Ask) -> Bool {
  input.is_held() == (ask is :held) and match ask {
    :share(share) => input.share().equals(share.value())
    :measured(wanted) => input is :portion(portion)
      and portion.amount is :measured(part)
      and ((part.has_unit(wanted.unit) and amount.are_one_unit(part.unit, wanted.unit))
        or metric.are_convertible(part.unit, wanted.unit))
      and metric.quantity(part).equals(metric.quantity(wanted))
      // A weight is never taken for a volume, nor either of them for anything else.
      and metric.is_weight(part.unit) == metric.is_weight(wanted.unit)
      and metric.is_volume(part.unit) == metric.is_volume(wanted.unit)
    :all | :held | :rest => true
  }
}

fn divide_ingredient(at: Size, listed: ListedIngredient, takers: [Taker]) -> List<Input> {
  claim if succeeds { result.size == takers.size }
  claim if succeeds {
    every index, taker in takers { is_as_asked(result[index], taker.ask) }
  }

  claim if succeeds {
    every input in result { input.source() == :ingredient(at) }
  }

  claim if succeeds and takers.size > 0 { adds_back(result, listed.amount) }

  name = listed.name
  total = listed.amount
  if total is :open(_) | :unstated {
    check_taken_whole(listed, takers)
    return List.filled_by(takers.size, place => Input.portion(Portion {
      ingredient: at,
      place,
      share: fraction.one,
      amount: total,
    }))
  }

  asked = takers.map(taker => share_of_ingredient(name, total, taker))
  shares = divide(listed.line, name, total, asked)
  portions = portion_out(at, total, shares) else fail too_fine(listed.line, name)
  prove adds_back(portions, total)
  prove every index, taker in takers { is_as_asked(portions[index], taker.ask) } by {
    if taker.ask is :measured(wanted) and total is :measured(all) and asked[index] is some(share) {
      a_share_gives_the_amount(
        all,
        wanted,
        share.value(),
        portions[index].share(),
        portions[index].number(),
      )
    }
  }

  portions
}

// An ingredient with no total can't be divided, so each of its takers gets all of it.
fn check_taken_whole(listed: ListedIngredient, takers: [Taker]) {
  name = listed.name
  if takers.first_where(taker => taker.ask is not :all) is some(taker) {
    fail Mistake {
      line: taker.line,
      message: "'{name}' has no amount to divide; use just its name",
    }
  }

  if listed.amount is :unstated and takers.size > 1 {
    fail Mistake {
      line: listed.line,
      message: "each step would get all of '{name}'; put its amount, or 'as needed', after a colon",
    }
  }
}

// Returns none if a part needs more than 64 bits.
fn portion_out(ingredient: Size, whole: Amount, shares: [Fraction]) -> List<Input>? {
  proved require whole is not :unstated and ratio.total(shares.map(share => share.value())).is_one()
  claim if result is some(portions) { adds_back(portions, whole) }
  claim if result is some(portions) {
    portions.size == shares.size and every place, input in portions {
      input.source() == :ingredient(ingredient) and input.share() == shares[place].value()
    }
  }

  var portions = List<Input>()
  for place, share in shares {
    invariant portions.size == place
    invariant every done, input in portions {
      input is :portion(portion)
        and (portion.ingredient, portion.place, portion.share) == (ingredient, done, shares[done])
        and portion.amount.is_multiple_of(whole, portion.share.value())
    }

    part = try whole.times(share)
    portions.push(:portion(Portion { ingredient, place, share, amount: part }))
  }

  prove portions.map(input => input.share()) == shares.map(share => share.value())
  prove adds_back(portions, whole) by {
    if whole is :measured(all) {
      ratio.total_of_parts(
        portions.map(input => input.number()),
        portions.map(input => input.share()),
        all.number.value(),
      )
    }
  }

  portions
}

// Returns none for the rest.
fn share_of_ingredient(name: Str, total: Amount, taker: Taker) -> Fraction? {
  claim if succeeds and taker.ask is :measured(wanted) {
    total is :measured(all)
      and (all.has_unit(wanted.unit) or metric.are_convertible(all.unit, wanted.unit))
      and result is some(share)
      and metric.quantity(wanted).equals(metric.quantity(all).times(share.value()))
  }

  line = taker.line
  match taker.ask {
    :all => fraction.one
    :rest => none
    :share(share) => share
    :held => fail Mistake {
      line,
      message: "only a step's result can be held; write 'rest of {name}'",
    }
    :measured(wanted) => {
      refusal = "can't take {wanted.text()} from {total.text()} of '{name}'"
      :measured(all) = total else fail Mistake {
        line,
        message: "{refusal}, as that isn't one number and a unit; take a share, as in '1/2 of {name}'",
      }

      conversion = if all.has_unit(wanted.unit) {
        fraction.one
      } else {
        metric.conversion_factor(wanted.unit, all.unit) else fail Mistake {
          line,
          message: "{refusal}; use the same unit, or a share, as in '1/2 of {name}'",
        }
      }

      converted = wanted.number.times(conversion) else fail too_fine(line, name)
      share = converted.over(all.number) else fail too_fine(line, name)
      spec size = metric.size_of(all.unit)
      proof ratio.times_in_turn(
        wanted.number.value(),
        conversion.value(),
        converted.value(),
        size,
        metric.size_of(wanted.unit),
      )
      proof ratio.in_any_unit(all.number.value(), share.value(), converted.value(), size)
      share
    }
  }
}

// A preparation has no stated amount. Like an amount in words, it's only divided by shares, so a
// refusal can word it in the same way, as in "no step uses the last ⅓ of the batch".
const whole_batch = Amount.worded("the batch")

fn divide_preparation(at: Size, step: ListedStep, takers: [Taker]) -> List<Input> {
  claim if succeeds { result.size == takers.size }
  claim if succeeds {
    every index, taker in takers { is_as_asked(result[index], taker.ask) }
  }

  claim if succeeds {
    every input in result { input.source() == :step(at) }
  }

  claim if succeeds { make_one_batch(result, step.hold_back) }

  var asked = takers.map(taker => share_of_preparation(step, taker))
  holders = takers.filter(taker => taker.ask is :held)
  if holders.get(1) is some(second) {
    fail Mistake { line: second.line, message: "the held '{step.name}' has already been used" }
  }

  // A held part that no step takes is set aside, so the others can't have it.
  if holders.is_empty() and step.hold_back is some(held) { asked.push(held.share) }
  shares = divide(step.line, step.name, whole_batch, asked)
  draws = List.filled_by(takers.size, taker => Input.draw(Draw {
    step: at,
    share: shares[taker],
    is_held: takers[taker].ask is :held,
  }))

  prove every n in 0..=takers.size {
    draws[..n].count(input => input.is_held()) == takers[..n].count(taker => taker.ask is :held)
  }

  prove draws.count(input => input.is_held()) == holders.size
  prove every index, taker in takers {
    match taker.ask {
      :held => step.hold_back is some(held) and asked[index] == held.share
      :share(share) => asked[index] == share
      :measured(_) => false
      :all | :rest => true
    }
  }

  prove make_one_batch(draws, step.hold_back) by {
    taken = draws.map(input => input.share())
    if holders.is_empty() and step.hold_back is some(held) {
      prove shares.map(share => share.value()) == taken + [shares[takers.size].value()]
      ratio.same_last(taken, shares[takers.size].value(), held.share.value())
    }
  }

  draws
}

// Returns none for the rest.
fn share_of_preparation(step: ListedStep, taker: Taker) -> Fraction? {
  line = taker.line
  match taker.ask {
    :all => {
      held = step.hold_back else return fraction.one
      Fraction(held.share.bottom - held.share.top, held.share.bottom)
    }
    :rest => none
    :share(share) => share
    :held => step.hold_back?.share
      else fail Mistake { line, message: "none of '{step.name}' was held back" }
    :measured(_) => fail Mistake {
      line,
      message: "'{step.name}' has no stated amount; take a share, as in '1/2 of {step.name}'",
    }
  }
}

fn divide(line: Int, name: Str, total: Amount, asked: [Fraction?]) -> List<Fraction> {
  claim if succeeds { result.size == asked.size }
  claim if succeeds { ratio.total(result.map(share => share.value())).is_one() }
  claim if succeeds {
    every at, wanted in asked {
      if wanted is some(share) { result[at].value().equals(share.value()) }
    }
  }

  division.divide(asked).shares() catch mismatch {
    message = match mismatch {
      :too_much => "the steps use more than {total.text()} of '{name}'; give each a share, or one 'rest of {name}'"
      :left_over(share) => {
        left = total.times(share) else fail too_fine(line, name)
        "no step uses the last {left.text()} of '{name}'"
      }
      :no_rest => "nothing is left for 'rest of {name}'"
      :two_rests => "only one step can take 'rest of {name}'"
      :too_fine => fail too_fine(line, name)
    }

    fail Mistake { line, message }
  }
}

fn too_fine(line: Int, name: Str) -> Mistake {
  Mistake { line, message: "the parts of '{name}' have too many digits to work out exactly" }
}
