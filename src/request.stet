// Works out the factor that the chef asks for, and refuses a recipe that can't be scaled by it.
import ./amount
import ./draft { Mistake }
import ./fraction { Fraction }
import ./recipe { Heading, Recipe }
import ./scale { too_many_digits }

// The chef asks for a factor, or for how many the recipe should make.
pub type Request = times(Fraction) | makes(Fraction)

pub fn Request.factor(self, heading: Heading) -> Fraction {
  match self {
    :times(factor) => factor
    :makes(wanted) => wanted.over(number_made(heading)) else fail too_many_digits("makes:")
  }
}

fn number_made(heading: Heading) -> Fraction {
  makes = heading.makes
    else fail Mistake { line: none, message: "--makes needs a line 'makes:'; use --times instead" }
  :measured(made) = amount.parse(makes) else fail Mistake {
    line: none,
    message: "--makes can't scale '{makes}', as that isn't one number and a unit; use --times instead",
  }

  made.number
}

pub fn check_rates(dish: Recipe, factor: Fraction) {
  claim succeeds == (factor.is_one() or dish.ingredients.all(each => each.rate is none))

  if factor.is_one() { return }
  for ingredient in dish.ingredients {
    rate = ingredient.rate else continue
    fail Mistake {
      line: rate.line,
      message: "can't scale the rate '{rate.text}'; give the whole amount, or 'as needed, {rate.text}'",
    }
  }
}
