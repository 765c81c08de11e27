// Makes and reads the small inputs that the tests of several modules use.
import ./amount { Measure }
import ./resolve

// The ingredients begin on line 3. If there's just one, the steps begin on line 5.
pub fn recipe_text(ingredients: Str, steps: [Str]) -> Text {
  "recipe: Test\ningredients:\n{ingredients}\nsteps:\n{steps.join("\n")}"
}

// Lists what each step of a small recipe takes, or else the mistake.
pub fn outcome(ingredients: Str, steps: [Str]) -> Text {
  recipe = resolve.read_recipe(recipe_text(ingredients, steps)) catch e {
    return "{e.line else 0}: {e.message}"
  }

  recipe.steps
    .map(
      step => step.inputs
        .map(input => match input {
          :portion(portion) => portion.amount.text()
          :draw(draw) => "{draw.share.mixed_text()} {recipe.steps[draw.step].name}"
        })
        .join(" + ")
    )
    .join("; ")
}

pub fn measure(text: Str) -> Measure { amount.parse_measure(text) else panic("it's a measure") }

pub const tea = """
  recipe: Tea & <toast>
  ingredients:
  leaves: 5 g
  steps:
  tea = leaves: steep </text> 3 min\u{7}
  """

pub fn tea_for(makes: Str) -> Text { tea.replace("ingredients:", "makes: {makes}\ningredients:") }
