// A recipe whose names have been looked up and whose amounts add up.
import ./amount { Amount }
import ./fraction { Fraction }

pub data Heading { title: Text, makes: Text?, notes: List<Text> }

pub data Ingredient { name: Text, amount: Amount, note: Text }

// `share` is less than one. `purpose` is empty, or words such as "for the pass".
pub data HoldBack { share: Fraction, purpose: Text }

// What one step takes of an ingredient. `is_divided` says that other steps take the rest.
pub data Portion { ingredient: Size, amount: Amount, is_divided: Bool }

// What one step takes of an earlier step's result. `share` is a share of the whole batch.
pub data Draw { step: Size, share: Fraction, is_held: Bool }

pub type Input = portion(Portion) | draw(Draw)

pub data Step { name: Text, inputs: List<Input>, action: Text, hold_back: HoldBack? }

// A step only draws on earlier ones, and the last step makes the dish.
pub data Recipe { heading: Heading, ingredients: List<Ingredient>, steps: List<Step> }
