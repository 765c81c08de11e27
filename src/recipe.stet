// A recipe whose names have been looked up and whose amounts add up.
import ./amount { Amount }
import ./fraction { Fraction }

pub data Heading { title: Text, makes: Text?, notes: List<Text> }

pub data Ingredient { name: Text, amount: Amount, note: Text }

// `share` is less than one. `purpose` is empty, or words such as "for the pass".
pub data HoldBack { share: Fraction, purpose: Text }
