// The terms that every module shares.

pub type Quantity = Int where it >= 0
pub type Positive = Int where it >= 1

// Why something wasn't done, in words for the planner.
pub data Refusal { message: Text }

pub fn refusal(take message: Text) -> Refusal { Refusal { message } }
