// A solver's state is an amount for each assembly, in order of id.

// There has to be an amount for each assembly, and no more.
pub data WrongAmountCount { expected: Size, given: Size }

WrongAmountCount is Shown {
  fn text(self) -> Text {
    "expected {@expected.with_noun("amount", "amounts")}, one for each assembly, but got {@given}"
  }
}

// Any values will do, since a solver may overshoot into negative ones.
pub fn check_amounts(amounts: [F64], expected: Size) {
  if amounts.size != expected { fail WrongAmountCount { expected, given: amounts.size } }
}

// A step was given an amount or a length that's negative or not finite, or an assembly's rate of
// change or new amount is too large to hold. The numbers are ids.
pub type StepError = bad_amount(Size) | bad_length | too_large(Size)

StepError is Shown {
  fn text(self) -> Text {
    match self {
      :bad_amount(id) => "the amount of assembly {id} is negative or not finite"
      :bad_length => "the step's length is negative or not finite"
      :too_large(id) => "the rate of change or the new amount of assembly {id} is too large to hold"
    }
  }
}

// Unlike a solver, a step needs amounts that mean something.
pub fn check_step(amounts: [F64], length: F64) {
  if amounts.find_where(amount => not is_measure(amount)) is some(id) {
    fail StepError.bad_amount(id)
  }

  if not is_measure(length) { fail StepError.bad_length }
}

fn is_measure(value: F64) -> Bool { value.is_finite() and value >= 0.0 }

// The values are the assemblies' rates of change, or their new amounts.
pub fn check_held(values: [F64]) {
  if values.find_where(value => not value.is_finite()) is some(id) { fail StepError.too_large(id) }
}
