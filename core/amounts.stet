// A solver's state is an amount for each assembly, in order of id.

// There has to be an amount for each assembly, and no more.
pub data WrongAmountCount { expected: Size, given: Size }

WrongAmountCount is Shown {
  fn text(self) -> Text {
    "expected {@expected.with_noun("amount", "amounts")}, one for each assembly, but got {@given}"
  }
}

// Any values will do, since a solver may overshoot into negative ones.
pub fn check_amounts(amounts: [F64], expected: Size) {
  if amounts.size != expected { fail WrongAmountCount { expected, given: amounts.size } }
}
