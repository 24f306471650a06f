// Takes a step in which some assembly runs out. Stopping its amount at 0 wouldn't do, since its
// products would gain parts that it never had. So the reactions that use it up are cut short.

// The copies that a flow is taken from, and those that it's given to.
pub data Exchange { lost: List<Size>, gained: List<Size> }

// Returns the new amounts. An exchange stops when it and the others have used up all that one of
// its assemblies began with.
pub fn ration(exchanges: [Exchange], flows: [F64], amounts: [F64], length: F64) -> List<F64> {
  var losses = List.filled(amounts.size, 0.0)
  for at, exchange in exchanges {
    for id in exchange.lost { losses[id] += flows[at] }
  }

  var left = copy amounts
  for at, exchange in exchanges {
    if flows[at] == 0.0 { continue }
    var time = length
    for id in exchange.lost { time = min(time, amounts[id] / losses[id]) }
    for id in exchange.lost { left[id] -= time * flows[at] }
    for id in exchange.gained { left[id] += time * flows[at] }
  }

  // Only rounding can have left one below 0.
  left.map(amount => max(amount, 0.0))
}
