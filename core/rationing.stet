// Takes a step in which some assembly runs out. Stopping its amount at 0 wouldn't do, since its
// products would gain parts that it never had. So the reactions that use it up are cut short.

import ./exchanges { Exchanges }

// Returns the new amounts. An exchange stops when it and the others have used up all that one of
// its assemblies began with.
pub fn ration(exchanges: Exchanges, flows: [F64], amounts: [F64], length: F64) -> List<F64> {
  var losses = List.filled(amounts.size, 0.0)
  for at, exchange in exchanges.sides {
    for id in exchange.lost(flows[at]) { losses[id] += flows[at].abs() }
  }

  var left = copy amounts
  for at, exchange in exchanges.sides {
    if flows[at] == 0.0 { continue }
    var time = length
    for id in exchange.lost(flows[at]) { time = min(time, amounts[id] / losses[id]) }
    for id in exchange.lost(flows[at]) { left[id] -= time * flows[at].abs() }
    for id in exchange.gained(flows[at]) { left[id] += time * flows[at].abs() }
  }

  // Only rounding can have left one below 0.
  left.map(amount => max(amount, 0.0))
}
