// Reactions with the same or the opposite effect make one exchange, which has their net flow. So
// a fast equilibrium doesn't look as if it used up the assemblies on both its sides.

import ./sums { add_up }

// The copies on each side, in rising order. A positive flow goes from left to right.
pub data Exchange { left: List<Size>, right: List<Size> }

// An exchange's position, and 1 for its direction from left to right or -1 for the other.
pub data Direction { at: Size, sign: F64 }

// How fast the exchange goes in this direction, given each one's flow. For one of an assembly's
// uses, that's positive if the assembly is being used up.
pub inline fn Direction.flow(self, flows: [F64]) -> F64 { @sign * flows[@at] }

pub type Exchanges {
  pub readonly sides: Set<Exchange> = Set(),
  // For each assembly, the direction that loses it in each of its exchanges, once for each copy.
  pub readonly uses: List<List<Direction>>,
  // What each reaction does, in the order that they were added.
  reactions: List<Direction> = [],
}

pub fn Exchanges.new(assembly_count: Size) -> Exchanges {
  Exchanges { uses: List.filled(assembly_count, List<Direction>()) }
}

// Adds the next reaction. Both lists are in rising order.
pub fn Exchanges.add(edit self, lost: [Size], gained: [Size]) {
  (exchange, sign) = if lost < gained {
    (Exchange { left: lost, right: gained }, 1.0)
  } else {
    (Exchange { left: gained, right: lost }, -1.0)
  }

  at = @sides.position(exchange) else @sides.size
  if at == @sides.size {
    for id in exchange.left { @uses[id].push(Direction { at, sign: 1.0 }) }
    for id in exchange.right { @uses[id].push(Direction { at, sign: -1.0 }) }
    @sides.put(exchange)
  }

  @reactions.push(Direction { at, sign })
}

// Returns each exchange's flow, given the flow of the reaction at each position.
pub fn Exchanges.net_flows(self, flow_of: fn(Size) -> F64) -> List<F64> {
  add_up(@sides.size, add => {
    for position, reaction in @reactions { add(reaction.at, reaction.sign * flow_of(position)) }
  })
}

pub fn Exchange.lost(self, flow: F64) -> [Size] {
  if flow > 0.0 { @left } else { @right }
}

pub fn Exchange.gained(self, flow: F64) -> [Size] {
  if flow > 0.0 { @right } else { @left }
}
