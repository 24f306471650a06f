// How fast a catalog's reactions run, by mass action.

import big { Integer }
import ./amounts { StepError, WrongAmountCount, check_amounts, check_held, check_step }
import ./catalog { Catalog, Reaction, total }
import ./exchanges { Exchanges }
import ./mixture { Mixture }
import ./notation { Rate }
import ./outline { like_orders }
import ./rationing { ration }
import ./sums { add_up }
import ./ways

// The lists are in the order of the catalog's reactions.
pub type Kinetics {
  // An Int wouldn't do, since 21 like reactants can already be joined in more ways than it holds.
  pub readonly ways: List<Integer>,
  // The rule's rate times the ways, divided by n! for each assembly that is n of the reactants.
  pub readonly constants: List<F64>,
  transfers: List<Transfer>,
  exchanges: Exchanges,
  assembly_count: Size,
}

// The copies that drive a reaction's flow, and those that lose and gain it. A copy that's given
// back does neither, or a catalyst's own slow change would be lost in the rounding of a fast flow.
data Transfer { reactants: List<Size>, lost: List<Size>, gained: List<Size> }

internal fn Kinetics.of_catalog(found: Catalog) -> Kinetics {
  claim result.assembly_count == found.size() and result.transfers.size == found.reactions.size

  // Each flow is taken from as many parts of each kind as it's given to.
  claim every transfer in result.transfers {
    every kind: Size {
      total(found.assemblies, transfer.lost, kind) == total(found.assemblies, transfer.gained, kind)
    }
  }

  counts = ways.count_all(found)
  constants = List.filled_by(counts.size, at => {
    reaction = found.reactions[at]
    constant_of(found.source.rates[reaction.rule], counts[at], like_orders(reaction.reactants))
  })

  transfers = found.reactions.map(reaction => transfer_of(reaction))
  var exchanges = Exchanges(found.size())
  for transfer in transfers { exchanges.add(transfer.lost, transfer.gained) }
  Kinetics { ways: counts, constants, transfers, exchanges, assembly_count: found.size() }
}

// Returns rate * count / orders, which is infinite if it's too large to hold. It's worked out in
// whole numbers, since any step of it could overflow a float even though the answer doesn't.
fn constant_of(rate: Rate, count: Integer, orders: Integer) -> F64 {
  // The rate is exactly `significand` times 2 to the power `shift`.
  (fraction, exponent) = rate.frexp()
  significand = Integer.from_float(fraction.ldexp(53)) else panic("a rate is finite")
  shift = exponent - 53
  numerator = count.mul(significand).shl(max(shift, 0))
  numerator.divide_to_float(orders.shl(max(-shift, 0))) else F64.infinity()
}

fn transfer_of(reaction: Reaction) -> Transfer {
  claim every assemblies: Set<Mixture> {
    every kind: Size {
      total(assemblies, result.gained, kind) - total(assemblies, result.lost, kind)
        == total(assemblies, reaction.products, kind) - total(assemblies, reaction.reactants, kind)
    }
  }

  var lost = copy reaction.reactants, gained = List<Size>()
  for done, product in reaction.products {
    invariant every assemblies: Set<Mixture> {
      every kind: Size {
        total(assemblies, gained, kind) - total(assemblies, lost, kind)
          == total(assemblies, reaction.products[..done], kind)
            - total(assemblies, reaction.reactants, kind)
      }
    }

    if lost.find(product) is some(at) { _ = lost.remove(at) } else { gained.push(product) }
  }

  Transfer { reactants: reaction.reactants, lost, gained }
}

// Returns how fast each assembly's amount changes. Both lists are in order of id.
//
// Both sides of a reaction get the very same flow, and each rate is only off by a share of itself.
// So a step that multiplies the rates is only off by a share of the amounts that it moves.
pub fn Kinetics.rates_of_change(self, amounts: [F64]) -> List<F64> fails WrongAmountCount {
  claim fails == (amounts.size != @assembly_count)
  claim if succeeds { result.size == amounts.size }

  check_amounts(amounts, @assembly_count)
  add_up(amounts.size, add => {
    for at, transfer in @transfers {
      flow = @flow(at, amounts)
      for id in transfer.lost { add(id, -flow) }
      for id in transfer.gained { add(id, flow) }
    }
  })
}

inline fn Kinetics.flow(self, at: Size, amounts: [F64]) -> F64 {
  var flow = @constants[at]
  for id in @transfers[at].reactants { flow *= amounts[id] }
  flow
}

// Returns the amounts after a step in time. Each is the old one plus the length times its rate of
// change, unless some would fall below 0. Those run out, and the reactions that use them up are cut
// short, so no part is created or lost. Both lists are in order of id.
pub fn Kinetics.step(self, amounts: [F64], length: F64) -> List<F64>
    fails WrongAmountCount | StepError {
  spec is_counted = amounts.size == @assembly_count
  spec are_amounts_valid = every amount in amounts { amount.is_finite() and amount >= 0.0 }
  spec is_length_valid = length.is_finite() and length >= 0.0
  spec is_valid = is_counted and are_amounts_valid and is_length_valid

  // The new amounts can go straight into the next step.
  claim if succeeds {
    result.size == amounts.size and every amount in result { amount.is_finite() and amount >= 0.0 }
  }

  claim (fails WrongAmountCount) == not is_counted
  claim (fails StepError.bad_amount(_)) == (is_counted and not are_amounts_valid)
  claim (fails StepError.bad_length) == (is_counted and are_amounts_valid and not is_length_valid)
  claim if is_valid and length == 0.0 { succeeds and identical(result, amounts) }

  // If nothing would fall below 0 or overflow, this is the plain step.
  claim if is_valid and length > 0.0 and @rates_of_change(amounts) returns rates {
    if every id, rate in rates {
      rate.is_finite()
        and (amounts[id] + length * rate).is_finite()
        and amounts[id] + length * rate >= 0.0
    } {
      succeeds and every id, rate in rates { result[id] == amounts[id] + length * rate }
    }
  }

  check_amounts(amounts, @assembly_count)
  check_step(amounts, length)
  if length == 0.0 { return amounts }

  rates = @rates_of_change(amounts)
  check_held(rates)
  var next = List.filled_by(amounts.size, id => amounts[id] + length * rates[id])
  if next.any(amount => amount < 0.0) {
    next = ration(@exchanges, @exchanges.net_flows(at => @flow(at, amounts)), amounts, length)
  }

  check_held(next)
  next
}
