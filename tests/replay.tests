// Checks a catalog's derivations by running them.

import assemblies { Catalog, Reaction }

// Replays each derivation from the starts, and counts the rounds that it takes. Then it tries to do
// without each of its reactions.
pub fn expect_shortest_derivations(catalog: Catalog) {
  starts = List.filled_by(catalog.size(), id => Size(id)).filter(id => catalog.round(id) == 0)
  for id in 0..catalog.size() {
    plan = catalog.derivation(id)
    var ready = Map.of(starts, start => (start, 0))
    for reaction in plan {
      expect catalog.reactions.has(reaction)
        and reaction.reactants.all(reactant => ready.has(reactant))
      round = 1 + (reaction.reactants.map(reactant => ready[reactant]).max() else 0)
      for product in reaction.products {
        ready[product] = min(ready.get(product) else round, round)
      }
    }

    expect ready.get(id) == catalog.round(id)
    for at in 0..plan.size {
      expect not made_by(plan[..at] + plan[at + 1..], starts, catalog.round(id)).has(id)
    }
  }
}

// All that some reactions can make in a number of rounds, in any order.
fn made_by(plan: [Reaction], starts: [Size], rounds: Size) -> Set<Size> {
  var made = Set.of(starts)
  for _ in 0..rounds {
    ready = plan.filter(reaction => reaction.reactants.all(reactant => made.has(reactant)))
    for reaction in ready { made.extend(reaction.products) }
  }

  made
}
