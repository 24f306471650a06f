// Leaves out the reactions that a derivation can do without. The reaction that first made an
// assembly isn't needed if another reaction gives the same assembly in time, as a side product.

part of catalog

// Tries to do without each reaction, last first. One pass is enough, since a reaction that's needed
// is still needed when there are fewer others.
fn Catalog.trimmed(self, plan: [Reaction], id: Size) -> List<Reaction> {
  proved require @is_derivation(plan, id)
  claim @is_derivation(result, id)

  makers = positions_by(
    plan,
    reaction => reaction.products.filter(made => not reaction.reactants.has(made)),
  )
  var kept = copy plan, needed = Set.of([id])
  for at, reaction in reverse plan {
    // Most reactions are the only source of something that's needed. Trying to do without those too
    // would make a long derivation take quadratic time.
    is_only_source = reaction.products.any(made => {
      needed.has(made) and makers.get(made) is some(sources) and sources == [at]
    })

    if not is_only_source
        and @schedule(kept.filter(other => other != reaction), id) is some(fewer) {
      kept = fewer
    } else {
      needed.extend(reaction.reactants.filter(reactant => @round(reactant) > 0))
    }
  }

  kept
}

// Runs each reaction as soon as its reactants are ready, for as many rounds as an assembly should
// take. Returns the reactions in the order that they ran, or none if they didn't make it.
fn Catalog.schedule(self, plan: [Reaction], id: Size) -> List<Reaction>? {
  proved require every reaction in plan { @reactions.has(reaction) }
  claim if result is some(order) { @is_derivation(order, id) }

  users = positions_by(plan, reaction => reaction.reactants)
  var order = List<Reaction>(), made = Set<Size>(), due = List.filled_by(plan.size, at => Size(at))
  for round in 0..@round(id) {
    invariant @is_run(order, made, round)

    ready = due.map(at => plan[at]).filter(reaction => {
      reaction.reactants.all(reactant => @round(reactant) == 0 or made.has(reactant))
    })

    fresh = ready
      .flat_map(reaction => reaction.products)
      .filter(product => @round(product) > 0 and not made.has(product))

    proof run_goes_on(self, order, made, round, ready)
    order.append(ready)
    made.extend(fresh)
    due = Set.of(fresh.flat_map(product => users.get(product) else [])).keys().sorted()
  }

  if made.has(id) { order } else { none }
}

// For each assembly, the positions of the reactions that `ids_of` lists it for.
fn positions_by(plan: [Reaction], ids_of: fn(Reaction) -> List<Size>) -> Map<Size, List<Size>> {
  var positions = Map<Size, List<Size>>()
  for at, reaction in plan {
    for id in Set.of(ids_of(reaction)) { positions.get_or_insert(id, []).push(at) }
  }

  positions
}
