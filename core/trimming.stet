// Leaves out the reactions that a derivation can do without. The reaction that first made an
// assembly isn't needed if another step gives the same assembly in time, as a side product.

part of catalog

// Tries to do without each step, last first. One pass is enough, since a step that's needed is
// still needed when there are fewer others.
fn Catalog.trimmed(self, plan: [Reaction], id: Size) -> List<Reaction> {
  proved require @is_derivation(plan, id)
  claim @is_derivation(result, id)

  makers = steps_by(plan, step => step.products.filter(made => not step.reactants.has(made)))
  var kept = copy plan, needed = Set.of([id])
  for at, step in reverse plan {
    // Most steps are the only source of something that's needed. Trying to do without those too
    // would make a long derivation take quadratic time.
    is_only_source = step.products.any(made => {
      needed.has(made) and makers.get(made) is some(sources) and sources == [at]
    })

    if not is_only_source and @schedule(kept.filter(other => other != step), id) is some(fewer) {
      kept = fewer
    } else {
      needed.extend(step.reactants.filter(reactant => @round(reactant) > 0))
    }
  }

  kept
}

// Runs each step as soon as its reactants are ready, for as many rounds as an assembly should take.
// Returns the steps in the order that they ran, or none if they didn't make it.
fn Catalog.schedule(self, steps: [Reaction], id: Size) -> List<Reaction>? {
  proved require every step in steps { @reactions.has(step) }
  claim if result is some(order) { @is_derivation(order, id) }

  users = steps_by(steps, step => step.reactants)
  var order = List<Reaction>(), made = Set<Size>(), due = List.filled_by(steps.size, at => Size(at))
  for round in 0..@round(id) {
    invariant @is_run(order, made, round)

    ready = due.map(at => steps[at]).filter(step => {
      step.reactants.all(reactant => @round(reactant) == 0 or made.has(reactant))
    })

    fresh = ready
      .flat_map(step => step.products)
      .filter(product => @round(product) > 0 and not made.has(product))

    proof run_goes_on(self, order, made, round, ready)
    order.append(ready)
    made.extend(fresh)
    due = Set.of(fresh.flat_map(product => users.get(product) else [])).keys().sorted()
  }

  if made.has(id) { order } else { none }
}

// For each assembly, the positions of the steps that `ids_of` lists it for.
fn steps_by(steps: [Reaction], ids_of: fn(Reaction) -> List<Size>) -> Map<Size, List<Size>> {
  var positions = Map<Size, List<Size>>()
  for at, step in steps {
    for id in Set.of(ids_of(step)) { positions.get_or_insert(id, []).push(at) }
  }

  positions
}
