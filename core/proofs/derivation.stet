// The terms and the lemmas that show that a derivation works, and takes the fewest rounds.

part of catalog

proof fn none_is_sooner(catalog: Catalog, id: Int, rounds: Int) {
  require 0 <= rounds < catalog.round_of(id)
  decreases rounds
  claim not catalog.is_made_within(catalog.reactions, id, rounds)

  if rounds > 0 {
    prove every other: Size {
      if catalog.round_of(other) >= rounds {
        not catalog.is_made_within(catalog.reactions, other, rounds - 1)
      }
    } by {
      none_is_sooner(catalog, other, rounds - 1)
    }
  }
}

// An assembly is a start, or its origin is among the steps, or it's waiting to be looked at.
spec fn Catalog.is_planned(self, id: Size, steps: Set<Size>, needed: [Size]) -> Bool {
  id < @origins.size
    and if @origins[id] is some(origin) {
      steps.has(origin.reaction) or needed.has(id)
    } else {
      true
    }
}

// Each of the steps has its reactants' origins among the steps too, and they're earlier reactions.
spec fn Catalog.is_plan(self, order: [Size]) -> Bool {
  every step in order {
    step < @reactions.size and every reactant in @reactions[step].reactants {
      reactant < @origins.size
        and if @origins[reactant] is some(origin) {
          order.has(origin.reaction) and origin.reaction < step
        } else {
          true
        }
    }
  }
}

proof fn plan_works(catalog: Catalog, order: [Size], id: Size) {
  require catalog.is_plan(order), order.is_sorted(), id < catalog.size()
  require if catalog.origins[id] is some(origin) { order.has(origin.reaction) }

  spec steps = order.map(step => catalog.reactions[step])
  claim catalog.is_made_within(steps, id, catalog.round_of(id))
  claim catalog.is_in_working_order(steps)

  plan_is_on_time(catalog, order, steps, id, catalog.round_of(id))
}

proof fn plan_is_on_time(
  catalog: Catalog,
  order: [Size],
  steps: [Reaction],
  id: Size,
  rounds: Int,
) {
  require catalog.is_plan(order), every step in order { steps.has(catalog.reactions[step]) }
  require id < catalog.size(), catalog.round_of(id) <= rounds
  require if catalog.origins[id] is some(origin) { order.has(origin.reaction) }
  decreases rounds
  claim catalog.is_made_within(steps, id, rounds)

  if catalog.origins[id] is some(origin) {
    prove every reactant in catalog.reactions[origin.reaction].reactants {
      catalog.is_made_within(steps, reactant, rounds - 1)
    } by {
      plan_is_on_time(catalog, order, steps, reactant, rounds - 1)
    }
  }
}
