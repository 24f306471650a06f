// The terms and the lemmas that show that a derivation works, and takes the fewest rounds.

part of catalog

// All that `derivation` claims of its result.
spec fn Catalog.is_derivation(self, steps: [Reaction], id: Int) -> Bool {
  (every step in steps { @reactions.has(step) })
    and @is_made_within(steps, id, @round_of(id))
    and @is_in_working_order(steps)
}

proof fn none_is_sooner(catalog: Catalog, id: Int, rounds: Int) {
  require 0 <= rounds < catalog.round_of(id)
  decreases rounds
  claim not catalog.is_made_within(catalog.reactions, id, rounds)

  if rounds > 0 {
    prove every other: Size {
      if catalog.round_of(other) >= rounds {
        not catalog.is_made_within(catalog.reactions, other, rounds - 1)
      }
    } by {
      none_is_sooner(catalog, other, rounds - 1)
    }
  }
}

// An assembly is a start, or its origin is among the steps, or it's waiting to be looked at.
spec fn Catalog.is_planned(self, id: Size, steps: Set<Size>, needed: [Size]) -> Bool {
  id < @origins.size
    and if @origins[id] is some(origin) {
      steps.has(origin.reaction) or needed.has(id)
    } else {
      true
    }
}

// Each of the steps has its reactants' origins among the steps too, and they're earlier reactions.
spec fn Catalog.is_plan(self, order: [Size]) -> Bool {
  every step in order {
    step < @reactions.size and every reactant in @reactions[step].reactants {
      reactant < @origins.size
        and if @origins[reactant] is some(origin) {
          order.has(origin.reaction) and origin.reaction < step
        } else {
          true
        }
    }
  }
}

proof fn plan_works(catalog: Catalog, order: [Size], id: Size) {
  require catalog.is_plan(order), order.is_sorted(), id < catalog.size()
  require if catalog.origins[id] is some(origin) { order.has(origin.reaction) }

  spec steps = order.map(step => catalog.reactions[step])
  claim catalog.is_made_within(steps, id, catalog.round_of(id))
  claim catalog.is_in_working_order(steps)

  plan_is_on_time(catalog, order, steps, id, catalog.round_of(id))
}

proof fn plan_is_on_time(
  catalog: Catalog,
  order: [Size],
  steps: [Reaction],
  id: Size,
  rounds: Int,
) {
  require catalog.is_plan(order), every step in order { steps.has(catalog.reactions[step]) }
  require id < catalog.size(), catalog.round_of(id) <= rounds
  require if catalog.origins[id] is some(origin) { order.has(origin.reaction) }
  decreases rounds
  claim catalog.is_made_within(steps, id, rounds)

  if catalog.origins[id] is some(origin) {
    prove every reactant in catalog.reactions[origin.reaction].reactants {
      catalog.is_made_within(steps, reactant, rounds - 1)
    } by {
      plan_is_on_time(catalog, order, steps, reactant, rounds - 1)
    }
  }
}

// The steps in `order` work, and have made all of `made` within some rounds.
spec fn Catalog.is_run(self, order: [Reaction], made: Set<Size>, rounds: Int) -> Bool {
  (every step in order { @reactions.has(step) })
    and @is_in_working_order(order)
    and every id in made {
      @is_made_within(order, id, rounds) and any step in order { step.products.has(id) }
    }
}

proof fn run_goes_on(
  catalog: Catalog,
  order: [Reaction],
  made: Set<Size>,
  rounds: Int,
  ready: [Reaction],
) {
  require catalog.is_run(order, made, rounds), rounds >= 0
  require every step in ready {
    every reactant in step.reactants { catalog.round_of(reactant) == 0 or made.has(reactant) }
  }

  claim catalog.is_in_working_order(order + ready)
  claim every id in made { catalog.is_made_within(order + ready, id, rounds + 1) } by {
    more_is_no_worse(catalog, order, order + ready, id, rounds, rounds + 1)
  }

  claim every step in ready {
    every id in step.products { catalog.is_made_within(order + ready, id, rounds + 1) }
  }

  prove every id in made { catalog.is_made_within(order + ready, id, rounds) } by {
    more_is_no_worse(catalog, order, order + ready, id, rounds, rounds)
  }
}

// What some steps make is also made by more steps, or in more rounds.
proof fn more_is_no_worse(
  catalog: Catalog,
  steps: [Reaction],
  more: [Reaction],
  id: Int,
  rounds: Int,
  later: Int,
) {
  require catalog.is_made_within(steps, id, rounds), rounds <= later
  require every step in steps { more.has(step) }
  decreases rounds
  claim catalog.is_made_within(more, id, later)

  if rounds > 0 {
    prove every other: Size {
      if catalog.is_made_within(steps, other, rounds - 1) {
        catalog.is_made_within(more, other, later - 1)
      }
    } by {
      more_is_no_worse(catalog, steps, more, other, rounds - 1, later - 1)
    }
  }
}
