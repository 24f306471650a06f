// The terms and the lemmas that show that a derivation works, and takes the fewest rounds.

part of catalog

// All that `derivation` claims of its result.
spec fn Catalog.is_derivation(self, plan: [Reaction], id: Int) -> Bool {
  (every reaction in plan { @reactions.has(reaction) })
    and @is_made_within(plan, id, @round_of(id))
    and @is_in_working_order(plan)
}

proof fn none_is_sooner(catalog: Catalog, id: Int, rounds: Int) {
  require 0 <= rounds < catalog.round_of(id)
  decreases rounds
  claim not catalog.is_made_within(catalog.reactions, id, rounds)

  if rounds > 0 {
    prove every other: Size {
      if catalog.round_of(other) >= rounds {
        not catalog.is_made_within(catalog.reactions, other, rounds - 1)
      }
    } by {
      none_is_sooner(catalog, other, rounds - 1)
    }
  }
}

// An assembly is a start, or its origin is at one of `positions`, or it's waiting to be looked at.
spec fn Catalog.is_planned(self, id: Size, positions: Set<Size>, needed: [Size]) -> Bool {
  id < @origins.size
    and if @origins[id] is some(origin) {
      positions.has(origin.reaction) or needed.has(id)
    } else {
      true
    }
}

// `order` has the positions of some reactions, and of their reactants' origins, which are earlier.
spec fn Catalog.is_plan(self, order: [Size]) -> Bool {
  every at in order {
    at < @reactions.size and every reactant in @reactions[at].reactants {
      reactant < @origins.size
        and if @origins[reactant] is some(origin) {
          order.has(origin.reaction) and origin.reaction < at
        } else {
          true
        }
    }
  }
}

proof fn plan_works(catalog: Catalog, order: [Size], id: Size) {
  require catalog.is_plan(order), order.is_sorted(), id < catalog.size()
  require if catalog.origins[id] is some(origin) { order.has(origin.reaction) }

  spec plan = order.map(at => catalog.reactions[at])
  claim catalog.is_made_within(plan, id, catalog.round_of(id))
  claim catalog.is_in_working_order(plan)

  plan_is_on_time(catalog, order, plan, id, catalog.round_of(id))
}

proof fn plan_is_on_time(catalog: Catalog, order: [Size], plan: [Reaction], id: Size, rounds: Int) {
  require catalog.is_plan(order), every at in order { plan.has(catalog.reactions[at]) }
  require id < catalog.size(), catalog.round_of(id) <= rounds
  require if catalog.origins[id] is some(origin) { order.has(origin.reaction) }
  decreases rounds
  claim catalog.is_made_within(plan, id, rounds)

  if catalog.origins[id] is some(origin) {
    prove every reactant in catalog.reactions[origin.reaction].reactants {
      catalog.is_made_within(plan, reactant, rounds - 1)
    } by {
      plan_is_on_time(catalog, order, plan, reactant, rounds - 1)
    }
  }
}

// The reactions in `order` work, and have made all of `made` within some rounds.
spec fn Catalog.is_run(self, order: [Reaction], made: Set<Size>, rounds: Int) -> Bool {
  (every reaction in order { @reactions.has(reaction) })
    and @is_in_working_order(order)
    and every id in made {
      @is_made_within(order, id, rounds) and any reaction in order { reaction.products.has(id) }
    }
}

proof fn run_goes_on(
  catalog: Catalog,
  order: [Reaction],
  made: Set<Size>,
  rounds: Int,
  ready: [Reaction],
) {
  require catalog.is_run(order, made, rounds), rounds >= 0
  require every reaction in ready {
    every reactant in reaction.reactants { catalog.round_of(reactant) == 0 or made.has(reactant) }
  }

  claim catalog.is_in_working_order(order + ready)
  claim every id in made { catalog.is_made_within(order + ready, id, rounds + 1) } by {
    more_is_no_worse(catalog, order, order + ready, id, rounds, rounds + 1)
  }

  claim every reaction in ready {
    every id in reaction.products { catalog.is_made_within(order + ready, id, rounds + 1) }
  }

  prove every id in made { catalog.is_made_within(order + ready, id, rounds) } by {
    more_is_no_worse(catalog, order, order + ready, id, rounds, rounds)
  }
}

// What some reactions make is also made by more reactions, or in more rounds.
proof fn more_is_no_worse(
  catalog: Catalog,
  plan: [Reaction],
  more: [Reaction],
  id: Int,
  rounds: Int,
  later: Int,
) {
  require catalog.is_made_within(plan, id, rounds), rounds <= later
  require every reaction in plan { more.has(reaction) }
  decreases rounds
  claim catalog.is_made_within(more, id, later)

  if rounds > 0 {
    prove every other: Size {
      if catalog.is_made_within(plan, other, rounds - 1) {
        catalog.is_made_within(more, other, later - 1)
      }
    } by {
      more_is_no_worse(catalog, plan, more, other, rounds - 1, later - 1)
    }
  }
}
