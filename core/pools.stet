// Keeps each rule's matches from one round to the next, so that no assembly is searched twice.

part of expansion

// Where one reactant's pattern matches. The fresh matches are in the assemblies that no earlier
// round has tried. They're in order of linked size, and `sort_tried` does the same for the rest.
type Pool { tried: List<Match> = [], fresh: List<Match> = [] }
  claim is_by_linked_size(@fresh)

// Brings a rule's pools into a new round, whose fresh assemblies have the ids in `from..to`.
fn refill(
  edit pools: List<Pool>,
  applied: Rule,
  found: Catalog,
  from: Size,
  to: Size,
  round: ProofOnly<Size>,
) {
  proved require are_pools(pools, found, applied, round - 1), to <= found.size()
  proved require are_fresh(found, from, to, round)
  claim are_pools(pools, found, applied, round)

  for reactant in 0..pools.size {
    // The pools before this one are in the new round, and the rest are still in the last.
    invariant every n, pool in pools {
      is_pool(pool, found, applied, n, round_for(n, reactant, round))
    }

    var fresh = List<Match>()
    for id in from..to {
      fresh.append(applied.matches(reactant, found.assemblies, id))
    }

    spec last = pools[reactant]
    spec added = fresh
    pools[reactant].advance(fresh)
    proof pool_advances(last, pools[reactant], added, found, applied, reactant, from, to, round)
  }
}

// Starts a round, in which the last round's fresh matches count as tried.
fn Pool.advance(edit self, take fresh: List<Match>) {
  claim has_advanced(old self, self, old fresh)

  sort_by_linked_size(edit fresh)
  last = replace(edit @fresh, fresh)
  @tried.append(last)
}

// Sorts the tried matches that have another reactant's fresh ones to combine with. Sorting them all
// would make each round slower than the last.
fn sort_tried(edit pools: List<Pool>) {
  claim has_same_matches(old pools, pools)
  claim every first_fresh, pool in pools { pool.fresh.is_empty() or are_sorted(pools, first_fresh) }

  has_fresh = pools.map(pool => not pool.fresh.is_empty())
  for reactant in 0..pools.size {
    invariant every done in 0..reactant {
      is_by_linked_size(pools[done].tried)
        or every other, is_fresh in has_fresh { other == done or not is_fresh }
    }

    if has_fresh[..reactant].has(true) or has_fresh[reactant + 1..].has(true) {
      sort_by_linked_size(edit pools[reactant].tried)
    }
  }
}
