// The terms and the lemmas that show what the pools hold, from one round to the next.

part of expansion

// Whatever was added is from a round after the starts.
spec fn keeps_starts(before: Catalog, after: Catalog) -> Bool {
  catalog.only_grew(before.assemblies, after.assemblies) and every id in 0..after.size() {
    if id < before.size() {
      after.round_of(id) == before.round_of(id)
    } else {
      after.round_of(id) > 0
    }
  }
}

// The pools cover each assembly but those that the last round found.
spec fn Expansion.is_between_rounds(self, rules: [Rule]) -> Bool {
  @rules == rules
    and @pooled <= @found.size()
    and (every id in 0..@found.size() { (id < @pooled) == (@found.round_of(id) < @round) })
    and @pools.size == rules.size
    and every n, pools in @pools { are_pools(pools, @found, rules[n], @round) }
}

spec fn are_pools(pools: [Pool], found: Catalog, applied: Rule, round: Int) -> Bool {
  pools.size == applied.reactants.size
    and every reactant, pool in pools { is_pool(pool, found, applied, reactant, round) }
}

// In some round, the fresh matches are in what the round before found, and the tried ones are in
// what was found before that.
spec fn is_pool(pool: Pool, found: Catalog, applied: Rule, reactant: Int, round: Int) -> Bool {
  (every each in pool.tried {
    is_pooled(found.assemblies, applied, reactant, each)
      and found.round_of(each.assembly) + 1 < round
  })
    and (every each in pool.fresh {
      is_pooled(found.assemblies, applied, reactant, each)
        and found.round_of(each.assembly) + 1 == round
    })
    and every wanted: Match {
      if applied.is_match(found.assemblies, reactant, wanted)
          and found.round_of(wanted.assembly) < round {
        has_alike(
          if found.round_of(wanted.assembly) + 1 == round { pool.fresh } else { pool.tried },
          applied,
          reactant,
          wanted,
        )
      }
    }
}

spec fn is_pooled(assemblies: Set<Mixture>, applied: Rule, reactant: Int, each: Match) -> Bool {
  applied.is_match(assemblies, reactant, each)
    and applied.has_linked_size(assemblies, reactant, each)
}

spec fn is_by_linked_size(matches: [Match]) -> Bool {
  every later, each in matches {
    every earlier in 0..later { matches[earlier].linked_size <= each.linked_size }
  }
}

// The tried matches that go with one reactant's fresh ones are in order.
spec fn are_sorted(pools: [Pool], first_fresh: Int) -> Bool {
  every reactant, pool in pools { reactant == first_fresh or is_by_linked_size(pool.tried) }
}

spec fn has_same_matches(before: [Pool], after: [Pool]) -> Bool {
  before.size == after.size and every n, pool in after {
    pool.fresh == before[n].fresh
      and every each: Match { pool.tried.has(each) == before[n].tried.has(each) }
  }
}

spec fn has_alike(matches: [Match], applied: Rule, reactant: Int, wanted: Match) -> Bool {
  any each in matches { applied.are_alike(reactant, each, wanted) }
}

// `matches` are a reactant's matches in the assemblies whose ids are in `from..to`.
spec fn has_matches(
  matches: [Match],
  assemblies: Set<Mixture>,
  applied: Rule,
  reactant: Int,
  from: Int,
  to: Int,
) -> Bool {
  (every each in matches {
    is_pooled(assemblies, applied, reactant, each) and from <= each.assembly < to
  })
    and every wanted: Match {
      if applied.is_match(assemblies, reactant, wanted) and from <= wanted.assembly < to {
        has_alike(matches, applied, reactant, wanted)
      }
    }
}

spec fn has_advanced(before: Pool, after: Pool, fresh: [Match]) -> Bool {
  every each: Match {
    after.fresh.has(each) == fresh.has(each)
      and after.tried.has(each) == (before.tried.has(each) or before.fresh.has(each))
  }
}

// The ids in `from..to` are those that the round before found.
spec fn are_fresh(found: Catalog, from: Int, to: Int, round: Int) -> Bool {
  every id in 0..found.size() { (from <= id < to) == (found.round_of(id) + 1 == round) }
}

proof fn pool_advances(
  before: Pool,
  after: Pool,
  fresh: [Match],
  found: Catalog,
  applied: Rule,
  reactant: Int,
  from: Int,
  to: Int,
  round: Int,
) {
  require is_pool(before, found, applied, reactant, round - 1), has_advanced(before, after, fresh)
  require has_matches(fresh, found.assemblies, applied, reactant, from, to)
  require are_fresh(found, from, to, round)
  claim is_pool(after, found, applied, reactant, round)
}

// What a round finds has no place in its own pools, or in an earlier round's.
proof fn pools_are_kept(
  pools: [Pool],
  before: Catalog,
  after: Catalog,
  applied: Rule,
  round: Int,
  current: Int,
) {
  require are_pools(pools, before, applied, round),
    after.grew_from(before, current),
    round <= current
  claim are_pools(pools, after, applied, round)
}

// Each match is from its reactant's pool, and the first fresh one is for `first_fresh`.
spec fn are_chosen(chosen: [Match], pools: [Pool], first_fresh: Int) -> Bool {
  chosen.size <= pools.size and every reactant, each in chosen {
    (reactant != first_fresh and pools[reactant].tried.has(each))
      or (reactant >= first_fresh and pools[reactant].fresh.has(each))
  }
}
