// The terms and the lemmas that show that the rounds leave no combination of matches out.

part of expansion

spec fn Expansion.has_settled(self, applied: Rule, matches: [Match]) -> Bool {
  is_listed(@found, applied, matches)
    or (@limits_reached.has(:max_parts)
      and is_over(@found.assemblies, applied, matches, @limits.max_parts))
}

// The catalog has only gained what this round added, and all that was settled still is.
spec fn Expansion.builds_on(self, before: Expansion) -> Bool {
  @found.grew_from(before.found, @round) and every each: Rule {
    every matches: List<Match> {
      if before.has_settled(each, matches) { @has_settled(each, matches) }
    }
  }
}

spec fn Expansion.has_tried(self, applied: Rule, round: Int) -> Bool {
  every matches: List<Match> {
    if is_due(@found, applied, matches, round) { @has_settled(applied, matches) }
  }
}

// The last round found no assembly, so every one has been tried.
spec fn Expansion.has_finished(self, rules: [Rule]) -> Bool {
  (every each in rules { @has_tried(each, @round) })
    and every id in 0..@found.size() { @found.round_of(id) < @round }
}

// Partway through a round, the first `done` items are in it and the rest are still a round behind.
spec fn round_for(item: Int, done: Int, round: Int) -> Int {
  if item < done { round } else { round - 1 }
}

// A rule's pools are those of some round, and it has been tried on them.
spec fn Expansion.is_up_to_date(self, rules: [Rule], n: Int, round: Int) -> Bool {
  0 <= n < min(rules.size, @pools.size)
    and are_pools(@pools[n], @found, rules[n], round)
    and @has_tried(rules[n], round)
}

// Running one rule leaves the others as up to date as they were.
proof fn others_are_kept(before: Expansion, after: Expansion, rules: [Rule], index: Int) {
  require after.builds_on(before), after.pools == before.pools
  require every n in 0..rules.size {
    n == index or before.is_up_to_date(rules, n, round_for(n, index, after.round))
  }

  claim every n in 0..rules.size {
    if n != index {
      after.is_up_to_date(rules, n, round_for(n, index, after.round))
    }
  } by {
    round = round_for(n, index, after.round)
    pools_are_kept(after.pools[n], before.found, after.found, rules[n], round, after.round)
  }
}

// `matches` is like one of the ways to extend `chosen` that `combine` has to try.
spec fn is_extension(
  matches: [Match],
  applied: Rule,
  pools: [Pool],
  first_fresh: Int,
  chosen: [Match],
) -> Bool {
  matches.size == pools.size and every reactant, wanted in matches {
    if reactant < chosen.size {
      applied.are_alike(reactant, chosen[reactant], wanted)
    } else {
      (reactant != first_fresh and has_alike(pools[reactant].tried, applied, reactant, wanted))
        or (reactant >= first_fresh and has_alike(pools[reactant].fresh, applied, reactant, wanted))
    }
  }
}

spec fn Expansion.has_combined(
  self,
  applied: Rule,
  pools: [Pool],
  first_fresh: Int,
  chosen: [Match],
) -> Bool {
  every matches: List<Match> {
    if is_extension(matches, applied, pools, first_fresh, chosen) { @has_settled(applied, matches) }
  }
}

// The sweep is one of this round's, `chosen` begins one of its combinations, and `room` is what
// those matches leave.
spec fn Expansion.is_sweeping(self, sweep: Sweep, room: Room, chosen: [Match]) -> Bool {
  @rules.has(sweep.applied)
    and are_pools(sweep.pools, @found, sweep.applied, @round)
    and sweep.first_fresh < sweep.pools.size
    and are_sorted(sweep.pools, sweep.first_fresh)
    and are_chosen(chosen, sweep.pools, sweep.first_fresh)
    and room.parts == @limits.max_parts - chosen.sum(each => each.linked_size)
}

// `candidates` is one of the lists that the sweep takes a reactant's matches from.
spec fn Sweep.offers(self, reactant: Size, candidates: [Match]) -> Bool {
  reactant < @pools.size
    and ((reactant != @first_fresh and candidates == @pools[reactant].tried)
      or (reactant >= @first_fresh and candidates == @pools[reactant].fresh))
}

spec fn Expansion.has_swept(self, sweep: Sweep, chosen: [Match]) -> Bool {
  @has_combined(sweep.applied, sweep.pools, sweep.first_fresh, chosen)
}

spec fn Expansion.has_swept_each(self, sweep: Sweep, chosen: [Match], candidates: [Match]) -> Bool {
  every next in candidates { @has_swept(sweep, chosen + [next]) }
}

// A whole combination is one of this round's, since it has a fresh match.
proof fn chosen_are_due(state: Expansion, sweep: Sweep, room: Room, chosen: [Match]) {
  require state.is_sweeping(sweep, room, chosen), chosen.size == sweep.pools.size
  claim is_due(state.found, sweep.applied, chosen, state.round)
  claim state.found.round_of(chosen[sweep.first_fresh].assembly) + 1 == state.round
}

proof fn all_are_swept(state: Expansion, sweep: Sweep, chosen: [Match]) {
  require chosen.size < sweep.pools.size
  require chosen.size == sweep.first_fresh
    or state.has_swept_each(sweep, chosen, sweep.pools[chosen.size].tried)
  require chosen.size < sweep.first_fresh
    or state.has_swept_each(sweep, chosen, sweep.pools[chosen.size].fresh)
  claim state.has_swept(sweep, chosen)
}

// Matches that are due either have a first fresh one, or were due in the round before.
proof fn round_is_tried(before: Expansion, after: Expansion, applied: Rule, pools: [Pool]) {
  require before.has_tried(applied, after.round - 1),
    are_pools(pools, before.found, applied, after.round)
  require after.builds_on(before)
  require every first_fresh in 0..pools.size { after.has_combined(applied, pools, first_fresh, []) }
  claim after.has_tried(applied, after.round)

  pools_are_kept(pools, before.found, after.found, applied, after.round, after.round)
  prove every matches: List<Match> {
    if is_due(after.found, applied, matches, after.round) { after.has_settled(applied, matches) }
  } by {
    if matches.find_where(each => after.found.round_of(each.assembly) + 1 == after.round)
        is some(first_fresh) {
      prove is_extension(matches, applied, pools, first_fresh, [])
    }
  }
}

// The candidates are in order of linked size, so once one is too large, the rest are too.
proof fn rest_are_too_large(
  state: Expansion,
  sweep: Sweep,
  room: Room,
  chosen: [Match],
  candidates: [Match],
  at: Int,
) {
  require state.is_sweeping(sweep, room, chosen), sweep.offers(chosen.size, candidates)
  require 0 <= at < candidates.size

  spec applied = sweep.applied
  spec is_skipped = state.limits_reached.has(:max_parts) and candidates[at].linked_size > room.parts
  claim every later in at..candidates.size {
    if is_skipped { state.has_swept(sweep, chosen + [candidates[later]]) }
  } by {
    longer = chosen + [candidates[later]]
    prove every id in 0..state.found.size() {
      canonical.is_connected(mixture.parts_in(state.found.assemblies, id))
    } by {
      catalog.assemblies_are_connected(state.found, id)
    }

    prove every reactant, each in longer {
      applied.has_linked_size(state.found.assemblies, reactant, each)
        and each.assembly < state.found.size()
    }

    prove every matches: List<Match> {
      if is_extension(matches, applied, sweep.pools, sweep.first_fresh, longer) {
        is_over(state.found.assemblies, applied, matches, state.limits.max_parts)
      }
    } by {
      if applied.applies(state.found.assemblies, matches) {
        rule.linked_sizes_add_up(
          applied, state.found.assemblies, matches, longer, state.limits.max_parts,
        )
      }
    }
  }
}
