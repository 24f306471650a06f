// Applies a model's rules round by round. A round tries every rule on the assemblies that were
// known when it began, so what it finds can only react in the next one.

part pools, proofs/rounds, proofs/closure

import ./canonical
import ./catalog { Catalog, Limit, Reaction, growth_is_limited, has_only_added }
import ./meaning { follows, is_closed, is_closed_up_to, is_due, is_listed, is_over }
import ./mixture { Mixture }
import ./model { Model }
import ./rule { Match, Room, Rule, sort_by_linked_size }

pub data Limits {
  // The most parts in one assembly. There's no default, since rules that grow chains never end
  // without it. A reaction that has a larger product is left out, along with its other products.
  max_parts: Size,
  // The expansion stops at the first reaction whose new products wouldn't all fit in the catalog.
  max_assemblies: Size? = none,
  // A complete catalog needs one more round than adds anything, to see that nothing is left.
  max_rounds: Size? = none,
}

// The starting assemblies are already over a limit.
pub data StartsOverLimit { limit: Limit }

StartsOverLimit is Shown {
  fn text(self) -> Text {
    "the starting assemblies are already over the limit {@limit.name}"
  }
}

// The assemblies of round 0 are the starts, and no others.
pub spec fn has_starts(found: Catalog, starts: [Mixture]) -> Bool {
  (every start in starts { found.assemblies.has(start) }) and every id in 0..found.size() {
    (found.round_of(id) == 0) == starts.has(found.assemblies.key_at(id))
  }
}

pub spec fn is_within(found: Catalog, limits: Limits) -> Bool {
  (if limits.max_assemblies is some(most) { found.size() <= most } else { true })
    and every id in 0..found.size() {
      found.assemblies.key_at(id).parts.size <= limits.max_parts
        and if limits.max_rounds is some(most) { found.round_of(id) <= most } else { true }
    }
}

pub fn expand(source: Model, limits: Limits) -> Catalog {
  claim if succeeds { has_starts(result, source.starts) }
  claim if succeeds { is_within(result, limits) }
  claim if succeeds { follows(result, source.rules) }
  claim if succeeds and result.outcome is :complete { is_closed(result, source.rules) }

  // If only `max_parts` cut it short, it lacks just the reactions that have too large a product.
  claim if succeeds and result.outcome is :incomplete([:max_parts]) {
    every round: Size {
      is_closed_up_to(result, source.rules, limits.max_parts, round)
    }
  }

  // Whatever cut it short, the rounds before an assembly's own left nothing else out.
  claim if succeeds {
    every id in 0..result.size() {
      is_closed_up_to(result, source.rules, limits.max_parts, result.round_of(id) - 1)
    }
  }

  claim fails
    == (source.starts.any(start => start.parts.size > limits.max_parts)
      or (limits.max_assemblies is some(most) and Set.of(source.starts).size > most))

  if source.starts.any(start => start.parts.size > limits.max_parts) {
    fail StartsOverLimit { limit: :max_parts }
  }

  found = Catalog.of_starts(source)
  if limits.max_assemblies is some(most) and found.size() > most {
    fail StartsOverLimit { limit: :max_assemblies }
  }

  var expansion = Expansion {
    limits,
    rules: proof_only(source.rules),
    found,
    pools: source.rules.map(each => each.reactants.map(_ => Pool {})),
  }

  expansion.run(source.rules) catch Stopped { limit } { expansion.limits_reached.push(limit) }

  reached = expansion.limits_reached
  spec unfinished = expansion.found
  expansion.found.finish(if reached.is_empty() { :complete } else { :incomplete(reached) })
  proof meaning.stays_listed(unfinished, expansion.found)
  expansion.found
}

type Expansion {
  limits: Limits,
  rules: ProofOnly<List<Rule>>,
  found: Catalog,
  // For each rule, a pool for each of its reactants.
  pools: List<List<Pool>>,
  // How many assemblies the pools cover.
  pooled: Size = 0,
  round: Size = 0,
  limits_reached: List<Limit> = [],
  // The reactions that the running rule has given in this round, since symmetric matches give the
  // same one. It can't come up in another round, as all an assembly's matches are fresh together.
  seen: Set<Reaction> = Set(),
}
  claim every reaction in @seen { @found.reactions.has(reaction) }
  claim every id in 0..@found.size() { @found.round_of(id) <= @round }
  claim if @limits.max_rounds is some(most) { @round <= most }
  claim is_within(@found, @limits)
  claim follows(@found, @rules)

// A limit ended the expansion before a round had added nothing.
type Stopped { limit: Limit }
  claim @limit is not :max_parts

fn Expansion.run(edit self, rules: [Rule]) {
  proved require @is_between_rounds(rules)
  proved require @round == 0, rules.all(each => not each.reactants.is_empty())
  claim keeps_starts(old @found, @found)
  claim every each in rules { @has_tried(each, @round - 1) }
  claim if succeeds {
    @has_finished(rules) and last Expansion.run_round returned false
  }

  loop {
    invariant @is_between_rounds(rules) and keeps_starts(old @found, @found)
    invariant every each in rules { @has_tried(each, @round) }

    if @limits.max_rounds == @round { fail Stopped { limit: :max_rounds } }
    if not @run_round(rules) { return }
  }
}

// Returns whether the round added anything. Every new assembly comes with a new reaction.
fn Expansion.run_round(edit self, rules: [Rule]) -> Bool {
  proved require @is_between_rounds(rules), @limits.max_rounds != @round
  proved require every each in rules { @has_tried(each, @round) }
  claim @round == old @round + 1 and @builds_on(old self)
  claim if succeeds {
    @is_between_rounds(rules) and every each in rules { @has_tried(each, @round) }
  }

  claim if succeeds {
    result == (@found.reactions.size > old @found.reactions.size)
  }

  claim if succeeds and not result {
    every id in 0..@found.size() { @found.round_of(id) < @round }
  }

  @round += 1
  reaction_count = @found.reactions.size
  known = @found.size()
  for index, each in rules {
    invariant every n in 0..rules.size { @is_up_to_date(rules, n, round_for(n, index, @round)) }

    // Each rule's pools wait for its turn, since a limit may stop the round before that.
    var pools = replace(edit @pools[index], [])
    refill(edit pools, each, @found, @pooled, known, proof_only(@round))

    spec before = self
    @run_rule(each, edit pools)
    proof pools_are_kept(pools, before.found, @found, each, @round, @round)
    proof others_are_kept(before, self, rules, index)
    @pools[index] = pools
  }

  @pooled = known
  @found.reactions.size > reaction_count
}

// The combinations of a rule's matches whose first fresh one is for the reactant `first_fresh`.
type Sweep { applied: read Rule, pools: [Pool], first_fresh: Size }

// Tries each combination of matches that has a fresh one, since earlier rounds tried the rest.
fn Expansion.run_rule(edit self, applied: Rule, edit pools: List<Pool>) {
  proved require @rules.has(applied), are_pools(pools, @found, applied, @round)
  proved require @has_tried(applied, @round - 1)
  claim @builds_on(old self) and are_pools(pools, old @found, applied, @round)
  claim if succeeds { @has_tried(applied, @round) }

  if pools.any(pool => pool.tried.is_empty() and pool.fresh.is_empty()) { return }
  sort_tried(edit pools)

  room = Room { parts: @limits.max_parts }
  var chosen = List<Match>()
  for first_fresh, pool in pools {
    invariant @builds_on(old self) and chosen.is_empty()
    invariant every earlier in 0..first_fresh { @has_combined(applied, pools, earlier, []) }

    proof pools_are_kept(pools, old @found, @found, applied, @round, @round)
    if not pool.fresh.is_empty() {
      @combine(Sweep { applied, pools, first_fresh }, room, edit chosen)
    }
  }

  @seen = Set()
  proof round_is_tried(old self, self, applied, pools)
}

// Tries each combination in a sweep that begins with `chosen`.
// allow(may-not-terminate): each call chooses a match for one more of the rule's reactants.
fn Expansion.combine(edit self, sweep: Sweep, room: Room, edit chosen: List<Match>) {
  proved require @is_sweeping(sweep, room, chosen)
  claim @builds_on(old self)
  claim if succeeds { chosen == old chosen and @has_swept(sweep, chosen) }

  reactant = chosen.size
  if reactant == sweep.pools.size {
    proof chosen_are_due(self, sweep, room, chosen)
    return @react(sweep.applied, chosen)
  }

  pool = sweep.pools[reactant]
  if reactant != sweep.first_fresh { @try_each(sweep, pool.tried, room, edit chosen) }
  proof pools_are_kept(sweep.pools, old @found, @found, sweep.applied, @round, @round)
  if reactant >= sweep.first_fresh { @try_each(sweep, pool.fresh, room, edit chosen) }

  // Each way to extend `chosen` goes on with one of those matches, so none is left.
  proof all_are_swept(self, sweep, chosen)
}

// Tries each of some matches for the next reactant, until the rest are too large.
fn Expansion.try_each(
  edit self,
  sweep: Sweep,
  candidates: [Match],
  room: Room,
  edit chosen: List<Match>,
) {
  proved require @is_sweeping(sweep, room, chosen), sweep.offers(chosen.size, candidates)
  claim @builds_on(old self)
  claim if succeeds {
    chosen == old chosen and @has_swept_each(sweep, chosen, candidates)
  }

  for at, candidate in candidates {
    invariant @builds_on(old self) and chosen == old chosen
    invariant @has_swept_each(sweep, chosen, candidates[..at])

    proof pools_are_kept(sweep.pools, old @found, @found, sweep.applied, @round, @round)
    proof rest_are_too_large(self, sweep, room, chosen, candidates, at)
    if @can_skip(candidate, room) { break }
    chosen.push(candidate)
    @combine(sweep, room.after(candidate), edit chosen)
    _ = chosen.pop()
  }
}

// A match that has no room is still tried until some reaction has really run into `max_parts`,
// since the outcome has to name that limit just if it kept something out.
fn Expansion.can_skip(self, candidate: Match, room: Room) -> Bool {
  not room.fits(candidate) and @limits_reached.has(:max_parts)
}

fn Expansion.react(edit self, applied: Rule, chosen: [Match]) {
  proved require @rules.has(applied), applied.applies(@found.assemblies, chosen)
  proved require every each in chosen { @found.round_of(each.assembly) < @round }
  proved require any each in chosen { @found.round_of(each.assembly) + 1 == @round }
  claim @builds_on(old self)
  claim if succeeds {
    every matches: List<Match> {
      if applied.are_all_alike(chosen, matches) { @has_settled(applied, matches) }
    }
  }

  made = applied.apply(@found.assemblies, chosen)
  if made.any(product => product.parts.size > @limits.max_parts) {
    proof meaning.alike_is_over(@found.assemblies, applied, chosen, made, @limits.max_parts)
    @limits_reached.push_unique(:max_parts)
    return
  }

  // Going on without this reaction could reach its products later, by a longer derivation.
  if not @has_room_for(made) { fail Stopped { limit: :max_assemblies } }

  spec before = @found
  spec products = made
  @found.record(applied.name, chosen.map(each => each.assembly), made, @round, edit @seen)
  proof meaning.reaction_is_real(before.assemblies, @found.assemblies, applied, chosen, products)
  proof meaning.still_follows(before, @found, @rules, applied)
  proof meaning.stays_listed(before, @found)
  proof meaning.stays_over(before.assemblies, @found.assemblies, @limits.max_parts)
  proof meaning.alike_is_listed(@found, applied, chosen)
}

fn Expansion.has_room_for(self, made: [Mixture]) -> Bool {
  claim if result and @limits.max_assemblies is some(most) {
    every after: Set<Mixture> {
      if has_only_added(@found.assemblies, after, made) { after.size <= most }
    }
  }

  proof growth_is_limited(@found.assemblies, made)
  room = (@limits.max_assemblies else return true) - @found.size()
  made.size <= room or Set.of(made).count(product => not @found.assemblies.has(product)) <= room
}
