// Draws random starts, rules and observables, as the plain version holds them.

import random { Rng }
import ./plain { Action, Graph, Rule, Spot, Wanted }

pub const declarations = """
  part P0(s0 = v0 | v1, s1 = v0 | v1 | v2)
  part P1(s0 = v0 | v1, s1, s2 = v0 | v1)

  """

// How many states each site of each kind has. The one that's declared without any stays in state 0.
pub const state_counts: List<List<Size>> = [[2, 3], [2, 1, 2]]

// All the sites of some parts. A part of kind 0 has two, and one of kind 1 has three.
pub fn spots_of(kinds: [Int]) -> List<Spot> {
  var spots = List<Spot>()
  for part, kind in kinds {
    for site in 0..kind + 2 { spots.push((part, site)) }
  }

  spots
}

// The start is a piece of a random graph, and the largest piece if `is_large`.
pub fn random_start(edit rng: Rng, max_parts: Size, is_large: Bool) -> Graph {
  kinds = List.filled_by(
    if is_large { max_parts } else { 1 + rng.below(max_parts) },
    _ => Int(rng.below(2)),
  )
  var spots = spots_of(kinds)
  rng.shuffle(edit spots)
  most = spots.size / 2
  bond_count = if is_large { most - rng.below(3) } else { rng.below(most + 1) }
  bonds = List.filled_by(bond_count, n => (spots[2 * n], spots[2 * n + 1]))
  states = kinds.map(kind => state_counts[kind].map(count => Int(rng.below(count))))
  Graph { kinds, states, bonds }.pieces().max_by(piece => piece.kinds.size) else panic("no parts")
}

fn state_count(rule: Rule, spot: Spot) -> Size { state_counts[rule.parts[spot.0].kind][spot.1] }

// The context is sparse, so that most rules match something.
fn random_context(edit rng: Rng, name: Str) -> Rule {
  var rule = Rule { name, reactant_count: [1, 1, 1, 2, 2, 2, 2, 3][rng.below(8)] }
  for reactant in 0..rule.reactant_count {
    most = if rule.reactant_count == 1 { 4 } else { 2 }
    for _ in 0..if rng.below(2 * rule.reactant_count) == 0 { 2 + rng.below(most - 1) } else { 1 } {
      rule.parts.push(Wanted { reactant, kind: rng.below(2) })
    }
  }

  var spots = spots_of(rule.parts.map(part => part.kind))
  for spot in spots {
    count = state_count(rule, spot)
    if count > 1 and rng.below(10) == 0 { rule.states.push((spot, rng.below(count))) }
  }

  rng.shuffle(edit spots)
  while spots.pop() is some(spot) {
    reactant = rule.parts[spot.0].reactant
    match rng.below(20) {
      0 => rule.free.push(spot)
      1 => rule.bound.push(spot)
      2 => if spots.find_where(other => rule.parts[other.0].reactant == reactant) is some(at) {
        rule.bonds.push((spot, spots.remove(at)))
      }
      else => {}
    }
  }

  rule
}

pub fn random_observable(edit rng: Rng, name: Str) -> Rule {
  loop {
    context = random_context(edit rng, name)
    if context.reactant_count == 1 { return context }
  }
}

// The action may contradict the rule.
pub fn random_action(edit rng: Rng, rule: Rule) -> Action {
  spots = spots_of(rule.parts.map(part => part.kind))
  spot = spots[rng.below(spots.size)]
  match rng.below(6) {
    0 | 1 => :release(spot)
    2 if state_count(rule, spot) > 1 => :set(spot, rng.below(state_count(rule, spot)))
    else => :bind(spot, spots[rng.below(spots.size)])
  }
}

// The actions come in any order that README.md allows, so the package has to accept the rule.
pub fn random_rule(edit rng: Rng, name: Str) -> Rule {
  var rule = random_context(edit rng, name)
  tries = [1, 1, 2, 2, 3, 5][rng.below(6)]
  var tried = 0
  while tried < tries or rule.actions.is_empty() {
    action = random_action(edit rng, rule)
    if rule.allows(action) { rule.actions.push(action) }
    tried += 1
  }

  rule
}

// Without some simple joins, the other rules would seldom have anything to match.
pub fn random_join(edit rng: Rng, name: Str) -> Rule {
  parts = List.filled_by(2, reactant => Wanted { reactant, kind: rng.below(2) })
  ends = List.filled_by(2, n => (Int(n), Int(rng.below(parts[n].kind + 2))))
  Rule { name, reactant_count: 2, parts, actions: [:bind(ends[0], ends[1])] }
}

// A rule whose two to five reactants are in like groups. Each action is repeated in every group,
// and a bond may lead on to the next one, so many of its results are symmetric.
pub fn random_symmetric_rule(edit rng: Rng) -> Rule {
  shapes: List<(Size, Size)> = [(2, 1), (3, 1), (4, 1), (5, 1), (2, 2)]
  (groups, width) = shapes[rng.below(shapes.size)]
  count = groups * width
  parts = List.filled_by(count, reactant => Wanted { reactant, kind: 1 })
  var rule = Rule { name: "r", reactant_count: count, parts }
  for _ in 0..2 + rng.below(3) {
    first = random_action(edit rng, rule)
    for group in 0..if rng.below(4) == 0 { 1 } else { groups } {
      by = group * width
      action: Action = match first {
        :bind(a, b) => :bind(((a.0 + by) % count, a.1), ((b.0 + by) % count, b.1))
        :release(spot) => :release(((spot.0 + by) % count, spot.1))
        :set(spot, state) => :set(((spot.0 + by) % count, spot.1), state)
      }

      if rule.allows(action) { rule.actions.push(action) }
    }
  }

  if rule.actions.is_empty() { random_symmetric_rule(edit rng) } else { rule }
}

pub fn with_random_rates(edit rng: Rng, rules: [Rule]) -> List<Rule> {
  rules.map(rule => Rule { ..rule, rate: F64(rng.below(9)) / 4.0 })
}

// Some are negative, as a solver's may be.
pub fn random_amounts(edit rng: Rng, count: Size) -> List<F64> {
  List.filled_by(count, _ => 4.0 * rng.float() - 1.0)
}
