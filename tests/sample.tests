// A random model, with what the plain version makes of it.

import assemblies { Catalog, Limits, expand, parse }
import random { Rng }
import ./drawing {
  random_amounts, random_join, random_observable, random_rule, random_start, state_counts,
  with_random_rates,
}
import ./plain { Graph, Network, Rule }
import ./writing { model_text, observable_text }

pub data Sample {
  starts: List<Graph>,
  rules: List<Rule>,
  limits: Limits,
  network: Network,
  // Whether the plain version's last round added nothing.
  is_finished: Bool,
  // A limit on the assemblies, which may or may not be enough.
  room: Size,
  // The same rules with rates, and some observables.
  rated: List<Rule>,
  observed: List<Rule>,
  // An amount for each assembly, which may be negative.
  amounts: List<F64>,
  // For anything else that a check has to draw.
  rng: Rng,
}

// Its assemblies have at most 2 to 4 parts, or 5 to 8 if `is_large`.
pub fn Sample.new(seed: u64, is_large: Bool) -> Sample {
  var rng = random.new(seed)
  max_parts = if is_large { 5 + rng.below(4) } else { 2 + rng.below(3) }
  lone =
    [0, 1].map(kind => Graph { kinds: [kind], states: [state_counts[kind].map(_ => 0)], bonds: [] })
  starts = lone + [random_start(edit rng, max_parts, is_large and rng.below(2) == 0)]
  rules = List.filled_by(rng.below(3), n => random_join(edit rng, "j{n}"))
    + List.filled_by(2 + rng.below(4), n => random_rule(edit rng, "r{n}"))

  // The plain version gets too slow as the combinations grow, so both stop at the same round then.
  var network = Network(starts), rounds = 0, is_finished = false
  while not is_finished and round_cost(network, rules) < 1000 {
    rounds += 1
    is_finished = not network.run_round(rules, max_parts, rounds)
  }

  limits = Limits { max_parts, max_rounds: rounds }
  room = starts.size + rng.below(network.rounds.size)
  rated = with_random_rates(edit rng, rules)
  observed = List.filled_by(3, n => random_observable(edit rng, "r{2 - n}"))
  amounts = random_amounts(edit rng, network.rounds.size)
  Sample { starts, rules, limits, network, is_finished, room, rated, observed, amounts, rng }
}

// Roughly how many placements the plain version would try in its next round.
fn round_cost(network: Network, rules: [Rule]) -> Int {
  rules.sum(rule => {
    var cost = 1
    for reactant in 0..rule.reactant_count {
      wanted = rule.parts.count(part => part.reactant == reactant)
      cost *= network.rounds.keys().sum(graph => graph.kinds.size.ceil_div(4).pow(wanted))
    }

    cost
  })
}

// The package's catalog of the model, without its rates and observables.
pub fn Sample.catalog(self, max_assemblies: Size? = none) -> Catalog {
  expand(parse(model_text(@starts, @rules)), Limits { ..@limits, max_assemblies })
}

// The same, with them.
pub fn Sample.measured(self) -> Catalog {
  observables = @observed.map(context => observable_text(context)).join("")
  expand(parse(model_text(@starts, @rated) + observables), @limits)
}
