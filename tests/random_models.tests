// Expands random models with both the package and the plain version, and compares all they find.

import assemblies { Catalog, Limit, Limits }
import random { Rng }
import ./plain { Graph, Network, Rule, Spot, Wanted, partner, sorted_graphs }

const declarations = "part P0(s0 = v0 | v1, s1)\npart P1(s0 = v0 | v1, s1, s2)\n"

// All the sites of some parts. A part of kind 0 has two, and one of kind 1 has three.
fn spots_of(kinds: [Int]) -> List<Spot> {
  var spots = List<Spot>()
  for part, kind in kinds {
    for site in 0..kind + 2 { spots.push((part, site)) }
  }

  spots
}

fn random_start(edit rng: Rng, max_parts: Size) -> Graph {
  kinds = List.filled_by(1 + rng.below(max_parts), _ => Int(rng.below(2)))
  var spots = spots_of(kinds)
  rng.shuffle(edit spots)
  bonds = List.filled_by(rng.below(spots.size / 2 + 1), n => (spots[2 * n], spots[2 * n + 1]))
  Graph { kinds, states: kinds.map(_ => Int(rng.below(2))), bonds }.pieces()[0]
}

// The context is sparse, so that most rules match something.
fn random_context(edit rng: Rng, name: Str) -> Rule {
  var rule = Rule { name, reactant_count: [1, 1, 1, 2, 2, 2, 2, 3][rng.below(8)] }
  for reactant in 0..rule.reactant_count {
    for _ in 0..if rng.below(2 * rule.reactant_count) == 0 { 2 } else { 1 } {
      state: Int? = if rng.below(5) == 0 { rng.below(2) } else { none }
      rule.parts.push(Wanted { reactant, kind: rng.below(2), state })
    }
  }

  var spots = spots_of(rule.parts.map(part => part.kind))
  rng.shuffle(edit spots)
  while spots.pop() is some(spot) {
    reactant = rule.parts[spot.0].reactant
    match rng.below(20) {
      0 => rule.free.push(spot)
      1 => rule.bound.push(spot)
      2 => if spots.find_where(other => rule.parts[other.0].reactant == reactant) is some(at) {
        rule.bonds.push((spot, spots.remove(at)))
      }
      else => {}
    }
  }

  rule
}

// Only adds actions that README.md allows, so the package has to accept every one of these rules.
fn random_rule(edit rng: Rng, name: Str) -> Rule {
  var rule = random_context(edit rng, name), spots = spots_of(rule.parts.map(part => part.kind))
  for _ in 0..[0, 0, 0, 1, 1, 2][rng.below(6)] {
    spot = spots[rng.below(spots.size)]
    if not rule.free.has(spot) and not rule.frees(spot) { rule.releases.push(spot) }
  }

  spots.retain(
    spot => rule.frees(spot) or not (rule.bound.has(spot) or partner(rule.bonds, spot) is not none)
  )
  rng.shuffle(edit spots)
  for _ in 0..[0, 1, 1, 2][rng.below(4)] {
    if spots.pop() is some(a) and spots.pop() is some(b) { rule.binds.push((a, b)) }
  }

  if rng.below(4) == 0 or (rule.releases.is_empty() and rule.binds.is_empty()) {
    rule.sets.push((rng.below(rule.parts.size), rng.below(2)))
  }

  rule
}

// Without some simple joins, the other rules would seldom have anything to match.
fn random_join(edit rng: Rng, name: Str) -> Rule {
  parts = List.filled_by(2, reactant => Wanted { reactant, kind: rng.below(2), state: none })
  ends = List.filled_by(2, n => (Int(n), Int(rng.below(parts[n].kind + 2))))
  Rule { name, reactant_count: 2, parts, binds: [(ends[0], ends[1])] }
}

// Writes the parentheses after one of a rule's parts.
fn sites_text(rule: Rule, part: Int) -> Text {
  var sites = List<Text>()
  for site in 0..rule.parts[part].kind + 2 {
    spot = (part, site)
    var detail = if site == 0 and rule.parts[part].state is some(state) { "=v{state}" } else { "" }
    if rule.free.has(spot) { detail.add("[free]") }
    if rule.bound.has(spot) { detail.add("[bound]") }
    if rule.bonds.find_where(((a, b)) => a == spot or b == spot) is some(n) { detail.add("[{n}]") }
    if not detail.is_empty() { sites.push("s{site}{detail}") }
  }

  "({sites.join(", ")})"
}

fn rule_text(rule: Rule) -> Text {
  var reactants = List.filled(rule.reactant_count, List<Text>())
  for n, part in rule.parts {
    reactants[part.reactant].push("P{part.kind} p{n}{sites_text(rule, n)}")
  }

  actions = rule.releases.map(spot => "release p{spot.0}.s{spot.1}")
    + rule.binds.map(((a, b)) => "bind p{a.0}.s{a.1} p{b.0}.s{b.1}")
    + rule.sets.map(((part, state)) => "set p{part}.s0 = v{state}")

  "rule {rule.name}: {reactants.map(parts => parts.join(", ")).join(" + ")} -> {actions.join(", ")}\n"
}

fn graph_text(graph: Graph) -> Text {
  parts = List.filled_by(graph.kinds.size, n => Wanted {
    reactant: 0,
    kind: graph.kinds[n],
    state: graph.states[n],
  })

  context = Rule { name: "", reactant_count: 1, parts, bonds: graph.bonds }
  List.filled_by(parts.size, n => "P{parts[n].kind}{sites_text(context, n)}").join(", ")
}

// Reads an assembly out of the catalog, and checks that the ends of each bond agree.
fn graph_of(catalog: Catalog, id: Size) -> Graph {
  parts = catalog.parts(id)
  var graph = Graph { kinds: [], states: [], bonds: [] }
  for position, part in parts {
    graph.kinds.push(if part.kind == "P0" { 0 } else { 1 })
    graph.states.push(if part.sites[0].state == "v0" { 0 } else { 1 })
    for index, site in part.sites {
      end = site.bond else continue
      expect parts[end.part].sites[end.site].bond == assemblies.End { part: position, site: index }
      bond: (Spot, Spot) = ((position, index), (end.part, end.site))
      if bond.0 < bond.1 { graph.bonds.push(bond) }
    }
  }

  graph.least()
}

fn expect_same_network(catalog: Catalog, network: Network) {
  graphs = List.filled_by(catalog.size(), id => graph_of(catalog, id))
  expect Map.of_pairs(List.filled_by(graphs.size, id => (graphs[id], Int(catalog.round(id)))))
    == network.rounds
  expect graphs.size == network.rounds.size

  reactions = catalog.reactions.map(reaction => plain.Reaction {
    rule: reaction.rule,
    reactants: sorted_graphs(reaction.reactants.map(id => graphs[id])),
    products: sorted_graphs(reaction.products.map(id => graphs[id])),
  })

  expect Set.of(reactions) == network.reactions and reactions.size == network.reactions.size
  for id, graph in graphs {
    expect catalog.find(catalog.text(id)) == id and catalog.find(graph_text(graph)) == id
  }
}

// Replays each derivation from the starts, and counts the rounds that it takes.
fn expect_working_derivations(catalog: Catalog) {
  starts = List.filled_by(catalog.size(), id => Size(id)).filter(id => catalog.round(id) == 0)
  for id in 0..catalog.size() {
    var ready = Map.of(starts, start => (start, 0))
    for step in catalog.derivation(id) {
      expect catalog.reactions.has(step) and step.reactants.all(reactant => ready.has(reactant))
      round = 1 + (step.reactants.map(reactant => ready[reactant]).max() else 0)
      for product in step.products { ready[product] = min(ready.get(product) else round, round) }
    }

    expect ready.get(id) == catalog.round(id)
  }
}

// A catalog that runs out of room says so, and what it has is right as far as it goes.
fn expect_honest_when_full(whole: Catalog, cut: Catalog, room: Size) {
  expect cut.size() <= room
  if whole.size() <= room {
    expect cut.outcome == whole.outcome and cut.reactions == whole.reactions
  } else {
    expect cut.outcome is :incomplete(limits) and limits.has(:max_assemblies)
  }

  expect cut.reactions == whole.reactions.first_items(cut.reactions.size)
  for id in 0..cut.size() {
    expect cut.text(id) == whole.text(id) and cut.derivation(id) == whole.derivation(id)
  }
}

// Compares the two versions on one model, and returns the catalog.
fn compare(seed: u64) -> Catalog {
  var rng = random.new(seed)
  max_parts = 2 + rng.below(3)
  lone = [0, 1].map(kind => Graph { kinds: [kind], states: [0], bonds: [] })
  starts = lone + [random_start(edit rng, max_parts)]
  rules = List.filled_by(rng.below(3), n => random_join(edit rng, "j{n}"))
    + List.filled_by(2 + rng.below(4), n => random_rule(edit rng, "r{n}"))

  // The plain version gets too slow as the combinations grow, so both stop at the same round then.
  var network = Network(starts), rounds = 0, is_finished = false
  while not is_finished and rules.sum(rule => network.rounds.size.pow(rule.reactant_count)) < 1000 {
    rounds += 1
    is_finished = not network.run_round(rules, max_parts, rounds)
  }

  text = declarations
    + starts.map(start => "start {graph_text(start)}\n").join("")
    + rules.map(rule => rule_text(rule)).join("")

  model = assemblies.parse(text)
  limits = Limits { max_parts, max_rounds: rounds }
  catalog = assemblies.expand(model, limits)
  expect_same_network(catalog, network)
  expect_working_derivations(catalog)

  room = starts.size + rng.below(catalog.size())
  cut = assemblies.expand(model, Limits { ..limits, max_assemblies: room })
  expect_honest_when_full(catalog, cut, room)

  var reached = List<Limit>()
  if network.was_too_large { reached.push(:max_parts) }
  if not is_finished { reached.push(:max_rounds) }
  expect catalog.outcome == if reached.is_empty() { :complete } else { :incomplete(reached) }
  catalog
}

test "a random model expands as the plain version does" (seed: u64) {
  set_time_limit(120s)
  _ = compare(seed)
}

test "a fixed run of models agrees too, and has each kind of outcome" {
  set_time_limit(120s)
  catalogs = List.filled_by(300, seed => compare(u64(seed))).filter(catalog => catalog.size() > 5)
  expect catalogs.count(catalog => catalog.outcome == :complete) >= 10
  expect catalogs.count(catalog => catalog.outcome == :incomplete([:max_parts])) >= 10
  expect catalogs.count(catalog => catalog.outcome == :incomplete([:max_rounds])) >= 5
}
