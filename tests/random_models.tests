// Expands random models with both the package and the plain version, and compares all they find.

import assemblies { Catalog, Limit, Limits }
import random { Rng }
import ./checks { Census }
import ./drawing {
  declarations, random_action, random_amounts, random_rule, random_start, random_symmetric_rule,
}
import ./plain { Graph, Rule, Spot, sorted_graphs }
import ./replay { expect_shortest_derivations }
import ./sample { Sample }
import ./writing { graph_text, model_text, rule_text }

fn state_number(name: Str) -> Int { name[1..].to_int() else panic("{name} isn't a state") }

// Reads an assembly out of the catalog, and checks that the ends of each bond agree.
fn graph_of(catalog: Catalog, id: Size) -> Graph {
  parts = catalog.parts(id)
  var graph = Graph { kinds: [], states: [], bonds: [] }
  for position, part in parts {
    graph.kinds.push(if part.kind == "P0" { 0 } else { 1 })
    graph.states.push(part.sites.map(site => state_number(site.state else "v0")))
    for index, site in part.sites {
      end = site.bond else continue
      expect parts[end.part].sites[end.site].bond == assemblies.End { part: position, site: index }
      bond: (Spot, Spot) = ((position, index), (end.part, end.site))
      if bond.0 < bond.1 { graph.bonds.push(bond) }
    }
  }

  graph.least()
}

fn plain_reactions(catalog: Catalog, graphs: [Graph]) -> List<plain.Reaction> {
  catalog.reactions.map(reaction => plain.Reaction {
    rule: reaction.rule,
    reactants: sorted_graphs(reaction.reactants.map(id => graphs[id])),
    products: sorted_graphs(reaction.products.map(id => graphs[id])),
  })
}

fn expect_same_network(catalog: Catalog, drawn: Sample) {
  network = drawn.network
  graphs = List.filled_by(catalog.size(), id => graph_of(catalog, id))
  expect Map.of_pairs(List.filled_by(graphs.size, id => (graphs[id], Int(catalog.round(id)))))
    == network.rounds
  expect graphs.size == network.rounds.size

  reactions = plain_reactions(catalog, graphs)
  expect Set.of(reactions) == network.reactions and reactions.size == network.reactions.size
  expect catalog.reactions.all(each => each.reactants.is_sorted() and each.products.is_sorted())
  for id, graph in graphs {
    expect catalog.find(catalog.text(id)) == id and catalog.find(graph_text(graph)) == id
  }
}

fn expect_same_outcome(catalog: Catalog, drawn: Sample) {
  var reached = List<Limit>()
  if drawn.network.was_too_large { reached.push(:max_parts) }
  if not drawn.is_finished { reached.push(:max_rounds) }
  expect catalog.outcome == if reached.is_empty() { :complete } else { :incomplete(reached) }
}

test "a random model expands as the plain version does" (seed: u64, is_large: Bool) {
  set_time_limit(120s)
  drawn = Sample(seed, is_large)
  catalog = drawn.catalog()
  expect_same_network(catalog, drawn)
  expect_same_outcome(catalog, drawn)
}

test "a random model has shortest derivations" (seed: u64, is_large: Bool) {
  set_time_limit(120s)
  expect_shortest_derivations(Sample(seed, is_large).catalog())
}

fn expect_same_kinetics(catalog: Catalog, rules: [Rule], amounts: [F64]) {
  kinetics = catalog.kinetics()
  graphs = List.filled_by(catalog.size(), id => graph_of(catalog, id))
  expect kinetics.ways.size == catalog.reactions.size

  var expected = Map.of(graphs, graph => (graph, 0.0)), rounding = 0.0
  for at, reaction in plain_reactions(catalog, graphs) {
    rule = rules.first_where(each => each.name == reaction.rule) else panic("no such rule")
    ways = rule.ways(reaction)
    var flow = rule.constant(reaction, ways)
    expect kinetics.ways[at].to_int() == ways and kinetics.constants[at] == flow

    for id in catalog.reactions[at].reactants { flow *= amounts[id] }
    for graph in reaction.reactants { expected[graph] -= flow }
    for graph in reaction.products { expected[graph] += flow }
    rounding += 1e-12 * flow.abs()
  }

  rates = kinetics.rates_of_change(amounts)
  expect rates.size == graphs.size
  for id, graph in graphs { expect (rates[id] - expected[graph]).abs() <= rounding }
  for kind in 0..2 {
    var change = 0.0
    for id, graph in graphs {
      change += rates[id] * F64(graph.kinds.count(each => each == kind))
    }

    expect change.abs() <= rounding
  }
}

test "a random model has the plain version's kinetics" (seed: u64, is_large: Bool) {
  set_time_limit(120s)
  drawn = Sample(seed, is_large)
  expect_same_kinetics(drawn.measured(), drawn.rated, drawn.amounts)
}

// Takes steps of any length, each from the last one's amounts. The amounts span many powers of ten.
fn expect_sound_steps(catalog: Catalog, take rng: Rng) {
  (kinetics, census) = (catalog.kinetics(), Census(catalog))
  var amounts = List.filled_by(catalog.size(), _ => {
    if rng.below(5) == 0 { 0.0 } else { 10.0.pow(4.0 - 8.0 * rng.float()) }
  })

  for _ in 0..4 {
    length = 10.0.pow([-12.0, -4.0, 2.0, 20.0, 300.0][rng.below(5)] * rng.float())
    next = kinetics.step(amounts, length)
    census.expect_conserved(amounts, next)

    var looped = copy amounts
    for id, rate in kinetics.rates_of_change(amounts) { looped[id] += length * rate }
    if looped.all(amount => amount >= 0.0) { expect next == looped }
    amounts = next
  }
}

test "a random model's steps conserve its parts" (seed: u64, is_large: Bool) {
  set_time_limit(120s)
  drawn = Sample(seed, is_large)
  expect_sound_steps(drawn.measured(), drawn.rng)
}

fn expect_same_counts(catalog: Catalog, contexts: [Rule]) {
  observables = catalog.observables()
  expect observables.names() == contexts.map(context => context.name)
  var totals = contexts.map(_ => 0.0)
  amounts = List.filled_by(catalog.size(), id => F64(id) - 1.5)
  for id, amount in amounts {
    graph = graph_of(catalog, id)
    for n, context in contexts {
      count = context.count_in(graph)
      expect observables.count(context.name, id) == count
      totals[n] += F64(count) * amount
    }
  }

  expect observables.totals(amounts) == totals
}

test "a random model has the plain version's counts" (seed: u64, is_large: Bool) {
  set_time_limit(120s)
  drawn = Sample(seed, is_large)
  expect_same_counts(drawn.measured(), drawn.observed)
}

fn expect_same_catalog(a: Catalog, b: Catalog) {
  expect a.size() == b.size() and a.reactions == b.reactions and a.outcome == b.outcome
  for id in 0..a.size() {
    expect a.text(id) == b.text(id) and a.derivation(id) == b.derivation(id)
  }
}

test "rates and observables don't alter a random catalog" (seed: u64, is_large: Bool) {
  set_time_limit(120s)
  drawn = Sample(seed, is_large)
  expect_same_catalog(drawn.catalog(), drawn.measured())
}

// A catalog that runs out of room says so, and what it has is right as far as it goes.
fn expect_honest_when_full(whole: Catalog, cut: Catalog, room: Size) {
  expect cut.size() <= room
  if whole.size() <= room {
    expect cut.outcome == whole.outcome and cut.reactions == whole.reactions
  } else {
    could_be_too_large = whole.outcome is :incomplete(limits) and limits.has(:max_parts)
    expect cut.outcome == :incomplete([:max_assemblies])
      or (could_be_too_large and cut.outcome == :incomplete([:max_parts, :max_assemblies]))

    // It stopped no sooner than it had to.
    expect whole.reactions[cut.reactions.size].products.any(id => id >= room)
  }

  expect cut.reactions == whole.reactions.first_items(cut.reactions.size)
  expect cut.kinetics().ways == whole.kinetics().ways.first_items(cut.reactions.size)
  for id in 0..cut.size() {
    expect cut.text(id) == whole.text(id) and cut.derivation(id) == whole.derivation(id)
  }
}

test "a random catalog is right as far as it has room" (seed: u64, is_large: Bool) {
  set_time_limit(120s)
  drawn = Sample(seed, is_large)
  expect_honest_when_full(drawn.catalog(), drawn.catalog(drawn.room), drawn.room)
}

// The fixed runs put each of their models through all the checks above, and get its catalog back.
fn checked(drawn: Sample) -> Catalog {
  (catalog, measured) = (drawn.catalog(), drawn.measured())
  expect_same_network(catalog, drawn)
  expect_same_outcome(catalog, drawn)
  expect_shortest_derivations(catalog)
  expect_same_kinetics(measured, drawn.rated, drawn.amounts)
  expect_sound_steps(measured, drawn.rng)
  expect_same_counts(measured, drawn.observed)
  expect_same_catalog(catalog, measured)
  expect_honest_when_full(catalog, drawn.catalog(drawn.room), drawn.room)
  catalog
}

test "a fixed run of models agrees too, and has each kind of outcome" {
  set_time_limit(120s)
  catalogs = List
    .filled_by(300, seed => checked(Sample(u64(seed), false)))
    .filter(catalog => catalog.size() > 5)
  expect catalogs.count(catalog => catalog.outcome == :complete) >= 10
  expect catalogs.count(catalog => catalog.outcome == :incomplete([:max_parts])) >= 10
  expect catalogs.count(catalog => catalog.outcome == :incomplete([:max_rounds])) >= 5
}

test "a fixed run of larger models agrees, and builds assemblies of five to eight parts" {
  set_time_limit(120s)
  var built_sizes = List<Size>()
  for seed in 0..500 {
    catalog = checked(Sample(u64(seed), true))
    for id in 0..catalog.size() {
      if catalog.round(id) > 0 { built_sizes.push(catalog.parts(id).size) }
    }
  }

  for size in 5..=8 { expect built_sizes.count(built => built == size) >= 100 }
}

// Compares the ways in one round of a symmetric rule, and returns how many reactions there were.
fn compare_symmetric(seed: u64) -> Size {
  var rng = random.new(seed)
  rule = random_symmetric_rule(edit rng)
  lone = Graph { kinds: [1], states: [[0, 0, 0]], bonds: [] }
  site = Int(rng.below(3))
  dimer = Graph { kinds: [1, 1], states: [[0, 0, 0], [0, 0, 0]], bonds: [((0, site), (1, site))] }
  other = if rng.below(2) == 0 { dimer } else { random_start(edit rng, 2, true) }

  // The plain version tries every order of the copies, so it needs few reactions if there are many.
  starts: List<Graph> = if rule.reactant_count < 5 { [lone, other] } else { [lone] }
  max_parts = rule.reactant_count + rng.below(3)
  limits = Limits { max_parts, max_rounds: 1, max_assemblies: 12 }
  catalog = assemblies.expand(assemblies.parse(model_text(starts, [rule])), limits)
  expect_same_kinetics(catalog, [rule], random_amounts(edit rng, catalog.size()))
  expect_sound_steps(catalog, rng)
  catalog.reactions.size
}

test "a symmetric rule of many reactants has the plain version's ways" (seed: u64) {
  set_time_limit(120s)
  _ = compare_symmetric(seed)
}

test "a fixed run of symmetric rules agrees too, and has many reactions" {
  set_time_limit(120s)
  expect List.filled_by(600, seed => compare_symmetric(u64(seed))).sum() >= 500
}

test "an action is refused just where it contradicts its rule" (seed: u64) {
  var rng = random.new(seed)
  for _ in 0..20 {
    rule = random_rule(edit rng, "r")
    action = random_action(edit rng, rule)
    text = declarations + rule_text(Rule { ..rule, actions: rule.actions + [action] })
    is_accepted = {
      _ = assemblies.parse(text)
      true
    } catch _ {
      false
    }

    expect is_accepted == rule.allows(action)
  }
}
