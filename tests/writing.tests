// Writes the plain version's starts, rules and observables in the package's notation.

import ./drawing { declarations, spots_of, state_counts }
import ./plain { Graph, Rule, Wanted }

// Writes the parentheses after one of a rule's parts.
fn sites_text(rule: Rule, part: Int) -> Text {
  var sites = List<Text>()
  for site in 0..rule.parts[part].kind + 2 {
    spot = (part, site)
    var detail = ""
    if rule.states.first_where(wanted => wanted.0 == spot) is some((_, state)) {
      detail.add("=v{state}")
    }

    if rule.free.has(spot) { detail.add("[free]") }
    if rule.bound.has(spot) { detail.add("[bound]") }
    if rule.bonds.find_where(((a, b)) => a == spot or b == spot) is some(n) { detail.add("[{n}]") }
    if not detail.is_empty() { sites.push("s{site}{detail}") }
  }

  "({sites.join(", ")})"
}

pub fn observable_text(context: Rule) -> Text {
  parts =
    List.filled_by(context.parts.size, n => "P{context.parts[n].kind}{sites_text(context, n)}")
  "observe {context.name}: {parts.join(", ")}\n"
}

pub fn rule_text(rule: Rule) -> Text {
  var reactants = List.filled(rule.reactant_count, List<Text>())
  for n, part in rule.parts {
    reactants[part.reactant].push("P{part.kind} p{n}{sites_text(rule, n)}")
  }

  actions = rule.actions.map(action => match action {
    :bind(a, b) => "bind p{a.0}.s{a.1} p{b.0}.s{b.1}"
    :release(spot) => "release p{spot.0}.s{spot.1}"
    :set(spot, state) => "set p{spot.0}.s{spot.1} = v{state}"
  })

  context = reactants.map(parts => parts.join(", ")).join(" + ")
  rate = if rule.rate == 1.0 { "" } else { " @ {rule.rate}" }
  "rule {rule.name}: {context} -> {actions.join(", ")}{rate}\n"
}

pub fn graph_text(graph: Graph) -> Text {
  parts = graph.kinds.map(kind => Wanted { reactant: 0, kind })
  states = spots_of(graph.kinds)
    .filter(((part, site)) => state_counts[graph.kinds[part]][site] > 1)
    .map(spot => (spot, graph.states[spot.0][spot.1]))

  context = Rule { name: "", reactant_count: 1, parts, states, bonds: graph.bonds }
  List.filled_by(parts.size, n => "P{parts[n].kind}{sites_text(context, n)}").join(", ")
}

pub fn model_text(starts: [Graph], rules: [Rule]) -> Text {
  declarations
    + starts.map(start => "start {graph_text(start)}\n").join("")
    + rules.map(rule => rule_text(rule)).join("")
}
