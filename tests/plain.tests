// A slow and obvious expansion, to compare the package with. It calls none of the package's code.
// It tells assemblies apart by trying every numbering, matches by trying every placement, and tries
// every combination of reactants again in every round.

// A part's position, and one of its sites.
pub type Spot = (Int, Int)

// Each part has a state for each of its sites.
pub data Graph { kinds: List<Int>, states: List<List<Int>>, bonds: List<(Spot, Spot)> }

// A part that a rule mentions, and which of the rule's reactants it's in.
pub data Wanted { reactant: Int, kind: Int }

pub type Action = bind(Spot, Spot) | release(Spot) | set(Spot, Int)

pub data Rule {
  name: Text,
  reactant_count: Size,
  parts: List<Wanted> = [],
  states: List<(Spot, Int)> = [],
  free: List<Spot> = [],
  bound: List<Spot> = [],
  bonds: List<(Spot, Spot)> = [],
  actions: List<Action> = [],
  rate: F64 = 1.0,
}

// The reactants and products are in the order of `sorted_graphs`.
pub data Reaction { rule: Text, reactants: List<Graph>, products: List<Graph> }

pub data Network {
  // The round that found each assembly.
  rounds: Map<Graph, Int>,
  reactions: Set<Reaction> = Set(),
  was_too_large: Bool = false,
}

pub fn partner(bonds: [(Spot, Spot)], spot: Spot) -> Spot? {
  for (a, b) in bonds {
    if a == spot { return b }
    if b == spot { return a }
  }

  none
}

// Every list that has one item from each of the choices.
fn combinations(choices: [List<Int>]) -> List<List<Int>> {
  var lists: List<List<Int>> = [[]]
  for items in choices {
    lists = lists.flat_map(list => items.map(item => list + [item]))
  }

  lists
}

fn numbers(count: Size) -> List<Int> { List.filled_by(count, n => Int(n)) }

// The combinations that have no item twice.
fn arrangements(choices: [List<Int>]) -> List<List<Int>> {
  var lists: List<List<Int>> = [[]]
  for items in choices {
    lists =
      lists.flat_map(list => items.filter(item => not list.has(item)).map(item => list + [item]))
  }

  lists
}

// Keeps the listed parts, in that order, and the bonds between them.
fn Graph.select(self, order: [Int]) -> Graph {
  bonds = @bonds.filter_map(((a, b)) => {
    new_a = (Int(try order.find(a.0)), a.1)
    new_b = (Int(try order.find(b.0)), b.1)
    if new_a < new_b { (new_a, new_b) } else { (new_b, new_a) }
  })

  Graph {
    kinds: order.map(n => @kinds[n]),
    states: order.map(n => @states[n]),
    bonds: bonds.sorted(),
  }
}

pub fn sorted_graphs(graphs: [Graph]) -> List<Graph> {
  graphs.sorted_by(graph => (graph.kinds, graph.states, graph.bonds))
}

// What can be seen of a part whatever the numbering: its kind, its states and its bonds' far sites.
fn Graph.look(self, part: Int) -> (Int, List<Int>, List<Int>) {
  far_sites = numbers(@states[part].size).map(site => partner(@bonds, (part, site))?.1 else -1)
  (@kinds[part], @states[part], far_sites)
}

// The least of all the ways to number a graph that put its parts in the order of their looks.
pub fn Graph.least(self) -> Graph {
  looks = numbers(@kinds.size).map(part => @look(part))
  orders =
    arrangements(looks.sorted().map(look => numbers(looks.size).filter(n => looks[n] == look)))
  sorted_graphs(orders.map(order => @select(order)))[0]
}

pub fn Graph.pieces(self) -> List<Graph> {
  var groups = numbers(@kinds.size)
  for (a, b) in @bonds {
    (kept, merged) = (groups[a.0], groups[b.0])
    groups = groups.map(group => if group == merged { kept } else { group })
  }

  Set.of(groups).map(group => @select(numbers(@kinds.size).filter(n => groups[n] == group)))
}

// Whether some actions release a site, by naming it or the other end of a bond in the context.
fn Rule.frees(self, actions: [Action], spot: Spot) -> Bool {
  actions.has(:release(spot))
    or (partner(@bonds, spot) is some(other) and actions.has(:release(other)))
}

// Whether an action can follow the rule's own without contradicting them or the context.
pub fn Rule.allows(self, action: Action) -> Bool {
  joined = @actions.flat_map(earlier => if earlier is :bind(a, b) { [a, b] } else { [] })
  match action {
    :bind(a, b) => a != b and [a, b].all(spot => {
      starts_bound = @bound.has(spot) or partner(@bonds, spot) is not none
      not joined.has(spot) and (not starts_bound or @frees(@actions, spot))
    })
    :release(spot) => not (joined.has(spot) or @free.has(spot) or @frees(@actions, spot))
    :set(spot, _) => not @actions.any(earlier => earlier is :set(other, _) and other == spot)
  }
}

fn moved(spot: Spot, places: [Int]) -> Spot { (places[spot.0], spot.1) }

fn Graph.is_free(self, spot: Spot) -> Bool { partner(@bonds, spot) is none }

fn Rule.fits(self, graph: Graph, places: [Int]) -> Bool {
  @states.all(((spot, state)) => graph.states[places[spot.0]][spot.1] == state)
    and @free.all(spot => graph.is_free(moved(spot, places)))
    and @bound.all(spot => not graph.is_free(moved(spot, places)))
    and @bonds.all(((a, b)) => partner(graph.bonds, moved(a, places)) == moved(b, places))
    and numbers(@actions.size).all(n => match @actions[n] {
      :bind(a, b) =>
        [a, b].all(spot => graph.is_free(moved(spot, places)) or @frees(@actions[..n], spot))
      :release(spot) => not graph.is_free(moved(spot, places))
      :set(_, _) => true
    })
}

fn Graph.run(edit self, action: Action, places: [Int]) {
  match action {
    :bind(a, b) => @bonds.push((moved(a, places), moved(b, places)))
    :release(spot) =>
      @bonds.retain(((a, b)) => a != moved(spot, places) and b != moved(spot, places))
    :set(spot, state) => @states[places[spot.0]][spot.1] = state
  }
}

// What each placement of a rule leaves of some reactants, whose parts keep their numbers. `cast`
// says which of them takes each of the rule's roles.
fn Rule.results(self, reactants: [Graph], cast: [Int]) -> List<Graph> {
  var all = Graph { kinds: [], states: [], bonds: [] }, members = List<List<Int>>()
  for reactant in reactants {
    places = numbers(reactant.kinds.size).map(n => all.kinds.size + n)
    all.kinds += reactant.kinds
    all.states += reactant.states
    all.bonds += reactant.bonds.map(((a, b)) => (moved(a, places), moved(b, places)))
    members.push(places)
  }

  choices = @parts.map(part => members[cast[part.reactant]].filter(n => all.kinds[n] == part.kind))
  arrangements(choices).filter_map(places => {
    if not @fits(all, places) { return none }
    var after = copy all
    for action in @actions { after.run(action, places) }
    after.select(numbers(all.kinds.size))
  })
}

// The different results that have a reaction's products, with any copy in any role.
pub fn Rule.ways(self, reaction: Reaction) -> Size {
  casts = arrangements(List.filled(@reactant_count, numbers(@reactant_count)))
  results = Set.of(casts.flat_map(cast => @results(reaction.reactants, cast)))
  sizes = reaction.products.map(product => product.kinds.size).sorted()
  results.keys().count(result => {
    pieces = result.pieces()
    pieces.map(piece => piece.kinds.size).sorted() == sizes
      and sorted_graphs(pieces.map(piece => piece.least())) == reaction.products
  })
}

// How many of a graph's parts can be the first part of a context that has one reactant.
pub fn Rule.count_in(self, graph: Graph) -> Size {
  choices = @parts.map(part => numbers(graph.kinds.size).filter(n => graph.kinds[n] == part.kind))
  Set.of(arrangements(choices).filter(places => @fits(graph, places)).map(places => places[0])).size
}

pub fn Rule.constant(self, reaction: Reaction, ways: Size) -> F64 {
  var divisor = 1
  for graph in Set.of(reaction.reactants) {
    for n in 1..=reaction.reactants.count(other => other == graph) { divisor *= n }
  }

  @rate * F64(ways) / F64(divisor)
}

pub fn Network.new(starts: [Graph]) -> Network {
  Network { rounds: Map.of(starts, start => (start.least(), 0)) }
}

// Returns whether the round added anything.
pub fn Network.run_round(edit self, rules: [Rule], max_parts: Int, round: Int) -> Bool {
  known = @rounds.keys()
  before = (@rounds.size, @reactions.size)
  for rule in rules {
    for picks in combinations(List.filled(rule.reactant_count, numbers(known.size))) {
      reactants = picks.map(pick => known[pick])
      for result in rule.results(reactants, numbers(reactants.size)) {
        pieces = result.pieces()
        if pieces.any(piece => piece.kinds.size > max_parts) {
          @was_too_large = true
          continue
        }

        products = sorted_graphs(pieces.map(piece => piece.least()))
        if products == sorted_graphs(reactants) { continue }
        @reactions.add(Reaction { rule: rule.name, reactants: sorted_graphs(reactants), products })
        for product in products {
          if not @rounds.has(product) { @rounds[product] = round }
        }
      }
    }
  }

  (@rounds.size, @reactions.size) != before
}

test "a dimer is one assembly, from whichever end it's numbered" {
  dimer = Graph { kinds: [0, 1], states: [[1, 0], [0, 0]], bonds: [((0, 1), (1, 0))] }
  expect dimer.select([1, 0]) != dimer and dimer.select([1, 0]).least() == dimer.least()
  expect Graph { ..dimer, states: [[0, 0], [1, 0]] }.least() != dimer.least()
  expect dimer.pieces() == [dimer] and Graph { ..dimer, bonds: [] }.pieces().size == 2
}
