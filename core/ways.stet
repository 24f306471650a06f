// Counts each reaction's ways: the different results that give its products, when its reactants are
// separate copies and all their parts are told apart.
//
// The expansion's own matches can't be counted as they go by, since a limit may stop it partway
// through a reaction's. So each rule is tried again, on just the reactants that it's listed with.
// Like copies aren't tried in every order. One order is enough to find a result's outline, and the
// outline's symmetries say how many different results the other orders give.

import big { Integer }
import ./catalog { Catalog }
import ./mixture { Mixture }
import ./outline { Outlines, like_orders }
import ./rule { Match, Room, Rule, sort_by_linked_size }

// Returns the ways of each of a catalog's reactions, in their order.
pub fn count_all(found: Catalog) -> List<Integer> {
  var ways = List.filled(found.reactions.size, Integer.from_int(0))
  by_rule = List.filled_by(ways.size, at => Size(at)).group_by(at => found.reactions[at].rule)
  for applied in found.source.rules {
    listed = by_rule.get(applied.name) else continue
    ids = Set.of(listed.flat_map(at => found.reactions[at].reactants))
    roles = roles_of(applied, found.assemblies, ids)
    for reactants, positions in listed.group_by(at => found.reactions[at].reactants) {
      var search = Search(found, reactants, positions)
      search.try_roles(applied, found.assemblies, roles, room_for(found, positions), edit ways)
    }
  }

  ways
}

// A placement is of no use if it makes a larger product than any of the listed reactions has.
fn room_for(found: Catalog, positions: [Size]) -> Room {
  var largest = 0
  for at in positions {
    for id in found.reactions[at].products {
      largest = max(largest, found.assemblies.key_at(id).parts.size)
    }
  }

  Room { parts: largest }
}

// One of a rule's reactants.
data Role {
  reactant: Size,
  // Its matches in each assembly that has any, in order of linked size.
  matches: Map<Size, List<Match>>,
  // How many of the roles that are taken before it come before it in the rule too.
  slot: Size = 0,
}

// The roles that the fewest assemblies can take come first. Otherwise a search could try every
// order of the others, only to find that they'd used up the one copy that a later role needs.
fn roles_of(applied: Rule, assemblies: Set<Mixture>, ids: Set<Size>) -> List<Role> {
  var roles = List.filled_by(applied.reactants.size, reactant => {
    var matches = Map<Size, List<Match>>()
    for id in ids {
      var found = applied.matches(reactant, assemblies, id)
      sort_by_linked_size(edit found)
      if not found.is_empty() { matches[id] = found }
    }

    Role { reactant, matches }
  })

  roles.sort_by_int(role => role.matches.size)
  var taken = List<Size>()
  for edit role in roles {
    role.slot = taken.partition_point(reactant => reactant < role.reactant)
    taken.insert(role.slot, role.reactant)
  }

  roles
}

// The copies of an assembly that have no role yet.
data Spare { assembly: Size, count: Size }

// A search through the placements of one rule on one list of reactants.
type Search {
  // For the products of each reaction that's listed with these, its position in the catalog.
  listed: Map<List<Size>, Size>,
  orders: Integer,
  spares: List<Spare>,
  // The matches of the roles that are taken, in the rule's order.
  chosen: List<Match>,
  outlines: Outlines,
}

fn Search.new(found: Catalog, reactants: [Size], positions: [Size]) -> Search {
  Search {
    listed: Map.of(positions, at => (found.reactions[at].products, at)),
    orders: like_orders(reactants),
    spares: reactants.chunks_by(id => id).map(run => Spare { assembly: run[0], count: run.size }),
    chosen: [],
    outlines: Outlines(),
  }
}

// Tries each match of each spare assembly in the first of `roles`, and goes on to the rest.
// allow(may-not-terminate): each call has one role fewer.
fn Search.try_roles(
  edit self,
  applied: Rule,
  assemblies: Set<Mixture>,
  roles: [Role],
  room: Room,
  edit ways: List<Integer>,
) {
  role = roles.first() else return @count_chosen(applied, assemblies, edit ways)
  for at in 0..@spares.size {
    if @spares[at].count == 0 { continue }
    candidates = role.matches.get(@spares[at].assembly) else continue
    @spares[at].count -= 1
    for candidate in candidates {
      if not room.fits(candidate) { break }
      @chosen.insert(role.slot, candidate)
      @try_roles(applied, assemblies, roles[1..], room.after(candidate), edit ways)
      _ = @chosen.remove(role.slot)
    }

    @spares[at].count += 1
  }
}

// Counts the result of the chosen matches, along with all that other orders of like copies give.
fn Search.count_chosen(
  edit self,
  applied: Rule,
  assemblies: Set<Mixture>,
  edit ways: List<Integer>,
) {
  after = applied.run(assemblies, @chosen)
  symmetries = @outlines.add(assemblies, @chosen.map(each => each.assembly), after) else return

  var products = List<Size>()
  for product in after.split() {
    products.push(Size(assemblies.position(product) else return))
  }

  products.sort()
  at = @listed.get(products) else return
  results = @orders.div_rem_floor(symmetries) else panic("every outline has a symmetry")
  ways[at] = ways[at].add(results.quotient)
}
