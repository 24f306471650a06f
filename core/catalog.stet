// The assemblies and reactions that an expansion found.

part trimming, proofs/record, proofs/derivation

import scan
import ./canonical { is_canonical }
import ./kinetics { Kinetics }
import ./mixture { Mixture, count_in, parts_in }
import ./model { Model }
import ./notation { NamedPart }
import ./observables { Observables }

// The reactants and products are assemblies' ids, in rising order, and an id is repeated for each
// copy. An assembly that's only context is on both sides.
pub data Reaction { rule: Text, reactants: List<Size>, products: List<Size> }

pub type Limit = max_parts | max_assemblies | max_rounds

// An incomplete catalog lists each limit that kept something out of it.
pub type Outcome = complete | incomplete(List<Limit>)

Outcome is Shown {
  fn text(self) -> Text {
    match self {
      :complete => "complete"
      :incomplete(limits) => "cut short by {limits.map(limit => limit.name).join(" and ")}"
    }
  }
}

// The round that found an assembly, and the position of the reaction that first made it.
data Origin { round: Size, reaction: Size }

// An assembly's id is its position in the order of discovery, so the starting ones come first.
pub type Catalog {
  internal readonly source: Model,
  internal readonly assemblies: Set<Mixture>,
  // There's an entry for each assembly, which is none for a starting one.
  origins: List<Origin?>,
  pub readonly reactions: List<Reaction>,
  pub readonly outcome: Outcome,
}
  claim every reaction in @reactions { is_balanced(@assemblies, reaction) }
  claim every id in 0..@assemblies.size { is_canonical(@assemblies.key_at(id).parts) }
  claim @origins.size == @assemblies.size
  claim every id, entry in @origins {
    if entry is some(origin) { is_made_by(@origins, @reactions, id, origin) }
  }
  claim every reaction in @reactions { is_no_shortcut(@origins, reaction) }

// An origin's reaction has the assembly among its products. Its reactants are from earlier rounds,
// and from earlier reactions.
spec fn is_made_by(origins: [Origin?], reactions: [Reaction], id: Int, origin: Origin) -> Bool {
  origin.round > 0
    and origin.reaction < reactions.size
    and (any product in reactions[origin.reaction].products { product == id })
    and every reactant in reactions[origin.reaction].reactants {
      reactant < origins.size
        and if origins[reactant] is some(earlier) {
          earlier.round < origin.round and earlier.reaction < origin.reaction
        } else {
          true
        }
    }
}

// Each product was found no later than the round after the reaction's last reactant.
spec fn is_no_shortcut(origins: [Origin?], reaction: Reaction) -> Bool {
  any reactant in reaction.reactants {
    every product in reaction.products {
      round_in(origins, product) <= round_in(origins, reactant) + 1
    }
  }
}

spec fn round_in(origins: [Origin?], id: Int) -> Int {
  if origins.get(id) is some(some(origin)) { origin.round } else { 0 }
}

// The round that found an assembly, which is 0 for a starting one.
internal spec fn Catalog.round_of(self, id: Int) -> Int { round_in(@origins, id) }

// A reaction's ids are in the catalog, and its two sides have the same number of each kind of part.
spec fn is_balanced(assemblies: Set<Mixture>, reaction: Reaction) -> Bool {
  (every id in reaction.reactants { id < assemblies.size })
    and (every id in reaction.products { id < assemblies.size })
    and every kind: Size {
      total(assemblies, reaction.reactants, kind) == total(assemblies, reaction.products, kind)
    }
}

// How many parts of a kind some assemblies have between them.
internal spec fn total(assemblies: Set<Mixture>, ids: [Size], kind: Size) -> Int {
  ids.sum(id => count_in(assemblies, id, kind))
}

// A reaction has this rule, and these reactants and products in some order.
internal spec fn describes(
  assemblies: Set<Mixture>,
  reaction: Reaction,
  rule: Str,
  reactants: [Size],
  made: [Mixture],
) -> Bool {
  reaction.rule == rule and is_permutation(reaction.reactants, reactants) and any ids: List<Size> {
    are_ids_of(assemblies, ids, made) and is_permutation(reaction.products, ids)
  }
}

internal spec fn are_ids_of(assemblies: Set<Mixture>, ids: [Size], made: [Mixture]) -> Bool {
  ids.size == made.size
    and every n, id in ids { id < assemblies.size and assemblies.key_at(id) == made[n] }
}

// A reaction is in the catalog, or is left out because it changes nothing.
internal spec fn Catalog.accounts_for(self, reaction: Reaction) -> Bool {
  @reactions.has(reaction) or reaction.products == reaction.reactants
}

// Some reactions in `plan` make an assembly from the starting ones, in at most a number of rounds.
internal spec fn Catalog.is_made_within(self, plan: [Reaction], id: Int, rounds: Int) -> Bool {
  decreases rounds

  @round_of(id) == 0
    or (rounds > 0 and any reaction in plan {
      (any product in reaction.products { product == id })
        and every reactant in reaction.reactants { @is_made_within(plan, reactant, rounds - 1) }
    })
}

// Each reaction's reactants are starting assemblies, or products of earlier reactions.
internal spec fn Catalog.is_in_working_order(self, plan: [Reaction]) -> Bool {
  opaque

  every n, reaction in plan {
    every reactant in reaction.reactants {
      @round_of(reactant) == 0 or any earlier in 0..n { plan[earlier].products.has(reactant) }
    }
  }
}

// How many assemblies there are. Their ids go from 0 to one less than this.
pub fn Catalog.size(self) -> Size {
  // Other claims range over `0..size()`, so they'd cover less if this were too small.
  claim result == @assemblies.size

  @assemblies.size
}

// Each assembly is in one piece.
internal proof fn assemblies_are_connected(catalog: Catalog, id: Size) {
  require id < catalog.size()
  claim canonical.is_connected(parts_in(catalog.assemblies, id))

  // The catalog's own claim says that each one is canonical.
  canonical.canonical_is_connected(parts_in(catalog.assemblies, id))
}

// No assembly is a renumbering of another.
internal proof fn assemblies_appear_once(catalog: Catalog, a: Size, b: Size, places: [Size]) {
  spec first = parts_in(catalog.assemblies, a)
  spec second = parts_in(catalog.assemblies, b)

  require a < catalog.size(),
    b < catalog.size(),
    first.size == second.size,
    mixture.is_copy(first, second, places)

  claim a == b

  canonical.numbering_is_unique(catalog.assemblies.key_at(a), catalog.assemblies.key_at(b), places)
}

// Writes an assembly in the notation. Within a model, each assembly has just one such text.
pub fn Catalog.text(self, id: Size) -> Text {
  require id < @size()

  notation.write_assembly(@assemblies.key_at(id), @source.kinds)
}

// Returns an assembly's parts, in the order that `text` writes them.
pub fn Catalog.parts(self, id: Size) -> List<NamedPart> {
  require id < @size()

  notation.name_parts(@assemblies.key_at(id), @source.kinds)
}

// Returns the id of an assembly, whose parts may be written in any order, or none if it isn't in
// the catalog. It fails if the text isn't an assembly of this model's parts.
pub fn Catalog.find(self, text: Str) -> Size? fails scan.ParseError {
  assembly =
    notation.read_text(text, (edit input) => { notation.read_assembly(edit input, @source.kinds) })

  Size(try @assemblies.position(assembly))
}

// Returns the fewest rounds that an assembly can be made in, which is 0 for a starting one.
pub fn Catalog.round(self, id: Size) -> Size {
  require id < @size()
  claim result == @round_of(id)

  // No choice of the catalog's reactions makes it any sooner.
  claim every rounds in 0..result { not @is_made_within(@reactions, id, rounds) } by {
    none_is_sooner(self, id, rounds)
  }

  @origins[id]?.round else 0
}

// Returns reactions that make an assembly in the fewest rounds. Each one's reactants are starting
// assemblies or products of earlier ones, and it's listed once, however many copies are needed.
// Without any one of them, the rest wouldn't make the assembly in as few rounds.
pub fn Catalog.derivation(self, id: Size) -> List<Reaction> {
  require id < @size()
  claim every reaction in result { @reactions.has(reaction) }
  claim @is_made_within(result, id, @round_of(id))
  claim @is_in_working_order(result)

  @trimmed(@first_reactions(id), id)
}

// Returns the reaction that first made an assembly, and so on for each of its reactants.
fn Catalog.first_reactions(self, id: Size) -> List<Reaction> {
  require id < @size()
  claim @is_derivation(result, id)

  var positions = Set<Size>(), needed: List<Size> = [id]
  while needed.pop() is some(next) {
    invariant @is_planned(id, positions, needed)
    invariant every at: Size {
      if positions.has(at) {
        at < @reactions.size and every reactant in @reactions[at].reactants {
          @is_planned(reactant, positions, needed)
            and if @origins[reactant] is some(made) { made.reaction < at } else { true }
        }
      }
    }

    origin = @origins[next] else continue
    if positions.add(origin.reaction) { needed.extend(@reactions[origin.reaction].reactants) }
  }

  order = positions.keys().sorted()
  prove every at: Size { order.has(at) == positions.has(at) }
  proof plan_works(self, order, id)
  order.map(at => @reactions[at])
}

// Writes a reaction as `rule: reactant + reactant -> product`.
pub fn Catalog.reaction_text(self, reaction: Reaction) -> Text {
  reactants = reaction.reactants.map(id => @text(id)).join(" + ")
  products = reaction.products.map(id => @text(id)).join(" + ")
  "{reaction.rule}: {reactants} -> {products}"
}

// Works out each reaction's ways and constant. This matches the rules again, so keep the result,
// and ask that for the rates of change.
pub fn Catalog.kinetics(self) -> Kinetics { Kinetics.of_catalog(self) }

// Counts each observable in each assembly. This searches them all, so keep the result, and ask that
// for the totals.
pub fn Catalog.observables(self) -> Observables { Observables.of_catalog(self) }

internal fn Catalog.of_starts(source: Model) -> Catalog {
  spec starts = source.starts
  proved require every start in starts { is_canonical(start.parts) }
  claim result.reactions.is_empty() and result.size() == Set.of(starts).size
  claim every start in starts { result.assemblies.has(start) }
  claim every id in 0..result.size() {
    starts.has(result.assemblies.key_at(id)) and result.round_of(id) == 0
  }

  assemblies = Set.of(source.starts)
  origins = List<Origin?>.filled(assemblies.size, none)
  Catalog { source, assemblies, origins, reactions: [], outcome: :incomplete([]) }
}

// Adds a reaction and its new products, unless it changes nothing or is in `seen`. A reaction with
// a new product is always added, since it can be neither.
internal fn Catalog.record(
  edit self,
  rule: Str,
  take reactants: List<Size>,
  take made: List<Mixture>,
  round: Size,
  edit seen: Set<Reaction>,
) {
  require reactants.all(id => id < @assemblies.size)
  proved require every kind: Size {
    made.sum(product => product.count(kind)) == total(@assemblies, reactants, kind)
  }

  proved require every product in made { is_canonical(product.parts) }
  proved require every id in 0..@size() { @round_of(id) <= round }
  proved require every id in reactants { @round_of(id) < round }
  proved require any id in reactants { @round_of(id) + 1 == round }
  proved require every reaction in seen { @reactions.has(reaction) }
  claim every reaction in seen { @reactions.has(reaction) }
  claim @grew_from(old self, round)
  claim has_only_added(old @assemblies, @assemblies, old made)
  claim any reaction: Reaction {
    describes(@assemblies, reaction, rule, old reactants, old made) and @accounts_for(reaction)
  }

  claim every reaction in @reactions {
    (old @reactions).has(reaction)
      or describes(@assemblies, reaction, rule, old reactants, old made)
  }

  origin = Origin { round, reaction: @reactions.size }
  var products = List<Size>()
  for at, product in take made {
    invariant @origins.size == @assemblies.size
      and are_added(old @origins, @origins, origin, products)

    invariant are_ids_of(@assemblies, products, (old made)[..at])
    invariant every id in products { id < @assemblies.size }
    invariant every kind: Size {
      total(@assemblies, reactants, kind) == total(old @assemblies, reactants, kind)
    }

    invariant every kind: Size {
      total(@assemblies, products, kind) == (old made)[..at].sum(done => done.count(kind))
    }

    products.push(add_assembly(edit @assemblies, edit @origins, product, origin))
  }

  proof totals_are_kept(old @assemblies, @assemblies, @reactions)
  reactants.sort()
  products.sort()
  prove if @assemblies.size > old @assemblies.size { products.has(old @assemblies.size) }
  prove every earlier in @reactions { not earlier.products.has(old @assemblies.size) }
  prove describes(
    @assemblies,
    Reaction { rule, reactants, products },
    rule,
    old reactants,
    old made,
  )
  if products == reactants { return }
  reaction = Reaction { rule, reactants, products }
  if seen.add(reaction) { @reactions.push(reaction) }
}

// Returns an assembly's id, and adds the assembly if it's new.
fn add_assembly(
  edit assemblies: Set<Mixture>,
  edit origins: List<Origin?>,
  take assembly: Mixture,
  origin: Origin,
) -> Size {
  claim only_grew(old assemblies, assemblies)
  claim result < assemblies.size and assemblies.key_at(result) == old assembly
  claim if result < old assemblies.size {
    assemblies.size == old assemblies.size and origins == old origins
  } else {
    assemblies.size == old assemblies.size + 1 and origins == old origins + [origin]
  }

  if assemblies.position(assembly) is some(id) { return Size(id) }
  assemblies.put(assembly)
  origins.push(origin)
  assemblies.size - 1
}

internal fn Catalog.finish(edit self, take outcome: Outcome) { @outcome = outcome }
