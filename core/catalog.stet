// The assemblies and reactions that an expansion found.

import scan
import ./mixture { Mixture }
import ./notation { Kind }

// The reactants and products are assemblies' ids, in rising order, and an id is repeated for each
// copy. An assembly that's only context is on both sides.
pub data Reaction { rule: Text, reactants: List<Size>, products: List<Size> }

pub type Limit = max_parts | max_assemblies | max_rounds

// An incomplete catalog lists each limit that kept something out of it.
pub type Outcome = complete | incomplete(List<Limit>)

// An assembly's id is its position in the order of discovery, so the starting ones come first.
pub type Catalog {
  kinds: List<Kind>,
  internal readonly assemblies: Set<Mixture>,
  pub readonly reactions: List<Reaction>,
  pub readonly outcome: Outcome,
}

// How many assemblies there are. Their ids go from 0 to one less than this.
pub fn Catalog.size(self) -> Size { @assemblies.size }

// Writes an assembly in the notation. Within a model, each assembly has just one such text.
pub fn Catalog.text(self, id: Size) -> Text {
  require id < @size()

  notation.write_assembly(@assemblies.key_at(id), @kinds)
}

// Returns the id of an assembly, whose parts may be written in any order, or none if it isn't in
// the catalog. It fails if the text isn't an assembly of this model's parts.
pub fn Catalog.find(self, text: Str) -> Size? fails scan.ParseError {
  var input = notation.scanner(text)
  assembly = notation.read_assembly(edit input, @kinds)
  input.expect_end()
  Size(try @assemblies.position(assembly))
}

// Writes a reaction as `rule: reactant + reactant -> product`.
pub fn Catalog.reaction_text(self, reaction: Reaction) -> Text {
  reactants = reaction.reactants.map(id => @text(id)).join(" + ")
  products = reaction.products.map(id => @text(id)).join(" + ")
  "{reaction.rule}: {reactants} -> {products}"
}

internal fn Catalog.of_starts(kinds: [Kind], starts: [Mixture]) -> Catalog {
  Catalog { kinds, assemblies: Set.of(starts), reactions: [], outcome: :incomplete([]) }
}

// Returns an assembly's id, and adds the assembly if it's new.
internal fn Catalog.add_assembly(edit self, take assembly: Mixture) -> Size {
  if @assemblies.position(assembly) is some(id) { return Size(id) }
  @assemblies.put(assembly)
  @assemblies.size - 1
}

internal fn Catalog.add_reaction(edit self, take reaction: Reaction) { @reactions.push(reaction) }

internal fn Catalog.finish(edit self, take outcome: Outcome) { @outcome = outcome }
