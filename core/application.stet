// Finds where a rule applies, and runs its actions there.

part of rule

// Which assembly a reactant's pattern matched, and the positions of the pattern's parts in it.
pub data Match {
  assembly: Size,
  positions: List<Size>,
  // How many parts the match is sure to bring to the linked product. See linked_size.stet.
  linked_size: Size,
}

// The parts of each match's assembly.
pub spec fn reactants_of(assemblies: Set<Mixture>, matches: [Match]) -> [List<Part>] {
  matches.map(found => parts_in(assemblies, found.assembly))
}

// The rule's actions, on the sites that the matches give them.
pub spec fn Rule.edits(self, reactants: [List<Part>], matches: [Match]) -> [Edit] {
  @actions.map(action => edit_of(action, reactants, matches))
}

spec fn edit_of(action: Action, reactants: [List<Part>], matches: [Match]) -> Edit {
  match action {
    :bind(a, b) => :bind(spot_of(a, reactants, matches), spot_of(b, reactants, matches))
    :release(target) => :release(spot_of(target, reactants, matches))
    :set(target, state) => :set(spot_of(target, reactants, matches), state)
  }
}

spec fn spot_of(target: Target, reactants: [List<Part>], matches: [Match]) -> Spot {
  position = if matches.get(target.reactant) is some(found) {
    found.positions.get(target.end.part) else 0
  } else {
    0
  }

  Spot { part: offset_of(reactants, target.reactant) + position, site: target.end.site }
}

pub spec fn Rule.is_match(self, assemblies: Set<Mixture>, reactant: Int, found: Match) -> Bool {
  0 <= reactant < @reactants.size
    and found.assembly < assemblies.size
    and @reactants[reactant].is_found_at(parts_in(assemblies, found.assembly), found.positions)
}

// The rule's context is found, with a match for each reactant.
pub spec fn Rule.applies(self, assemblies: Set<Mixture>, matches: [Match]) -> Bool {
  matches.size == @reactants.size
    and every reactant, found in matches { @is_match(assemblies, reactant, found) }
}

// Two matches differ at most in where they put parts that are only context.
pub spec fn Rule.are_alike(self, reactant: Int, a: Match, b: Match) -> Bool {
  0 <= reactant < @reactants.size
    and a.assembly == b.assembly
    and @reactants[reactant].acts_alike(a.positions, b.positions)
}

pub spec fn Rule.are_all_alike(self, a: [Match], b: [Match]) -> Bool {
  a.size == b.size
    and every reactant in 0..a.size { @are_alike(reactant, a[reactant], b[reactant]) }
}

pub proof fn context_is_ignored(rule: Rule, reactants: [List<Part>], a: [Match], b: [Match]) {
  require rule.are_all_alike(a, b)
  claim rule.edits(reactants, a) == rule.edits(reactants, b)
}

// Returns the matches of one reactant's pattern in one assembly.
pub fn Rule.matches(self, reactant: Size, assemblies: Set<Mixture>, id: Size) -> List<Match> {
  claim every found in result {
    found.assembly == id and @is_match(assemblies, reactant, found)
  }

  claim every found in result { @has_linked_size(assemblies, reactant, found) }

  claim every wanted: Match {
    if wanted.assembly == id and @is_match(assemblies, reactant, wanted) {
      any found in result { @are_alike(reactant, found, wanted) }
    }
  }

  assembly = assemblies.key_at(id)
  found = @reactants[reactant].matches(assembly)
  if found.is_empty() { return [] }

  linked = @linked_targets()
  found.map(positions => {
    linked_size = @linked_size(reactant, linked, assembly, positions)
    Match { assembly: id, linked_size, positions }
  })
}

// Applies the rule to a copy of each matched assembly, and returns the assemblies that result.
pub fn Rule.apply(self, assemblies: Set<Mixture>, matches: [Match]) -> List<Mixture> {
  require matches.size == @reactants.size
  claim every kind: Size {
    result.sum(product => product.count(kind))
      == matches.sum(found => count_in(assemblies, found.assembly, kind))
  }

  spec reactants = reactants_of(assemblies, matches)
  claim yields(reactants, @edits(reactants, matches), result)
  claim every product in result { canonical.is_canonical(product.parts) }

  @run(assemblies, matches).split()
}

// Lays out a copy of each matched assembly, one after another, and runs the actions on them. Each
// part keeps its place.
pub fn Rule.run(self, assemblies: Set<Mixture>, matches: [Match]) -> Mixture {
  require matches.size == @reactants.size
  claim every kind: Size {
    result.count(kind) == matches.sum(found => count_in(assemblies, found.assembly, kind))
  }

  spec reactants = reactants_of(assemblies, matches)
  spec edits = @edits(reactants, matches)
  claim any laid_out: Mixture {
    is_side_by_side(reactants, laid_out.parts)
      and is_changed_by(laid_out.parts, edits, result.parts)
  }

  var mixture = Mixture(), offsets = List<Size>()
  for at, found in matches {
    invariant offsets.size == at and mixture.parts.size == offset_of(reactants, at)
    invariant every n in 0..at {
      offsets[n] == offset_of(reactants, n)
        and effect.is_shifted(reactants[n], mixture.parts, offsets[n])
    }

    offsets.push(mixture.parts.size)
    mixture.add_all(assemblies.key_at(found.assembly))
  }

  spec before = mixture
  prove is_side_by_side(reactants, before.parts)
  for at, action in @actions {
    invariant is_changed_by(before.parts, edits[..at], mixture.parts)

    prove edits[..at + 1][..at] == edits[..at] and edits[at] == edit_of(action, reactants, matches)
    match action {
      :bind(a, b) => mixture.bind(locate(a, matches, offsets), locate(b, matches, offsets))
      :release(target) => mixture.release(locate(target, matches, offsets))
      :set(target, state) => mixture.set_state(locate(target, matches, offsets), state)
    }
  }

  mixture
}

// Finds a target in the mixture of all the reactants. `offsets` says where each of them starts.
fn locate(target: Target, matches: [Match], offsets: [Size]) -> End {
  position = matches[target.reactant].positions[target.end.part]
  End { part: offsets[target.reactant] + position, site: target.end.site }
}
