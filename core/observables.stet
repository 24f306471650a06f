// Which of a catalog's assemblies hold the things that its model measures.

import ./amounts { WrongAmountCount, check_amounts }
import ./catalog { Catalog }
import ./mixture { Mixture }
import ./pattern { Pattern }

pub type Observables {
  // For each observable, in the order written, its count in each assembly.
  counts: Map<Text, List<Size>>,
  assembly_count: Size,
}

internal fn Observables.of_catalog(found: Catalog) -> Observables {
  claim result.assembly_count == found.size()

  var counts = Map<Text, List<Size>>()
  for name, wanted in found.source.observables {
    counts[name] = found.assemblies.map(assembly => first_positions(wanted, assembly).size)
  }

  Observables { counts, assembly_count: found.size() }
}

// Returns the parts of an assembly that can be a pattern's first part, with the rest found too.
fn first_positions(wanted: Pattern, assembly: Mixture) -> Set<Size> {
  claim every first: Size {
    result.has(first) == any positions: List<Size> {
      wanted.is_found_at(assembly.parts, positions) and positions.first() == first
    }
  }

  // This is the search for a rule that only acts on the first part, so the rest is mere context.
  var anchored = copy wanted
  anchored.parts[0].is_acted_on = true
  Set.of(anchored.matches(assembly).map(positions => positions[0]))
}

// Returns the observables' names, in the order written.
pub fn Observables.names(self) -> List<Text> { @counts.keys() }

// Returns how many of an assembly's parts can be an observable's first part, or none if no
// observable has that name.
pub fn Observables.count(self, name: Str, id: Size) -> Size? {
  require id < @assembly_count

  (try @counts.get(name))[id]
}

// Returns each observable's sum of count times amount, in the order of `names`. The amounts are in
// order of id.
pub fn Observables.totals(self, amounts: [F64]) -> List<F64> fails WrongAmountCount {
  claim fails == (amounts.size != @assembly_count)

  check_amounts(amounts, @assembly_count)
  @counts.map((_, counts) => {
    var total = 0.0
    for id, count in counts { total += F64(count) * amounts[id] }
    total
  })
}
