// What several files of tests expect of a step's amounts.

import assemblies { Catalog }
import math

// Allows for rounding, except that what has run out has to be exactly 0.
pub fn expect_near(amounts: [F64], expected: [F64]) {
  expect amounts.size == expected.size
  for id, amount in amounts { expect (amount - expected[id]).abs() <= 1e-9 * expected[id] }
}

// For each kind of part in a catalog, how many each assembly has.
pub type Census { counts: Map<Text, List<F64>> }

pub fn Census.new(catalog: Catalog) -> Census {
  var counts = Map<Text, List<F64>>()
  for id in 0..catalog.size() {
    for part in catalog.parts(id) {
      edit of_kind = counts.get_or_insert_by(part.kind, () => List.filled(catalog.size(), 0.0))
      of_kind[id] += 1.0
    }
  }

  Census { counts }
}

// The amounts after a step are usable, and conserve each kind of part to one in a billion.
pub fn Census.expect_conserved(self, before: [F64], after: [F64]) {
  expect after.size == before.size and after.all(amount => amount.is_finite() and amount >= 0.0)
  for _, counts in @counts {
    total = math.exact_dot(counts, before)
    expect math.exact_dot(counts, after).is_near(total, 1e-9 * total)
  }
}
