// How fast a catalog's reactions run.

import big { Integer }
import ./catalog { Catalog }
import ./ways

pub type Kinetics {
  // Each reaction's number of ways, in the order of the catalog's reactions. An Int wouldn't do,
  // since 21 like reactants can already be joined in more ways than it holds.
  pub readonly ways: List<Integer>,
}

internal fn Kinetics.of_catalog(found: Catalog) -> Kinetics {
  Kinetics { ways: ways.count_all(found) }
}
