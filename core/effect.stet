// What it means to run a rule's actions on some reactants, for proofs. There's no code here.

part proofs/product_size

import ./canonical { is_canonical }
import ./mixture { End, Layout, Mixture, Part, is_copy, is_split }
import ./walk { Exit }

// A site, with all the reactants' parts numbered one after another.
pub spec data Spot { part: Int, site: Int }

pub spec fn spot_at(end: End) -> Spot { Spot { part: end.part, site: end.site } }

// One of a rule's actions, placed on the very sites that it changes.
pub spec type Edit = bind(Spot, Spot) | release(Spot) | set(Spot, Int)

// The products are the connected pieces that are left when the edits have run on the reactants.
pub spec fn yields(reactants: [List<Part>], edits: [Edit], products: [Mixture]) -> Bool {
  opaque

  (every product in products { is_canonical(product.parts) }) and any before: Mixture {
    is_side_by_side(reactants, before.parts) and any after: Mixture {
      is_changed_by(before.parts, edits, after.parts) and is_split(after.parts, products)
    }
  }
}

// The edits can't run without making a product of more than `most` parts.
pub spec fn is_too_large(reactants: [List<Part>], edits: [Edit], most: Int) -> Bool {
  opaque

  every made: List<Mixture> {
    if yields(reactants, edits, made) {
      any product in made { product.parts.size > most }
    }
  }
}

// The number of a reactant's first part.
pub spec fn offset_of(reactants: [List<Part>], reactant: Int) -> Int {
  reactants[..reactant.clamp(0, reactants.size)].sum(parts => parts.size)
}

pub spec fn is_side_by_side(reactants: [List<Part>], parts: [Part]) -> Bool {
  parts.size == offset_of(reactants, reactants.size)
    and every n, reactant in reactants { is_shifted(reactant, parts, offset_of(reactants, n)) }
}

// `whole` has `parts` from `offset` on, with their bonds renumbered to match.
pub spec fn is_shifted(parts: [Part], whole: [Part], offset: Int) -> Bool {
  0 <= offset <= whole.size - parts.size
    and every position, part in parts { is_part_shifted(part, whole[offset + position], offset) }
}

pub spec fn is_part_shifted(part: Part, moved: Part, offset: Int) -> Bool {
  moved.kind == part.kind
    and moved.sites.size == part.sites.size
    and every index, site in part.sites {
      moved.sites[index].state == site.state
        and if site.bond is some(end) {
          moved.sites[index].bond is some(far)
            and far.part == end.part + offset
            and far.site == end.site
        } else {
          moved.sites[index].bond is none
        }
    }
}

pub spec fn is_changed_by(before: [Part], edits: [Edit], after: [Part]) -> Bool {
  has_same_parts(before, after) and every spot: Spot {
    bond_at(after, spot) == bond_after(before, edits, spot)
      and state_at(after, spot) == state_after(before, edits, spot)
  }
}

pub spec fn has_same_parts(before: [Part], after: [Part]) -> Bool {
  before.size == after.size and every position, part in before {
    after[position].kind == part.kind and after[position].sites.size == part.sites.size
  }
}

pub spec fn bond_after(parts: [Part], edits: [Edit], spot: Spot) -> Spot? {
  last = edits.last() else return bond_at(parts, spot)
  bond = bond_after(parts, edits[..edits.size - 1], spot)
  match last {
    :bind(a, b) => if spot == a { b } else if spot == b { a } else { bond }
    :release(end) => if spot == end or bond == end { none } else { bond }
    :set(_, _) => bond
  }
}

pub spec fn state_after(parts: [Part], edits: [Edit], spot: Spot) -> Int? {
  last = edits.last() else return state_at(parts, spot)
  if last is :set(target, state) and target == spot { return state }
  state_after(parts, edits[..edits.size - 1], spot)
}

pub spec fn has_spot(parts: [Part], spot: Spot) -> Bool {
  0 <= spot.part < parts.size and 0 <= spot.site < parts[spot.part].sites.size
}

pub spec fn bond_at(parts: [Part], spot: Spot) -> Spot? {
  if not has_spot(parts, spot) { return none }
  spot_at(try parts[spot.part].sites[spot.site].bond)
}

pub spec fn state_at(parts: [Part], spot: Spot) -> Int? {
  if has_spot(parts, spot) { Int(parts[spot.part].sites[spot.site].state) } else { none }
}
