// Recognizes the results of a rule that differ only in which of some like reactants is which.
//
// A result is what has changed in each copy of a reactant, with all the parts told apart. That has
// the shape of a mixture: each copy is one part, whose kind stands for its assembly and its
// changes, and whose sites are those that have a new bond. Swapping like copies only renumbers that
// mixture, so its canonical pieces stay the same. They're the result's outline.

import big { Integer }
import ./canonical
import ./mixture { End, Mixture }

// A site that has a new state, has lost its bond, or has a bond that it didn't have.
type Change = set(End, Size) | freed(End) | bound(End)

data ChangedCopy { assembly: Size, changes: List<Change> }

// The outlines seen so far. Each lists its pieces by their positions in `pieces`, in rising order,
// and a piece's kinds are positions in `copies`.
pub type Outlines {
  copies: Set<ChangedCopy> = Set(),
  pieces: Set<Mixture> = Set(),
  seen: Set<List<Size>> = Set(),
}

pub fn Outlines.new() -> Outlines { Outlines {} }

// Adds the outline of a result, in which the reactants are laid out in the order of their ids in
// `reactants`. If it's new, this returns how many orders of the like copies give the very same
// result.
pub fn Outlines.add(
  edit self,
  assemblies: Set<Mixture>,
  reactants: [Size],
  after: Mixture,
) -> Integer? {
  var outline = List<Size>(), symmetries = Integer.from_int(1)
  for piece in take @changes_of(assemblies, reactants, after).split() {
    symmetries = symmetries.mul_int(canonical.symmetry_count(piece.parts))
    outline.push(position_in(edit @pieces, piece))
  }

  outline.sort()
  if @seen.add(outline) { symmetries.mul(like_orders(outline)) } else { none }
}

// Returns the mixture that has a part for each reactant.
fn Outlines.changes_of(
  edit self,
  assemblies: Set<Mixture>,
  reactants: [Size],
  after: Mixture,
) -> Mixture {
  // Each end of a new bond, as it's numbered in `after` and in `changed`.
  var changed = Mixture(), new_ends = Map<End, End>(), offset = 0
  for reactant, id in reactants {
    before = assemblies.key_at(id)
    changes = changes_in(before, after, offset)
    var site_count = 0
    for change in changes {
      :bound(end) = change else continue
      new_ends[End { ..end, part: offset + end.part }] = End { part: reactant, site: site_count }
      site_count += 1
    }

    kind = position_in(edit @copies, ChangedCopy { assembly: id, changes })
    changed.add_part(kind, List.filled(site_count, Size(0)))
    offset += before.parts.size
  }

  for end, near in new_ends {
    far = new_ends[after.partner(end) else panic("a site with a new bond is bound")]
    if changed.partner(near) is none { changed.bind(near, far) }
  }

  changed
}

// Compares a reactant with its copy in `after`, which begins at `offset`. An action that leaves a
// site as it was isn't a change.
fn changes_in(before: Mixture, after: Mixture, offset: Size) -> List<Change> {
  var changes = List<Change>()
  for position, part in before.parts {
    for index, was in part.sites {
      end = End { part: position, site: index }
      now = after.parts[offset + position].sites[index]
      if now.state != was.state { changes.push(:set(end, now.state)) }
      if now.bond != was.bond.map(far => End { ..far, part: offset + far.part }) {
        changes.push(if now.bond is none { :freed(end) } else { :bound(end) })
      }
    }
  }

  changes
}

// Returns a key's position in a set, and adds the key if it's new.
fn position_in<K: Key>(edit keys: Set<K>, take key: K) -> Size {
  if keys.position(key) is some(position) { return Size(position) }
  keys.put(key)
  keys.size - 1
}

// How many orders of a sorted list leave it as it is: the product of n! for each item that it has
// n times.
pub fn like_orders(items: [Size]) -> Integer {
  var orders = Integer.from_int(1), run = 1
  for at in 1..items.size {
    run = if items[at] == items[at - 1] { run + 1 } else { 1 }
    if run > 1 { orders = orders.mul_int(run) }
  }

  orders
}
