// A shortcut that skips the combinations of matches that are sure to make too large a product. In a
// large catalog that's nearly all of them, and building each one to measure it would take minutes.
//
// The linked product is the one that has a rule's first bond between two reactants. A match's
// linked size is how many parts it's sure to bring to that product, so the product has at least the
// sum of those. The expansion and the counting of ways both choose one reactant's match at a time.
// They try each reactant's matches from the smallest up, and stop at the first that has no room.

part of rule

// How many more parts the linked product can take, beside those of the matches chosen so far.
pub data Room { parts: Int }

pub inline fn Room.fits(self, found: Match) -> Bool { found.linked_size <= @parts }

pub inline fn Room.after(self, found: Match) -> Room { Room { parts: @parts - found.linked_size } }

// In this order, the matches after one that doesn't fit don't fit either.
pub inline fn sort_by_linked_size(edit matches: List<Match>) {
  matches.sort_by_int(each => each.linked_size)
}

// Returns ends of the rule's new bonds that are sure to be in one product with its first bond
// between two reactants.
fn Rule.linked_targets(self) -> List<Target> {
  claim @are_linked(result)

  link = @actions.first_where(action => action is :bind(a, b) and a.reactant != b.reactant)
  some(:bind(first, _)) = link else return []

  var linked: List<Target> = [first], at = 0
  while at < linked.size {
    invariant @are_linked(linked)

    for action in @actions {
      invariant @are_linked(linked) and at < linked.size

      :bind(a, b) = action else continue
      if @keeps_together(linked[at], a) or @keeps_together(linked[at], b) {
        linked.push_unique(a)
        linked.push_unique(b)
      }
    }

    at += 1
  }

  linked
}

// Whether two sites are on one part, or in a reactant that loses no bond.
fn Rule.keeps_together(self, a: Target, b: Target) -> Bool {
  a.reactant == b.reactant
    and (a.end.part == b.end.part
      or not @actions.any(action => action is :release(target) and target.reactant == a.reactant))
}

// Counts the parts of a reactant that are still joined to a linked target when its releases have
// run. They may be in several pieces, as when another reactant is inserted between them.
fn Rule.linked_size(
  self,
  reactant: Size,
  linked: [Target],
  assembly: Mixture,
  positions: [Size],
) -> Size {
  proved require @are_linked(linked)
  claim @is_linked_size(reactant, assembly.parts, positions, result)

  if not linked.any(target => target.reactant == reactant) { return 0 }

  var released = copy assembly
  for at, action in @actions {
    invariant is_after_releases(released.parts, assembly.parts, @actions[..at], reactant, positions)

    if action is :release(target) and target.reactant == reactant {
      released.release(End { part: positions[target.end.part], site: target.end.site })
    }
  }

  var members = List<Size>()
  for target in linked {
    // Only whole pieces are counted, so a new target's piece has none of their parts.
    invariant walk.is_whole(released.parts, members)
    invariant @are_linked_parts(reactant, assembly.parts, positions, members)

    if target.reactant != reactant { continue }
    position = positions[target.end.part]
    if members.has(position) { continue }
    piece = views.members_of(released.parts, position)
    proof piece_is_linked(self, released, assembly, target, positions, members, piece)
    members.append(piece)
  }

  members.size
}
