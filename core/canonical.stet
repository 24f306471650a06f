// Chooses the part that an assembly is numbered from, without regard to how it's numbered now.
//
// Comparing graphs is hard in general, but here each of a part's sites is distinct and holds at
// most one bond. So once a first part is chosen, following the bonds in the order of their sites
// numbers all the others in just one way. It's enough to compare the views from each part and keep
// the least. Parts whose views tie are symmetric, so it doesn't matter which of them is kept.

import ./mixture { Part, Site }

// Returns the part to number an assembly from, given any one of its parts.
pub fn first_part(parts: [Part], member: Size) -> Size {
  var view = View(parts.size), best_view = View(parts.size)
  members = view.members(parts, member)

  // Starting from a part that looks best up close, such as a chain's end, makes most of the full
  // comparisons stop at once.
  var best = member
  for part in members {
    if compare_alone(parts[part], parts[best]) < 0 { best = part }
  }

  for part in members {
    if part == best or compare_alone(parts[part], parts[best]) > 0 { continue }
    view.restart(part)
    best_view.restart(best)
    if is_less(parts, edit view, edit best_view) { best = part }
  }

  best
}

// Counts the parts of an assembly, given any one of them.
pub fn assembly_size(parts: [Part], member: Size) -> Size {
  var view = View(parts.size)
  view.members(parts, member).size
}

// The parts that a breadth-first walk has met so far, and the position of each in that order.
type View { order: List<Size>, positions: List<Size?> }

fn View.new(part_count: Size) -> View {
  View { order: [], positions: List<Size?>.filled(part_count, none) }
}

fn View.restart(edit self, first: Size) {
  for part in @order { @positions[part] = none }
  @order.clear()
  _ = @meet(first)
}

// Returns a part's position, which is the next one if the part is new.
fn View.meet(edit self, part: Size) -> Size {
  if @positions[part] is some(position) { return position }
  position = @order.size
  @positions[part] = position
  @order.push(part)
  position
}

// Returns all the parts that are in the same assembly as a given one.
fn View.members(edit self, parts: [Part], member: Size) -> List<Size> {
  @restart(member)
  var at = 0
  while at < @order.size {
    for site in parts[@order[at]].sites {
      if site.bond is some(end) { _ = @meet(end.part) }
    }

    at += 1
  }

  @order
}

// Extends two views in step, and stops at the first place where they differ.
fn is_less(parts: [Part], edit a: View, edit b: View) -> Bool {
  var at = 0
  while at < a.order.size {
    part_a = parts[a.order[at]]
    part_b = parts[b.order[at]]
    difference = compare_alone(part_a, part_b)
    if difference != 0 { return difference < 0 }
    for index, site in part_a.sites {
      if site.bond is some(end_a) and part_b.sites[index].bond is some(end_b) {
        position_a = a.meet(end_a.part)
        position_b = b.meet(end_b.part)
        if position_a != position_b { return position_a < position_b }
      }
    }

    at += 1
  }

  false
}

// Compares all that two parts have, apart from which parts their bonds lead to. The result is
// negative if a comes first. Free sites count before states do, so that a chain is numbered from
// one of its ends.
fn compare_alone(a: Part, b: Part) -> Int {
  if a.kind != b.kind { return a.kind - b.kind }
  if a.sites.size != b.sites.size { return a.sites.size - b.sites.size }
  for index, site in a.sites {
    difference = far_site(site) - far_site(b.sites[index])
    if difference != 0 { return difference }
  }

  for index, site in a.sites {
    if site.state != b.sites[index].state { return site.state - b.sites[index].state }
  }

  0
}

// Returns the site at the other end of a site's bond, or -1 if it's free.
fn far_site(site: Site) -> Int { site.bond?.site else -1 }
