// Chooses the part that an assembly is numbered from, without regard to how it's numbered now.
//
// Comparing graphs is hard in general, but here each of a part's sites is distinct and holds at
// most one bond. So once a first part is chosen, following the bonds in the order of their sites
// numbers all the others in just one way. It's enough to compare the views from each part and keep
// the least. Parts whose views tie are symmetric, so it doesn't matter which of them is kept.
//
// Only a few contenders have their views compared, and rarity.stet chooses those.

part rarity, proofs/view_order, proofs/rarity, proofs/uniqueness

import ./mixture { Mixture, Part, Site, bonds_are_mutual, is_copy, is_renumbered }
import ./views { View, has_viewed, view_ends, view_from, view_goes_on }
import ./walk { Exit, comes_next, is_walk, neighbor }

// The parts are numbered by a depth-first walk, from the one of the rarest whose view is least.
pub spec fn is_canonical(parts: [Part]) -> Bool {
  opaque

  is_walk(parts, range_list(0, parts.size), :depth_first)
    and every other in 0..parts.size { is_preferred(parts, 0, other) }
}

// Two canonical assemblies that differ only in numbering are equal.
pub proof fn numbering_is_unique(a: Mixture, b: Mixture, places: [Size]) {
  require is_canonical(a.parts), is_canonical(b.parts)
  require a.parts.size == b.parts.size, is_copy(a.parts, b.parts, places)
  claim a == b

  pigeonhole_in_range(places, place => place, 0, b.parts.size)
  if places.find(0) is some(first) { order_agrees(a.parts, b.parts, places, 0, first) }
  prove is_no_later(b.parts, places[0], 0) and is_no_later(b.parts, 0, places[0])
  prove every key: Key { detail(b.parts, 0, key) == detail(b.parts, places[0], key) }
  prove every key: Key { detail(a.parts, 0, key) == detail(b.parts, 0, key) } by {
    details_agree(a.parts, b.parts, places, 0, key)
  }

  equal_views_are_equal(a, b)
}

// A canonical assembly is in one piece: it has a first part, and each other has a bond with an
// earlier one.
pub proof fn canonical_is_connected(parts: [Part]) {
  require is_canonical(parts)
  claim is_connected(parts)
}

pub spec fn is_connected(parts: [Part]) -> Bool {
  parts.size > 0 and every n in 1..parts.size {
    any exit: Exit { exit.at < n and neighbor(parts, exit.at, exit.site) == n }
  }
}

// Returns the part to number an assembly from, given any one of its parts.
pub fn first_part(parts: [Part], member: Size) -> Size {
  proved require bonds_are_mutual(parts)
  claim view_from(parts, member).has(result)
  claim every other in view_from(parts, member) { is_preferred(parts, result, other) }

  var view = View(parts.size)
  members = view.members(parts, member)
  prove every part in members { like_count(parts, part) == count_like(parts, members, part) } by {
    like_count_is_shared(parts, member, part)
  }

  candidates = contenders(parts, members)
  if candidates is [only] { return only }

  var best = candidates[0], best_view = View(parts.size)
  for at, part in candidates {
    invariant candidates.has(best) and is_no_later(parts, best, candidates[0])
    invariant every done in candidates[..at] { is_no_later(parts, best, done) }

    proof order_is_transitive(parts, part, best)
    if part == best { continue }
    view.restart(part)
    best_view.restart(best)
    if is_less(parts, edit view, edit best_view) { best = part }
  }

  best
}

// Counts the ways to renumber a canonical assembly that leave it as it is. There's one for each
// part whose view ties with the first part's, which is the least among those that are like it.
pub fn symmetry_count(parts: [Part]) -> Size {
  var count = Size(1)
  for part in 1..parts.size {
    if compare_alone(parts[part], parts[0]) != 0 { continue }
    var first_view = View(parts.size), view = View(parts.size)
    first_view.restart(0)
    view.restart(part)
    if not is_less(parts, edit first_view, edit view) { count += 1 }
  }

  count
}

// Extends two views together, and stops at the first place where they differ.
fn is_less(parts: [Part], edit a: View, edit b: View) -> Bool {
  proved require a.order.size == 1, b.order.size == 1
  proved require a.positions.size == parts.size, b.positions.size == parts.size
  spec root_a = old a.order[0]
  spec root_b = old b.order[0]
  claim if result { is_no_later(parts, root_a, root_b) } else { is_no_later(parts, root_b, root_a) }
  claim a.positions.size == parts.size and b.positions.size == parts.size

  var at = 0
  while at < a.order.size {
    invariant a.positions.size == parts.size and b.positions.size == parts.size

    part_a = parts[a.order[at]]
    part_b = parts[b.order[at]]
    difference = compare_alone(part_a, part_b)
    proof parts_decide(parts, root_a, root_b, at)
    if difference != 0 { return difference < 0 }
    for index, site in part_a.sites {
      invariant at < a.order.size and a.order.size == b.order.size
      invariant has_viewed(parts, root_a, a.order, Exit { at, site: index })
      invariant has_viewed(parts, root_b, b.order, Exit { at, site: index })
      invariant tie_before(parts, root_a, root_b, Key { at, field: :position, site: index })

      spec before_a = a.order
      spec before_b = b.order
      spec key = Key { at, field: :position, site: index }
      if site.bond is some(end_a) and part_b.sites[index].bond is some(end_b) {
        position_a = a.meet(end_a.part)
        position_b = b.meet(end_b.part)
        proof view_goes_on(parts, root_a, before_a, a.order, Exit { at, site: index })
        proof view_goes_on(parts, root_b, before_b, b.order, Exit { at, site: index })
        prove detail(parts, root_a, key) == position_a and detail(parts, root_b, key) == position_b
        if position_a != position_b { return position_a < position_b }
      }
    }

    at += 1
  }

  proof view_ends(parts, root_b, b.order)
  false
}

// Compares all that two parts have, apart from which parts their bonds lead to. The result is
// negative if a comes first. Free sites count before states do, so that a chain is numbered from
// one of its ends.
fn compare_alone(a: Part, b: Part) -> Int {
  claim if result == 0 {
    are_alike(a, b)
  } else if result < 0 {
    is_less_alone(a, b)
  } else {
    is_less_alone(b, a)
  }

  prove if a.kind != b.kind { differ_at(a, b, :kind, 0) }
  if a.kind != b.kind { return a.kind - b.kind }
  prove if a.sites.size != b.sites.size { differ_at(a, b, :site_count, 0) }
  if a.sites.size != b.sites.size { return a.sites.size - b.sites.size }
  for index, site in a.sites {
    difference = far_site(site) - far_site(b.sites[index])
    prove if difference != 0 { differ_at(a, b, :far_site, index) }
    if difference != 0 { return difference }
  }

  for index, site in a.sites {
    prove if site.state != b.sites[index].state { differ_at(a, b, :state, index) }
    if site.state != b.sites[index].state { return site.state - b.sites[index].state }
  }

  0
}

// Returns the site at the other end of a site's bond, or -1 if it's free.
fn far_site(site: Site) -> Int { site.bond?.site else -1 }
