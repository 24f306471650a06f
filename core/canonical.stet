// Chooses the part that an assembly is numbered from, without regard to how it's numbered now.
//
// Comparing graphs is hard in general, but here each of a part's sites is distinct and holds at
// most one bond. So once a first part is chosen, following the bonds in the order of their sites
// numbers all the others in just one way. It's enough to compare the views from each part and keep
// the least. Parts whose views tie are symmetric, so it doesn't matter which of them is kept.
//
// Only the parts that look rarest up close are compared. Two like parts of a long chain have the
// same view for most of its length, while its ends or its caps are few.

part proofs/view_order, proofs/rarity, proofs/uniqueness

import ./mixture { Mixture, Part, Site, bonds_are_mutual, is_copy, is_renumbered }
import ./views { View, has_viewed, view_ends, view_from, view_goes_on }
import ./walk { Exit, is_step, is_walk, is_whole, neighbor }

// The parts are numbered by a depth-first walk, from the one of the rarest whose view is least.
pub spec fn is_canonical(parts: [Part]) -> Bool {
  opaque

  is_walk(parts, range_list(0, parts.size), :depth_first)
    and every other in 0..parts.size { is_preferred(parts, 0, other) }
}

// Two canonical assemblies that differ only in numbering are equal.
pub proof fn numbering_is_unique(a: Mixture, b: Mixture, places: [Size]) {
  require is_canonical(a.parts), is_canonical(b.parts)
  require a.parts.size == b.parts.size, is_copy(a.parts, b.parts, places)
  claim a == b

  pigeonhole_in_range(places, place => place, 0, b.parts.size)
  if places.find(0) is some(first) { order_agrees(a.parts, b.parts, places, 0, first) }
  prove is_no_later(b.parts, places[0], 0) and is_no_later(b.parts, 0, places[0])
  prove every key: Key { detail(b.parts, 0, key) == detail(b.parts, places[0], key) }
  prove every key: Key { detail(a.parts, 0, key) == detail(b.parts, 0, key) } by {
    details_agree(a.parts, b.parts, places, 0, key)
  }

  equal_views_are_equal(a, b)
}

// A canonical assembly is in one piece: it has a first part, and each other has a bond with an
// earlier one.
pub proof fn canonical_is_connected(parts: [Part]) {
  require is_canonical(parts)
  claim is_connected(parts)
}

pub spec fn is_connected(parts: [Part]) -> Bool {
  parts.size > 0 and every n in 1..parts.size {
    any exit: Exit { exit.at < n and neighbor(parts, exit.at, exit.site) == n }
  }
}

// Returns the part to number an assembly from, given any one of its parts.
pub fn first_part(parts: [Part], member: Size) -> Size {
  proved require bonds_are_mutual(parts)
  claim view_from(parts, member).has(result)
  claim every other in view_from(parts, member) { is_preferred(parts, result, other) }

  var view = View(parts.size)
  members = view.members(parts, member)

  candidates = rarest(parts, members)
  prove every part in members { like_count(parts, part) == count_like(parts, members, part) } by {
    like_count_is_shared(parts, member, part)
  }

  if candidates is [only] { return only }

  // Starting from a part that looks best up close, such as a chain's end, makes most of the full
  // comparisons stop at once.
  var best = candidates[0], best_view = View(parts.size)
  for part in candidates {
    if compare_alone(parts[part], parts[best]) < 0 { best = part }
  }

  for at, part in candidates {
    invariant candidates.has(best)
    invariant every done in candidates[..at] { is_no_later(parts, best, done) }

    proof parts_decide(parts, part, best, 0)
    prove every done in candidates[..at] {
      if is_no_later(parts, part, best) { is_no_later(parts, part, done) }
    } by {
      order_is_transitive(parts, part, best, done)
    }

    if part == best or compare_alone(parts[part], parts[best]) > 0 { continue }
    view.restart(part)
    best_view.restart(best)
    if is_less(parts, edit view, edit best_view) { best = part }
  }

  best
}

// Returns the members that have the fewest others with the same look.
fn rarest(parts: [Part], members: [Size]) -> List<Size> {
  proved require members.size > 0, every part in members { part < parts.size }
  claim result.size > 0 and every part in result { members.has(part) }
  claim every part in result {
    every other in members {
      if result.has(other) {
        count_like(parts, members, part) == count_like(parts, members, other)
      } else {
        count_like(parts, members, part) < count_like(parts, members, other)
      }
    }
  }

  // How many members have each look, and each member's entry in that.
  var counts = Map<u64, Int>(), entries = List.filled(members.size, 0)
  counts.reserve(min(members.size, 32))  // Growing it would slow a small assembly by a third.
  for at, part in members {
    invariant every look: u64 {
      (counts.get(look) else 0) == members[..at].count(done => look_at(parts, done) == look)
    }

    invariant entries.size == members.size and every done in 0..at {
      0 <= entries[done] < counts.size
        and counts.key_at(entries[done]) == look_at(parts, members[done])
    }

    entries[at] = counts.position_or_insert(look_of(parts[part]), 0)
    counts.value_at(entries[at]) += 1
  }

  var found = List<Size>(), fewest = Int.max_value()
  for at, part in members {
    invariant (at == 0) == found.is_empty() and (at > 0 or fewest == Int.max_value())
    invariant every kept in found {
      members.has(kept) and count_like(parts, members, kept) == fewest
    }

    invariant every done in members[..at] {
      found.has(done) or count_like(parts, members, done) > fewest
    }

    count = counts.value_at(entries[at])
    prove count == count_like(parts, members, part)
    if count < fewest {
      fewest = count
      found.clear()
    }

    if count == fewest { found.push(part) }
  }

  found
}

const look_multiplier: u64 = 0x9E37_79B9_7F4A_7C15

// A hash of all that `compare_alone` compares. It doesn't depend on the numbering, so if two unlike
// parts share one, that only costs time.
fn look_of(part: Part) -> u64 {
  claim result == look_up_to(part, part.sites.size)

  var look = u64(part.kind)
  for site in part.sites { look = look_with(look, site.state, far_site(site)) }

  look
}

fn look_with(look: u64, state: Size, far: Int) -> u64 {
  (look *% look_multiplier +% u64(state)) *% look_multiplier +% u64.wrap(far)
}

// Counts the ways to renumber a canonical assembly that leave it as it is. There's one for each
// part whose view ties with the first part's, which is the least among those that look like it.
pub fn symmetry_count(parts: [Part]) -> Size {
  var count = Size(1)
  for part in 1..parts.size {
    if compare_alone(parts[part], parts[0]) != 0 { continue }
    var first_view = View(parts.size), view = View(parts.size)
    first_view.restart(0)
    view.restart(part)
    if not is_less(parts, edit first_view, edit view) { count += 1 }
  }

  count
}

// Extends two views in step, and stops at the first place where they differ.
fn is_less(parts: [Part], edit a: View, edit b: View) -> Bool {
  proved require a.order.size == 1, b.order.size == 1
  proved require a.positions.size == parts.size, b.positions.size == parts.size
  spec root_a = old a.order[0]
  spec root_b = old b.order[0]
  claim if result { is_no_later(parts, root_a, root_b) } else { is_no_later(parts, root_b, root_a) }
  claim a.positions.size == parts.size and b.positions.size == parts.size

  var at = 0
  while at < a.order.size {
    invariant a.positions.size == parts.size and b.positions.size == parts.size

    part_a = parts[a.order[at]]
    part_b = parts[b.order[at]]
    difference = compare_alone(part_a, part_b)
    proof parts_decide(parts, root_a, root_b, at)
    if difference != 0 { return difference < 0 }
    for index, site in part_a.sites {
      invariant at < a.order.size and a.order.size == b.order.size
      invariant has_viewed(parts, root_a, a.order, Exit { at, site: index })
      invariant has_viewed(parts, root_b, b.order, Exit { at, site: index })
      invariant tie_before(parts, root_a, root_b, Key { at, field: :position, site: index })

      spec before_a = a.order
      spec before_b = b.order
      spec key = Key { at, field: :position, site: index }
      if site.bond is some(end_a) and part_b.sites[index].bond is some(end_b) {
        position_a = a.meet(end_a.part)
        position_b = b.meet(end_b.part)
        proof view_goes_on(parts, root_a, before_a, a.order, Exit { at, site: index })
        proof view_goes_on(parts, root_b, before_b, b.order, Exit { at, site: index })
        prove detail(parts, root_a, key) == position_a and detail(parts, root_b, key) == position_b
        if position_a != position_b { return position_a < position_b }
      }
    }

    at += 1
  }

  proof view_ends(parts, root_b, b.order)
  false
}

// Compares all that two parts have, apart from which parts their bonds lead to. The result is
// negative if a comes first. Free sites count before states do, so that a chain is numbered from
// one of its ends.
fn compare_alone(a: Part, b: Part) -> Int {
  claim if result == 0 {
    are_alike(a, b)
  } else if result < 0 {
    is_less_alone(a, b)
  } else {
    is_less_alone(b, a)
  }

  prove if a.kind != b.kind { differ_at(a, b, :kind, 0) }
  if a.kind != b.kind { return a.kind - b.kind }
  prove if a.sites.size != b.sites.size { differ_at(a, b, :site_count, 0) }
  if a.sites.size != b.sites.size { return a.sites.size - b.sites.size }
  for index, site in a.sites {
    difference = far_site(site) - far_site(b.sites[index])
    prove if difference != 0 { differ_at(a, b, :far_site, index) }
    if difference != 0 { return difference }
  }

  for index, site in a.sites {
    prove if site.state != b.sites[index].state { differ_at(a, b, :state, index) }
    if site.state != b.sites[index].state { return site.state - b.sites[index].state }
  }

  0
}

// Returns the site at the other end of a site's bond, or -1 if it's free.
fn far_site(site: Site) -> Int { site.bond?.site else -1 }
