// The lemmas that show that an assembly has just one canonical numbering.

part of canonical

// A copy has the same views as its original.
proof fn details_agree(piece: [Part], whole: [Part], places: [Size], root: Int, key: Key) {
  require is_copy(piece, whole, places), 0 <= root < piece.size
  claim detail(piece, root, key) == detail(whole, places[root], key)

  view = view_from(piece, root)
  original = view_from(whole, places[root])
  walk.walks_agree(piece, whole, places, view, original, :breadth_first)
}

proof fn order_agrees(piece: [Part], whole: [Part], places: [Size], a: Int, b: Int) {
  require is_copy(piece, whole, places), 0 <= a < piece.size, 0 <= b < piece.size
  claim is_no_later(piece, a, b) == is_no_later(whole, places[a], places[b])
  claim is_preferred(piece, a, b) == is_preferred(whole, places[a], places[b])

  like_counts_agree(piece, whole, places, a)
  like_counts_agree(piece, whole, places, b)  // Both parts are as rare as their originals.
  prove every key: Key {
    detail(piece, a, key) == detail(whole, places[a], key)
      and detail(piece, b, key) == detail(whole, places[b], key)
  } by {
    details_agree(piece, whole, places, a, key)
  }
}

// Numbering an assembly by a depth-first walk from its preferred part makes it canonical.
pub proof fn walk_is_canonical(piece: [Part], whole: [Part], order: [Size]) {
  require is_copy(piece, whole, order), is_walk(whole, order, :depth_first)
  require every other in order { is_preferred(whole, order[0], other) }
  claim is_canonical(piece)

  numbers = range_list(0, piece.size)
  prove every n in 1..piece.size { comes_next(piece, numbers, n, :depth_first) } by {
    prove every exit: Exit {
      exit.leaves(piece, numbers, n) == exit.leaves(whole, order, n)
        and (not exit.leaves(piece, numbers, n)
          or order[exit.target(piece, numbers)] == exit.target(whole, order))
    }
  }

  prove every other in 0..piece.size { is_preferred(piece, 0, other) } by {
    order_agrees(piece, whole, order, 0, other)
  }
}

// The view from a canonical assembly's first part has all of its parts.
proof fn view_has_all(parts: [Part]) {
  require is_canonical(parts)
  claim every part in 0..parts.size { view_from(parts, 0).has(part) }

  walk.walk_stays_in(parts, range_list(0, parts.size), :depth_first, view_from(parts, 0))
}

// Two parts at the same position in equal views are copies, if `places` pairs those views up.
proof fn parts_are_copies(a: [Part], b: [Part], places: [Size], at: Int) {
  spec view_a = view_from(a, 0)
  spec view_b = view_from(b, 0)

  require a.size > 0, b.size > 0, bonds_are_mutual(a), bonds_are_mutual(b)
  require every key: Key { detail(a, 0, key) == detail(b, 0, key) }
  require every part in 0..a.size { view_a.has(part) }
  require view_a.size == view_b.size, walk.is_copy_of_walk(view_a, view_b, places, view_a.size)
  require 0 <= at < view_a.size

  claim is_renumbered(a[view_a[at]], b[view_b[at]], places)

  part = a[view_a[at]]
  original = b[view_b[at]]
  prove detail(a, 0, Key { at, field: :kind, site: 0 })
    == detail(b, 0, Key { at, field: :kind, site: 0 })
  prove detail(a, 0, Key { at, field: :site_count, site: 0 })
    == detail(b, 0, Key { at, field: :site_count, site: 0 })
  prove every site in 0..part.sites.size {
    part.sites[site].state == original.sites[site].state
  } by {
    prove detail(a, 0, Key { at, field: :state, site })
      == detail(b, 0, Key { at, field: :state, site })
  }

  prove every site in 0..part.sites.size {
    part.sites[site].bond?.site == original.sites[site].bond?.site
  } by {
    prove detail(a, 0, Key { at, field: :far_site, site })
      == detail(b, 0, Key { at, field: :far_site, site })
  }

  prove every site in 0..part.sites.size {
    if part.sites[site].bond is some(end) {
      end.part < places.size and original.sites[site].bond?.part == places[end.part]
    }
  } by {
    prove detail(a, 0, Key { at, field: :position, site })
      == detail(b, 0, Key { at, field: :position, site })
    prove view_a.has(neighbor(a, view_a[at], site))
  }
}

// Equal views give a renumbering that keeps the first part first. The depth-first walks agree under
// it, so it changes no number.
proof fn equal_views_are_equal(a: Mixture, b: Mixture) {
  require is_canonical(a.parts), is_canonical(b.parts), a.parts.size == b.parts.size
  require every key: Key { detail(a.parts, 0, key) == detail(b.parts, 0, key) }
  claim a == b

  view_a = view_from(a.parts, 0)
  view_b = view_from(b.parts, 0)
  view_has_all(a.parts)
  last = Key { at: min(view_a.size, view_b.size), field: :kind, site: 0 }
  prove detail(a.parts, 0, last) == detail(b.parts, 0, last)
  numbers = range_list(0, a.parts.size)
  places = numbers.map(part => paired(view_a, view_b, part))
  prove every at, part in view_a { places[part] == view_b[at] }
  prove every part in 0..a.parts.size {
    places[part] < b.parts.size and is_renumbered(a.parts[part], b.parts[places[part]], places)
  } by {
    if view_a.find(part) is some(at) { parts_are_copies(a.parts, b.parts, places, at) }
  }

  prove is_copy(a.parts, b.parts, places)
  walk.walks_agree(a.parts, b.parts, places, numbers, numbers, :depth_first)
}

// The part of `other` that's where `part` is in `view`.
spec fn paired(view: [Int], other: [Int], part: Int) -> Size {
  if view.find(part) is some(at) and at < other.size and 0 <= other[at] < 1 << 56 {
    Size(other[at])
  } else {
    0
  }
}
