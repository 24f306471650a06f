// The order that `first_part` puts views in, and the lemmas that show that it's a real order and
// doesn't depend on the numbering.

part of canonical

// All the parts of an assembly, in the order that a breadth-first walk from `root` meets them.
pub spec fn view_from(parts: [Part], root: Int) -> [Int] {
  opaque

  claim if 0 <= root < parts.size {
    is_walk(parts, result, :breadth_first) and is_whole(parts, result) and result[0] == root
  } by {
    if 0 <= root < parts.size { walk_finishes(parts, [root]) }
  }

  finished(parts, [root])
}

spec fn finished(parts: [Part], order: [Int]) -> [Int] {
  decreases parts.size - order.size

  if order.size >= parts.size { return order }
  exit = first_exit(parts, order) else return order
  finished(parts, order + [exit.target(parts, order)])
}

spec fn first_exit(parts: [Part], order: [Int]) -> Exit? {
  claim if result is some(exit) {
    exit.is_next(parts, order, order.size, :breadth_first)
  } else {
    is_whole(parts, order)
  }

  for at, part in order {
    invariant has_passed(parts, order, Exit { at, site: 0 })

    if not 0 <= part < parts.size { continue }
    for site in 0..parts[part].sites.size {
      invariant has_passed(parts, order, Exit { at, site })

      exit = Exit { at, site }
      if exit.leaves(parts, order, order.size) { return exit }
    }
  }

  none
}

// No bond before `exit` leads to a part that the walk hasn't met.
spec fn has_passed(parts: [Part], order: [Int], exit: Exit) -> Bool {
  every other: Exit {
    not (other.is_before(exit) and other.leaves(parts, order, order.size))
  }
}

proof fn walk_finishes(parts: [Part], order: [Int]) {
  require is_walk(parts, order, :breadth_first)
  decreases parts.size - order.size
  claim is_walk(parts, finished(parts, order), :breadth_first)
  claim is_whole(parts, finished(parts, order)) and finished(parts, order)[0] == order[0]

  if order.size >= parts.size {
    prove every exit: Exit { not exit.leaves(parts, order, order.size) } by {
      if exit.leaves(parts, order, order.size) {
        pigeonhole_in_range(order + [exit.target(parts, order)], part => part, 0, parts.size)
      }
    }
  }

  if order.size < parts.size and first_exit(parts, order) is some(exit) {
    walk_finishes(parts, order + [exit.target(parts, order)])
  }
}

// `order` is the start of the view from `root`, and has followed each bond before `exit`.
spec fn has_viewed(parts: [Part], root: Int, order: [Int], exit: Exit) -> Bool {
  0 <= root < parts.size
    and 0 < order.size <= view_from(parts, root).size
    and (every n, part in order { view_from(parts, root)[n] == part })
    and has_passed(parts, order, exit)
}

// Meeting the part that the next bond leads to keeps `order` the start of the view.
proof fn view_goes_on(parts: [Part], root: Int, order: [Int], longer: [Int], exit: Exit) {
  require has_viewed(parts, root, order, exit), 0 <= exit.at < order.size
  require longer
    == if exit.target(parts, order) < 0 or order.has(exit.target(parts, order)) {
      order
    } else {
      order + [exit.target(parts, order)]
    }

  claim has_viewed(parts, root, longer, Exit { at: exit.at, site: exit.site + 1 })
}

proof fn view_ends(parts: [Part], root: Int, order: [Int]) {
  require has_viewed(parts, root, order, Exit { at: order.size, site: 0 })
  claim order == view_from(parts, root)

  view = view_from(parts, root)
  prove every other: Exit {
    if other.leaves(parts, view, order.size) { other.leaves(parts, order, order.size) }
  }
}

// What views are compared by, in order. The last is where in the view a bond leads.
pub type Field = kind | site_count | far_site | state | position

// One thing to compare: a field of the part at some position in a view, or of one of its sites.
pub spec data Key { at: Int, field: Field, site: Int }

pub spec fn Key.is_before(self, other: Key) -> Bool {
  @at < other.at or (@at == other.at and @is_earlier_in_part(other))
}

pub spec fn Key.is_earlier_in_part(self, other: Key) -> Bool {
  Int(@field) < Int(other.field) or (@field == other.field and @site < other.site)
}

pub spec fn own_detail(part: Part, field: Field, site: Int) -> Int {
  match field {
    :kind if site == 0 => part.kind
    :site_count if site == 0 => part.sites.size
    :far_site if 0 <= site < part.sites.size => part.sites[site].bond?.site else -1
    :state if 0 <= site < part.sites.size => part.sites[site].state
    else => -1
  }
}

// What the view from `root` has at a key, or -1 if it has nothing.
pub spec fn detail(parts: [Part], root: Int, key: Key) -> Int {
  view = view_from(parts, root)
  if not (0 <= root < parts.size and 0 <= key.at < view.size) { return -1 }
  if key.field is :position {
    return view.find(neighbor(parts, view[key.at], key.site)) else -1
  }

  own_detail(parts[view[key.at]], key.field, key.site)
}

pub spec fn tie_before(parts: [Part], a: Int, b: Int, end: Key) -> Bool {
  every key: Key {
    not key.is_before(end) or detail(parts, a, key) == detail(parts, b, key)
  }
}

// The view from a is the same as the view from b, or is less where they first differ.
pub spec fn is_no_later(parts: [Part], a: Int, b: Int) -> Bool {
  (every key: Key { detail(parts, a, key) == detail(parts, b, key) }) or any key: Key {
    detail(parts, a, key) < detail(parts, b, key) and tie_before(parts, a, b, key)
  }
}

proof fn order_is_transitive(parts: [Part], a: Int, b: Int, c: Int) {
  claim if is_no_later(parts, a, b) and is_no_later(parts, b, c) { is_no_later(parts, a, c) }
}

spec fn are_alike(a: Part, b: Part) -> Bool {
  a.kind == b.kind and a.sites.size == b.sites.size and every index, site in a.sites {
    site.state == b.sites[index].state and site.bond?.site == b.sites[index].bond?.site
  }
}

// Part a is less at some key, and the two are the same before it. The key's `at` doesn't matter.
spec fn is_less_at(a: Part, b: Part, end: Key) -> Bool {
  own_detail(a, end.field, end.site) < own_detail(b, end.field, end.site) and every key: Key {
    if key.is_earlier_in_part(end) {
      own_detail(a, key.field, key.site) == own_detail(b, key.field, key.site)
    }
  }
}

spec fn differ_at(a: Part, b: Part, field: Field, site: Int) -> Bool {
  is_less_at(a, b, Key { at: 0, field, site }) or is_less_at(b, a, Key { at: 0, field, site })
}

spec fn is_less_alone(a: Part, b: Part) -> Bool {
  any key: Key { is_less_at(a, b, key) }
}

// Two views that tie up to some position are in the order of the parts that are there.
proof fn parts_decide(parts: [Part], a: Int, b: Int, at: Int) {
  require 0 <= a < parts.size, 0 <= b < parts.size
  require 0 <= at < view_from(parts, a).size, at < view_from(parts, b).size
  require tie_before(parts, a, b, Key { at, field: :kind, site: 0 })

  spec part_a = parts[view_from(parts, a)[at]]
  spec part_b = parts[view_from(parts, b)[at]]
  claim if is_less_alone(part_a, part_b) { is_no_later(parts, a, b) }
  claim if is_less_alone(part_b, part_a) { is_no_later(parts, b, a) }
  claim if are_alike(part_a, part_b) {
    tie_before(parts, a, b, Key { at, field: :position, site: 0 })
  }

  prove every end: Key {
    if is_less_at(part_a, part_b, end) or is_less_at(part_b, part_a, end) {
      tie_before(parts, a, b, Key { ..end, at })
    }
  }
}
