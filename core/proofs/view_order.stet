// The order that `first_part` puts views in, and the lemmas that show that it's a real order and
// doesn't depend on the numbering.

part of canonical

// What views are compared by, in order. The last is where in the view a bond leads.
pub type Field = kind | site_count | far_site | state | position

// One thing to compare: a field of the part at some position in a view, or of one of its sites.
pub spec data Key { at: Int, field: Field, site: Int }

pub spec fn Key.is_before(self, other: Key) -> Bool {
  @at < other.at or (@at == other.at and @is_earlier_in_part(other))
}

pub spec fn Key.is_earlier_in_part(self, other: Key) -> Bool {
  Int(@field) < Int(other.field) or (@field == other.field and @site < other.site)
}

pub spec fn own_detail(part: Part, field: Field, site: Int) -> Int {
  match field {
    :kind if site == 0 => part.kind
    :site_count if site == 0 => part.sites.size
    :far_site if 0 <= site < part.sites.size => part.sites[site].bond?.site else -1
    :state if 0 <= site < part.sites.size => part.sites[site].state
    else => -1
  }
}

// What the view from `root` has at a key, or -1 if it has nothing.
pub spec fn detail(parts: [Part], root: Int, key: Key) -> Int {
  view = view_from(parts, root)
  if not (0 <= root < parts.size and 0 <= key.at < view.size) { return -1 }
  if key.field is :position {
    return view.find(neighbor(parts, view[key.at], key.site)) else -1
  }

  own_detail(parts[view[key.at]], key.field, key.site)
}

pub spec fn tie_before(parts: [Part], a: Int, b: Int, end: Key) -> Bool {
  every key: Key {
    not key.is_before(end) or detail(parts, a, key) == detail(parts, b, key)
  }
}

// The view from a is the same as the view from b, or is less where they first differ.
pub spec fn is_no_later(parts: [Part], a: Int, b: Int) -> Bool {
  (every key: Key { detail(parts, a, key) == detail(parts, b, key) }) or any key: Key {
    detail(parts, a, key) < detail(parts, b, key) and tie_before(parts, a, b, key)
  }
}

// If a is no later than b, it's no later than anything that b is.
proof fn order_is_transitive(parts: [Part], a: Int, b: Int) {
  claim every c: Int {
    if is_no_later(parts, a, b) and is_no_later(parts, b, c) { is_no_later(parts, a, c) }
  }
}

spec fn are_alike(a: Part, b: Part) -> Bool {
  a.kind == b.kind and a.sites.size == b.sites.size and every index, site in a.sites {
    site.state == b.sites[index].state and site.bond?.site == b.sites[index].bond?.site
  }
}

// Part a is less at some key, and the two are the same before it. The key's `at` doesn't matter.
spec fn is_less_at(a: Part, b: Part, end: Key) -> Bool {
  own_detail(a, end.field, end.site) < own_detail(b, end.field, end.site) and every key: Key {
    if key.is_earlier_in_part(end) {
      own_detail(a, key.field, key.site) == own_detail(b, key.field, key.site)
    }
  }
}

spec fn differ_at(a: Part, b: Part, field: Field, site: Int) -> Bool {
  is_less_at(a, b, Key { at: 0, field, site }) or is_less_at(b, a, Key { at: 0, field, site })
}

spec fn is_less_alone(a: Part, b: Part) -> Bool {
  any key: Key { is_less_at(a, b, key) }
}

// If a is less than b on its own, its view is before b's, before that of any part like b, and
// before all that come after b's.
proof fn alone_decides(parts: [Part], a: Int, b: Int) {
  require 0 <= a < parts.size, 0 <= b < parts.size
  claim if is_less_alone(parts[b], parts[a]) { is_no_later(parts, b, a) }
  claim every c in 0..parts.size {
    if is_less_alone(parts[a], parts[b])
        and (are_alike(parts[c], parts[b]) or is_no_later(parts, b, c)) {
      is_no_later(parts, a, c)
    }
  } by {
    parts_decide(parts, a, c, 0)
    order_is_transitive(parts, a, b)
  }

  parts_decide(parts, a, b, 0)
}

// Two views that tie up to some position are in the order of the parts that are there.
proof fn parts_decide(parts: [Part], a: Int, b: Int, at: Int) {
  require 0 <= a < parts.size, 0 <= b < parts.size
  require 0 <= at < view_from(parts, a).size, at < view_from(parts, b).size
  require tie_before(parts, a, b, Key { at, field: :kind, site: 0 })

  spec part_a = parts[view_from(parts, a)[at]]
  spec part_b = parts[view_from(parts, b)[at]]
  claim if is_less_alone(part_a, part_b) { is_no_later(parts, a, b) }
  claim if is_less_alone(part_b, part_a) { is_no_later(parts, b, a) }
  claim if are_alike(part_a, part_b) {
    tie_before(parts, a, b, Key { at, field: :position, site: 0 })
  }

  prove every end: Key {
    if is_less_at(part_a, part_b, end) or is_less_at(part_b, part_a, end) {
      tie_before(parts, a, b, Key { ..end, at })
    }
  }
}
