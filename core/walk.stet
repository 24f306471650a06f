// What it means to walk through an assembly, for proofs. There's no code here.
//
// A walk's next part depends only on the parts that it has met and on the order of their sites. So
// however an assembly is numbered, a walk from the same part meets the same parts in the same
// order. That's `walks_agree`, and it's why a walk gives a canonical numbering.

import ./mixture { Part, bonds_are_mutual, is_copy }

// Of the bonds that lead to new parts, a breadth-first walk follows the first and a depth-first
// walk follows the last.
pub type Style = breadth_first | depth_first

// The part that a site is bound to, or -1 if there's none.
pub spec fn neighbor(parts: [Part], part: Int, site: Int) -> Int {
  claim -1 <= result < parts.size

  if 0 <= part < parts.size
      and 0 <= site < parts[part].sites.size
      and parts[part].sites[site].bond is some(end)
      and end.part < parts.size {
    end.part
  } else {
    -1
  }
}

// A site of the part at some position in a walk.
pub spec data Exit { at: Int, site: Int }

pub spec fn Exit.is_before(self, other: Exit) -> Bool {
  @at < other.at or (@at == other.at and @site < other.site)
}

pub spec fn Exit.target(self, parts: [Part], order: [Int]) -> Int {
  if 0 <= @at < order.size { neighbor(parts, order[@at], @site) } else { -1 }
}

// It leads from one of a walk's first `count` parts to a part that isn't one of them.
pub spec fn Exit.leaves(self, parts: [Part], order: [Int], count: Int) -> Bool {
  @at < count
    and @target(parts, order) >= 0
    and every n, part in order { n >= count or part != @target(parts, order) }
}

// It's the bond that a walk follows after its first `count` parts.
pub spec fn Exit.is_next(self, parts: [Part], order: [Int], count: Int, style: Style) -> Bool {
  @leaves(parts, order, count) and every other: Exit {
    if other.leaves(parts, order, count) {
      not if style is :breadth_first { other.is_before(self) } else { @is_before(other) }
    }
  }
}

pub spec fn comes_next(parts: [Part], order: [Int], n: Int, style: Style) -> Bool {
  0 < n < order.size and any exit: Exit {
    exit.target(parts, order) == order[n] and exit.is_next(parts, order, n, style)
  }
}

// `order` is a walk from its first part, or the start of one.
pub spec fn is_walk(parts: [Part], order: [Int], style: Style) -> Bool {
  order.size > 0
    and (every part in order { 0 <= part < parts.size })
    and order.all_distinct(part => part)
    and every n in 1..order.size { comes_next(parts, order, n, style) }
}

// No bond leads out of the parts in `order`.
pub spec fn is_whole(parts: [Part], order: [Int]) -> Bool {
  every exit: Exit { not exit.leaves(parts, order, order.size) }
}

// A walk never leaves a set of parts that no bond leads out of.
pub proof fn walk_stays_in(parts: [Part], order: [Int], style: Style, inside: [Int]) {
  require is_walk(parts, order, style), is_whole(parts, inside), inside.has(order[0])
  claim every part in order { inside.has(part) }

  prove every n in 0..order.size { inside.has(order[n]) } by {
    if n > 0 {
      prove every exit: Exit {
        if exit.leaves(parts, order, n) { inside.has(exit.target(parts, order)) }
      } by {
        prove inside.has(order[exit.at])
        if inside.find(order[exit.at]) is some(at) {
          prove not Exit { at, site: exit.site }.leaves(parts, inside, inside.size)
        }
      }
    }
  }
}

// Nor does a walk come into such a set from outside, since each bond leads both ways.
pub proof fn walk_stays_out(parts: [Part], order: [Int], style: Style, others: [Int]) {
  require bonds_are_mutual(parts), is_walk(parts, order, style)
  require is_whole(parts, others), not others.has(order[0])
  claim every part in order { not others.has(part) }

  prove every n in 0..order.size { not others.has(order[n]) } by {
    if n > 0 {
      prove every exit: Exit {
        if exit.leaves(parts, order, n) { not others.has(exit.target(parts, order)) }
      } by {
        prove not others.has(order[exit.at])
        if others.find(exit.target(parts, order)) is some(at)
            and parts[order[exit.at]].sites[exit.site].bond is some(far) {
          prove not Exit { at, site: far.site }.leaves(parts, others, others.size)
        }
      }
    }
  }
}

pub proof fn wholes_join(parts: [Part], a: [Int], b: [Int]) {
  require is_whole(parts, a), is_whole(parts, b)
  claim is_whole(parts, a + b)

  prove every exit: Exit { not exit.leaves(parts, a + b, a.size + b.size) } by {
    prove not Exit { ..exit, at: exit.at - a.size }.leaves(parts, b, b.size)
  }
}

// The first `count` parts of `order` are copies of those of `original`.
pub spec fn is_copy_of_walk(order: [Int], original: [Int], places: [Size], count: Int) -> Bool {
  count <= order.size and count <= original.size and every n in 0..count {
    0 <= order[n] < places.size and places[order[n]] == original[n]
  }
}

pub proof fn exits_agree(
  piece: [Part],
  whole: [Part],
  places: [Size],
  order: [Int],
  original: [Int],
  count: Int,
  exit: Exit,
) {
  require is_copy(piece, whole, places), is_copy_of_walk(order, original, places, count)
  claim exit.leaves(piece, order, count) == exit.leaves(whole, original, count)
  claim if exit.leaves(piece, order, count) {
    places[exit.target(piece, order)] == exit.target(whole, original)
  }
}

// Two whole walks from the same part are the same, whatever the numbering.
pub proof fn walks_agree(
  piece: [Part],
  whole: [Part],
  places: [Size],
  order: [Int],
  original: [Int],
  style: Style,
) {
  require is_copy(piece, whole, places),
    is_walk(piece, order, style),
    is_walk(whole, original, style)
  require is_whole(piece, order), is_whole(whole, original), places[order[0]] == original[0]
  claim order.size == original.size and is_copy_of_walk(order, original, places, order.size)

  shorter = min(order.size, original.size)
  prove every count in 1..=shorter { is_copy_of_walk(order, original, places, count) } by {
    if count > 1 {
      next_parts_agree(piece, whole, places, order, original, style, count - 1)
    }
  }

  prove every exit: Exit {
    exit.leaves(piece, order, shorter) == exit.leaves(whole, original, shorter)
  } by {
    exits_agree(piece, whole, places, order, original, shorter, exit)
  }
}

proof fn next_parts_agree(
  piece: [Part],
  whole: [Part],
  places: [Size],
  order: [Int],
  original: [Int],
  style: Style,
  n: Int,
) {
  require is_copy(piece, whole, places), is_copy_of_walk(order, original, places, n)
  require comes_next(piece, order, n, style), comes_next(whole, original, n, style)
  claim is_copy_of_walk(order, original, places, n + 1)
}
