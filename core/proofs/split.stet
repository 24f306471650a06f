// The terms and the lemmas that show that `split` gives each part one number, in its own assembly,
// and that it numbers each assembly by a depth-first walk.

part of mixture

// No bond leads from a numbered part to one that has no number yet.
spec fn is_numbered_whole(parts: [Part], numbers: [Size?]) -> Bool {
  every position, part in parts {
    every site in part.sites {
      if site.bond is some(end) and numbers.get(position) is some(some(_)) {
        numbers.get(end.part) is some(some(_))
      }
    }
  }
}

// The parts in `order` had no number and now have their positions in it, and no others changed.
spec fn was_numbered(order: [Size], before: [Size?], after: [Size?]) -> Bool {
  before.size == after.size
    and (every index, part in order {
      part < after.size and before[part] is none and after[part] == index
    })
    and every part, number in after {
      number == before[part]
        or (number is some(index) and index < order.size and order[index] == part)
    }
}

spec fn is_of_kind(parts: [Part], position: Int, kind: Size) -> Bool {
  0 <= position < parts.size and parts[position].kind == kind
}

// How many of the parts in `order` are of a kind.
spec fn count_listed(parts: [Part], order: [Size], kind: Size) -> Int {
  order.count(position => is_of_kind(parts, position, kind))
}

// How many of the parts that have a number are of a kind.
spec fn count_numbered(parts: [Part], numbers: [Size?], kind: Size) -> Int {
  range_list(0, numbers.size).count(position => is_counted(parts, numbers, position, kind))
}

proof fn one_more_numbered(parts: [Part], before: [Size?], after: [Size?], part: Size, kind: Size) {
  require before.size == after.size,
    part < before.size,
    before[part] is none,
    after[part] is not none
  require every other in 0..before.size { other == part or before[other] == after[other] }
  claim count_numbered(parts, after, kind)
    == count_numbered(parts, before, kind) + Int(is_of_kind(parts, part, kind))

  count_differs_at(
    range_list(0, after.size),
    part,
    position => is_counted(parts, before, position, kind),
    position => is_counted(parts, after, position, kind),
  )
}

spec fn is_counted(parts: [Part], numbers: [Size?], position: Int, kind: Size) -> Bool {
  numbers.get(position) is some(some(_)) and is_of_kind(parts, position, kind)
}

// The parts that have a number are those that are in a piece.
spec fn are_laid_out(places: [List<Size>], numbers: [Size?]) -> Bool {
  every position, number in numbers { (number is not none) == is_laid_out(places, position) }
}

proof fn layout_grows(
  parts: [Part],
  pieces: [Mixture],
  places: [List<Size>],
  piece: Mixture,
  order: List<Size>,
  before: [Size?],
  after: [Size?],
) {
  require are_separate_copies(pieces, parts, places), are_laid_out(places, before)
  require is_copy(piece.parts, parts, order), was_numbered(order, before, after)
  claim are_separate_copies(pieces + [piece], parts, places + [order])
  claim are_laid_out(places + [order], after)
}

// An assembly is numbered all at once, so if one part has no number, none that it reaches has.
proof fn view_is_unnumbered(parts: [Part], numbers: [Size?], member: Size) {
  require bonds_are_mutual(parts), is_numbered_whole(parts, numbers), numbers.size == parts.size
  require member < parts.size, numbers[member] is none
  claim every part in views.view_from(parts, member) { numbers[part] is none }

  rest = range_list(0, parts.size).filter(part => numbers[part] is none)
  prove every part in 0..parts.size {
    if numbers[part] is none { rest.has(part) }
  }

  prove every exit: Exit { not exit.leaves(parts, rest, rest.size) } by {
    if exit.target(parts, rest) >= 0 {
      neighbor_is_unnumbered(parts, numbers, rest[exit.at], exit.site)
    }
  }

  walk.walk_stays_in(parts, views.view_from(parts, member), :breadth_first, rest)
}

proof fn neighbor_is_unnumbered(parts: [Part], numbers: [Size?], part: Int, site: Int) {
  require bonds_are_mutual(parts), is_numbered_whole(parts, numbers), numbers.size == parts.size
  require walk.neighbor(parts, part, site) >= 0, numbers[part] is none
  claim numbers[walk.neighbor(parts, part, site)] is none
}

// The bond that each of a depth-first walk's pending parts was reached by.
spec data Trail { exits: List<Exit> }

// The exits are in order, and have every bond before `end` that leads to a new part.
spec fn is_trail(parts: [Part], order: [Int], exits: [Exit], pending: [Size], end: Exit) -> Bool {
  opaque

  exits.size == pending.size
    and (every n, exit in exits {
      exit.target(parts, order) == pending[n]
        and exit.is_before(end)
        and every earlier in 0..n { exits[earlier].is_before(exit) }
    })
    and every exit: Exit {
      not (exit.is_before(end) and exit.leaves(parts, order, order.size)) or exits.has(exit)
    }
}

// The last pending part has been met already, or else it's the walk's next.
proof fn trail_is_popped(
  parts: [Part],
  order: [Size],
  exits: [Exit],
  pending: [Size],
  part: Size,
  before: [Size?],
  numbers: [Size?],
) {
  spec end = Exit { at: order.size, site: 0 }

  require bonds_are_mutual(parts), is_numbered_whole(parts, before), before.size == parts.size
  require was_numbered(order, before, numbers), is_walk(parts, order, :depth_first)
  require is_trail(parts, order, exits, pending + [part], end)

  claim exits.size > 0 and part < numbers.size
  claim if numbers[part] is none {
    is_walk(parts, order + [part], :depth_first)
      and is_trail(parts, order + [part], exits[..exits.size - 1], pending, end)
  } else {
    is_trail(parts, order, exits[..exits.size - 1], pending, end)
  }
}

proof fn trail_is_pushed(parts: [Part], order: [Int], exits: [Exit], pending: [Size], exit: Exit) {
  spec next = Exit { at: exit.at, site: exit.site + 1 }

  require bonds_are_mutual(parts), is_trail(parts, order, exits, pending, exit)
  require 0 <= exit.at < order.size,
    0 <= order[exit.at] < parts.size,
    0 <= exit.site < parts[order[exit.at]].sites.size

  claim if parts[order[exit.at]].sites[exit.site].bond is some(end) {
    is_trail(parts, order, exits + [exit], pending + [end.part], next)
  } else {
    is_trail(parts, order, exits, pending, next)
  }
}
