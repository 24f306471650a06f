// The terms and the lemmas that show that a View is always the start of the whole view.

part of views

// All the parts of an assembly, in the order that a breadth-first walk from `root` meets them.
pub spec fn view_from(parts: [Part], root: Int) -> [Int] {
  opaque

  claim if 0 <= root < parts.size {
    is_walk(parts, result, :breadth_first) and is_whole(parts, result) and result[0] == root
  } by {
    if 0 <= root < parts.size { walk_finishes(parts, [root]) }
  }

  finished(parts, [root])
}

spec fn finished(parts: [Part], order: [Int]) -> [Int] {
  decreases parts.size - order.size

  if order.size >= parts.size { return order }
  exit = first_exit(parts, order) else return order
  finished(parts, order + [exit.target(parts, order)])
}

spec fn first_exit(parts: [Part], order: [Int]) -> Exit? {
  claim if result is some(exit) {
    exit.is_next(parts, order, order.size, :breadth_first)
  } else {
    is_whole(parts, order)
  }

  for at, part in order {
    invariant has_passed(parts, order, Exit { at, site: 0 })

    if not 0 <= part < parts.size { continue }
    for site in 0..parts[part].sites.size {
      invariant has_passed(parts, order, Exit { at, site })

      exit = Exit { at, site }
      if exit.leaves(parts, order, order.size) { return exit }
    }
  }

  none
}

// No bond before `exit` leads to a part that the walk hasn't met.
pub spec fn has_passed(parts: [Part], order: [Int], exit: Exit) -> Bool {
  every other: Exit {
    not (other.is_before(exit) and other.leaves(parts, order, order.size))
  }
}

proof fn walk_finishes(parts: [Part], order: [Int]) {
  require is_walk(parts, order, :breadth_first)
  decreases parts.size - order.size
  claim is_walk(parts, finished(parts, order), :breadth_first)
  claim is_whole(parts, finished(parts, order)) and finished(parts, order)[0] == order[0]

  if order.size >= parts.size {
    prove every exit: Exit { not exit.leaves(parts, order, order.size) } by {
      if exit.leaves(parts, order, order.size) {
        pigeonhole_in_range(order + [exit.target(parts, order)], part => part, 0, parts.size)
      }
    }
  }

  if order.size < parts.size and first_exit(parts, order) is some(exit) {
    walk_finishes(parts, order + [exit.target(parts, order)])
  }
}

// `order` is the start of the view from `root`, and has followed each bond before `exit`.
pub spec fn has_viewed(parts: [Part], root: Int, order: [Int], exit: Exit) -> Bool {
  0 <= root < parts.size
    and 0 < order.size <= view_from(parts, root).size
    and (every n, part in order { view_from(parts, root)[n] == part })
    and has_passed(parts, order, exit)
}

// Meeting the part that the next bond leads to keeps `order` the start of the view.
pub proof fn view_goes_on(parts: [Part], root: Int, order: [Int], longer: [Int], exit: Exit) {
  require has_viewed(parts, root, order, exit), 0 <= exit.at < order.size
  require longer
    == if exit.target(parts, order) < 0 or order.has(exit.target(parts, order)) {
      order
    } else {
      order + [exit.target(parts, order)]
    }

  claim has_viewed(parts, root, longer, Exit { at: exit.at, site: exit.site + 1 })
}

pub proof fn view_ends(parts: [Part], root: Int, order: [Int]) {
  require has_viewed(parts, root, order, Exit { at: order.size, site: 0 })
  claim order == view_from(parts, root)

  view = view_from(parts, root)
  prove every other: Exit {
    if other.leaves(parts, view, order.size) { other.leaves(parts, order, order.size) }
  }
}
