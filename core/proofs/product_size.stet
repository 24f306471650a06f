// The lemmas that show that parts which end up joined are all in one product.

part of effect

// Each of `members` but the first has a bond from an earlier one.
pub spec fn is_joined(parts: [Part], members: [Int]) -> Bool {
  members.size > 0
    and members.all_distinct(member => member)
    and (every member in members { 0 <= member < parts.size })
    and every n in 1..members.size { is_reached(parts, members, n) }
}

pub spec fn is_reached(parts: [Part], members: [Int], n: Int) -> Bool {
  0 <= n < members.size
    and any exit: Exit { exit.at < n and exit.target(parts, members) == members[n] }
}

pub proof fn joined_is_in_one_piece(whole: Mixture, pieces: [Mixture], members: [Int]) {
  require is_split(whole.parts, pieces), is_joined(whole.parts, members)
  claim any piece in pieces { piece.parts.size >= members.size }

  prove every layout: Layout {
    every n, places in layout.places {
      if n < pieces.size
          and is_copy(pieces[n].parts, whole.parts, places)
          and (any place in places { place == members[0] }) {
        pieces[n].parts.size >= members.size
      }
    }
  } by {
    closed_has_all(whole, places, members)
  }

  prove every layout: Layout {
    if are_separate_copies(pieces, whole.parts, layout.places)
        and is_laid_out(layout.places, members[0]) {
      any piece in pieces { piece.parts.size >= members.size }
    }
  }
}

proof fn closed_has_all(whole: Mixture, places: [Int], members: [Int]) {
  require is_joined(whole.parts, members),
    places.has(members[0]),
    walk.is_whole(whole.parts, places)
  claim places.size >= members.size

  prove every n in 0..members.size { places.has(members[n]) } by {
    if n > 0 {
      prove is_reached(whole.parts, members, n)
      prove every exit: Exit {
        if exit.at < n and exit.target(whole.parts, members) >= 0 {
          places.has(exit.target(whole.parts, members))
        }
      } by {
        prove places.has(members[exit.at])
        if places.find(members[exit.at]) is some(at) {
          prove not Exit { at, site: exit.site }.leaves(whole.parts, places, places.size)
        }
      }
    }
  }

  pigeonhole(members, member => member, places)
}

// One large product is enough, since the same steps on the same reactants always leave it joined.
pub proof fn large_is_always_large(
  reactants: [List<Part>],
  steps: [Step],
  made: [Mixture],
  most: Int,
) {
  require yields(reactants, steps, made), any product in made { product.parts.size > most }
  claim is_too_large(reactants, steps, most)

  prove every a: Mixture {
    every b: Mixture {
      if is_side_by_side(reactants, a.parts) and is_side_by_side(reactants, b.parts) { a == b }
    }
  } by {
    side_by_side_is_unique(reactants, a, b)
  }

  prove every before: Mixture {
    every a: Mixture {
      every b: Mixture {
        if is_changed_by(before.parts, steps, a.parts)
            and is_changed_by(before.parts, steps, b.parts) {
          a == b
        }
      }
    }
  } by {
    change_is_unique(before, steps, a, b)
  }

  prove every whole: Mixture {
    every other: List<Mixture> {
      every product in made {
        if is_split(whole.parts, made)
            and is_split(whole.parts, other)
            and is_canonical(product.parts) {
          any piece in other { piece.parts.size >= product.parts.size }
        }
      }
    }
  } by {
    splits_agree(whole, made, other, product)
  }
}

proof fn side_by_side_is_unique(reactants: [List<Part>], a: Mixture, b: Mixture) {
  require is_side_by_side(reactants, a.parts), is_side_by_side(reactants, b.parts)
  claim a == b

  prove every count in 0..=reactants.size {
    every position in 0..min(offset_of(reactants, count), a.parts.size) {
      a.parts[position] == b.parts[position]
    }
  } by {
    if count > 0 and position >= offset_of(reactants, count - 1) {
      offset = offset_of(reactants, count - 1)
      part = reactants[count - 1][position - offset]
      prove is_part_shifted(part, a.parts[position], offset)
        and is_part_shifted(part, b.parts[position], offset)
      prove every index, site in a.parts[position].sites { site == b.parts[position].sites[index] }
    }
  }
}

proof fn change_is_unique(before: Mixture, steps: [Step], a: Mixture, b: Mixture) {
  require is_changed_by(before.parts, steps, a.parts), is_changed_by(before.parts, steps, b.parts)
  claim a == b

  prove every part in 0..a.parts.size { a.parts[part] == b.parts[part] } by {
    prove every site in 0..a.parts[part].sites.size {
      a.parts[part].sites[site] == b.parts[part].sites[site]
    } by {
      spot = Spot { part, site }
      prove bond_at(a.parts, spot) == bond_at(b.parts, spot)
        and state_at(a.parts, spot) == state_at(b.parts, spot)
    }
  }
}

proof fn splits_agree(whole: Mixture, made: [Mixture], other: [Mixture], product: Mixture) {
  require is_split(whole.parts, made),
    is_split(whole.parts, other),
    made.has(product),
    is_canonical(product.parts)
  claim any piece in other { piece.parts.size >= product.parts.size }

  prove every places: List<Size> {
    if is_copy(product.parts, whole.parts, places) {
      any piece in other { piece.parts.size >= product.parts.size }
    }
  } by {
    joined_is_in_one_piece(whole, other, places)
  }
}

pub proof fn linked_are_joined(parts: [Part], first: [Int], second: [Int], site: Int) {
  require is_joined(parts, first),
    is_joined(parts, second),
    every member in first { not second.has(member) }
  require walk.neighbor(parts, first[0], site) == second[0]
  claim is_joined(parts, first + second)

  both = first + second
  prove Exit { at: 0, site }.target(parts, both) == both[first.size]
  prove every n in 1..both.size { is_reached(parts, both, n) } by {
    if n > first.size {
      prove every exit: Exit {
        if exit.at < n - first.size and exit.target(parts, second) == both[n] {
          is_reached(parts, both, n)
        }
      } by {
        prove Exit { ..exit, at: exit.at + first.size }.target(parts, both) == both[n]
      }
    }
  }
}
