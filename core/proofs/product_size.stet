// The lemmas that show that parts which end up joined are all in one product.

part of effect

// Each of `members` but the first has a bond from an earlier one.
spec fn is_joined(parts: [Part], members: [Int]) -> Bool {
  members.size > 0
    and members.all_distinct(member => member)
    and (every member in members { 0 <= member < parts.size })
    and every n in 1..members.size { is_reached(parts, members, n) }
}

spec fn is_reached(parts: [Part], members: [Int], n: Int) -> Bool {
  0 <= n < members.size
    and any exit: Exit { exit.at < n and exit.target(parts, members) == members[n] }
}

pub spec data Group { members: List<Int> }

// Parts that no bond leads out of have both ends of a bond, or neither.
pub proof fn bond_is_inside(whole: Mixture, places: [Int], part: Int, site: Int) {
  spec other = walk.neighbor(whole.parts, part, site)

  require walk.is_whole(whole.parts, places), other >= 0

  claim places.has(part) == places.has(other)

  if places.find(part) is some(at) {
    prove not Exit { at, site }.leaves(whole.parts, places, places.size)
  }

  if places.find(other) is some(at) and bond_at(whole.parts, Spot { part, site }) is some(far) {
    prove not Exit { at, site: far.site }.leaves(whole.parts, places, places.size)
  }
}

// No bond leads out of a piece, so it's as large as the least such group that has one of its parts.
pub proof fn piece_is_large(whole: Mixture, pieces: [Mixture], part: Int, size: Int) {
  require is_split(whole.parts, pieces), 0 <= part < whole.parts.size
  require every group: Group {
    if walk.is_whole(whole.parts, group.members) and group.members.has(part) {
      group.members.size >= size
    }
  }

  claim any piece in pieces { piece.parts.size >= size }

  prove every layout: Layout {
    every n, places in layout.places {
      if n < pieces.size
          and is_copy(pieces[n].parts, whole.parts, places)
          and (any place in places { place == part }) {
        pieces[n].parts.size >= size
      }
    }
  } by {
    prove walk.is_whole(whole.parts, Group { members: places }.members)
  }
}

proof fn joined_is_in_one_piece(whole: Mixture, pieces: [Mixture], members: [Int]) {
  require is_split(whole.parts, pieces), is_joined(whole.parts, members)
  claim any piece in pieces { piece.parts.size >= members.size }

  prove every group: Group {
    if walk.is_whole(whole.parts, group.members) and group.members.has(members[0]) {
      group.members.size >= members.size
    }
  } by {
    whole_has_all(whole, group.members, members)
  }

  piece_is_large(whole, pieces, members[0], members.size)
}

proof fn whole_has_all(whole: Mixture, places: [Int], members: [Int]) {
  require is_joined(whole.parts, members),
    places.has(members[0]),
    walk.is_whole(whole.parts, places)
  claim places.size >= members.size

  prove every n in 0..members.size { places.has(members[n]) } by {
    if n > 0 {
      prove is_reached(whole.parts, members, n)
      prove every exit: Exit {
        if exit.at < n and exit.target(whole.parts, members) >= 0 {
          places.has(exit.target(whole.parts, members))
        }
      } by {
        prove places.has(members[exit.at])
        if places.find(members[exit.at]) is some(at) {
          prove not Exit { at, site: exit.site }.leaves(whole.parts, places, places.size)
        }
      }
    }
  }

  pigeonhole(members, member => member, places)
}

// One large product is enough, since the same edits on the same reactants always leave it joined.
pub proof fn large_is_always_large(
  reactants: [List<Part>],
  edits: [Edit],
  made: [Mixture],
  most: Int,
) {
  require yields(reactants, edits, made), any product in made { product.parts.size > most }
  claim is_too_large(reactants, edits, most)

  prove every a: Mixture {
    every b: Mixture {
      if is_side_by_side(reactants, a.parts) and is_side_by_side(reactants, b.parts) { a == b }
    }
  } by {
    side_by_side_is_unique(reactants, a, b)
  }

  prove every before: Mixture {
    every a: Mixture {
      every b: Mixture {
        if is_changed_by(before.parts, edits, a.parts)
            and is_changed_by(before.parts, edits, b.parts) {
          a == b
        }
      }
    }
  } by {
    change_is_unique(before, edits, a, b)
  }

  prove every whole: Mixture {
    every other: List<Mixture> {
      every product in made {
        if is_split(whole.parts, made)
            and is_split(whole.parts, other)
            and is_canonical(product.parts) {
          any piece in other { piece.parts.size >= product.parts.size }
        }
      }
    }
  } by {
    splits_agree(whole, made, other, product)
  }
}

proof fn side_by_side_is_unique(reactants: [List<Part>], a: Mixture, b: Mixture) {
  require is_side_by_side(reactants, a.parts), is_side_by_side(reactants, b.parts)
  claim a == b

  prove every count in 0..=reactants.size {
    every position in 0..min(offset_of(reactants, count), a.parts.size) {
      a.parts[position] == b.parts[position]
    }
  } by {
    if count > 0 and position >= offset_of(reactants, count - 1) {
      offset = offset_of(reactants, count - 1)
      part = reactants[count - 1][position - offset]
      prove is_part_shifted(part, a.parts[position], offset)
        and is_part_shifted(part, b.parts[position], offset)
      prove every index, site in a.parts[position].sites { site == b.parts[position].sites[index] }
    }
  }
}

proof fn change_is_unique(before: Mixture, edits: [Edit], a: Mixture, b: Mixture) {
  require is_changed_by(before.parts, edits, a.parts), is_changed_by(before.parts, edits, b.parts)
  claim a == b

  prove every part in 0..a.parts.size { a.parts[part] == b.parts[part] } by {
    prove every site in 0..a.parts[part].sites.size {
      a.parts[part].sites[site] == b.parts[part].sites[site]
    } by {
      spot = Spot { part, site }
      prove bond_at(a.parts, spot) == bond_at(b.parts, spot)
        and state_at(a.parts, spot) == state_at(b.parts, spot)
    }
  }
}

proof fn splits_agree(whole: Mixture, made: [Mixture], other: [Mixture], product: Mixture) {
  require is_split(whole.parts, made),
    is_split(whole.parts, other),
    made.has(product),
    is_canonical(product.parts)
  claim any piece in other { piece.parts.size >= product.parts.size }

  prove every places: List<Size> {
    if is_copy(product.parts, whole.parts, places) {
      any piece in other { piece.parts.size >= product.parts.size }
    }
  } by {
    joined_is_in_one_piece(whole, other, places)
  }
}
