// The terms and the lemmas that show that the search for a pattern finds just its matches.

part of pattern

// Each part that's placed has a position of its own, which passes its test.
spec fn Pattern.is_seating(self, parts: [Part], seats: [Size?]) -> Bool {
  seats.size == @parts.size
    and (every part, seat in seats {
      if seat is some(position) {
        position < parts.size and @parts[part].is_met_by(parts[position])
      }
    })
    and are_apart(seats)
}

spec fn are_apart(seats: [Size?]) -> Bool {
  every a in 0..seats.size {
    every b in 0..seats.size { a == b or seats[a] is none or seats[a] != seats[b] }
  }
}

// The labeled bonds of a part's first few sites lead to parts that are in place, or waiting to be.
spec fn Pattern.has_followed(
  self,
  parts: [Part],
  placement: [Size?],
  pending: [(Size, Size)],
  part: Int,
  site_count: Int,
) -> Bool {
  require @is_seating(parts, placement), 0 <= part < @parts.size

  every index, site in @parts[part].sites {
    if index < site_count and placement[part] is some(position) and site.bond is :to(wanted) {
      parts[position].sites[index].bond is some(end)
        and ((wanted.part < placement.size and placement[wanted.part] == end.part)
          or pending.has((wanted.part, end.part)))
    }
  }
}

spec fn Pattern.fits_so_far(self, parts: [Part], placement: [Size?]) -> Bool {
  @is_seating(parts, placement)
    and every part, test in @parts { @has_followed(parts, placement, [], part, test.sites.size) }
}

// No part that was placed has moved.
spec fn is_kept(before: [Size?], after: [Size?]) -> Bool {
  before.size == after.size and every part, seat in before { seat is none or after[part] == seat }
}

spec fn agrees(placement: [Size?], positions: [Size]) -> Bool {
  placement.size == positions.size
    and every part, seat in placement { seat is none or seat == positions[part] }
}

// `positions` is a match that a placement can grow into.
spec fn Pattern.finishes(self, parts: [Part], placement: [Size?], positions: [Size]) -> Bool {
  @is_found_at(parts, positions) and agrees(placement, positions)
}

// The same, apart from where the bonds lead.
spec fn Pattern.seats_all(self, parts: [Part], placement: [Size?], positions: [Size]) -> Bool {
  agrees(placement, positions) and @are_seats(parts, positions)
}

// Each part has a position of its own, which passes its test.
spec fn Pattern.are_seats(self, parts: [Part], positions: [Size]) -> Bool {
  positions.size == @parts.size
    and positions.all_distinct(position => position)
    and every part, position in positions {
      position < parts.size and @parts[part].is_met_by(parts[position])
    }
}

// One of `found` stands for `positions`, since it has the same parts acted on.
spec fn Pattern.is_covered(self, found: [List<Size>], positions: [Size]) -> Bool {
  any listed in found { @acts_alike(listed, positions) }
}

spec fn marks_taken(is_taken: [Bool], placement: [Size?], part_count: Int) -> Bool {
  is_taken.size == part_count
    and (every seat in placement {
      if seat is some(position) { position < part_count and is_taken[position] }
    })
    and every position in 0..part_count {
      if is_taken[position] {
        any seat in placement { seat is some(held) and held == position }
      }
    }
}

spec fn is_footprint(footprint: Footprint, placement: [Size?], part_count: Int) -> Bool {
  footprint.is_placed.size == placement.size
    and (every part, seat in placement { footprint.is_placed[part] == (seat is not none) })
    and marks_taken(footprint.is_taken, placement, part_count)
}

// The parts that aren't placed are all at positions that aren't taken.
spec fn avoids(footprint: Footprint, positions: [Size]) -> Bool {
  every part, position in positions {
    footprint.is_placed.get(part) == true or footprint.is_taken.get(position) == false
  }
}

spec fn Pattern.is_dead_end(self, parts: [Part], footprint: Footprint) -> Bool {
  every positions: List<Size> {
    not (@is_found_at(parts, positions) and avoids(footprint, positions))
  }
}

// No labeled bond joins a placed part to one that's left, so any match that avoids the footprint
// could be combined with the placement.
proof fn footprint_is_dead_end(
  pattern: Pattern,
  parts: [Part],
  placement: Placement,
  footprint: Footprint,
) {
  require pattern.has_mutual_bonds(), pattern.fits_so_far(parts, placement)
  require is_footprint(footprint, placement, parts.size)
  require every positions: List<Size> { not pattern.finishes(parts, placement, positions) }
  claim pattern.is_dead_end(parts, footprint)

  prove every positions: List<Size> {
    if pattern.is_found_at(parts, positions) { not avoids(footprint, positions) }
  } by {
    if avoids(footprint, positions) {
      combined = range_list(0, positions.size).map(part => placement[part] else positions[part])
      prove agrees(placement, combined)
      prove combined.all_distinct(position => position)
      prove every part, test in pattern.parts {
        every site in test.sites {
          if site.bond is :to(far) { (placement[part] is none) == (placement[far.part] is none) }
        }
      }

      prove pattern.finishes(parts, placement, combined)
    }
  }
}
