// The terms and the lemmas that show that the search for a pattern finds just its matches.

part of pattern

// Each part that's placed has a position of its own, which passes its test.
spec fn Pattern.is_seating(self, parts: [Part], seats: [Size?]) -> Bool {
  seats.size == @parts.size
    and (every part, seat in seats {
      if seat is some(position) {
        position < parts.size and @parts[part].is_met_by(parts[position])
      }
    })
    and every a in 0..seats.size {
      every b in 0..seats.size { a == b or seats[a] is none or seats[a] != seats[b] }
    }
}

// The labeled bonds of a part's first few sites lead to parts that are in place, or waiting to be.
spec fn Pattern.has_followed(
  self,
  parts: [Part],
  placement: [Size?],
  pending: [(Size, Size)],
  part: Int,
  site_count: Int,
) -> Bool {
  require @is_seating(parts, placement), 0 <= part < @parts.size

  every index, site in @parts[part].sites {
    if index < site_count and placement[part] is some(position) and site.bond is :to(wanted) {
      parts[position].sites[index].bond is some(end)
        and ((wanted.part < placement.size and placement[wanted.part] == end.part)
          or pending.has((wanted.part, end.part)))
    }
  }
}

spec fn Pattern.fits_so_far(self, parts: [Part], placement: [Size?]) -> Bool {
  @is_seating(parts, placement)
    and every part, test in @parts { @has_followed(parts, placement, [], part, test.sites.size) }
}

// No part that was placed has moved.
spec fn is_kept(before: [Size?], after: [Size?]) -> Bool {
  before.size == after.size and every part, seat in before { seat is none or after[part] == seat }
}

spec fn agrees(placement: [Size?], positions: [Size]) -> Bool {
  placement.size == positions.size
    and every part, seat in placement { seat is none or seat == positions[part] }
}

// `positions` is a match that a placement can grow into.
spec fn Pattern.finishes(self, parts: [Part], placement: [Size?], positions: [Size]) -> Bool {
  @is_found_at(parts, positions) and agrees(placement, positions)
}

// The same, apart from where the bonds lead.
spec fn Pattern.seats_all(self, parts: [Part], placement: [Size?], positions: [Size]) -> Bool {
  positions.size == @parts.size and agrees(placement, positions) and @are_seats(parts, positions)
}

// Each of the first few parts has a position of its own, which passes its test.
spec fn Pattern.are_seats(self, parts: [Part], positions: [Size]) -> Bool {
  positions.size <= @parts.size
    and positions.all_distinct(position => position)
    and every part, position in positions {
      position < parts.size and @parts[part].is_met_by(parts[position])
    }
}

spec fn Pattern.is_listed(self, found: [List<Size>], positions: [Size]) -> Bool {
  any listed in found { @acts_alike(listed, positions) }
}

spec fn marks_taken(is_taken: [Bool], placement: [Size?], part_count: Int) -> Bool {
  is_taken.size == part_count
    and (every seat in placement {
      if seat is some(position) { position < part_count and is_taken[position] }
    })
    and every position in 0..part_count {
      if is_taken[position] {
        any seat in placement { seat is some(held) and held == position }
      }
    }
}

spec fn is_footprint(footprint: Footprint, placement: [Size?], part_count: Int) -> Bool {
  footprint.is_placed.size == placement.size
    and (every part, seat in placement { footprint.is_placed[part] == (seat is not none) })
    and marks_taken(footprint.is_taken, placement, part_count)
}

// The parts that aren't placed are all at positions that aren't taken.
spec fn avoids(footprint: Footprint, positions: [Size]) -> Bool {
  every part, position in positions {
    footprint.is_placed.get(part) == true or footprint.is_taken.get(position) == false
  }
}

spec fn Pattern.is_dead_end(self, parts: [Part], footprint: Footprint) -> Bool {
  every positions: List<Size> {
    not (@is_found_at(parts, positions) and avoids(footprint, positions))
  }
}

// No labeled bond joins a placed part to one that's left, so any match that avoids the footprint
// could be combined with the placement.
proof fn footprint_is_dead_end(
  pattern: Pattern,
  parts: [Part],
  placement: Placement,
  footprint: Footprint,
) {
  require pattern.has_mutual_bonds(), pattern.fits_so_far(parts, placement)
  require is_footprint(footprint, placement, parts.size)
  require every positions: List<Size> { not pattern.finishes(parts, placement, positions) }
  claim pattern.is_dead_end(parts, footprint)

  prove every positions: List<Size> {
    if pattern.is_found_at(parts, positions) { not avoids(footprint, positions) }
  } by {
    if avoids(footprint, positions) {
      combined = range_list(0, positions.size).map(part => placement[part] else positions[part])
      prove agrees(placement, combined)
      prove combined.all_distinct(position => position)
      prove every part, test in pattern.parts {
        every site in test.sites {
          if site.bond is :to(far) { (placement[part] is none) == (placement[far.part] is none) }
        }
      }

      prove pattern.finishes(parts, placement, combined)
    }
  }
}

spec fn only_marked(before: [Bool], after: [Bool]) -> Bool {
  before.size == after.size
    and every position, was_marked in before { not was_marked or after[position] }
}

// `part` has a new seat. Any other that changed has moved too, and only untried seats were used.
spec fn has_moved(before: [Size?], after: [Size?], part: Size, was_tried: [Bool]) -> Bool {
  before.size == after.size
    and (part < after.size and is_untried(after[part], was_tried))
    and every other, seat in before {
      other == part
        or after[other] == seat
        or (is_untried(seat, was_tried) and is_untried(after[other], was_tried))
    }
}

spec fn is_untried(seat: Size?, is_tried: [Bool]) -> Bool {
  seat is some(position) and position < is_tried.size and not is_tried[position]
}

spec fn Pattern.has_tried_all(self, parts: [Part], part: Int, is_tried: [Bool]) -> Bool {
  0 <= part < @parts.size and @parts[part].is_stuck(parts, is_tried)
}

spec fn PartTest.is_stuck(self, parts: [Part], is_tried: [Bool]) -> Bool {
  is_tried.size == parts.size and every position, candidate in parts {
    if @is_met_by(candidate) { is_tried[position] }
  }
}

spec fn new_movers_are_stuck(
  parts: [Part],
  before: [PartTest],
  after: [PartTest],
  is_tried: [Bool],
) -> Bool {
  (every test in before { after.has(test) })
    and every test in after { before.has(test) or test.is_stuck(parts, is_tried) }
}

// Each position that was tried in between is held by a part with the test of one of the movers.
spec fn Pattern.holders_are_movers(
  self,
  seats: [Size?],
  before: [Bool],
  after: [Bool],
  movers: [PartTest],
) -> Bool {
  before.size == after.size and seats.size == @parts.size and every position in 0..after.size {
    if after[position] and not before[position] {
      any holder, seat in seats {
        seat is some(held) and held == position and movers.has(@parts[holder])
      }
    }
  }
}

// Each position that was tried in between is held by a part that has nowhere else to go.
spec fn Pattern.holders_are_stuck(
  self,
  parts: [Part],
  seats: [Size?],
  before: [Bool],
  after: [Bool],
) -> Bool {
  before.size == after.size and every position in 0..after.size {
    if after[position] and not before[position] {
      any holder, seat in seats {
        seat is some(held) and held == position and @has_tried_all(parts, holder, after)
      }
    }
  }
}

// Hall's argument: `part` and the holders of the tried positions could only use those positions,
// and there's one more of them than there are positions.
proof fn too_few_seats(
  pattern: Pattern,
  parts: [Part],
  placement: [Size?],
  seats: [Size?],
  part: Size,
  is_taken: [Bool],
  is_tried: [Bool],
  positions: [Size],
) {
  require pattern.is_seating(parts, seats), is_kept(placement, seats)
  require part < seats.size, seats[part] is none, marks_taken(is_taken, placement, parts.size)
  require pattern.has_tried_all(parts, part, is_tried)
  require pattern.holders_are_stuck(parts, seats, is_taken, is_tried)
  claim not pattern.finishes(parts, placement, positions)

  if pattern.finishes(parts, placement, positions) {
    stuck = range_list(0, seats.size)
      .filter(other => placement[other] is none and pattern.has_tried_all(parts, other, is_tried))
    held = stuck.map(other => if seats[other] is some(position) { Int(position) } else { -1 })
    prove stuck.has(part)
    wanted = stuck.map(other => Int(positions[other]))
    prove every other in stuck { held.has(Int(positions[other])) } by {
      prove is_tried[positions[other]] and not is_taken[positions[other]]
      prove every holder in 0..seats.size {
        if seats[holder] == positions[other] and pattern.has_tried_all(parts, holder, is_tried) {
          stuck.has(holder)
        }
      }
    }

    // `part` itself holds nothing, so nothing that's wanted can be its entry.
    prove held.has(-1)
    pigeonhole(wanted, position => position, held)
  }
}
