// The terms and the lemma that show that seating only fails if there's no way to seat every part.

part of pattern

// The vacant positions are those that no part holds.
spec fn marks_vacant(vacancies: [Vacancy], seats: [Size?], part_count: Int) -> Bool {
  vacancies.size == part_count
    and (every seat in seats {
      if seat is some(position) { position < part_count and vacancies[position] is not :vacant }
    })
    and every position in 0..part_count {
      if vacancies[position] is not :vacant {
        any seat in seats { seat is some(held) and held == position }
      }
    }
}

// A part's seat is pinned just if the placement put it there.
spec fn pins_placed(vacancies: [Vacancy], placement: [Size?], seats: [Size?]) -> Bool {
  placement.size == seats.size and every part, seat in seats {
    if seat is some(position) {
      position < vacancies.size
        and (vacancies[position] is :pinned) == (placement[part] is not none)
    }
  }
}

// The only change is that some movable positions have been pinned.
spec fn only_pinned(before: [Vacancy], after: [Vacancy]) -> Bool {
  before.size == after.size and every position, was in before {
    after[position] == was or (was is :movable and after[position] is :pinned)
  }
}

// `part` has a new seat. Any other that changed has moved too, and no pinned seat was used.
spec fn has_moved(before: [Size?], after: [Size?], part: Size, vacancies: [Vacancy]) -> Bool {
  before.size == after.size
    and (part < after.size and is_unpinned(after[part], vacancies))
    and every other, seat in before {
      other == part
        or after[other] == seat
        or (is_unpinned(seat, vacancies) and is_unpinned(after[other], vacancies))
    }
}

spec fn is_unpinned(seat: Size?, vacancies: [Vacancy]) -> Bool {
  seat is some(position) and position < vacancies.size and vacancies[position] is not :pinned
}

// Each position that passes the test is pinned.
spec fn PartTest.is_stuck(self, parts: [Part], vacancies: [Vacancy]) -> Bool {
  vacancies.size == parts.size and every position, candidate in parts {
    if @is_met_by(candidate) { vacancies[position] is :pinned }
  }
}

spec fn new_tests_are_stuck(
  parts: [Part],
  before: [PartTest],
  after: [PartTest],
  vacancies: [Vacancy],
) -> Bool {
  (every test in before { after.has(test) })
    and every test in after { before.has(test) or test.is_stuck(parts, vacancies) }
}

// Each position that was pinned in between is held by a part with one of the crowded tests.
spec fn Pattern.holders_are_crowded(
  self,
  seats: [Size?],
  before: [Vacancy],
  after: [Vacancy],
  crowded: [PartTest],
) -> Bool {
  before.size == after.size and seats.size == @parts.size and every position in 0..after.size {
    if after[position] is :pinned and before[position] is not :pinned {
      any holder, seat in seats {
        seat is some(held) and held == position and crowded.has(@parts[holder])
      }
    }
  }
}

// Hall's argument: `part` and the holders of the newly pinned positions could only use those
// positions, and there's one more of them than there are positions.
proof fn too_few_seats(
  pattern: Pattern,
  parts: [Part],
  placement: [Size?],
  seats: [Size?],
  part: Size,
  before: [Vacancy],
  after: [Vacancy],
  crowded: [PartTest],
  positions: [Size],
) {
  require pattern.is_seating(parts, seats), is_kept(placement, seats)
  require marks_vacant(before, seats, parts.size), pins_placed(before, placement, seats)
  require part < seats.size, seats[part] is none, crowded.has(pattern.parts[part])
  require every test in crowded { test.is_stuck(parts, after) }
  require pattern.holders_are_crowded(seats, before, after, crowded)
  claim not pattern.finishes(parts, placement, positions)

  if pattern.finishes(parts, placement, positions) {
    stuck = range_list(0, seats.size)
      .filter(other => placement[other] is none and crowded.has(pattern.parts[other]))
    held = stuck.map(other => if seats[other] is some(position) { Int(position) } else { -1 })
    prove stuck.has(part)
    wanted = stuck.map(other => Int(positions[other]))
    prove every other in stuck { held.has(Int(positions[other])) } by {
      prove after[positions[other]] is :pinned and before[positions[other]] is not :pinned
      prove every holder in 0..seats.size {
        if seats[holder] == positions[other] and crowded.has(pattern.parts[holder]) {
          stuck.has(holder)
        }
      }
    }

    // `part` itself holds nothing, so nothing that's wanted can be its entry.
    prove held.has(-1)
    pigeonhole(wanted, position => position, held)
  }
}
