// Seats a pattern's parts: gives each a position of its own that passes its test, without looking
// at where its bonds lead. That's bipartite matching, so like parts aren't tried in every order.

part of pattern

// What a position is to a part that needs a seat. A pinned one can't be had, since its holder was
// placed there by the search or has already been asked to move.
type Vacancy = vacant | movable | pinned

// Seats the parts that a placement leaves, or returns none if there's no way to. Each starts in its
// usual seat, so a new placement only costs work for the few parts that it displaces.
fn Search.seat_rest(self, placement: Placement) -> List<Size>? {
  spec parts = @assembly.parts

  proved require @pattern.is_seating(parts, placement)
  claim if result is some(positions) { @pattern.seats_all(parts, placement, positions) }
  claim every positions: List<Size> {
    if @pattern.finishes(parts, placement, positions) { result is not none }
  }

  var seats = copy placement
  if placement.has(none) {
    is_taken = taken_by(placement, @assembly.parts.size)
    for part, position in @usual {
      if placement[part] is none and not is_taken[position] { seats[part] = position }
    }
  }

  @pattern.fill_seats(@assembly, placement, seats)
}

// Seats each part that `seats` leaves out, or returns none if there's no way to. Any part may move
// to make room, apart from those in `placement`.
inline fn Pattern.fill_seats(
  self,
  assembly: Mixture,
  placement: Placement,
  take seats: Placement,
) -> List<Size>? {
  proved require @is_seating(assembly.parts, seats), is_kept(placement, seats)
  claim if result is some(positions) { @seats_all(assembly.parts, placement, positions) }
  claim every positions: List<Size> {
    if @finishes(assembly.parts, placement, positions) { result is not none }
  }

  for part in 0..@parts.size {
    // Making room may move the parts that were seated earlier, but never a placed one.
    invariant @is_seating(assembly.parts, seats) and is_kept(placement, seats)

    if seats[part] is not none { continue }
    var vacancies = vacancies_of(placement, seats, assembly.parts.size), crowded = List<PartTest>()
    spec before = vacancies
    if not @seat(assembly, part, edit seats, edit vacancies, edit crowded) {
      prove every positions: List<Size> { not @finishes(assembly.parts, placement, positions) } by {
        too_few_seats(
          self, assembly.parts, placement, seats, part, before, vacancies, crowded, positions,
        )
      }

      return none
    }
  }

  seats.map(seat => seat else panic("every part has been seated"))
}

fn vacancies_of(placement: Placement, seats: Placement, part_count: Size) -> List<Vacancy> {
  require placement.size == seats.size  // This takes a guard out of the loop.
  proved require is_kept(placement, seats), are_apart(seats)
  claim marks_vacant(result, seats, part_count) and pins_placed(result, placement, seats)

  var vacancies = List.filled(part_count, Vacancy.vacant)
  for part, seat in seats {
    if seat is some(position) {
      vacancies[position] = if placement[part] is none { :movable } else { :pinned }
    }
  }

  vacancies
}

// Moves a part to a vacant position, or else to one whose holder can be moved in the same way. If
// it can't, it returns false, and nothing has moved.
//
// `crowded` has the tests that no vacant position passes. A holder with one of those isn't asked to
// move, since a like part is already trying everywhere that it could go.
// allow(may-not-terminate): each call pins one more position before it calls itself.
fn Pattern.seat(
  self,
  assembly: Mixture,
  part: Size,
  edit seats: Placement,
  edit vacancies: List<Vacancy>,
  edit crowded: List<PartTest>,
) -> Bool {
  proved require @is_seating(assembly.parts, seats), part < seats.size
  proved require marks_vacant(vacancies, seats, assembly.parts.size)
  proved require if seats[part] is some(position) { vacancies[position] is :pinned }
  claim @is_seating(assembly.parts, seats), only_pinned(old vacancies, vacancies)
  claim if result { has_moved(old seats, seats, part, old vacancies) }
  claim if not result {
    seats == old seats
      and crowded.has(@parts[part])
      and new_tests_are_stuck(assembly.parts, old crowded, crowded, vacancies)
      and @holders_are_crowded(seats, old vacancies, vacancies, crowded)
  }

  test = @parts[part]
  for position, candidate in assembly.parts {
    if vacancies[position] is not :vacant or not test.accepts(candidate) { continue }
    seats[part] = position
    return true
  }

  crowded.push(test)
  spec asked = crowded
  for holder in 0..@parts.size {
    invariant seats == old seats and only_pinned(old vacancies, vacancies)
    invariant new_tests_are_stuck(assembly.parts, asked, crowded, vacancies)
    invariant @holders_are_crowded(seats, old vacancies, vacancies, crowded)
    invariant every done in 0..holder {
      if seats[done] is some(held) and test.is_met_by(assembly.parts[held]) {
        vacancies[held] is :pinned
      }
    }

    position = seats[holder] else continue
    if vacancies[position] is :pinned or not test.accepts(assembly.parts[position]) { continue }
    vacancies[position] = :pinned
    if crowded.has(@parts[holder]) { continue }
    if @seat(assembly, holder, edit seats, edit vacancies, edit crowded) {
      seats[part] = position
      return true
    }
  }

  false
}
