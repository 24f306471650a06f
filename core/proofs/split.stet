// The terms and the lemma that show that `split` gives each part one number, in its own assembly.

part of mixture

// No bond leads from a numbered part to one that has no number yet.
spec fn is_closed(parts: [Part], numbers: [Size?]) -> Bool {
  every position, part in parts {
    every site in part.sites {
      if site.bond is some(end) and numbers.get(position) is some(some(_)) {
        numbers.get(end.part) is some(some(_))
      }
    }
  }
}

// The parts in `order` had no number and now have their positions in it, and no others changed.
spec fn was_numbered(order: [Size], before: [Size?], after: [Size?]) -> Bool {
  before.size == after.size
    and (every index, part in order {
      part < after.size and before[part] is none and after[part] == index
    })
    and every part, number in after {
      number == before[part]
        or (number is some(index) and index < order.size and order[index] == part)
    }
}

spec fn is_of_kind(parts: [Part], position: Int, kind: Size) -> Bool {
  0 <= position < parts.size and parts[position].kind == kind
}

// How many of the parts in `order` are of a kind.
spec fn count_listed(parts: [Part], order: [Size], kind: Size) -> Int {
  order.count(position => is_of_kind(parts, position, kind))
}

// How many of the parts that have a number are of a kind.
spec fn count_numbered(parts: [Part], numbers: [Size?], kind: Size) -> Int {
  range_list(0, numbers.size).count(position => is_counted(parts, numbers, position, kind))
}

proof fn one_more_numbered(parts: [Part], before: [Size?], after: [Size?], part: Size, kind: Size) {
  require before.size == after.size,
    part < before.size,
    before[part] is none,
    after[part] is not none
  require every other in 0..before.size { other == part or before[other] == after[other] }
  claim count_numbered(parts, after, kind)
    == count_numbered(parts, before, kind) + Int(is_of_kind(parts, part, kind))

  count_differs_at(
    range_list(0, after.size),
    part,
    position => is_counted(parts, before, position, kind),
    position => is_counted(parts, after, position, kind),
  )
}

spec fn is_counted(parts: [Part], numbers: [Size?], position: Int, kind: Size) -> Bool {
  numbers.get(position) is some(some(_)) and is_of_kind(parts, position, kind)
}
