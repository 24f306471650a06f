// The view from a part is all the parts of its assembly, in the order that a breadth-first walk
// from it meets them.

part proofs/views

import ./mixture { Part }
import ./walk { Exit, is_walk, is_whole }

// Returns the parts of an assembly, given any one of them.
pub fn members_of(parts: [Part], member: Size) -> List<Size> {
  claim member < parts.size and result == view_from(parts, member)

  var view = View(parts.size)
  view.members(parts, member)
}

// The parts that a breadth-first walk has met so far, and the position of each in that order.
pub type View { pub readonly order: List<Size>, pub readonly positions: List<Size?> }
  claim every position, part in @order { part < @positions.size and @positions[part] == position }
  claim every part, entry in @positions {
    if entry is some(position) { position < @order.size and @order[position] == part }
  }

pub fn View.new(part_count: Size) -> View {
  View { order: [], positions: List<Size?>.filled(part_count, none) }
}

pub fn View.restart(edit self, first: Size) {
  claim @order == [first] and first < @positions.size and @positions.size == old @positions.size

  for part in @order { @positions[part] = none }
  @order.clear()
  _ = @meet(first)
}

// Returns a part's position, which is the next one if the part is new.
pub fn View.meet(edit self, part: Size) -> Size {
  claim @order == if (old @order).has(part) { old @order } else { old @order + [part] }
  claim result < @order.size and @order[result] == part
  claim part < @positions.size and @positions.size == old @positions.size

  if @positions[part] is some(position) { return position }
  position = @order.size
  @positions[part] = position
  @order.push(part)
  position
}

// Returns all the parts that are in the same assembly as a given one.
pub fn View.members(edit self, parts: [Part], member: Size) -> List<Size> {
  proved require @positions.size == parts.size
  claim member < parts.size and result == view_from(parts, member) and @positions.size == parts.size

  @restart(member)
  var at = 0
  while at < @order.size {
    for index, site in parts[@order[at]].sites {
      spec before = @order
      if site.bond is some(end) { _ = @meet(end.part) }
      proof view_goes_on(parts, member, before, @order, Exit { at, site: index })
    }

    at += 1
  }

  proof view_ends(parts, member, @order)
  @order
}
