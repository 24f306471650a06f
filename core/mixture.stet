// Parts and the bonds between their sites. Kinds, sites and states are numbers here, and only the
// notation knows their names.

part proofs/split

import ./canonical { is_canonical }
import ./effect { Spot, bond_at, has_same_parts, is_shifted, spot_at, state_at }
import ./views
import ./walk { Exit, is_walk }

// One end of a bond: the position of a part, and of a site in that part.
pub data End { part: Size, site: Size }

// A site has room for one bond, and holds the other end of it.
pub data Site { state: Size = 0, bond: End? = none }

pub data Part { kind: Size, sites: List<Site> }

// Any number of assemblies, side by side. Only this module can change a bond, and it always changes
// both ends.
pub type Mixture { pub readonly parts: List<Part> }
  claim bonds_are_mutual(@parts)

// Each bond leads to another site, whose own bond leads back. So no two bonds share a site.
pub spec fn bonds_are_mutual(parts: [Part]) -> Bool {
  every position, part in parts {
    every index, site in part.sites {
      if site.bond is some(end) {
        end.part < parts.size
          and end.site < parts[end.part].sites.size
          and (end.part != position or end.site != index)
          and parts[end.part].sites[end.site].bond is some(back)
          and back.part == position
          and back.site == index
      }
    }
  }
}

// `piece` is some of `whole` with new numbers, where `places` has each of its parts' old numbers.
// The kinds, states and bonds are all the same, so no bond leads out of it.
pub spec fn is_copy(piece: [Part], whole: [Part], places: [Size]) -> Bool {
  places.size == piece.size
    and places.all_distinct(place => place)
    and every number, part in piece {
      places[number] < whole.size and is_renumbered(part, whole[places[number]], places)
    }
}

pub spec fn is_renumbered(part: Part, original: Part, places: [Size]) -> Bool {
  part.kind == original.kind
    and part.sites.size == original.sites.size
    and every index, site in part.sites {
      site.state == original.sites[index].state
        and if site.bond is some(end) {
          end.part < places.size
            and original.sites[index].bond is some(far)
            and far.part == places[end.part]
            and far.site == end.site
        } else {
          original.sites[index].bond is none
        }
    }
}

// For each piece of a mixture, the positions that its parts had there.
pub spec data Layout { places: List<List<Size>> }

// Each piece is a copy of some of `whole`, and each part of `whole` is in just one of them.
pub spec fn is_split(whole: [Part], pieces: [Mixture]) -> Bool {
  opaque

  any layout: Layout {
    are_separate_copies(pieces, whole, layout.places)
      and every position in 0..whole.size { is_laid_out(layout.places, position) }
  }
}

pub spec fn are_separate_copies(pieces: [Mixture], whole: [Part], places: [List<Size>]) -> Bool {
  places.size == pieces.size and every n, piece in pieces {
    is_copy(piece.parts, whole, places[n]) and every earlier in 0..n {
      every place in places[n] { not places[earlier].has(place) }
    }
  }
}

pub spec fn is_laid_out(places: [List<Size>], position: Int) -> Bool {
  any list in places {
    any place in list { place == position }
  }
}

pub spec fn Mixture.count(self, kind: Size) -> Int { @parts.count(part => part.kind == kind) }

pub spec fn parts_in(assemblies: Set<Mixture>, id: Size) -> List<Part> {
  if id < assemblies.size { assemblies.key_at(id).parts } else { [] }
}

// How many parts of a kind the assembly with some id has.
pub spec fn count_in(assemblies: Set<Mixture>, id: Size, kind: Size) -> Int {
  if id < assemblies.size { assemblies.key_at(id).count(kind) } else { 0 }
}

pub fn Mixture.new() -> Mixture { Mixture { parts: [] } }

pub fn Mixture.has_site(self, end: End) -> Bool {
  end.part < @parts.size and end.site < @parts[end.part].sites.size
}

// Returns the other end of a site's bond, or none if the site is free.
pub fn Mixture.partner(self, end: End) -> End? {
  require @has_site(end)

  @parts[end.part].sites[end.site].bond
}

// Adds a part that has a free site for each of the states.
pub fn Mixture.add_part(edit self, kind: Size, states: [Size]) {
  @parts.push(Part { kind, sites: states.map(state => Site { state }) })
}

// Adds a copy of another mixture, whose parts are numbered after the ones that are here.
pub fn Mixture.add_all(edit self, other: Mixture) {
  claim every kind: Size { @count(kind) == (old self).count(kind) + other.count(kind) }
  claim (old @parts).is_prefix_of(@parts) and @parts.size == old @parts.size + other.parts.size
  claim is_shifted(other.parts, @parts, old @parts.size)

  offset = @parts.size
  @parts.append(other.parts.map(part => part.renumbered(number => number + offset)))
}

// Returns a copy of a part whose bonds use new numbers for the parts that they lead to.
fn Part.renumbered(self, new_number: fn(Size) -> Size) -> Part {
  sites = @sites.map(site => Site {
    state: site.state,
    bond: site.bond.map(end => End { part: new_number(end.part), site: end.site }),
  })

  Part { kind: @kind, sites }
}

pub fn Mixture.bind(edit self, a: End, b: End) {
  require @has_site(a), @has_site(b), a != b
  require @partner(a) is none, @partner(b) is none
  claim every kind: Size { @count(kind) == (old self).count(kind) }
  claim has_same_parts(old @parts, @parts)
  claim every spot: Spot {
    state_at(@parts, spot) == state_at(old @parts, spot)
      and bond_at(@parts, spot)
        == if spot == spot_at(a) {
          spot_at(b)
        } else if spot == spot_at(b) {
          spot_at(a)
        } else {
          bond_at(old @parts, spot)
        }
  }

  @parts[a.part].sites[a.site].bond = b
  @parts[b.part].sites[b.site].bond = a
}

// Frees both ends of a site's bond, if it has one.
pub fn Mixture.release(edit self, end: End) {
  require @has_site(end)
  claim every kind: Size { @count(kind) == (old self).count(kind) }
  claim has_same_parts(old @parts, @parts)
  claim every spot: Spot {
    state_at(@parts, spot) == state_at(old @parts, spot)
      and bond_at(@parts, spot)
        == if spot == spot_at(end) or bond_at(old @parts, spot) == spot_at(end) {
          none
        } else {
          bond_at(old @parts, spot)
        }
  }

  other = @partner(end) else return
  @parts[end.part].sites[end.site].bond = none
  @parts[other.part].sites[other.site].bond = none
}

pub fn Mixture.set_state(edit self, end: End, state: Size) {
  require @has_site(end)
  claim every kind: Size { @count(kind) == (old self).count(kind) }
  claim has_same_parts(old @parts, @parts)
  claim every spot: Spot {
    bond_at(@parts, spot) == bond_at(old @parts, spot)
      and state_at(@parts, spot)
        == if spot == spot_at(end) { Int(state) } else { state_at(old @parts, spot) }
  }

  @parts[end.part].sites[end.site].state = state
}

// Separates a mixture into its connected assemblies, and numbers each one canonically: two of them
// are equal exactly when they differed only in numbering.
pub fn Mixture.split(self) -> List<Mixture> {
  claim every kind: Size { result.sum(assembly => assembly.count(kind)) == @count(kind) }
  claim is_split(@parts, result)
  claim every assembly in result { is_canonical(assembly.parts) }

  var assemblies = List<Mixture>(), numbers = List<Size?>.filled(@parts.size, none)
  spec var layout = Layout { places: [] }
  for part in 0..@parts.size {
    invariant every kind: Size {
      assemblies.sum(assembly => assembly.count(kind)) == count_numbered(@parts, numbers, kind)
    }

    invariant numbers.size == @parts.size and is_numbered_whole(@parts, numbers)

    // One pass is always enough. With a loop, it needn't be proved that the walk reaches `part`.
    while numbers[part] is none {
      invariant every earlier in 0..part { numbers.get(earlier) is some(some(_)) }

      spec before = numbers
      first = canonical.first_part(@parts, part)
      proof view_is_unnumbered(@parts, numbers, part)
      order = @number_from(first, edit numbers)
      assembly = @extract(order, numbers)
      proof walk.walk_stays_in(@parts, order, :depth_first, views.view_from(@parts, part))
      proof canonical.walk_is_canonical(assembly.parts, @parts, order)
      proof layout_grows(@parts, assemblies, layout.places, assembly, order, before, numbers)
      assemblies.push(assembly)
      spec layout = Layout { places: layout.places + [order] }
    }
  }

  assemblies
}

// Numbers the parts of one assembly from 0, and returns them in that order. The walk is depth
// first, so that chains and rings are listed from one neighbor to the next.
fn Mixture.number_from(self, first: Size, edit numbers: [Size?]) -> List<Size> {
  require numbers.size == @parts.size
  proved require is_numbered_whole(@parts, numbers), first < numbers.size, numbers[first] is none
  claim was_numbered(result, old numbers, numbers)
  claim is_walk(@parts, result, :depth_first) and result[0] == first
  claim every kind: Size {
    count_numbered(@parts, numbers, kind)
      == count_numbered(@parts, old numbers, kind) + count_listed(@parts, result, kind)
  }

  claim every part in result {
    every site in @parts[part].sites {
      if site.bond is some(end) { numbers[end.part] is not none }
    }
  }

  var order = List<Size>(), pending: List<Size> = [first]
  spec var trail = Trail { exits: [] }
  while pending.pop() is some(part) {
    invariant was_numbered(order, old numbers, numbers)
    invariant if order.is_empty() {
      pending == [first] and trail.exits.size == 0
    } else {
      order[0] == first
        and is_walk(@parts, order, :depth_first)
        and is_trail(@parts, order, trail.exits, pending, Exit { at: order.size, site: 0 })
    }

    invariant every kind: Size {
      count_numbered(@parts, numbers, kind)
        == count_numbered(@parts, old numbers, kind) + count_listed(@parts, order, kind)
    }

    invariant every done in order {
      every site in @parts[done].sites {
        if site.bond is some(end) { numbers[end.part] is not none or pending.has(end.part) }
      }
    }

    spec exits = trail.exits
    spec trail = Trail { exits: if order.is_empty() { [] } else { exits[..exits.size - 1] } }
    proof if not order.is_empty() {
      trail_is_popped(@parts, order, exits, pending, part, old numbers, numbers)
    }

    if numbers[part] is not none { continue }
    spec before = numbers
    numbers[part] = order.size
    prove every kind: Size {
      count_numbered(@parts, numbers, kind)
        == count_numbered(@parts, before, kind) + Int(is_of_kind(@parts, part, kind))
    } by {
      one_more_numbered(@parts, before, numbers, part, kind)
    }

    order.push(part)
    spec waiting = pending
    for index, site in @parts[part].sites {
      invariant every other in waiting { pending.has(other) }
      invariant is_trail(@parts, order, trail.exits, pending, Exit {
        at: order.size - 1,
        site: index,
      })

      invariant every earlier in @parts[part].sites[..index] {
        if earlier.bond is some(end) { pending.has(end.part) }
      }

      spec exit = Exit { at: order.size - 1, site: index }
      proof trail_is_pushed(@parts, order, trail.exits, pending, exit)
      if site.bond is some(end) {
        pending.push(end.part)
        spec trail = Trail { exits: trail.exits + [exit] }
      }
    }
  }

  order
}

// Copies out the assembly that `number_from` has just numbered.
fn Mixture.extract(self, order: [Size], numbers: [Size?]) -> Mixture {
  proved require numbers.size == @parts.size
  proved require every index, part in order { part < numbers.size and numbers[part] == index }
  proved require every part in order {
    every site in @parts[part].sites {
      if site.bond is some(end) {
        numbers[end.part] is some(index) and index < order.size and order[index] == end.part
      }
    }
  }

  claim every kind: Size { result.count(kind) == count_listed(@parts, order, kind) }
  claim is_copy(result.parts, @parts, order)

  parts = order.map(part => @parts[part].renumbered(other => {
    numbers[other] else panic("the walk follows every bond")
  }))

  Mixture { parts }
}
