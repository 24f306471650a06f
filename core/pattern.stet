// The context that a rule looks for in one assembly, and the search for it.
//
// The search tries each position for a part that's acted on or has a labeled bond, and follows the
// labeled bonds from there. The other parts need no search, and are left to seating.stet.

part seating, proofs/placement, proofs/vacancy

import ./mixture { End, Mixture, Part, Site }

// `to` is a bond to another site of the same pattern, and `bound` is a bond to anything.
pub type BondTest = unmentioned | free | bound | to(End)

pub data SiteTest { state: Size? = none, bond: BondTest = :unmentioned }

// There's a test for each of the kind's sites, in the order that they were declared.
pub data PartTest { kind: Size, sites: List<SiteTest>, is_acted_on: Bool = false }

// The parts have to be distinct, and in one assembly, but the pattern needn't say how they're
// connected.
pub data Pattern { parts: List<PartTest> }

// What it means for a pattern to be found, with each of its parts at one of `positions`.
pub spec fn Pattern.is_found_at(self, parts: [Part], positions: [Size]) -> Bool {
  positions.size == @parts.size
    and positions.all_distinct(position => position)
    and every part, test in @parts {
      positions[part] < parts.size
        and test.is_met_by(parts[positions[part]])
        and every index, site in test.sites {
          if site.bond is :to(wanted) {
            wanted.part < positions.size
              and parts[positions[part]].sites[index].bond?.part == positions[wanted.part]
          }
        }
    }
}

pub spec fn PartTest.is_met_by(self, part: Part) -> Bool {
  part.kind == @kind
    and @sites.size <= part.sites.size
    and every index, test in @sites { test.is_met_by(part.sites[index]) }
}

pub spec fn SiteTest.is_met_by(self, site: Site) -> Bool {
  (@state is none or @state == site.state) and match @bond {
    :unmentioned => true
    :free => site.bond is none
    :bound => site.bond is not none
    :to(wanted) => site.bond is some(end) and end.site == wanted.site
  }
}

// Two lists of positions agree about every part that's acted on.
pub spec fn Pattern.acts_alike(self, a: [Size], b: [Size]) -> Bool {
  every part, test in @parts {
    if test.is_acted_on { a.get(part) == b.get(part) }
  }
}

// For each of a pattern's parts, its position in the assembly, if it has been placed yet.
type Placement = List<Size?>

// Which of a pattern's parts are placed, and which of an assembly's they've taken. Whether the rest
// can be placed depends on this alone, and not on which part went where.
data Footprint { is_placed: List<Bool>, is_taken: List<Bool> }

// A search for one pattern in one assembly.
type Search {
  pattern: read Pattern,
  assembly: read Mixture,
  // A seat for each of the pattern's parts, which it keeps unless a placed part takes it.
  usual: List<Size>,
}
  claim @pattern.has_mutual_bonds() and @pattern.are_seats(@assembly.parts, @usual)

// Returns the positions of the pattern's parts in an assembly, once for each way to place the parts
// that are acted on. The others only have to fit somewhere.
pub fn Pattern.matches(self, assembly: Mixture) -> List<List<Size>> {
  require @has_mutual_bonds()

  // Every match is real, and none is missed.
  claim every positions in result { @is_found_at(assembly.parts, positions) }
  claim every positions: List<Size> {
    if @is_found_at(assembly.parts, positions) {
      any listed in result { @acts_alike(listed, positions) }
    }
  }

  // Without these tests, a rule that acts on 20 like parts would try every order of an assembly's
  // 19, or of its 20 if some bonded group is missing.
  empty = List<Size?>.filled(@parts.size, none)
  usual = @fill_seats(assembly, empty, empty) else return []
  if not @has_each_group(assembly) { return [] }

  var found = List<List<Size>>()
  Search { pattern: self, assembly, usual }.collect(empty, edit found)
  found
}

// Whether each group of parts that labeled bonds tie together fits somewhere on its own.
fn Pattern.has_each_group(self, assembly: Mixture) -> Bool {
  claim every positions: List<Size> {
    if @is_found_at(assembly.parts, positions) { result }
  }

  var placed = List<Size?>.filled(@parts.size, none)
  while @next_bonded(placed) is some(first) {
    group = @place_alone(assembly, first) else return false
    for part, position in group {
      if position is not none { placed[part] = position }
    }
  }

  true
}

// Returns the first way to place one part's group, with no regard to the pattern's other parts.
fn Pattern.place_alone(self, assembly: Mixture, part: Size) -> Placement? {
  proved require part < @parts.size
  claim every positions: List<Size> {
    if @is_found_at(assembly.parts, positions) { result is not none }
  }

  empty = List<Size?>.filled(@parts.size, none)
  for position in 0..assembly.parts.size {
    invariant every positions: List<Size> {
      if @finishes(assembly.parts, empty, positions) { positions[part] >= position }
    }

    if @place(assembly, empty, part, position) is some(group) { return group }
  }

  none
}

// The notation gives each labeled bond to both of its ends.
fn Pattern.has_mutual_bonds(self) -> Bool {
  every part, test in @parts {
    test.sites.all(site => {
      :to(far) = site.bond else return true
      @parts.get(far.part) is some(other)
        and other.sites.get(far.site)?.bond is some(:to(back))
        and back.part == part
    })
  }
}

// Adds a match for each way to place the rest of the parts that are acted on.
// allow(may-not-terminate): each call places at least one more of the pattern's parts.
fn Search.collect(self, placement: Placement, edit found: List<List<Size>>) {
  spec parts = @assembly.parts

  proved require @pattern.fits_so_far(parts, placement)
  proved require every positions in found { @pattern.is_found_at(parts, positions) }
  claim every positions in found { @pattern.is_found_at(parts, positions) }
  claim every positions: List<Size> {
    if @pattern.is_covered(old found, positions) or @pattern.finishes(parts, placement, positions) {
      @pattern.is_covered(found, positions)
    }
  }

  for part, test in @pattern.parts {
    if not test.is_acted_on or placement[part] is not none { continue }
    for position in 0..@assembly.parts.size {
      invariant every positions: List<Size> {
        if @pattern.is_covered(old found, positions)
            or (@pattern.finishes(parts, placement, positions) and positions[part] < position) {
          @pattern.is_covered(found, positions)
        }
      }

      extended = @pattern.place(@assembly, placement, part, position) else continue
      @collect(extended, edit found)
    }

    return
  }

  var dead_ends = Set<Footprint>()
  if @complete(placement, edit dead_ends) is some(positions) { found.push(positions) }
}

// Returns one way to place all the parts that are left. Only those with labeled bonds need a
// search, and `dead_ends` keeps it from trying like groups of them in every order.
// allow(may-not-terminate): each call places at least one more of the pattern's parts.
fn Search.complete(self, placement: Placement, edit dead_ends: Set<Footprint>) -> List<Size>? {
  spec parts = @assembly.parts

  proved require @pattern.fits_so_far(parts, placement)
  proved require every footprint in dead_ends { @pattern.is_dead_end(parts, footprint) }
  claim every footprint in dead_ends { @pattern.is_dead_end(parts, footprint) }
  claim if result is some(positions) { @pattern.finishes(parts, placement, positions) }
  claim every positions: List<Size> {
    if @pattern.finishes(parts, placement, positions) { result is not none }
  }

  part = @pattern.next_bonded(placement) else return @seat_rest(placement)
  footprint = footprint_of(placement, @assembly.parts.size)
  if dead_ends.has(footprint) { return none }

  if @seat_rest(placement) is not none {
    for position in 0..@assembly.parts.size {
      invariant every positions: List<Size> {
        if @pattern.finishes(parts, placement, positions) { positions[part] >= position }
      }

      extended = @pattern.place(@assembly, placement, part, position) else continue
      if @complete(extended, edit dead_ends) is some(positions) { return positions }
    }
  }

  proof footprint_is_dead_end(@pattern, parts, placement, footprint)
  dead_ends.put(footprint)
  none
}

// Returns the first part that has a labeled bond and no position.
fn Pattern.next_bonded(self, placement: Placement) -> Size? {
  proved require placement.size == @parts.size
  claim if result is some(part) { part < @parts.size }
  claim if result is none {
    every part, test in @parts {
      every site in test.sites { placement[part] is not none or site.bond is not :to(_) }
    }
  }

  for part, test in @parts {
    if placement[part] is none and test.sites.any(site => site.bond is :to(_)) { return part }
  }

  none
}

fn footprint_of(placement: Placement, part_count: Size) -> Footprint {
  claim is_footprint(result, placement, part_count)

  Footprint {
    is_placed: placement.map(position => position is not none),
    is_taken: taken_by(placement, part_count),
  }
}

fn taken_by(placement: Placement, part_count: Size) -> List<Bool> {
  claim marks_taken(result, placement, part_count)

  var is_taken = List.filled(part_count, false)
  for entry in placement {
    if entry is some(position) { is_taken[position] = true }
  }

  is_taken
}

// Places one part, and all that the pattern's bonds tie to it. Returns none if they don't fit.
fn Pattern.place(
  self,
  assembly: Mixture,
  placement: Placement,
  first_part: Size,
  first_position: Size,
) -> Placement? {
  proved require @fits_so_far(assembly.parts, placement), first_part < @parts.size
  claim if result is some(larger) {
    @fits_so_far(assembly.parts, larger) and is_kept(placement, larger)
  }

  claim every positions: List<Size> {
    if @finishes(assembly.parts, placement, positions) and positions[first_part] == first_position {
      result is some(larger) and @finishes(assembly.parts, larger, positions)
    }
  }

  var extended = copy placement, pending: List<(Size, Size)> = [(first_part, first_position)]
  while pending.pop() is some((part, position)) {
    invariant every placed in 0..@parts.size {
      @has_followed(assembly.parts, extended, pending, placed, @parts[placed].sites.size)
    }

    invariant every positions: List<Size> {
      if @finishes(assembly.parts, placement, positions)
          and positions[first_part] == first_position {
        agrees(extended, positions) and every next in pending { positions.get(next.0) == next.1 }
      }
    }

    if extended[part] == position { continue }
    if extended[part] is not none or extended.has(position) { return none }
    if not @parts[part].accepts(assembly.parts[position]) { return none }
    extended[part] = position
    for site, test in @parts[part].sites {
      invariant every placed in 0..@parts.size {
        @has_followed(
          assembly.parts,
          extended,
          pending,
          placed,
          if placed == part { site } else { @parts[placed].sites.size },
        )
      }

      invariant every positions: List<Size> {
        if @finishes(assembly.parts, placement, positions)
            and positions[first_part] == first_position {
          every next in pending { positions.get(next.0) == next.1 }
        }
      }

      if test.bond is :to(wanted)
          and assembly.partner(End { part: position, site }) is some(actual) {
        pending.push((wanted.part, actual.part))
      }
    }
  }

  extended
}

// Tests all but which parts the bonds lead to.
fn PartTest.accepts(self, part: Part) -> Bool {
  claim result == @is_met_by(part)

  if part.kind != @kind { return false }
  for index, test in @sites {
    site = part.sites[index]
    if test.state is some(state) and site.state != state { return false }
    bond_fits = match test.bond {
      :unmentioned => true
      :free => site.bond is none
      :bound => site.bond is not none
      :to(wanted) => site.bond?.site == wanted.site
    }

    if not bond_fits { return false }
  }

  true
}
