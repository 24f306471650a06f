// The context that a rule looks for in one assembly, and the search for it.

import ./mixture { End, Mixture, Part }

// `to` is a bond to another site of the same pattern, and `bound` is a bond to anything.
pub type BondTest = unmentioned | free | bound | to(End)

pub data SiteTest { state: Size? = none, bond: BondTest = :unmentioned }

// There's a test for each of the kind's sites, in the order that they were declared.
pub data PartTest { kind: Size, sites: List<SiteTest>, is_acted_on: Bool = false }

// The parts have to be distinct, and in one assembly, but the pattern needn't say how they're
// connected.
pub data Pattern { parts: List<PartTest> }

// For each of a pattern's parts, its position in the assembly, if it has been placed yet.
type Placement = List<Size?>

// Which of a pattern's parts are placed, and which of an assembly's they've taken. Whether the rest
// can be placed depends on this alone, and not on which part went where.
data Footprint { is_placed: List<Bool>, is_taken: List<Bool> }

// Returns the positions of the pattern's parts in an assembly, once for each way to place the parts
// that are acted on. The others only have to fit somewhere.
pub fn Pattern.matches(self, assembly: Mixture) -> List<List<Size>> {
  var found = List<List<Size>>()
  empty = List<Size?>.filled(@parts.size, none)

  // Without this, a rule that acts on 20 like parts would try every order of an assembly's 19.
  if @seat_rest(assembly, empty) is not none { @collect(assembly, empty, edit found) }
  found
}

// Adds a match for each way to place the rest of the parts that are acted on.
// allow(may-not-terminate): each call places at least one more of the pattern's parts.
fn Pattern.collect(self, assembly: Mixture, placement: Placement, edit found: List<List<Size>>) {
  for part, test in @parts {
    if not test.is_acted_on or placement[part] is not none { continue }
    for position in 0..assembly.parts.size {
      extended = @place(assembly, placement, part, position) else continue
      @collect(assembly, extended, edit found)
    }

    return
  }

  var dead_ends = Set<Footprint>()
  if @complete(assembly, placement, edit dead_ends) is some(positions) { found.push(positions) }
}

// Returns one way to place all the parts that are left. Only those with labeled bonds need a
// search, and `dead_ends` keeps it from trying like groups of them in every order.
// allow(may-not-terminate): each call places at least one more of the pattern's parts.
fn Pattern.complete(
  self,
  assembly: Mixture,
  placement: Placement,
  edit dead_ends: Set<Footprint>,
) -> List<Size>? {
  part = @next_bonded(placement) else return @seat_rest(assembly, placement)
  footprint = footprint_of(placement, assembly.parts.size)
  if dead_ends.has(footprint) { return none }

  if @seat_rest(assembly, placement) is not none {
    for position in 0..assembly.parts.size {
      extended = @place(assembly, placement, part, position) else continue
      if @complete(assembly, extended, edit dead_ends) is some(positions) { return positions }
    }
  }

  dead_ends.put(footprint)
  none
}

// Returns the first part that has a labeled bond and no position.
fn Pattern.next_bonded(self, placement: Placement) -> Size? {
  for part, test in @parts {
    if placement[part] is none and test.sites.any(site => site.bond is :to(_)) { return part }
  }

  none
}

fn footprint_of(placement: Placement, part_count: Size) -> Footprint {
  Footprint {
    is_placed: placement.map(position => position is not none),
    is_taken: taken_by(placement, part_count),
  }
}

fn taken_by(placement: Placement, part_count: Size) -> List<Bool> {
  var is_taken = List.filled(part_count, false)
  for entry in placement {
    if entry is some(position) { is_taken[position] = true }
  }

  is_taken
}

// Gives each part that's left a position of its own that it accepts, without looking at where its
// bonds lead. Returns none if there's no way to. This is bipartite matching, so it needs no search.
fn Pattern.seat_rest(self, assembly: Mixture, placement: Placement) -> List<Size>? {
  var seats = copy placement
  for part in 0..@parts.size {
    if placement[part] is not none { continue }
    var is_tried = taken_by(placement, assembly.parts.size)
    if not @seat(assembly, part, edit seats, edit is_tried) { return none }
  }

  seats.map(seat => seat else panic("every part has been seated"))
}

// Moves a part to a position that hasn't been tried, after moving any part that's there in the same
// way. If it can't, it returns false, and nothing has moved.
// allow(may-not-terminate): each call marks one more position as tried before it calls itself.
fn Pattern.seat(
  self,
  assembly: Mixture,
  part: Size,
  edit seats: Placement,
  edit is_tried: List<Bool>,
) -> Bool {
  for position, candidate in assembly.parts {
    if is_tried[position] or not @parts[part].accepts(candidate) { continue }
    is_tried[position] = true
    if seats.find(position) is some(holder) {
      if not @seat(assembly, holder, edit seats, edit is_tried) { continue }
    }

    seats[part] = position
    return true
  }

  false
}

// Places one part, and all that the pattern's bonds tie to it. Returns none if they don't fit.
fn Pattern.place(
  self,
  assembly: Mixture,
  placement: Placement,
  first_part: Size,
  first_position: Size,
) -> Placement? {
  var extended = copy placement, pending: List<(Size, Size)> = [(first_part, first_position)]
  while pending.pop() is some((part, position)) {
    if extended[part] == position { continue }
    if extended[part] is not none or extended.has(position) { return none }
    if not @parts[part].accepts(assembly.parts[position]) { return none }
    extended[part] = position
    for site, test in @parts[part].sites {
      if test.bond is :to(wanted)
          and assembly.partner(End { part: position, site }) is some(actual) {
        pending.push((wanted.part, actual.part))
      }
    }
  }

  extended
}

// Tests all but which parts the bonds lead to.
fn PartTest.accepts(self, part: Part) -> Bool {
  if part.kind != @kind { return false }
  for index, test in @sites {
    site = part.sites[index]
    if test.state is some(state) and site.state != state { return false }
    bond_fits = match test.bond {
      :unmentioned => true
      :free => site.bond is none
      :bound => site.bond is not none
      :to(wanted) => site.bond?.site == wanted.site
    }

    if not bond_fits { return false }
  }

  true
}
