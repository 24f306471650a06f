// The context that a rule looks for in one assembly, and the search for it.

import ./mixture { End, Mixture, Part }

// `to` is a bond to another site of the same pattern, and `bound` is a bond to anything.
pub type BondTest = unmentioned | free | bound | to(End)

pub data SiteTest { state: Size? = none, bond: BondTest = :unmentioned }

// There's a test for each of the kind's sites, in the order that they were declared.
pub data PartTest { kind: Size, sites: List<SiteTest>, is_acted_on: Bool = false }

// The parts have to be distinct, and in one assembly, but the pattern needn't say how they're
// connected.
pub data Pattern { parts: List<PartTest> }

// For each of a pattern's parts, its position in the assembly, if it has been placed yet.
type Placement = List<Size?>

// Returns the positions of the pattern's parts in an assembly, once for each way to place the parts
// that are acted on. The others only have to fit somewhere.
pub fn Pattern.matches(self, assembly: Mixture) -> List<List<Size>> {
  var found = List<List<Size>>()
  if @has_enough_candidates(assembly) {
    @collect(assembly, List<Size?>.filled(@parts.size, none), edit found)
  }

  found
}

// Without this, a pattern that asks for 20 like parts would try every order of an assembly's 19.
fn Pattern.has_enough_candidates(self, assembly: Mixture) -> Bool {
  @parts.all(test => {
    needed = @parts.count(other => other.kind == test.kind and other.sites == test.sites)
    assembly.parts.count(part => test.accepts(part)) >= needed
  })
}

// Adds a match for each way to place the rest of the parts that are acted on.
// allow(may-not-terminate): each call places at least one more of the pattern's parts.
fn Pattern.collect(self, assembly: Mixture, placement: Placement, edit found: List<List<Size>>) {
  for part, test in @parts {
    if not test.is_acted_on or placement[part] is not none { continue }
    for position in 0..assembly.parts.size {
      extended = @place(assembly, placement, part, position) else continue
      @collect(assembly, extended, edit found)
    }

    return
  }

  if @complete(assembly, placement) is some(positions) { found.push(positions) }
}

// Returns the first way to place all the parts that are left.
// allow(may-not-terminate): each call places at least one more of the pattern's parts.
fn Pattern.complete(self, assembly: Mixture, placement: Placement) -> List<Size>? {
  part = placement.find_where(position => position is none)
    else return placement.filter_map(position => position)

  for position in 0..assembly.parts.size {
    extended = @place(assembly, placement, part, position) else continue
    if @complete(assembly, extended) is some(positions) { return positions }
  }

  none
}

// Places one part, and all that the pattern's bonds tie to it. Returns none if they don't fit.
fn Pattern.place(
  self,
  assembly: Mixture,
  placement: Placement,
  first_part: Size,
  first_position: Size,
) -> Placement? {
  var extended = copy placement, pending: List<(Size, Size)> = [(first_part, first_position)]
  while pending.pop() is some((part, position)) {
    if extended[part] == position { continue }
    if extended[part] is not none or extended.has(position) { return none }
    if not @parts[part].accepts(assembly.parts[position]) { return none }
    extended[part] = position
    for site, test in @parts[part].sites {
      if test.bond is :to(wanted)
          and assembly.partner(End { part: position, site }) is some(actual) {
        pending.push((wanted.part, actual.part))
      }
    }
  }

  extended
}

// Tests all but which parts the bonds lead to.
fn PartTest.accepts(self, part: Part) -> Bool {
  if part.kind != @kind { return false }
  for index, test in @sites {
    site = part.sites[index]
    if test.state is some(state) and site.state != state { return false }
    bond_fits = match test.bond {
      :unmentioned => true
      :free => site.bond is none
      :bound => site.bond is not none
      :to(wanted) => site.bond?.site == wanted.site
    }

    if not bond_fits { return false }
  }

  true
}
