// The terms and the lemmas that show that one product has at least as many parts as the matches'
// linked sizes add up to.

part of rule

// The rule's first bond between two reactants.
spec fn Rule.link(self) -> Action? {
  @actions.first_where(action => action is :bind(a, b) and a.reactant != b.reactant)
}

// Each target is the first end of the rule's link, or is tied to an earlier one.
spec fn Rule.are_linked(self, targets: [Target]) -> Bool {
  every n, target in targets {
    is_acted_on(@reactants, target)
      and ((@link() is some(:bind(first, _)) and target == first)
        or any earlier in 0..n { @ties(targets[earlier], target) })
  }
}

spec fn Rule.is_linked(self, target: Target) -> Bool {
  opaque

  any linked: List<Target> { @are_linked(linked) and linked.has(target) }
}

// `end` is on a new bond that has one of its ends kept together with `known`.
spec fn Rule.ties(self, known: Target, end: Target) -> Bool {
  any action in @actions {
    action is :bind(a, b)
      and (end == a or end == b)
      and (@keeps_together(known, a) or @keeps_together(known, b))
  }
}

// One of the actions releases this site of a reactant by name.
spec fn is_released(actions: [Action], reactant: Int, positions: [Size], spot: Spot) -> Bool {
  any action in actions {
    action is :release(target)
      and target.reactant == reactant
      and positions.get(target.end.part) is some(position)
      and position == spot.part
      and target.end.site == spot.site
  }
}

// A site has a bond, and no action releases either end.
spec fn lasts(
  parts: [Part],
  actions: [Action],
  reactant: Int,
  positions: [Size],
  spot: Spot,
) -> Bool {
  bond_at(parts, spot) is some(far)
    and not is_released(actions, reactant, positions, spot)
    and not is_released(actions, reactant, positions, far)
}

spec fn is_after_releases(
  released: [Part],
  parts: [Part],
  actions: [Action],
  reactant: Int,
  positions: [Size],
) -> Bool {
  released.size == parts.size and every spot: Spot {
    bond_at(released, spot) is none
      or (bond_at(released, spot) == bond_at(parts, spot)
        and lasts(parts, actions, reactant, positions, spot))
  }
}

// Each of `members` but the first has a bond that lasts from an earlier one.
spec fn Rule.holds_together(
  self,
  reactant: Int,
  parts: [Part],
  positions: [Size],
  members: [Int],
) -> Bool {
  members.size > 0
    and members.all_distinct(member => member)
    and (every member in members { 0 <= member < parts.size })
    and every n in 1..members.size { @is_held(reactant, parts, positions, members, n) }
}

spec fn Rule.is_held(
  self,
  reactant: Int,
  parts: [Part],
  positions: [Size],
  members: [Int],
  n: Int,
) -> Bool {
  0 <= n < members.size and any exit: Exit {
    0 <= exit.at < n
      and exit.target(parts, members) == members[n]
      and lasts(parts, @actions, reactant, positions, Spot {
        part: members[exit.at],
        site: exit.site,
      })
  }
}

// A part stays joined to the one at some position.
spec fn Rule.stays_joined(
  self,
  reactant: Int,
  parts: [Part],
  positions: [Size],
  position: Int,
  part: Int,
) -> Bool {
  any group: Group {
    @holds_together(reactant, parts, positions, group.members)
      and group.members[0] == position
      and group.members.has(part)
  }
}

// A part stays joined to one of its reactant's linked targets.
spec fn Rule.is_linked_part(
  self,
  reactant: Int,
  parts: [Part],
  positions: [Size],
  part: Int,
) -> Bool {
  opaque

  0 <= part < parts.size and any target: Target {
    @is_linked(target)
      and target.reactant == reactant
      and positions.get(target.end.part) is some(position)
      and @stays_joined(reactant, parts, positions, position, part)
  }
}

spec fn Rule.are_linked_parts(
  self,
  reactant: Int,
  parts: [Part],
  positions: [Size],
  members: [Int],
) -> Bool {
  members.all_distinct(member => member)
    and every member in members { @is_linked_part(reactant, parts, positions, member) }
}

spec fn Rule.is_linked_size(
  self,
  reactant: Int,
  parts: [Part],
  positions: [Size],
  size: Int,
) -> Bool {
  size == 0 or any group: Group {
    @are_linked_parts(reactant, parts, positions, group.members) and group.members.size >= size
  }
}

pub spec fn Rule.has_linked_size(
  self,
  assemblies: Set<Mixture>,
  reactant: Int,
  found: Match,
) -> Bool {
  @is_linked_size(
    reactant,
    parts_in(assemblies, found.assembly),
    found.positions,
    found.linked_size,
  )
}

proof fn view_holds_together(
  rule: Rule,
  released: Mixture,
  assembly: Mixture,
  reactant: Int,
  positions: [Size],
  position: Int,
) {
  require is_after_releases(released.parts, assembly.parts, rule.actions, reactant, positions),
    0 <= position < released.parts.size

  spec view = views.view_from(released.parts, position)
  claim rule.holds_together(reactant, assembly.parts, positions, view)

  prove every exit: Exit {
    if exit.target(released.parts, view) >= 0 {
      lasts(assembly.parts, rule.actions, reactant, positions, Spot {
        part: view[exit.at],
        site: exit.site,
      }) and exit.target(assembly.parts, view) == exit.target(released.parts, view)
    }
  } by {
    prove bond_at(released.parts, Spot { part: view[exit.at], site: exit.site }) is not none
  }
}

// The piece of a linked target that hasn't been counted has only parts that haven't been.
proof fn piece_is_linked(
  rule: Rule,
  released: Mixture,
  assembly: Mixture,
  target: Target,
  positions: [Size],
  members: [Size],
  piece: [Size],
) {
  spec reactant = target.reactant

  require is_after_releases(released.parts, assembly.parts, rule.actions, reactant, positions)
  require rule.is_linked(target), target.end.part < positions.size
  require positions[target.end.part] < released.parts.size,
    not members.has(positions[target.end.part])
  require piece == views.view_from(released.parts, positions[target.end.part])
  require walk.is_whole(released.parts, members)
  require rule.are_linked_parts(reactant, assembly.parts, positions, members)

  claim walk.is_whole(released.parts, members + piece)
  claim rule.are_linked_parts(reactant, assembly.parts, positions, members + piece)

  position = positions[target.end.part]
  view_holds_together(rule, released, assembly, reactant, positions, position)
  walk.walk_stays_out(released.parts, piece, :breadth_first, members)
  walk.wholes_join(released.parts, members, piece)
}

// `before` is the reactants of a rule that applies, and `after` is what its actions make of them.
spec fn Rule.has_run(
  self,
  assemblies: Set<Mixture>,
  matches: [Match],
  before: Mixture,
  after: Mixture,
) -> Bool {
  reactants = reactants_of(assemblies, matches)
  @applies(assemblies, matches)
    and is_side_by_side(reactants, before.parts)
    and is_changed_by(before.parts, @edits(reactants, matches), after.parts)
}

// A target's spot is a part of its own reactant, and of no other.
proof fn spot_is_in_reactant(
  rule: Rule,
  assemblies: Set<Mixture>,
  matches: [Match],
  target: Target,
  reactant: Int,
) {
  require rule.applies(assemblies, matches),
    is_acted_on(rule.reactants, target),
    0 <= reactant < matches.size

  spec reactants = reactants_of(assemblies, matches)
  claim (target.reactant == reactant)
    == (0
      <= spot_of(target, reactants, matches).part - offset_of(reactants, reactant)
      < reactants[reactant].size)
}

spec fn touches(change: Edit, a: Spot, b: Spot) -> Bool {
  match change {
    :bind(first, second) => first == a or second == a
    :release(spot) => spot == a or spot == b
    :set(_, _) => false
  }
}

// A bond that's there after `count` edits is there at the end, if no later edit touches it.
proof fn bond_is_kept(parts: [Part], edits: [Edit], count: Int, a: Spot, b: Spot) {
  require 0 <= count <= edits.size, bond_after(parts, edits[..count], a) == b
  require every later in count..edits.size { not touches(edits[later], a, b) }
  claim bond_after(parts, edits, a) == b
}

proof fn lasting_bond_is_kept(
  rule: Rule,
  assemblies: Set<Mixture>,
  matches: [Match],
  before: Mixture,
  after: Mixture,
  reactant: Int,
  spot: Spot,
) {
  spec reactants = reactants_of(assemblies, matches)
  spec offset = offset_of(reactants, reactant)

  require rule.has_run(assemblies, matches, before, after), 0 <= reactant < matches.size
  require lasts(reactants[reactant], rule.actions, reactant, matches[reactant].positions, spot)

  claim walk.neighbor(after.parts, offset + spot.part, spot.site)
    == offset + walk.neighbor(reactants[reactant], spot.part, spot.site)

  edits = rule.edits(reactants, matches)
  positions = matches[reactant].positions
  if bond_at(reactants[reactant], spot) is some(far) {
    a = Spot { part: offset + spot.part, site: spot.site }
    b = Spot { part: offset + far.part, site: far.site }
    prove 0 <= far.part < reactants[reactant].size
    prove effect.is_part_shifted(
      reactants[reactant][spot.part],
      before.parts[offset + spot.part],
      offset,
    )
    prove bond_at(before.parts, a) == b
    prove every action in rule.actions {
      every target in targets_of(action) {
        if spot_of(target, reactants, matches) == a or spot_of(target, reactants, matches) == b {
          target.reactant == reactant
        }
      }
    } by {
      spot_is_in_reactant(rule, assemblies, matches, target, reactant)
    }

    prove every target: Target {
      if target.reactant == reactant
          and is_acted_on(rule.reactants, target)
          and spot_of(target, reactants, matches) == a {
        test_of(rule.reactants, target) != :free
          and not is_freed(rule.reactants, rule.actions, target)
      }
    } by {
      prove rule.reactants[reactant].is_found_at(reactants[reactant], positions)
      prove positions[target.end.part] == spot.part
      prove if test_of(rule.reactants, target) is some(:to(end)) {
        positions.get(end.part) is some(position) and position == far.part and end.site == far.site
      }
    }

    prove every n, action in rule.actions { not touches(edits[n], a, b) }

    bond_is_kept(before.parts, edits, 0, a, b)
  }
}

proof fn new_bond_is_kept(
  rule: Rule,
  assemblies: Set<Mixture>,
  matches: [Match],
  before: Mixture,
  after: Mixture,
  at: Int,
  a: Target,
  b: Target,
) {
  spec reactants = reactants_of(assemblies, matches)

  require rule.has_run(assemblies, matches, before, after),
    0 <= at < rule.actions.size,
    rule.actions[at] == :bind(a, b)

  claim bond_at(after.parts, spot_of(a, reactants, matches)) == spot_of(b, reactants, matches)

  edits = rule.edits(reactants, matches)
  prove targets_of(rule.actions[at])[0] == a and targets_of(rule.actions[at])[1] == b
  prove every action in rule.actions {
    every target in targets_of(action) {
      (target == a or spot_of(target, reactants, matches) != spot_of(a, reactants, matches))
        and (target == b or spot_of(target, reactants, matches) != spot_of(b, reactants, matches))
    }
  } by {
    spots_differ(rule, assemblies, matches, target, a)
    spots_differ(rule, assemblies, matches, target, b)
  }

  prove every n in at + 1..edits.size {
    not touches(edits[n], spot_of(a, reactants, matches), spot_of(b, reactants, matches))
  }

  bond_is_kept(
    before.parts,
    edits,
    at + 1,
    spot_of(a, reactants, matches),
    spot_of(b, reactants, matches),
  )
}

proof fn spots_differ(
  rule: Rule,
  assemblies: Set<Mixture>,
  matches: [Match],
  a: Target,
  b: Target,
) {
  spec reactants = reactants_of(assemblies, matches)

  require rule.applies(assemblies, matches),
    is_acted_on(rule.reactants, a),
    is_acted_on(rule.reactants, b)

  claim a == b or spot_of(a, reactants, matches) != spot_of(b, reactants, matches)
}

// `places` has the parts of the product that the rule's link is in.
spec fn Rule.is_linked_product(
  self,
  assemblies: Set<Mixture>,
  matches: [Match],
  after: Mixture,
  places: [Int],
) -> Bool {
  walk.is_whole(after.parts, places)
    and @link() is some(:bind(first, _))
    and places.has(spot_of(first, reactants_of(assemblies, matches), matches).part)
}

proof fn all_follow_the_first(flags: [Bool]) {
  require every n in 1..flags.size {
    any earlier in 0..n { flags[earlier] == flags[n] }
  }

  claim every n in 0..flags.size { flags[n] == flags[0] }
}

proof fn lasting_bond_is_inside(
  rule: Rule,
  assemblies: Set<Mixture>,
  matches: [Match],
  before: Mixture,
  after: Mixture,
  places: [Int],
  reactant: Int,
  spot: Spot,
) {
  spec reactants = reactants_of(assemblies, matches)
  spec offset = offset_of(reactants, reactant)

  require rule.has_run(assemblies, matches, before, after), 0 <= reactant < matches.size
  require lasts(reactants[reactant], rule.actions, reactant, matches[reactant].positions, spot)
  require walk.is_whole(after.parts, places)

  claim places.has(offset + spot.part)
    == places.has(offset + walk.neighbor(reactants[reactant], spot.part, spot.site))

  lasting_bond_is_kept(rule, assemblies, matches, before, after, reactant, spot)
  effect.bond_is_inside(after, places, offset + spot.part, spot.site)
}

// A reactant that loses no bond is all in one product, since it's connected.
proof fn reactant_is_inside(
  rule: Rule,
  assemblies: Set<Mixture>,
  matches: [Match],
  before: Mixture,
  after: Mixture,
  places: [Int],
  reactant: Int,
) {
  spec reactants = reactants_of(assemblies, matches)
  spec offset = offset_of(reactants, reactant)

  require rule.has_run(assemblies, matches, before, after), 0 <= reactant < matches.size
  require walk.is_whole(after.parts, places), canonical.is_connected(reactants[reactant])
  require not rule.actions.any(action => action is :release(target) and target.reactant == reactant)

  claim every n in 0..reactants[reactant].size { places.has(offset + n) == places.has(offset) } by {
    if n > 0 {
      prove every exit: Exit {
        if exit.at < n and walk.neighbor(reactants[reactant], exit.at, exit.site) == n {
          places.has(offset + n) == places.has(offset + exit.at)
        }
      } by {
        spot = Spot { part: exit.at, site: exit.site }
        lasting_bond_is_inside(rule, assemblies, matches, before, after, places, reactant, spot)
      }
    }
  }
}

proof fn tied_is_inside(
  rule: Rule,
  assemblies: Set<Mixture>,
  matches: [Match],
  before: Mixture,
  after: Mixture,
  places: [Int],
  known: Target,
  end: Target,
) {
  spec reactants = reactants_of(assemblies, matches)

  require rule.has_run(assemblies, matches, before, after), are_connected(assemblies)
  require walk.is_whole(after.parts, places), rule.ties(known, end)
  require is_acted_on(rule.reactants, known)

  claim places.has(spot_of(known, reactants, matches).part)
    == places.has(spot_of(end, reactants, matches).part)

  prove every target: Target {
    if is_acted_on(rule.reactants, target) and rule.keeps_together(known, target) {
      places.has(spot_of(known, reactants, matches).part)
        == places.has(spot_of(target, reactants, matches).part)
    }
  } by {
    if known.end.part != target.end.part {
      reactant_is_inside(rule, assemblies, matches, before, after, places, known.reactant)
    }
  }

  prove every at, action in rule.actions {
    if action is :bind(a, b) {
      is_acted_on(rule.reactants, a)
        and is_acted_on(rule.reactants, b)
        and places.has(spot_of(a, reactants, matches).part)
          == places.has(spot_of(b, reactants, matches).part)
    }
  } by {
    if action is :bind(x, y) {
      spot = spot_of(x, reactants, matches)
      new_bond_is_kept(rule, assemblies, matches, before, after, at, x, y)
      effect.bond_is_inside(after, places, spot.part, spot.site)
    }
  }
}

proof fn linked_are_inside(
  rule: Rule,
  assemblies: Set<Mixture>,
  matches: [Match],
  before: Mixture,
  after: Mixture,
  places: [Int],
  linked: [Target],
) {
  spec reactants = reactants_of(assemblies, matches)

  require rule.has_run(assemblies, matches, before, after), are_connected(assemblies)
  require rule.is_linked_product(assemblies, matches, after, places), rule.are_linked(linked)

  claim every n in 0..linked.size { places.has(spot_of(linked[n], reactants, matches).part) } by {
    prove every earlier in 0..n {
      if rule.ties(linked[earlier], linked[n]) {
        places.has(spot_of(linked[earlier], reactants, matches).part)
          == places.has(spot_of(linked[n], reactants, matches).part)
      }
    } by {
      tied_is_inside(rule, assemblies, matches, before, after, places, linked[earlier], linked[n])
    }
  }
}

// How many of `places` are parts of one reactant.
spec fn share_of(places: [Int], reactants: [List<Part>], reactant: Int) -> Int {
  places.count(
    place => offset_of(reactants, reactant) <= place < offset_of(reactants, reactant + 1)
  )
}

proof fn group_is_inside(
  rule: Rule,
  assemblies: Set<Mixture>,
  matches: [Match],
  before: Mixture,
  after: Mixture,
  places: [Int],
  reactant: Int,
  members: [Int],
) {
  spec reactants = reactants_of(assemblies, matches)
  spec offset = offset_of(reactants, reactant)

  require rule.has_run(assemblies, matches, before, after), 0 <= reactant < matches.size
  require rule.holds_together(reactant, reactants[reactant], matches[reactant].positions, members)
  require walk.is_whole(after.parts, places), places.has(offset + members[0])

  claim every member in members { places.has(offset + member) }

  is_inside = members.map(member => places.has(offset + member))
  prove every n in 1..members.size {
    any earlier in 0..n { is_inside[earlier] == is_inside[n] }
  } by {
    prove every exit: Exit {
      if 0 <= exit.at < n
          and exit.target(reactants[reactant], members) == members[n]
          and lasts(reactants[reactant], rule.actions, reactant, matches[reactant].positions, Spot {
            part: members[exit.at],
            site: exit.site,
          }) {
        is_inside[exit.at] == is_inside[n]
      }
    } by {
      spot = Spot { part: members[exit.at], site: exit.site }
      lasting_bond_is_inside(rule, assemblies, matches, before, after, places, reactant, spot)
    }
  }

  all_follow_the_first(is_inside)
}

// A linked size doesn't depend on where the parts that are only context were put.
proof fn alike_has_linked_size(
  rule: Rule,
  parts: [Part],
  reactant: Int,
  like: Match,
  found: Match,
) {
  require rule.are_alike(reactant, like, found)
  require rule.is_linked_size(reactant, parts, like.positions, like.linked_size)

  claim rule.is_linked_size(reactant, parts, found.positions, like.linked_size)

  prove every spot: Spot {
    is_released(rule.actions, reactant, like.positions, spot)
      == is_released(rule.actions, reactant, found.positions, spot)
  }

  prove every part: Int {
    if rule.is_linked_part(reactant, parts, like.positions, part) {
      rule.is_linked_part(reactant, parts, found.positions, part)
    }
  }
}

proof fn linked_part_is_inside(
  rule: Rule,
  assemblies: Set<Mixture>,
  matches: [Match],
  before: Mixture,
  after: Mixture,
  places: [Int],
  reactant: Int,
  part: Int,
) {
  spec reactants = reactants_of(assemblies, matches)
  spec offset = offset_of(reactants, reactant)

  require rule.has_run(assemblies, matches, before, after), are_connected(assemblies)
  require rule.is_linked_product(assemblies, matches, after, places), 0 <= reactant < matches.size
  require rule.is_linked_part(reactant, reactants[reactant], matches[reactant].positions, part)

  claim 0 <= part < reactants[reactant].size and places.has(offset + part)

  prove every linked: List<Target> {
    if rule.are_linked(linked) {
      every target in linked { places.has(spot_of(target, reactants, matches).part) }
    }
  } by {
    linked_are_inside(rule, assemblies, matches, before, after, places, linked)
  }

  prove every group: Group {
    if rule.holds_together(
      reactant,
      reactants[reactant],
      matches[reactant].positions,
      group.members,
    )
        and places.has(offset + group.members[0])
        and group.members.has(part) {
      places.has(offset + part)
    }
  } by {
    group_is_inside(rule, assemblies, matches, before, after, places, reactant, group.members)
  }
}

proof fn linked_size_is_inside(
  rule: Rule,
  assemblies: Set<Mixture>,
  matches: [Match],
  before: Mixture,
  after: Mixture,
  places: [Int],
  reactant: Int,
  size: Int,
) {
  spec reactants = reactants_of(assemblies, matches)
  spec offset = offset_of(reactants, reactant)
  spec positions = matches[reactant].positions

  require rule.has_run(assemblies, matches, before, after), are_connected(assemblies)
  require rule.is_linked_product(assemblies, matches, after, places), 0 <= reactant < matches.size
  require rule.is_linked_size(reactant, reactants[reactant], positions, size)

  claim share_of(places, reactants, reactant) >= size

  own = places.filter(place => offset <= place < offset_of(reactants, reactant + 1))
  prove every group: Group {
    if rule.are_linked_parts(reactant, reactants[reactant], positions, group.members) {
      own.size >= group.members.size
    }
  } by {
    prove every member in group.members { own.has(offset + member) } by {
      linked_part_is_inside(rule, assemblies, matches, before, after, places, reactant, member)
    }

    pigeonhole(group.members, member => offset + member, own)
  }
}

proof fn shares_add_up(places: [Int], reactants: [List<Part>], chosen: [Match]) {
  require chosen.size <= reactants.size
  require every n, found in chosen { share_of(places, reactants, n) >= found.linked_size }

  claim places.size >= chosen.sum(found => found.linked_size)

  prove every n in 0..=chosen.size {
    places.count(place => place < offset_of(reactants, n))
      >= chosen[..n].sum(found => found.linked_size)
  }
}

pub spec fn are_connected(assemblies: Set<Mixture>) -> Bool {
  every id in 0..assemblies.size { canonical.is_connected(parts_in(assemblies, id)) }
}

// `chosen` is like the first few of `matches`, and has true linked sizes.
pub spec fn Rule.starts_like(
  self,
  assemblies: Set<Mixture>,
  matches: [Match],
  chosen: [Match],
) -> Bool {
  chosen.size <= matches.size and every reactant, found in chosen {
    @are_alike(reactant, found, matches[reactant]) and @has_linked_size(assemblies, reactant, found)
  }
}

proof fn linked_product_is_large(
  rule: Rule,
  assemblies: Set<Mixture>,
  matches: [Match],
  before: Mixture,
  after: Mixture,
  places: [Int],
  chosen: [Match],
) {
  spec reactants = reactants_of(assemblies, matches)

  require rule.has_run(assemblies, matches, before, after), are_connected(assemblies)
  require rule.is_linked_product(assemblies, matches, after, places)
  require rule.starts_like(assemblies, matches, chosen)

  claim places.size >= chosen.sum(found => found.linked_size)

  prove every n, like in chosen { share_of(places, reactants, n) >= like.linked_size } by {
    alike_has_linked_size(rule, reactants[n], n, like, matches[n])
    linked_size_is_inside(rule, assemblies, matches, before, after, places, n, like.linked_size)
  }

  shares_add_up(places, reactants, chosen)
}

pub proof fn linked_sizes_add_up(
  rule: Rule,
  assemblies: Set<Mixture>,
  matches: [Match],
  chosen: [Match],
  most: Size,
) {
  spec reactants = reactants_of(assemblies, matches)

  require rule.applies(assemblies, matches), rule.starts_like(assemblies, matches, chosen)
  require are_connected(assemblies), chosen.sum(found => found.linked_size) > most

  claim effect.is_too_large(reactants, rule.edits(reactants, matches), most)

  prove any found in chosen { found.linked_size > 0 }
  prove rule.link() is some(:bind(_, _))
  if rule.link() is some(:bind(first, _)) {
    part = spot_of(first, reactants, matches).part
    prove is_acted_on(rule.reactants, first)
    prove every before: Mixture {
      every after: Mixture {
        every made: List<Mixture> {
          if rule.has_run(assemblies, matches, before, after)
              and mixture.is_split(after.parts, made) {
            any product in made { product.parts.size > most }
          }
        }
      }
    } by {
      prove every group: Group {
        if walk.is_whole(after.parts, group.members) and group.members.has(part) {
          group.members.size > most
        }
      } by {
        linked_product_is_large(rule, assemblies, matches, before, after, group.members, chosen)
      }

      effect.piece_is_large(after, made, part, most + 1)
    }
  }
}
