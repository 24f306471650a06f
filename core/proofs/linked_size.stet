// The terms and the lemmas that show that one product has at least as many parts as the matches'
// linked sizes add up to.

part of rule

// The rule's first bond between two reactants.
spec fn Rule.link(self) -> Action? {
  @actions.first_where(action => action is :bind(a, b) and a.reactant != b.reactant)
}

// One of the actions releases this site of a reactant by name.
spec fn is_released(actions: [Action], reactant: Int, positions: [Size], spot: Spot) -> Bool {
  any action in actions {
    action is :release(target)
      and target.reactant == reactant
      and positions.get(target.end.part) is some(position)
      and position == spot.part
      and target.end.site == spot.site
  }
}

// A site has a bond, and no action releases either end.
spec fn lasts(
  parts: [Part],
  actions: [Action],
  reactant: Int,
  positions: [Size],
  spot: Spot,
) -> Bool {
  bond_at(parts, spot) is some(far)
    and not is_released(actions, reactant, positions, spot)
    and not is_released(actions, reactant, positions, far)
}

spec fn is_what_is_left(
  left: [Part],
  parts: [Part],
  actions: [Action],
  reactant: Int,
  positions: [Size],
) -> Bool {
  left.size == parts.size and every spot: Spot {
    bond_at(left, spot) is none
      or (bond_at(left, spot) == bond_at(parts, spot)
        and lasts(parts, actions, reactant, positions, spot))
  }
}

spec data Group { members: List<Int> }

// Each of `members` but the first has a bond that lasts from an earlier one.
spec fn Rule.holds_together(
  self,
  reactant: Int,
  parts: [Part],
  positions: [Size],
  members: [Int],
) -> Bool {
  members.size > 0
    and members.all_distinct(member => member)
    and (every member in members { 0 <= member < parts.size })
    and every n in 1..members.size { @is_held(reactant, parts, positions, members, n) }
}

spec fn Rule.is_held(
  self,
  reactant: Int,
  parts: [Part],
  positions: [Size],
  members: [Int],
  n: Int,
) -> Bool {
  0 <= n < members.size and any exit: Exit {
    0 <= exit.at < n
      and exit.target(parts, members) == members[n]
      and lasts(parts, @actions, reactant, positions, Spot {
        part: members[exit.at],
        site: exit.site,
      })
  }
}

// At least `size` parts stay joined to the part at some position.
spec fn Rule.has_group(
  self,
  reactant: Int,
  parts: [Part],
  positions: [Size],
  position: Int,
  size: Int,
) -> Bool {
  any group: Group {
    @holds_together(reactant, parts, positions, group.members)
      and group.members[0] == position
      and group.members.size >= size
  }
}

spec fn Rule.is_linked_size(
  self,
  reactant: Int,
  parts: [Part],
  positions: [Size],
  size: Int,
) -> Bool {
  size == 0
    or (@link() is some(link) and any target in targets_of(link) {
      target.reactant == reactant
        and positions.get(target.end.part) is some(position)
        and @has_group(reactant, parts, positions, position, size)
    })
}

pub spec fn Rule.has_linked_size(
  self,
  assemblies: Set<Mixture>,
  reactant: Int,
  found: Match,
) -> Bool {
  @is_linked_size(
    reactant,
    parts_in(assemblies, found.assembly),
    found.positions,
    found.linked_size,
  )
}

proof fn view_holds_together(
  rule: Rule,
  left: Mixture,
  assembly: Mixture,
  reactant: Int,
  positions: [Size],
  position: Int,
) {
  require is_what_is_left(left.parts, assembly.parts, rule.actions, reactant, positions),
    0 <= position < left.parts.size

  spec view = canonical.view_from(left.parts, position)
  claim rule.has_group(reactant, assembly.parts, positions, position, view.size)

  prove every exit: Exit {
    if exit.target(left.parts, view) >= 0 {
      lasts(assembly.parts, rule.actions, reactant, positions, Spot {
        part: view[exit.at],
        site: exit.site,
      }) and exit.target(assembly.parts, view) == exit.target(left.parts, view)
    }
  } by {
    prove bond_at(left.parts, Spot { part: view[exit.at], site: exit.site }) is not none
  }
}

// `before` is the reactants of a rule that applies, and `after` is what its actions make of them.
spec fn Rule.has_run(
  self,
  assemblies: Set<Mixture>,
  matches: [Match],
  before: Mixture,
  after: Mixture,
) -> Bool {
  reactants = reactants_of(assemblies, matches)
  @applies(assemblies, matches)
    and is_side_by_side(reactants, before.parts)
    and is_changed_by(before.parts, @steps(reactants, matches), after.parts)
}

proof fn offsets_rise(reactants: [List<Part>], a: Int, b: Int) {
  require 0 <= a < b <= reactants.size
  claim offset_of(reactants, a) + reactants[a].size <= offset_of(reactants, b)
}

// A target's spot is a part of its own reactant, and of no other.
proof fn spot_is_in_reactant(
  rule: Rule,
  assemblies: Set<Mixture>,
  matches: [Match],
  target: Target,
  reactant: Int,
) {
  require rule.applies(assemblies, matches),
    is_acted_on(rule.reactants, target),
    0 <= reactant < matches.size

  spec reactants = reactants_of(assemblies, matches)
  claim (target.reactant == reactant)
    == (0
      <= spot_of(target, reactants, matches).part - offset_of(reactants, reactant)
      < reactants[reactant].size)
}

spec fn touches(step: Step, a: Spot, b: Spot) -> Bool {
  match step {
    :bind(first, second) => first == a or second == a
    :release(spot) => spot == a or spot == b
    :set(_, _) => false
  }
}

// A bond that's there after `count` steps is there at the end, if no later step touches it.
proof fn bond_is_kept(parts: [Part], steps: [Step], count: Int, a: Spot, b: Spot) {
  require 0 <= count <= steps.size, bond_after(parts, steps[..count], a) == b
  require every later in count..steps.size { not touches(steps[later], a, b) }
  claim bond_after(parts, steps, a) == b
}

proof fn lasting_bond_is_kept(
  rule: Rule,
  assemblies: Set<Mixture>,
  matches: [Match],
  before: Mixture,
  after: Mixture,
  reactant: Int,
  spot: Spot,
) {
  spec reactants = reactants_of(assemblies, matches)
  spec offset = offset_of(reactants, reactant)

  require rule.has_run(assemblies, matches, before, after), 0 <= reactant < matches.size
  require lasts(reactants[reactant], rule.actions, reactant, matches[reactant].positions, spot)

  claim walk.neighbor(after.parts, offset + spot.part, spot.site)
    == offset + walk.neighbor(reactants[reactant], spot.part, spot.site)

  steps = rule.steps(reactants, matches)
  positions = matches[reactant].positions
  if bond_at(reactants[reactant], spot) is some(far) {
    a = Spot { part: offset + spot.part, site: spot.site }
    b = Spot { part: offset + far.part, site: far.site }
    prove 0 <= far.part < reactants[reactant].size
    prove effect.is_part_shifted(
      reactants[reactant][spot.part],
      before.parts[offset + spot.part],
      offset,
    )
    prove bond_at(before.parts, a) == b
    prove every action in rule.actions {
      every target in targets_of(action) {
        if spot_of(target, reactants, matches) == a or spot_of(target, reactants, matches) == b {
          target.reactant == reactant
        }
      }
    } by {
      spot_is_in_reactant(rule, assemblies, matches, target, reactant)
    }

    prove every target: Target {
      if target.reactant == reactant
          and is_acted_on(rule.reactants, target)
          and spot_of(target, reactants, matches) == a {
        test_of(rule.reactants, target) != :free
          and not is_freed(rule.reactants, rule.actions, target)
      }
    } by {
      prove rule.reactants[reactant].is_found_at(reactants[reactant], positions)
      prove positions[target.end.part] == spot.part
      prove if test_of(rule.reactants, target) is some(:to(end)) {
        positions.get(end.part) is some(position) and position == far.part and end.site == far.site
      }
    }

    prove every n, action in rule.actions { not touches(steps[n], a, b) }

    bond_is_kept(before.parts, steps, 0, a, b)
  }
}

proof fn new_bond_is_kept(
  rule: Rule,
  assemblies: Set<Mixture>,
  matches: [Match],
  before: Mixture,
  after: Mixture,
  at: Int,
  a: Target,
  b: Target,
) {
  spec reactants = reactants_of(assemblies, matches)

  require rule.has_run(assemblies, matches, before, after),
    0 <= at < rule.actions.size,
    rule.actions[at] == :bind(a, b)

  claim bond_at(after.parts, spot_of(a, reactants, matches)) == spot_of(b, reactants, matches)

  steps = rule.steps(reactants, matches)
  prove targets_of(rule.actions[at])[0] == a and targets_of(rule.actions[at])[1] == b
  prove every action in rule.actions {
    every target in targets_of(action) {
      (target == a or spot_of(target, reactants, matches) != spot_of(a, reactants, matches))
        and (target == b or spot_of(target, reactants, matches) != spot_of(b, reactants, matches))
    }
  } by {
    spots_differ(rule, assemblies, matches, target, a)
    spots_differ(rule, assemblies, matches, target, b)
  }

  prove every n in at + 1..steps.size {
    not touches(steps[n], spot_of(a, reactants, matches), spot_of(b, reactants, matches))
  }

  bond_is_kept(
    before.parts,
    steps,
    at + 1,
    spot_of(a, reactants, matches),
    spot_of(b, reactants, matches),
  )
}

proof fn spots_differ(
  rule: Rule,
  assemblies: Set<Mixture>,
  matches: [Match],
  a: Target,
  b: Target,
) {
  spec reactants = reactants_of(assemblies, matches)

  require rule.applies(assemblies, matches),
    is_acted_on(rule.reactants, a),
    is_acted_on(rule.reactants, b)

  claim a == b or spot_of(a, reactants, matches) != spot_of(b, reactants, matches)
}

proof fn group_is_joined(
  rule: Rule,
  assemblies: Set<Mixture>,
  matches: [Match],
  before: Mixture,
  after: Mixture,
  reactant: Int,
  members: [Int],
) {
  spec reactants = reactants_of(assemblies, matches)

  require rule.has_run(assemblies, matches, before, after), 0 <= reactant < matches.size
  require rule.holds_together(reactant, reactants[reactant], matches[reactant].positions, members)

  claim effect.is_joined(after.parts, shifted(members, offset_of(reactants, reactant)))

  moved = shifted(members, offset_of(reactants, reactant))
  prove every n in 1..members.size { effect.is_reached(after.parts, moved, n) } by {
    prove every exit: Exit {
      if 0 <= exit.at < n
          and exit.target(reactants[reactant], members) == members[n]
          and lasts(reactants[reactant], rule.actions, reactant, matches[reactant].positions, Spot {
            part: members[exit.at],
            site: exit.site,
          }) {
        exit.target(after.parts, moved) == moved[n]
      }
    } by {
      lasting_bond_is_kept(rule, assemblies, matches, before, after, reactant, Spot {
        part: members[exit.at],
        site: exit.site,
      })
    }
  }
}

spec fn shifted(members: [Int], offset: Int) -> [Int] { members.map(member => member + offset) }

proof fn groups_are_in_one_product(
  rule: Rule,
  assemblies: Set<Mixture>,
  matches: [Match],
  before: Mixture,
  after: Mixture,
  made: [Mixture],
  a: Target,
  b: Target,
  first: [Int],
  second: [Int],
) {
  spec reactants = reactants_of(assemblies, matches)

  require rule.has_run(assemblies, matches, before, after), mixture.is_split(after.parts, made)
  require rule.actions.has(:bind(a, b)),
    a.reactant != b.reactant,
    is_acted_on(rule.reactants, a),
    is_acted_on(rule.reactants, b)
  require rule.holds_together(
    a.reactant,
    reactants[a.reactant],
    matches[a.reactant].positions,
    first,
  )
  require rule.holds_together(
    b.reactant,
    reactants[b.reactant],
    matches[b.reactant].positions,
    second,
  )
  require first[0] == matches[a.reactant].positions[a.end.part],
    second[0] == matches[b.reactant].positions[b.end.part]

  claim any product in made { product.parts.size >= first.size + second.size }

  group_is_joined(rule, assemblies, matches, before, after, a.reactant, first)
  group_is_joined(rule, assemblies, matches, before, after, b.reactant, second)
  if rule.actions.find(:bind(a, b)) is some(at) {
    new_bond_is_kept(rule, assemblies, matches, before, after, at, a, b)
  }

  offsets_rise(reactants, min(a.reactant, b.reactant), max(a.reactant, b.reactant))
  moved_a = shifted(first, offset_of(reactants, a.reactant))
  moved_b = shifted(second, offset_of(reactants, b.reactant))
  effect.linked_are_joined(after.parts, moved_a, moved_b, a.end.site)
  effect.joined_is_in_one_piece(after, made, moved_a + moved_b)
}

// A match that's like `found` has a group as large as the linked size of `found`.
proof fn alike_has_group(
  rule: Rule,
  assemblies: Set<Mixture>,
  matches: [Match],
  chosen: [Match],
  link: Action,
  target: Target,
) {
  require rule.applies(assemblies, matches), rule.starts_like(assemblies, matches, chosen)
  require rule.link() == link, targets_of(link).has(target), is_acted_on(rule.reactants, target)

  spec found = matches[target.reactant]
  claim rule.has_group(
    target.reactant,
    parts_in(assemblies, found.assembly),
    found.positions,
    found.positions[target.end.part],
    chosen.get(target.reactant)?.linked_size else 0,
  )

  parts = parts_in(assemblies, found.assembly)
  prove rule.holds_together(
    target.reactant,
    parts,
    found.positions,
    Group { members: [found.positions[target.end.part]] }.members,
  )
  if chosen.get(target.reactant) is some(like) {
    prove every spot: Spot {
      is_released(rule.actions, target.reactant, like.positions, spot)
        == is_released(rule.actions, target.reactant, found.positions, spot)
    }

    prove every group: Group {
      if rule.holds_together(target.reactant, parts, like.positions, group.members) {
        rule.holds_together(target.reactant, parts, found.positions, group.members)
      }
    }
  }
}

// `chosen` is like the first few of `matches`, and has true linked sizes.
pub spec fn Rule.starts_like(
  self,
  assemblies: Set<Mixture>,
  matches: [Match],
  chosen: [Match],
) -> Bool {
  chosen.size <= matches.size and every reactant, found in chosen {
    @are_alike(reactant, found, matches[reactant]) and @has_linked_size(assemblies, reactant, found)
  }
}

pub proof fn linked_sizes_add_up(
  rule: Rule,
  assemblies: Set<Mixture>,
  matches: [Match],
  chosen: [Match],
  most: Size,
) {
  spec reactants = reactants_of(assemblies, matches)

  require rule.applies(assemblies, matches), rule.starts_like(assemblies, matches, chosen)
  require chosen.sum(found => found.linked_size) > most

  claim effect.is_too_large(reactants, rule.steps(reactants, matches), most)

  if rule.link() is some(link) and link is :bind(a, b) {
    size_a = chosen.get(a.reactant)?.linked_size else 0
    size_b = chosen.get(b.reactant)?.linked_size else 0

    prove size_a + size_b > most
    alike_has_group(rule, assemblies, matches, chosen, link, a)
    alike_has_group(rule, assemblies, matches, chosen, link, b)
    prove every before: Mixture {
      every after: Mixture {
        every made: List<Mixture> {
          if rule.has_run(assemblies, matches, before, after)
              and mixture.is_split(after.parts, made) {
            any product in made { product.parts.size > most }
          }
        }
      }
    } by {
      prove every first: Group {
        every second: Group {
          if rule.holds_together(
            a.reactant,
            reactants[a.reactant],
            matches[a.reactant].positions,
            first.members,
          )
              and rule.holds_together(
                b.reactant,
                reactants[b.reactant],
                matches[b.reactant].positions,
                second.members,
              )
              and first.members[0] == matches[a.reactant].positions[a.end.part]
              and second.members[0] == matches[b.reactant].positions[b.end.part] {
            any product in made {
              product.parts.size >= first.members.size + second.members.size
            }
          }
        }
      } by {
        groups_are_in_one_product(
          rule, assemblies, matches, before, after, made, a, b, first.members, second.members,
        )
      }
    }
  }
}
