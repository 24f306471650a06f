// A rule is a pattern for each reactant, and actions on the sites that the patterns match.
//
// What an action needs, such as a free site to bind, is added to the patterns as the rule is built.
// So a rule applies to every match, and never has to stop halfway.

part proofs/linked_size

import ./canonical
import ./effect {
  Group, Spot, Step, bond_after, bond_at, is_changed_by, is_side_by_side, offset_of, yields,
}
import ./mixture { End, Mixture, Part, count_in, parts_in }
import ./walk { Exit }
import ./pattern { BondTest, Pattern, SiteTest }

// A site in one of a rule's patterns.
pub data Target { reactant: Size, end: End }

pub type Action = bind(Target, Target) | release(Target) | set(Target, Size)

pub type Rule {
  pub readonly name: Text,
  pub readonly reactants: List<Pattern>,
  actions: List<Action>,
}
  // Matches only list the ways to place the parts that are acted on, so no action may use another.
  claim every action in @actions {
    every target in targets_of(action) { is_acted_on(@reactants, target) }
  }
  // A bond is only made at a site that's free or released, and no later action touches it.
  claim every at, action in @actions {
    every target in targets_of(action) {
      if action is :bind(_, _) {
        (test_of(@reactants, target) == :free or is_freed(@reactants, @actions, target))
          and every later in at + 1..@actions.size {
            @actions[later] is :set(_, _) or not targets_of(@actions[later]).has(target)
          }
      }
    }
  }
  claim every action in @actions {
    every target in targets_of(action) { test_of(@reactants, target) is not none }
  }

spec fn targets_of(action: Action) -> [Target] {
  match action {
    :bind(a, b) => [a, b]
    :release(target) | :set(target, _) => [target]
  }
}

spec fn is_acted_on(reactants: [Pattern], target: Target) -> Bool {
  target.reactant < reactants.size
    and target.end.part < reactants[target.reactant].parts.size
    and reactants[target.reactant].parts[target.end.part].is_acted_on
}

// Why an action can't be added to a rule.
pub type Conflict = already_bound | already_free | binds_itself | just_bound | set_twice

Conflict is Shown {
  fn text(self) -> Text {
    match self {
      :already_bound => "a site holds one bond, so release it before binding it again"
      :already_free => "this site is already free"
      :binds_itself => "a site can't bind to itself"
      :just_bound => "this would release a bond that the rule has just made"
      :set_twice => "the rule already sets this site"
    }
  }
}

pub fn Rule.new(name: Str, take reactants: List<Pattern>) -> Rule {
  claim result.name == name and result.reactants == old reactants and result.actions.is_empty()

  Rule { name, reactants, actions: [] }
}

// Adds an action that runs after the earlier ones. It fails if the action could never apply.
pub fn Rule.add(edit self, action: Action) {
  claim if succeeds {
    @actions == old @actions + [action] and @reactants.size == old @reactants.size
  }

  // The rule now applies just where it did before and the action has what it needs.
  claim if succeeds {
    every reactant in 0..@reactants.size {
      every assembly: Mixture {
        every positions: List<Size> {
          @reactants[reactant].is_found_at(assembly.parts, positions)
            == ((old self).reactants[reactant].is_found_at(assembly.parts, positions)
              and every target in targets_of(action) {
                target.reactant != reactant
                  or is_met((old self).need_of(action, target), target, assembly.parts, positions)
              })
        }
      }
    }
  }

  match action {
    :bind(a, b) => {
      if a == b { fail Conflict.binds_itself }
      if not @can_bind(a) or not @can_bind(b) { fail Conflict.already_bound }
      for target in [a, b] {
        @act_on(target, if @releases(target) { :unmentioned } else { :free })
      }
    }
    :release(target) => {
      if @binds(target) { fail Conflict.just_bound }
      if @is_known_free(target) { fail Conflict.already_free }
      @act_on(target, :bound)
    }
    :set(target, _) => {
      if @actions.any(earlier => earlier is :set(other, _) and other == target) {
        fail Conflict.set_twice
      }

      @act_on(target, :unmentioned)
    }
  }

  @actions.push(action)
}

// What an action needs of one of its sites, before any action has run. This is README.md's table.
spec fn Rule.need_of(self, action: Action, target: Target) -> BondTest {
  match action {
    :bind(_, _) => if is_freed(@reactants, @actions, target) { :unmentioned } else { :free }
    :release(_) => :bound
    :set(_, _) => :unmentioned
  }
}

spec fn is_freed(reactants: [Pattern], actions: [Action], target: Target) -> Bool {
  any action in actions {
    action is :release(released)
      and released.reactant == target.reactant
      and (released.end == target.end or test_of(reactants, target) == :to(released.end))
  }
}

spec fn test_of(reactants: [Pattern], target: Target) -> BondTest? {
  part = try (try reactants.get(target.reactant)).parts.get(target.end.part)
  part.sites.get(target.end.site)?.bond
}

spec fn is_met(need: BondTest, target: Target, parts: [Part], positions: [Size]) -> Bool {
  positions.get(target.end.part) is some(position)
    and parts.get(position) is some(part)
    and part.sites.get(target.end.site) is some(site)
    and SiteTest { bond: need }.is_met_by(site)
}

// Notes that an action uses a site, and what it needs of a bond that the pattern doesn't mention.
fn Rule.act_on(edit self, target: Target, need: BondTest) {
  proved require need is not :to(_)
  claim @actions == old @actions
    and @reactants.size == old @reactants.size
    and is_acted_on(@reactants, target)
    and test_of(@reactants, target) is not none
  claim every other: Target {
    (is_acted_on(@reactants, other) or not is_acted_on(old @reactants, other))
      and test_of(@reactants, other)
        == if other == target and test_of(old @reactants, other) == :unmentioned {
          need
        } else {
          test_of(old @reactants, other)
        }
  }

  claim if test_of(old @reactants, target) is some(test)
      and (test is :unmentioned
        or need is :unmentioned
        or test == need
        or (test is :to(_) and need is :bound)) {
    every reactant in 0..@reactants.size {
      every assembly: Mixture {
        every positions: List<Size> {
          @reactants[reactant].is_found_at(assembly.parts, positions)
            == ((old self).reactants[reactant].is_found_at(assembly.parts, positions)
              and (target.reactant != reactant or is_met(need, target, assembly.parts, positions)))
        }
      }
    }
  }

  edit part = @reactants[target.reactant].parts[target.end.part]
  part.is_acted_on = true
  if part.sites[target.end.site].bond is :unmentioned { part.sites[target.end.site].bond = need }
}

fn Rule.bond_test(self, target: Target) -> BondTest {
  @reactants[target.reactant].parts[target.end.part].sites[target.end.site].bond
}

fn Rule.binds(self, target: Target) -> Bool {
  @actions.any(action => action is :bind(a, b) and (a == target or b == target))
}

// Whether an action releases a site, or the other end of a bond that the pattern gives it.
fn Rule.releases(self, target: Target) -> Bool {
  @actions.has(:release(target))
    or (@bond_test(target) is :to(end) and @actions.has(:release(Target { ..target, end })))
}

fn Rule.is_known_free(self, target: Target) -> Bool {
  @bond_test(target) is :free or @releases(target)
}

fn Rule.can_bind(self, target: Target) -> Bool {
  not @binds(target) and (@bond_test(target) is :unmentioned or @is_known_free(target))
}

// Which assembly a reactant's pattern matched, and the positions of the pattern's parts in it.
pub data Match {
  assembly: Size,
  positions: List<Size>,
  // How many parts the match is sure to bring to the product that has the rule's first bond between
  // two reactants. That product has at least the sum of these over all the reactants.
  linked_size: Size,
}

// The parts of each match's assembly.
pub spec fn reactants_of(assemblies: Set<Mixture>, matches: [Match]) -> [List<Part>] {
  matches.map(found => parts_in(assemblies, found.assembly))
}

// The rule's actions, on the sites that the matches give them.
pub spec fn Rule.steps(self, reactants: [List<Part>], matches: [Match]) -> [Step] {
  @actions.map(action => step_of(action, reactants, matches))
}

spec fn step_of(action: Action, reactants: [List<Part>], matches: [Match]) -> Step {
  match action {
    :bind(a, b) => :bind(spot_of(a, reactants, matches), spot_of(b, reactants, matches))
    :release(target) => :release(spot_of(target, reactants, matches))
    :set(target, state) => :set(spot_of(target, reactants, matches), state)
  }
}

spec fn spot_of(target: Target, reactants: [List<Part>], matches: [Match]) -> Spot {
  position = if matches.get(target.reactant) is some(found) {
    found.positions.get(target.end.part) else 0
  } else {
    0
  }

  Spot { part: offset_of(reactants, target.reactant) + position, site: target.end.site }
}

pub spec fn Rule.is_match(self, assemblies: Set<Mixture>, reactant: Int, found: Match) -> Bool {
  0 <= reactant < @reactants.size
    and found.assembly < assemblies.size
    and @reactants[reactant].is_found_at(parts_in(assemblies, found.assembly), found.positions)
}

// The rule's context is found, with a match for each reactant.
pub spec fn Rule.applies(self, assemblies: Set<Mixture>, matches: [Match]) -> Bool {
  matches.size == @reactants.size
    and every reactant, found in matches { @is_match(assemblies, reactant, found) }
}

// Two matches differ at most in where they put parts that are only context.
pub spec fn Rule.are_alike(self, reactant: Int, a: Match, b: Match) -> Bool {
  0 <= reactant < @reactants.size
    and a.assembly == b.assembly
    and @reactants[reactant].acts_alike(a.positions, b.positions)
}

pub spec fn Rule.are_all_alike(self, a: [Match], b: [Match]) -> Bool {
  a.size == b.size
    and every reactant in 0..a.size { @are_alike(reactant, a[reactant], b[reactant]) }
}

pub proof fn context_is_ignored(rule: Rule, reactants: [List<Part>], a: [Match], b: [Match]) {
  require rule.are_all_alike(a, b)
  claim rule.steps(reactants, a) == rule.steps(reactants, b)
}

// Returns the matches of one reactant's pattern in one assembly.
pub fn Rule.matches(self, reactant: Size, assemblies: Set<Mixture>, id: Size) -> List<Match> {
  claim every found in result {
    found.assembly == id and @is_match(assemblies, reactant, found)
  }

  claim every found in result { @has_linked_size(assemblies, reactant, found) }

  claim every wanted: Match {
    if wanted.assembly == id and @is_match(assemblies, reactant, wanted) {
      any found in result { @are_alike(reactant, found, wanted) }
    }
  }

  assembly = assemblies.key_at(id)
  found = @reactants[reactant].matches(assembly)
  if found.is_empty() { return [] }

  linked = @linked_targets()
  found.map(positions => {
    linked_size = @linked_size(reactant, linked, assembly, positions)
    Match { assembly: id, linked_size, positions }
  })
}

// Returns ends of the rule's new bonds that are sure to be in one product with its first bond
// between two reactants.
fn Rule.linked_targets(self) -> List<Target> {
  claim @are_linked(result)

  link = @actions.first_where(action => action is :bind(a, b) and a.reactant != b.reactant)
  some(:bind(first, _)) = link else return []

  var linked: List<Target> = [first], at = 0
  while at < linked.size {
    invariant @are_linked(linked)

    for action in @actions {
      invariant @are_linked(linked) and at < linked.size

      :bind(a, b) = action else continue
      if @keeps_together(linked[at], a) or @keeps_together(linked[at], b) {
        linked.push_unique(a)
        linked.push_unique(b)
      }
    }

    at += 1
  }

  linked
}

// Whether two sites are on one part, or in a reactant that loses no bond.
fn Rule.keeps_together(self, a: Target, b: Target) -> Bool {
  a.reactant == b.reactant
    and (a.end.part == b.end.part
      or not @actions.any(action => action is :release(target) and target.reactant == a.reactant))
}

// Counts the parts of a reactant that are still joined to a linked target when its releases have
// run. They may be in several pieces, as when another reactant is inserted between them.
fn Rule.linked_size(
  self,
  reactant: Size,
  linked: [Target],
  assembly: Mixture,
  positions: [Size],
) -> Size {
  proved require @are_linked(linked)
  claim @is_linked_size(reactant, assembly.parts, positions, result)

  if not linked.any(target => target.reactant == reactant) { return 0 }

  var released = copy assembly
  for at, action in @actions {
    invariant is_what_is_left(released.parts, assembly.parts, @actions[..at], reactant, positions)

    if action is :release(target) and target.reactant == reactant {
      released.release(End { part: positions[target.end.part], site: target.end.site })
    }
  }

  var members = List<Size>()
  for target in linked {
    // Only whole pieces are counted, so a new target's piece has none of their parts.
    invariant walk.is_whole(released.parts, members)
    invariant @are_linked_parts(reactant, assembly.parts, positions, members)

    if target.reactant != reactant { continue }
    position = positions[target.end.part]
    if members.has(position) { continue }
    piece = canonical.members_of(released.parts, position)
    proof piece_is_linked(self, released, assembly, target, positions, members, piece)
    members.append(piece)
  }

  members.size
}

// Applies the rule to a copy of each matched assembly, and returns the assemblies that result.
pub fn Rule.apply(self, assemblies: Set<Mixture>, matches: [Match]) -> List<Mixture> {
  require matches.size == @reactants.size
  claim every kind: Size {
    result.sum(product => product.count(kind))
      == matches.sum(found => count_in(assemblies, found.assembly, kind))
  }

  spec reactants = reactants_of(assemblies, matches)
  claim yields(reactants, @steps(reactants, matches), result)
  claim every product in result { canonical.is_canonical(product.parts) }

  @run(assemblies, matches).split()
}

// Lays out a copy of each matched assembly, one after another, and runs the actions on them. Each
// part keeps its place.
pub fn Rule.run(self, assemblies: Set<Mixture>, matches: [Match]) -> Mixture {
  require matches.size == @reactants.size
  claim every kind: Size {
    result.count(kind) == matches.sum(found => count_in(assemblies, found.assembly, kind))
  }

  spec reactants = reactants_of(assemblies, matches)
  spec steps = @steps(reactants, matches)
  claim any laid_out: Mixture {
    is_side_by_side(reactants, laid_out.parts)
      and is_changed_by(laid_out.parts, steps, result.parts)
  }

  var mixture = Mixture(), offsets = List<Size>()
  for at, found in matches {
    invariant offsets.size == at and mixture.parts.size == offset_of(reactants, at)
    invariant every n in 0..at {
      offsets[n] == offset_of(reactants, n)
        and effect.is_shifted(reactants[n], mixture.parts, offsets[n])
    }

    offsets.push(mixture.parts.size)
    mixture.add_all(assemblies.key_at(found.assembly))
  }

  spec before = mixture
  prove is_side_by_side(reactants, before.parts)
  for at, action in @actions {
    invariant is_changed_by(before.parts, steps[..at], mixture.parts)

    prove steps[..at + 1][..at] == steps[..at] and steps[at] == step_of(action, reactants, matches)
    match action {
      :bind(a, b) => mixture.bind(locate(a, matches, offsets), locate(b, matches, offsets))
      :release(target) => mixture.release(locate(target, matches, offsets))
      :set(target, state) => mixture.set_state(locate(target, matches, offsets), state)
    }
  }

  mixture
}

// Finds a target in the mixture of all the reactants. `offsets` says where each of them starts.
fn locate(target: Target, matches: [Match], offsets: [Size]) -> End {
  position = matches[target.reactant].positions[target.end.part]
  End { part: offsets[target.reactant] + position, site: target.end.site }
}
