// A rule is a pattern for each reactant, and actions on the sites that the patterns match.
//
// What an action needs, such as a free site to bind, is added to the patterns as the rule is built.
// So a rule applies to every match, and never has to stop halfway. This file builds rules, and
// application.stet matches and runs them.

part application, linked_size, proofs/linked_size

import ./canonical
import ./effect {
  Edit, Group, Spot, bond_after, bond_at, is_changed_by, is_side_by_side, offset_of, yields,
}
import ./mixture { End, Mixture, Part, count_in, parts_in }
import ./views
import ./walk { Exit }
import ./pattern { BondTest, Pattern, SiteTest }

// A site in one of a rule's patterns.
pub data Target { reactant: Size, end: End }

pub type Action = bind(Target, Target) | release(Target) | set(Target, Size)

pub type Rule {
  pub readonly name: Text,
  pub readonly reactants: List<Pattern>,
  actions: List<Action>,
}
  // Matches only list the ways to place the parts that are acted on, so no action may use another.
  claim every action in @actions {
    every target in targets_of(action) { is_acted_on(@reactants, target) }
  }
  // A bond is only made at a site that's free or released, and no later action touches it.
  claim every at, action in @actions {
    every target in targets_of(action) {
      if action is :bind(_, _) {
        (test_of(@reactants, target) == :free or is_freed(@reactants, @actions, target))
          and every later in at + 1..@actions.size {
            @actions[later] is :set(_, _) or not targets_of(@actions[later]).has(target)
          }
      }
    }
  }
  claim every action in @actions {
    every target in targets_of(action) { test_of(@reactants, target) is not none }
  }

spec fn targets_of(action: Action) -> [Target] {
  match action {
    :bind(a, b) => [a, b]
    :release(target) | :set(target, _) => [target]
  }
}

spec fn is_acted_on(reactants: [Pattern], target: Target) -> Bool {
  target.reactant < reactants.size
    and target.end.part < reactants[target.reactant].parts.size
    and reactants[target.reactant].parts[target.end.part].is_acted_on
}

// Why an action can't be added to a rule.
pub type Conflict = already_bound | already_free | binds_itself | just_bound | set_twice

Conflict is Shown {
  fn text(self) -> Text {
    match self {
      :already_bound => "a site holds one bond, so release it before binding it again"
      :already_free => "this site is already free"
      :binds_itself => "a site can't bind to itself"
      :just_bound => "this would release a bond that the rule has just made"
      :set_twice => "the rule already sets this site"
    }
  }
}

pub fn Rule.new(name: Str, take reactants: List<Pattern>) -> Rule {
  claim result.name == name and result.reactants == old reactants and result.actions.is_empty()

  Rule { name, reactants, actions: [] }
}

// Adds an action that runs after the earlier ones. It fails if the action could never apply.
pub fn Rule.add(edit self, action: Action) {
  claim if succeeds {
    @actions == old @actions + [action] and @reactants.size == old @reactants.size
  }

  // The rule now applies just where it did before and the action has what it needs.
  claim if succeeds {
    every reactant in 0..@reactants.size {
      every assembly: Mixture {
        every positions: List<Size> {
          @reactants[reactant].is_found_at(assembly.parts, positions)
            == ((old self).reactants[reactant].is_found_at(assembly.parts, positions)
              and every target in targets_of(action) {
                target.reactant != reactant
                  or is_met((old self).need_of(action, target), target, assembly.parts, positions)
              })
        }
      }
    }
  }

  match action {
    :bind(a, b) => {
      if a == b { fail Conflict.binds_itself }
      if not @can_bind(a) or not @can_bind(b) { fail Conflict.already_bound }
      for target in [a, b] {
        @act_on(target, if @releases(target) { :unmentioned } else { :free })
      }
    }
    :release(target) => {
      if @binds(target) { fail Conflict.just_bound }
      if @is_known_free(target) { fail Conflict.already_free }
      @act_on(target, :bound)
    }
    :set(target, _) => {
      if @actions.any(earlier => earlier is :set(other, _) and other == target) {
        fail Conflict.set_twice
      }

      @act_on(target, :unmentioned)
    }
  }

  @actions.push(action)
}

// What an action needs of one of its sites, before any action has run. This is README.md's table.
spec fn Rule.need_of(self, action: Action, target: Target) -> BondTest {
  match action {
    :bind(_, _) => if is_freed(@reactants, @actions, target) { :unmentioned } else { :free }
    :release(_) => :bound
    :set(_, _) => :unmentioned
  }
}

spec fn is_freed(reactants: [Pattern], actions: [Action], target: Target) -> Bool {
  any action in actions {
    action is :release(released)
      and released.reactant == target.reactant
      and (released.end == target.end or test_of(reactants, target) == :to(released.end))
  }
}

spec fn test_of(reactants: [Pattern], target: Target) -> BondTest? {
  part = try (try reactants.get(target.reactant)).parts.get(target.end.part)
  part.sites.get(target.end.site)?.bond
}

spec fn is_met(need: BondTest, target: Target, parts: [Part], positions: [Size]) -> Bool {
  positions.get(target.end.part) is some(position)
    and parts.get(position) is some(part)
    and part.sites.get(target.end.site) is some(site)
    and SiteTest { bond: need }.is_met_by(site)
}

// Notes that an action uses a site, and what it needs of a bond that the pattern doesn't mention.
fn Rule.act_on(edit self, target: Target, need: BondTest) {
  proved require need is not :to(_)
  claim @actions == old @actions
    and @reactants.size == old @reactants.size
    and is_acted_on(@reactants, target)
    and test_of(@reactants, target) is not none
  claim every other: Target {
    (is_acted_on(@reactants, other) or not is_acted_on(old @reactants, other))
      and test_of(@reactants, other)
        == if other == target and test_of(old @reactants, other) == :unmentioned {
          need
        } else {
          test_of(old @reactants, other)
        }
  }

  claim if test_of(old @reactants, target) is some(test)
      and (test is :unmentioned
        or need is :unmentioned
        or test == need
        or (test is :to(_) and need is :bound)) {
    every reactant in 0..@reactants.size {
      every assembly: Mixture {
        every positions: List<Size> {
          @reactants[reactant].is_found_at(assembly.parts, positions)
            == ((old self).reactants[reactant].is_found_at(assembly.parts, positions)
              and (target.reactant != reactant or is_met(need, target, assembly.parts, positions)))
        }
      }
    }
  }

  edit part = @reactants[target.reactant].parts[target.end.part]
  part.is_acted_on = true
  if part.sites[target.end.site].bond is :unmentioned { part.sites[target.end.site].bond = need }
}

fn Rule.bond_test(self, target: Target) -> BondTest {
  @reactants[target.reactant].parts[target.end.part].sites[target.end.site].bond
}

fn Rule.binds(self, target: Target) -> Bool {
  @actions.any(action => action is :bind(a, b) and (a == target or b == target))
}

// Whether an action releases a site, or the other end of a bond that the pattern gives it.
fn Rule.releases(self, target: Target) -> Bool {
  @actions.has(:release(target))
    or (@bond_test(target) is :to(end) and @actions.has(:release(Target { ..target, end })))
}

fn Rule.is_known_free(self, target: Target) -> Bool {
  @bond_test(target) is :free or @releases(target)
}

fn Rule.can_bind(self, target: Target) -> Bool {
  not @binds(target) and (@bond_test(target) is :unmentioned or @is_known_free(target))
}
