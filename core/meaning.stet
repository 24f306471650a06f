// What a catalog's reactions have to do with a model's rules, for proofs. There's no code here.

import ./catalog { Catalog, Reaction, describes, only_grew }
import ./effect { is_too_large, yields }
import ./mixture { Mixture }
import ./rule { Match, Rule, reactants_of }

// `reaction` is what a rule's actions do at `matches`.
pub spec fn gives(
  assemblies: Set<Mixture>,
  applied: Rule,
  matches: [Match],
  reaction: Reaction,
) -> Bool {
  opaque

  reactants = reactants_of(assemblies, matches)
  (every each in matches { each.assembly < assemblies.size }) and any made: List<Mixture> {
    yields(reactants, applied.edits(reactants, matches), made)
      and describes(assemblies, reaction, applied.name, matches.map(each => each.assembly), made)
  }
}

// The rule's context is found somewhere that gives this reaction.
pub spec fn is_real(assemblies: Set<Mixture>, applied: Rule, reaction: Reaction) -> Bool {
  any matches: List<Match> {
    applied.applies(assemblies, matches) and gives(assemblies, applied, matches, reaction)
  }
}

// Each reaction comes from one of the rules.
pub spec fn follows(found: Catalog, rules: [Rule]) -> Bool {
  every reaction in found.reactions {
    any each in rules { is_real(found.assemblies, each, reaction) }
  }
}

// The catalog has what the rule does at `matches`, unless that gives back the same assemblies.
pub spec fn is_listed(found: Catalog, applied: Rule, matches: [Match]) -> Bool {
  any reaction: Reaction {
    gives(found.assemblies, applied, matches, reaction) and found.accounts_for(reaction)
  }
}

// Wherever a rule applies to the catalog's assemblies, the catalog has the result.
pub spec fn is_closed(found: Catalog, rules: [Rule]) -> Bool {
  every each in rules {
    every matches: List<Match> {
      if each.applies(found.assemblies, matches) { is_listed(found, each, matches) }
    }
  }
}

// If the rule applies at `matches`, one of its products has more than `max_parts` parts.
pub spec fn is_over(
  assemblies: Set<Mixture>,
  applied: Rule,
  matches: [Match],
  max_parts: Int,
) -> Bool {
  opaque

  reactants = reactants_of(assemblies, matches)
  (every each in matches { each.assembly < assemblies.size })
    and (not applied.applies(assemblies, matches)
      or is_too_large(reactants, applied.edits(reactants, matches), max_parts))
}

// The rule applies at `matches`, in assemblies that were known when a round began.
pub spec fn is_due(found: Catalog, applied: Rule, matches: [Match], round: Int) -> Bool {
  applied.applies(found.assemblies, matches)
    and every each in matches { found.round_of(each.assembly) < round }
}

// The catalog has all that the rules could do up to some round, apart from what's too large.
pub spec fn is_closed_up_to(found: Catalog, rules: [Rule], max_parts: Int, round: Int) -> Bool {
  every each in rules {
    every matches: List<Match> {
      if is_due(found, each, matches, round) {
        is_listed(found, each, matches) or is_over(found.assemblies, each, matches, max_parts)
      }
    }
  }
}

// Recording the products that a rule yields gives a real reaction.
pub proof fn reaction_is_real(
  before: Set<Mixture>,
  after: Set<Mixture>,
  applied: Rule,
  matches: [Match],
  made: List<Mixture>,
) {
  spec reactants = reactants_of(before, matches)

  require only_grew(before, after), applied.applies(before, matches)
  require yields(reactants, applied.edits(reactants, matches), made)

  claim applied.applies(after, matches)
  claim every reaction: Reaction {
    if describes(after, reaction, applied.name, matches.map(each => each.assembly), made) {
      gives(after, applied, matches, reaction)
    }
  }

  prove reactants_of(after, matches) == reactants
}

pub proof fn reactions_stay_real(
  before: Set<Mixture>,
  after: Set<Mixture>,
  applied: Rule,
  matches: [Match],
  reaction: Reaction,
) {
  require only_grew(before, after), gives(before, applied, matches, reaction)
  claim gives(after, applied, matches, reaction)
  claim if applied.applies(before, matches) { applied.applies(after, matches) }

  prove reactants_of(after, matches) == reactants_of(before, matches)
}

pub proof fn still_follows(before: Catalog, after: Catalog, rules: [Rule], applied: Rule) {
  require follows(before, rules), rules.has(applied), only_grew(before.assemblies, after.assemblies)
  require every reaction in after.reactions {
    before.reactions.has(reaction) or is_real(after.assemblies, applied, reaction)
  }

  claim follows(after, rules)

  prove every each in rules {
    every reaction in before.reactions {
      every matches: List<Match> {
        if each.applies(before.assemblies, matches)
            and gives(before.assemblies, each, matches, reaction) {
          each.applies(after.assemblies, matches)
            and gives(after.assemblies, each, matches, reaction)
        }
      }
    }
  } by {
    reactions_stay_real(before.assemblies, after.assemblies, each, matches, reaction)
  }
}

pub proof fn stays_listed(before: Catalog, after: Catalog) {
  require only_grew(before.assemblies, after.assemblies),
    before.reactions.is_prefix_of(after.reactions)
  claim every each: Rule {
    every matches: List<Match> {
      if is_listed(before, each, matches) { is_listed(after, each, matches) }
    }
  }

  prove every each: Rule {
    every matches: List<Match> {
      every reaction: Reaction {
        if gives(before.assemblies, each, matches, reaction) {
          gives(after.assemblies, each, matches, reaction)
        }
      }
    }
  }
}

pub proof fn alike_is_listed(found: Catalog, applied: Rule, chosen: [Match]) {
  require is_listed(found, applied, chosen)
  claim every matches: List<Match> {
    if applied.are_all_alike(chosen, matches) { is_listed(found, applied, matches) }
  } by {
    prove reactants_of(found.assemblies, matches) == reactants_of(found.assemblies, chosen)
    rule.context_is_ignored(applied, reactants_of(found.assemblies, chosen), chosen, matches)
  }
}

pub proof fn stays_over(before: Set<Mixture>, after: Set<Mixture>, max_parts: Int) {
  require only_grew(before, after)
  claim every each: Rule {
    every matches: List<Match> {
      if is_over(before, each, matches, max_parts) { is_over(after, each, matches, max_parts) }
    }
  }
}

pub proof fn alike_is_over(
  assemblies: Set<Mixture>,
  applied: Rule,
  chosen: [Match],
  made: [Mixture],
  max_parts: Int,
) {
  spec reactants = reactants_of(assemblies, chosen)

  require applied.applies(assemblies, chosen),
    yields(reactants, applied.edits(reactants, chosen), made)
  require any product in made { product.parts.size > max_parts }

  claim every matches: List<Match> {
    if applied.are_all_alike(chosen, matches) { is_over(assemblies, applied, matches, max_parts) }
  } by {
    effect.large_is_always_large(reactants, applied.edits(reactants, chosen), made, max_parts)
    rule.context_is_ignored(applied, reactants, chosen, matches)
  }
}
