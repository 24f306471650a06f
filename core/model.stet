// Reads a whole model: its kinds of parts, its starting assemblies, its rules and its observables.

import scan { Scanner }
import ./canonical { is_canonical }
import ./mixture { End, Mixture }
import ./notation { Kind, Rate, name_bytes, read_name }
import ./pattern { Pattern }
import ./rule { Action, Rule, Target }

pub type Model {
  internal readonly kinds: List<Kind>,
  internal readonly starts: List<Mixture>,
  internal readonly rules: List<Rule>,
  // Each rule's rate, by its name. The rounds only work with Rules, so a rate can't affect them.
  internal readonly rates: Map<Text, Rate>,
  // In the order written.
  internal readonly observables: Map<Text, Pattern>,
}
  claim every start in @starts { is_canonical(start.parts) }
  claim every each in @rules { not each.reactants.is_empty() }

pub fn parse(text: Str) -> Model { notation.read_text(text, read_model) }

fn read_model(edit input: Scanner) -> Model {
  var model = Model { kinds: [], starts: [], rules: [], rates: Map(), observables: Map() }
  while input.skip_to_token() is not none {
    if input.eat_keyword("part", name_bytes) {
      model.kinds.push(notation.read_kind(edit input, model.kinds))
    } else if input.eat_keyword("start", name_bytes) {
      model.starts.push(notation.read_assembly(edit input, model.kinds))
    } else if input.eat_keyword("rule", name_bytes) {
      new_rule = read_rule(edit input, model)
      rate = if input.eat_token("@") { notation.read_rate(edit input) } else { 1.0 }
      model.rates[new_rule.name] = rate
      model.rules.push(new_rule)
    } else if input.eat_keyword("observe", name_bytes) {
      (name, observed) = read_observable(edit input, model)
      model.observables[name] = observed
    } else {
      fail input.error("expected part, start, rule or observe")
    }
  }

  model
}

// Reads an observable such as `ends: Bead(right[free])`.
fn read_observable(edit input: Scanner, model: Model) -> (Text, Pattern) {
  name = read_name(edit input, "a name for the observable")
  if model.observables.has(name.text) {
    fail input.error_at(name.offset, "there's already an observable called {name.text}")
  }

  input.expect_token(":")
  (name.text, notation.read_pattern(edit input, model.kinds, (_, _) => {}))
}

// A rule's patterns, and the reactant and the part that each of its labels stands for.
data Context { reactants: List<Pattern>, labels: Map<Text, (Size, Size)> }

// Reads a rule such as `join: Bead a + Bead b -> bind a.right b.left`.
fn read_rule(edit input: Scanner, model: Model) -> Rule {
  name = read_name(edit input, "a name for the rule")
  if model.rules.any(earlier => earlier.name == name.text) {
    fail input.error_at(name.offset, "there's already a rule called {name.text}")
  }

  input.expect_token(":")
  context = read_context(edit input, model.kinds)
  input.expect_token("->")

  var new_rule = Rule(name.text, context.reactants)
  loop {
    _ = input.skip_to_token()
    start = input.offset()
    action = read_action(edit input, model.kinds, context)
    new_rule.add(action) catch conflict { fail input.error_at(start, "{conflict}") }
    if not input.eat_token(",") { return new_rule }
  }
}

fn read_context(edit input: Scanner, kinds: [Kind]) -> Context {
  var reactants = List<Pattern>(), labels = Map<Text, (Size, Size)>()
  loop {
    reactant = reactants.size
    reactants.push(notation.read_pattern(edit input, kinds, (edit rest, part) => {
      if rest.skip_to_token() is some(next) and name_bytes.has(next) {
        label = read_name(edit rest, "a label")
        if labels.has(label.text) {
          fail rest.error_at(label.offset, "two parts are labeled {label.text}")
        }

        labels[label.text] = (reactant, part)
      }
    }))

    if not input.eat_token("+") { return Context { reactants, labels } }
  }
}

fn read_action(edit input: Scanner, kinds: [Kind], context: Context) -> Action {
  if input.eat_keyword("bind", name_bytes) {
    first = read_target(edit input, kinds, context)
    :bind(first, read_target(edit input, kinds, context))
  } else if input.eat_keyword("release", name_bytes) {
    :release(read_target(edit input, kinds, context))
  } else if input.eat_keyword("set", name_bytes) {
    target = read_target(edit input, kinds, context)
    input.expect_token("=")
    kind = kinds[context.reactants[target.reactant].parts[target.end.part].kind]
    :set(target, notation.read_state(edit input, kind.sites[target.end.site]))
  } else {
    fail input.error("expected bind, release or set")
  }
}

// Reads a label and a site, such as `a.right`.
fn read_target(edit input: Scanner, kinds: [Kind], context: Context) -> Target {
  label = read_name(edit input, "a part's label")
  (reactant, part) = context.labels.get(label.text)
    else fail input.error_at(label.offset, "no part of this rule is labeled {label.text}")

  input.expect_token(".")
  name = read_name(edit input, "a site")
  site = notation.find_site(input, kinds[context.reactants[reactant].parts[part].kind], name)
  Target { reactant, end: End { part, site } }
}
