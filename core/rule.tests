import ./beads { assembly_of, kinds, pattern_of }
import ./notation

fn left(reactant: Size, part: Size = 0) -> Target {
  Target { reactant, end: End { part, site: 0 } }
}

fn right(reactant: Size, part: Size = 0) -> Target {
  Target { reactant, end: End { part, site: 1 } }
}

fn color(reactant: Size) -> Target { Target { reactant, end: End { part: 0, site: 2 } } }

fn rule_of(patterns: [Str], actions: [Action]) -> Rule {
  var rule = Rule("test", patterns.map(text => pattern_of(text)))
  for action in actions { rule.add(action) }
  rule
}

// Applies a rule to its first match in each reactant, if they all have one.
fn products(rule: Rule, reactants: [Str]) -> Text? {
  var assemblies = Set<Mixture>(), matches = List<Match>()
  for index, text in reactants {
    reactant = assembly_of(text)
    assemblies.add(reactant)
    id = Size(try assemblies.position(reactant))
    matches.push(try rule.matches(index, assemblies, id).first())
  }

  rule.apply(assemblies, matches).map(each => notation.write_assembly(each, kinds())).join(" + ")
}

const pair = "B(r[1], c=red), B(l[1], c=blue)"

test "binding needs two free sites, though the patterns don't say so" {
  join = rule_of(["B", "B"], [:bind(right(0), left(1))])
  expect products(join, ["B", "B(c=blue)"]) == pair
  expect products(join, ["B(l[1], r[1])", "B"]) is none
  expect products(join, ["B", "B(l[1], r[1])"]) is none
}

test "releasing needs a bond, and may split the assembly" {
  cut = rule_of(["B"], [:release(right(0))])
  expect products(cut, [pair]) == "B(c=red) + B(c=blue)"
  expect products(cut, ["B(l[1], r[1])"]) == "B(c=red)"
  expect products(cut, ["B"]) is none
}

test "a reactant that's only context comes out as it went in" {
  paint = rule_of(["B(r[bound])", "B"], [:set(color(1), 1)])
  expect products(paint, [pair, "B"]) == "{pair} + B(c=blue)"
}

test "either end of a released bond can be bound again" {
  swap = rule_of(["B(r[1]), B(l[1])", "B"], [:release(right(0)), :bind(right(1), left(0, 1))])
  expect products(swap, ["B(r[1], c=blue), B(l[1], c=blue)", "B"]) == "B(c=blue) + {pair}"
}

test "two releases may turn out to be the ends of one bond" {
  free_both = rule_of(["B"], [:release(left(0)), :release(right(0))])
  expect products(free_both, ["B(l[1], r[1])"]) == "B(c=red)"
}

test "an action that could never apply is refused" {
  join = Action.bind(right(0), left(1))
  expect rule_of(["B(r[bound])", "B"], [join]) fails :already_bound
  expect rule_of(["B", "B(l[1], r[1])"], [join]) fails :already_bound
  expect rule_of(["B", "B"], [join, :bind(left(0), left(1))]) fails :already_bound
  expect rule_of(["B", "B"], [join, :release(left(1))]) fails :just_bound
  expect rule_of(["B"], [:bind(left(0), left(0))]) fails :binds_itself
  expect rule_of(["B(l[free])"], [:release(left(0))]) fails :already_free
  expect rule_of([pair], [:release(right(0)), :release(left(0, 1))]) fails :already_free
  expect rule_of(["B"], [:set(color(0), 0), :set(color(0), 1)]) fails :set_twice
}

test "a match's linked size leaves out what the rule releases" {
  assemblies = Set.of([assembly_of("B(r[1]), B(l[1], r[2]), B(l[2])")])
  rule = rule_of(["B", "B", "B"], [:release(right(0)), :bind(right(0), left(2))])
  expect rule.matches(0, assemblies, 0).map(found => found.linked_size) == [1, 2]
  expect rule.matches(1, assemblies, 0).map(found => found.linked_size) == [0]  // Only context
  expect rule.matches(2, assemblies, 0).map(found => found.linked_size) == [3]
}

test "a match's linked size has each piece that the rule joins up again, once" {
  three = each("B(r[1]), B(l[1], r[2]), B(l[2])", "B(l[3], r[1]), B(l[1], r[2]), B(l[2], r[3])")
  assemblies = Set.of([assembly_of(three)])
  insert = rule_of(
    ["B(r[1]), B(l[1])", "B"],
    [:release(right(0)), :bind(right(0), left(1)), :bind(right(1), left(0, 1))],
  )
  expect insert.matches(0, assemblies, 0).map(found => found.linked_size)[..2] == [3, 3]
}
