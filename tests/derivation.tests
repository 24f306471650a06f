import assemblies { Catalog, Limits, expand, parse }
import random
import ./replay { expect_shortest_derivations }

fn rules_for(catalog: Catalog, text: Str) -> List<Text> {
  id = catalog.find(text) else panic("{text} should be in the catalog")
  catalog.derivation(id).map(reaction => reaction.rule)
}

const stages = """
  part S(x = a | b | c | d)
  start S
  rule ab: S s(x=a) -> set s.x = b
  rule bc: S s(x=b) -> set s.x = c
  rule cd: S s(x=c) -> set s.x = d

  """

test "a derivation lists its reactions in an order that works" {
  catalog = expand(parse(stages), Limits { max_parts: 1 })
  expect rules_for(catalog, "S(x=d)") == ["ab", "bc", "cd"]
  expect List.filled_by(4, id => catalog.round(id)) == [0, 1, 2, 3]
}

test "a shortcut wins, even if its rule comes last" {
  catalog = expand(parse(stages + "rule bd: S s(x=b) -> set s.x = d"), Limits { max_parts: 1 })
  expect rules_for(catalog, "S(x=d)") == ["ab", "bd"]
}

test "a start needs no derivation, even if a rule makes it again" {
  catalog = expand(parse(stages + "rule da: S s(x=d) -> set s.x = a"), Limits { max_parts: 1 })
  expect catalog.derivation(0).is_empty() and catalog.round(0) == 0
}

test "a reaction that's needed many times is listed once" {
  model = parse("part B(l, r) start B rule join: B a + B b -> bind a.r b.l")
  catalog = expand(model, Limits { max_parts: 64 })
  longest =
    List.filled_by(64, id => Size(id)).max_by(id => catalog.text(id).size) else panic("empty")
  expect catalog.round(longest) == 6 and catalog.derivation(longest).size == 6
}

test "a derivation makes its catalyst too" {
  text = stages + "part T(y = off | on) start T rule lit: S(x=c) + T t -> set t.y = on"
  expect rules_for(expand(parse(text), Limits { max_parts: 1 }), "T(y=on)") == ["ab", "bc", "lit"]
}

test "a derivation doesn't make what another of its reactions gives anyway" {
  model = parse("""
    part A(x = off | on, y)
    part D(y)
    start A
    start A(x=on, y[1]), D(y[1])
    rule light: A a(y[free]) -> set a.x = on
    rule split: D d -> release d.y
    rule join: A a(x=on) + D d -> bind a.x d.y
    """)

  catalog = expand(model, Limits { max_parts: 2 })
  expect rules_for(catalog, "A(x=on[1]), D(y[1])") == ["split", "join"]
}

test "a reaction waits for a side product, if that costs no round" {
  model = parse("""
    part T(x = raw | a | b | c | d | e | goal)
    start T
    rule early: T t(x=raw) -> set t.x = a
    rule use: T t(x=a) -> set t.x = b
    rule first: T t(x=raw) -> set t.x = c
    rule second: T t(x=c) + T u(x=raw) -> set t.x = d, set u.x = a
    rule third: T t(x=d) -> set t.x = e
    rule last: T t(x=b) + T(x=e) -> set t.x = goal
    """)

  expect rules_for(expand(model, Limits { max_parts: 1 }), "T(x=goal)")
    == ["first", "second", "use", "third", "last"]
}

// Each state of a lone part is an assembly, so these rules can make any network of reactions. Most
// have side products, which gives an assembly several sources.
test "each derivation in a random network works, and needs all its reactions" (seed: u64) {
  var rng = random.new(seed)
  for _ in 0..10 {
    count = 4 + rng.below(20)
    states = List.filled_by(count, n => "v{n}").join(" | ")
    var text = "part T(x = {states}) start T start T(x=v1)\n"
    for n in 0..2 * count {
      size = 1 + rng.below(3)
      newest = min(2 + n, count - 1)
      context = List.filled_by(size, at => "T p{at}(x=v{rng.below(newest)})")
      actions = List.filled_by(size, at => "set p{at}.x = v{rng.below(newest + 1)}")
      text.add("rule r{n}: {context.join(" + ")} -> {actions.join(", ")}\n")
    }

    expect_shortest_derivations(expand(parse(text), Limits { max_parts: 1 }))
  }
}
