import assemblies { Catalog, End, Limits, Part, Site, StartsOverLimit, expand, parse }
import ./models { up_to }

const chains = """
  part B(l, r)
  start B
  rule join: B a + B b -> bind a.r b.l

  """

const kinase = """
  part K(dock)
  part S(dock, a = off | on, b = off | on)
  start K
  start S
  rule dock: K k + S s -> bind k.dock s.dock
  rule leave: K k -> release k.dock
  rule first: S s(dock[bound], a=off) -> set s.a = on
  rule second: S s(dock[bound], b=off) -> set s.b = on
  """

fn reactions(catalog: Catalog) -> List<Text> {
  catalog.reactions.map(reaction => catalog.reaction_text(reaction))
}

test "a chain appears once, however it was built" {
  catalog = up_to(3, chains)
  expect catalog.size() == 3
  expect reactions(catalog) == [
    "join: B + B -> B(r[1]), B(l[1])",
    "join: B + B(r[1]), B(l[1]) -> B(r[1]), B(l[1], r[2]), B(l[2])",
  ]
}

test "an assembly is found by any numbering of it" {
  catalog = up_to(3, chains)
  expect catalog.find("B(l[x]), B(r[y]), B(r[x], l[y])") == 2
  expect catalog.find("B(l[1], r[1])") is none
  expect catalog.find("B + B") fails assemblies.ParseError { column: 3, .. }
}

test "an assembly's parts can be read by name" {
  catalog = up_to(2, kinase)
  id = catalog.find("S(b=on, dock[1]), K(dock[1])") else panic("it should be reachable")
  expect catalog.parts(id) == [
    Part { kind: "K", sites: [Site { name: "dock", state: none, bond: End { part: 1, site: 0 } }] },
    Part {
      kind: "S",
      sites: [
        Site { name: "dock", state: none, bond: End { part: 0, site: 0 } },
        Site { name: "a", state: "off", bond: none },
        Site { name: "b", state: "on", bond: none },
      ],
    },
  ]
}

test "starts that differ only in numbering appear once" {
  catalog = up_to(2, "part B(l, r) start B(r[1]), B(l[1]) start B(l[2]), B(r[2])")
  expect catalog.size() == 1 and catalog.outcome == :complete
}

// There are 2, 3, 4, 6, 8 and 14 necklaces of one to six beads in two colors.
test "chains and rings of two colors have the known counts" {
  catalog = up_to(6, """
    part B(l, r, c = red | blue)
    start B
    start B(c=blue)
    rule join: B a + B b -> bind a.r b.l
    rule close: B a, B b -> bind a.r b.l
    rule curl: B a -> bind a.r a.l
    """)

  expect catalog.size() == (2 + 4 + 8 + 16 + 32 + 64) + (2 + 3 + 4 + 6 + 8 + 14)
}

test "a model that runs out of things to make is complete, even exactly at the limit" {
  catalog = up_to(2, kinase)
  expect catalog.outcome == :complete
  expect catalog.size() == 9 and catalog.reactions.size == 12
}

test "a product over the limit makes the catalog incomplete" {
  expect up_to(1, kinase).outcome == :incomplete([:max_parts])
  expect up_to(1, kinase).reactions.is_empty()
  expect up_to(9, chains).outcome == :incomplete([:max_parts])
}

test "the limit is on each product, and not on all the reactants together" {
  catalog =
    up_to(1, "part E part S(x = off | on) start E start S rule lit: E + S s -> set s.x = on")
  expect catalog.outcome == :complete
  expect reactions(catalog) == ["lit: E + S(x=off) -> E + S(x=on)"]
}

test "two rules that do the same thing each have a reaction" {
  expect reactions(up_to(2, chains + "rule again: B a + B b -> bind b.r a.l"))
    == ["join: B + B -> B(r[1]), B(l[1])", "again: B + B -> B(r[1]), B(l[1])"]
}

test "a start that's over the limit is refused" {
  expect up_to(1, chains + "start B(r[1]), B(l[1])") fails StartsOverLimit { limit: :max_parts }
}

test "a model with no starts has an empty catalog, which is complete" {
  catalog = up_to(0, each("", "part B(l, r) rule cut: B a -> release a.r"))
  expect catalog.size() == 0 and catalog.outcome == :complete
}

test "a catalog is complete only after a round that added nothing" {
  // Round 4 frees the last assembly, round 5 docks it again, and round 6 finds nothing.
  model = parse(kinase)
  expect expand(model, Limits { max_parts: 2, max_rounds: 6 }).outcome == :complete
  cut_short = expand(model, Limits { max_parts: 2, max_rounds: 5 })
  expect cut_short.outcome == :incomplete([:max_rounds]) and cut_short.size() == 9
}

test "a round that adds only a reaction has still added something" {
  model = parse("part S(x = off | on) start S start S(x=on) rule lit: S s -> set s.x = on")
  expect expand(model, Limits { max_parts: 1, max_rounds: 1 }).outcome == :incomplete([:max_rounds])
  expect expand(model, Limits { max_parts: 1, max_rounds: 2 }).outcome == :complete
}

test "chains double in each round" {
  rounds = each(Size(0), 1, 2, 5)
  catalog = expand(parse(chains), Limits { max_parts: 1000, max_rounds: rounds })
  expect catalog.size() == 1 << rounds and catalog.outcome == :incomplete([:max_rounds])
}

test "a catalog may fill up exactly and still be complete" {
  model = parse(kinase)
  expect expand(model, Limits { max_parts: 2, max_assemblies: 9 }).outcome == :complete
  full = expand(model, Limits { max_parts: 2, max_assemblies: 8 })
  expect full.size() == 8 and full.outcome == :incomplete([:max_assemblies])
  expect expand(model, Limits { max_parts: 2, max_assemblies: 1 }) fails StartsOverLimit {
    limit: :max_assemblies,
  }
}

test "a reaction's products are added together or not at all, and twins need one place" {
  cut = "part B(l, r, c = red | blue) rule cut: B a -> release a.r start B(r[1]), "
  limits = Limits { max_parts: 2, max_assemblies: 2 }
  expect expand(parse(cut + "B(l[1])"), limits).outcome == :complete
  unlike = expand(parse(cut + "B(l[1], c=blue)"), limits)
  expect unlike.size() == 1 and unlike.reactions.is_empty()
}

test "every limit that kept something out is listed" {
  expect expand(parse(chains), Limits { max_parts: 3, max_rounds: 2 }).outcome
    == :incomplete([:max_parts, :max_rounds])
}

// The Catalan numbers count binary trees. Trying every pair of these would take many minutes.
test "tens of thousands of trees have the known count" {
  set_time_limit(120s)
  catalog = up_to(10, """
    part Node(up, left, right)
    start Node
    rule graft_left: Node a + Node b -> bind a.left b.up
    rule graft_right: Node a + Node b -> bind a.right b.up
    """)

  expect catalog.size() == 1 + 2 + 5 + 14 + 42 + 132 + 429 + 1430 + 4862 + 16796
}

test "a reaction that gives back its reactants isn't listed" {
  hop = """
    part B(l, r, c = red | blue)
    start B(l[1], r[2], c=blue), B(l[2], r[1])
    rule hop: B a(r[1], c=blue), B b(l[1], c=red) -> set a.c = red, set b.c = blue
    """

  catalog = up_to(2, hop)
  expect catalog.size() == 1 and catalog.reactions.is_empty() and catalog.outcome == :complete
}

test "a join that sheds parts is tried, though its reactants together are over the limit" {
  catalog = up_to(3, """
    part Cap(x)
    part B(l, r)
    start B
    start B(r[1]), Cap(x[1])
    rule grow: B a(l[free], r[free]) + B b(l[free]) -> bind a.r b.l
    rule condense: B a(r[1]), Cap(x[1]) + B b(l[free]) -> release a.r, bind a.r b.l
    """)

  expect catalog.outcome == :incomplete([:max_parts])
  expect reactions(catalog)
    .has("condense: B + Cap(x[1]), B(l[2], r[1]), B(r[2]) -> Cap + B(r[1]), B(l[1], r[2]), B(l[2])")
}

test "a ring that needs a mix of like parts closes from 14 parts on" {
  context = "B a" + ", B(c=u)".repeat(6) + ", B".repeat(6) + ", B b"
  catalog = up_to(16, """
    part B(l, r, c = u | v)
    start B
    rule j: B a + B b -> bind a.r b.l
    rule close: {context} -> bind a.r b.l
    """)

  closings = catalog.reactions.filter(reaction => reaction.rule == "close")
  expect catalog.size() == 19
  expect closings.map(reaction => catalog.parts(reaction.products[0]).size).sorted() == [14, 15, 16]
}

test "a release needs a bond to begin with, and does nothing if that's gone by its turn" {
  catalog = up_to(2, """
    part A(x, y)
    start A(x[1]), A(x[1])
    start A(x[1]), A(y[1])
    rule both: A a, A b -> release a.x, release b.x
    rule move: A a, A b -> release a.x, bind a.x b.y, release b.x
    """)

  expect reactions(catalog)
    == ["both: A(x[1]), A(x[1]) -> A + A", "move: A(x[1]), A(x[1]) -> A(y[1]), A(x[1])"]
}

test "a bind can't use a site that's only free because its unlabeled bond was released" {
  start = "part A(x, y) start A(x[1]), A(x[1]) rule move: "
  actions = " -> release a.x, bind b.x a.y"
  expect up_to(2, start + "A a, A b" + actions).reactions.is_empty()
  expect up_to(2, start + "A a(x[1]), A b(x[1])" + actions).reactions.size == 1
}

// Each chain has an odd number of beads, in either color.
test "a rule that joins three reactants doesn't try all that are too large" {
  catalog = up_to(13, """
    part B(l, r, c = red | blue)
    start B
    start B(c=blue)
    rule join: B a + B b + B c -> bind a.r b.l, bind b.r c.l
    """)

  expect catalog.size() == 2 + 8 + 32 + 128 + 512 + 2048 + 8192
}

test "a ring is written from its odd part, whichever color that has" {
  catalog = up_to(3, """
    part B(l, r, c = red | blue)
    start B(l[3], r[1]), B(l[1], r[2]), B(l[2], r[3], c=blue)
    start B(l[3], r[1], c=blue), B(l[1], r[2], c=blue), B(l[2], r[3])
    """)

  expect List.filled_by(catalog.size(), id => catalog.text(id)) == [
    "B(l[1], r[2], c=blue), B(l[2], r[3], c=red), B(l[3], r[1], c=red)",
    "B(l[1], r[2], c=red), B(l[2], r[3], c=blue), B(l[3], r[1], c=blue)",
  ]
}

// Shows the failure or the outcome for a model that has one of its starts twice.
fn ending(max_parts: Size, max_assemblies: Size?, max_rounds: Size?) -> Text {
  model = parse(chains + "start B start B(r[1]), B(l[1])")
  limits = Limits { max_parts, max_assemblies, max_rounds }
  catalog = expand(model, limits) catch e { return "{e}" }
  "{catalog.outcome}: {catalog.size()}, {catalog.reactions.size}"
}

test "a start that's given twice takes one place, and the limits are shown by name" {
  over = "the starting assemblies are already over the limit"
  expect ending(1, 1, none) == "{over} max_parts"
  expect ending(2, 1, none) == "{over} max_assemblies"
  expect ending(2, 2, none) == "cut short by max_parts: 2, 1"
  expect ending(3, none, 1) == "cut short by max_parts and max_rounds: 3, 2"
}
