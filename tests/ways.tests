import assemblies { Catalog, Limits, expand, parse }
import ./models { chain, ring, up_to }

const bead_part = "part B(l, r, c = red | blue)\n"

// Each reaction's ways, in the catalog's order.
fn ways(catalog: Catalog) -> Text { catalog.kinetics().ways.map(count => "{count}").join(" ") }

test "a ring breaks at each of its bonds" {
  size = each(Size(1), 2, 3, 12)
  model = parse(bead_part + "start {ring(size)} rule cut: B a -> release a.r")
  expect ways(expand(model, Limits { max_parts: size, max_rounds: 1 })) == "{size}"
}

test "a symmetric rule adds no way" {
  catalog = up_to(2, """
    part A(x)
    start A
    rule pair: A a + A b -> bind a.x b.x
    rule split: A a -> release a.x
    """)

  expect ways(catalog) == "1 1"
}

test "any copy can take any role, however the rule is written" {
  rule = each(
    "B a + B b + B c -> bind a.r b.l, bind b.r c.l",
    "B b + B c + B a -> bind c.l b.r, bind a.r b.l",
  )

  expect ways(up_to(3, bead_part + "start B rule three: {rule}")) == "6"
}

test "the rotations of a ring of like reactants are one way" {
  rule = "B a + B b + B c + B d -> bind a.r b.l, bind b.r c.l, bind c.r d.l, bind d.r a.l"
  expect ways(up_to(4, bead_part + "start B rule ring: {rule}")) == "6"
}

test "like pairs of like reactants are one way in either order" {
  rule = "B a + B b + B c + B d -> bind a.r b.r, bind c.r d.r"
  model = parse(bead_part + "start B rule pairs: {rule}")
  expect ways(expand(model, Limits { max_parts: 2 })) == "3"
}

test "actions that change nothing add no way" {
  catalog = up_to(3, """
    part C(l, r, s = u | p)
    start C(r[1], l[3]), C(l[1], r[2], s=p), C(l[2], r[3], s=p)
    rule both: C a, C b -> set a.s = p, set b.s = p
    """)

  expect ways(catalog) == "1"
}

test "a bond that's released and made again adds no way" {
  rule = "B a(r[1]), B b(l[1]) + B c(l[free], r[free]) -> release a.r, bind a.r b.l, set c.c = blue"
  expect ways(up_to(4, bead_part + "start {chain(4)} start B rule redo: {rule}")) == "1"
}

test "a reaction has all its ways, though a limit stopped the expansion at its first" {
  model = parse(bead_part + "start {chain(4)} rule cut: B a -> release a.r")
  whole = expand(model, Limits { max_parts: 4 })
  expect whole.reactions[..2].map(each => each.products.map(id => whole.parts(id).size))
    == [[1, 3], [2, 2]]
  expect ways(whole) == "2 1 2 1"
  expect ways(expand(model, Limits { max_parts: 4, max_assemblies: 3 })) == "2"
}

test "ways are exact when there are too many for an Int" {
  context = List.filled_by(25, n => "B b{n}").join(" + ")
  actions = List.filled_by(24, n => "bind b{n}.r b{n + 1}.l").join(", ")
  expect ways(up_to(25, bead_part + "start B rule all: {context} -> {actions}"))
    == "15511210043330985984000000"  // 25!
}

test "like reactants that are only context aren't tried in every order" {
  context = "B(c=red) + ".repeat(200)
  expect ways(up_to(1, bead_part + "start B rule paint: {context}B a -> set a.c = blue")) == "201"
}

test "like parts that are only context aren't tried in every order" {
  rule = "B a(l[free])" + ", B".repeat(29) + " -> set a.c = blue"
  expect ways(up_to(30, bead_part + "start {chain(30)} rule paint: {rule}")) == "1"
}
