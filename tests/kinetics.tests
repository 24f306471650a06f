import assemblies { Catalog, Limits, WrongAmountCount, expand, parse }
import ./models { beads, dimers, up_to }

// A line for each reaction, with its rule, its reactants' ids, its ways and its constant.
fn listing(catalog: Catalog) -> List<Text> {
  kinetics = catalog.kinetics()
  List.filled_by(catalog.reactions.size, at => {
    reaction = catalog.reactions[at]
    ids = reaction.reactants.map(id => "{id}").join(" + ")
    "{reaction.rule} {ids}: {kinetics.ways[at]}, {kinetics.constants[at]}"
  })
}

test "chains and rings have their ways and constants" {
  catalog = up_to(3, beads)
  expect List.filled_by(catalog.size(), id => catalog.text(id)) == [
    "Bead",
    "Bead(right[1]), Bead(left[1])",
    "Bead(right[1]), Bead(left[1], right[2]), Bead(left[2])",
    "Bead(left[1], right[2]), Bead(left[2], right[1])",
    "Bead(left[1], right[2]), Bead(left[2], right[3]), Bead(left[3], right[1])",
  ]

  expect listing(catalog).sorted() == [
    "close 1: 1, 0.5",
    "close 2: 1, 0.5",
    "cut 1: 1, 3",
    "cut 2: 2, 6",
    "cut 3: 2, 6",
    "cut 4: 3, 9",
    "join 0 + 0: 2, 2",
    "join 0 + 1: 2, 4",
  ]
}

test "chains and rings have their rates of change" {
  expect up_to(3, beads).kinetics().rates_of_change([4.0, 2.0, 6.0, 1.0, 1.0])
    == [-48.0, 35.0, 2.0, -5.0, -6.0]
}

test "the wrong number of amounts is a failure" {
  kinetics = up_to(3, beads).kinetics()
  expect kinetics.rates_of_change([1.0; 4]) fails WrongAmountCount { expected: 5, given: 4 }
  expect kinetics.rates_of_change([1.0; 6]) fails WrongAmountCount { expected: 5, given: 6 }
  expect "{WrongAmountCount { expected: 5, given: 4 }}"
    == "expected 5 amounts, one for each assembly, but got 4"
}

test "a symmetric rule's constant is halved only for like reactants" {
  catalog = up_to(2, dimers)
  expect catalog.outcome == :complete
  expect listing(catalog) == ["pair 0 + 0: 1, 2", "split 1: 1, 3"]
  expect catalog.kinetics().rates_of_change([10.0, 5.0]) == [-370.0, 185.0]
}

test "negative amounts are taken as they are" {
  expect up_to(2, dimers).kinetics().rates_of_change([-1.0, -2.0]) == [-16.0, 8.0]
}

test "an incomplete catalog uses just the reactions that it lists" {
  catalog = expand(parse(dimers), Limits { max_parts: 2, max_rounds: 1 })
  expect catalog.kinetics().rates_of_change([10.0, 5.0]) == [-400.0, 200.0]
  expect up_to(1, dimers).kinetics().rates_of_change([10.0]) == [0.0]
  expect up_to(0, "").kinetics().rates_of_change([]).is_empty()
}

test "context adds no way, the default rate is 1, and a rate of 0 still has its reaction" {
  catalog = up_to(2, """
    part E(x)
    part S(y = u | p)
    start E(x[1]), E(x[1])
    start S
    rule mark: E + S s(y=u) -> set s.y = p @ 2.5e-1
    rule self: S(y=u) + S s(y=u) -> set s.y = p
    rule undo: S s -> set s.y = u @ 0
    """)

  expect listing(catalog) == ["mark 0 + 1: 1, 0.25", "self 1 + 1: 2, 1", "undo 2: 1, 0"]
  expect catalog.kinetics().rates_of_change([2.0, 6.0, 1.0]) == [0.0, -39.0, 39.0]
}

test "three like reactants divide the constant by six" {
  catalog = up_to(3, """
    part Bead(left, right)
    start Bead
    rule three: Bead a + Bead b + Bead c -> bind a.right b.left, bind b.right c.left @ 5
    """)

  expect listing(catalog) == ["three 0 + 0 + 0: 6, 5"]
}

test "a fast reaction doesn't round away its catalyst's own slow change" {
  catalog = up_to(1, """
    part E(x = live | dead) part S(y = u | p)
    start E start S
    rule decay: E e -> set e.x = dead @ 1e-9
    rule mark: E(x=live) + S s -> set s.y = p @ 1e9
    """)

  expect catalog.kinetics().rates_of_change([1.0, 1.0, 0.0, 0.0]) == [-1e-9, -1e9, 1e-9, 1e9]
}

test "a constant is only infinite if it's too large itself" {
  catalog = up_to(2, beads.replace("@ 2", "@ 1e308").replace("@ 3", "@ 1e308"))
  expect catalog.kinetics().constants == [1e308, 0.5, 1e308, F64.infinity()]
}

test "a constant is right when its ways and its factorial are too large for a float" {
  context = List.filled_by(200, n => "B b{n}").join(" + ")
  actions = List.filled_by(199, n => "bind b{n}.r b{n + 1}.l").join(", ")
  catalog = up_to(200, "part B(l, r) start B rule all: {context} -> {actions} @ 0.1")
  expect catalog.kinetics().constants == [0.1]
}

// Each assembly is a chain, so a reaction is shown by the lengths on its two sides.
fn listing_by_length(catalog: Catalog) -> List<Text> {
  kinetics = catalog.kinetics()
  List.filled_by(catalog.reactions.size, at => {
    reaction = catalog.reactions[at]
    sides = [reaction.reactants, reaction.products].map(ids => {
      ids.map(id => "{catalog.parts(id).size}").sorted().join(" + ")
    })

    "{sides.join(" -> ")}: {kinetics.ways[at]}, {kinetics.constants[at]}"
  })
}

test "two chains swap tails" {
  swapping = """
    part Bead(left, right)
    start Bead(right[1]), Bead(left[1], right[2]), Bead(left[2])
    rule swap: Bead a(right[1]), Bead b(left[1]) + Bead c(right[2]), Bead d(left[2])
      -> release a.right, release c.right, bind a.right d.left, bind c.right b.left
    """

  lengths_and_rounds: List<(Int, Size)> = [(3, 0), (2, 1), (4, 1), (5, 2)]
  reactions: List<Text> = [
    "3 + 3 -> 2 + 4: 2, 1",
    "2 + 4 -> 3 + 3: 1, 1",
    "3 + 4 -> 2 + 5: 2, 2",
    "4 + 4 -> 3 + 5: 4, 2",
    "2 + 5 -> 3 + 4: 2, 2",
    "3 + 5 -> 4 + 4: 2, 2",
  ]

  (max_parts, size, reaction_count) = each((Size(5), 4, 6), (4, 3, 2))
  catalog = up_to(max_parts, swapping)
  expect catalog.outcome == :incomplete([:max_parts])
  expect List.filled_by(catalog.size(), id => (catalog.parts(id).size, catalog.round(id)))
    == lengths_and_rounds[..size]
  expect listing_by_length(catalog).sorted() == reactions[..reaction_count].sorted()
}
