import assemblies { Catalog, WrongAmountCount }
import random
import ./models { beads, colored_chain, dimers, up_to }

const observed_beads = beads + """
  observe ends: Bead(right[free])
  observe linked: Bead(right[1]), Bead(left[1])
  observe in_three: Bead, Bead, Bead

  """

fn counts(catalog: Catalog, name: Str) -> List<Size> {
  observables = catalog.observables()
  List.filled_by(catalog.size(), id => observables.count(name, id) else panic("no {name}"))
}

// The assemblies are a bead, the chains of 2 and 3, and the rings of 2 and 3.
test "an observable counts the parts that can be its first" {
  catalog = up_to(3, observed_beads)
  expect catalog.observables().names() == ["ends", "linked", "in_three"]
  expect counts(catalog, "ends") == [1, 1, 1, 0, 0]
  expect counts(catalog, "linked") == [0, 1, 2, 2, 3]
  expect counts(catalog, "in_three") == [0, 0, 3, 0, 3]
}

test "it matters which part is written first" {
  catalog = up_to(
    3,
    observed_beads + """
      observe in_chain: Bead, Bead(left[free])
      observe heads: Bead(left[free]), Bead
      """,
  )

  expect counts(catalog, "in_chain") == [0, 1, 2, 0, 0]
  expect counts(catalog, "heads") == [0, 1, 1, 0, 0]
}

test "an unknown name has no count" {
  expect up_to(3, observed_beads).observables().count(each("", "end", "join"), 0) is none
}

test "a total is the sum of count times amount" {
  observables = up_to(3, observed_beads).observables()
  expect observables.totals([4.0, 2.0, 6.0, 1.0, 1.0]) == [12.0, 19.0, 21.0]
  expect observables.totals([-4.0, 2.0, 0.5, 1.0, -1.0]) == [-1.5, 2.0, -1.5]
}

test "the wrong number of amounts is a failure, even with nothing to observe" {
  observables = up_to(3, each(observed_beads, beads)).observables()
  expect observables.totals([1.0; 4]) fails WrongAmountCount { expected: 5, given: 4 }
  expect observables.totals([1.0; 6]) fails WrongAmountCount { expected: 5, given: 6 }
}

test "a symmetric observable counts both of its ends, and may have a rule's name" {
  catalog = up_to(2, dimers + "observe pair: A(x[1]), A(x[1])")
  expect catalog.observables().totals([10.0, 5.0]) == [10.0]
}

test "like parts in an observable aren't tried in every order" {
  catalog = up_to(31, observed_beads + "observe large: Bead" + ", Bead".repeat(29))
  for id, count in counts(catalog, "large") {
    size = catalog.parts(id).size
    expect count == if size >= 30 { size } else { 0 }
  }
}

// The pattern asks for red beads, blue ones and any at all, in any order. The chain has plenty of
// each, or just enough, or one too few, so the first part may have to leave some to the others.
test "an observable of hundreds of like parts counts just those that the rest can spare" {
  var rng = random.new(u64(each(0..16)))
  wanted = [100 * rng.below(3), 100 * rng.below(3), 100 + 100 * rng.below(2)]
  (reds, blues) = (wanted[0] + [0, 1, 200][rng.below(3)], wanted[1] + wanted[2] + rng.below(3) - 1)
  var colors = List<Str>.filled(reds, "red") + List<Str>.filled(blues + 300 * rng.below(2), "blue")
  if rng.below(2) == 0 { rng.shuffle(edit colors) }

  tests = ["B(c=red)", "B(c=blue)", "B"]
  var rest = [2, 0, 1].flat_map(n => List.filled(wanted[n], tests[n]))
  if rng.below(2) == 0 { rng.shuffle(edit rest) }
  observed = List.filled_by(3, n => "observe o{n}: {tests[n]}, {rest.join(", ")}")
  catalog = up_to(
    colors.size,
    "part B(l, r, c = red | blue) start {colored_chain(colors)} {observed.join(" ")}",
  )

  spared = List.filled_by(2, n => {
    count = colors.count(color => color == ["red", "blue"][n])
    if count > wanted[n] and colors.size > rest.size { F64(count) } else { 0.0 }
  })

  expect catalog.observables().totals([1.0]) == spared + [spared[0] + spared[1]]
}

test "an observable may have both a labeled bond and loose context" {
  catalog = up_to(4, """
    part B(l, r, c = red | blue)
    start B(r[1]), B(l[1], r[2]), B(l[2], r[3]), B(l[3], c=blue)
    start B(r[1]), B(l[1], r[2]), B(l[2], r[3], c=blue), B(l[3])
    start B(r[1]), B(l[1], r[2], c=blue), B(l[2])
    observe spare: B, B(r[1], c=red), B(l[1], c=red), B(c=blue)
    """)

  expect counts(catalog, "spare") == [2, 1, 0]
}
