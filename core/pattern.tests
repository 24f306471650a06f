import ./beads { assembly_of, pattern_of }
import /tests/models { colored_chain, ring }

// Returns the matches of a pattern, in which the first `acted_on` parts are acted on.
fn positions(pattern: Str, assembly: Str, acted_on: Size = 1) -> List<List<Size>> {
  var wanted = pattern_of(pattern)
  for part in 0..acted_on { wanted.parts[part].is_acted_on = true }
  wanted.matches(assembly_of(assembly))
}

const red_blue_red = "B(r[1]), B(l[1], r[2], c=blue), B(l[2])"

test "only what a pattern mentions is tested" {
  expect positions("B", red_blue_red) == [[0], [1], [2]]
  expect positions("B(c=red)", red_blue_red) == [[0], [2]]
  expect positions("B(r[free])", red_blue_red) == [[2]]
  expect positions("B(l[bound])", red_blue_red) == [[1], [2]]
  expect positions("B(l[free], c=blue)", red_blue_red).is_empty()
}

test "a labeled bond has to join the very sites that it names" {
  expect positions("B(r[1]), B(l[1], c=blue)", red_blue_red) == [[0, 1]]
  expect positions("B(r[1]), B(r[1])", red_blue_red).is_empty()

  // Here both sites lead to the right parts, but not to each other.
  expect positions("B(r[1]), B(l[1])", "B(l[1], r[2]), B(l[1], r[2])").is_empty()
}

test "a ring only matches a ring of its own size" {
  pair = "B(l[1], r[2]), B(l[2], r[1])"
  expect positions(pair, pair) == [[0, 1], [1, 0]]
  expect positions(pair, "B(l[1], r[1])").is_empty()
  expect positions("B(l[1], r[1])", pair).is_empty()
  expect positions(pair, "B(l[3], r[1]), B(l[1], r[2]), B(l[2], r[3])").is_empty()
}

test "two parts of a pattern are never the same part" {
  expect positions("B(l[free]), B(r[free])", "B").is_empty()
  expect positions("B(r[1]), B(l[1])", "B(l[1], r[1])").is_empty()
  expect positions("B(l[free]), B(r[free])", red_blue_red) == [[0, 2]]
}

test "parts that are only context don't multiply the matches" {
  expect positions("B, B", red_blue_red, 2).size == 6
  expect positions("B, B", red_blue_red, 1).size == 3
  expect positions("B, B", red_blue_red, 0).size == 1
}

test "an early choice of context is undone if a later part needs its place" {
  expect positions("B(c=red), B(l[free])", red_blue_red, 0) == [[2, 0]]
}

test "a pattern that counts like parts doesn't try every order of them" {
  expect positions("B" + ", B".repeat(30), ring(30), 0).is_empty()
  expect positions("B" + ", B".repeat(29), ring(30), 0).size == 1
}

test "a pattern with a mix of like parts doesn't try every order of them" {
  mix = each(
    "B" + ", B(c=red)".repeat(15) + ", B".repeat(15),
    "B, ".repeat(16) + "B(c=red), ".repeat(14) + "B(c=red)",
  )
  colors = List<Str>.filled_by(31, n => if n < 15 { "red" } else { "blue" })
  expect positions(mix, colored_chain(colors[..30]), 0).is_empty()
  expect positions(mix, colored_chain(colors), 0).size == 1

  // The first part can't have a red one, since the context needs them all.
  expect positions(mix, colored_chain(colors)).map(found => found[0])
    == List.filled_by(16, n => Size(15 + n))
}

test "like parts that are acted on aren't tried in every order if they can't all fit" {
  mix = "B" + ", B(c=red)".repeat(15) + ", B".repeat(15)
  expect positions(mix, colored_chain(List<Str>.filled(30, "red")), 31).is_empty()
}

test "like pairs aren't tried in every order" {
  pairs = List.filled_by(9, n => "B(r[{n}]), B(l[{n}])").join(", ")

  // Pairs only fill the chain if there's an even number of parts on each side of the blue one.
  blue_at = each(Size(8), 9)
  colors = List<Str>.filled_by(19, n => if n == blue_at { "blue" } else { "red" })
  expect positions("B(c=blue), {pairs}", colored_chain(colors)).size
    == if blue_at == 8 { 1 } else { 0 }
}

test "a pattern that needs two blue neighbors is given up at once where they're apart" {
  colors = List<Str>.filled_by(80, n => if n % 10 == 5 { "blue" } else { "red" })
  expect positions("B, ".repeat(5) + "B(r[1], c=blue), B(l[1], c=blue)", colored_chain(colors), 5)
    .is_empty()
}

// Each of the group's parts has somewhere to go, but the group doesn't.
test "a missing group ends the search, wherever it's written and whatever comes with it" {
  missing = each(
    "B(l[x], r[y]), B(l[y], r[x])",
    "B(l[x], r[x])",
    "B(r[x], c=blue), B(l[x], r[y]), B(l[y], c=blue)",
    "B(r[x], l[free]), B(l[x], r[free])",
  )

  has_pairs = each(false, true)
  others = List.filled_by(8, n => if has_pairs { "B(r[{n}]), B(l[{n}])" } else { "B" })
  at = each(0, 4, 8)
  pattern = (others[..at] + ["{missing}"] + others[at..]).join(", ")
  colors = List<Str>.filled_by(80, n => if n % 10 == 5 { "blue" } else { "red" })
  expect positions(pattern, colored_chain(colors), each(Size(0), 1, 8)).is_empty()
}
