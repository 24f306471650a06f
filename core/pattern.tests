import ./notation

// Returns the matches of a pattern, in which the first `acted_on` parts are acted on.
fn positions(pattern: Str, assembly: Str, acted_on: Size = 1) -> List<List<Size>> {
  var input = notation.scanner("B(l, r, c = red | blue)")
  kinds = [notation.read_kind(edit input, [])]
  input = notation.scanner(pattern)
  var wanted = notation.read_pattern(edit input, kinds, (_, _) => {})
  for part in 0..acted_on { wanted.parts[part].is_acted_on = true }
  input = notation.scanner(assembly)
  wanted.matches(notation.read_assembly(edit input, kinds))
}

const red_blue_red = "B(r[1]), B(l[1], r[2], c=blue), B(l[2])"

test "only what a pattern mentions is tested" {
  expect positions("B", red_blue_red) == [[0], [1], [2]]
  expect positions("B(c=red)", red_blue_red) == [[0], [2]]
  expect positions("B(r[free])", red_blue_red) == [[2]]
  expect positions("B(l[bound])", red_blue_red) == [[1], [2]]
  expect positions("B(l[free], c=blue)", red_blue_red).is_empty()
}

test "a labeled bond has to join the very sites that it names" {
  expect positions("B(r[1]), B(l[1], c=blue)", red_blue_red) == [[0, 1]]
  expect positions("B(r[1]), B(r[1])", red_blue_red).is_empty()

  // Here both sites lead to the right parts, but not to each other.
  expect positions("B(r[1]), B(l[1])", "B(l[1], r[2]), B(l[1], r[2])").is_empty()
}

test "a ring only matches a ring of its own size" {
  pair = "B(l[1], r[2]), B(l[2], r[1])"
  expect positions(pair, pair) == [[0, 1], [1, 0]]
  expect positions(pair, "B(l[1], r[1])").is_empty()
  expect positions("B(l[1], r[1])", pair).is_empty()
  expect positions(pair, "B(l[3], r[1]), B(l[1], r[2]), B(l[2], r[3])").is_empty()
}

test "two parts of a pattern are never the same part" {
  expect positions("B(l[free]), B(r[free])", "B").is_empty()
  expect positions("B(r[1]), B(l[1])", "B(l[1], r[1])").is_empty()
  expect positions("B(l[free]), B(r[free])", red_blue_red) == [[0, 2]]
}

test "parts that are only context don't multiply the matches" {
  expect positions("B, B", red_blue_red, 2).size == 6
  expect positions("B, B", red_blue_red, 1).size == 3
  expect positions("B, B", red_blue_red, 0).size == 1
}

test "an early choice of context is undone if a later part needs its place" {
  expect positions("B(c=red), B(l[free])", red_blue_red, 0) == [[2, 0]]
}

test "a pattern that counts like parts doesn't try every order of them" {
  links = List.filled_by(30, n => "B(l[{n}], r[{(n + 1) % 30}])")
  expect positions("B" + ", B".repeat(30), links.join(", "), 0).is_empty()
  expect positions("B" + ", B".repeat(29), links.join(", "), 0).size == 1
}
