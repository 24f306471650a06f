// The models that several files of tests use, and the text of chains and rings.

import assemblies { Catalog, Kinetics, Limits, expand, parse }

pub fn up_to(max_parts: Size, text: Str) -> Catalog { expand(parse(text), Limits { max_parts }) }

pub const beads = """
  part Bead(left, right)
  start Bead
  rule join: Bead a + Bead b -> bind a.right b.left @ 2
  rule close: Bead a, Bead b -> bind a.right b.left @ 0.5
  rule cut: Bead a -> release a.right @ 3

  """

pub const dimers = """
  part A(x)
  start A
  rule pair: A a + A b -> bind a.x b.x @ 4
  rule split: A a -> release a.x @ 3

  """

// One part, whose states are the assemblies. Each move is from an id, to an id, at a rate.
pub fn catalog_of_moves(count: Size, list: [(Int, Int, F64)]) -> Catalog {
  states = List.filled_by(count, id => "v{id}")
  var text = "part P(x = {states.join(" | ")})\n"
  for state in states { text.add("start P(x={state})\n") }
  for n, (from, to, rate) in list {
    text.add("rule r{n}: P p(x=v{from}) -> set p.x = v{to} @ {rate}\n")
  }

  up_to(1, text)
}

pub fn moves(count: Size, list: [(Int, Int, F64)]) -> Kinetics {
  catalog_of_moves(count, list).kinetics()
}

// `first` is anything more to say of the first part's sites, such as `hook[x]`.
pub fn chain(size: Size, kind: Str = "B", first: Str = "") -> Text {
  joined(kind, size, false, n => if n == 0 { "{first}" } else { "" })
}

pub fn ring(size: Size, first: Str = "") -> Text {
  joined("B", size, true, n => if n == 0 { "{first}" } else { "" })
}

pub fn colored_chain(colors: [Str]) -> Text {
  joined("B", colors.size, false, n => "c={colors[n]}")
}

// Joins each part's site `r` to the next one's `l`, by bonds whose labels are numbers.
fn joined(kind: Str, size: Size, is_ring: Bool, other_sites: fn(Size) -> Text) -> Text {
  parts = List.filled_by(size, n => {
    left = if n > 0 or is_ring { "l[{n}]" } else { "" }
    right = if n + 1 < size or is_ring { "r[{(n + 1) % size}]" } else { "" }
    "{kind}({[left, right, other_sites(n)].filter(site => not site.is_empty()).join(", ")})"
  })

  parts.join(", ")
}

test "chains and rings are written from one neighbor to the next" {
  expect chain(3, "T", "l[x]") == "T(r[1], l[x]), T(l[1], r[2]), T(l[2])"
  expect ring(2) == "B(l[0], r[1]), B(l[1], r[0])" and ring(1) == "B(l[0], r[0])"
  expect colored_chain(["red", "blue"]) == "B(r[1], c=red), B(l[1], c=blue)"
}
