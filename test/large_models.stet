// Runs large models at their full size. Each takes a second or a few, and would take minutes if one
// of the package's shortcuts were lost.

import assemblies { Catalog, Limits, expand, parse }

const time_limit = 30s

fn check(what: Str, holds: Bool) {
  if not holds { panic("wrong: {what}") }
}

fn timed<T: Owned>(what: Str, work: fn() -> T) -> T {
  start = Clock.monotonic()
  answer = work()
  taken = Clock.monotonic() - start
  Console.print("{what} took {taken}")
  if taken > time_limit { panic("too slow: {what} took {taken}") }
  answer
}

fn expanded(what: Str, max_parts: Size, text: Str) -> Catalog {
  timed(what, () => expand(parse(text), Limits { max_parts }) catch e { panic("{e}") })
}

const insertions = """
  part Bead(left, right, color = red | blue)
  start Bead start Bead(color=blue)
  rule join: Bead a + Bead b -> bind a.right b.left
  rule insert: Bead a(right[1]), Bead b(left[1]) + Bead c, Bead d
    -> release a.right, bind a.right c.left, bind d.right b.left
  """

fn insert_chains(max_parts: Size, size: Size, reactions: Size) {
  catalog = expanded("inserting chains up to {max_parts} parts", max_parts, insertions)
  check("the counts", catalog.size() == size and catalog.reactions.size == reactions)
  check("the outcome", catalog.outcome == :incomplete([:max_parts]))
}

const capped_chains = """
  start Bead
  start Cap(right[1]), Bead(left[1], right[2]), Cap(left[2])
  rule grow: Bead a(right[1]), Cap c(left[1]) + Bead b
    -> release a.right, bind a.right b.left, bind b.right c.left
  rule shed: Bead a(right[1]), Bead b(left[1], right[2]), Bead c(left[2])
    -> release a.right, release b.right, bind a.right c.left
  """

fn cap_chains(first: Str, second: Str) {
  text = "part {first}(left, right) part {second}(left, right) {capped_chains}"
  catalog = expanded("capped chains with {first} first", 500, text)
  sizes = List.filled_by(catalog.size(), id => Int(catalog.parts(id).size))
  check("the sizes", sizes == [1] + List.filled_by(498, n => n + 3))
  check("the growth", catalog.reactions.count(reaction => reaction.rule == "grow") == 497)
  check("the shedding", catalog.reactions.count(reaction => reaction.rule == "shed") == 496)

  kinetics = timed("their constants", () => catalog.kinetics())
  for at, reaction in catalog.reactions {
    // All but the caps and the two beads beside them can be shed.
    ways = if reaction.rule == "grow" { 1 } else { sizes[reaction.reactants[0]] - 4 }
    check("the ways of reaction {at}", kinetics.ways[at].to_int() == ways)
  }
}

fn count_filaments() {
  catalog = expanded("filaments", 1000, """
    part Bead(left, right)
    start Bead
    rule grow: Bead a(left[free], right[free]) + Bead b -> bind a.right b.left
    observe big: Bead{", Bead".repeat(99)}
    """)

  observables = timed("their counts", () => catalog.observables())
  check("the total", observables.totals([1.0; 1000]) == [495_550.0])
  for id in 0..catalog.size() {
    size = catalog.parts(id).size
    check("the count in {id}", observables.count("big", id) == if size < 100 { 0 } else { size })
  }
}

fn main() {
  insert_chains(4, 30, 80)
  insert_chains(10, 2046, 55_184)
  insert_chains(12, 8190, 347_596)
  insert_chains(13, 16_382, 845_970)
  cap_chains("Cap", "Bead")
  cap_chains("Bead", "Cap")
  count_filaments()
}
