// Runs large models at their full size. Each takes a second or a few, and would take minutes if one
// of the package's shortcuts were lost.

import assemblies { Catalog, Limits, expand, parse }

const time_limit = 30s

fn check(what: Str, holds: Bool) {
  if not holds { panic("wrong: {what}") }
}

fn timed<T: Owned>(what: Str, work: fn() -> T) -> T {
  start = Clock.monotonic()
  answer = work()
  taken = Clock.monotonic() - start
  Console.print("{what} took {taken}")
  if taken > time_limit { panic("too slow: {what} took {taken}") }
  answer
}

fn expanded(what: Str, max_parts: Size, text: Str) -> Catalog {
  timed(what, () => expand(parse(text), Limits { max_parts }) catch e { panic("{e}") })
}

const insertions = """
  part Bead(left, right, color = red | blue)
  start Bead start Bead(color=blue)
  rule join: Bead a + Bead b -> bind a.right b.left
  rule insert: Bead a(right[1]), Bead b(left[1]) + Bead c, Bead d
    -> release a.right, bind a.right c.left, bind d.right b.left
  """

fn insert_chains(max_parts: Size, size: Size, reactions: Size) {
  catalog = expanded("inserting chains up to {max_parts} parts", max_parts, insertions)
  check("the counts", catalog.size() == size and catalog.reactions.size == reactions)
  check("the outcome", catalog.outcome == :incomplete([:max_parts]))
}

fn main() {
  insert_chains(4, 30, 80)
  insert_chains(10, 2046, 55_184)
  insert_chains(12, 8190, 347_596)
  insert_chains(13, 16_382, 845_970)
}
