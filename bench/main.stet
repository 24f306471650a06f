// Times expansions of several shapes, each with thousands of assemblies or hundreds of parts in
// one.
import assemblies { Limits }

const beads = """
  part Bead(left, right, color = red | blue)
  start Bead
  rule join: Bead a + Bead b -> bind a.right b.left
  rule close: Bead a, Bead b -> bind a.right b.left
  rule cut: Bead a -> release a.right

  """

const trees = """
  part Node(up, left, right)
  start Node
  rule graft_left: Node a + Node b -> bind a.left b.up
  rule graft_right: Node a + Node b -> bind a.right b.up
  """

const swaps = """
  start Bead(color=blue)
  rule swap: Bead a(right[1]), Bead b(left[1]) + Bead c(right[free])
    -> release a.right, bind c.right b.left
  """

const triples = """
  part Bead(left, right, color = red | blue)
  start Bead
  start Bead(color=blue)
  rule join: Bead a + Bead b + Bead c -> bind a.right b.left, bind b.right c.left
  """

fn time(name: Str, text: Str, max_parts: Size) {
  start = Clock.monotonic()
  catalog = assemblies.expand(assemblies.parse(text), Limits { max_parts })
  counts = "{catalog.size()} assemblies, {catalog.reactions.size} reactions"
  Console.print("{name}: {counts}, in {Clock.monotonic() - start}")

  expanded = Clock.monotonic()
  kinetics = catalog.kinetics()
  Console.print("  their constants in {Clock.monotonic() - expanded}")

  amounts = List.filled(catalog.size(), 1.0)
  solving = Clock.monotonic()
  for _ in 0..100 { _ = kinetics.rates_of_change(amounts) }
  Console.print("  their rates of change in {(Clock.monotonic() - solving) / 100}")

  // Nothing runs out in the shortest step, and nearly everything does in the longest.
  for length in [1e-9, 0.1, 100.0] {
    stepping = Clock.monotonic()
    for _ in 0..100 { _ = kinetics.step(amounts, length) }
    Console.print("  a step of {length} in {(Clock.monotonic() - stepping) / 100}")
  }

  _ = Stdout.flush()
}

fn main() {
  time("two colors, up to 12 parts", beads + "start Bead(color=blue)", 12)
  time("one color, up to 300 parts", beads, 300)
  time("trees, up to 10 parts", trees, 10)
  time("swapped tails, up to 7 parts", beads + swaps, 7)
  time("three at a time, up to 13 parts", triples, 13)
}
