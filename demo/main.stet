// A program that uses the package. Beads join into chains, a chain of three or more can close into
// a ring, and a dye turns any bead blue that has two neighbors.

import assemblies { Limits }

const beads = """
  part Bead(left, right, color = red | blue)
  part Dye

  start Bead
  start Dye

  rule join: Bead a + Bead b -> bind a.right b.left
  rule close: Bead a, Bead, Bead b -> bind a.right b.left
  rule dye: Dye + Bead a(left[bound], right[bound]) -> set a.color = blue
  """

const wanted = """
  Bead(left[3], right[1]), Bead(left[1], right[2], color=blue), Bead(left[2], right[3])
  """

fn main() {
  catalog = assemblies.expand(assemblies.parse(beads), Limits { max_parts: 3 })
  Console.print("{catalog.size()} assemblies and {catalog.reactions.size} reactions")
  Console.print("The catalog is {catalog.outcome}.")

  for id in 0..catalog.size() {
    Console.print("round {catalog.round(id)}: {catalog.text(id)}")
  }

  if catalog.find(wanted) is some(id) {
    Console.print("A ring with one blue bead is made by:")
    for reaction in catalog.derivation(id) { Console.print("  {catalog.reaction_text(reaction)}") }
  }
}
