# assemblies
A Stet package that expands local rules for joining and changing parts into every reachable assembly and reaction. It recognizes the same assembly however it was built, and gives a shortest derivation for each.

Add it to your program with `stet add PATH_TO_THIS_FOLDER lab/assemblies`, and then:

```stet
import lab/assemblies

fn main() {
  model = assemblies.parse("""
    part Bead(left, right)
    start Bead
    rule join: Bead a + Bead b -> bind a.right b.left
    rule close: Bead a, Bead b -> bind a.right b.left
    """)

  catalog = assemblies.expand(model, assemblies.Limits { max_parts: 3 })
  Console.print("{catalog.outcome}")
  for id in 0..catalog.size() {
    steps = catalog.derivation(id).map(reaction => reaction.rule)
    Console.print("{catalog.text(id)} is made by [{steps.join(", ")}]")
  }
}
```
```text
cut short by max_parts
Bead is made by []
Bead(right[1]), Bead(left[1]) is made by [join]
Bead(right[1]), Bead(left[1], right[2]), Bead(left[2]) is made by [join, join]
Bead(left[1], right[2]), Bead(left[2], right[1]) is made by [join, close]
Bead(left[1], right[2]), Bead(left[2], right[3]), Bead(left[3], right[1]) is made by [join, join, close]
```
demo/main.stet is a longer example, with states and a catalyst. `stet run demo/main.stet` runs it.

## The notation
A model is a series of `part`, `start` and `rule` statements. Line breaks don't matter, and `#` begins a comment. Names have ASCII letters, digits and underscores. Declare a part before you use it.

```text
part Kinase(dock)
part Target(dock, tail = plain | marked)    # Any site can hold a bond, and may have states too.

start Kinase
start Target(tail=plain)

rule dock:  Kinase k + Target t -> bind k.dock t.dock
rule mark:  Kinase k(dock[1]), Target t(dock[1], tail=plain) -> set t.tail = marked, release k.dock
```

| A site written as | Is |
|-|-|
| `tail=marked` | in that state |
| `dock[free]` | without a bond |
| `dock[bound]` | bound to anything (in a rule only) |
| `dock[1]` | bound to the one other site of its assembly with that label, which can be any name |
| `tail=marked[1]` | both in that state and bound |

**In a start,** the parts have to be connected. A site that you leave out is free, and in its first state. There's no end to the supply of any assembly.

**In a rule,** a site that you leave out can be anything. Parts with `,` between them are distinct parts of one assembly, connected in any way. A `+` begins another assembly, which may be a second copy of the same one. A name after a part's kind is a label for the actions to use.

Whether a rule applies is decided from its reactants as they are, before any action has run:

| Action | Applies only where |
|-|-|
| `bind a.x b.y` | each site is free to begin with, or an earlier action released it, by name or by a labeled bond's other end |
| `release a.x` | the site is bound to begin with |
| `set a.x = on` | (anywhere) |

The actions then run in order, and a `release` does nothing if an earlier one has already broken its bond from the other end. So `A a, A b -> release a.x, release b.x` applies to `A(x[1]), A(x[1])`, and breaks its one bond.

The products are the connected pieces that are left. `parse` refuses an action that contradicts its rule, such as binding a site that's `[bound]`, and gives the line and column of any mistake.

## The calls
| Call | What it gives |
|-|-|
| `parse(text)` | A Model, or it fails with ParseError |
| `expand(model, limits)` | A Catalog, or it fails with StartsOverLimit |
| `catalog.outcome` | `:complete`, or `:incomplete` with the limits that kept something out |
| `catalog.size()` | The number of assemblies. Their ids count from 0, with the starts first |
| `catalog.text(id)`, `catalog.parts(id)` | An assembly in the notation, or as records of kinds, sites, states and bonds |
| `catalog.find(text)` | The id of an assembly that's written in any order, or none. It fails with ParseError |
| `catalog.reactions` | Each reaction's rule, and the ids of its reactants and products |
| `catalog.reaction_text(reaction)` | A reaction, for people to read |
| `catalog.round(id)` | The fewest rounds that make an assembly |
| `catalog.derivation(id)` | Reactions that make it in that many rounds, in an order that works |

`Limits` needs `max_parts`, the most parts in one assembly. It may also have `max_assemblies` and `max_rounds`. Catalogs often grow exponentially with `max_parts`, so set `max_assemblies` while you explore. A catalog is complete only if a full round added nothing and no limit kept anything out. In one that's incomplete, a derivation is the shortest that stays within `max_parts`.

## Speed
bench/main.stet times a few shapes of model. The 8,989 two-color chains and rings of up to 12 parts, with their 180,032 reactions, take about a quarter of a second. Time grows with the number of matches times the size of their assemblies, so the 599 one-color chains and rings of up to 300 parts take about two seconds. A rule with three or more reactants is much slower than that, since only its first bond between two of them is used to rule out products that are too large.

## What's proved, and what's tested
Proved, for every model:
- Each bond joins two different sites, and both ends agree about it, so a site holds at most one bond. That holds for every assembly as it's stored.
- Every reaction in a catalog has the same number of each kind of part among its products as among its reactants.

Checked at run time, with a panic if the package has a bug: that a bond is only made between free sites, and that each index is in range. Passing an id that isn't in the catalog panics too. It isn't proved that a call ends, or that it never panics.

Only tested, by comparing hundreds of small random models with a brute-force expansion, and larger ones with the known counts of necklaces and trees:
- Assemblies that differ only in numbering appear once, and no others are merged.
- A rule applies just where its context is found, and does what its actions say.
- A catalog that's called complete has every reachable assembly and reaction.
- Each derivation works, and takes the fewest rounds.
- The notation is read correctly, and `text` and `parts` show what's stored.
