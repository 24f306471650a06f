# assemblies
A Stet package that expands local rules for joining and changing parts into every reachable assembly and reaction. It recognizes the same assembly however it was built, and gives a shortest derivation for each.

Add it to your program with `stet add PATH_TO_THIS_FOLDER lab/assemblies`, and then:

```stet
import lab/assemblies

fn main() {
  model = assemblies.parse("""
    part Bead(left, right)
    start Bead
    rule join: Bead a + Bead b -> bind a.right b.left
    rule close: Bead a, Bead b -> bind a.right b.left
    """)

  catalog = assemblies.expand(model, assemblies.Limits { max_parts: 3 })
  Console.print("{catalog.outcome}")
  for id in 0..catalog.size() {
    steps = catalog.derivation(id).map(reaction => reaction.rule)
    Console.print("{catalog.text(id)} is made by [{steps.join(", ")}]")
  }
}
```
```text
cut short by max_parts
Bead is made by []
Bead(right[1]), Bead(left[1]) is made by [join]
Bead(right[1]), Bead(left[1], right[2]), Bead(left[2]) is made by [join, join]
Bead(left[1], right[2]), Bead(left[2], right[1]) is made by [join, close]
Bead(left[1], right[2]), Bead(left[2], right[3]), Bead(left[3], right[1]) is made by [join, join, close]
```
demo/main.stet is a longer example, with states and a catalyst. `stet run demo/main.stet` runs it.

## The notation
A model is a series of `part`, `start` and `rule` statements. Line breaks don't matter, and `#` begins a comment. Names have ASCII letters, digits and underscores. Declare a part before you use it.

```text
part Kinase(dock)
part Target(dock, tail = plain | marked)    # Any site can hold a bond, and may have states too.

start Kinase
start Target(tail=plain)

rule dock:  Kinase k + Target t -> bind k.dock t.dock
rule mark:  Kinase k(dock[1]), Target t(dock[1], tail=plain) -> set t.tail = marked, release k.dock
```

| A site written as | Is |
|-|-|
| `tail=marked` | in that state |
| `dock[free]` | without a bond |
| `dock[bound]` | bound to anything (in a rule only) |
| `dock[1]` | bound to the one other site of its assembly with that label, which can be any name |
| `tail=marked[1]` | both in that state and bound |

**In a start,** the parts have to be connected. A site that you leave out is free, and in its first state. There's no end to the supply of any assembly.

**In a rule,** a site that you leave out can be anything. Parts with `,` between them are distinct parts of one assembly, connected in any way. A `+` begins another assembly, which may be a second copy of the same one. A name after a part's kind is a label for the actions to use.

Whether a rule applies is decided from its reactants as they are, before any action has run:

| Action | Applies only where |
|-|-|
| `bind a.x b.y` | each site is free to begin with, or an earlier action released it, by name or by a labeled bond's other end |
| `release a.x` | the site is bound to begin with |
| `set a.x = on` | (anywhere) |

The actions then run in order, and a `release` does nothing if an earlier one has already broken its bond from the other end. So `A a, A b -> release a.x, release b.x` applies to `A(x[1]), A(x[1])`, and breaks its one bond.

The products are the connected pieces that are left. `parse` refuses an action that contradicts its rule, such as binding a site that's `[bound]`, and gives the line and column of any mistake.

## The calls
| Call | What it gives |
|-|-|
| `parse(text)` | A Model, or it fails with ParseError |
| `expand(model, limits)` | A Catalog, or it fails with StartsOverLimit |
| `catalog.outcome` | `:complete`, or `:incomplete` with the limits that kept something out or stopped the rounds |
| `catalog.size()` | The number of assemblies. Their ids count from 0, with the starts first |
| `catalog.text(id)`, `catalog.parts(id)` | An assembly in the notation, or as records of kinds, sites, states and bonds |
| `catalog.find(text)` | The id of an assembly that's written in any order, or none. It fails with ParseError |
| `catalog.reactions` | Each reaction's rule, and the ids of its reactants and products |
| `catalog.reaction_text(reaction)` | A reaction, for people to read |
| `catalog.round(id)` | The fewest rounds that make an assembly |
| `catalog.derivation(id)` | Reactions that make it in that many rounds, in an order that works. None of them can be left out, but a different choice may have fewer |

`Limits` needs `max_parts`, the most parts in one assembly. It may also have `max_assemblies` and `max_rounds`. Catalogs often grow exponentially with `max_parts`, so set `max_assemblies` while you explore. A catalog is complete only if a full round added nothing and no limit kept anything out. In one that's incomplete, a derivation is the shortest that stays within `max_parts`.

## Speed
bench/main.stet times a few shapes of model. The 8,989 two-color chains and rings of up to 12 parts, with their 180,032 reactions, take about a quarter of a second. Time usually grows with the number of matches times the size of their assemblies, so the 599 one-color chains and rings of up to 300 parts take about two seconds. Reactants aren't tried together if the product that has the rule's first bond between two of them is sure to be too large. Parts that are only context don't multiply the matches, and placing them takes no search unless they have labeled bonds.

The limits bound the catalog, and not the time or the memory that it takes. These cost much more:

| What | Why | For example |
|-|-|-|
| Many like parts that one rule acts on | Each order that fits is stored and tried. Label the bonds between them to avoid it. | Setting all 10 parts of a ring takes 10 seconds and 800 MB, and each further part multiplies both by over 10. |
| Many like reactants in one rule | Each order is tried. | 21 reactants that each match two assemblies take 5 seconds. |
| Many separate bonded groups in one context | The search is exponential where they nearly fit. | Thirteen like pairs in a chain of 27 take about a second, and each further pair triples that. |
| Large rings whose parts are nearly all alike | Numbering one takes the square of its size. | A rule that applies at each part of a ring of 1,000 and leaves it whole takes over 10 seconds, and 0.05 for a chain. |
| A rule that joins reactants into several products | All but the first are only measured once they're built. | Two chains that swap tails. |

## What's proved, and what's tested
The proofs begin with a model that has been read, and end with the catalog as it's stored, its `reactions` and `outcome`, and the answers of `round` and `derivation`. They cover every model and all limits, for calls that return.

| Proved | The claims are on |
|-|-|
| Each bond joins two different sites, and both ends agree about it, so a site holds at most one bond. | `Mixture` |
| Every reaction has the same number of each kind of part among its products as among its reactants. | `Catalog` |
| Each assembly is connected, and no two differ only in numbering. | `assemblies_are_connected`, `assemblies_appear_once` |
| A product is only renumbered before it's stored or looked up, so different ones are never merged. | `Mixture.split`, `Catalog.record` |
| An action narrows where its rule applies by just what the table of actions says. | `Rule.add` |
| Every reaction is what one of the rules does at a place where its context is found: its products are the pieces that are left when the actions have run in order. | `expand` |
| A catalog is only called complete after a round that added nothing. It then has the reaction and the products for every place where a rule applies to its assemblies, apart from reactions that change nothing. | `expand`, `Expansion.run` |
| One that only `max_parts` cut short has all those too, apart from reactions with too large a product. | `expand` |
| A catalog is within all its limits, and its assemblies of round 0 are just the starts. `expand` fails only when the starts are over a limit. | `expand` |
| Every other assembly is made by a reaction of assemblies from earlier rounds. | `Catalog` |
| A derivation has only the catalog's reactions, in an order that works, and makes its assembly in `round(id)` rounds. | `Catalog.derivation` |
| No choice of the catalog's reactions makes an assembly in fewer rounds. Whichever limit cut the catalog short, the rounds before an assembly's own left out only reactions that are too large or change nothing. | `Catalog.round`, `expand` |

Those rest on a few definitions, which you have to read to trust: `is_found_at` in core/pattern.stet for a context, `is_copy` in core/mixture.stet for a renumbering, and core/effect.stet and core/meaning.stet for what a rule does. The prover also assumes that std's `Set.key_at` returns.

Checked at run time, with a panic if the package has a bug: that a bond is only made between free sites, that a pattern's labeled bonds have both their ends, and that each index is in range. Passing an id that isn't in the catalog panics too. It isn't proved that a call ends, or that it never panics. A rule with 200,000 reactants runs out of stack.

Only tested:
- `parse` reads the starts, contexts and actions as they're written, and refuses just the actions that contradict their rule.
- `text`, `parts` and `reaction_text` show what's stored, and `find` finds it.
- A catalog is only called incomplete when a limit kept something out or stopped the rounds, and it names the right limits. So does StartsOverLimit.
- No reaction can be left out of a derivation.
- An expansion only stops for `max_assemblies` at a reaction that has no room.
- A reaction is listed once with its ids in rising order, and one that changes nothing isn't listed.
- Like parts in a context aren't tried in every order, and nor is a context that has a missing group.
- Reactants that are too large to join are skipped, and old matches cost nothing until they have a new partner.

The tests compare about a thousand random models with a brute-force expansion that shares no code with the package. Those have assemblies of up to 8 parts, states on several sites, and actions in any order. Larger models are compared with the known counts of necklaces and trees.
