# assemblies
A Stet package that expands local rules for joining and changing parts into every reachable assembly and reaction. It recognizes the same assembly however it was built, and gives a shortest derivation for each. With rates on the rules, a catalog can feed a simulation.

Add it to your program with `stet add PATH_TO_THIS_FOLDER lab/assemblies`, and then:

```stet
import lab/assemblies

fn main() {
  model = assemblies.parse("""
    part Bead(left, right)
    start Bead
    rule join: Bead a + Bead b -> bind a.right b.left
    rule close: Bead a, Bead b -> bind a.right b.left
    """)

  catalog = assemblies.expand(model, assemblies.Limits { max_parts: 3 })
  Console.print("{catalog.outcome}")
  for id in 0..catalog.size() {
    steps = catalog.derivation(id).map(reaction => reaction.rule)
    Console.print("{catalog.text(id)} is made by [{steps.join(", ")}]")
  }
}
```
```text
cut short by max_parts
Bead is made by []
Bead(right[1]), Bead(left[1]) is made by [join]
Bead(right[1]), Bead(left[1], right[2]), Bead(left[2]) is made by [join, join]
Bead(left[1], right[2]), Bead(left[2], right[1]) is made by [join, close]
Bead(left[1], right[2]), Bead(left[2], right[3]), Bead(left[3], right[1]) is made by [join, join, close]
```
demo/main.stet is a longer example, with states and a catalyst. `stet run demo/main.stet` runs it.

## From rules to a time course
```stet
import lab/assemblies

fn main() {
  // 1. Give the rules their rates, and say what to measure.
  model = assemblies.parse("""
    part A(x)
    start A
    rule pair: A a + A b -> bind a.x b.x @ 4
    rule split: A a -> release a.x @ 3
    observe single: A(x[free])
    observe paired: A(x[bound])
    """)

  // 2. Expand them, and work out the constants and the counts once.
  catalog = assemblies.expand(model, assemblies.Limits { max_parts: 2 })
  kinetics = catalog.kinetics()
  observables = catalog.observables()

  // 3. Give each assembly an amount to begin with.
  var amounts = List.filled(catalog.size(), 0.0)
  amounts[catalog.find("A") else panic("A is a start")] = 10.0

  // 4. Take small steps in time, and measure along the way.
  length = 0.0001
  Console.print("time {observables.names().join(" ")}")
  for n in 0..=4000 {
    if n % 1000 == 0 {
      totals = observables.totals(amounts).map(total => total.to_fixed(2))
      Console.print("{(F64(n) * length).to_fixed(1)} {totals.join(" ")}")
    }

    amounts = kinetics.step(amounts, length)
  }
}
```
```text
time single paired
0.0 10.00 0.00
0.1 2.76 7.24
0.2 2.43 7.57
0.3 2.39 7.61
0.4 2.39 7.61
```
That's demo/time_course.stet. A step never gives an amount below 0, but shorter steps are still more accurate. They're Euler's, which should be short beside the fastest reaction, so halve the length and see whether the answer moves, or give `rates_of_change` to a real solver. Look at `catalog.outcome` too, since an incomplete catalog uses just the reactions that it lists.

## The notation
A model is a series of `part`, `start`, `rule` and `observe` statements. Line breaks don't matter, and `#` begins a comment that ends with its line. A line ends with a line feed, a carriage return or the two together, and a byte-order mark at the very start is ignored. That goes for the text that `find` takes too. Names have ASCII letters, digits and underscores. Declare a part before you use it.

```text
part Kinase(dock)
part Target(dock, tail = plain | marked)    # Any site can hold a bond, and may have states too.

start Kinase
start Target(tail=plain)

rule dock:  Kinase k + Target t -> bind k.dock t.dock
rule mark:  Kinase k(dock[1]), Target t(dock[1], tail=plain) -> set t.tail = marked, release k.dock
```

| A site written as | Is |
|-|-|
| `tail=marked` | in that state |
| `dock[free]` | without a bond |
| `dock[bound]` | bound to anything (in a rule only) |
| `dock[1]` | bound to the one other site of its assembly with that label, which can be any name |
| `tail=marked[1]` | both in that state and bound |

**In a start,** the parts have to be connected. A site that you leave out is free, and in its first state. There's no end to the supply of any assembly.

**In a rule,** a site that you leave out can be anything. Parts with `,` between them are distinct parts of one assembly, connected in any way. A `+` begins another assembly, which may be a second copy of the same one. A name after a part's kind is a label for the actions to use.

Whether a rule applies is decided from its reactants as they are, before any action has run:

| Action | Applies only where |
|-|-|
| `bind a.x b.y` | each site is free to begin with, or an earlier action released it, by name or by a labeled bond's other end |
| `release a.x` | the site is bound to begin with |
| `set a.x = on` | (anywhere) |

The actions then run in order, and a `release` does nothing if an earlier one has already broken its bond from the other end. So `A a, A b -> release a.x, release b.x` applies to `A(x[1]), A(x[1])`, and breaks its one bond.

The products are the connected pieces that are left. `parse` refuses an action that contradicts its rule, such as binding a site that's `[bound]`, and gives the line and column of any mistake.

## Rates and observables
**A rule's rate** comes last, after `@`. It's digits, with an optional fraction and exponent, such as `2`, `0.5` or `2.5e-1`. Without one, the rate is 1. A rule with rate 0 still lists its reactions.

**A reaction's ways** are the different results that have its products, when its reactants are separate copies, all their parts are told apart, and any copy may take any role. Two placements are one way if they leave every part with the same states and bonds. So neither a symmetric rule nor more matches of mere context adds a way.

**A reaction's constant** is its rule's rate times its ways, divided by n! for each assembly that is n of its reactants. Its flow is that constant times the amount of each reactant, once for each copy. Each reactant copy loses the flow, and each product copy gains it.

| Rule | Reactants | Ways | Constant |
|-|-|-|-|
| `Bead a -> release a.right @ 3` | a ring of three | 3 | 9 |
| `Bead a + Bead b -> bind a.right b.left @ 2` | two beads | 2 | 2 |
| `A a + A b -> bind a.x b.x @ 4` | two of A | 1 | 2 |
| `E + S s -> set s.y = p @ 0.25` | a dimer of E, and an S | 1 | 0.25 |

**An observable** is `observe NAME: PATTERN`. The pattern is written like one reactant of a rule, without labels on its parts. Its count in an assembly is how many of the assembly's parts can be the pattern's first part, with the rest of the pattern found too. So `observe in_three: Bead, Bead, Bead` counts 3 in a chain of three, and `observe pair: A(x[1]), A(x[1])` counts 2 in a dimer. Two observables can't have one name, but one may share a rule's.

**Other tools may count symmetric rules and repeated context differently.** One that counts every match would give the last two rows 2 ways each, and `in_three` a count of 6. Check the constants and the counts of a small catalog when you bring rates over from another tool.

## A step in time
`kinetics.step(amounts, length)` gives each amount plus the length times its rate of change, so long as none would fall below 0. However long it is, it conserves each kind of part to one in a billion.

**An assembly that would fall below 0 runs out,** and stops at 0. The reactions that use it up are cut short to share what it had and what it gained, in proportion to their flows. So their products gain less and their other reactants lose less, and no part is created or lost. A reaction and its reverse count as one, by their net flow.

| Rule | Amounts | Length | New amounts |
|-|-|-|-|
| `E + S s(y=u) -> set s.y = p @ 0.25` | 2 of E, 6 of `S(y=u)`, 1 of `S(y=p)` | 1 | 2, 3, 4 |
| The same | The same | 2 or more | 2, 0, 7 |
| `A a + B b -> bind a.x b.x` | 2 of A, 1 of B, no pairs | 0.5 or more | 1, 0, 1 |

In the last row, A doesn't run out however long the step is, since B has run out first.

**A step only follows shortages for a few passes,** though they can go around a cycle of reactions for ever, or through much of the catalog. So it can give up on a shortage even when it's only a little too long. An assembly that's still short then, and any that relies on it, loses no more than it began with and keeps what it gains. What a stopped reaction didn't take may go unused too. So in such a step, an assembly that would have fallen below 0 may end above it, and the answer can depend on the order of the starts. The caller isn't told, and the parts are still conserved. NOTES.md has one more bound, for an assembly that turns over thousands of times in one step.

## The calls
| Call | What it gives |
|-|-|
| `parse(text)` | A Model, or it fails with ParseError |
| `expand(model, limits)` | A Catalog, or it fails with StartsOverLimit |
| `catalog.outcome` | `:complete`, or `:incomplete` with the limits that kept something out or stopped the rounds |
| `catalog.size()` | The number of assemblies. Their ids count from 0, with the starts first |
| `catalog.text(id)`, `catalog.parts(id)` | An assembly in the notation, or as records of kinds, sites, states and bonds |
| `catalog.find(text)` | The id of an assembly that's written in any order, or none. It fails with ParseError |
| `catalog.reactions` | Each reaction's rule, and the ids of its reactants and products |
| `catalog.reaction_text(reaction)` | A reaction, for people to read |
| `catalog.round(id)` | The fewest rounds that make an assembly |
| `catalog.derivation(id)` | Reactions that make it in that many rounds, in an order that works. None of them can be left out, but a different choice may have fewer |
| `catalog.kinetics()` | A Kinetics. This does the matching, so call it once |
| `kinetics.ways`, `kinetics.constants` | Lists in the order of `catalog.reactions`. Ways can outgrow an Int, so each is a `big.Integer`, which prints as a number and has `to_int()` |
| `kinetics.rates_of_change(amounts)` | Each assembly's rate of change. It fails with WrongAmountCount |
| `kinetics.step(amounts, length)` | The amounts after a step in time, each finite and at least 0. It fails with WrongAmountCount, or with a StepError: `:bad_amount(id)` or `:bad_length` for one that's negative or not finite, and `:too_large(id)` for a rate of change or a new amount that's too large to hold |
| `catalog.observables()` | An Observables. This does the matching, so call it once |
| `observables.names()` | The names, in the order written |
| `observables.count(name, id)` | An observable's count in an assembly, or none if there's no such name |
| `observables.totals(amounts)` | Each one's sum of count times amount, in the order of the names. It fails with WrongAmountCount |

`amounts` has an F64 for each assembly, in order of id. `rates_of_change` and `totals` take negative ones as they are.

`Limits` needs `max_parts`, the most parts in one assembly. It may also have `max_assemblies` and `max_rounds`. Catalogs often grow exponentially with `max_parts`, so set `max_assemblies` while you explore. A catalog is complete only if a full round added nothing and no limit kept anything out. In one that's incomplete, a derivation is the shortest that stays within `max_parts`.

## Speed
bench/main.stet times a few shapes of model. The 8,989 two-color chains and rings of up to 12 parts, with their 180,032 reactions, take about a quarter of a second. Time usually grows with the number of matches times the size of their assemblies, so the 599 one-color chains and rings of up to 300 parts take about two seconds. Reactants aren't tried together if the product that has the rule's first bond between two of them is sure to be too large, as when two chains are joined or one is inserted into the other. Parts that are only context don't multiply the matches, and placing them takes no search unless they have labeled bonds. test/large_models.stet has three more examples: 347,596 joins and insertions take under a second, the capped chains of up to 500 parts take about three, and counting 100 like beads in each chain of up to 1,000 takes half a second.

`kinetics()` usually takes one to two times as long as the expansion, and `observables()` searches as a rule would that acts on the pattern's first part. After that, `rates_of_change` is one pass over the reactions, which takes 2 ms for those 180,032. It takes a second, slower pass where flows of very different sizes cancel almost exactly. `totals` is one pass over the assemblies for each observable. A `step` in which nothing runs out takes as long as `rates_of_change`. One in which something does takes several times as long, and can take well over ten times, even if it's only a little too long. Steps of 0.2 among the 6,561 states of a part with eight sites take 10 to 20 times as long, and a small catalog with a fast cycle can take over 100 times.

The limits bound the catalog, and not the time or the memory that it takes. These cost much more:

| What | Why | For example |
|-|-|-|
| Many like parts that one rule acts on | Each order that fits is stored and tried. Label the bonds between them to avoid it. | Setting all 10 parts of a ring takes 10 seconds and 800 MB, and each further part multiplies both by over 10. |
| Many like reactants in one rule | Each order is tried. | 21 reactants that each match two assemblies take 5 seconds. |
| Many separate bonded groups in one context | The search is exponential where they nearly fit. | Thirteen like pairs in a chain of 27 take about a second, and each further pair triples that. |
| Large rings in which even the rarest sort of part is common | Numbering one takes the square of its size. | A rule that applies at each part of a ring of 1,000 like parts and leaves it whole takes over 10 seconds, and 0.05 for a chain, with caps or without. |
| A rule that joins reactants into several products, or opens one reactant in several places | Only the pieces that are sure to be in the first product are measured before they're built. | Two chains that swap tails, or a chain that takes two insertions at separate bonds. |
| The constants of a catalog that `max_assemblies` stopped early | A reaction's ways need every placement on its reactants, even those that the expansion never reached. | Joining two chains of 200 at any two parts stops after a millisecond if there's room for one product, and its constant takes half a second. |

## What's proved, and what's tested
The proofs cover every model and all limits, for calls that return. They're about the model and the catalog as they're stored, so reading and writing the notation are only tested. So are the numbers in a time course: the ways, constants, rates of change and totals, and how much each assembly gets when one runs out.

| Proved | The claims are on |
|-|-|
| Each bond joins two different sites, and both ends agree about it, so a site holds at most one bond. | `Mixture` |
| Every reaction has the same number of each kind of part among its products as among its reactants. | `Catalog` |
| Each assembly is connected, and no two differ only in numbering. | `assemblies_are_connected`, `assemblies_appear_once` |
| Products that differ in more than numbering are never merged. | `Mixture.split`, `Catalog.record` |
| An action asks no more and no less of its sites than the table of actions says. | `Rule.add` |
| Every reaction is what one of the rules does at a place where its context is found: its products are the pieces that are left when the actions have run in order. | `expand` |
| A catalog is only called complete after a round that added nothing. It then has every reaction that the rules give on its assemblies, apart from those whose products are the same as their reactants. | `expand`, `Expansion.run` |
| A catalog whose `outcome` names only `max_parts` has all those too, apart from reactions with too large a product. | `expand` |
| A catalog is within all its limits, and its assemblies of round 0 are just the starts. `expand` fails only when the starts are over a limit. | `expand` |
| Every other assembly is made by a reaction of assemblies from earlier rounds. | `Catalog` |
| A derivation has only the catalog's reactions, in an order that works, and makes its assembly in `round(id)` rounds. | `Catalog.derivation` |
| No choice of the catalog's reactions makes an assembly in fewer rounds. | `Catalog.round` |
| `max_assemblies` and `max_rounds` never hide a derivation with fewer rounds, since they keep nothing out of the rounds before an assembly's own. | `expand` |
| The assemblies that lose a reaction's flow have as many parts of each kind as those that gain it. Adding up the flows is only tested. | `Kinetics.of_catalog` |
| An observable finds just the parts that can be its pattern's first part. Storing and returning the count is only tested. | `first_positions` |
| `rates_of_change` and `totals` fail just when the number of amounts is wrong. | Those two, and each `of_catalog` |
| A step gives an amount for each assembly, and each is finite and at least 0. Being finite is checked on every call, and the step fails with `:too_large` if one isn't. | `Kinetics.step` |
| A step fails with WrongAmountCount, `:bad_amount` or `:bad_length` just when its input has that mistake. If it has several, the first in that order is given. | `Kinetics.step` |
| With valid amounts, a length of 0 gives them back. | `Kinetics.step` |
| If no amount would fall below 0 and nothing is too large to hold, a valid step gives exactly each amount plus the length times what `rates_of_change` gives for it. | `Kinetics.step` |

Those rest on a few definitions, which you have to read to trust: `is_found_at` in core/pattern.stet for a context, `is_copy` in core/mixture.stet for a renumbering, and core/effect.stet and core/meaning.stet for what a rule does. The prover also assumes that std's `Set.key_at` returns.

Checked at run time, with a panic if the package has a bug: that a bond is only made between free sites, that a pattern's labeled bonds have both their ends, and that each index is in range. Passing an id that isn't in the catalog panics too. It isn't proved that a call ends, or that it never panics. A rule with 200,000 reactants runs out of stack.

Only tested:
- `parse` reads the starts, contexts, actions, rates and observables as they're written, and refuses just the actions that contradict their rule.
- A model, or an assembly that's looked up, means the same with any line endings, and with or without a byte-order mark.
- `text`, `parts` and `reaction_text` show what's stored, and `find` finds it.
- A catalog is only called incomplete when a limit kept something out or stopped the rounds, and it names the right limits. So does StartsOverLimit.
- No reaction can be left out of a derivation.
- An expansion only stops for `max_assemblies` at a reaction that has no room.
- A reaction is listed once with its ids in rising order, and one that changes nothing isn't listed.
- Like parts in a context aren't tried in every order, and nor is a context that has a missing group. Hundreds of like parts are quick to place.
- A long chain, or a ring with an odd part, is quick to number, however its parts are declared.
- Reactants that are too large to join are skipped, and old matches cost nothing until they have a new partner.
- A reaction has all its ways, each counted once, and its constant follows from them. Like reactants aren't tried in every order for that.
- The arithmetic of `rates_of_change` and `totals` is right.
- The rates of change conserve each kind of part, apart from rounding, and a step of any length conserves each to one in a billion.
- A step in which something runs out stops it at 0 and cuts the reactions short, as "A step in time" describes.
- A step only fails with `:too_large` if something overflows, and a failure names the right assembly.
- `count` gives what was found for that name and that assembly, and `names` are in the order written.
- Rates and observables don't alter a catalog.

The tests compare about a thousand random models with a brute-force expansion that shares no code with the package. Those have assemblies of up to 8 parts, states on several sites, and actions in any order. It also counts their ways and observables by trying every placement, and the ways of 600 symmetric rules of up to five reactants by trying every order of the copies. Larger models are compared with the known counts of necklaces and trees. Each random model also takes steps with lengths from 1e-12 to 1e300, which have to conserve its parts to one in a billion, and a receptor model of 356 assemblies runs in steps that plain Euler can't take. Other steps start from equilibria, and from cycles that balance exactly at rates from 1e-150 to 1e150.
