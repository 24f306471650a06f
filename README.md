# assemblies
This is a Stet package for modeling self-assembly and invented chemistry. You describe some parts, and local rules for how they join and change. The package works out every assembly that can be reached, and the reactions between them. It recognizes the same assembly however it was built, and gives a shortest way to make each one. If the rules have rates, it can also follow the amounts over time.

## Expand a model
Add the package to your program with `stet add PATH_TO_THIS_FOLDER lab/assemblies`. This program joins beads into chains and rings of up to three, and prints what's shown below it.

```stet
import lab/assemblies

fn main() {
  model = assemblies.parse("""
    part Bead(left, right)
    start Bead
    rule join: Bead a + Bead b -> bind a.right b.left
    rule close: Bead a, Bead b -> bind a.right b.left
    """)

  catalog = assemblies.expand(model, assemblies.Limits { max_parts: 3 })
  Console.print("{catalog.outcome}")
  for id in 0..catalog.size() {
    rules = catalog.derivation(id).map(reaction => reaction.rule)
    Console.print("{catalog.text(id)} is made by [{rules.join(", ")}]")
  }
}
```
```text
cut short by max_parts
Bead is made by []
Bead(right[1]), Bead(left[1]) is made by [join]
Bead(right[1]), Bead(left[1], right[2]), Bead(left[2]) is made by [join, join]
Bead(left[1], right[2]), Bead(left[2], right[1]) is made by [join, close]
Bead(left[1], right[2]), Bead(left[2], right[3]), Bead(left[3], right[1]) is made by [join, join, close]
```

`expand` applies the rules round by round, and returns a catalog of what it found. Chains could grow for ever, so `max_parts` limits the parts in one assembly, and the outcome says that this kept something out. A catalog is complete only if a full round added nothing and no limit kept anything out.

You can also set `max_assemblies` and `max_rounds`. Catalogs often grow exponentially with `max_parts`, so set `max_assemblies` while you explore. For a longer example, with states and a catalyst, run `stet run demo/main.stet`.

## Follow the amounts over time
This is demo/time_course.stet.

```stet
import lab/assemblies

fn main() {
  // 1. Give the rules their rates, and say what to measure.
  model = assemblies.parse("""
    part A(x)
    start A
    rule pair: A a + A b -> bind a.x b.x @ 4
    rule split: A a -> release a.x @ 3
    observe single: A(x[free])
    observe paired: A(x[bound])
    """)

  // 2. Expand them, and work out the constants and the counts once.
  catalog = assemblies.expand(model, assemblies.Limits { max_parts: 2 })
  kinetics = catalog.kinetics()
  observables = catalog.observables()

  // 3. Give each assembly an amount to begin with.
  var amounts = List.filled(catalog.size(), 0.0)
  amounts[catalog.find("A") else panic("A is a start")] = 10.0

  // 4. Take small steps in time, and measure along the way.
  length = 0.0001
  Console.print("time {observables.names().join(" ")}")
  for n in 0..=4000 {
    if n % 1000 == 0 {
      totals = observables.totals(amounts).map(total => total.to_fixed(2))
      Console.print("{(F64(n) * length).to_fixed(1)} {totals.join(" ")}")
    }

    amounts = kinetics.step(amounts, length)
  }
}
```
```text
time single paired
0.0 10.00 0.00
0.1 2.76 7.24
0.2 2.43 7.57
0.3 2.39 7.61
0.4 2.39 7.61
```

A step adds its length times each rate of change, which is Euler's method. It should be short beside the fastest reaction, so halve the length and see whether the answer moves, or give `rates_of_change` to a real solver. An incomplete catalog uses just the reactions that it lists.

However long a step is, it conserves each kind of part to one in a billion. An assembly that would fall below 0 runs out, and stops at 0. The reactions that use it up share what it had and gained, in proportion to their flows, so their products gain less and their other reactants lose less. They all run for the same shorter time, unless another of their reactants runs out sooner. For this, reactions with the same or the opposite effect count as one, by their net flow.

## The notation
A model is a series of `part`, `start`, `rule` and `observe` statements. Line breaks don't matter, and `#` begins a comment that ends with its line. Names have ASCII letters, digits and underscores. Declare a part before you use it.

```text
part Kinase(dock)
part Target(dock, tail = plain | marked)    # Any site can hold a bond, and may have states too.

start Kinase
start Target(tail=plain)

rule dock:  Kinase k + Target t -> bind k.dock t.dock
rule mark:  Kinase k(dock[1]), Target t(dock[1], tail=plain) -> set t.tail = marked, release k.dock
```

| A site written as | Is |
|-|-|
| `tail=marked` | in that state |
| `dock[free]` | without a bond |
| `dock[bound]` | bound to anything (not in a start) |
| `dock[1]` | bound to the one other site of its assembly with that label, which can be any name |
| `tail=marked[1]` | both in that state and bound |

**In a start,** the parts have to be connected. A site that you leave out is free, and in its first state. There's no end to the supply of any assembly.

**In a rule,** a site that you leave out can be anything. Parts with `,` between them are distinct parts of one assembly, connected in any way. A `+` begins another assembly, which may be a second copy of the same one. A name after a part's kind is a label for the actions to use.

Whether a rule applies is decided from its reactants as they are, before any action has run:

| Action | Applies only where |
|-|-|
| `bind a.x b.y` | each site is free to begin with, or an earlier action released it, by name or by a labeled bond's other end |
| `release a.x` | the site is bound to begin with |
| `set a.x = on` | (anywhere) |

The actions then run in order, and a `release` does nothing if an earlier one has already broken its bond from the other end. So `A a, A b -> release a.x, release b.x` applies to `A(x[1]), A(x[1])`, and breaks its one bond.

The products are the connected pieces that are left, and a reaction that only gives back its reactants isn't listed. `parse` refuses an action that contradicts its rule, such as binding a site that's `[bound]`, and gives the line and column of any mistake.

### Rates and observables
**A rule's rate** comes last, after `@`, and is written like `2`, `0.5` or `2.5e-1`. Without one, the rate is 1. A rule with rate 0 still lists its reactions.

**A reaction's ways** are the different results that have its products, when its reactants are separate copies, all their parts are told apart, and any copy may take any role. Two placements are one way if they leave every part with the same states and bonds, so neither a symmetric rule nor mere context adds a way.

**A reaction's constant** is its rule's rate times its ways, divided by n! for each assembly that is n of its reactants. Its flow is that constant times the amount of each reactant, once for each copy. Each reactant copy loses the flow, and each product copy gains it.

| Rule | Reactants | Ways | Constant |
|-|-|-|-|
| `Bead a -> release a.right @ 3` | a ring of three | 3 | 9 |
| `Bead a + Bead b -> bind a.right b.left @ 2` | two beads | 2 | 2 |
| `A a + A b -> bind a.x b.x @ 4` | two of A | 1 | 2 |
| `E + S s -> set s.y = p @ 0.25` | a dimer of E, and an S | 1 | 0.25 |

**An observable** is `observe NAME: PATTERN`. The pattern is written like one reactant of a rule, without labels on its parts. Its count in an assembly is how many of the parts can be the pattern's first part, with the rest of the pattern found too. So `observe in_three: Bead, Bead, Bead` counts 3 in a chain of three. Two observables can't have one name, but one may share a rule's.

Other tools may count every match, which would give the last two rows 2 ways each, and `in_three` a count of 6. So check a small catalog when you bring rates over from one.

## The calls
| Call | What it gives |
|-|-|
| `parse(text)` | A Model, or it fails with ParseError |
| `expand(model, limits)` | A Catalog, or it fails with StartsOverLimit |
| `catalog.outcome` | `:complete`, or `:incomplete` with the limits that cut it short |
| `catalog.size()` | The number of assemblies, whose ids count from 0, with the starts first |
| `catalog.text(id)`, `catalog.parts(id)` | An assembly in the notation, or as records of kinds, sites, states and bonds |
| `catalog.find(text)` | The id of an assembly that's written in any order, or none, or it fails with ParseError |
| `catalog.reactions` | Each reaction's rule, and the ids of its reactants and products |
| `catalog.reaction_text(reaction)` | A reaction, for people to read |
| `catalog.round(id)` | The fewest rounds that make an assembly |
| `catalog.derivation(id)` | Reactions that make it in that many rounds, in an order that works |
| `catalog.kinetics()` | A Kinetics |
| `kinetics.ways`, `kinetics.constants` | Lists in the order of `catalog.reactions`, with the ways as exact `big.Integer`s |
| `kinetics.rates_of_change(amounts)` | Each assembly's rate of change |
| `kinetics.step(amounts, length)` | The amounts after a step in time, or it fails with StepError |
| `catalog.observables()` | An Observables |
| `observables.names()` | The names, in the order written |
| `observables.count(name, id)` | An observable's count in an assembly, or none if there's no such name |
| `observables.totals(amounts)` | Each one's sum of count times amount, in the order of the names |

`kinetics()` and `observables()` search the whole catalog, so call each once and keep the result. An id that isn't in the catalog causes a panic.

`amounts` has an F64 for each assembly, in order of id, and any other number of them fails with WrongAmountCount. `rates_of_change` and `totals` take them as they are, even if they're negative or not finite. `step` refuses such an amount with `:bad_amount(id)`, and then such a length with `:bad_length`. It fails with `:too_large(id)` if a rate of change or a new amount is too large to hold.

## What's proved, and what's only tested
The proofs cover every model and all limits, for calls that return. They're about the model and the catalog as they're stored. The names say where to find the claims.

These are proved:
- A site holds at most one bond, and both ends agree about it (`Mixture`). Every reaction has as many of each kind of part among its products as among its reactants (`Catalog`).
- Each assembly is connected, and no two differ only in numbering (`assemblies_are_connected`, `assemblies_appear_once`). Products that differ in any other way are never merged (`Mixture.split`, `Catalog.record`).
- An action asks of its sites just what the table of actions says (`Rule.add`). Every reaction is what one of the rules does at a place where its context is found (`expand`).
- A catalog is only called complete after a round that added nothing. It then has every reaction that the rules give on its assemblies, apart from those that give back their reactants. A catalog that only `max_parts` cut short has those too, unless a product is too large (`expand`, `Expansion.run`).
- A catalog is within its limits, and its assemblies of round 0 are just the starts. `expand` fails just when the starts are over a limit.
- A derivation has only the catalog's reactions, in an order that works, and no choice of them makes its assembly in fewer rounds (`Catalog.derivation`, `Catalog.round`). `max_assemblies` and `max_rounds` never hide one with fewer rounds (`expand`).
- The assemblies that lose a reaction's flow have as many parts of each kind as those that gain it (`Kinetics.of_catalog`).
- The search for an observable finds just the parts that can be its first part (`first_positions`).
- `rates_of_change` and `totals` fail just when the number of amounts is wrong. `step` gives WrongAmountCount, `:bad_amount` or `:bad_length` just when that's the first mistake in its input.
- No amount that a step gives is below 0, and that each is finite is checked on every call. A valid step of length 0 gives the amounts back. If nothing would fall below 0 or overflow, any other valid step gives exactly each amount plus the length times what `rates_of_change` gives (`Kinetics.step`).

To trust those, you have to read the definitions that they use: `is_found_at` in core/pattern.stet, `is_copy` in core/mixture.stet, and core/effect.stet and core/meaning.stet. The prover also assumes that std's `Set.key_at` returns. It isn't proved that a call ends, or that it never panics. Indexes, that a bond is only made between free sites, and that a labeled bond has both its ends are checked at run time.

The rest is only tested:
- The notation is read and written correctly, with any line endings, and just the contradictory actions are refused.
- A catalog is only called incomplete, or stopped, when a limit calls for it. The outcome and StartsOverLimit name the right limits.
- A reaction is listed once, with its ids in rising order, and one that changes nothing isn't listed. No reaction can be left out of a derivation.
- The ways, constants, rates of change, stored counts and totals are right, and rates and observables don't alter a catalog.
- The rates of change and the steps conserve parts, and an assembly runs out as described above. A step only fails with `:too_large` if something overflows, and a failure names the right assembly.
- The shortcuts for speed work on long chains, on like parts and reactants, and on reactants that are too large to join.

The tests compare about a thousand random models, with assemblies of up to 8 parts, against a brute-force version that shares no code with the package. Larger models are compared with known counts. Steps are tried with lengths from 1e-12 to 1e300, from equilibria, and in a receptor model of 356 assemblies.

## Limits
### Catalogs
- A derivation is shortest in rounds, so another may have fewer reactions. In an incomplete catalog, it's the shortest that stays within `max_parts`.
- The expansion stops at the first reaction that `max_assemblies` has no room for.

### Steps
A caller isn't told when either of the first two happens, and the parts are still conserved.
- **A step only follows shortages for a few passes,** so it can give up even when it's only a little too long. An assembly that's still short then, and any that relies on it, loses no more than it began with and keeps what it gains. What a stopped reaction didn't take may go unused too. So an assembly that should run out may end above 0, and the answer can depend on the order of the starts.
- **A trace that runs out can slow an unrelated reaction.** In a step where anything runs out, no assembly's net flows take more than 10,000 times what it began with, and it keeps the rest of what it gains. Say that A turns into B at rate 0.5, B into C at 20,000, and D into E at 2. From 100,000 of A and 1 of B, a step of 1 makes 20,000 of C. Add 1e-9 of D, and it makes 10,000.
- **A step can fail with `:too_large` when nothing flows,** if a constant times one reactant's amount overflows and the other's amount is 0. A constant that's too large to hold is infinite, and fails any step longer than 0, even with amounts of 0.

### Time and memory
An expansion's time usually grows with the number of matches times the size of their assemblies. The 8,989 two-color chains and rings of up to 12 parts, with their 180,032 reactions, take about a quarter of a second, and `kinetics()` takes one to two times as long again. Their rates of change take about 2 ms, or longer where flows of very different sizes cancel almost exactly. A step takes as long as that if nothing runs out. Otherwise it takes several to 20 times as long, and over 100 times in a small catalog with a fast cycle. bench/main.stet and test/large_models.stet time more models.

`Limits` bounds the catalog, and nothing bounds the work. These cost much more:
- **Many like parts that one rule acts on** are tried in every order, unless you label the bonds between them. Setting all 10 parts of a ring takes 10 seconds and 800 MB.
- **Many like reactants** are tried in every order too, so 21 that each match two assemblies take 5 seconds. A rule with 200,000 reactants runs out of stack.
- **Many separate bonded groups in one context** take exponential time where they nearly fit. Thirteen like pairs in a chain of 27 take about a second, and each further pair triples that.
- **A large ring of like parts** takes the square of its size to number. A rule that applies at each part of a ring of 1,000 and leaves it whole takes over 10 seconds.
- **A rule that joins reactants into several products, or opens one in several places,** has to build many products to see that they're too large. Swapping two chains' tails is one such rule.
- **The constants of a catalog that `max_assemblies` stopped early** can take far longer than its expansion did, since each reaction still gets all its ways.
