# Reviews

## 2027-01-09, at f90730c
Everything was tried through a separate caller, made with `stet build`.

- About 110,000 small random models, against a new brute force in Python: assemblies, reactions, outcomes, `find`, rounds, derivations, ways, constants and observables. Nothing differed.
- About 43,000 steps on random models, with amounts from 5e-324 to 1e8 and lengths from 0.01 to 1,000. None failed or lost parts, and each plain step was exact.
- Time courses of an enzyme and of the receptor model, steps from an equilibrium, and the same model with its rules or starts in another order.
- Odd rates, keywords as names, line endings, empty models, large patterns, and some of the slow cases that README.md names.

### Bugs
**1. An observable of many like parts takes minutes.** The input is this model, with `max_parts: 1000`, and with `Bead` written 100 times in the last line. That's README.md's `in_three`, for the beads in filaments of 100 or more.
```text
part Bead(left, right)
start Bead
rule grow: Bead a(left[free], right[free]) + Bead b -> bind a.right b.left
observe big: Bead, Bead, Bead, …
```
- Right: seconds at most. Each count is just the assembly's size, or 0. README.md says that parts without labeled bonds take no search, and doesn't list this as slow. A pattern of 100 beads with all their bonds labeled takes 3 seconds here.
- Seen: `expand` takes 0.05 seconds, and `catalog.observables()` takes **120 seconds**. With the 599 chains and rings of up to 300 beads, patterns of 50, 100 and 200 take 2, 20 and 88 seconds.

**2. A very long step from an equilibrium makes or loses parts, with no failure.** The input is this model, with `max_parts: 1`, and `step([1, 1, 0], 1e12)`.
```text
part P(x = a | b | c)
start P(x=a) start P(x=b) start P(x=c)
rule leak:  P p(x=b) -> set p.x = c @ 1e-9
rule there: P p(x=a) -> set p.x = b @ 1e9
rule back:  P p(x=b) -> set p.x = a @ 1e9
```
- Right: 1, 0, 1, since `P(x=b)` runs out. The program gives that if `leak` is written last. NOTES.md's rule 9 says that a step conserves each kind of part, apart from rounding, "however long it is".
- Seen: **1, 1, 1000**, so 2 parts became 1,002. A step of 1e8 gives 1, 1, 0.1, where 1, 0.9, 0.1 is right.
- It happens with ordinary rates too. Take the beads of the ticket's case 1, from 10 single beads through 200,000 steps of 0.001. One more step of 1e13 leaves 9.94 beads.
- This is rounding, but it can outgrow the amounts. It takes rates that are very far apart or a step that's far too long, so few users will meet it.

**3. A step in a small catalog can take 30 to 250 times as long as `rates_of_change`.** That's only microseconds for each step.
- Right: "a few times", by the ticket, and "up to about ten times", by README.md.
- Seen: about 30 times for the beads of the ticket's case 1, with `max_parts: 5` and `step([4, 2, 6, 1, 1, 0, 0, 0, 0], 0.2)`. About 250 times for the model and step of the test "a cycle whose shortages take too long to follow loses just what it began with".

### For the owner to decide
README.md or NOTES.md admits each of these. A caller isn't told when a step does either of the first two.

- **A step that gives up on a shortage can be far off, and depends on the order of the starts.** Take one part with states `v0` to `v39`, a rule from each to the next at rate 100, 1 of each, and a step of 1. With the starts in order, all 40 end in `v39`. With them in the order `v0, v3, v6, …` (modulo 40), just 2 do. There's no cycle here. In the random models, about 1 in 120 of the steps with a shortage left all the short assemblies above 0. In the 36 steps that I sampled from the receptor model, at 0.1 to 0.5, every short one ended at 0.
- **A trace that runs out changes an unrelated reaction,** by the bound of 10,000. Take A to B at rate 0.5, B to C at 20,000, and D to E at 2. From 100,000 of A and 1 of B, a step of 1 makes 20,000 of C. Add 1e-9 of D, and it makes 10,000.
- **Nothing limits the work.** Setting all 10 parts of a ring took 8 seconds to expand. Joining two chains of 600 at any two parts, with `max_assemblies: 2`, took 9 ms to expand and 13 seconds in `kinetics()`. A rule with 200,000 reactants panics. Those matter most if a model can come from a stranger.

## 2027-01-09, second review, at 3563a24
This looked where the first one didn't. Everything was tried through a caller that got the package by `stet add`, made with `stet build`.

- The speed of other shapes of model: rules that insert or hand over parts, capped chains, parts declared in another order, 10,000 rules, long derivations with side products, and a start of 200,000 parts.
- Random steps against two new solvers that follow a shortage until it settles: about 25,000 with one reactant in each reaction and cycles, and about 5,000 with two reactants that compete. About 2% and 0.3% differed, mostly in long steps. The ones that I looked at fit the give-up that README.md admits.
- 15,000 steps beside a trace of under 1e-308, time courses of three models in steps that are a little too long, and rates at both ends of what a float holds. Nothing was wrong.

### Bugs
I found no wrong catalog. The first three bugs are about time.

**1. A rule that inserts one chain into another takes minutes.** The input is this model, with `max_parts: 13`.
```text
part Bead(left, right, color = red | blue)
start Bead start Bead(color=blue)
rule join: Bead a + Bead b -> bind a.right b.left
rule insert: Bead a(right[1]), Bead b(left[1]) + Bead c, Bead d
  -> release a.right, bind a.right c.left, bind d.right b.left
```
- Right: seconds. `kinetics()` matches all the same reactions again in 3 seconds. README.md says that reactants aren't tried together if the product with their first bond is sure to be too large. It lists only rules with several products as slow, and `insert` has one.
- Seen: `expand` takes **300 seconds**, for 16,382 assemblies and 845,970 reactions. With 11 and 12 parts it takes 11 and 49 seconds, where `kinetics()` takes 0.3 and 0.8.

**2. A capped chain takes minutes or seconds, by the order of the `part` lines.** The input is this model, with `max_parts: 500`. It has just 499 assemblies and 993 reactions, and no ring.
```text
part Bead(left, right)
part Cap(left, right)
start Bead
start Cap(right[1]), Bead(left[1], right[2]), Cap(left[2])
rule grow: Bead a(right[1]), Cap c(left[1]) + Bead b
  -> release a.right, bind a.right b.left, bind b.right c.left
rule shed: Bead a(right[1]), Bead b(left[1], right[2]), Bead c(left[2])
  -> release a.right, release b.right, bind a.right c.left
```
- Right: about 2 seconds for `expand` and 2 for `kinetics()`, which is what they take with the first two lines swapped. README.md lists large rings as slow, and gives chains as the fast case.
- Seen: **77 to 98 seconds for `expand`, and about 100 more for `kinetics()`**. README.md's rule that applies at each part of a chain of 1,000 takes 5 seconds if the chain has these caps, and 0.035 with the lines swapped.

**3. A step takes 30 to 40 times as long as `rates_of_change` in a large catalog too.** The first review saw this only in small ones. The input is one part with the eight sites `s0 = a | b | c` to `s7`, with `start P` and `max_parts: 1`. Each site has three rules, which set it from `a` to `b` at rate 1, from `b` to `c` at 3, and from `c` to `a` at 10. That gives 6,561 assemblies and 52,488 reactions. Take a step of 0.03 from 1 of each. Nothing runs out in a step of up to 0.017, so this one isn't far too long.
- Right: "a few times", by the ticket, and "two to six times", by README.md.
- Seen: 7.6 ms against 0.2 ms. A time course of 500 steps of 0.2 takes 35 times as long throughout.

**4. A step can fail with `:too_large` when nothing flows.** It takes an amount near the largest float, so few users will meet it. The input is `part A(x) part B(x) start A start B rule r: A a + B b -> bind a.x b.x @ 1e9`, with `max_parts: 2`, and `step([1e300, 0, 0], 1)`.
- Right: the same amounts back, since there's no B and each rate of change is 0. The program does that for `[0, 1e300, 0]`.
- Seen: `:too_large(0)`.

### For the owner to decide
- **A step gives up on shortages when it's only a little too long.** NOTES.md calls that rare unless the step is far too long. In the step of bug 3, 227 assemblies would fall below 0, and **none of them stops at 0**. The one with every site in `c` would fall to -0.68, and ends at 0.33, with no warning. With four sites, a step of 0.0804 does the same to all 15 that are short. The parts are conserved. A plain solver settles each of those in 17 passes, so following shortages further pulls against bug 3.
