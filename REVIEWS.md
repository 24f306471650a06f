# Reviews

## 2027-01-09, at f90730c
Everything was tried through a separate caller, made with `stet build`.

- About 110,000 small random models, against a new brute force in Python: assemblies, reactions, outcomes, `find`, rounds, derivations, ways, constants and observables. Nothing differed.
- About 43,000 steps on random models, with amounts from 5e-324 to 1e8 and lengths from 0.01 to 1,000. None failed or lost parts, and each plain step was exact.
- Time courses of an enzyme and of the receptor model, steps from an equilibrium, and the same model with its rules or starts in another order.
- Odd rates, keywords as names, line endings, empty models, large patterns, and some of the slow cases that README.md names.

### Bugs
**1. An observable of many like parts takes minutes.** The input is this model, with `max_parts: 1000`, and with `Bead` written 100 times in the last line. That's README.md's `in_three`, for the beads in filaments of 100 or more.
```text
part Bead(left, right)
start Bead
rule grow: Bead a(left[free], right[free]) + Bead b -> bind a.right b.left
observe big: Bead, Bead, Bead, …
```
- Right: seconds at most. Each count is just the assembly's size, or 0. README.md says that parts without labeled bonds take no search, and doesn't list this as slow. A pattern of 100 beads with all their bonds labeled takes 3 seconds here.
- Seen: `expand` takes 0.05 seconds, and `catalog.observables()` takes **120 seconds**. With the 599 chains and rings of up to 300 beads, patterns of 50, 100 and 200 take 2, 20 and 88 seconds.

**2. A very long step from an equilibrium makes or loses parts, with no failure.** The input is this model, with `max_parts: 1`, and `step([1, 1, 0], 1e12)`.
```text
part P(x = a | b | c)
start P(x=a) start P(x=b) start P(x=c)
rule leak:  P p(x=b) -> set p.x = c @ 1e-9
rule there: P p(x=a) -> set p.x = b @ 1e9
rule back:  P p(x=b) -> set p.x = a @ 1e9
```
- Right: 1, 0, 1, since `P(x=b)` runs out. The program gives that if `leak` is written last. NOTES.md's rule 9 says that a step conserves each kind of part, apart from rounding, "however long it is".
- Seen: **1, 1, 1000**, so 2 parts became 1,002. A step of 1e8 gives 1, 1, 0.1, where 1, 0.9, 0.1 is right.
- It happens with ordinary rates too. Take the beads of the ticket's case 1, from 10 single beads through 200,000 steps of 0.001. One more step of 1e13 leaves 9.94 beads.
- This is rounding, but it can outgrow the amounts. It takes rates that are very far apart or a step that's far too long, so few users will meet it.

**3. A step in a small catalog can take 30 to 250 times as long as `rates_of_change`.** That's only microseconds for each step.
- Right: "a few times", by the ticket, and "up to about ten times", by README.md.
- Seen: about 30 times for the beads of the ticket's case 1, with `max_parts: 5` and `step([4, 2, 6, 1, 1, 0, 0, 0, 0], 0.2)`. About 250 times for the model and step of the test "a cycle whose shortages take too long to follow loses just what it began with".

### For the owner to decide
README.md or NOTES.md admits each of these. A caller isn't told when a step does either of the first two.

- **A step that gives up on a shortage can be far off, and depends on the order of the starts.** Take one part with states `v0` to `v39`, a rule from each to the next at rate 100, 1 of each, and a step of 1. With the starts in order, all 40 end in `v39`. With them in the order `v0, v3, v6, …` (modulo 40), just 2 do. There's no cycle here. In the random models, about 1 in 120 of the steps with a shortage left all the short assemblies above 0. In the 36 steps that I sampled from the receptor model, at 0.1 to 0.5, every short one ended at 0.
- **A trace that runs out changes an unrelated reaction,** by the bound of 10,000. Take A to B at rate 0.5, B to C at 20,000, and D to E at 2. From 100,000 of A and 1 of B, a step of 1 makes 20,000 of C. Add 1e-9 of D, and it makes 10,000.
- **Nothing limits the work.** Setting all 10 parts of a ring took 8 seconds to expand. Joining two chains of 600 at any two parts, with `max_assemblies: 2`, took 9 ms to expand and 13 seconds in `kinetics()`. A rule with 200,000 reactants panics. Those matter most if a model can come from a stranger.
