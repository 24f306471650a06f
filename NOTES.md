# Notes

## Open questions
None.

## What must always hold
1. A site holds at most one bond, and both ends of a bond agree about it.
2. No reaction creates, destroys or transmutes a part: each kind has the same count before and after.
3. Assemblies that differ only in numbering appear once, and assemblies that differ in any other way are never merged.
4. A rule applies wherever the context that it mentions is found, and nowhere else.
5. A catalog is called complete only when a full round added nothing and no limit kept anything out. It then has every reachable assembly and reaction.
6. Each assembly's derivation really makes it from the starting assemblies, and none takes fewer rounds. It has no reaction that it could do without in that many rounds.
7. Each assembly in a catalog is connected, and the catalog is within all its limits.
8. A listed reaction has all its ways, each counted once, whatever the numbering, the order in which the rule is written, or the limit that cut the catalog short. Its ways are the different results that have its products, when its reactants are separate copies with all their parts told apart and any copy may take any role.
9. The rates of change conserve each kind of part, apart from rounding. A step conserves each kind to one in a billion, however long it is and in whatever order the rules are written, and is never refused for rounding.
10. Rates and observables never alter a catalog's assemblies, ids, reactions, derivations or outcome.
11. Every amount that a step gives is finite and at least 0.
12. A step in which no amount would fall below 0 gives each amount plus the length times its rate of change, apart from rounding.
13. A model, or an assembly that's looked up, means the same whichever way its lines end, with or without a byte-order mark at its start.
14. No shortcut for speed loses or changes an assembly, a reaction, a way or a count.

## Other rules
- A shortest derivation is one with the fewest rounds, though another may have fewer reactions.
- The limits are on the parts in one assembly, the assemblies and the rounds. There's no limit on work.
- A reaction is its rule, its reactants and its products. Matches that give the same three are one reaction, and each different result among them is one of its ways. Two rules with the same effect each have their own.
- A reaction whose products are the same assemblies as its reactants is left out.
- A reaction that a limit keeps out is left out whole, with any of its products that would have fit.
- A round that adds only a reaction has added something, so it takes one more to be complete.
- The expansion stops at the first reaction that `max_assemblies` has no room for.
- Starts that are over a limit are refused, and a start that's given twice appears once.
- A derivation begins as the reactions that first made the assembly and its reactants, and then loses any that it can do without, last first. It lists each reaction once, however many copies of its products are needed.
- A site may bind to another site of the same part. Two labels are never the same part, so that takes a rule of its own.
- A bare site name in a start or a rule, as in `Bead(left)`, is refused, since other notations take it to mean free.
- A byte-order mark at the start takes no column, and one anywhere else outside a comment is a mistake. A mistake's `offset` counts the bytes of the text as it was given, with the mark.
- The same model and limits always give the same ids, in the same order.
- A rate has digits on both sides of any point and no sign, so `.5`, `2.`, `+2` and `-0` are refused. Its exponent may have a sign, and `e` or `E`. A rate that's too small to hold is 0.
- A listed reaction has all its ways even if `max_assemblies` stopped the expansion early, so its constant may take much longer than that expansion did.
- A reaction's constant is its rule's rate times its ways, divided by n! for each assembly that is n of its reactants. The ways are exact however many there are, and a constant that's too large to hold is infinite.
- An observable's count in an assembly is how many parts can be its pattern's first part. Observables have names of their own, apart from the rules'.
- Totals and rates of change take amounts as they are, even if they're negative or not finite. Only the wrong number of them is a failure.
- A copy that a reaction gives back, such as a catalyst, neither loses nor gains its flow, so it picks up no rounding from it.
- A float under about 1e-308 has fewer digits, so a kind of part whose whole amount is that small is only conserved as nearly as those allow.
- A step checks the number of amounts, then each amount, and then the length. `-0.0` counts as 0.
- A step of length 0 needs no rates of change, so it gives valid amounts back even if their rates are too large to hold. Any other step fails if `rates_of_change` gives one that isn't finite, as an infinite constant does even with amounts of 0.
- When an assembly runs out, its products gain less than their rates of change say, since no part may come from nothing. The reactions that use it up all run for the same shorter time, unless another of their reactants runs out sooner. For that, reactions with the same or the opposite effect count as one, by their net flow.
- Shortages are only followed for a few passes. An assembly that's still short then loses just what it began with and keeps what it gains, so it may end above 0. That can happen in a step that's only a little too long, and the answer can then depend on the order of the starts. Rules 9, 11 and 12 hold either way.
- In a step where anything runs out, no assembly's net flows take more than 10,000 times what it began with, since their rounding would swamp the amounts. One that gains more than that keeps the rest.
