# Notes

## Open questions
None.

## What must always hold
1. A site holds at most one bond, and both ends of a bond agree about it.
2. No reaction creates, destroys or transmutes a part: each kind has the same count before and after.
3. Assemblies that differ only in numbering appear once, even among the starts, and assemblies that differ in any other way are never merged.
4. A rule applies wherever the context that it mentions is found, and nowhere else. No shortcut for speed loses or changes an assembly, a reaction, a way or a count.
5. A catalog is called complete only when a full round added nothing and no limit kept anything out. It then has every reachable assembly and reaction.
6. Each assembly's derivation really makes it from the starting assemblies, and none takes fewer rounds. It has no reaction that it could do without in that many rounds.
7. Each assembly in a catalog is connected, and the catalog is within all its limits.
8. A listed reaction has all its ways, each counted once, whatever the numbering, the order in which the rule is written, or the limit that cut the catalog short.
9. The rates of change conserve each kind of part, apart from rounding. A step conserves each kind to one in a billion, however long it is and in whatever order the rules are written, and is never refused for rounding. A kind whose whole amount is under about 1e-308, where a float has fewer digits, is conserved as nearly as those allow.
10. Every amount that a step gives is finite and at least 0. If none would fall below 0, each is the old amount plus the length times its rate of change, apart from rounding.
11. A catalog's assemblies, ids, reactions, derivations and outcome depend only on the model and the limits, and never on the model's rates or observables.
12. A model, or an assembly that's looked up, means the same whether its lines end with a line feed, a carriage return or both, and with or without a byte-order mark at its start.

## Other rules
- A reaction is its rule, its reactants and its products, so matches that give the same three are one reaction. Two rules with the same effect each have their own.
- A reaction that a limit keeps out is left out whole, with any of its products that would have fit.
- A round that adds only a reaction has added something, so it takes one more to be complete.
- A derivation begins as the reactions that first made the assembly and its reactants, and then loses any that it can do without, last first. It lists each reaction once, however many copies of its products are needed.
- A site may bind to another site of the same part. Two labels are never the same part, so that takes a rule of its own.
- A bare site name in a start or a rule, as in `Bead(left)`, is refused, since other notations take it to mean free.
- A byte-order mark at the start takes no column, and one anywhere else outside a comment is a mistake. A mistake's `offset` counts the bytes of the text as it was given, with the mark.
- A rate has digits on both sides of any point and no sign, so `.5`, `2.`, `+2` and `-0` are refused. Its exponent may have a sign, and `e` or `E`. A rate that's too small to hold is 0.
- A copy that a reaction gives back, such as a catalyst, neither loses nor gains its flow, so it picks up no rounding from it.
- A step takes `-0.0` as 0.
