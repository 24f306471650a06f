# Notes

## Open questions
- **What makes a derivation shortest?** The spec applies rules round by round, so here it's the fewest rounds: the longest chain of reactions that have to wait for each other. Another derivation may have fewer reactions, even in the same number of rounds. With just `join`, a chain of 12 beads gets 6 reactions where 4 would do (1+1, 2+2, 4+4, 4+8), and a chain of 40 gets 11 where 6 would. Finding the fewest is NP-hard, so it would take a search that can be very slow, or a better guess with no guarantee.
- **What is the size limit a limit on?** The caller has to limit the parts in one assembly, and may also limit the number of assemblies and of rounds. A catalog that any of them cut short is incomplete.
- **Should there be a limit on work?** The spec only has a size limit, so a small catalog can still take all the time or memory there is. README.md's section on speed lists how. A limit on matches would end such an expansion as incomplete, which matters if models come from people you don't trust.

## What must always hold
1. A site holds at most one bond, and both ends of a bond agree about it.
2. No reaction creates, destroys or transmutes a part: each kind has the same count before and after.
3. Assemblies that differ only in numbering appear once, and assemblies that differ in any other way are never merged.
4. A rule applies wherever the context that it mentions is found, and nowhere else.
5. A catalog is called complete only when a full round added nothing and no limit kept anything out. It then has every reachable assembly and reaction.
6. Each assembly's derivation really makes it from the starting assemblies, and none takes fewer rounds. It has no reaction that it could do without in that many rounds.
7. Each assembly in a catalog is connected, and the catalog is within all its limits.

## Other rules
- A reaction is its rule, its reactants and its products. Matches that give the same three are one reaction, and how many there were isn't kept. Two rules with the same effect each have their own.
- A reaction whose products are the same assemblies as its reactants is left out.
- A reaction that a limit keeps out is left out whole, with any of its products that would have fit.
- A round that adds only a reaction has added something, so it takes one more to be complete.
- The expansion stops at the first reaction that `max_assemblies` has no room for.
- Starts that are over a limit are refused, and a start that's given twice appears once.
- A derivation begins as the reactions that first made the assembly and its reactants, and then loses any that it can do without, last first. It lists each reaction once, however many copies of its products are needed.
- A site may bind to another site of the same part. Two labels are never the same part, so that takes a rule of its own.
- A bare site name in a start or a rule, as in `Bead(left)`, is refused, since other notations take it to mean free.
- The same model and limits always give the same ids, in the same order.
