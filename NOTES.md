# Notes

## Open questions
- **What makes a derivation shortest?** The spec applies rules round by round, so here it's the fewest rounds: the longest chain of reactions that have to wait for each other. Another derivation may have fewer reactions in all.
- **What is the size limit a limit on?** The caller has to limit the parts in one assembly, and may also limit the number of assemblies and of rounds. A catalog that any of them cut short is incomplete.

## What must always hold
1. A site holds at most one bond, and both ends of a bond agree about it.
2. No reaction creates, destroys or transmutes a part: each kind has the same count before and after.
3. Assemblies that differ only in numbering appear once, and assemblies that differ in any other way are never merged.
4. A rule applies wherever the context that it mentions is found, and nowhere else.
5. A catalog is called complete only when a full round added nothing and no limit kept anything out. It then has every reachable assembly and reaction.
6. Each assembly's derivation really makes it from the starting assemblies, and none takes fewer rounds.
