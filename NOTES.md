# Notes

## Open questions
- **How does a trench cross a break?** A trench of full width would destroy the bone on the far side. So the block is split off along the break's line, with no margin and no trench beyond that line.
- **When does a jacket stop being in the way?** SPEC.md ends at closing, but the bones under a closed jacket have to come out too. So it stays in the ground until the mapper says that it's lifted.
- **Who may use the console?** SPEC.md names only the mapper, so there's no sign-in, and anyone who can reach the port may do everything.

## Rules that must always hold
1. A trench never crosses a mapped bone, except at a break that the mapper has declared.
2. Each bone piece belongs to at most one jacket.
3. A jacket estimated above the lifting limit can't be closed.
4. What's in a closed jacket never changes, and neither does its map.
5. Every bone in a jacket has the whole margin of rock around it, except at its own breaks.
6. Nothing that the console has confirmed is lost, and a refused command changes nothing.
