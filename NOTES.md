# Notes

## Open questions
None.

## Rules that must always hold
1. A trench never crosses a mapped bone, except at a break that the mapper has declared.
2. Each bone piece belongs to at most one jacket.
3. A jacket estimated above the lifting limit can't be closed.
4. A closed jacket stays as it was closed, whichever release closed it, and however often it's lifted and taken back. It's never reopened, and it keeps its pieces, block, map and lifting limit. After its `LIFT` and then its `UNLIFT`, with nothing between, every command answers as it would have without them.
5. A block is drawn with the whole margin around each of its bones, except at that bone's own breaks.
6. Nothing that the console has confirmed is lost. A refused command changes nothing, and neither does `SEAMS`.
7. No jacket is closed while its trench cuts the block of a closed jacket that's still in the ground, or while that jacket's trench cuts its block. `UNLIFT` is refused if it would break this rule or rule 1, even straight after the `LIFT`, and even if an earlier release closed the jackets in each other's way.
8. Two blocks that both end at a break can both be closed before either is lifted. One side may be closed though the other can't end there.
9. `SEAMS jacket` answers within ten seconds in any quarry that the quotas allow, even if it then lists fewer rows. If nothing has changed since, `SPLIT` accepts each row, with exactly the weights and breaks shown.
10. After `SPLIT`, all the bone that was in the jacket is in one of the two, and no other bone has been broken.
11. A map never shows rock beyond a break without a warning, unless the bone across that break is in the jacket too, or an earlier release closed the jacket without one.
12. Changing the limit, the density or the plaster never changes what's in a jacket, and is never refused for a conflict. The same goes for a `SET` to the value that a setting already has.

## Other rules
- A bone that only touches a trench counts as cut.
- Jackets are never merged. A command that would have two of them need the same piece is refused, even if it only maps a new bone. The mapper first discards one jacket, or drops pieces from it.
- An open jacket is redrawn when a bone is mapped in its trench, or one of its pieces is broken or erased. `UNLIFT` redraws none.
- Breaking a chosen piece leaves both parts chosen. A dropped piece is pulled back in if the trench would still cut it.
- `SPLIT` makes all of its breaks before it draws any jacket. So a conflict with a neighboring jacket comes after any other refusal of a break.
- A piece that's already broken along the line of a `SPLIT` goes to its side of that break, even if a rounded corner is over the line.
- `SPLIT` says that a piece would lose its margin only if the piece was in the jacket, and its side has a break on that line. Any other conflict is worded as `ADD` words it, with "the new jacket" for the new name, so that `SEAMS` can give the same refusal.
- A break is straight and upright, and its whole line has to cross the piece in just one place. The new corners are rounded to the millimeter, and that doesn't add up over many breaks.
- A bone that an earlier release broke stays as it was saved, until it's erased and mapped again. If a piece's corner is more than about 2 mm over a break, that break doesn't excuse it. A break from the first release has no ends, so it excuses every tip that's on its line, broken or not, and no others.
- For a map's warning, two pieces met if they lie along the same stretch of the break, each within 2 mm of its line. Touching at a corner isn't enough, except for a piece that only comes to a point at the break.
- On a map, the pieces after the 62nd share the mark `*`, and are called hidden only if none of them shows.
- An outline may be concave. It has 3 to 64 corners, doesn't repeat the first at the end, and can't touch itself.
- Commands and names ignore case. A name is 1 to 32 ASCII letters, digits, `-`, `_` and `.`.
- Coordinates and depths are within a kilometer of the datum. A quarry holds 10,000 pieces and 2,000 jackets, lifted ones included, and a bone has at most 64 pieces.
- A connection is closed after an idle hour, after a line of over 4,096 bytes, or if its first line isn't a command.
