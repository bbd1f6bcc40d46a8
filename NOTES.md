# Notes

## Open questions
None.

## Rules that must always hold
1. A trench never crosses a mapped bone, except at a break that the mapper has declared.
2. Each bone piece belongs to at most one jacket.
3. A jacket estimated above the lifting limit can't be closed. One whose `LIFT` is taken back has the limit that it was closed under.
4. A closed jacket is never reopened. What's in it never changes, and neither does its map, however often it's lifted and taken back.
5. A block is drawn with the whole margin around each of its bones, except at that bone's own breaks.
6. Nothing that the console has confirmed is lost, and a refused command changes nothing.
7. No jacket is closed, by `CLOSE` or by `UNLIFT`, while its trench cuts the block of a closed jacket that's still in the ground, or while that jacket's trench cuts its block.
8. Two blocks that both end at a break can both be closed before either is lifted. One side may be closed though the other can't end there.
9. If nothing has changed since, `SPLIT` accepts each row of `SEAMS`, with exactly the weights and breaks shown.
10. After `SPLIT`, all the bone that was in the jacket is in one of the two, and no other bone has been broken.
11. `SEAMS` changes nothing.
12. After `LIFT` and then `UNLIFT` of one jacket, with nothing between, every command answers as it would have without them. But rules 1 and 7 outrank `UNLIFT`, which is refused if it would break either. That goes for jackets that an earlier release closed in each other's way, too.
13. A map never shows rock beyond a break without a warning, unless the bone across that break is in the jacket too. A jacket that an earlier release closed keeps its map, with no warning.
14. Changing the limit, the density or the plaster never changes what's in a jacket, and is never refused for a conflict. The same goes for a `SET` to the value that a setting already has.
15. `SEAMS jacket` answers within ten seconds in any quarry that the quotas allow, even if it then lists fewer rows.

## Other rules
- No trench is dug past a break. The block is split off along the break's line, with no margin beyond it.
- A break excuses the margin only straight behind the crack, and along sides that leave its line at 1 in 5 or more. If a flatter side or any other tip is within a margin of the line, the block takes in the far piece. The mapper can then break that part off, or break the bone elsewhere.
- A jacket needn't be the lightest possible.
- A closed jacket is in the way until it's lifted, and again if that's taken back.
- `UNLIFT` redraws no jacket. If several things are in its way, it names a clash with a closed jacket first, since erasing bones or replanning wouldn't help then.
- Jackets are never merged. A command that would have two of them need the same piece is refused, even if it only maps a new bone. The mapper first discards one jacket, or drops pieces from it.
- There's no sign-in, so anyone who can reach the port may do everything.
- A bone that only touches a trench counts as cut.
- Jackets that an earlier release closed stay closed even if they clash, and either can be lifted first.
- An open jacket is redrawn when the margin, the trench or the undercut changes, a bone is mapped in its trench, or one of its pieces is broken or erased. A closed one keeps the block and the limit that it was closed with.
- Breaking a chosen piece leaves both parts chosen. A dropped piece is pulled back in if the trench would still cut it.
- `SPLIT` makes all of its breaks before it draws any jacket. So a conflict with a neighboring jacket comes after any other refusal of a break.
- A piece that's already broken along the line of a `SPLIT` goes to its side of that break, even if a rounded corner is over the line.
- `SPLIT` says that a piece would lose its margin only if the piece was in the jacket, and its side has a break on that line. Any other conflict is worded as `ADD` words it, with "the new jacket" for the new name, so that `SEAMS` can give the same refusal.
- A break is straight and upright, and its whole line has to cross the piece in just one place. The new corners are rounded to the millimeter, and that doesn't add up over many breaks.
- An open jacket keeps its block across an upgrade. If that isn't the block that it would get now, it can't be closed until it's redrawn, which an `ADD` or a new margin, trench or undercut does.
- A bone that an earlier release broke stays as it was saved, until it's erased and mapped again. If a piece's corner is more than about 2 mm over a break, that break doesn't excuse it. A break from the first release has no ends, so it excuses every tip that's on its line, broken or not, and no others.
- For a map's warning, two pieces met if they lie along the same stretch of the break, each within 2 mm of its line. Touching at a corner isn't enough, except for a piece that only comes to a point at the break.
- On a map, the pieces after the 62nd share the mark `*`, and are called hidden only if none of them shows.
- An outline may be concave. It has 3 to 64 corners, doesn't repeat the first at the end, and can't touch itself.
- Commands and names ignore case. A name is 1 to 32 ASCII letters, digits, `-`, `_` and `.`.
- Coordinates and depths are within a kilometer of the datum. A quarry holds 10,000 pieces and 2,000 jackets, lifted ones included, and a bone has at most 64 pieces.
- A connection is closed after an idle hour, after a line of over 4,096 bytes, or if its first line isn't a command.
