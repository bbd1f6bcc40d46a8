# Reviews

## 2027-01-08, after UNLIFT (4b768d2)
One bug was found, and three things are for the owner to decide. All were seen on the built server.

### Bug: `SEAMS` can take 24 seconds on a jacket of six pieces
Start from an empty quarry with the default settings. A disc is an outline of 64 corners with a radius of 60 mm, as `disc(x, y, 60)` in test/driver.py gives.

    BONE a 0 100 -100,0 100,0 100,20 -100,20
    BREAK a 0,0 0,9
    BONE b{k} 0 100 55,{y} 70,{y} 70,{y+300} 55,{y+300}        k = 0 to 4, y = 150 + 400k
    BONE c{i} 0 100 {disc at -100 - 190i, 2150 + 190i}         i = 0 to 999
    BONE n{i} 0 100 {disc at -1000 - 150(i mod 100), 25000 + 150(i div 100)}    i = 0 to 7999
    OPEN j
    ADD j a/2 b0 b1 b2 b3 b4
    SEAMS j

- **The right answer** comes within ten seconds. README.md says so, and the owner has ruled that the ten seconds come before trying every line. The quarry is within its quotas, and the jacket is 2 m long and weighs 171 kg.
- **The program** gave its five rows after 24 s, twice, on an idle machine. With 500 `c` and 9,000 `n` bones it took 12 s, and with 2,000 and 7,900 it took 31 s.
- It takes an unusual quarry: a diagonal string of bones over 100 m long that starts just past the jacket's break, with a large bed off to one side. With outlines of four corners it took 2 s.

### For the owner to decide
1. **Should `SET limit` be able to double a jacket, or be refused for a conflict?** README.md warns that a redraw can pull in more "where several broken bones crowd a block", but one broken bone is enough. After these commands `j1` has 3 pieces and weighs 135 kg, and `c` is clear of its trench:

       BONE a 0 100 -400,0 -60,0 -60,100 -400,100
       BONE b 0 100 -400,200 -60,200 -60,300 -400,300
       BONE rib 0 100 -400,400 400,400 400,450 -400,450
       BREAK rib 0,0 0,9
       OPEN j1
       ADD j1 a
       BONE c 0 100 60,0 400,0 400,100 60,100

   - `SET limit 400`, which it already is, redraws `j1` with 5 pieces and 266 kg. After `SET limit 200` it's too heavy to close.
   - Or go on with `OPEN j2` and `ADD j2 rib/2 c`. `SET limit 500` then gives `ERR conflict rib/2 can't be in both j2 and j1`, though `j1` doesn't hold `rib/2` and both jackets can be closed as they stand. `SET density 2400` is refused in the same way. `ADD j1 rib/1` is the way out, but the refusal doesn't point to it.
2. **Should a mistaken `LIFT` always be reversible?** This is NOTES.md's first question. In the ticket's case 5, give `LIFT ja` by mistake, and then `CLOSE jb`, which no longer waits. `UNLIFT ja` gives `ERR conflict ja would clash with closed jb`. After `LIFT jb` and `UNLIFT ja`, it's `UNLIFT jb` that's refused. So while both blocks are in the quarry, `JACKETS` has to call one of them lifted, and the crew loads the truck from that list. A bone that's mapped in the trench after the `LIFT` blocks it too, until that bone is erased or lifted.
3. **Should `UNLIFT` work on two jackets that an earlier release closed in each other's way?** This is NOTES.md's second question. Close both jackets of case 5 on the build of 6412e08, and upgrade. `LIFT ja` and then at once `UNLIFT ja` gives `ERR conflict ja would clash with closed jb`, against the ticket's first "must hold". In random quarries that were saved before clashes were refused, about 1 closed jacket in 45 was like this.

The owner has already accepted that there's no sign-in, and README.md says that a trench may take the margin of a bone that's jacketed later. Both are as described.

### What was tried, and held
- About 3,400 random digs of 90 steps, with straight, curved and concave bones, changing settings and `kill -9`. Refusals changed nothing, closed maps stayed the same, broken bones kept their area, and `LIFT` followed by `UNLIFT` changed no listing.
- About 18,000 `SEAMS` lists against trying every line, and 33,000 of their rows against `SPLIT`.
- The margins, trenches and weights of 4,700 jackets, most of them after splits, measured with separate geometry.
- 750 quarries saved by three earlier releases. Their jackets and maps were unchanged, and their seams could be split.
- `UNLIFT` on three consoles racing with a `BONE` in its trench, and a second server on the same folder.
- Odd numbers and bytes, CRLF, HTTP, a line with no end, and lines of 4,096 and 4,097 bytes.
- Saved files that were emptied, removed, halved or had a bit flipped. The server lost nothing or refused to start, except that with its journal halved it started with what was left, and logged a torn end.
- The largest coordinates and settings, 2,000 open jackets, and 100 pieces with 30 breaks each. The slowest changes were `ADD` and `SET`, at 24 s, for a jacket that pulls in a diagonal string of 5,000 bones with as many beside it.
