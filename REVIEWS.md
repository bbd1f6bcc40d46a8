# Reviews

## 2027-01-08, after UNLIFT (4b768d2)
One bug was found, and three things are for the owner to decide. All were seen on the built server.

### Bug: `SEAMS` can take 24 seconds on a jacket of six pieces
Start from an empty quarry with the default settings. A disc is an outline of 64 corners with a radius of 60 mm, as `disc(x, y, 60)` in test/driver.py gives.

    BONE a 0 100 -100,0 100,0 100,20 -100,20
    BREAK a 0,0 0,9
    BONE b{k} 0 100 55,{y} 70,{y} 70,{y+300} 55,{y+300}        k = 0 to 4, y = 150 + 400k
    BONE c{i} 0 100 {disc at -100 - 190i, 2150 + 190i}         i = 0 to 999
    BONE n{i} 0 100 {disc at -1000 - 150(i mod 100), 25000 + 150(i div 100)}    i = 0 to 7999
    OPEN j
    ADD j a/2 b0 b1 b2 b3 b4
    SEAMS j

- **The right answer** comes within ten seconds. README.md says so, and the owner has ruled that the ten seconds come before trying every line. The quarry is within its quotas, and the jacket is 2 m long and weighs 171 kg.
- **The program** gave its five rows after 24 s, twice, on an idle machine. With 500 `c` and 9,000 `n` bones it took 12 s, and with 2,000 and 7,900 it took 31 s.
- It takes an unusual quarry: a diagonal string of bones over 100 m long that starts just past the jacket's break, with a large bed off to one side. With outlines of four corners it took 2 s.

### For the owner to decide
1. **Should `SET limit` be able to double a jacket, or be refused for a conflict?** README.md warns that a redraw can pull in more "where several broken bones crowd a block", but one broken bone is enough. After these commands `j1` has 3 pieces and weighs 135 kg, and `c` is clear of its trench:

       BONE a 0 100 -400,0 -60,0 -60,100 -400,100
       BONE b 0 100 -400,200 -60,200 -60,300 -400,300
       BONE rib 0 100 -400,400 400,400 400,450 -400,450
       BREAK rib 0,0 0,9
       OPEN j1
       ADD j1 a
       BONE c 0 100 60,0 400,0 400,100 60,100

   - `SET limit 400`, which it already is, redraws `j1` with 5 pieces and 266 kg. After `SET limit 200` it's too heavy to close.
   - Or go on with `OPEN j2` and `ADD j2 rib/2 c`. `SET limit 500` then gives `ERR conflict rib/2 can't be in both j2 and j1`, though `j1` doesn't hold `rib/2` and both jackets can be closed as they stand. `SET density 2400` is refused in the same way. `ADD j1 rib/1` is the way out, but the refusal doesn't point to it.
2. **Should a mistaken `LIFT` always be reversible?** This is NOTES.md's first question. In the ticket's case 5, give `LIFT ja` by mistake, and then `CLOSE jb`, which no longer waits. `UNLIFT ja` gives `ERR conflict ja would clash with closed jb`. After `LIFT jb` and `UNLIFT ja`, it's `UNLIFT jb` that's refused. So while both blocks are in the quarry, `JACKETS` has to call one of them lifted, and the crew loads the truck from that list. A bone that's mapped in the trench after the `LIFT` blocks it too, until that bone is erased or lifted.
3. **Should `UNLIFT` work on two jackets that an earlier release closed in each other's way?** This is NOTES.md's second question. Close both jackets of case 5 on the build of 6412e08, and upgrade. `LIFT ja` and then at once `UNLIFT ja` gives `ERR conflict ja would clash with closed jb`, against the ticket's first "must hold". In random quarries that were saved before clashes were refused, about 1 closed jacket in 45 was like this.

The owner has already accepted that there's no sign-in, and README.md says that a trench may take the margin of a bone that's jacketed later. Both are as described.

### What was tried, and held
- About 3,400 random digs of 90 steps, with straight, curved and concave bones, changing settings and `kill -9`. Refusals changed nothing, closed maps stayed the same, broken bones kept their area, and `LIFT` followed by `UNLIFT` changed no listing.
- About 18,000 `SEAMS` lists against trying every line, and 33,000 of their rows against `SPLIT`.
- The margins, trenches and weights of 4,700 jackets, most of them after splits, measured with separate geometry.
- 750 quarries saved by three earlier releases. Their jackets and maps were unchanged, and their seams could be split.
- `UNLIFT` on three consoles racing with a `BONE` in its trench, and a second server on the same folder.
- Odd numbers and bytes, CRLF, HTTP, a line with no end, and lines of 4,096 and 4,097 bytes.
- Saved files that were emptied, removed, halved or had a bit flipped. The server lost nothing or refused to start, except that with its journal halved it started with what was left, and logged a torn end.
- The largest coordinates and settings, 2,000 open jackets, and 100 pieces with 30 breaks each. The slowest changes were `ADD` and `SET`, at 24 s, for a jacket that pulls in a diagonal string of 5,000 bones with as many beside it.

## 2027-01-09, a second look at the same code (24001f3)
No new bug was found, and three more things are for the owner to decide. All were seen on the built server. The code hasn't changed since the review above, so its bug and its questions still stand, and weren't tried again.

### For the owner to decide
1. **Should one side of a break be closed when the other can't be split off there?** NOTES.md's rule 8 says that both sides can be closed before either is lifted. That's so only if both blocks can end at the break, and README.md says when one can't. From an empty quarry:

       BONE femur 100 300 0,0 1600,0 1600,200 0,200
       BONE tooth 150 170 830,300 870,300 870,330 830,330
       BREAK femur 800,0 800,200
       OPEN j1
       ADD j1 femur/1
       CLOSE j1
       OPEN j2
       ADD j2 femur/2

   - `CLOSE j1` gives no warning. The last line gives `ERR conflict the trench of j2 would cut femur/1, which j1 needs`, and doesn't name the tooth, which is the reason. `SPLIT` checks both sides before it breaks anything, but this route doesn't.
   - **The laboratory then gets a map with rock that isn't there.** After `LIFT j1`, that `ADD` and `CLOSE j2` succeed, with `block x 750..1650`. Everything west of x = 800 beside the femur left in `j1`, so the broken end of `femur/2` is right under the plaster. The map draws 50 mm of rock over it, and has no `!`, though it does list the break. README.md warns that a trench may take a later bone's margin, but not that a block may take all of it.
2. **What should the mapper do with a bone that turns up in a closed jacket's trench?** NOTES.md says that it can't be mapped until the jacket is lifted, and a trench is where new bones are likely to be found. Close `ja` as in the ticket, and give `BONE rib 120 160 100,180 500,180 500,220 100,220`.
   - The reply is `ERR frozen rib would be within the trench of ja, which is closed`. No command reopens `ja`, even straight after a mistaken `CLOSE`. So the only plan that the console has is one whose trench goes through the rib.
   - After `LIFT ja` the rib can be mapped, but `UNLIFT ja` then gives `ERR conflict the trench of ja would cut rib`. So the mapper has to leave a known bone off the map, or have `JACKETS` say that the block has gone.
3. **Should one open jacket from an earlier release hold up every `SET`?** NOTES.md says that an `ADD` or any `SET` redraws such a jacket, but both can be refused. On the build of 837cb46, give these commands, and then upgrade:

       BONE b 100 200 0,0 1000,0 1000,100 490,100 480,110 480,120 0,120
       BREAK b 500,0 500,100
       OPEN j1
       ADD j1 b/1
       OPEN j2
       ADD j2 b/2

   `CLOSE j1` says to `ADD` one of its pieces again, and `ADD j1 b/1` gives `ERR conflict the trench of j1 would cut b/2, which j2 needs`. `SET limit 500` gives `ERR conflict b/2 can't be in both j2 and j1`, and works after `DISCARD j1`. In random upgraded quarries with many breaks, the `ADD` that `CLOSE` asked for was refused about 3 times in 10.

### What was tried, and held
- About 10,000 random digs on coarse grids, so that corners, sides and lines coincide. Bones were from a few millimeters to hundreds of meters long, some at the edge of the grid, with margins and trenches down to 1 mm. Nothing panicked, and `BONE` took exactly the outlines that don't touch themselves. About 1 `BREAK` in 8,000 was refused when it needn't have been. In those that were looked at, rounding would have closed a hairline gap in the outline, or between a part and a closed jacket's trench.
- 62,000 maps from those digs against the outlines: the marks, which bone is on top, `(hidden)`, the depths and the page size. The rows of `SHOW` added up to the weight.
- About 6,500 digs that began on one of three earlier releases and went on after the upgrade. None met `ERR down`, and no closed map changed.
- A journal that the first release had compacted, and 25 kills during large changes. Nothing confirmed was lost.
- A disk that refused writes and then recovered, and a data folder that was removed or replaced while in use. No change got `OK` without being saved. A second server on a link to the folder refused to start.
- 9,000 commands piped in at once, also with SIGTERM. A line cut short, a byte order mark, telnet's greeting, `HELP` piped back in, and names that are prefixes of each other.
- 7,000 pairs of slanted blocks about a trench apart. By their printed corners, none waited for a touch, and all waited for a cut of 3 mm.
- `SEAMS` on four consoles at once, for 100 pieces of 64 corners, took 3.2 s at most and held nobody else up. Alone, it took under a second on beds of up to 9,800 pieces with thousands of breaks.
- Each `BONE` in an open jacket's trench redraws the whole jacket. So piping in a dense bed of 3,000 bones took 59 s with a jacket open on it, and 0.2 s without. That's 20 ms a command, so it isn't counted as a bug.
