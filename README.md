# Fossil Jacket Planner
This program helps the mapper of a dinosaur quarry to plan how its bones will leave the ground. Bones are lifted inside blocks of rock, and a block has to be light enough for the crew to carry. You map each bone and choose some to lift together. The program then works out which other bones have to come with them, what each one adds to the weight, and whether the load is within the limit. It's a server that you type commands to over TCP.

These words are used throughout:
- A **block** is the rock that's lifted around some bones. It leaves a **margin** of rock on every side of them.
- A **jacket** is a block that's wrapped in plaster, under a name that you give it. It's **open** while you plan it, **closed** once its contents are final, and **lifted** when it has left the ground.
- A **trench** is dug around a block to free it, down to an **undercut** below it. A bone that the trench would cut is **pulled** into the jacket, which makes the block grow.
- A **break** is a crack across a bone that you declare, where one block may end and the next begin.
- A **piece** is a whole bone, or one of the parts that its breaks divide it into.

## Running it
Build the server and start it:

    stet build
    tmp/main --listen 127.0.0.1:7000 --data data

Then connect with any line client, such as `nc 127.0.0.1 7000`. The quarry is saved in the `--data` folder. There's no sign-in, so listen only on a network that you trust. If an earlier release saved your quarry, read [Upgrading](#upgrading-from-an-earlier-release) first.

## A session
This session starts from an empty quarry. It maps a femur and a rib, and finds that a jacket around the femur pulls in the rib and is too heavy. So it breaks the femur, drops one half, and closes the jacket, which prints a map for the laboratory.

You type what follows `>`. `BONE` takes a name, the depths of the bone's top and bottom, and the corners of its outline. Lengths are whole millimeters. x runs east, y runs north, and depth is measured down from the quarry's datum.

    > BONE femur 100 300 0,0 250,60 1350,60 1600,0 1600,280 1350,220 250,220 0,280
    OK mapped femur
    > BONE rib 150 190 100,380 350,450 600,400 610,440 350,500 90,420
    OK mapped rib
    > OPEN j1
    OK j1 open, empty
    > ADD j1 femur
    OK j1 open, 2 pieces, 654 kg, 254 kg over the 400 kg limit
    block x -50..1650 y -50..550 depth 50..350, trench down to 450
    femur  chosen  +508 kg  = 508 kg  <- passes the limit
    rib    pulled  +146 kg  = 654 kg
    > CLOSE j1
    ERR heavy j1 is 654 kg, and the limit is 400 kg
    > BREAK femur 800,0 800,300
    OK 2 pieces
    femur/1  0,0 250,60 800,60 800,220 250,220 0,280
    femur/2  800,60 1350,60 1600,0 1600,280 1350,220 800,220
    redrew j1 open, 3 pieces, 654 kg, 254 kg over the 400 kg limit
    > DROP j1 femur/2
    OK j1 open, 2 pieces, 330 kg, within the 400 kg limit
    block x -50..800 y -50..550 depth 50..350, trench down to 450
    femur/1  chosen  +222 kg  = 222 kg
    rib      pulled  +108 kg  = 330 kg
    > CLOSE j1
    OK j1 closed, 2 pieces, 330 kg, within the 400 kg limit
    block x -50..800 y -50..550 depth 50..350
    seen from above, north is up; a column is 15 mm, a row 30 mm
                        ###############
                 #######....BBBBB......#########
           ######.....BBBBBBBBBBBBBBBBBBBB......###
          #.....BBBBBBBBBBBBBBBBBBBBBBBBBBBBBBBBB..##
        ##...BBBBBBBBBBBBB...........BBBBBBBBBBB.....##
       #.....BBBBB.............................B.......##
      #.................................................##
    ##....................................................##
    #.......................................................#
    #..AAAAAAAAA............................................!
    #..AAAAAAAAAAAAAAAAA....................................!
    #..AAAAAAAAAAAAAAAAAAAAAAAAAAAAAAAAAAAAAAAAAAAAAAAAAAAAAA
    #..AAAAAAAAAAAAAAAAAAAAAAAAAAAAAAAAAAAAAAAAAAAAAAAAAAAAAA
    #..AAAAAAAAAAAAAAAAAAAAAAAAAAAAAAAAAAAAAAAAAAAAAAAAAAAAAA
    #..AAAAAAAAAAAAAAAAAAAAAAAAAAAAAAAAAAAAAAAAAAAAAAAAAAAAAA
    #..AAAAAAAAAAAAAAAAAAAAAAAAAAAAAAAAAAAAAAAAAAAAAAAAAAAAAA
    #..AAAAAAAAAAAAAAAAAAAAAAAAAAAAAAAAAAAAAAAAAAAAAAAAAAAAAA
    #..AAAAAAAAAAAA.........................................!
    #..AAA.........................#########################!
    #...###########################
     ###
    # plaster   . rock   ! split at a break, bone right under the plaster
    A  femur/1  x 0..800 y 0..280     50..250 mm below the top
    B  rib      x 90..610 y 380..500  100..140 mm below the top
    femur/1 is broken along 800,0 800,300
    block corners -50,-21 -21,-50 2,-50 800,10 800,297 645,476 635,486 356,550 342,550 63,464 51,452 -50,295

## How far you can rely on it
The main calculations are proved, which means that the compiler has checked them for all inputs and not just for some examples:
- A newly drawn jacket holds every piece in the ground that its trench reaches, except across a break. Each piece that it pulls in was in the trench's way, within rounding.
- A block holds its bones, with the margin above and below them.
- The estimate is no less than the block's weight, and less than 2 kg more.
- A jacket that's estimated above the limit can't be closed, and a closed one can't be redrawn.

Some rules aren't proved, but are checked on every change before it's saved. One is that no piece is in two jackets.

The margin beside the bones, which blocks are in each other's way, and splitting a jacket are only partly proved. Everything else is only tested. That includes whole commands, the map, saving and recovery from a crash, and how long an answer takes. [What's proved](#whats-proved) gives the detail, with the limits of each proof.

## Commands
| Command | What it does |
|-|-|
| `BONE name top bottom x,y x,y x,y ...` | Maps a bone, by its depths and the corners of its outline |
| `BREAK piece x,y x,y` | Declares a break along the line through two points. `femur` becomes `femur/1` on the line's left and `femur/2` on its right |
| `ERASE bone` | Takes a bone and its breaks off the map |
| `BONES`, `OUTLINE bone` | Lists every piece, or prints one bone's corners |
| `OPEN jacket`, `DISCARD jacket` | Starts a jacket, or gives up an open one |
| `ADD jacket piece ...`, `DROP jacket piece ...` | Chooses pieces, or takes that back. A bone's name stands for all its pieces |
| `SEAMS jacket`, `SEAMS jacket x,y x,y` | Lists the best lines to split a jacket along, or tries one line. It changes nothing |
| `SPLIT jacket x,y x,y new` | Divides an open jacket along a line, breaking the pieces that cross it. What's on the right goes into a new jacket |
| `SHOW jacket`, `JACKETS` | Shows what made one jacket grow, or lists them all |
| `CLOSE jacket`, `MAP jacket` | Freezes a jacket and prints its map, or just prints the map |
| `LIFT jacket` | Records that a closed jacket has left the ground, so it's no longer in the way |
| `UNLIFT jacket` | Takes back a `LIFT` that was a mistake, so the jacket is closed and in the ground again |
| `SET setting value`, `SETTINGS` | Changes or lists `margin` (50 mm), `trench` (150 mm), `undercut` (100 mm), `density` (2300 kg/m³), `plaster` (25 kg/m²) and `limit` (400 kg) |
| `HELP` | Lists the commands |

A reply begins with `OK`, or with `ERR` and a code from src/refusal.stet, and ends with an empty line. A change is on disk before its `OK`. After an `ERR` nothing has changed, except that `ERR unsure` means that you have to look.

## How a block is drawn
- A block is convex, with upright walls, and has the margin beside, above and below its bones.
- Its trench is dug from the surface to the undercut below it. So a bone above the block is pulled in too, and one below the undercut is left.
- At a break the block is split off, with no margin or trench past the line. That only works if every piece in the jacket is broken along that same line, on the same side, or lies a full margin short of it. A broken piece's other tips, beside the break and not straight behind it, have to be a full margin short too, and its sides have to leave the line at a slope of at least 1 in 5. Otherwise the trench goes on, and pulls in the far piece. You can then break off the part that's in the way, or break the bone elsewhere.
- A jacket needn't be the lightest possible. Neighbors are pulled in one at a time, with those that lie past a break or would spoil one last. That can take in a far piece that another order would have left, and a redraw can pick another order. One broken bone is enough for a redraw to pull in more. Choosing the near piece with `ADD` settles it.
- The estimate is the block's volume of rock, plus plaster on all of its surface.

## Changing a setting
- A new `margin`, `trench` or `undercut` redraws every open jacket from its chosen pieces. That may pull in more, and is refused if two jackets would then need the same piece.
- A new `limit`, `density` or `plaster` keeps each jacket's pieces, their order, which were chosen, and the block's shape. So does any `SET` to the value that it already has. A new density or plaster reweighs each open jacket, and each row of `SHOW`.
- Either way, the reply has a `redrew` line for each open jacket that isn't empty.

## A broken end that may be bare
If a block isn't split off at a break, it's drawn with a margin of rock beyond the broken end. But if the bone across the break left in another jacket, so did some or all of that rock. The console can't know how much, so `MAP` and `CLOSE` give a warning. It follows the line that names the break, and reads like `femur/2 may be right under the plaster at that break`.

- It's given if the block isn't split off along that break, and some of the bone that met this piece across the crack isn't in the jacket.
- **The picture and the weight still count that rock.**
- A jacket keeps the warnings that it was closed with.

## Splitting a jacket
In place of the `BREAK` and `DROP` in the first session, the console can find a line to divide a heavy jacket along. This example goes on from that session, with two bones of the same shapes that lie 2 m to the north:

    > BONE tibia 100 300 0,2000 250,2060 1350,2060 1600,2000 1600,2280 1350,2220 250,2220 0,2280
    OK mapped tibia
    > BONE fibula 150 190 100,2380 350,2450 600,2400 610,2440 350,2500 90,2420
    OK mapped fibula
    > OPEN j2
    OK j2 open, empty
    > ADD j2 tibia
    OK j2 open, 2 pieces, 654 kg, 254 kg over the 400 kg limit
    block x -50..1650 y 1950..2550 depth 50..350, trench down to 450
    tibia   chosen  +508 kg  = 508 kg  <- passes the limit
    fibula  pulled  +146 kg  = 654 kg
    > SEAMS j2
    OK 3 seams
    450,2000 950,2500  274 kg + 275 kg  breaks tibia
    975,2000 475,2500  317 kg + 308 kg  breaks tibia, fibula
    0,2475 1600,2475  10 kg + 633 kg  breaks fibula
    > SPLIT j2 450,2000 950,2500 j3
    OK split j2, breaking tibia
    j2 open, 2 pieces, 274 kg, within the 400 kg limit
    j3 open, 1 piece, 275 kg, within the 400 kg limit

- `SPLIT` breaks each of the jacket's pieces that has corners on both sides of the line, unless it's already broken along it. Nothing outside the jacket is broken.
- What's on the left, as you walk from the first point to the second, stays. All the pieces are then chosen, in their old order. Both jackets are drawn as `ADD` would draw them, so either may pull in more, be too heavy or have to wait.
- It's refused if one side would be empty, if `BREAK` would refuse a piece, or if two jackets would need the same piece. Where a block can't end at the break, the refusal names the first piece in `SHOW` that prevents it, as in `ERR conflict rib would lose its margin at that line`.
- A seam is a line that `SPLIT` accepts. `SEAMS` tries every line on which x, y, x + y or x − y is a multiple of 25. A row has two points of the line, the left and right sides' weights, and the pieces that it breaks.
- The best seam needs the fewest loads, which are each side's weight over the lifting limit, rounded up. Next it breaks the fewest pieces, and next its heavier side is lightest. Ties go to x, y, x + y and x − y in that order, and then to the smaller multiple. Only the best for each set of broken pieces is listed, in five rows at most.

To answer within ten seconds, `SEAMS jacket` has four limits. They can leave out a better seam, but every row is still exact. `SEAMS jacket x,y x,y` has none of them.
- **Lines.** Given the time, it tries them all for up to 100 pieces that fit in 10 m by 10 m. Beyond that it takes a larger multiple of 25 if it has to, so as to try no more than about 2,400 lines, or 240,000 divided by the number of pieces if that's fewer.
- **Neighbors.** Over all the lines, it follows the sides as they pull in about 100,000 pieces from outside the jacket. Comparing a trench with pieces that it only just misses counts toward that too. Once that's used up, it passes over a line that would pull in more than about 20, or that just misses some hundreds.
- **Rows.** Each is confirmed by a real split of a copy of the quarry. So a jacket of over about 1,800 pieces gets fewer than five, and one of 7,500 gets one at most. A line whose new corners would be rounded into another jacket's trench uses up a try too. In a full quarry there are about 100 tries for a small jacket, and fewer while any open jacket is large.
- **Time.** Whatever the quarry, it stops trying lines after seven seconds, and stops confirming rows after nine. It then lists the rows that it has confirmed, which may be none. It first tries every line briefly, which settles those that pull in up to about 20 pieces, and only then goes back to the costlier ones. An ordinary bonebed is done long before that. The time runs out where a split pulls in thousands of bones one after another, for instance, or a jacket has thousands of breaks. How far the search gets then depends on the machine and how busy it is, so the list can differ from one call to the next.

## When a jacket has to wait
- Two jackets clash if the trench of either one, from the surface down to its floor, cuts the other's block. A closed jacket counts with the block and trench that it was closed with.
- A cut of 3 mm or more is always a clash, a touch isn't, and anything between may go either way. Blocks that are split off on opposite sides of the same break never clash.
- `CLOSE` is refused while the jacket clashes with any that are closed and not yet lifted, as in `ERR conflict jb waits for ja, jc to be lifted`. Its other refusals come first. An open or lifted jacket holds nobody up.
- Such a jacket can still be planned. For as long as it has to wait, `SHOW`, `ADD` and `DROP` end with a line such as `waits for ja to be lifted`.
- A closed jacket is never reopened. A bone that turns up in its trench is refused with `ERR frozen`, and is mapped after the `LIFT`.
- Only closed blocks are protected. A trench pulls in just the bones that it would cut, so it may pass a millimeter from one, and take some of the rock around a bone that's jacketed later. That bone's block, weight and map are still drawn with the whole margin.

## Taking back a LIFT
`UNLIFT` works on any lifted jacket, however long ago it was lifted. The jacket has the pieces, block, weight, map and limit that it was closed with, and open jackets that clash with it wait for it again.

The dig may have gone on as if the block were gone. `UNLIFT` is then refused, for the first of these that applies:

| Refusal | What has to come first |
|-|-|
| `ERR conflict ja would clash with closed jb, jc` | Those jackets are lifted |
| `ERR conflict the trench of jb would cut a, which ja needs` | `jb` is replanned, discarded or lifted |
| `ERR conflict the trench of ja would cut rib` | `rib` is erased, or lifted in a jacket of its own |

## Upgrading from an earlier release
**Back up the `--data` folder first.** This release opens a quarry that an earlier one saved, but an earlier release may refuse a quarry that this one has saved.

- An open jacket may have a block that this release wouldn't draw. It keeps that block and its old weights, and can't be closed, until it's redrawn. A new margin, trench or undercut does that, and so does an `ADD` of one of its own pieces. If that's refused, `DISCARD` the jacket and plan it afresh.
- If the first release left a piece in an open jacket's trench, `CLOSE` may give `ERR down` until an `ADD` redraws that jacket.
- A jacket that an earlier release closed without warnings still has none, even if it has a broken end that may be bare.
- Jackets that an earlier release closed stay closed even if they clash, and either can be lifted first. `UNLIFT` refuses to bring that clash back.

## What's proved
The proofs cover the calculations below, and not whole commands. That a command hands them the right pieces and settings, and then saves and prints their answers, is only tested. No proof says how long an answer takes, or that one comes. "Within rounding" means less than 3 mm.

**What a trench cuts**
- A newly drawn jacket holds every chosen piece, and every piece in the ground that its trench reaches. A trench reaches a piece that's no deeper than its floor if any point of the outline, or any whole-millimeter point inside it, is within the trench's walls. The one exception is a piece that was broken off along a wall, and is inside that wall by no more than rounding.
- The trench's floor is the undercut below the block. Each of its walls is at least a margin and a trench from every corner of the jacket's bones, unless the block is split off there. Even there, no corner is past the wall by more than rounding. That it's no wider than it has to be is only tested.

**What makes a block grow**
- The chosen pieces are listed first. Each of the others was reached by the trench of the block around the pieces that are listed before it, and is shown with exactly the kilograms that it added. If rounding leaves all of a block's corners outside its trench, the trench counts as reaching one of them.
- That the far piece at a break is left in the ground is only tested, and so is the order in which neighbors are pulled.
- Reweighing a jacket keeps its pieces, their order, which were chosen, and the shape of its block and trench. That a `SET` which moves no trench does no more than that is only tested, and so are the new weights.

**The margin**
- A block holds all of its bones, with the margin above and below them.
- The margin beside the bones is only partly proved. The lines for the block's walls are a whole margin from every corner of a bone, except at a break. That the block which is weighed and mapped goes out to those lines, and no further, is only tested.
- A trench stops at a break exactly when one of the block's pieces touches that break, and no piece loses a margin anywhere else. So a corner that's less than a margin from the line belongs to a bone that was broken there, and is either behind the crack, within rounding, or on a side that slopes toward the line. Both of the sides that meet there are behind the crack, or slope at 1 in 5 or more.
- That a block has no more rock than it needs is only tested. So are dividing a bone and finding where its crack ends.

**The weight**
- The estimate is no less than the weight of the block's rock and plaster, and less than 2 kg more. That weight comes from the block's corners and depths, with each side measured in whole millimeters, rounded down. That the corners go around the block in order is only tested.

**Closing and lifting**
- A jacket can be closed only if it's open, isn't empty and is estimated at no more than the limit. After that, its list of pieces and its block can't be redrawn.
- Only a closed jacket can be lifted, and only a lifted one can be taken back. Neither changes its list of pieces, its block, its warnings or the limit that it was closed under.
- Those checks pass every jacket that meets them. `CLOSE` and `UNLIFT` also look for what's in the way, and finding it is only tested.
- `CLOSE` compares the saved block with a newly drawn one, for the reason that [Upgrading](#upgrading-from-an-earlier-release) gives. A block that passes holds its bones with the margin above and below them, and has the trench's size and the estimate that are described above. Its margin beside the bones is only tested, and so is that `CLOSE` makes the comparison.

**Which blocks clash**
- Two blocks that are split off on opposite sides of one line never clash. Any other two do if either would have to move 3 mm or more to be out of the other's trench, in the sense of "reaches" above. They also do if a corner of either is above the other's floor, and 2 mm inside all the walls of its trench.
- That blocks which are only touched, or further apart, don't clash is only tested. So is that a block keeps the right list of the lines where it's split off.

**Splitting**
- When a jacket's pieces are sorted to the two sides of a line, none is lost, and neither side is empty. Each one that the line crosses has a part on both sides, and only those are listed as broken. Any other is kept whole, on a side where it lies or was broken off.
- The rest of `SPLIT` is only tested: which side is the left, that the two parts make up the piece, that the two jackets get those pieces, that nothing else is broken, and when it's refused.
- `SEAMS` lists five seams at most. Each row is checked on every call, by a trial split of a copy of the quarry. It's proved that a row is listed only if its trial succeeded, and with that trial's weights and breaks. The prover takes it that time doesn't run out, so for a search that's cut short this is only tested.
- That a trial reports what `SPLIT` then does is only tested. So is that any seam is found, and that those listed are the best and in order.

### Checked at run time
These are checked on every change, which isn't saved if one fails: no piece is in two jackets, no trench reaches a piece in the ground outside its jacket (with the exception above), no open jacket is closed above the quarry's limit, none is closed or taken back while it clashes with a closed one in the ground, and a closed jacket and its pieces never change, except that it can be lifted and taken back. The check on trenches shares the planner's list of which pieces are still in the ground, and that list is only tested. It passes over an open jacket that's only reweighed. The check on clashes shares `CLOSE`'s comparison of two blocks.

### Only tested
Everything else is only tested, including the map and its warnings, the ten seconds for `SEAMS`, redrawing after a change, consoles that race and recovery from a crash.

src/survey/ runs random digs, with settings that change as they go, and crowds breaks with tips and neighbors. After each command it uses geometry of its own to measure the margins, trenches and weights, and to see that each block fits its bones and each pulled piece was near enough. It measures how far each trench cuts each closed block, and checks which jackets wait and that no closed map has changed. It compares each map's warnings with the bone across its breaks, and each jacket with itself before a `SET`. It takes back each `LIFT` on a copy of the quarry, and measures whatever a refused `UNLIFT` names. It also compares a broken bone's pieces with the bone that was mapped, and the two halves of a split with the jacket that was split.

src/seams.tests compares `SEAMS` with giving `SPLIT` every line, and the scripts test/seams_in_time_*.py time it in quarries that are laid out to slow it down. test/cheap_seam_is_found_in_any_direction.py checks that costly lines don't hide a cheap seam when the server has only a quarter of a core. src/readme.tests types in the sessions on this page.
