# Tumbling Block Floors

`tumble` is a command for parquet makers. You give it a *plan*, which is a short text with a room's outline, a few height hints and any pieces that have to stay put. It fills the room with rhombuses of maple, cherry and walnut that read as stacked cubes. It then *flips* them, turning three at a time, until the floor seems to swell into the hills and hollows that you hinted at. You get an SVG picture with a count of each wood, or a list of the cuts to make along the walls.

## Drawing a floor

Build the command in this folder, and run it on one of the examples:

    $ stet build -o tmp/tumble
    $ tmp/tumble examples/hills.plan -o tmp/hills.svg
    maple: 1408
    cherry: 1408
    walnut: 1408
    flips: 1871 (1557 added a cube, 314 removed one)

Open tmp/hills.svg in a browser to see the floor. The four lines are the *summary*, which goes to standard error. Its counts include the fixed pieces, and it has a further line for each hint that was missed.

Without `-o` the picture is printed, and a plan named `-` is read from standard input. `--guide` numbers the grid and marks your hints and fixed pieces, which helps while you write a plan. `--flips N` stops after N flips. `--cuts` gives a measured room's cutting list in place of the picture.

Some plans have no floor at all:

    $ tmp/tumble examples/impossible.plan -o tmp/why.svg
    tumble: no floor fits: 6 triangles that point left have only 5 free neighbors to pair with. One has corners 0,-4 0,-3 -1,-4

The picture then marks some triangles in red, and in blue all the partners that they have, which are too few. If six red triangles or fewer can show that, it marks as few as possible.

The exit code is 0 for a floor, even one that misses a hint. It's 1 if no floor fits, 2 for a bad plan or option, and 3 if the picture or the list couldn't be written.

## Writing a plan

Each line of a plan says one thing, and `#` begins a comment. This is a whole plan:

    room 20 16             # 16 rows of 20 whole cubes
    hint 14,12 2           # a hill, two cubes high
    hint 32,14 -1 reach 7  # a hollow
    fix maple 14,12

| Line | Meaning |
|-|-|
| `room ACROSS ROWS` | This gives a saw-toothed outline that the plain pattern fits exactly. It has about 2 columns for each cube across, and 1.5 grid rows for each row of cubes. |
| `start COLUMN,ROW` | In place of `room`, this begins an outline of your own, as in examples/hexagon.plan. It has to be one loop, with no holes, that returns to its start without touching itself. |
| `walk TIMES DIRECTION...` | This continues that outline. The directions are `n`, `ne`, `se`, `s`, `sw` and `nw`. `walk 5 n` is a straight wall, and `walk 5 se ne` is five teeth. |
| `walls X,Y X,Y X,Y...` | In place of `room` or `start`, this gives the corners of a measured room, as in examples/measured.plan. They're in millimetres, rightward and upward, and go either way round. Walls may not cross or touch, and no corner repeats. |
| `side MILLIMETRES` | This is the length of a piece's side. It comes with `walls`, and only then. |
| `hint COLUMN,ROW CUBES [reach STEPS]` | This asks for so many cubes on top of the plain pattern at a point, or for a hollow if the number is negative. The reach is the hill's radius, by default 6 steps for each cube. The point has to be inside the outline or on it, and can have only one hint. |
| `fix WOOD COLUMN,ROW` | This fixes a piece by its lowest corner. `maple` is a cube's top, `cherry` its left face and `walnut` its right face. A plan is bad if the piece sticks out, or overlaps a fixed or cut one. |
| `margin STEPS` | This leaves a frame of plain cubes along the edge. It may come once, with `room` or `walls`. |

Columns count to the right and rows upward, and odd columns sit half a step higher.

### Heights

A height counts cubes toward the viewer. A floor can only be so steep, so allow at least three steps of distance for each cube of height. A hint that can't be met is approached, and reported. A hill or hollow whose point settles at 0, or on the wrong side of the ground, has no say in the slopes. Where hints overlap, a much wider reach outweighs a narrow one, and can squeeze its hill to a spike.

Without `walls`, heights count from the outline's average. A straight `walk` climbs or falls all along its length, and forces patches of one wood. So near the corners of such an outline, the floor isn't plain or at height 0 even with no hints. The corners of examples/hexagon.plan are at 3 and -3 by turns.

### Margins

With `margin 3`, every grid point that's three steps or fewer from the edge, along grid lines, is left at height 0. A `room`'s edge is the grid points on its outline. Within `walls`, it's the corners of the cut pieces and any grid point on a wall. The margin may take in the whole floor.

Slopes stop at the margin, whatever their reach. Further in they keep their shape, and are cut back for the margin as they are for the edge. The counts of wood and the cutting list don't change, and `--guide` doesn't mark it.

If some floor meets all your hints, you still get one that does. So the margin gives way to a hint that's in it, or too high or deep to level out before it. Lower that hint or move it inward to get the whole frame. If no floor meets all the hints, the margin holds, and they're cut back for it and reported. It always gives way to a fixed piece that's out of the plain pattern. It never gives way more than it has to.

If any of the margin's points aren't at height 0, the summary's last line counts them, and names the first by column and then row:

    $ printf 'room 12 10\nmargin 9\nhint 12,8 1\n' | tmp/tumble - -o tmp/margin.svg
    maple: 120
    cherry: 120
    walnut: 120
    flips: 4 (4 added a cube, 0 removed one)
    the margin gave way at 4 of its points, starting at 11,8

Like the missed hints, that line describes the floor as `--flips` leaves it, comes with `--cuts` too, and doesn't change the exit code.

## Measured rooms and their cutting lists

With `walls`, grid point 0,0 lies at 0,0 mm. Rows are one side apart, and columns side × √3/2. The plain pattern is spread over the room at height 0, with a maple piece's lowest corner at 0,0. A piece is *cut* if a wall passes through it, however little it takes or leaves, but not if the wall only runs along its side or touches its corner. Cut pieces stay put, with their corners at height 0, and only the *whole* ones inside are rearranged. The summary and the legend count both kinds. A hint has to be inside the walls or on one, so not at a corner that's sawn off.

examples/closet.plan has `side 100` and `walls 0,0 400,0 400,300 0,300`. This prints its cutting list, and then its summary:

    $ tmp/tumble examples/closet.plan --cuts
    1 maple cut 0,100 to 0,0 at 0,0
    1 maple cut 54,31 to 54,69 at 4,0
    1 maple cut -33,19 to -33,81 at 5,1
    2 cherry cut -87,100 to 0,100 at 2,-1 4,-1
    2 cherry cut 0,100 to -87,100 at 2,2 4,2
    1 cherry cut -33,19 to -33,119 at 5,0
    2 walnut cut 0,100 to 87,100 at 0,-1 2,-1
    2 walnut cut 87,100 to 0,100 at 0,2 2,2
    1 walnut cut 0,100 to 54,100 and 54,100 to 54,131 at 4,-1
    1 walnut cut 54,31 to 54,100 and 54,100 to 0,100 at 4,2
    maple: 6 (3 whole, 3 cut)
    cherry: 7 (2 whole, 5 cut)
    walnut: 8 (2 whole, 6 cut)
    flips: 0 (0 added a cube, 0 removed one)

Each line of the list has the number of pieces that are sawn alike, their wood, a cut for each wall that passes through, and their lowest corners as grid points. A cut's ends are in millimetres from the uncut piece's lowest corner, rounded to the nearest, with halves going up. Keep the wood on the left, going from the first end to the second.

If a cut's ends differ by at most 1 in both X and Y, it also says which way is straight into the room from its wall, as in `87,50 to 87,50 keep west`. North is up. A level or upright wall gives `north`, `south`, `east` or `west`, and any slanted one `northeast`, `northwest`, `southeast` or `southwest`. Pieces only share a line if these words agree too.

The list depends only on `side` and `walls`, so you can saw before the hills are settled. If no floor fits the fixed pieces, no list is written.

## Limits

- The largest floor is 3000000 pieces, including the fixed and cut ones, so `room 1000 1000` is just allowed. An outline that encloses more than their 6000000 triangles is refused as a bad plan, whatever its shape.
- That refusal takes a few seconds at most, except that any comb of thousands of long walls, however they're spaced, may take longer, even minutes.
- A plan's numbers are whole, and within a billion of zero. A `side` is from 10 to 1000, the corners of `walls` are within 1000000 of zero, and a `margin` or a reach is at least 1.
- A floor of 30000 pieces takes a fraction of a second. The largest takes up to a minute and 2 to 3 GB, and a little longer with a `margin`.
- A floor takes longer with thousands of hints or fixed pieces, or if dozens of walls pass through each piece, since each cut is found separately. A hill as wide as the largest floor takes minutes, since each cube is a flip.

## How far it can be trusted

`stet prove` checks the proofs, and `stet test --scripts` runs the tests. NOTES.md has the rules that must always hold, and the finer ones that this page leaves out.

### Proved

The proofs begin once the plan has been read, and its triangles and its whole and cut pieces have been found. They end where the floor is handed over to be drawn. They don't show that a run finishes, or that it has enough memory.

- A `room` is refused for its size just when it has more than 3000000 pieces.
- No `walk` or measured room is accepted if the size that's worked out for it is over the limit, and no `walk` is called too large unless that size is.
- A flip leaves every triangle covered exactly once, with nothing sticking out. It never moves a fixed or cut piece, or changes the count of any wood. It turns its three pieces whenever they're free to turn, and moves no others.
- The floor that's drawn has your outline and your fixed pieces. In a measured room it also has every cut piece, and the other pieces fill just the space of the whole ones.
- All your hints, your margin and your limit on flips reach the code that shapes the floor.
- The summary gives the number of pieces of each wood in that floor, and how many of them are cut.
- Going by the heights that are measured for that floor, the summary has a line for each hint that's missed, and for no other.
- Going by those heights, and the points that are found for the margin, the summary ends by saying that the margin gave way just when some of them are off the ground. It has their number and the first of them.
- The cutting list is made from nothing but `side` and `walls`, and is only written if a floor fits. Grouping the pieces that are sawn alike loses and repeats none.
- The page size that's worked out has room for every grid point of the floor's edge, above the legend.

### Checked on every run

These checks are proved to be enough. If a search went wrong, the program would stop and draw nothing.

- Before the first flip, the floor covers every triangle exactly once, and has all the fixed and cut pieces.
- When a plan is called impossible, no floor at all could fill it. The triangles that are blamed really have too few partners, and the partners that are counted are exactly theirs.

### Only tested

- **Plans.** Tests check that a plan is read rightly, and that the triangles inside its outline are found.
- **Sizes.** Tests check that the size of a `walk` or a measured room is worked out rightly, that their limit is also 3000000 pieces, and that no smaller measured room is refused. Scripts check that a plan which is too large is refused quickly, and that the largest floors are laid. The second is slow/largest.sh, which has to be run by hand.
- **Measured rooms.** A slow model checks, in small generated rooms, which walls cross or touch, which pieces are cut or whole, and which points are in the room. The whole pieces and the kept parts are added up to the room's area.
- **The cutting list.** Tests check that it has just the picture's cut pieces, and that each group is printed with the right number, cuts and side to keep.
- **The searches.** Tests check that they always find a floor or a shortage, and that the marked shortage is a smallest one if any has six triangles or fewer. On small sites, it's compared with every set of that many.
- **Heights.** They're compared with a second way of measuring them.
- **Hints.** Tests check that they're all met if any floor meets them, and are otherwise missed by as little as NOTES.md says. On small sites, the finished floor is compared with every possible tiling.
- **Slopes.** Tests check the shape of the hills between the hints, and that the reach of a hill or hollow that gets none of its height makes no difference. They also check that no flip takes a point above both the ground and the highest hint, or below both the ground and the lowest.
- **Margins.** Their points are compared with a slow model. Tests check that a margin is at height 0, or gives way no more than it has to, and that it changes no wood's count.
- **The summary.** Tests check its count of flips, and the wording of its lines about missed hints and the margin. Generated plans go through the whole command, and the summary is compared with what its picture shows.
- **Pictures.** Tests read the SVG back. They check each piece's place and color, the trimming at the walls, the red and blue triangles, the legend and its counts, the guide, and that the floor and its walls are on the page. The gaps between the guide's numbers are checked with estimated sizes, since the viewer chooses the font.
- **Files.** Tests check the exit codes, that a picture is saved whole or not at all, and that `-o` doesn't overwrite the plan.
