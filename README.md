# Tumbling Block Floors

`tumble` fills an outline with rhombuses of maple, cherry and walnut that read as stacked cubes. It then flips them, three at a time, until the floor swells into the hills and hollows that you hinted at. It writes the floor as SVG, with a count of each wood.

Build it with `stet build -o tmp/tumble`, and then:

    $ tmp/tumble examples/hills.plan -o tmp/hills.svg
    maple: 1408
    cherry: 1408
    walnut: 1408
    flips: 1871 (1557 added a cube, 314 removed one)

Without `-o` the picture is printed, and a plan named `-` is read from standard input. `--guide` numbers the grid and marks your hints and fixed pieces, which helps while you write a plan. `--flips N` stops after N flips. `--cuts` gives a measured room's cutting list in place of the picture.

## Plans

    room 20 16           # 16 rows of 20 whole cubes
    hint 14,12 2         # a hill, two cubes high
    hint 32,14 -1 reach 7
    fix maple 14,12

| Line | Meaning |
|-|-|
| `room ACROSS ROWS` | A saw-toothed outline that the plain pattern fits exactly. It has about 2 columns for each cube across, and 1.5 grid rows for each row of cubes. |
| `start COLUMN,ROW` | In place of `room`, begins an outline of your own, as in examples/hexagon.plan. It has to return to its start without touching itself. |
| `walk TIMES DIRECTION...` | Continues it. The directions are `n`, `ne`, `se`, `s`, `sw` and `nw`. `walk 5 n` is a straight wall, and `walk 5 se ne` is five teeth. |
| `walls X,Y X,Y X,Y...` | In place of `room` or `start`, the corners of a measured room, as in examples/measured.plan. They're in whole millimetres, rightward and upward, within 1000000 of zero, and go either way round. Walls may not cross or touch, and no corner repeats. |
| `side MILLIMETRES` | The length of a piece's side, from 10 to 1000. It comes with `walls`, and only then. |
| `hint COLUMN,ROW CUBES [reach STEPS]` | Asks for this many cubes on top of the plain pattern at a point, or for a hollow if it's negative. The reach is the hill's radius, by default 6 steps for each cube. |
| `fix WOOD COLUMN,ROW` | Fixes a piece by its lowest corner. `maple` is a cube's top, `cherry` its left face and `walnut` its right face. |
| `margin STEPS` | Leaves a frame of plain cubes along the edge, from 1 to 1000000000 steps wide. It may come once, with `room` or `walls`. |

Columns count to the right and rows upward, and odd columns sit half a step higher. A floor can only be so steep: allow at least three steps of distance for each cube of height. A hint that can't be met is approached, and reported. A hill or hollow whose point settles at 0, or on the wrong side of the ground, has no say in the slopes.

Where hints overlap, a much wider reach outweighs a narrow one, and can squeeze its hill to a spike.

Without `walls`, heights count from the outline's average, and a straight `walk` climbs or falls all along its length. So near the corners of such an outline, the floor isn't at height 0 even with no hints. The corners of examples/hexagon.plan are at 3 and -3 by turns.

If no floor fits, as with `tmp/tumble examples/impossible.plan -o tmp/why.svg`, the picture marks some triangles in red, and in blue all the partners that they have, which are too few. If six red triangles or fewer can show that, it marks as few as possible.

The exit code is 0 for a floor, 1 if none fits, 2 for a bad plan or option, and 3 if the picture or the list couldn't be written.

The largest floor is 3000000 pieces, including the fixed and cut ones, so `room 1000 1000` is just allowed. An outline that encloses more than their 6000000 triangles is refused as a bad plan, whatever its shape. That takes a few seconds at most, except that any comb of thousands of long walls, however they're spaced, may take longer, even minutes.

A floor of 30000 pieces takes a fraction of a second, and the largest takes up to a minute and 2 to 3 GB, and a little longer with a `margin`. It takes longer with thousands of hints or fixed pieces, or if dozens of walls pass through each piece, since each cut is found separately. A hill as wide as the largest floor takes minutes, since each cube is a flip.

## Margins

With `margin 3`, every grid point that's three steps or fewer from the edge, along grid lines, is left at height 0. A `room`'s edge is the grid points on its outline. Within `walls`, it's the corners of the cut pieces and any grid point on a wall. The margin may take in the whole floor.

Slopes stop at the margin, whatever their reach. Further in they keep their shape, and are cut back for the margin as they are for the edge. The counts of wood and the cutting list don't change, and `--guide` doesn't mark it.

If some floor meets all your hints, you still get one that does. So the margin gives way to a hint that's in it, or too high or deep to level out before it, but no more than it has to. Lower that hint or move it inward to get the whole frame. If no floor meets all the hints, the margin holds, and they're cut back for it and reported. It always gives way to a fixed piece that's out of the plain pattern.

If any of the margin's points aren't at height 0, the summary ends with a line like `the margin gave way at 7 of its points, starting at 23,2`, which names the first by column and then row. Like the missed hints, it describes the floor as `--flips` leaves it, comes with `--cuts` too, and doesn't change the exit code.

## Measured rooms

Grid point 0,0 lies at 0,0 mm. Rows are one side apart, and columns side × √3/2. The plain pattern is spread over the room at height 0, with a maple piece's lowest corner at 0,0. A piece is *cut* if a wall passes through it, however little it takes or leaves, but not if the wall only runs along its side or touches its corner. Cut pieces stay put, and only the *whole* ones inside are rearranged. A hint has to be inside the walls or on one, and a fixed piece has to lie on whole pieces.

The summary and the legend give each wood as `maple: 600 (564 whole, 36 cut)`. With `--cuts`, you get lines like these:

    2 walnut cut 87,100 to 0,100 at 0,2 2,2
    1 walnut cut 0,100 to 54,100 and 54,100 to 54,131 at 4,-1

Each has the number of pieces that are sawn alike, their wood, a cut for each wall that passes through, and their lowest corners as grid points. A cut's ends are in millimetres from the uncut piece's lowest corner, rounded to the nearest, with halves going up. Keep the wood on the left, going from the first end to the second.

If a cut's ends differ by at most 1 in both X and Y, it also says which way is straight into the room from its wall, as in `87,50 to 87,50 keep west`. North is up. A level or upright wall gives `north`, `south`, `east` or `west`, and any slanted one `northeast`, `northwest`, `southeast` or `southwest`. Pieces only share a line if these words agree too.

The list depends only on `side` and `walls`, so you can saw before the hills are settled. If no floor fits the fixed pieces, no list is written.

## How far it can be trusted

**Proved**

The proofs begin once the plan has been read, and its triangles and its whole and cut pieces have been found. They end where the floor is handed over to be drawn. The steps before and after are only tested.
- A `room` is refused for its size just when it has more than 3000000 pieces.
- No `walk` or measured room is accepted if the size that's worked out for it is over the limit, and no smaller `walk` is called too large. It's only tested that this size is right, that their limit is also 3000000, and that no smaller measured room is refused.
- A flip leaves every triangle covered exactly once, with nothing sticking out. It never moves a fixed or cut piece, or changes the count of any wood. It turns its three pieces whenever they're free to turn, and moves no others.
- The floor that's drawn has your outline and your fixed pieces. In a measured room it also has every cut piece, and the other pieces fill just the space of the whole ones.
- All your hints, and your margin, reach the code that shapes the floor. That the floor then follows them is only tested.
- The summary gives the number of pieces of each wood in the floor that's drawn, and how many of them are cut. The counts in the picture's legend are only tested.
- The summary has a line for each hint that the floor misses, and for no other. Measuring the floor's heights, and the wording of that line, are only tested.
- The summary ends by saying that the margin gave way just when some of its points are off the ground, with their number and the first of them. Finding the margin's points, measuring their heights, and the wording of that line, are only tested.
- The cutting list is made from nothing but `side` and `walls`, and is only written if a floor fits. Grouping the pieces that are sawn alike loses and repeats none. It's only tested that they're the picture's cut pieces, and that each group is then printed, with the right number and cuts.
- The page size that's worked out has room for the whole outline, above the legend. It's only tested that the picture gets that size, and that `walls` fit on it.

None of this proves that a run finishes, or that it has enough memory.

**Checked on every run,** by checks that are proved to be enough. If a search went wrong, the program would stop and draw nothing.
- Before the first flip, the floor covers every triangle exactly once, and has all the fixed and cut pieces.
- When a plan is called impossible, no floor at all could fill it. The triangles that are blamed really have too few partners, and the partners that are counted are exactly theirs. Marking them red and blue in the picture is only tested.

**Only tested**
- Reading the plan, and finding the triangles inside its outline.
- Which walls cross or touch, which pieces are cut or whole, which points are in the room, and each cut's ends and the side to keep. Small generated rooms are compared with a slow model, and their whole pieces and kept parts are added up to the room's area.
- The pictures. Tests read the SVG back, and check each piece's place and color, the trimming at the walls, the marked triangles, the legend, the guide, and that the floor is on the page. The gaps between the guide's numbers are checked with estimated sizes, since the viewer chooses the font. Generated plans go through the whole command, and the summary is compared with what its picture shows.
- That the searches always find a floor or a shortage.
- That the marked shortage is a smallest one, if any has six triangles or fewer. On small sites, it's compared with every set of that many.
- The heights, which are compared with a second way of measuring them.
- That the hints are all met if any floor meets them, and are otherwise missed by as little as NOTES.md says. On small sites, the finished floor is compared with every possible tiling.
- The shape of the hills between the hints, and that no flip takes a point above both the ground and the highest hint, or below both the ground and the lowest.
- That the reach of a hill or hollow that gets none of its height makes no difference.
- Which points are in a margin, which is compared with a slow model. That it's at height 0, or gives way no more than it has to, and that it changes no wood's count.
- That a plan which is too large is refused quickly, and that the largest floors are laid. The second is in slow/largest.sh, which has to be run by hand.
- The exit codes, that a picture is saved whole or not at all, and that `-o` doesn't overwrite the plan.
