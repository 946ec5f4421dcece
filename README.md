# Tumbling Block Floors

`tumble` fills an outline with rhombuses of maple, cherry and walnut that read as stacked cubes. It then flips them, three at a time, until the floor swells into the hills and hollows that you hinted at. It writes the floor as SVG, with a count of each wood.

Build it with `stet build -o tmp/tumble`, and then:

    $ tmp/tumble examples/hills.plan -o tmp/hills.svg
    maple: 1408
    cherry: 1408
    walnut: 1408
    flips: 1871 (1557 added a cube, 314 removed one)

Without `-o` the picture is printed, and a plan named `-` is read from standard input. `--guide` numbers the grid and marks your hints and fixed pieces, which helps while you write a plan. `--flips N` stops after N flips.

## Plans

    room 20 16           # 16 rows of 20 whole cubes
    hint 14,12 2         # a hill, two cubes high
    hint 32,14 -1 reach 7
    fix maple 14,12

| Line | Meaning |
|-|-|
| `room ACROSS ROWS` | A saw-toothed outline that the plain pattern fits exactly. It has about 2 columns for each cube across, and 1.5 grid rows for each row of cubes. |
| `start COLUMN,ROW` | In place of `room`, begins an outline of your own, as in examples/hexagon.plan. It has to return to its start without touching itself. |
| `walk TIMES DIRECTION...` | Continues it. The directions are `n`, `ne`, `se`, `s`, `sw` and `nw`. `walk 5 n` is a straight wall, and `walk 5 se ne` is five teeth. |
| `hint COLUMN,ROW CUBES [reach STEPS]` | Asks for this many cubes on top of the plain pattern at a point, or for a hollow if it's negative. The reach is the hill's radius, by default 6 steps for each cube. |
| `fix WOOD COLUMN,ROW` | Fixes a piece by its lowest corner. `maple` is a cube's top, `cherry` its left face and `walnut` its right face. |

Columns count to the right and rows upward, and odd columns sit half a step higher. A floor can only be so steep: allow at least three steps of distance for each cube of height. A hint that can't be met is approached, and reported.

If no floor fits, as with `tmp/tumble examples/impossible.plan -o tmp/why.svg`, the picture marks some triangles in red, and in blue all the partners that they have, which are too few.

The exit code is 0 for a floor, 1 if none fits, 2 for a bad plan or option, and 3 if the picture couldn't be written.

Size is limited only by memory. A floor of 30,000 pieces takes a fraction of a second, and one of two million takes about a minute and 1.2 GB.

## How far it can be trusted

**Proved**
- A flip leaves every triangle covered exactly once with nothing sticking out, and doesn't move a fixed piece or change the count of any wood.
- The count of a wood is the number of its pieces in the floor.

**Checked on every run,** by checks that are proved to be enough. If a search went wrong, the program would stop and draw nothing.
- Before the first flip, the floor covers every triangle exactly once, and has all the fixed pieces.
- When a plan is called impossible, the marked triangles really have too few partners, and no floor at all could fill it.

**Only tested**
- Reading the plan, finding the triangles inside its outline, and drawing the picture and its legend.
- That the searches always find a floor or a shortage.
- That the hints are all met if any floor meets them, that they're otherwise missed by as little as NOTES.md says, and that a miss is reported. Small floors are compared with every possible tiling.
