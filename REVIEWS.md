# Reviews

## 2027-01-08, of 00325ae (measured rooms and margins)

**No bug was found.**

### What was tried
All of it went through the built program. The checker was written separately, and reads the SVG back.
- About 8000 random `room` and `walls` plans, with hints, fixed pieces and margins. Many had walls along column 0, through grid points or far from zero, and about 1400 had walls that should be refused. The checker agreed on the refusals, the cover, the fixed and cut pieces, the counts, each line of the cutting list (worked to 70 digits), the missed hints and `--flips`. It also agreed that the hints are met whenever they can be, that a margin is level or gives way no more than it has to, and that slopes keep their shape inside it.
- About 25000 small random `walk` outlines, a fifth of which have a floor. Each verdict was right, and each marked shortage was real, and a smallest one wherever six triangles would do.
- The largest floors, as a hexagon, a diamond of walls, and square, tall and wide rooms. Run three at a time, they took 42 to 73 s and up to 2.6 GB. About 7000 hints took 12 s, and about 7000 fixed pieces 5 s.
- Numbers at their limits, odd spaces and line ends, text that isn't UTF-8, and a picture given as a plan. Output went to links, a named pipe, a full device and a closed stream.
- An L-shaped room with a margin and `--guide`, looked at in a browser.

### For the owner to decide
Each of these follows a ticket or NOTES.md, but could hurt a user. The worst is first. "The hall" is `side 100` with `walls 0,0 4200,0 4200,3600 0,3600`.

1. **A margin can be broken with no warning.** In the hall with `margin 3`, `hint 24,18 6` lifts 7 points of the frame, as near as one step from the edge, and the summary says nothing. With a height of 5 the frame is whole. With 7 it's whole again, and the hill is only 5 high. Keeping the 6 and adding `hint 0,3 1`, which is on a wall and can't be met, also mends the frame and lowers the hill to 5. `fix cherry 4,18` alone moves 4 points of the frame, also silently. The ticket asks for a margin at height 0, and this is the open question in NOTES.md. Should the margin win? If not, should the summary say that it gave way?
2. **A very short cut doesn't say which side to keep.** Both of its ends round to the same point, so it has no left. With `side 100`, `walls 0,0 4330,0 4330,3600 0,3600` lists `12 maple cut 86,50 to 86,50 at 49,1 …`, where almost all of each piece is kept. `walls 4330,0 6000,0 6000,3600 4330,3600` lists the very same line, where almost none is. One line can even mix the two: `walls 0,0 433,0 433,600 900,600 900,1200 433,1200 433,900 0,900` gives `3 maple cut 87,50 to 87,50 at 4,0 4,3 4,9`, of which the first two are kept and the last is waste. Only the picture tells them apart. Should such a line say which it is?
3. **An impossible plan replaces a good picture.** Save the hall with `-o floor.svg`, add `fix maple 1,15` and `fix maple 1,16`, and run it again. It exits with 1, and floor.svg now shows the shortage. The old floor only comes back from the old plan.
4. **A plan can still be lost to its picture.** `sed s/2/3/ plan | tumble - -o plan` replaces a plan of `room 2 2` with SVG, and `tumble plan >> plan` adds SVG to it. Both exit with 0.
5. **A lone CR doesn't end a comment.** `room 20 20 # hall`, CR, `hint 20,15 3` gives a flat floor and exit code 0, with no word of the hint. It takes a file with old Mac line ends.
6. **Wider combs are slow to refuse too.** Rule 7 only excuses walls "a millimetre or so apart". With `side 1000`, a comb of 2000 by 1300 m took 11 s to refuse with its walls 100 mm apart, and 21 s with them 20 mm apart. No real room is like that, so it may be enough to widen the exception.
