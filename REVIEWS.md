# Reviews

## 2027-01-08, of 00325ae (measured rooms and margins)

**No bug was found.**

### What was tried
All of it went through the built program. The checker was written separately, and reads the SVG back.
- About 8000 random `room` and `walls` plans, with hints, fixed pieces and margins. Many had walls along column 0, through grid points or far from zero, and about 1400 had walls that should be refused. The checker agreed on the refusals, the cover, the fixed and cut pieces, the counts, each line of the cutting list (worked to 70 digits), the missed hints and `--flips`. It also agreed that the hints are met whenever they can be, that a margin is level or gives way no more than it has to, and that slopes keep their shape inside it.
- About 25000 small random `walk` outlines, a fifth of which have a floor. Each verdict was right, and each marked shortage was real, and a smallest one wherever six triangles would do.
- The largest floors, as a hexagon, a diamond of walls, and square, tall and wide rooms. Run three at a time, they took 42 to 73 s and up to 2.6 GB. About 7000 hints took 12 s, and about 7000 fixed pieces 5 s.
- Numbers at their limits, odd spaces and line ends, text that isn't UTF-8, and a picture given as a plan. Output went to links, a named pipe, a full device and a closed stream.
- An L-shaped room with a margin and `--guide`, looked at in a browser.

### For the owner to decide
Each of these follows a ticket or NOTES.md, but could hurt a user. The worst is first. "The hall" is `side 100` with `walls 0,0 4200,0 4200,3600 0,3600`.

1. **A margin can be broken with no warning.** In the hall with `margin 3`, `hint 24,18 6` lifts 7 points of the frame, as near as one step from the edge, and the summary says nothing. With a height of 5 the frame is whole. With 7 it's whole again, and the hill is only 5 high. Keeping the 6 and adding `hint 0,3 1`, which is on a wall and can't be met, also mends the frame and lowers the hill to 5. `fix cherry 4,18` alone moves 4 points of the frame, also silently. The ticket asks for a margin at height 0, and this is the open question in NOTES.md. Should the margin win? If not, should the summary say that it gave way?
2. **A very short cut doesn't say which side to keep.** Both of its ends round to the same point, so it has no left. With `side 100`, `walls 0,0 4330,0 4330,3600 0,3600` lists `12 maple cut 86,50 to 86,50 at 49,1 …`, where almost all of each piece is kept. `walls 4330,0 6000,0 6000,3600 4330,3600` lists the very same line, where almost none is. One line can even mix the two: `walls 0,0 433,0 433,600 900,600 900,1200 433,1200 433,900 0,900` gives `3 maple cut 87,50 to 87,50 at 4,0 4,3 4,9`, of which the first two are kept and the last is waste. Only the picture tells them apart. Should such a line say which it is?
3. **An impossible plan replaces a good picture.** Save the hall with `-o floor.svg`, add `fix maple 1,15` and `fix maple 1,16`, and run it again. It exits with 1, and floor.svg now shows the shortage. The old floor only comes back from the old plan.
4. **A plan can still be lost to its picture.** `sed s/2/3/ plan | tumble - -o plan` replaces a plan of `room 2 2` with SVG, and `tumble plan >> plan` adds SVG to it. Both exit with 0.
5. **A lone CR doesn't end a comment.** `room 20 20 # hall`, CR, `hint 20,15 3` gives a flat floor and exit code 0, with no word of the hint. It takes a file with old Mac line ends.
6. **Wider combs are slow to refuse too.** Rule 7 only excuses walls "a millimetre or so apart". With `side 1000`, a comb of 2000 by 1300 m took 11 s to refuse with its walls 100 mm apart, and 21 s with them 20 mm apart. No real room is like that, so it may be enough to widen the exception.

## 2027-01-08, of dcc2380 (conflicting hints, shapes of hills, and irregular outlines)

**No bug was found.** This looked where the review above didn't, and its six points still stand.

### What was tried
All of it went through the built program, and the checkers were written separately.
- About 4500 random `room` and `walk` plans with up to eight hints, some with fixed pieces or a margin. In about 570 the hints conflicted. Each time the misses were reported rightly, the worst further miss was the least possible, and no hint could come nearer for free.
- About 1450 plans with one hill or a mirrored pair. The floors were all symmetric. In these and other plans, the order of the lines made no difference, except where a hint had `reach 1000000000`.
- The tickets' promises that old plans don't change, against builds of 265364c, 77f246d and 8812d4e. About 3500 `room` and `walk` plans matched all three byte for byte, and 2000 `walls` plans matched the last.
- About 7000 `room`, `walk` and `walls` plans with fixed pieces, of which 1300 had no floor. Each verdict was right. Each marked shortage was real, and a smallest one wherever six triangles would do.
- All 62814 loops of walls through a 3 by 3 grid of corners. Just the 975 that don't cross or touch were accepted, with the same cutting list either way round.
- The time for irregular floors: about 240 ragged outlines, and stars, circles, corridors and large fixed plaques. None was out of line. Four at a time, those of 2 to 3 million pieces took 17 to 80 s.
- Odd and repeated options, a plan cut short at each byte, a plan given twice, and two runs saving to one file. A save that was killed, or ran into a limit on file size, left the old picture whole.
- Guides and shortages in a browser, for tiny, long, large and far-off floors.

### For the owner to decide
The worst is first. "The hall" is as above.

1. **A hint with a very wide reach overrides every other hint's reach, with no warning.** In the hall, `hint 24,18 3` is a round hill with 304 points at height 2 or more. Add a low plateau with `hint 10,8 1 reach 1000000`, and the hill shrinks to the steepest possible spike, with 46 such points. Giving the hill `reach 1`, `18` or `100` then yields the very same picture. A plateau of `reach 100` leaves 100 points. README.md says that the reach is the hill's radius, and NOTES.md only that overlapping hills merge. Should a hill keep its shape on a plateau? If not, README.md could say so.
2. **A hill that can't be raised at all holds the others down.** In the hall, `hint 0,18 1 reach 100` is on a wall, so it's reported as missed. But it then acts as a hint of 0 over its whole reach, and the hill of `hint 24,18 3` drops from 1044 cubes to 322. Should a hint that gets nothing be left out of the slopes?
3. **A hill as wide as the largest floor takes minutes.** `room 1000 1000` with `hint 1000,750 9999` took 4.5 minutes for 320 million flips, and `room 400 400` with `hint 400,300 9999` took 20 s. README.md only says "longer". No real floor is that large.
4. **`--guide` can be hard to read.** With `side 60` and `walls 0,0 25000,0 25000,1100 0,1100`, only row 0 is numbered, so there's no scale for placing a hint across the hallway. With `side 50` and `walls -512000,-600000 -510500,-600000 -510500,-598500 -512000,-598500`, the column numbers run into each other.
