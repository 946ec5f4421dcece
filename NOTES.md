# Notes

## Rules that must always hold
1. Every triangle inside my outline is covered exactly once, and no piece sticks out.
2. The pieces that I fixed never move.
3. Flips never change how many pieces of each wood I have to cut.
4. My outline is only called impossible if it is, and then I'm shown triangles that really have too few partners. If six or fewer would show that, no more are marked than needed.
5. If some floor meets all my hints, I get one that does, whatever my `margin`. Any hint that's missed is reported.
6. The counts that I'm given are those of the floor in the picture.
7. My plan is refused, within a few seconds, if its outline encloses more than 6000000 triangles (3000000 pieces), counting those under fixed pieces. Within `walls`, whole and cut pieces count alike. No other plan is refused for its size. Any comb of thousands of long walls may take longer to refuse, however they're spaced.
8. The whole pieces and the kept parts of the cut ones cover my measured room exactly once. Cut pieces stay as the plain pattern has them.
9. The cutting list has every cut piece of the picture exactly once, and depends only on `side` and `walls`.
10. Adding a `margin` changes neither the count of any wood nor the cutting list.
11. Every cut in the list tells me which side to keep.
12. If any point of my margin is off the ground, the summary says so.
13. The reach of a hill or hollow that gets none of its height makes no difference to the floor.

## Other rules
- An outline is one loop, with no holes.
- A hint is first cut back to what the outline and the fixed pieces allow it by itself. If hints then conflict, they share the difference, so that the worst further miss is as small as it can be, and no hint could come nearer without another giving way. A missed hint doesn't change the exit code.
- A `margin` stops the slopes, and stays at height 0 unless rule 2 or 5 needs it to give way. It then gives way no more than it has to.
- If no floor meets all the hints, the `margin` is settled before them, and cuts each one back as the outline does.
- A hint's default reach goes by the height that it can get, and is at least 6 steps. If a reach is too short for its height, the hill spreads further.
- If walls or other hints force a point past its hint, the slopes around it are no bigger than the hint asked for.
- Hills that overlap merge into a ridge and don't add up. A hint of 0 holds the ground down.
- A height counts cubes toward the viewer, from ground level, which is the average height of the outline. A straight `walk` forces patches of one wood, so the plain pattern only appears as far as it allows. Within `walls`, ground level is the plain pattern, and every corner of a cut piece stays there.
- A fixed piece keeps its place in the picture, but has no height of its own, so it rides on a hill. Flips can't raise it, so it's laid at its final height, and `--flips 0` shows it on a mound.
- A hint has to be inside the outline or on it, so not at a corner that's sawn off, and a point can have only one. A fixed piece that sticks out, or overlaps a fixed or cut one, is a mistake in the plan, with exit code 2.
- An outline that doesn't return to its start is reported as that, however large it is. One that first touches itself after about 6000000 steps is refused without naming the point. A `walk` that crosses itself may be reported as that or as too large.
- `walls` that cross or touch are reported as that, however large the room is.
- A corner may lie on the straight line between its neighbors. It still makes two walls, so a piece that holds it gets two cuts.
- A piece's cuts are sorted by their numbers, and then alphabetically by the word after `keep`.
- In the picture of an impossible plan, cut pieces are gray like fixed ones. `--guide` only outlines the pieces that the plan fixes, and adds nothing to a cutting list.
- Neighboring row and column numbers always have a clear gap, with `--guide` and in the picture of an impossible plan. At least two rows are numbered if two of the floor's even rows are far enough apart for that, and likewise for columns. Otherwise one is. The floor's rows and columns include those of corners that are sawn off.
- Those numbers are set smaller if they'd otherwise run off the page.
- A cutting list is saved like a picture: whole or not at all, never over the plan, and with exit code 3 if it can't be written.
- A plan's numbers are whole, and within a billion of zero. `#` begins a comment. LF, CR LF and a lone CR each end one line, in any mixture.
- The picture of an impossible plan goes where the floor would have gone, and replaces any old one. If no shortage has six triangles or fewer, it marks the smallest that a quick search finds. That can cover most of the floor, and there may be other, smaller ones.
- The counts include the fixed pieces, and the summary goes to standard error.
- `-o` may not name a file that ends with the plan's text, such as the plan itself or a copy, however the plan was given. That doesn't protect a plan that's changed on its way through a pipe, or one that the shell writes to with `>` or `>>`.
- If the picture is printed to a pipe that closes early, as with `| head`, the command stops quietly with exit code 141.
- The same plan always gives the same picture.
