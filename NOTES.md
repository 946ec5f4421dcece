# Notes

## Rules that must always hold
1. My floor is covered exactly once, and no piece sticks out. Within `walls`, it's covered by the whole pieces and the kept parts of the cut ones.
2. The pieces that I fixed never move, and cut pieces stay as the plain pattern has them.
3. I can saw before the hills are settled. Neither flips nor a `margin` change the count of any wood, and the cutting list depends only on `side` and `walls`. It has every cut piece of the picture exactly once, and every cut tells me which side to keep.
4. My outline is only called impossible if it is, and then I'm shown triangles that really have too few partners. If six or fewer would show that, no more are marked than needed.
5. If some floor meets all my hints, I get one that does, whatever my `margin`.
6. The summary is true of the floor in the picture. It has that floor's counts, reports any hint that's missed, and says so if any point of my margin is off the ground.
7. My plan is refused, within a few seconds, if its outline encloses more than 6000000 triangles (3000000 pieces), counting those under fixed pieces. Within `walls`, whole and cut pieces count alike. No other plan is refused for its size. Any comb of thousands of long walls may take longer to refuse, however they're spaced.
8. The reach of a hill or hollow that gets none of its height makes no difference to the floor.

## Other rules

### Plans
- LF, CR LF and a lone CR each end one line, in any mixture.
- An outline that doesn't return to its start is reported as that, however large it is. One that first touches itself after about 6000000 steps is refused without naming the point. A `walk` that crosses itself may be reported as that or as too large.
- `walls` that cross or touch are reported as that, however large the room is.

### Hills
- A hint is first cut back to what it could get by itself, given the outline, the fixed pieces and a margin that holds. If hints then conflict, they share the difference, so that the worst further miss is as small as it can be, and no hint could come nearer without another giving way.
- A hint's default reach goes by the height that it can get, and is at least 6 steps. If a reach is too short for its height, the hill spreads further.
- If walls or other hints force a point past its hint, the slopes around it are no bigger than the hint asked for.
- Hills that overlap merge into a ridge and don't add up. A hint of 0 holds the ground down.
- A fixed piece keeps its place in the picture, but has no height of its own, so it rides on a hill. Flips can't raise it, so it's laid at its final height, and `--flips 0` shows it on a mound.

### Cutting lists
- A corner may lie on the straight line between its neighbors. It still makes two walls, so a piece that holds it gets two cuts.
- A piece's cuts are sorted by their numbers, and then alphabetically by the word after `keep`.

### Pictures
- The same plan always gives the same picture.
- `--guide` only outlines the pieces that the plan fixes, and adds nothing to a cutting list.
- Neighboring row and column numbers always have a clear gap, with `--guide` and in the picture of an impossible plan. They're set smaller if they'd otherwise run off the page.
- At least two rows are numbered if two of the floor's even rows are far enough apart for that gap, and likewise for columns. Otherwise one is. The floor's rows and columns include those of corners that are sawn off.
- In the picture of an impossible plan, cut pieces are gray like fixed ones. If no shortage has six triangles or fewer, it marks the smallest that a quick search finds. That can cover most of the floor, and there may be other, smaller ones.

### Saving
- The picture of an impossible plan goes where the floor would have gone, and replaces any old one.
- A cutting list is saved like a picture: whole or not at all, and never over the plan.
- `-o` may not name a file that ends with the plan's text, such as the plan itself or a copy, however the plan was given. That doesn't protect a plan that's changed on its way through a pipe, or one that the shell writes to with `>` or `>>`.
- If the picture is printed to a pipe that closes early, as with `| head`, the command stops quietly with exit code 141.
