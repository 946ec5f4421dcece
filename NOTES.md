# Notes

## Open questions
- The spec doesn't say what a height is measured from. Here it counts the cubes that are added to the plain tumbling pattern at a grid point, toward the viewer, since that is what one flip changes.
- The spec speaks of one outline, so a floor is one piece with no holes. Around a hole, heights could spiral like an Escher staircase, and a hint would have no meaning.

## Rules that must always hold
1. Every triangle inside my outline is covered exactly once, and no piece sticks out.
2. The pieces that I fixed never move.
3. Flips never change how many pieces of each wood I have to cut.
4. My outline is only called impossible if it is, and then I'm shown triangles that really have too few partners.
5. If some floor meets all my hints, I get one that does. Any hint that's missed is reported.
6. The counts that I'm given are those of the floor in the picture.
