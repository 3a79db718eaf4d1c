# Notes

## Open questions about the spec
- **How does the scene fit an opening of another shape?** The spec doesn't say. The copy is never
  stretched or tilted. It's the smallest one that covers the box around the opening, and the
  opening crops it.
- **What if the point where the copies converge can't be seen?** It may be behind a foreground
  object, or on or past the opening's edge. A straight poster is still drawn. A spiral or a zoom
  is refused, since it would have to pass through that point. That includes every doorway that
  reaches the bottom of the canvas. The alternative is to move such a copy, and crop it unevenly.
- **Should an opening that holds nothing be refused?** A polygon that doubles back over all its own
  sides, as when its corners are pasted twice, is accepted. Its straight poster has no copies, and
  there's no warning. Only a polygon whose corners are all in line is refused.
- **Is a zoom's first frame the straight poster?** Not always. A loop can only close if the scene
  is also inside a larger copy of itself, so a zoom, like a spiral, shows whatever part of that
  copy's doorway and foreground is in view. The straight poster has the drawing as its outermost
  copy.

## Rules that must always hold
1. An opening that doesn't shrink my scene is refused.
2. The copy fills the opening, and the copies close in on one point.
3. What I put in front of the opening covers every deeper copy.
4. My spiral has the whole number of arms that I asked for, and no seam where its turns meet.
5. The frame after my loop's last is identical to its first, and the zoom never jumps.
6. A run that's refused leaves my files as they were, and my scene is never overwritten.

## Other rules
- Where the opening and the canvas differ in shape, the copy sits so that the point of convergence
  is as far across and down the opening's box, in proportion, as it is across and down the canvas.
- The point of convergence itself has the canvas's color, unless something is drawn over it.
- For a spiral or a zoom, that point counts as on an edge if it's within a ten-millionth of a unit.
- A polygon that crosses itself is filled by the even-odd rule. One whose corners are all in line is
  refused, and so is a rect with no width or height.
- Shapes other than the opening may reach past the canvas, which crops them.
- A spiral keeps the drawing's place at one point straight above the point of convergence. Take the
  canvas and its first copy as squares of the same areas: that point's distance is the geometric
  mean of half their sides. On a square canvas with a centered opening, that's about halfway from
  the opening to the edge. Around that point the drawing is turned by the twist, and shrunk by the
  twist's cosine.
- A zoom moves into the opening. A spiral's zoom also turns, and starts from that spiral's poster.
- The shorter side of a picture is rounded to the nearest pixel, and is at least one.
- The picture is PPM, whatever its file's name ends with.
- A run that's interrupted leaves a hidden, unfinished file beside the picture, until that picture is
  next saved.
