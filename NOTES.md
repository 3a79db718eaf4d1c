# Notes

## Open questions about the spec
None.

## Rules that must always hold
1. An opening that doesn't shrink my scene is refused.
2. The copy's top corners land where I put them, and it's always smaller than my scene, and never
   stretched or mirrored.
3. However the copy is placed, the opening is filled, and the copies close in on one point.
4. However it's placed, what I put in front of the opening covers every deeper copy.
5. At any tilt, my spiral has the whole number of arms that I asked for, and no seam where its turns
   meet.
6. At any tilt, the frame after my loop's last is identical to its first, and the zoom never jumps.
7. A run that's refused leaves my files as they were, and my scene is never overwritten.

## Other rules
- Without a `copy` line, the copy is upright, and is the smallest one that covers the box around the
  opening. It's cropped, and never stretched. It sits so that the point of convergence is as far
  across and down the opening's box, in proportion, as it is across and down the canvas.
- A `copy` line's points have to differ, and be at most 99% of the canvas's width apart, exactly. If
  the opening breaks one of its own rules too, the copy is what's reported.
- Tilt is counted clockwise, above -180 degrees and up to 180. So an upside-down copy is turned 180
  degrees clockwise.
- A spiral is refused if its arms times the tilt, with their signs, is a full turn or more, exactly.
  A hidden point of convergence is reported first.
- The point of convergence is hidden if it's behind a front shape, or on or past the opening's edge.
  It counts as on an edge if it's within a ten-millionth of a unit. A straight poster is still
  drawn.
- That point itself has the canvas's color, unless something is drawn over it.
- A polygon that crosses itself is filled by the even-odd rule. One whose corners are all in line is
  refused, and so is a rect with no width or height. An opening that doubles back over all its own
  sides is accepted, and its straight poster has no copies.
- Shapes other than the opening may reach past the canvas, and the canvas's color goes on without
  end. Both show wherever an opening reaches past the canvas of the copy in it.
- A spiral keeps the drawing's place at one point straight above the point of convergence. Take the
  canvas and its first copy as squares of the same areas: that point's distance is the geometric
  mean of half their sides. On a square canvas with a centered opening, that's about halfway from
  the opening to the edge. Around that point the drawing is turned by the twist. If the copy isn't
  tilted, it's shrunk there by the twist's cosine. Otherwise that factor is divided by
  1 - arms × tilt, with the tilt in turns.
- A zoom moves into the opening, and each frame undoes an equal share of one tilt. A spiral's zoom
  shows that motion through its twist, and starts from that spiral's poster.
- A zoom, like a spiral, shows whatever is in view of the larger copies around the drawing. So its
  first frame isn't always the straight poster, which has the drawing as its outermost copy.
- `measure` rounds to four places, and never prints `-0`. It has a line for the tilt unless that's
  0.
- The shorter side of a picture is rounded to the nearest pixel, and is at least one.
- The picture is PPM, whatever its file's name ends with.
- A run that's interrupted leaves a hidden, unfinished file beside the picture, until that picture
  is next saved.
