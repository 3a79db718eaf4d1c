# Notes

## Rules that must always hold
1. An opening that doesn't shrink my scene is refused.
2. The copy's top corners land where I put them, and it's always smaller than my scene, and never
   stretched or mirrored.
3. However the copy is placed, the opening is filled, and the copies close in on one point.
4. However it's placed, what I put in front of the opening covers every deeper copy.
5. At any tilt, my spiral has the whole number of arms that I asked for, and no seam where its turns
   meet.
6. At any tilt, the frame after my loop's last is identical to its first, and the zoom never jumps.
7. A run that's refused leaves my files as they were, and my scene is never overwritten. But a scene
   that's piped in, or emptied by the shell, can't be protected.
8. Haze only changes colors. It never moves or uncovers anything.
9. In a straight poster, my own drawing keeps its exact colors, and a deeper copy is never clearer
   than the one around it.
10. If my shapes cover the canvas with no gap, and the copy covers the opening, the canvas's color
    never shows through, in any poster, spiral or zoom, at any size and smoothing.

## Other rules

### Shapes
- A point on a shape's edge goes with what's just to its right in the drawing, or just below it if
  the edge is level.
- A polygon that crosses itself is filled by the even-odd rule. One whose corners are all in line is
  refused, and so is a rect with no width or height. An opening that doubles back over all its own
  sides is accepted, and its straight poster has no copies.
- A gap between shapes shows, even if it's one unit wide on the largest canvas. So does the strip
  where an opening reaches past its copy's canvas, if rounding can't account for it.

### The point where the copies converge
- Without a `copy` line, that point is as far across and down the opening's box, in proportion, as
  it is across and down the canvas.
- It's hidden if it's behind a front shape, or on or past the opening's edge. It counts as on an edge
  if it's within a ten-millionth of a unit.
- A sample counts as that point if it's within a billionth of a unit of it, across and down.

### Spirals and zooms
- A spiral keeps the drawing's place at one point straight above the point of convergence. Take the
  canvas and its first copy as squares of the same areas: that point's distance is the geometric
  mean of half their sides. On a square canvas with a centered opening, that's about halfway from
  the opening to the edge. Around that point the drawing is turned by the twist. If the copy isn't
  tilted, it's shrunk there by the twist's cosine. Otherwise that factor is divided by
  1 - arms × tilt, with the tilt in turns.
- Spirals and zooms show whatever is in view of the larger copies around the drawing. So a straight
  zoom doesn't always start from the straight poster, which has the drawing as its outermost copy. A
  spiral's zoom starts from that spiral's poster, and shows its motion through the twist.
- Haze goes by depth. Copy k is at depth k, less the share of a zoom's loop that has gone by. In a
  spiral, that holds on the line straight above the point of convergence, and a copy gets steadily
  deeper from there, by one for each arm in a clockwise turn, with the arms' sign. So along any line
  out from that point, each copy has one depth. At depth 0 or less, a copy has the drawing's exact
  colors. Between two whole depths, a color goes evenly from the one's to the other's, even at 100%,
  and is rounded once.

### Messages and files
- If a `copy` line and the opening both break their rules, the copy is what's reported. A hidden
  point of convergence is reported before a spiral that the tilt forbids.
- An unknown word at the start of a line, or after `front` or `opening`, is quoted along with what
  may come there. A line that begins with `#` is also told that comments begin with `//`.
- An opening whose line ends in a color is told "an opening takes no color", before its numbers are
  checked.
- `measure` rounds to four places, and never prints `-0`. It has a line for the tilt unless that's
  0.
- A run that's interrupted leaves a hidden, unfinished file beside the picture, until that picture
  is next saved.
