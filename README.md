# The Endless Hotel Picture

`hotel` makes a scene contain itself forever, either straight or twisted into a seamless spiral.
You draw the scene with polygons and circles, and mark its opening and what stands in front of it.
It traces each pixel back through the copies, and writes a poster or a looping zoom as PPM.

    stet build -o tmp/hotel
    tmp/hotel poster scenes/lobby.scene -o tmp/straight.ppm
    tmp/hotel poster scenes/lobby.scene -o tmp/spiral.ppm --arms 1
    tmp/hotel zoom scenes/lobby.scene -o tmp/loop.ppm --arms -2 --frames 24
    tmp/hotel measure scenes/lobby.scene

The last of those prints:

    The copies converge at 450,624.2879.
    Each is 44.4444% of the size of the one before.
    A spiral of 1 arm joins up with a twist of 7.3541 degrees, and winds inward clockwise.

| Option | Meaning | Default |
|-|-|-|
| `-o FILE` | The file to write, or `-` for standard output | |
| `--arms N` | The spiral's arms, up to 1,000. 0 is straight, and below 0 winds the other way | 0, or 1 for `measure` |
| `--size N` | Pixels along the longer side, up to 100,000 | 1600, or 640 for `zoom` |
| `--samples N` | Smooths each pixel with N by N samples, up to 16 | 3 |
| `--frames N` | The frames in a zoom's loop, which goes one copy deep, up to a million | 48 |
| `--only N` | Draws just that frame, from 0 up to the one after the last | |

Pictures are only written as PPM. So it's a wrong command line if the file's name ends in `.svg`,
`.png`, `.jpg`, `.jpeg`, `.gif`, `.webp`, `.tif`, `.tiff`, `.bmp`, `.pdf` or `.mp4`, in any letter
case.

A zoom is one file with a PPM image for each frame, one after another, as Netpbm's format allows.
The exit code is 1 if the scene is refused or would be overwritten, 2 for a wrong command line or a
file that can't be read, and 3 if the picture can't be written.

The time grows with the pixels, the samples and the shapes. On four cores, the lobby takes about a
second as a poster, 13 seconds as a zoom, and 50 seconds as a spiral 9,000 pixels tall. An
opening that's nearly as large as the canvas has many more copies. With thousands of corners in it
or in front of it, a poster can take minutes. So can a spiral or a zoom of a copy that's placed at
nearly 99%, if an edge all but touches the point where the copies converge. An opening within a few
units of the largest canvas's width can take minutes too.

## Writing a scene

    // A porthole, with a balloon in front of it.
    canvas 400 400 midnightblue
    rect 0,340 400,400 teal
    circle 200,200 140 gold
    opening circle 200,200 120
    front polygon 299,160 301,160 312,400 310,400 white
    front circle 300,140 24 #d92f35

- `canvas WIDTH HEIGHT COLOR` comes once. 0,0 is its top left corner.
- A shape is `circle X,Y RADIUS`, `rect X,Y X,Y` by opposite corners, or `polygon X,Y X,Y X,Y …`.
  Numbers are whole, up to a million either way. For finer detail, use a larger canvas.
- A shape followed by a color is part of the scene, and later ones cover earlier ones. A color is an
  opaque CSS color without spaces.
- `opening` comes once, before a shape with no color. It's cut out of the scene, and holds the copy.
  It has to lie within the canvas, and be both narrower and shorter.
- `front` before a shape and its color puts it in front of the opening.
- `copy X,Y X,Y` may come once, anywhere, to place the copy. Without it, the copy is upright, and
  just large enough to cover the opening.
- `haze COLOR PERCENT` may come once, anywhere, to fade the copies into the distance.

A spiral or a zoom needs a clear view of the point where the copies converge, so keep that point
inside the opening, and front shapes off it. `measure` says where it is. If the opening reaches an
edge of the canvas, place the copy yourself. A straight poster is drawn wherever that point is.

Without haze, and with nothing drawn over it, that point takes the color that the picture has a
millionth of a unit to its right.

## Placing and tilting the copy

The two points of a `copy` line are where the canvas's top left and top right corners land in the
first copy. They set its size and its tilt, and it's never stretched or mirrored. Each deeper copy
sits in the one before in the same way. The points may lie outside the opening or the canvas. They
have to differ, and be at most 99% of the canvas's width apart.

    // A door that reaches the bottom of the canvas, and holds the whole width of the room.
    canvas 600 800 #17595c
    rect -600,620 1200,1800 #f6ead0
    opening rect 210,430 390,800
    copy 210,470 390,470

The opening still crops the copy. Where it reaches past the copy's canvas, it shows what you drew
past the canvas's edges, front shapes too, on the canvas's color. So this floor, which is drawn far
past the bottom, runs on to the doorstep.

To fill a tilted frame, give the frame's own top corners, as scenes/gallery.scene does:

    opening polygon 350,150 926,270 836,702 260,582
    copy 350,150 926,270

`tmp/hotel measure scenes/gallery.scene` then prints the tilt too:

    The copies converge at 595.5777,402.9957.
    Each is 49.0306% of the size of the one before.
    Each is turned 11.7683 degrees clockwise.
    A spiral of 1 arm joins up with a twist of 6.6884 degrees, and winds inward clockwise.

A zoom's loop goes one copy deep, and turns steadily to undo one tilt. Tilt is counted clockwise,
above -180 degrees and up to 180. A spiral is refused if its arms times the tilt come to 360 degrees
or more, with their signs. So the gallery can have up to 30 arms that wind clockwise, and any number
that wind the other way.

## Fading into the distance

A `haze` line fades the far rooms into mist, darkness or lamplight. The percentage is a whole number
from 0 to 100, and each copy is that much nearer to the haze's color than the copy around it.

    // A porthole that looks into lamplight.
    canvas 400 400 midnightblue
    circle 200,200 140 gold
    opening circle 200,200 120
    haze #f6ead0 25

In a straight poster, your own drawing keeps its exact colors. The first copy keeps 75% of them, the
second about 56%, and so on. A copy fades as a whole, with its shapes, its front shapes and its
canvas color. Each red, green and blue number of copy k is rounded from

    haze + (color - haze) × (1 - PERCENT / 100)^k

At 0, nothing changes. At 100, a straight poster's opening is plain haze, behind your front shapes.
Above 0, the point where the copies converge has the haze's color, unless something is drawn over it.

Spirals and zooms fade by as much from one copy to the next. A spiral's copies run into each other,
so its haze thickens gradually as an arm winds inward, and tints part of your own drawing too. In a
zoom, each copy clears gradually as it nears, so the loop still closes. Copies larger than your
drawing have its exact colors. Haze grows faint in a tilted spiral with nearly the most arms allowed.

## What's proved

The proofs start from a scene that has been read, and stop at the color of each point, before points
are smoothed into pixels. They don't show that a run finishes. "The center" is the point where the
copies converge.

The opening and the copy:

- An opening that isn't both narrower and shorter than the canvas is refused. So is a `copy` line
  whose points are the same, or over 99% of the width apart. Any other scene whose opening lies
  within the canvas is accepted.
- Without a `copy` line, the copy is upright, and just large enough to cover the smallest box around
  the opening. The center is in that box or on its edge.
- With one, the copy's top corners land on its two points. The copy is smaller than the scene, and
  is never stretched or mirrored.
- Those two rules are proved in exact arithmetic. A straight poster is drawn with a rounded center,
  size and tilt, which are right to 14 digits.

A straight poster:

- Your front shapes cover everything behind them. Outside the opening, your drawing is unchanged.
  With haze too, it keeps its exact colors.
- Each point shows the nearest copy that has something there, so a copy's front shapes cover all the
  deeper copies. Haze only fades that color, by that copy's depth. This rule leaves out the center,
  and a copy that's over 95% of the size with no `copy` line.

Haze:

- Copy k of a straight poster has the formula's color, to within a half and a billionth.
- Going deeper never takes a color further from the haze's, in red, green or blue.
- In any picture with haze, the center has the haze's color, unless something is drawn over it. No
  point counts as the center if it's over a billionth of a unit from it, across or down.

Spirals and zooms:

- One is only made if the center is in the opening, with no front shape over it.
- The frame after a loop's last has the same color as the first at every point, at any tilt, and
  with or without haze.

These three rules are proved only in part. The step that joins each of them to the picture is only
tested, with or without a tilt.

- A spiral has its arms and no seam. What's proved is the counting: one turn crosses as many copies
  as there are arms, and comes back to the same place, at the same depth in the haze.
- A zoom never jumps. What's proved is the counting: a loop goes one copy deep, and each frame goes
  an equal share of the way, to within 2^-32 of a copy.
- Front shapes cover the deeper copies. Each point is moved to a place in the drawing. What's proved
  is that from that place inward, the nearest copy shows, with the same limits as in a straight
  poster.

The center:

- Without haze, and with nothing drawn over it, it's traced from a millionth of a unit to its right.
  No point that's over a billionth of a unit from it, across or down, is treated that way.

Sizes and files:

- The size that's chosen for a picture has the longer side that you asked for. Its other side is in
  proportion, to the nearest pixel, and is at least one.
- If the scene is refused or can't be read, no file is written.
- A picture is only saved under a name that the system has said isn't the scene's file. That can't
  protect a scene that you pipe in, or one that a shell's `>` empties before `hotel` starts.

## What's only tested

- Reading a scene, and deciding which points a shape holds, including the even-odd rule.
- That the canvas's color never shows if your shapes cover the canvas and the copy covers the
  opening. It's tested along the joins between shapes, along the edges of fitted, placed and tilted
  copies, and at the center. So is that a real gap still shows, and what's past a copy's canvas.
- That tracing ends, so that the opening is filled.
- Finding a point's place in the next copy, which the rules about the nearest copy take as given.
  It's tested to take a placed copy's four corners to the canvas's, and compared with painting the
  copies.
- Copies over 95% of the size with no `copy` line, which the proofs leave out. Above about 95.24%,
  tracing leaps over those that are clear.
  It's tested to miss nothing, and to count the copies that it passes, for the haze. Its time is
  compared with that at 95%.
- That a spiral's picture has its arms and no seam, and keeps its angles. That a zoom's picture
  moves steadily inward, and undoes an equal share of the tilt in each frame.
- Moving a point of a spiral or a zoom to its place in the drawing, and that the larger copies have
  nothing at that place. It's compared with painting the copies one over another and taking a
  complex power, and the twist with that of Escher's *Print Gallery*.
- Which depth each point of a spiral or a zoom has, and so that each copy is one step hazier than the
  last, and clears with no jump. It's compared with painting the copies and fading each.
- That every faded color is exactly the nearest, at every percentage and whole depth. That a sample
  which is rounded off the center still gets the haze's color, or without haze, the color beside it.
- That rounding doesn't show. On the largest canvas, a dot in a spiral or a zoom is in its place to
  a hundredth of a unit.
- Which spirals a tilt forbids. That's decided in whole numbers, and tested on exact ties and on the
  nearest misses that a scene can hold.
- That any other scene whose center is in plain view is accepted for a spiral or a zoom.
- That the commands pass their options on, and what `measure` prints. The tests read the files that
  are written. They count a spiral's arms and their direction, follow a zoom inward, count the
  shades that the samples give, and compare every pixel with painting the copies.
- Making pixels from points, which frames are written, and that the looped frame's bytes are equal.
- That a link to the scene is recognized as the scene, and that nothing is printed into the scene's
  file, as with `>>`.
- Which output names are refused, and which word a mistake in a scene is blamed on.
- That a wrong command line leaves the old picture, and that a run that's killed or can't finish
  writing leaves the old one or the whole new one.

## What's checked as it runs

- The options and the scene's numbers are checked against their ranges as they're read.
- The spiral's floats are checked as they become whole numbers. One that was out of range would stop
  the program. The largest and smallest openings and placed copies are tested not to.
